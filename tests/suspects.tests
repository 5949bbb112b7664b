// What a rejected capital counts towards: its word, and the word before it as an abbreviation.

import autocorrect { Editor, Exception }
import ./typing { Picks, english_editor, has_counts, in_english, picked, play, sample_rules }

test "rejections after one word teach an abbreviation" {
  var editor = Editor(sample_rules())
  _ = play(edit editor, "So approx. five ⌫approx. five ⌫approx. five ⌫")
  expect editor.exceptions() == [Exception.abbreviation("approx.")]
  expect play(edit editor, "approx. teh end. five ").ends_with("approx. the end. Five ")
}

test "a word with an apostrophe is learned whole, as an abbreviation" {
  var editor = Editor(sample_rules())
  _ = play(edit editor, "So gov't. one ⌫gov't. two ⌫gov't. six ⌫")
  expect play(edit editor, "I can't. then ").ends_with(" Then ")
  expect editor.exceptions() == [Exception.abbreviation("gov't.")]
}

test "a capital that's rejected after a blank line teaches no abbreviation" {
  var editor = Editor(sample_rules())
  _ = play(edit editor, "So" + " end.\n\nnpm ⌫".repeat(3))
  expect editor.exceptions() == [Exception.word("npm")]
}

test "rejections of one word teach that it has no capital" {
  var editor = Editor(sample_rules())
  _ = play(edit editor, "npm ⌫is. npm ⌫was. npm ⌫does. npm is. so ")
  expect editor.text() == "npm is. npm was. npm does. npm is. So "
  expect editor.exceptions() == [Exception.word("npm")]
}

test "a capital that swallows a correction counts against the word that it was given to" {
  var rules = sample_rules()
  rules.patience = 1
  var editor = Editor(rules)
  _ = play(edit editor, "So\nSo teh ")
  editor.select(3, 6)
  _ = editor.paste("")
  editor.move_caret(6)
  expect play(edit editor, "m ") == "So\nThem  " and play(edit editor, "⌫") == "So\ntehm  "
  expect editor.exceptions() == [Exception.word("them")]
}

// Whatever is blamed for a capital should be what would have prevented it, and nothing more.
test "learning a suspected abbreviation does just what listing it would" (picks: Picks<12>) {
  pieces: List<Str> = [
    "t.", "can't.", "oz.", "so ", "so ", "teh ", "9", ".", " ", "\n", "\n\n", "'", "\"", ")", "-",
  ]

  keys = picked(pieces, picks) + " so "
  var editor = english_editor()
  _ = play(edit editor, keys)
  for underline in editor.underlines() {
    [:abbreviation(suspect), ..] = underline.suspects else continue

    var taught = english_editor()
    taught.add_exception(:abbreviation(suspect))
    expect play(edit taught, keys) == in_english(keys, [suspect])
  }
}

test "a capital that's rejected after an elided word still counts towards the whole word" {
  var editor = english_editor()
  _ = play(edit editor, "voir l'art. suivant ⌫")
  expect has_counts(editor, [(:abbreviation("l'art."), 1), (:word("suivant"), 1)])
}

test "different amounts teach one unit" {
  var editor = english_editor()
  expect play(edit editor, "x 10oz. of ⌫12oz. to ⌫3.5oz. in ⌫9oz. at ")
    == "X 10oz. of 12oz. to 3.5oz. in 9oz. at "

  expect editor.exceptions() == [Exception.abbreviation("oz.")]
}

test "a word counts without its number, unless it's a bare number or an ordinal" {
  (word, suspect) = each(
    ("10OZ.", "oz."),
    ("1,000oz.", "oz."),
    (".5oz.", "oz."),
    ("10.oz.", "oz."),
    ("٣µg.", "µg."),
    ("5'10in.", "in."),
    ("2fl.oz.", "fl.oz."),
    ("2x4.", "x4."),
    ("2sts.", "sts."),
    ("90's.", "'s."),
    ("21st.", "21st."),
    ("22ND.", "22nd."),
    ("10.", "10."),
    ("3.5.", "3.5."),
    ("5'10.", "5'10."),
    ("b2oz.", "b2oz."),
  )

  var editor = english_editor()
  _ = play(edit editor, "x {word} of ⌫")
  expect has_counts(editor, [(:abbreviation(suspect), 1), (:word("of"), 1)])
}

test "the abbreviation that's learned stops the capital, whatever came before the period" {
  pieces: List<Str> = ["", "1", "٣", ".", "'", "st", "Oz", "\u{301}"]
  word = "{each(pieces)}{each(pieces)}{each(pieces)}{each(pieces)}."
  var editor = english_editor(patience: 1, text: "So ")
  if play(edit editor, "{word} of ").ends_with("Of ") {
    _ = editor.backspace()
    next = if editor.exceptions() == [Exception.word("of")] { "of" } else { "to" }

    // On the same line, a quotation that's still open would curl the word another way.
    expect play(edit editor, "\nSo {word} {next} ").ends_with(" {next} ")
  }
}
