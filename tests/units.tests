// A capital that's rejected after "10oz." counts towards the unit, whatever the amount was.

import autocorrect { Exception }
import ./typing { english_editor, has_counts, play }

test "different amounts teach one unit" {
  var editor = english_editor()
  expect play(edit editor, "x 10oz. of ⌫12oz. to ⌫3.5oz. in ⌫9oz. at ")
    == "X 10oz. of 12oz. to 3.5oz. in 9oz. at "

  expect editor.exceptions() == [Exception.abbreviation("oz.")]
}

test "a word counts without its number, unless it's a bare number or an ordinal" {
  (word, suspect) = each(
    ("10OZ.", "oz."),
    ("1,000oz.", "oz."),
    (".5oz.", "oz."),
    ("10.oz.", "oz."),
    ("٣µg.", "µg."),
    ("5'10in.", "in."),
    ("2fl.oz.", "fl.oz."),
    ("2x4.", "x4."),
    ("2sts.", "sts."),
    ("90's.", "'s."),
    ("21st.", "21st."),
    ("22ND.", "22nd."),
    ("10.", "10."),
    ("3.5.", "3.5."),
    ("5'10.", "5'10."),
    ("b2oz.", "b2oz."),
  )

  var editor = english_editor()
  _ = play(edit editor, "x {word} of ⌫")
  expect has_counts(editor, [(:abbreviation(suspect), 1), (:word("of"), 1)])
}

test "the abbreviation that's learned stops the capital, whatever came before the period" {
  pieces: List<Str> = ["", "1", "٣", ".", "'", "st", "Oz", "\u{301}"]
  word = "{each(pieces)}{each(pieces)}{each(pieces)}{each(pieces)}."
  var editor = english_editor(patience: 1, text: "So ")
  if play(edit editor, "{word} of ").ends_with("Of ") {
    _ = editor.backspace()
    next = if editor.exceptions() == [Exception.word("of")] { "of" } else { "to" }

    // On the same line, a quotation that's still open would curl the word another way.
    expect play(edit editor, "\nSo {word} {next} ").ends_with(" {next} ")
  }
}
