// An entry that ends in a symbol is replaced as soon as it's complete, before the next key can say
// what it was part of.

import autocorrect { Exception }
import ./typing { english_editor, in_english, play }

expect in_english("go w/o it, w/ me ", entries: [("w/", "with")]) == "Go w/o it, with me "
expect in_english("see w/o. then ", ["w/o."], entries: [("w/", "with")]) == "See w/o. then "
expect in_english("go w/o it ", entries: [("w/", "with"), ("w/o", "without")]) == "Go without it "
expect in_english("go w/o ⌫", entries: [("w/", "with"), ("w/o", "without")]) == "Go w/o "
expect in_english("see (c)2027 ", entries: [("w/", "with"), ("w/o", "without")]) == "See ©2027 "

test "an entry that's withdrawn by the next key hasn't been rejected" {
  var editor = english_editor(entries: [("w/", "with")])
  expect play(edit editor, "go w/o w/o w/o w/ ") == "Go w/o w/o w/o with "
  expect editor.exceptions().is_empty()
}

test "an entry's text never runs into the very next key, and otherwise it stays" {
  keys = each("w/", "ty!", "o'", "b4.", "(x)", "+", "a b&")
  (shown, ends_in_word) =
    each(("with", true), ("H2", true), ("e\u{301}", true), ("with!", false), ("©", false))

  (next, is_word) = each(("o", true), ("Ж", true), ("7", true), (" ", false), ("_", false))
  is_committed = each(true, false)

  // One rejection would be enough to learn from.
  var editor = english_editor(entries: [(keys, shown)], patience: 1, text: "So ")
  if is_committed { _ = editor.press_each(keys + next) } else { _ = play(edit editor, keys + next) }

  is_withdrawn = ends_in_word and is_word
  expect editor.text() == "So {if is_withdrawn { keys } else { shown }}{next}"
  expect editor.underlines().is_empty() == is_withdrawn and editor.exceptions().is_empty()
}

test "the key that withdraws an entry does all that it would have done without the entry" {
  (entry, keys) = each(("x.", "my-teh-x.org "), ("ty,", "ty,al "), ("--", "--all "))
  expect in_english("So {keys}", entries: [(entry, "thanks")]) == in_english("So {keys}")
}

test "a letter that's added later leaves the entry alone" {
  var editor = english_editor(entries: [("w/", "with")])
  _ = play(edit editor, "So w/ it")
  editor.move_caret(7)
  expect play(edit editor, "in") == "So within it"
  expect in_english("So w/ ⌫in ", entries: [("w/", "with")]) == "So within "
}

test "a letter doesn't withdraw a word's entry, even right after it was made" {
  var editor = english_editor()
  _ = play(edit editor, "So teh")
  _ = editor.finish_word()
  expect play(edit editor, "m") == "So them"
}

// The letter corrected nothing, so Backspace deletes it.
expect in_english("So w/o⌫", entries: [("w/", "with")]) == "So w/"

expect in_english("thx! ok, thx! ", entries: [("thx!", "thanks!")]) == "Thanks! Ok, thanks! "
expect in_english("thx!⌫", entries: [("thx!", "thanks!")]) == "thx!"

test "an entry that starts with a letter gets the same capital, however it ends" {
  name = each("ty", "TY", "é", "no ty")
  symbol = each("!", ".", "/", "'", "🙂")
  shown = each("thanks!", "npm it", "iPhone.", "x.org!", "'tis so!")
  lead = each("", "So ", "So. ", "So Dr. ", "So\n", "(")
  exception = each<Exception?>(none, :word("npm"))

  entry = name.lower_ascii()
  var editor = english_editor(entries: [(entry + symbol, shown)])
  var plain = english_editor(entries: [(entry, shown)])
  if exception is some(word) {
    editor.add_exception(word)
    plain.add_exception(word)
  }

  _ = play(edit plain, lead + name)
  _ = plain.finish_word()
  expect play(edit editor, lead + name + symbol) == plain.text()
  expect play(edit editor, "⌫") == lead + name + symbol
}

test "an entry that starts with a symbol gets no capital from its own last key" {
  expect in_english(":) ", entries: [(":)", "smile!")]) == "smile! "
}

test "an entry that's rejected at the start of a sentence stops being made" {
  var editor = english_editor(entries: [("thx!", "thanks!")])
  expect play(edit editor, "thx!⌫ thx!⌫ thx!⌫ thx! ") == "thx! thx! thx! thx! "
  expect editor.exceptions() == [Exception.word("thx!")]
}
