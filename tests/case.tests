// Wherever case is ignored, every form of a letter is that letter.

import autocorrect { Editor, Rules }
import unicode
import ./typing { english_editor, in_english, play }

// The capital comes first.
const letters: List<List<Str>> = [["Σ", "σ", "ς"], ["Ω", "ω"], ["É", "é"], ["Ж", "ж"], ["S", "s"]]

// Two spellings of one word, which has the letter in its middle and at its end.
fn any_spellings() -> (Text, Text) {
  forms = each(letters)
  ("κ{each(forms)}ο{each(forms)}", "κ{each(forms)}ο{each(forms)}")
}

test "a listed or saved abbreviation is found in any spelling" {
  (listed, keys) = any_spellings()
  lead = each("", "αγ. ")
  expect in_english("Ο {lead}{keys}. παπάς ", ["{lead}{listed}."]) == "Ο {lead}{keys}. παπάς "

  var editor = english_editor()
  editor.add_exception(:abbreviation("{lead}{listed}."))
  expect play(edit editor, "Ο {lead}{keys}. παπάς ") == "Ο {lead}{keys}. παπάς "
}

expect in_english("Ο ΚΟΣ. παπάς ", ["κος."]) == "Ο ΚΟΣ. παπάς "
expect in_english("Ο κος. παπάς ", ["ΚΟΣ."]) == "Ο κος. παπάς "

test "an entry in lower case matches any spelling, and one with capitals only its own" {
  (entry, keys) = any_spellings()
  var rules = Rules()
  rules.add_replacements([(entry, "1")])
  var editor = Editor(rules)
  matches = keys == entry or not entry.char_list().any(unicode.is_upper)
  expect play(edit editor, "Ο {keys} ") == if matches { "Ο 1 " } else { "Ο {keys} " }
}

test "a word's exception is saved, removed and learned in any spelling" {
  (saved, keys) = any_spellings()
  var rules = Rules()
  rules.patience = 2
  rules.add_replacements([(saved, "1"), (keys, "1")])
  var editor = Editor(rules, "Ο ")
  editor.add_exception(:word(saved))
  expect play(edit editor, "{keys} ") == "Ο {keys} "
  editor.remove_exception(:word(keys))
  expect play(edit editor, "{saved} ").ends_with(" 1 ")
  expect play(edit editor, "⌫{keys} ⌫{saved} ").ends_with(" {saved} {keys} {saved} ")
}

test "an entry with a sigma passes on capitals, and overrides one with the other sigma" {
  var rules = Rules()
  rules.add_replacements([("οδοσ", "x"), ("οδος", "οδός"), ("'πες", "'πες")])
  var editor = Editor(rules)
  expect play(edit editor, "Η οδος οδοσ Οδος ΟΔΟΣ 'πεΣ ") == "Η οδός οδός Οδός ΟΔΌΣ ’πεΣ "
}

// Otherwise case is ignored letter by letter, so ß isn't SS.
expect in_english("So STRASS. then ", ["straß."]) == "So STRASS. Then "
