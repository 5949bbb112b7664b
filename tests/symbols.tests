// An entry that ends in a symbol is replaced as soon as it's complete, before the next key can say
// what it was part of.

import autocorrect { Editor }
import ../english
import ./typing { play }

// An empty editor with the starter tables, and these entries and abbreviations too.
fn editor_with(entries: [(Str, Str)], abbreviations: [Str] = []) -> Editor {
  var rules = english.rules()
  rules.add_replacements(entries)
  rules.add_abbreviations(abbreviations)
  Editor(rules)
}

fn typed_with(entries: [(Str, Str)], keys: Str, abbreviations: [Str] = []) -> Text {
  var editor = editor_with(entries, abbreviations)
  play(edit editor, keys)
}

expect typed_with([("w/", "with")], "go w/o it, w/ me ") == "Go w/o it, with me "
expect typed_with([("w/", "with")], "see w/o. then ", ["w/o."]) == "See w/o. then "
expect typed_with([("w/", "with"), ("w/o", "without")], "go w/o it ") == "Go without it "
expect typed_with([("w/", "with"), ("w/o", "without")], "go w/o ⌫") == "Go w/o "
expect typed_with([("w/", "with"), ("w/o", "without")], "see (c)2027 ") == "See ©2027 "

test "an entry that's withdrawn by the next key hasn't been rejected" {
  var editor = editor_with([("w/", "with")])
  expect play(edit editor, "go w/o w/o w/o w/ ") == "Go w/o w/o w/o with "
  expect editor.exceptions().is_empty()
}
