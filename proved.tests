import ./english

// The law would hold even if no key ever made a correction.
test "the law for Backspace applies when a key makes one correction, two, or one that swallows" {
  (keys, last) = each(("So teh", ' '), ("So teh", '"'), ("So--", '-'))
  var editor = Editor(english.rules())
  _ = editor.press_each(keys)
  expect press_then_backspace(edit editor, last)
  expect editor.text() == "{keys}{last}"
}
