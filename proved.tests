import ./english
import ./src/spans { Span }

// The law would hold even if no key ever made a correction.
test "the law for Backspace applies when a key makes one correction, two, or one that swallows" {
  (keys, last) = each(("So teh", ' '), ("So teh", '"'), ("So--", '-'))
  var editor = Editor(english.rules())
  _ = editor.press_each(keys)
  expect press_then_backspace(edit editor, last)
  expect editor.text() == "{keys}{last}"
}

test "the law for erasing applies when a key makes a correction" {
  var editor = Editor(english.rules())
  _ = editor.press_each("So teh")
  expect press_then_erase(edit editor, ' ') and editor.text() == "So teh"
}

test "the laws for a selection apply to an edit that's just before it" {
  var editor = Editor(english.rules(), "two")
  editor.select(0, 3)
  change = Edit { span: Span(0, 0), text: "one " }
  _ = if each(true, false) {
    note_then_type(edit editor, change, "2")
  } else {
    note_then_paste(edit editor, change, "2")
  }

  expect editor.text() == "one 2"
}
