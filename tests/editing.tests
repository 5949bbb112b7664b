import autocorrect { BadPosition, Edit, Editor, Rules, Span }

test "a key, a paste and a Backspace each return the edit to make" {
  var editor = Editor(Rules(), "né")
  expect editor.press('e') == [Edit { span: Span(3, 3), text: "e" }]
  editor.select(3, 1)
  expect editor.paste("ic") == [Edit { span: Span(1, 3), text: "ic" }]
  expect editor.backspace() == [Edit { span: Span(2, 3), text: "" }]
  expect editor.text() == "nie" and editor.selection() == Span(2, 2)
}

test "Backspace deletes one whole visible character" {
  var editor = Editor(Rules(), "a" + each("é", "e\u{301}", "🇫🇷", "👩‍👩‍👧", "\r\n"))
  _ = editor.backspace()
  expect editor.text() == "a"
}

test "Backspace at the start does nothing" {
  var editor = Editor(Rules(), "a")
  editor.move_caret(0)
  expect editor.backspace().is_empty() and editor.text() == "a"
}

test "a position outside the text or inside a character is refused" {
  var editor = Editor(Rules(), "é")
  position = each(-1, 1, 3, Int.max_value())
  expect editor.move_caret(position) fails BadPosition { .. }
  expect editor.select(0, position) fails BadPosition { .. }
  expect editor.note_edit(Edit { span: Span(0, 1), text: "x" }) fails BadPosition { position: 1 }
  expect editor.text() == "é" and editor.selection() == Span(2, 2)
}
