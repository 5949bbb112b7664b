// What becomes of the selection when the host reports someone else's edit.

import autocorrect { Edit, Editor, Span }
import ../english

// An editor in which "two" was selected before this edit was reported.
fn after_edit(start: Size, end: Size, text: Str) -> Editor {
  var editor = Editor(english.rules(), "one\ntwo\n")
  editor.select(4, 7)
  editor.note_edit(Edit { span: Span(start, end), text })
  editor
}

test "a line that's inserted just before the selection outlasts a key, a paste and a Backspace" {
  var editor = after_edit(4, 4, "A new line.\n")
  expect editor.selection() == Span(16, 19)

  written = each("2", "II", "")
  _ = match written {
    "2" => editor.press('2')
    "" => editor.backspace()
    else => editor.paste(written)
  }

  expect editor.text() == "one\nA new line.\n{written}\n"
}

expect after_edit(6, 8, "XY").selection() == Span(4, 6)
expect after_edit(4, 5, "XY").selection() == Span(4, 8)
expect after_edit(5, 5, "X").selection() == Span(4, 8)
expect after_edit(7, 7, "X").selection() == Span(4, 7)
