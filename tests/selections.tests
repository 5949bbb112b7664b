// Rule 12: what becomes of the selection when the host reports someone else's edit.

import autocorrect { Edit, Editor, Rules, Span }
import ./typing { english_editor }

test "the selection follows its text through the host's own edits" {
  var editor = Editor(Rules(), "one two")
  editor.select(4, 7)
  editor.note_edit(Edit { span: Span(0, 3), text: "1" })
  expect editor.text() == "1 two" and editor.selection() == Span(2, 5)
}

// An editor in which "two" was selected before this edit was reported.
fn after_edit(start: Size, end: Size, text: Str) -> Editor {
  var editor = english_editor(text: "one\ntwo\n")
  editor.select(4, 7)
  editor.note_edit(Edit { span: Span(start, end), text })
  editor
}

test "a line that's inserted just before the selection outlasts a key, a paste and a Backspace" {
  var editor = after_edit(4, 4, "A new line.\n")
  expect editor.selection() == Span(16, 19)

  written = each("2", "II", "")
  _ = match written {
    "2" => editor.press('2')
    "" => editor.backspace()
    else => editor.paste(written)
  }

  expect editor.text() == "one\nA new line.\n{written}\n"
}

expect after_edit(6, 8, "XY").selection() == Span(4, 6)
expect after_edit(4, 5, "XY").selection() == Span(4, 8)
expect after_edit(5, 5, "X").selection() == Span(4, 8)
expect after_edit(7, 7, "X").selection() == Span(4, 7)

test "erasing selected text deletes what the writer selected, and nothing that was put beside it" {
  (first, last) = (each(0..=4), each(0..=4))
  (start, end) = (each(0..=4), each(0..=4))
  if last <= first or end < start { return }

  var editor = english_editor(text: "abcd")
  editor.select(first, last)
  editor.note_edit(Edit { span: Span(start, end), text: "XY" })
  if not editor.selection().is_empty() { _ = editor.backspace() }

  is_inside = if start == end { first < start < last } else { first <= start and end <= last }
  expect editor.text().contains("XY") == not is_inside
  for at, letter in "abcd".char_list() {
    expect editor.text().char_list().has(letter) == not (first <= at < last or start <= at < end)
  }
}

// Nothing of "two" is left.
expect after_edit(3, 7, "XY").selection() == Span(5, 5)
expect after_edit(4, 8, "XY").selection() == Span(6, 6)

test "a caret stays in front of an insertion, and goes after an edit that's around it" {
  (span, text, caret) = each((Span(4, 4), "X", 4), (Span(2, 6), "XYZ", 5))
  var editor = english_editor(text: "one two")
  editor.move_caret(4)
  editor.note_edit(Edit { span, text })
  expect editor.selection() == Span(caret, caret)
}
