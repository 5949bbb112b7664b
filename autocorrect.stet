// Corrects text as someone types, and lets them take each correction back.
//
// Keep an Editor beside each text field, and pass it whatever the writer does. A call that changes
// the text returns edits, which the host makes to its own copy, in order. They include the
// keystroke itself. Every position counts UTF-8 bytes.

pub module

import unicode
import ./src/document { Document }
import ./src/spans

pub type Span = spans.Span
pub type Edit = spans.Edit

// A position was outside the text, or inside a character. The call changed nothing.
pub data BadPosition { position: Int }

BadPosition is Shown {
  fn text(self) -> Text {
    "byte {@position} is outside the text, or inside a character"
  }
}

pub type Editor { document: Document }

// Starts with the caret at the end of `text`.
pub fn Editor.new(text: Str = "") -> Editor { Editor { document: Document(text) } }

pub fn Editor.text(self) -> Str { @document.text }

// What's selected. An empty span is a caret.
pub fn Editor.selection(self) -> Span { @document.selection }

// Types one character over the selection.
pub fn Editor.press(edit self, key: Char) -> List<Edit> {
  @document.write_at_caret("{key}", is_typed: true)
  @document.take_edits()
}

// Presses a key for each character, as when an input method commits a word.
pub fn Editor.press_each(edit self, keys: Str) -> List<Edit> {
  var edits = List<Edit>()
  for key in keys.chars { edits.append(@press(key)) }
  edits
}

// Deletes the selection, or else the character that the writer sees before the caret.
pub fn Editor.backspace(edit self) -> List<Edit> {
  caret = @selection().end
  if @selection().is_empty() and caret > 0 {
    @document.select(Span(unicode.grapheme_start(@text(), caret - 1), caret))
  }

  @document.write_at_caret("", is_typed: false)
  @document.take_edits()
}

// Replaces the selection with `text`. To cut, paste "".
pub fn Editor.paste(edit self, text: Str) -> List<Edit> {
  @document.write_at_caret(text, is_typed: false)
  @document.take_edits()
}

pub fn Editor.move_caret(edit self, position: Int) fails BadPosition { @select(position, position) }

// Selects the text between two positions, which may come in either order.
pub fn Editor.select(edit self, anchor: Int, head: Int) fails BadPosition {
  span = Span(@checked(min(anchor, head)), @checked(max(anchor, head)))
  @document.select(span)
}

// Reports a change that the host has already made to its own copy, such as a forward delete, an
// undo or a collaborator's edit.
pub fn Editor.note_edit(edit self, change: Edit) fails BadPosition {
  @check_span(change.span)
  @document.write(change, is_typed: false)
  _ = @document.take_edits()
}

fn Editor.checked(self, position: Int) -> Size fails BadPosition {
  if not (0 <= position <= @text().size and @text().is_boundary(position)) {
    fail BadPosition { position }
  }

  position
}

fn Editor.check_span(self, span: Span) fails BadPosition {
  _ = @checked(span.start)
  _ = @checked(span.end)
}
