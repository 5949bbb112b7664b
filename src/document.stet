// The package's copy of the text. Every change goes through `splice`, which keeps all that refers
// to the text in step with it.

import ./spans { Edit, Span }

pub type Document {
  pub readonly text: Text,
  pub readonly selection: Span,
  // The edits that the host hasn't been given yet.
  unsent: List<Edit> = [],
}

pub fn Document.new(text: Str) -> Document {
  Document { text, selection: Span(text.size, text.size) }
}

pub fn Document.select(edit self, span: Span) {
  require span.fits(@text)

  @selection = span
}

// Makes a change that the writer or the host asked for.
pub fn Document.write(edit self, take change: Edit) {
  require change.span.fits(@text)

  if change.span.is_empty() and change.text.is_empty() { return }
  @splice(change)
}

// Replaces the selection, and leaves the caret after the new text.
pub fn Document.write_at_caret(edit self, text: Str) {
  change = Edit { span: @selection, text }
  caret = change.new_span().end
  @write(change)
  @selection = Span(caret, caret)
}

// Hands over the edits that have been made since the last call, in order.
pub fn Document.take_edits(edit self) -> List<Edit> { @unsent.take() }

fn Document.splice(edit self, take change: Edit) {
  change.apply_to(edit @text)
  @selection = Span(change.moved_caret(@selection.start), change.moved_caret(@selection.end))
  @unsent.push(change)
}
