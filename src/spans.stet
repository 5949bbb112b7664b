// Places in a text, and edits to it. Every position counts UTF-8 bytes.

// The bytes from `start` up to but not including `end`.
pub data Span { start: Size, end: Size } where start <= end

// Replaces a span with new text.
pub data Edit { span: Span, text: Text }

pub fn Span.new(start: Size, end: Size) -> Span {
  require start <= end

  Span { start, end }
}

pub fn Span.is_empty(self) -> Bool { @start == @end }

// Whether the spans share a byte, or one is empty and strictly inside the other.
pub fn Span.overlaps(self, other: Span) -> Bool { @start < other.end and other.start < @end }

pub fn Span.contains(self, other: Span) -> Bool { @start <= other.start and other.end <= @end }

internal fn Span.shifted(self, distance: Int) -> Span { Span(@start + distance, @end + distance) }

// Whether the span is within the text, and cuts no character in two.
pub fn Span.fits(self, text: Str) -> Bool {
  @end <= text.size and text.is_boundary(@start) and text.is_boundary(@end)
}

// Makes the edit to a host's own copy of the text.
pub fn Edit.apply_to(self, edit text: Text) {
  require @span.fits(text)

  text.replace_range(@span.start, @span.end, @text)
}

// Where the new text is, once the edit has been made.
internal fn Edit.new_span(self) -> Span { Span(@span.start, @span.start + @text.size) }

// How far the text after the edit moves.
internal fn Edit.growth(self) -> Int { @text.size - (@span.end - @span.start) }

// Where a caret ends up. One that was inside the replaced text goes to the end of the new text.
internal fn Edit.moved_caret(self, caret: Size) -> Size {
  if caret <= @span.start { caret } else { max(caret, @span.end) + @growth() }
}

// What an edit makes of a text.
pub spec fn edited(text: [u8], span: Span, new_text: [u8]) -> [u8] {
  if span.end <= text.size { text[..span.start] + new_text + text[span.end..] } else { text }
}

// What a host has after making each edit in turn.
pub spec fn replayed(text: [u8], edits: [Edit]) -> [u8] {
  last = edits.last() else return text
  edited(replayed(text, edits[..edits.size - 1]), last.span, last.text.bytes)
}

pub proof fn replay_in_parts(text: [u8], first: [Edit], second: [Edit]) {
  claim replayed(text, first + second) == replayed(replayed(text, first), second)

  if second.size > 0 { replay_in_parts(text, first, second[..second.size - 1]) }
}
