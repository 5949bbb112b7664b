// A model of the host's screen, with one cell for each character. This is written from NOTES.md,
// and shares no logic with the package. An index counts cells, and a position counts bytes.

import autocorrect { Edit, Protection, Span }

pub data Cell {
  shown: Char,
  // The keys behind it. The first cell of a correction has them all.
  keys: Text,
  // The id of the correction that it's part of.
  id: Int? = none,
  is_off_limits: Bool,
  is_accepted: Bool = false,
}

// A protected span, as the number of cells before it and inside it.
data Fence { before: Int, inside: Int, grows: Bool }

pub type Screen {
  pub readonly cells: List<Cell> = [],
  pub selection: Span = Span(0, 0),
  fences: List<Fence> = [],
}

pub fn Screen.new() -> Screen { Screen {} }

pub fn shown(cells: [Cell]) -> Text { Text.from_chars(cells.map(cell => cell.shown)) }

pub fn keys(cells: [Cell]) -> Text { cells.map(cell => cell.keys).join("") }

pub fn plain_cells(text: Str, is_off_limits: Bool) -> List<Cell> {
  text.char_list().map(c => Cell { shown: c, keys: "{c}", is_off_limits })
}

// A caret keeps its distance from the start of the text, or else from its end.
pub fn moved(caret: Size, replaced: Span, new_size: Size) -> Size {
  if caret <= replaced.start {
    caret
  } else {
    replaced.start + new_size + max(caret - replaced.end, 0)
  }
}

pub fn Screen.text(self) -> Text { shown(@cells) }

pub fn Screen.chars(self) -> List<Char> { @cells.map(cell => cell.shown) }

pub fn Screen.position(self, index: Int) -> Size { shown(@cells[..index]).size }

pub fn Screen.indexes(self, span: Span) -> (Int, Int) {
  text = @text()
  (text[..span.start].char_count(), text[..span.end].char_count())
}

// The index of the caret, or of the start of the selection.
pub fn Screen.caret(self) -> Int { @indexes(@selection).0 }

pub fn Screen.can_change(self, start: Int, end: Int) -> Bool {
  not @cells[start..end].any(cell => cell.is_off_limits)
    and not @fences.any(fence => start < fence.before + fence.inside and fence.before < end)
}

pub fn Screen.put(edit self, span: Span, take cells: List<Cell>) {
  (start, end) = @indexes(span)
  @fences = @fences.filter_map(fence => fence.after(start, end, cells.size))
  size = shown(cells).size
  @selection = Span(moved(@selection.start, span, size), moved(@selection.end, span, size))
  @cells.replace_range(start, end, cells)
}

pub fn Screen.write_at_caret(edit self, text: Str, is_typed: Bool) {
  caret = @selection.start + text.size
  @change_by_hand(Edit { span: @selection, text }, is_typed)
  @selection = Span(caret, caret)
}

// Selected text fares as protected text does. With none left, there's a caret where it ended.
pub fn Screen.write_for_host(edit self, change: Edit) {
  selected = @fence(Protection { span: @selection })
  (start, end) = @indexes(change.span)
  @change_by_hand(change, is_typed: false)
  @selection = match selected.after(start, end, change.text.char_count()) {
    some(left) => @span_of(left)
    none => Span(@selection.end, @selection.end)
  }
}

pub fn Screen.accept(edit self, id: Int) {
  for edit cell in @cells {
    if cell.id == id {
      cell = Cell { ..cell, is_off_limits: true, is_accepted: true }
    }
  }
}

pub fn Screen.protect(edit self, protected: [Protection]) {
  @fences = protected.map(each => @fence(each)).filter(fence => fence.inside > 0 or fence.grows)
}

pub fn Screen.protected(self) -> List<Protection> {
  @fences.map(fence => Protection { span: @span_of(fence), grows: fence.grows })
}

// A change by the writer or the host ends each correction that it cuts into.
fn Screen.change_by_hand(edit self, change: Edit, is_typed: Bool) {
  if change.span.is_empty() and change.text.is_empty() { return }

  var ids = @around(change.span).map(cell => cell.id)
  if change.span.is_empty() and ids.first() != ids.last() { ids.clear() }
  for edit cell in @cells {
    if cell.id is not none and ids.has(cell.id) {
      cell = Cell { shown: cell.shown, keys: "{cell.shown}", is_off_limits: true }
    }
  }

  @put(change.span, plain_cells(change.text, is_off_limits: not is_typed))
}

// The cells that a change replaces, or those on both sides of an insertion.
fn Screen.around(self, span: Span) -> [Cell] {
  (start, end) = @indexes(span)
  if start < end { return @cells[start..end] }
  if 0 < start < @cells.size { @cells[start - 1..start + 1] } else { @cells[..0] }
}

fn Screen.fence(self, protection: Protection) -> Fence {
  (start, end) = @indexes(protection.span)
  Fence { before: start, inside: end - start, grows: protection.grows }
}

fn Screen.span_of(self, fence: Fence) -> Span {
  Span(@position(fence.before), @position(fence.before + fence.inside))
}

fn Fence.has(self, index: Int) -> Bool { @before <= index < @before + @inside }

// What's left of it once `added` cells have replaced those from `start` to `end`.
fn Fence.after(self, start: Int, end: Int, added: Int) -> Fence? {
  var before = @before, inside = @inside
  for index in start..end {
    if index < @before { before -= 1 } else if @has(index) { inside -= 1 }
  }

  is_at_edge = start == end and (start == @before or start == @before + @inside)
  joins = if start < end {
    @has(start) and @has(end - 1)
  } else {
    (@has(start - 1) and @has(start)) or (@grows and is_at_edge)
  }

  if joins { inside += added } else if start < @before or end == @before { before += added }

  // One that grows can be empty, unless it was lost in a change to the text around it.
  is_lost = not joins and start < @before + @inside and @before < end
  if inside == 0 and (is_lost or not @grows) { return none }
  Fence { before, inside, grows: @grows }
}
