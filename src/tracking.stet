// Follows text through a list of edits, to say what they leave alone. Only claims use this.

import ./document { Document }
import ./originals { are_carried, is_moved }
import ./spans { Edit, Span }

// Where `size` bytes that began at `start` are after the edits, if no edit touched them.
pub spec fn landing(start: Int, size: Int, edits: [Edit]) -> Int? {
  last = edits.last() else return start
  at = try landing(start, size, edits[..edits.size - 1])
  if at + size <= last.span.start {
    at
  } else if at >= last.span.end {
    at + last.text.size - (last.span.end - last.span.start)
  } else {
    none
  }
}

// Whether all that the edits don't touch has moved with its text: each byte is as settled and as
// protected as it was, and each correction still stands.
pub spec fn keeps(after: Document, before: Document, edits: [Edit]) -> Bool {
  opaque

  (every at in 0..before.text.size {
    if landing(at, 1, edits) is some(to) { is_same_byte(after, to, before, at) }
  })
    and every earlier in before.corrections {
      if landing(earlier.span.start, earlier.span.end - earlier.span.start, edits) is some(to) {
        any moved in after.corrections { is_moved(moved, earlier, to) }
      }
    }
}

spec fn is_same_byte(after: Document, to: Int, before: Document, at: Int) -> Bool {
  0 <= to < after.text.size
    and after.text.bytes.get(to) == before.text.bytes.get(at)
    and (after.is_settled_at(to) or not before.is_settled_at(at))
    and (after.is_protected_at(to) or not before.is_protected_at(at))
}

// Whether the edits touch no byte that's off limits, apart from those that the writer typed over.
pub spec fn spares(before: Document, edits: [Edit], typed_over: Span) -> Bool {
  opaque

  every at in 0..before.text.size {
    if before.is_settled_at(at) or before.is_protected_at(at) {
      typed_over.start <= at < typed_over.end or landing(at, 1, edits) is not none
    }
  }
}

// Whether all that the edits wrote is settled, and so is past correcting.
pub spec fn writes_off_limits(after: Document, before: Document, edits: [Edit]) -> Bool {
  opaque

  every to in 0..after.text.size {
    after.is_settled_at(to) or any at in 0..before.text.size { landing(at, 1, edits) == to }
  }
}

// Whether what an edit has left of the selected text is selected, and nothing else is, apart from
// its own text if it was made inside the selection.
pub spec fn keeps_selection(after: Document, before: Document, change: Edit) -> Bool {
  every at in 0..after.text.size {
    is_selected(after, at)
      == if at < change.span.start {
        is_selected(before, at)
      } else if at < change.span.start + change.text.size {
        is_inside(change, before.selection)
      } else {
        is_selected(before, at - change.growth())
      }
  }
}

spec fn is_selected(document: Document, at: Int) -> Bool {
  document.selection.start <= at < document.selection.end
}

// Whether an edit inserts its text strictly inside a span, or replaces text that's wholly inside
// it.
pub spec fn is_inside(change: Edit, outer: Span) -> Bool {
  Span { start, end } = change.span
  if start == end {
    outer.start < start < outer.end
  } else {
    outer.start <= start and end <= outer.end
  }
}

pub proof fn landing_in_parts(start: Int, size: Int, first: [Edit], second: [Edit]) {
  claim landing(start, size, first + second)
    == if landing(start, size, first) is some(at) { landing(at, size, second) } else { none }

  if second.size > 0 {
    landing_in_parts(start, size, first, second[..second.size - 1])
  }
}

pub proof fn no_edits(after: Document, before: Document) {
  require after.text == before.text and after.corrections == before.corrections
  require after.settled == before.settled and after.protected == before.protected

  claim keeps(after, before, [])
  claim writes_off_limits(after, before, [])
  claim every typed_over: Span { spares(before, [], typed_over) }
}

pub proof fn one_edit(
  after: Document,
  before: Document,
  change: Edit,
  is_settled: Bool,
  made: Int?,
) {
  require change.span.end <= before.text.size
  require after.follows(before, change, is_settled)
  require are_carried(after.corrections, before.corrections, change, made)

  claim keeps(after, before, [change])
  claim spares(before, [change], change.span)
  claim if not before.is_off_limits(change.span) { spares(before, [change], Span(0, 0)) }
}

pub proof fn more_edits(
  after: Document,
  middle: Document,
  before: Document,
  first: [Edit],
  second: [Edit],
) {
  require keeps(middle, before, first), keeps(after, middle, second)

  claim keeps(after, before, first + second)

  prove every at in 0..before.text.size {
    if landing(at, 1, first + second) is some(to) { is_same_byte(after, to, before, at) }
  } by {
    landing_in_parts(at, 1, first, second)
  }

  // A correction goes the same way as a byte, but has to stay whole.
  prove every earlier in before.corrections {
    if landing(earlier.span.start, earlier.span.end - earlier.span.start, first + second)
        is some(to) {
      any moved in after.corrections { is_moved(moved, earlier, to) }
    }
  }
}

// What holds of two runs of unsent edits holds of them together.
pub proof fn chain(after: Document, middle: Document, before: Document, typed_over: Span) {
  require middle.continues(before), after.continues(middle)

  claim after.continues(before)
  claim after.edits_since(before) == middle.edits_since(before) + after.edits_since(middle)
  claim if middle.spared(before, typed_over) and after.spared(middle, Span(0, 0)) {
    after.spared(before, typed_over)
  }

  first = middle.edits_since(before)
  second = after.edits_since(middle)
  more_edits(after, middle, before, first, second)
}

pub proof fn one_revert(after: Document, middle: Document, before: Document, change: Edit) {
  require writes_off_limits(middle, before, middle.unsent)
  require change.span.end <= middle.text.size and after.follows(middle, change, true)
  require after.unsent == middle.unsent + [change]

  claim writes_off_limits(after, before, after.unsent)
}
