// Says what the writer typed, given a text and the corrections that stand in it. Only claims use
// this.

import ./document { Correction, Document }
import ./spans { Edit, Span, edited }

// The text from `start` to `end`, with each of the corrections taken back.
pub spec fn uncorrected(text: [u8], corrections: [Correction], start: Int, end: Int) -> [u8] {
  decreases end - start

  if end <= start { return [] }

  uncorrected(text, corrections, start, end - 1) + typed_at(text, corrections, end - 1)
}

// The first byte of a correction stands for all that was typed under it.
spec fn typed_at(text: [u8], corrections: [Correction], at: Int) -> [u8] {
  opaque

  if corrections.find_where(each => each.span.start <= at < each.span.end) is some(index) {
    if at == corrections[index].span.start { corrections[index].typed.bytes } else { [] }
  } else if 0 <= at < text.size {
    [text[at]]
  } else {
    []
  }
}

pub spec fn all_but(corrections: [Correction], kept: [Int]) -> [Correction] {
  corrections.filter(each => not kept.has(each.id))
}

// Whether only corrections have come and gone since `before`. With the others taken back, any of
// those that stood throughout give the same text as they did.
pub spec fn has_same_keys(after: Document, before: Document) -> Bool {
  opaque

  after.next_id >= before.next_id
    and (every each in after.corrections { before.has(each.id) or each.id >= before.next_id })
    and every kept: List<Int> {
      if before.has_all(kept) and after.has_all(kept) {
        after.original(kept) == before.original(kept)
      }
    }
}

pub spec fn are_apart(corrections: [Correction]) -> Bool {
  every a in corrections {
    every b in corrections { a == b or not a.span.overlaps(b.span) }
  }
}

// Whether this is the same correction, with the same record, and now starts at `start`.
pub spec fn is_moved(moved: Correction, before: Correction, start: Int) -> Bool {
  moved.id == before.id
    and moved.kind == before.kind
    and moved.typed == before.typed
    and moved.shown == before.shown
    and moved.suspects == before.suspects
    and moved.span.start == start
    and moved.span.end == start + before.span.end - before.span.start
}

// Whether the edit doesn't touch a correction, and makes `moved` of it.
pub spec fn is_carried(moved: Correction, before: Correction, change: Edit) -> Bool {
  distance = if before.span.end <= change.span.start { 0 } else { change.growth() }
  not before.span.overlaps(change.span) and is_moved(moved, before, before.span.start + distance)
}

// Whether the corrections after an edit are those that it doesn't touch, and perhaps one that was
// made by it.
pub spec fn are_carried(
  after: [Correction],
  before: [Correction],
  change: Edit,
  made: Int?,
) -> Bool {
  (every earlier in before {
    earlier.span.overlaps(change.span) or any moved in after { is_carried(moved, earlier, change) }
  })
    and every moved in after {
      if moved.id == made {
        moved.span.start == change.span.start
          and moved.span.end == change.span.start + change.text.size
      } else {
        any earlier in before { is_carried(moved, earlier, change) }
      }
    }
}

pub proof fn in_parts(text: [u8], corrections: [Correction], start: Int, middle: Int, end: Int) {
  require start <= middle <= end

  claim uncorrected(text, corrections, start, end)
    == uncorrected(text, corrections, start, middle) + uncorrected(text, corrections, middle, end)

  decreases end - middle

  if middle < end { in_parts(text, corrections, start, middle, end - 1) }
}

proof fn corrected_byte(text: [u8], corrections: [Correction], correction: Correction, at: Int) {
  require are_apart(corrections), corrections.has(correction)
  require correction.span.start <= at < correction.span.end

  claim typed_at(text, corrections, at)
    == if at == correction.span.start { correction.typed.bytes } else { [] }
}

pub proof fn plain_text(text: [u8], corrections: [Correction], start: Int, end: Int) {
  require 0 <= start <= end <= text.size
  require start == end
    or every each in corrections { each.span.end <= start or end <= each.span.start }

  claim uncorrected(text, corrections, start, end) == text[start..end]

  decreases end - start

  if start < end { plain_text(text, corrections, start, end - 1) }
}

pub proof fn corrected_text(
  text: [u8],
  corrections: [Correction],
  correction: Correction,
  end: Int,
) {
  require are_apart(corrections), corrections.has(correction)
  require correction.span.start < end <= correction.span.end

  claim uncorrected(text, corrections, correction.span.start, end) == correction.typed.bytes

  decreases end - correction.span.start

  if correction.span.start < end - 1 { corrected_text(text, corrections, correction, end - 1) }
}

// Whether an edit was made to a text, and took only whole corrections with it.
pub spec fn is_clean_edit(
  text: [u8],
  before: [Correction],
  change: Edit,
  after: [Correction],
  made: Int?,
) -> Bool {
  change.span.end <= text.size
    and are_apart(before)
    and are_apart(after)
    and are_carried(after, before, change, made)
    and every each in before {
      change.span.contains(each.span) or not each.span.overlaps(change.span)
    }
}

pub proof fn no_change(after: Document, before: Document) {
  require after.text == before.text and after.corrections == before.corrections
  require after.next_id == before.next_id

  claim has_same_keys(after, before)
}

pub proof fn chain(after: Document, middle: Document, before: Document) {
  require has_same_keys(middle, before), has_same_keys(after, middle)

  claim has_same_keys(after, before)
}

// Putting back what was typed in a span doesn't change the keys, and nor does a correction that
// records it.
pub proof fn one_change(after: Document, before: Document, change: Edit, made: Int?) {
  spec typed =
    uncorrected(before.text.bytes, before.corrections, change.span.start, change.span.end)

  require is_clean_edit(before.text.bytes, before.corrections, change, after.corrections, made)
  require after.text.bytes == edited(before.text.bytes, change.span, change.text.bytes)
  require after.next_id >= before.next_id
  require if made is some(id) {
    id >= before.next_id
      and any each in after.corrections { each.id == id and each.typed.bytes == typed }
  } else {
    change.text.bytes == typed
  }

  claim has_same_keys(after, before)

  prove every kept: List<Int> {
    if before.has_all(kept) and after.has_all(kept) {
      after.original(kept) == before.original(kept)
    }
  } by {
    earlier = all_but(before.corrections, kept)
    later = all_but(after.corrections, kept)

    same_text(before.text.bytes, before.corrections, earlier, change.span.start, change.span.end)
    carried_but(after.corrections, before.corrections, change, made, kept)
    around_edit(before.text.bytes, earlier, change, later, made)
    if after.corrections.first_where(each => each.id == made) is some(correction) {
      corrected_text(after.text.bytes, later, correction, correction.span.end)
    } else {
      plain_text(after.text.bytes, later, change.span.start, change.span.start + change.text.size)
    }
  }
}

proof fn carried_but(
  after: [Correction],
  before: [Correction],
  change: Edit,
  made: Int?,
  kept: [Int],
) {
  require are_apart(after), are_apart(before), are_carried(after, before, change, made)

  claim are_apart(all_but(after, kept)) and are_apart(all_but(before, kept))
  claim are_carried(all_but(after, kept), all_but(before, kept), change, made)
}

// Corrections that are somewhere else make no difference.
proof fn same_text(text: [u8], all: [Correction], some_of: [Correction], start: Int, end: Int) {
  require 0 <= start <= end <= text.size and are_apart(all)
  require every each in some_of { all.has(each) }
  require every each in all {
    some_of.has(each) or each.span.end <= start or end <= each.span.start
  }

  claim uncorrected(text, some_of, start, end) == uncorrected(text, all, start, end)

  decreases end - start

  if start == end { return }

  same_text(text, all, some_of, start, end - 1)
  if all.first_where(each => each.span.start < end <= each.span.end) is some(correction) {
    corrected_byte(text, all, correction, end - 1)
  }
}

// A change by hand puts its text among the keys.
pub proof fn written(after: Document, before: Document, change: Edit) {
  require change.span.end <= before.text.size
  require are_carried(after.corrections, before.corrections, change, none)
  require after.text.bytes == edited(before.text.bytes, change.span, change.text.bytes)

  claim every kept: List<Int> { after.original(kept) == before.original_with(change, kept) } by {
    earlier = all_but(before.corrections, kept).filter(each => not each.span.overlaps(change.span))
    later = all_but(after.corrections, kept)
    carried_but(after.corrections, before.corrections, change, none, kept)
    around_edit(before.text.bytes, earlier, change, later, none)
    plain_text(after.text.bytes, later, change.span.start, change.span.start + change.text.size)
  }
}

// With all of its corrections kept, a document's original is its text.
pub proof fn all_kept(document: Document, kept: [Int]) {
  require every each in document.corrections { kept.has(each.id) }

  claim document.original(kept) == document.text.bytes
  claim every change: Edit {
    if change.span.end <= document.text.size {
      document.original_with(change, kept)
        == edited(document.text.bytes, change.span, change.text.bytes)
    }
  } by {
    others = all_but(document.corrections, kept).filter(each => not each.span.overlaps(change.span))

    // Nothing is taken back on either side of the change.
    plain_text(document.text.bytes, others, 0, change.span.start)
    plain_text(document.text.bytes, others, change.span.end, document.text.size)
  }
}

// What was typed on either side of an edit is the same after it.
proof fn around_edit(
  text: [u8],
  before: [Correction],
  change: Edit,
  after: [Correction],
  made: Int?,
) {
  require is_clean_edit(text, before, change, after, made)

  spec new_text = edited(text, change.span, change.text.bytes)
  spec new_end = change.span.start + change.text.size
  spec left = uncorrected(text, before, 0, change.span.start)
  spec right = uncorrected(text, before, change.span.end, text.size)

  claim uncorrected(text, before, 0, text.size)
    == left + uncorrected(text, before, change.span.start, change.span.end) + right
  claim uncorrected(new_text, after, 0, new_text.size)
    == left + uncorrected(new_text, after, change.span.start, new_end) + right

  in_parts(text, before, 0, change.span.start, change.span.end)
  in_parts(text, before, 0, change.span.end, text.size)
  in_parts(new_text, after, 0, change.span.start, new_end)
  in_parts(new_text, after, 0, new_end, new_text.size)
  beside_edit(text, before, change, after, made, 0, change.span.start, 0)
  beside_edit(text, before, change, after, made, change.span.end, text.size, change.growth())
}

proof fn beside_edit(
  text: [u8],
  before: [Correction],
  change: Edit,
  after: [Correction],
  made: Int?,
  start: Int,
  end: Int,
  distance: Int,
) {
  require is_clean_edit(text, before, change, after, made)
  require 0 <= start <= end <= text.size
  require (end <= change.span.start and distance == 0)
    or (change.span.end <= start and distance == change.growth())

  spec new_text = edited(text, change.span, change.text.bytes)

  claim uncorrected(new_text, after, start + distance, end + distance)
    == uncorrected(text, before, start, end)

  decreases end - start

  if start == end { return }

  beside_edit(text, before, change, after, made, start, end - 1, distance)
}
