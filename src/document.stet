// The package's copy of the text, and the corrections that stand in it. Every change goes through
// `splice`, which keeps all that refers to the text in step with it.

import ./learning { Exception, Learning }
import ./originals { all_but, are_carried, has_same_keys, uncorrected }
import ./protection { Protection }
import ./spans { Edit, Span, edited, replayed }
import ./tracking { keeps, spares }

pub type Kind = replacement | capital | quote | spacing

// A correction that stands in the text, to be underlined.
pub data Correction {
  // No other correction in the same Editor ever has this id.
  id: Int,
  span: Span,
  kind: Kind,
  // What the writer typed, and what the span holds in its place.
  typed: Text,
  shown: Text,
  // The exceptions that would each have prevented it, with the likeliest first.
  suspects: List<Exception>,
} where span.start < span.end

// A correction that a rule would like to make. It has to show something, to be underlined, and to
// replace something, so that it can't come between two bytes that are off limits.
pub data Proposal { span: Span, kind: Kind, shown: Text, suspects: List<Exception> = [] }
  where not shown.is_empty() and not span.is_empty()

pub type Document {
  pub readonly text: Text,
  pub readonly selection: Span,
  // For each byte, whether it's past correcting: the writer didn't type it, or has overruled or
  // accepted a correction there.
  pub readonly settled: List<Bool>,
  // These are in the order of the text, and don't overlap.
  pub readonly corrections: List<Correction> = [],
  // The corrections that were accepted and haven't been edited since, in the same order. They're
  // only kept so that their keys can be read, as "etc." is under "et cetera.".
  accepted: List<Correction> = [],
  pub readonly protected: List<Protection> = [],
  pub readonly next_id: Int = 1,
  // The edits that the host hasn't been given yet.
  pub readonly unsent: List<Edit> = [],
  // The text that the host has until it's given them.
  pub readonly sent: ProofOnly<List<u8>>,
}
  claim replayed(@sent, @unsent) == @text.bytes
  claim @settled.size == @text.size
  claim in_order(@corrections)
  claim every j, correction in @corrections {
    correction.id < @next_id and every i in 0..j { @corrections[i].id != correction.id }
  }
  claim every correction in @corrections { correction.stands_in(@text.bytes) }

pub spec fn in_order(corrections: [Correction]) -> Bool {
  every j in 0..corrections.size {
    every i in 0..j { corrections[i].span.end <= corrections[j].span.start }
  }
}

pub spec fn Correction.stands_in(self, text: [u8]) -> Bool {
  @span.end <= text.size and text[@span.start..@span.end] == @shown.bytes
}

// Whether it's in the list, though perhaps at another place in the text.
pub spec fn Correction.is_one_of(self, corrections: [Correction]) -> Bool {
  any each in corrections { each.id == @id and each.suspects == @suspects }
}

pub spec fn Document.adds_only_allowed(self, before: Document, learning: Learning) -> Bool {
  every each in @corrections {
    each.is_one_of(before.corrections) or learning.allows(each.suspects)
  }
}

pub spec fn Document.has(self, id: Int) -> Bool {
  any each in @corrections { each.id == id }
}

pub spec fn Document.has_all(self, ids: [Int]) -> Bool {
  every id in ids { @has(id) }
}

// The text with every correction taken back, apart from those whose ids are `kept`.
pub spec fn Document.original(self, kept: [Int]) -> [u8] {
  uncorrected(@text.bytes, all_but(@corrections, kept), 0, @text.size)
}

// The same, with a change made by hand. What's left of a correction that it cuts into stays.
pub spec fn Document.original_with(self, change: Edit, kept: [Int]) -> [u8] {
  others = all_but(@corrections, kept).filter(each => not each.span.overlaps(change.span))
  uncorrected(@text.bytes, others, 0, change.span.start)
    + change.text.bytes
    + uncorrected(@text.bytes, others, change.span.end, @text.size)
}

// Whether a byte was pasted, taken back or accepted.
pub spec fn Document.is_settled_at(self, at: Int) -> Bool { @settled.get(at) == true }

pub spec fn Document.is_protected_at(self, at: Int) -> Bool {
  any each in @protected { each.span.start <= at < each.span.end }
}

// Whether a span has a byte that's settled or protected.
pub spec fn Document.is_off_limits(self, span: Span) -> Bool {
  any at in span.start..span.end { @is_settled_at(at) or @is_protected_at(at) }
}

// Whether the text, its corrections and what's settled in it are all unchanged.
pub spec fn Document.is_marked_as(self, before: Document) -> Bool {
  @text == before.text and @corrections == before.corrections and @settled == before.settled
}

// Whether the corrections inside a span have become settled text since `before`, and nothing else
// has changed.
pub spec fn Document.has_accepted(self, before: Document, span: Span) -> Bool {
  @text == before.text
    and @selection == before.selection
    and @protected == before.protected
    and @corrections == before.corrections.filter(each => not span.contains(each.span))
    and every at in 0..@text.size {
      @is_settled_at(at)
        == (before.is_settled_at(at) or any each in before.corrections {
          span.contains(each.span) and each.span.start <= at < each.span.end
        })
    }
}

pub spec fn Document.edits_since(self, before: Document) -> [Edit] {
  @unsent[min(before.unsent.size, @unsent.size)..]
}

// Whether the edits since `before` have kept all that they didn't touch.
pub spec fn Document.continues(self, before: Document) -> Bool {
  @unsent == before.unsent + @edits_since(before) and keeps(self, before, @edits_since(before))
}

// Whether they've touched nothing that was off limits, apart from what was typed over.
pub spec fn Document.spared(self, before: Document, typed_over: Span) -> Bool {
  spares(before, @edits_since(before), typed_over)
}

// Whether `change` is all that has happened to the text since `before`, and every byte around it
// that was settled or protected still is.
pub spec fn Document.follows(self, before: Document, change: Edit, is_settled: Bool) -> Bool {
  Span { start, end } = change.span
  @text.bytes == edited(before.text.bytes, change.span, change.text.bytes)
    and @settled.size == @text.size
    and every at in 0..@settled.size {
      if at < start {
        if before.settled.get(at) == true { @settled[at] }
      } else if at < start + change.text.size {
        @settled[at] == is_settled
      } else {
        if before.settled.get(at - change.text.size + (end - start)) == true { @settled[at] }
      }
    }
    and every at in 0..before.text.size {
      if before.is_protected_at(at) and not (start <= at < end) {
        @is_protected_at(if at < start { at } else { at + change.text.size - (end - start) })
      }
    }
    and every at in start..start + change.text.size {
      if before.protected.any(each => each.surrounds(change.span)) { @is_protected_at(at) }
    }
}

pub fn Document.new(text: Str) -> Document {
  claim result.text == text and result.settled.all(is_settled => is_settled)

  Document {
    text,
    selection: Span(text.size, text.size),
    settled: List.filled(text.size, true),
    sent: proof_only(text.bytes),
  }
}

pub fn Document.select(edit self, span: Span) {
  require span.fits(@text)

  @selection = span
}

pub fn Document.protect(edit self, protected: [Protection]) {
  require protected.all(protection => protection.span.fits(@text))

  claim every each in protected {
    every at in each.span.start..each.span.end { @is_protected_at(at) }
  }

  @protected = protected.filter(protection => protection.grows or not protection.span.is_empty())
}

pub fn Document.is_protected(self, span: Span) -> Bool {
  @protected.any(protection => protection.span.overlaps(span))
}

// Makes a change that the writer or the host asked for. Only typed text can be corrected later.
pub fn Document.write(edit self, take change: Edit, is_typed: Bool) {
  require change.span.fits(@text)

  claim @follows(old self, old change, not is_typed)
  claim @continues(old self) and @spared(old self, (old change).span)
  claim if (old change).span.is_empty() and (old change).text.is_empty() {
    identical(self, old self)
  } else {
    @unsent == old @unsent + [old change]
      and are_carried(@corrections, old @corrections, old change, none)
  }

  if change.span.is_empty() and change.text.is_empty() { return }

  // Editing a correction by hand overrules it, so what's left of it isn't corrected again.
  (first, last) = @overlapping(change.span)
  for correction in @corrections[first..last] { settle(edit @settled, correction.span) }

  @splice(change, is_settled: not is_typed)
  proof tracking.one_edit(self, old self, old change, not is_typed, none)
}

// Replaces the selection, and leaves the caret after the new text.
pub fn Document.write_at_caret(edit self, text: Str, is_typed: Bool) {
  change = Edit { span: @selection, text }
  caret = change.new_span().end
  @write(change, is_typed)
  @selection = Span(caret, caret)
}

// Makes someone else's change. The selection keeps to its own text, as a protected span does, and
// is a caret if none of that is left.
pub fn Document.write_for_host(edit self, change: Edit) {
  left = Protection { span: @selection }.after(change)
  @write(change, is_typed: false)
  @selection = left?.span else Span(@selection.end, @selection.end)
}

pub fn Document.correction_ending_at(self, end: Size) -> read Correction? {
  ending_at(@corrections, end)
}

pub fn Document.corrections_over(self, span: Span) -> [Correction] {
  (first, last) = @overlapping(span)
  @corrections[first..last]
}

// A record is a correction that either stands or has been accepted.
pub fn Document.record_ending_at(self, end: Size) -> read Correction? {
  ending_at(@corrections, end) else ending_at(@accepted, end)
}

pub fn Document.record_at(self, at: Size) -> read Correction? {
  byte = Span(at, at + 1)
  @corrections_over(byte).first() else @accepted_over(byte).first()
}

// What the writer typed in a span that cuts no record in two, even where that's been accepted.
pub fn Document.keys(self, span: Span) -> Text {
  var keys = "", at = span.start
  for record in @accepted_over(span) {
    keys.add(@as_typed(Span(at, record.span.start)))
    keys.add(record.typed)
    at = record.span.end
  }

  keys + @as_typed(Span(at, span.end))
}

// Whether a correction may replace the span. It may swallow earlier ones, but only whole.
pub fn Document.can_correct(self, span: Span) -> Bool {
  (first, last) = @overlapping(span)
  not @settled[span.start..span.end].has(true)
    and not @is_protected(span)
    and @corrections[first..last].all(correction => span.contains(correction.span))
}

// What the writer typed in a span, before any correction.
pub fn Document.as_typed(self, span: Span) -> Text {
  claim if not @corrections.any(each => each.span.overlaps(span)) {
    result.bytes == @text.bytes[span.start..span.end]
  }

  claim result.bytes == uncorrected(@text.bytes, @corrections, span.start, span.end)

  (first, last) = @overlapping(span)
  var typed = "", at = span.start
  for index, correction in @corrections[first..last] {
    invariant at == if index == 0 { span.start } else { @corrections[first + index - 1].span.end }
    invariant span.start <= at
      and typed.bytes == uncorrected(@text.bytes, @corrections, span.start, at)

    typed.add(@text[at..correction.span.start])
    typed.add(correction.typed)
    proof originals.plain_text(@text.bytes, @corrections, at, correction.span.start)
    proof originals.corrected_text(@text.bytes, @corrections, correction, correction.span.end)
    proof originals.in_parts(@text.bytes, @corrections, span.start, at, correction.span.start)
    proof originals.in_parts(
      @text.bytes, @corrections, span.start, correction.span.start, correction.span.end,
    )
    at = correction.span.end
  }

  typed.add(@text[at..span.end])
  proof originals.plain_text(@text.bytes, @corrections, at, span.end)
  proof originals.in_parts(@text.bytes, @corrections, span.start, at, span.end)
  typed
}

// Makes a correction if it's allowed, and returns its id. An entry may show just what was typed, as
// "'90s" does with curling off. That's no correction, though it still ends those in its span.
pub fn Document.correct(edit self, proposal: Proposal) -> Int? {
  require proposal.span.fits(@text)

  claim if (old self).is_off_limits(proposal.span) { identical(self, old self) }
  claim if result is some(id) {
    any made in @corrections {
      made.id == id
        and made.shown == proposal.shown
        and made.suspects == proposal.suspects
        and made.typed.bytes == uncorrected(
          (old @text).bytes,
          old @corrections,
          proposal.span.start,
          proposal.span.end,
        )
    }
  }

  claim identical(self, old self)
    or @follows(old self, Edit { span: proposal.span, text: proposal.shown }, false)

  claim has_same_keys(self, old self)
  claim if result is some(id) { id >= old @next_id }
  claim every each in @corrections {
    each.is_one_of(old @corrections) or (each.id == result and each.suspects == proposal.suspects)
  }

  claim identical(self, old self)
    or are_carried(
      @corrections,
      old @corrections,
      Edit { span: proposal.span, text: proposal.shown },
      result,
    )

  claim @continues(old self) and @spared(old self, Span(0, 0))
  claim if (old @selection).is_empty() { @selection.is_empty() }

  Proposal { span, kind, shown, suspects } = proposal
  if not @can_correct(span) or @text[span.start..span.end] == shown { return none }

  typed = @as_typed(span)
  change = Edit { span, text: shown }
  (index, _) = @overlapping(span)
  @splice(change, is_settled: false)
  if shown == typed {
    proof originals.one_change(self, old self, change, none)
    proof tracking.one_edit(self, old self, change, false, none)
    return none
  }

  id = @next_id
  @next_id += 1
  correction = Correction { id, span: change.new_span(), kind, typed, shown, suspects }
  @corrections.insert(index, correction)
  proof originals.one_change(self, old self, change, id)
  proof tracking.one_edit(self, old self, change, false, id)
  id
}

// Puts back what was typed in a span, unless it's off limits. It can be corrected again.
pub fn Document.withdraw(edit self, span: Span) {
  require span.fits(@text)

  claim has_same_keys(self, old self)
  claim every each in @corrections { each.is_one_of(old @corrections) }
  claim @continues(old self) and @spared(old self, Span(0, 0))
  claim if (old @selection).is_empty() { @selection.is_empty() }

  if not @can_correct(span) or @corrections_over(span).is_empty() { return }

  typed = @as_typed(span)
  spec change = Edit { span, text: typed }
  @splice(Edit { span, text: typed }, is_settled: false)
  proof originals.one_change(self, old self, change, none)
  proof tracking.one_edit(self, old self, change, false, none)
}

// Puts back what was typed, for good. Returns none if the correction no longer stands.
pub fn Document.revert(edit self, id: Int) -> Correction? {
  claim every correction in old @corrections {
    if correction.id == id { result == correction }
  }

  claim if result is some(correction) {
    correction.id == id
      and (old @corrections).has(correction)
      and @unsent == old @unsent + [Edit { span: correction.span, text: correction.typed }]
      and @follows(old self, Edit { span: correction.span, text: correction.typed }, true)
  } else {
    identical(self, old self)
  }

  claim has_same_keys(self, old self)
  claim @continues(old self)

  claim every each in @corrections { each.is_one_of(old @corrections) }
  claim every other: Int { @has(other) == ((old self).has(other) and other != id) }

  correction = copy @corrections[try @corrections.find_last_where(each => each.id == id)]
  spec change = Edit { span: correction.span, text: correction.typed }
  @splice(Edit { span: correction.span, text: correction.typed }, is_settled: true)
  proof originals.corrected_text(
    (old @text).bytes,
    old @corrections,
    correction,
    correction.span.end,
  )
  proof originals.one_change(self, old self, change, none)
  proof tracking.one_edit(self, old self, change, true, none)
  correction
}

// Settles the corrections that lie wholly inside a span, and returns them. They no longer stand.
pub fn Document.accept(edit self, span: Span) -> List<Correction> {
  claim @has_accepted(old self, span)
  claim result == (old @corrections).filter(each => span.contains(each.span))
  claim if result.is_empty() { identical(self, old self) }

  first = @corrections.partition_point(each => each.span.start < span.start)
  last = @corrections.partition_point(each => each.span.end <= span.end)
  if last <= first { return [] }

  proof one_run(@corrections, span, first, last)

  accepted = copy @corrections[first..last]
  @corrections.remove_range(first, last)
  for index, correction in accepted {
    invariant every at in 0..@settled.size {
      @settled[at]
        == (old @settled[at]
          or any each in accepted[..index] { each.span.start <= at < each.span.end })
    }

    settle(edit @settled, correction.span)
  }

  // Some that were accepted earlier may lie between these.
  (low, high) =
    overlapping(@accepted, Span(accepted[0].span.start, accepted[last - first - 1].span.end))
  merged = (@accepted[low..high] + accepted).sorted_by(each => each.span.start)
  @accepted.replace_range(low, high, merged)
  accepted
}

// Hands over the edits that have been made since the last call, in order.
pub fn Document.take_edits(edit self) -> List<Edit> {
  claim replayed(old @sent, result) == @text.bytes
  claim result == old @unsent

  @sent = proof_only(@text.bytes)
  @unsent.take()
}

// The range of indexes of the corrections that overlap a span.
fn Document.overlapping(self, span: Span) -> (Size, Size) {
  claim result.0 <= result.1 <= @corrections.size
  claim every i, correction in @corrections {
    (i < result.0) == (correction.span.end <= span.start)
      and (i < result.1) == (correction.span.start < span.end)
  }

  overlapping(@corrections, span)
}

fn Document.accepted_over(self, span: Span) -> [Correction] {
  (first, last) = overlapping(@accepted, span)
  @accepted[first..last]
}

fn overlapping(corrections: [Correction], span: Span) -> (Size, Size) {
  first = corrections.partition_point(correction => correction.span.end <= span.start)
  last = corrections.partition_point(correction => correction.span.start < span.end)
  (first, last)
}

fn settle(edit settled: List<Bool>, span: Span) {
  claim settled.size == old settled.size
  claim every at in 0..settled.size {
    settled[at] == (old settled[at] or span.start <= at < span.end)
  }

  for at in span.start..span.end { settled[at] = true }
}

// The corrections inside a span are next to each other in the list.
proof fn one_run(corrections: [Correction], span: Span, first: Int, last: Int) {
  require 0 <= first <= last <= corrections.size
  require every i, each in corrections { span.contains(each.span) == (first <= i < last) }

  claim corrections.filter(each => span.contains(each.span)) == corrections[first..last]
  claim corrections.filter(each => not span.contains(each.span))
    == corrections[..first] + corrections[last..]

  if corrections.size > 0 {
    end = corrections.size - 1
    one_run(corrections[..end], span, min(first, end), min(last, end))
  }
}

fn ending_at(corrections: [Correction], end: Size) -> read Correction? {
  correction = try corrections.get(corrections.partition_point(each => each.span.end < end))
  if correction.span.end == end { correction } else { none }
}

// Corrections that the change touches are dropped, and later ones move with their text.
fn Document.splice(edit self, take change: Edit, is_settled: Bool) {
  require change.span.fits(@text)

  claim @follows(old self, old change, is_settled)
  claim every before in old @protected {
    if before.after(old change) is some(moved) { @protected.has(moved) }
  }

  claim every correction in old @corrections {
    if correction.span.end <= (old change).span.start {
      @corrections.has(correction)
    } else if correction.span.start >= (old change).span.end {
      any moved in @corrections {
        moved.id == correction.id
          and moved.typed == correction.typed
          and moved.span.start == correction.span.start + (old change).growth()
      }
    }
  }

  claim are_carried(@corrections, old @corrections, old change, none)
  claim @unsent == old @unsent + [old change]

  (first, last) = @overlapping(change.span)
  @corrections.remove_range(first, last)
  for edit later in @corrections[first..] { later.span = later.span.shifted(change.growth()) }

  (low, high) = overlapping(@accepted, change.span)
  @accepted.remove_range(low, high)
  for edit later in @accepted[low..] { later.span = later.span.shifted(change.growth()) }

  change.apply_to(edit @text)
  flags = List.filled(change.text.size, is_settled)
  @settled.replace_range(change.span.start, change.span.end, flags)
  @protected = @protected.filter_map(protection => protection.after(change))
  @selection = Span(change.moved_caret(@selection.start), change.moved_caret(@selection.end))
  @unsent.push(change)
}
