// Spans that the developer has put off limits, and how they follow edits.

import ./spans { Edit, Span }

// Text that's inserted inside the span joins it. If it `grows`, so does text that's inserted at
// either edge, which suits a code span that's still open, or is still empty.
pub data Protection { span: Span, grows: Bool = false }

// Whether text that's typed over a selection, or at a caret, is typed in the span.
pub spec fn Protection.surrounds(self, selection: Span) -> Bool {
  if selection.start == selection.end and not @grows {
    @span.start < selection.start < @span.end
  } else {
    @span.start <= selection.start and selection.end <= @span.end
  }
}

// Whether the new text of an edit joins the span.
fn Protection.takes_in(self, replaced: Span) -> Bool {
  @span.contains(replaced) and (@grows or @span.overlaps(replaced))
}

// Returns none if the edit leaves nothing of the span.
internal fn Protection.after(self, change: Edit) -> Protection? {
  // Every protected byte that outlives the edit is still protected.
  claim every at in @span.start..@span.end {
    if at < change.span.start {
      result is some(moved) and moved.span.start <= at < moved.span.end
    } else if at >= change.span.end {
      result is some(moved) and moved.span.start <= at + change.growth() < moved.span.end
    }
  }

  claim if @surrounds(change.span) and not change.text.is_empty() {
    result is some(moved)
      and moved.span.start <= change.span.start
      and change.span.start + change.text.size <= moved.span.end
  }

  Span { start, end } = @span
  replaced = change.span
  span = if @takes_in(replaced) {
    Span(start, end + change.growth())
  } else if end <= replaced.start {
    @span
  } else if start >= replaced.end {
    @span.shifted(change.growth())
  } else if start < replaced.start {
    Span(start, replaced.start)
  } else if end > replaced.end {
    Span(change.new_span().end, end + change.growth())
  } else {
    return none
  }

  if span.is_empty() and not @grows { none } else { Protection { span, grows: @grows } }
}
