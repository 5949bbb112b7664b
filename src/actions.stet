// What a rule can ask for, and the one function that does it.

import ./document { Document, Proposal }
import ./learning { Learning }
import ./originals { has_same_keys }
import ./spans { Span }
import ./tracking

// In a list of actions, none overlap and the rightmost comes first, so one doesn't move the next.
pub type Action =
  | correct(Proposal)
  // Puts back what was typed in a span. It isn't a rejection, so nothing is learned or settled.
  | withdraw(Span)

pub fn Action.span(self) -> Span {
  match self {
    :correct(proposal) => proposal.span
    :withdraw(span) => span
  }
}

// Skips each correction that an exception prevents, and returns the ids of those that were made.
pub fn carry_out(edit document: Document, learning: Learning, actions: [Action]) -> List<Int> {
  claim document.sent == old document.sent
  claim before Document.correct(_, made) { learning.allows(made.suspects) }
  claim document.continues(old document)
  claim document.spared(old document, Span(0, 0))
  claim if (old document).selection.is_empty() { document.selection.is_empty() }
  claim has_same_keys(document, old document)
  claim document.adds_only_allowed(old document, learning)
  claim every id in result { id >= old document.next_id }
  claim every each in document.corrections { (old document).has(each.id) or result.has(each.id) }

  // The claims hold of no edits, and each action keeps them.
  proof tracking.no_edits(document, document)
  proof originals.no_change(document, document)
  var made = List<Int>()
  for action in actions {
    spec before = document
    match action {
      :withdraw(span) => document.withdraw(span)
      :correct(proposal) => {
        if not learning.allows(proposal.suspects) { continue }
        if document.correct(proposal) is some(id) { made.push(id) }
      }
    }

    proof tracking.chain(document, before, old document, Span(0, 0))
    proof originals.chain(document, before, old document)
  }

  made
}
