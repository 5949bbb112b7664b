// Finds entries of the replacement tables in what was typed, and says what they become.

import ./addresses
import ./apostrophes
import ./capitals
import ./context { Context }
import ./document { Document, Proposal }
import ./flags
import ./learning { Exception }
import ./quotes { Quote }
import ./spans { Span }
import ./words

pub data Match { span: Span, typed: Text, shown: Text }

// The exceptions that would prevent the replacement.
pub fn Match.suspects(self) -> List<Exception> { [:word(words.folded(@typed))] }

pub fn Match.changes_only_case(self) -> Bool { words.is_same_but_for_case(@typed, @shown) }

// The replacement, with its apostrophes curled if a typed one would be.
pub fn Match.proposal(self, context: Context) -> Proposal {
  curls = context.rules.quotes
    and context.learning.allows([:quote('\'')])
    and not @closes_value(context.document, :single)
  shown = if curls { apostrophes.curled(context, @shown) } else { @shown }
  Proposal { span: @span, kind: :replacement, shown, suspects: @suspects() }
}

// The same, with a capital if it starts a sentence.
pub fn Match.capitalized_proposal(self, context: Context) -> Proposal {
  var proposal = @proposal(context)
  if capitals.is_due_for_entry(context, @span, @shown) {
    proposal.shown = capitals.capitalized(proposal.shown)
  }

  proposal
}

// Whether one of its keys is the quote that closes a flag's value.
fn Match.closes_value(self, document: Document, quote: Quote) -> Bool {
  quote.is_straight_in(@typed) and flags.is_value_open(document, quote, @span.start)
}

// The longest entry that was typed just before `end`, doesn't begin in the middle of a word or an
// address, is no part of a number or a citation, touches no flag, and takes no closing quote from a
// flag's value. It's matched against the keys and not the text, so "---" is found after "--" has
// become a dash.
pub fn longest_match(context: Context, end: Size) -> Match? {
  Context { document, rules, .. } = context
  var longest: Match? = none
  var start = end
  while words.last_char(document.text[..start]) is some(previous) {
    start = document.correction_ending_at(start)?.span.start else (start - previous.utf8_size())
    span = Span(start, end)
    if not document.can_correct(span) { break }

    typed = document.as_typed(span)
    if not rules.could_replace(typed) { break }

    before = document.text[..start]
    if words.starts_with_word(typed) and not words.is_word_start(before) { continue }
    if words.is_mark_in_number(before, typed) { continue }

    shown = rules.replacement(typed) else continue
    if words.is_part_of_number(before, typed, document.text[end..]) { continue }
    if words.is_part_of_citation(before, typed) { continue }

    // The apostrophe of "get'em" has curled already, so its entry has nothing to add.
    is_for_apostrophe = shown == typed and words.straightened(typed).starts_with("'")
    if is_for_apostrophe and words.ends_with_word(before) { continue }

    if addresses.is_in_address(document.text, start) or flags.overlap(document.text, span) {
      continue
    }

    found = Match { span, typed, shown }
    takes_quote = Quote.all.any(quote => {
      not quote.is_straight_in(found.shown) and found.closes_value(document, quote)
    })

    if not takes_quote { longest = found }
  }

  longest
}
