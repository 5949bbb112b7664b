// Decides what a keystroke should correct. Nothing here changes the document.

import ./document { Document, Proposal }
import ./learning { Exception, Learning }
import ./quotes { Quote }
import ./replacements { Match }
import ./rules { Rules }
import ./sentences
import ./spacing
import ./spans { Span }
import ./words

// The corrections for a key that has just been typed before the caret. They don't overlap, and the
// rightmost comes first, so making one doesn't move the next.
pub fn for_key(document: Document, rules: Rules, learning: Learning, key: Char) -> List<Proposal> {
  caret = document.selection.end
  key_span = Span(caret - key.utf8_size(), caret)
  if for_inner_period(document, rules, learning, key, key_span) is some(withdrawn) {
    return [withdrawn]
  }

  at_key = for_symbol(document, rules, learning, key, key_span)
    else for_quote(document, rules, key, key_span)
  var proposals = List<Proposal>()
  if at_key is some(symbol) {
    proposals.push(symbol)
    if symbol.span != key_span { return proposals }
  }

  if words.is_boundary(key) and for_word(document, rules, learning, key_span.start) is some(word) {
    proposals.push(word)
  } else if rules.spacing and spacing.for_key(document.text[..key_span.start], key) is some(mend) {
    proposals.push(mend)
  }

  proposals
}

// The correction for a word that has been finished at `boundary`.
pub fn for_word(document: Document, rules: Rules, learning: Learning, boundary: Size) -> Proposal? {
  // A closing single quote isn't a boundary, since it could have been an apostrophe.
  before = words.without_last(document.text[..boundary], words.is_apostrophe)
  if not words.ends_with_word(before) { return none }

  if replacements.longest_match(document, rules, before.size) is some(found)
      and not spoils_abbreviation(document.text, found, rules, learning) {
    var proposal = replacement(found, rules, learning)
    if sentences.starts_at(document, rules, learning, found.span.start) {
      proposal.shown = words.capitalized(proposal.shown)
    }

    return proposal
  }

  start = words.last_word_start(before)
  if not sentences.starts_at(document, rules, learning, start) { return none }

  // The same word after the same period is more often an abbreviation than a name like npm.
  var suspects = List<Exception>()
  if sentences.suspected_abbreviation(before[..start]) is some(suspect) { suspects.push(suspect) }
  suspects.push(:word(words.folded(before[start..])))
  shown = words.capitalized(before[start..])
  Proposal { span: Span(start, before.size), kind: :capital, shown, suspects }
}

// Without its abbreviation, a period would seem to end the sentence. Changing its case is harmless.
fn spoils_abbreviation(text: Str, found: Match, rules: Rules, learning: Learning) -> Bool {
  text.get(found.span.end) == '.'
    and sentences.ends_with_abbreviation(text[..found.span.end + 1], rules, learning)
    and words.folded(found.shown) != words.folded(found.typed)
}

// A period looks like the end of a word until the next key, so "U.S" and "www.example.com" have to
// give back the correction that it caused.
fn for_inner_period(
  document: Document,
  rules: Rules,
  learning: Learning,
  key: Char,
  key_span: Span,
) -> Proposal? {
  before = document.text[..key_span.start]
  if words.last_char(before) is not some('.' | ':') { return none }

  correction = try document.correction_ending_at(before.size - 1)
  if correction.kind is :quote | :spacing { return none }

  keys = correction.typed + document.text[correction.span.end..key_span.end]
  carries_on = words.continues_address(before, key)
    or (words.is_word_char(key) and sentences.is_part_of_abbreviation(keys, rules, learning))

  if carries_on { withdrawal(document, correction.span) } else { none }
}

// An entry that ends in a symbol, such as "(c)", is its own boundary.
fn for_symbol(
  document: Document,
  rules: Rules,
  learning: Learning,
  key: Char,
  key_span: Span,
) -> Proposal? {
  if words.is_word_char(key) { return none }

  found = try replacements.longest_match(document, rules, key_span.end)
  proposal = replacement(found, rules, learning)

  // A writer who has rejected the dash for "---" wants three hyphens, and not "–-".
  if learning.allows(proposal.suspects) { proposal } else { withdrawal(document, found.span) }
}

fn for_quote(document: Document, rules: Rules, key: Char, key_span: Span) -> Proposal? {
  if not rules.quotes { return none }

  curled = (try Quote.of_key(key)).after(document.text[..key_span.start])
  Proposal { span: key_span, kind: :quote, shown: "{curled}", suspects: [:quote(key)] }
}

fn replacement(found: Match, rules: Rules, learning: Learning) -> Proposal {
  curls = rules.quotes and learning.allows([:quote('\'')])
  shown = if curls { quotes.with_curly_apostrophes(found.shown) } else { found.shown }
  suspects: List<Exception> = [:word(words.folded(found.typed))]
  Proposal { span: found.span, kind: :replacement, shown, suspects }
}

// Puts back what was typed in a span. It isn't a rejection, so nothing is learned or settled.
fn withdrawal(document: Document, span: Span) -> Proposal {
  Proposal { span, kind: :replacement, shown: document.as_typed(span) }
}
