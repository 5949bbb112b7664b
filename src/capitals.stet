// Gives the first word of a sentence its capital.

import unicode
import ./abbreviations { Place }
import ./addresses
import ./context { Context }
import ./document { Proposal }
import ./learning { Exception }
import ./sentences
import ./spans { Span }
import ./words

// The capital for the word that ends at `end`, if that starts a sentence.
pub fn word_capital(context: Context, end: Size) -> Proposal? {
  before = context.text()[..end]
  start = words.last_word_start(before)
  if not sentences.starts_at(context, start) { return none }

  // An entry may have taken an abbreviation's period out of the word, as in "sq. feet’s".
  span = Span(start, end)
  if not context.document.can_correct(span) or is_later_part(context, span) { return none }

  // The same word after the same period is more often an abbreviation than a name like npm.
  var suspects = List<Exception>()
  if sentences.suspected_abbreviation(before[..start]) is some(suspect) { suspects.push(suspect) }
  suspects.push(:word(words.folded(before[start..])))
  Proposal { span, kind: :capital, shown: capitalized(before[start..]), suspects }
}

// Whether an entry's text gets a capital where it replaces this span.
pub fn is_due_for_entry(context: Context, span: Span, shown: Str) -> Bool {
  sentences.starts_at(context, span.start)
    and context.learning.allows([:word(words.folded(words.first_word(shown)))])
    and not is_later_part(context, span)
}

// Gives the first letter a capital, unless the first word has a case of its own, as iPhone and x86
// do, or is an address.
pub fn capitalized(text: Str) -> Text {
  (apostrophe, word) = unicode.split_prefix_where(text, words.is_apostrophe)
  var rest = word
  first = rest.next_char() else return text
  (tail, _) = unicode.split_prefix_where(rest, c => not c.is_space())
  is_special = addresses.is_in_address(tail, tail.size)
    or tail.char_list().any(c => unicode.is_upper(c) or unicode.is_digit(c))

  if is_special or not unicode.is_lower(first) { return text }
  "{apostrophe}{unicode.title_char(first)}{rest}"
}

// Whether the keys of a word or an entry start inside an abbreviation, as "ft." does in "sq. ft.".
fn is_later_part(context: Context, span: Span) -> Bool {
  keys = context.document.as_typed(span)
  (word, rest) = unicode.split_prefix_where(keys, words.is_in_word)
  after = "{rest}{context.text()[span.end..]}"
  abbreviations.find(context, Place { position: span.start, word, after }) is not none
}
