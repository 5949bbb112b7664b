// Finds entries of the replacement tables in what was typed.

import ./addresses
import ./document { Document }
import ./flags
import ./learning { Exception }
import ./quotes { Quote }
import ./rules { Rules }
import ./spans { Span }
import ./words

pub data Match { span: Span, typed: Text, shown: Text }

// The exceptions that would prevent the replacement.
pub fn Match.suspects(self) -> List<Exception> { [:word(words.folded(@typed))] }

// Whether one of its keys is the quote that closes a flag's value.
pub fn Match.closes_value(self, document: Document, quote: Quote) -> Bool {
  quote.is_straight_in(@typed) and flags.is_value_open(document, quote, @span.start)
}

// The longest entry that was typed just before `end`, doesn't begin in the middle of a word or an
// address, is no part of a number or a citation, touches no flag, and takes no closing quote from a
// flag's value. It's matched against the keys and not the text, so "---" is found after "--" has
// become a dash.
pub fn longest_match(document: Document, rules: Rules, end: Size) -> Match? {
  var longest: Match? = none
  var start = end
  while words.last_char(document.text[..start]) is some(previous) {
    start = document.correction_ending_at(start)?.span.start else (start - previous.utf8_size())
    span = Span(start, end)
    if not document.can_correct(span) { break }

    typed = document.as_typed(span)
    if not rules.could_replace(typed) { break }

    before = document.text[..start]
    if words.starts_with_word(typed) and not words.is_word_start(before) { continue }
    if words.is_mark_in_number(before, typed) { continue }

    shown = rules.replacement(typed) else continue
    if words.is_part_of_number(before, typed, document.text[end..]) { continue }
    if words.is_part_of_citation(before, typed) { continue }

    // The apostrophe of "get'em" has curled already, so its entry has nothing to add.
    is_for_apostrophe = shown == typed and words.straightened(typed).starts_with("'")
    if is_for_apostrophe and words.ends_with_word(before) { continue }

    if addresses.is_in_address(document.text, start) or flags.overlap(document.text, span) {
      continue
    }

    found = Match { span, typed, shown }
    takes_quote = Quote.all.any(quote => {
      not quote.is_straight_in(found.shown) and found.closes_value(document, quote)
    })

    if not takes_quote { longest = found }
  }

  longest
}
