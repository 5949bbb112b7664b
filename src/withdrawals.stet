// Finds the corrections that a later key shows to have been part of something longer, which go back
// to what was typed. mends.stet finds those in the parts of an abbreviation.

import unicode
import ./abbreviations
import ./actions { Action }
import ./addresses
import ./context { Context, Key }
import ./document { Correction, Document }
import ./spans { Span }
import ./words

// The entries that a key makes part of a number or a word. `latest` has the ids of the corrections
// that were made right before it.
pub fn joined_entries(document: Document, latest: [Int], key: Key) -> List<Action> {
  can_make_number = unicode.is_digit(key.char) or key.char == ','
  can_run_on = not latest.is_empty() and (unicode.is_letter(key.char) or unicode.is_digit(key.char))
  if not (can_make_number or can_run_on) { return [] }

  // A comma may lie between the key and the entry.
  near = Span(max(key.span.start - 2, 0), key.span.end + 2)
  withdraw_each(document.corrections_over(near).filter(entry => {
    (can_make_number and is_in_number(document.text, entry))
      or (can_run_on and latest.has(entry.id) and runs_into(entry, key))
  }))
}

// What was done to the text that a key shows to be an address, or to have an inner period.
pub fn inside_name(context: Context, key: Key) -> List<Action> {
  var parts = addresses.spoilers(context.document, key.char, key.span.start)

  // The word before a URL's colon is found both ways.
  if before_inner_period(context, key) is some(last) { parts.push_unique(last) }
  withdraw_each(parts)
}

// A writer who has rejected the entry for "w/o" or "'90s" doesn't want "witho" or "‘90s" instead.
pub fn inside_unwanted_entry(document: Document, entry: Span) -> List<Action> {
  withdraw_each(document.corrections_over(entry).filter(part => {
    part.span != entry and (part.kind is :replacement or part.shown == "‘")
  }))
}

// A digit or a comma can make a number of an entry on either side of it, as in "1/2,0" or "1,3/4".
fn is_in_number(text: Str, entry: Correction) -> Bool {
  words.is_part_of_number(text[..entry.span.start], entry.typed, text[entry.span.end..])
}

// Whether the text of an entry such as "w/" would run into a letter or a digit that's typed here.
fn runs_into(entry: Correction, key: Key) -> Bool {
  entry.span.end == key.span.start
    and words.ends_with_word(entry.shown)
    and not words.ends_with_word(entry.typed)
}

// A period looks like the end of a word until the next key, so "U.S" and "www.example.com" have to
// give back the correction that it caused.
fn before_inner_period(context: Context, key: Key) -> Correction? {
  before = context.text()[..key.span.start]
  if words.last_char(before) is not some('.' | ':') { return none }

  correction = try context.document.correction_ending_at(before.size - 1)
  if correction.kind is :quote | :spacing { return none }

  keys = correction.typed + context.text()[correction.span.end..key.span.end]
  carries_on = addresses.continues_address(before, key.char)
    or (words.is_word_char(key.char) and abbreviations.is_part_of_one(context, keys))

  if carries_on { correction } else { none }
}

// `corrections` are in the order of the text.
fn withdraw_each(corrections: [Correction]) -> List<Action> {
  var withdrawals = List<Action>()
  for correction in reverse corrections { withdrawals.push(:withdraw(correction.span)) }
  withdrawals
}
