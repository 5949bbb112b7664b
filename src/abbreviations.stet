// Matches the abbreviations that are listed or learned, either in a plain text or in a document
// where they may have been corrected. A table can replace any of one, and until one such as
// "sq. ft." is whole, its parts look like words and sentences.
//
// A parameter that's called `abbreviation` is normalized, and `wanted` is the start of one.

import unicode
import ./context { Context }
import ./document { Document }
import ./learning { Exception }
import ./words

// An abbreviation in the document. `spoilers` has the ids of the corrections that have changed its
// letters.
pub data Occurrence { start: Size, spoilers: List<Int> = [] }

// A place in the text as it's about to be: `word` goes at `position`, and `after` follows it.
pub data Place { position: Size, word: Str = "", after: Str }

// Goes through the listed abbreviations and then the learned ones, and copies none.
type Known {
  listed: read Set<Text>,
  exceptions: read Set<Exception>,
  next_listed: Size = 0,
  next_exception: Size = 0,
}

Known is Iterator {
  fn next(edit self) -> Str? {
    if @next_listed < @listed.size {
      @next_listed += 1
      return @listed.key_at(@next_listed - 1)
    }

    while @next_exception < @exceptions.size {
      decreases @exceptions.size - @next_exception

      @next_exception += 1
      if @exceptions.key_at(@next_exception - 1) is :abbreviation(learned) { return learned }
    }

    none
  }
}

fn known(context: Context) -> Known {
  Known { listed: context.rules.abbreviations, exceptions: context.learning.exceptions }
}

// The form in which abbreviations are kept, which is folded and has its last period.
pub fn normalized(text: Str) -> Text { words.folded(text.trim_suffix(".")) + "." }

// Whether a text ends in an abbreviation, with its period.
pub fn ends_in_one(context: Context, text: Str) -> Bool {
  text.ends_with(".") and known(context).any(abbreviation => ends_in(text, abbreviation))
}

// Whether an abbreviation ends with `keys`, which were typed at `position`.
pub fn keys_end_one(context: Context, position: Size, keys: Str) -> Bool {
  known(context).any(abbreviation => is_ended_by(context.document, abbreviation, position, keys))
}

// Whether some abbreviation has this text in it, as "U.S.A." has "s.a".
pub fn is_part_of_one(context: Context, text: Str) -> Bool {
  part = words.folded(text)
  known(context).any(abbreviation => {
    unicode.char_indices(abbreviation).any(((at, _)) => starts_alike(abbreviation[at..], part))
  })
}

// The longest abbreviation in which `place.after` starts with the period or other boundary that
// ends a later part than the first.
pub fn find(context: Context, place: Place) -> Occurrence? {
  found = known(context).filter_map(abbreviation => around(context.document, abbreviation, place))
  found.min_by(occurrence => occurrence.start)
}

// The longest abbreviation with an inner period that would be whole with a period at `end`. Keys
// don't count here.
pub fn awaiting_period(context: Context, end: Size) -> Occurrence? {
  shown = context.text()[..end]
  starts = known(context).filter_map(abbreviation => unfinished_start(shown, abbreviation))
  Occurrence { start: try starts.min() }
}

// The abbreviation that the last word of a text would be, if it ends in a period. Of "10oz." that's
// just the unit, so that every amount teaches the same one.
pub fn suspected_in(text: Str) -> Text? {
  rest = words.without_last(text, c => c == '.' or words.is_in_word(c))
  (_, word) = unicode.split_prefix_where(text[rest.size..], words.is_apostrophe)
  if not word.ends_with(".") { return none }
  if unit_in(word) is some(unit) { return unit }

  if words.starts_with_word(word) { normalized(word) } else { none }
}

// What follows the number that a word starts with, if a listed abbreviation would count there.
fn unit_in(word: Str) -> Text? {
  (run, _) =
    unicode.split_prefix_where(word, c => unicode.is_digit(c) or c == '.' or words.is_apostrophe(c))

  number = words.without_last(run, words.is_apostrophe)
  if number == word or not number.char_list().any(unicode.is_digit) { return none }

  unit = normalized(word[number.size..])
  if can_follow(number, unit) { unit } else { none }
}

fn unfinished_start(shown: Str, abbreviation: Str) -> Size? {
  parts = abbreviation.trim_suffix(".")
  if not (parts.has('.') and ends_in(shown, parts)) { return none }

  var rest = shown
  for _ in parts.chars { _ = rest.next_back() }
  rest.size
}

fn is_ended_by(document: Document, abbreviation: Str, position: Size, keys: Str) -> Bool {
  if begins_inside(keys, abbreviation, abbreviation) { return true }

  wanted = without_end(abbreviation, keys) else return false
  ending_at(document, position, wanted, abbreviation) is not none
}

// Tries each of an abbreviation's boundaries at the place, from the last to the second.
fn around(document: Document, abbreviation: Str, place: Place) -> Occurrence? {
  boundary = try words.first_char(place.after)
  var head = abbreviation
  while head.next_back() is some(c) {
    if not (is_alike(boundary, c) and starts_alike(place.after, abbreviation[head.size..])) {
      continue
    }

    is_first_part = words.without_last(head, words.is_in_word).is_empty()
    if is_first_part { break }

    wanted = without_end(head, place.word) else continue
    found = ending_at(document, place.position, wanted, abbreviation) else continue
    if found.start < place.position { return found }
  }

  none
}

// Matches `head`, which is the start of an abbreviation, backward from `end`. A correction matches
// by its keys, or else by what it shows, even once it's been accepted.
fn ending_at(document: Document, end: Size, head: Str, abbreviation: Str) -> Occurrence? {
  var start = end, wanted = head, spoilers = List<Int>()
  while not wanted.is_empty() {
    if document.record_ending_at(start) is some(correction)
        and without_keys(wanted, correction.typed, abbreviation) is some(rest) {
      if not words.is_same_but_for_case(correction.typed, correction.shown) {
        spoilers.push(correction.id)
      }

      start = correction.span.start
      if begins_inside(correction.typed, wanted, abbreviation) {
        return Occurrence { start, spoilers }
      }

      wanted = rest
    } else {
      previous = try words.last_char(document.text[..start])
      if not is_alike(words.folded_char(previous), try wanted.next_back()) { return none }
      start -= previous.utf8_size()
    }
  }

  if can_start_at(document, start, abbreviation) { Occurrence { start, spoilers } } else { none }
}

// An entry's text may end in a letter where its keys didn't, as with "w/".
fn can_start_at(document: Document, start: Size, abbreviation: Str) -> Bool {
  if can_follow(document.text[..start], abbreviation) { return true }

  end = words.without_last(document.text[..start], words.is_apostrophe).size
  entry = document.record_ending_at(end) else return false
  can_follow(entry.typed + document.text[end..start], abbreviation)
}

fn without_keys(wanted: Str, keys: Str, abbreviation: Str) -> Str? {
  if begins_inside(keys, wanted, abbreviation) { return wanted[..0] }
  without_end(wanted, keys)
}

// An entry may have begun before the abbreviation did, with another word or a space.
fn begins_inside(keys: Str, wanted: Str, abbreviation: Str) -> Bool {
  (lead, rest) = without_shared_end(keys, wanted)
  rest.is_empty() and not lead.is_empty() and can_follow(lead, abbreviation)
}

// An abbreviation can start where a word can, or straight after a number, as "oz." does in "10oz.".
// There it mustn't be more of the number, or the ending of an ordinal such as "21st". After a
// word's apostrophe it needs two letters, which tells "l'art." from "it's.".
fn can_follow(before: Str, abbreviation: Str) -> Bool {
  follows_apostrophe = words.last_char(before) is some(c) and words.is_apostrophe(c)
  if follows_apostrophe and abbreviation.char_list().count(unicode.is_letter) >= 2 { return true }
  if not words.ends_with_digit(before) { return words.is_word_start(before) }

  (ending, _) = unicode.split_prefix_where(abbreviation, words.is_word_char)
  not words.starts_with_digit(abbreviation) and ending is not "st" | "nd" | "rd" | "th"
}

// Whether a text ends in `wanted`, and not just in a longer word that ends the same way.
fn ends_in(text: Str, wanted: Str) -> Bool {
  (before, rest) = without_shared_end(text, wanted)
  rest.is_empty() and can_follow(before, wanted)
}

// The start of `wanted`, if the rest of it is this text.
fn without_end(wanted: Str, text: Str) -> Str? {
  from wanted

  (unmatched, rest) = without_shared_end(text, wanted)
  if unmatched.is_empty() { wanted[..rest.size] } else { none }
}

// What's left of a text and of `wanted`, once the ending that they share is taken off both.
fn without_shared_end(text: Str, wanted: Str) -> (Str, Str) {
  var before = text, rest = wanted
  while words.last_char(before) is some(c)
      and words.last_char(rest) is some(expected)
      and is_alike(words.folded_char(c), expected) {
    _ = before.next_back()
    _ = rest.next_back()
  }

  (before, rest)
}

// Whether a text starts with a prefix that's folded already.
fn starts_alike(text: Str, prefix: Str) -> Bool {
  var rest = text
  for expected in prefix.chars {
    if not (rest.next_char() is some(c) and is_alike(words.folded_char(c), expected)) {
      return false
    }
  }

  true
}

// Whether a folded character of the text matches one of an abbreviation. Between its parts, a
// no-break space and an ordinary one are alike.
fn is_alike(c: Char, expected: Char) -> Bool { c == expected or (is_gap(c) and is_gap(expected)) }

fn is_gap(c: Char) -> Bool { c is ' ' | '\u{a0}' | '\u{202f}' }
