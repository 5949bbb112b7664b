// Finds abbreviations of several parts, such as "sq. ft.". Until one is whole, its parts look like
// words and sentences, so they may have been corrected.

import ./document { Document }
import ./learning { Learning }
import ./rules { Rules }
import ./words

// `spoilers` has the ids of the corrections that have changed its letters.
pub data Abbreviation { start: Size, spoilers: List<Int> }

// A place in the text as it's about to be: `word` goes at `position`, and `after` follows it.
pub data Place { position: Size, word: Str = "", after: Str }

// The longest listed or learned abbreviation in which `place.after` starts with the period or other
// boundary that ends a later part than the first.
pub fn find(document: Document, rules: Rules, learning: Learning, place: Place) -> Abbreviation? {
  listed = rules.abbreviations.filter_map(phrase => find_phrase(document, phrase, place))
  learned = learning.exceptions.filter_map(exception => {
    if exception is :abbreviation(phrase) { find_phrase(document, phrase, place) } else { none }
  })

  (listed + learned).min_by(abbreviation => abbreviation.start)
}

fn find_phrase(document: Document, phrase: Str, place: Place) -> Abbreviation? {
  boundary = try place.after.get(0)
  for end in reverse 0..phrase.size {
    if phrase[end] != boundary or not words.starts_with_folded(place.after, phrase[end..]) {
      continue
    }

    is_first_part = words.without_last(phrase[..end], c => not words.is_boundary(c)).is_empty()
    if is_first_part { break }

    wanted = phrase[..end].strip_suffix(words.folded(place.word)) else continue
    found = ending_at(document, place.position, wanted) else continue
    if found.start < place.position
        and words.can_start_phrase(document.text[..found.start], phrase) {
      return found
    }
  }

  none
}

// Matches a folded text backward from `end`. A correction matches by its keys, or else by what it
// shows.
fn ending_at(document: Document, end: Size, text: Str) -> Abbreviation? {
  var start = end, wanted = text, spoilers = List<Int>()
  while not wanted.is_empty() {
    if document.correction_ending_at(start) is some(correction)
        and without_keys(wanted, correction.typed) is some(rest) {
      if not words.is_same_but_for_case(correction.typed, correction.shown) {
        spoilers.push(correction.id)
      }

      start = correction.span.start
      wanted = rest
    } else {
      previous = try words.last_char(document.text[..start])
      if wanted.next_back() != words.folded_char(previous) { return none }
      start -= previous.utf8_size()
    }
  }

  Abbreviation { start, spoilers }
}

// An entry of several words may have begun before the abbreviation did.
fn without_keys(wanted: Str, keys: Str) -> Str? {
  if words.ends_with_phrase(keys, wanted) { return wanted[..0] }

  wanted.strip_suffix(words.folded(keys))
}
