// Finds abbreviations that may have been corrected. A table can replace any of one, and until one
// such as "sq. ft." is whole, its parts look like words and sentences.

import ./context { Context }
import ./document { Document }
import ./words

// `spoilers` has the ids of the corrections that have changed its letters.
pub data Abbreviation { start: Size, spoilers: List<Int> }

// A place in the text as it's about to be: `word` goes at `position`, and `after` follows it.
pub data Place { position: Size, word: Str = "", after: Str }

// The longest listed or learned abbreviation in which `place.after` starts with the period or other
// boundary that ends a later part than the first.
pub fn find(context: Context, place: Place) -> Abbreviation? {
  listed =
    context.rules.abbreviations.filter_map(phrase => find_phrase(context.document, phrase, place))
  learned = context.learning.exceptions.filter_map(exception => {
    if exception is :abbreviation(phrase) {
      find_phrase(context.document, phrase, place)
    } else {
      none
    }
  })

  (listed + learned).min_by(abbreviation => abbreviation.start)
}

// The longest listed or learned abbreviation with an inner period that would be whole with a
// period at `end`. Keys don't count here.
pub fn awaiting_period(context: Context, end: Size) -> Abbreviation? {
  shown = context.text()[..end]
  listed = context.rules.abbreviations.filter_map(phrase => unfinished_start(shown, phrase))
  learned = context.learning.exceptions.filter_map(exception => {
    if exception is :abbreviation(phrase) { unfinished_start(shown, phrase) } else { none }
  })

  Abbreviation { start: try (listed + learned).min(), spoilers: [] }
}

fn unfinished_start(shown: Str, phrase: Str) -> Size? {
  parts = phrase.trim_suffix(".")
  if not (parts.has('.') and words.ends_with_phrase(shown, parts)) { return none }

  var rest = shown
  for _ in parts.chars { _ = rest.next_back() }
  rest.size
}

// Whether a listed or learned abbreviation ends with `keys`, which were typed at `position`.
pub fn ends_with_keys(context: Context, position: Size, keys: Str) -> Bool {
  context.rules.abbreviations.any(listed => is_ended_by(context.document, listed, position, keys))
    or context.learning.exceptions.any(exception => {
      exception is :abbreviation(learned) and is_ended_by(context.document, learned, position, keys)
    })
}

fn is_ended_by(document: Document, phrase: Str, position: Size, keys: Str) -> Bool {
  if begins_inside(keys, phrase, phrase) { return true }

  wanted = words.phrase_before(phrase, keys) else return false
  ending_at(document, position, wanted, phrase) is not none
}

fn find_phrase(document: Document, phrase: Str, place: Place) -> Abbreviation? {
  boundary = try words.first_char(place.after)
  var head = phrase
  while head.next_back() is some(c) {
    if not (words.is_alike(boundary, c)
        and words.starts_with_folded(place.after, phrase[head.size..])) {
      continue
    }

    is_first_part = words.without_last(head, words.is_in_word).is_empty()
    if is_first_part { break }

    wanted = words.phrase_before(head, place.word) else continue
    found = ending_at(document, place.position, wanted, phrase) else continue
    if found.start < place.position { return found }
  }

  none
}

// Matches `text`, which is the start of a folded phrase, backward from `end`. A correction matches
// by its keys, or else by what it shows, even once it's been accepted.
fn ending_at(document: Document, end: Size, text: Str, phrase: Str) -> Abbreviation? {
  var start = end, wanted = text, spoilers = List<Int>()
  while not wanted.is_empty() {
    if document.record_ending_at(start) is some(correction)
        and without_keys(wanted, correction.typed, phrase) is some(rest) {
      if not words.is_same_but_for_case(correction.typed, correction.shown) {
        spoilers.push(correction.id)
      }

      start = correction.span.start
      if begins_inside(correction.typed, wanted, phrase) { return Abbreviation { start, spoilers } }
      wanted = rest
    } else {
      previous = try words.last_char(document.text[..start])
      if not words.is_alike(words.folded_char(previous), try wanted.next_back()) { return none }
      start -= previous.utf8_size()
    }
  }

  if can_start_at(document, start, phrase) { Abbreviation { start, spoilers } } else { none }
}

// An entry's text may end in a letter where its keys didn't, as with "w/".
fn can_start_at(document: Document, start: Size, phrase: Str) -> Bool {
  if words.can_start_phrase(document.text[..start], phrase) { return true }

  end = words.without_last(document.text[..start], words.is_apostrophe).size
  entry = document.record_ending_at(end) else return false
  words.can_start_phrase(entry.typed + document.text[end..start], phrase)
}

fn without_keys(wanted: Str, keys: Str, phrase: Str) -> Str? {
  if begins_inside(keys, wanted, phrase) { return wanted[..0] }
  words.phrase_before(wanted, keys)
}

// An entry may have begun before the abbreviation did, with another word or a space. `wanted` is
// the start of `phrase`.
fn begins_inside(keys: Str, wanted: Str, phrase: Str) -> Bool {
  (lead, rest) = words.without_shared_end(keys, wanted)
  rest.is_empty() and not lead.is_empty() and words.can_start_phrase(lead, phrase)
}
