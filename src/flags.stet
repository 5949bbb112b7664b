// Finds a command's flags. A flag is one or two hyphens, at the start of the text or after white
// space, followed directly by a lower-case letter. It runs to the next white space.

import unicode
import ./document { Document }
import ./quotes { Quote }
import ./spans { Span }
import ./words

// Whether any of a span is in a flag.
pub fn overlap(text: Str, span: Span) -> Bool {
  starts_with_space = words.first_char(text[span.start..]) is some(first) and first.is_space()
  start = if starts_with_space { span.start } else { run_start(text, span.start) }
  for at in start..span.end {
    if text[at] == '-' and starts_at(text, at) { return true }
  }

  false
}

// The hyphens that were typed just before `end`, if a lower-case letter would make them a flag.
// They may have been replaced, even together with the space before them.
pub fn opening_hyphens(document: Document, end: Size) -> Span? {
  var start = end
  while words.last_char(document.text[..start]) is some(previous)
      and not (words.is_word_char(previous) or previous.is_space()) {
    start = document.correction_ending_at(start)?.span.start else (start - previous.utf8_size())
    keys = document.as_typed(Span(start, end))
    (spaces, hyphens) = unicode.split_prefix_where(keys, c => c.is_space())
    if hyphens is not "-" | "--" { break }
    if not spaces.is_empty() or can_follow(document.text[..start]) { return Span(start, end) }
  }

  none
}

// Whether this quote would close a flag's value, as in --msg="a b", if it were typed at `position`.
// A straight one right after a flag's = opens a value, unless it closes one, as in --key="YQ==".
pub fn is_value_open(document: Document, quote: Quote, position: Size) -> Bool {
  var rest = document.text[..position], is_open = false, flag_start = position
  while rest.next_back() is some(c) and not words.is_line_break(c) {
    if not was_typed_as(document, quote, c, rest.size) { continue }
    if c != quote.straight or not rest.ends_with("=") { break }

    if rest.size < flag_start { flag_start = run_start(document.text, rest.size) }
    if not starts_at(document.text, flag_start) { break }
    is_open = not is_open
  }

  is_open
}

// Whether the character `c` at `position` came from this quote's key. The apostrophe that a table
// adds to "dont" didn't.
fn was_typed_as(document: Document, quote: Quote, c: Char, position: Size) -> Bool {
  if c != quote.straight and c != quote.opening and c != quote.closing { return false }

  correction = document.record_at(position) else return c == quote.straight
  quote.is_straight_in(correction.typed)
}

// Just after the last white space before a position.
fn run_start(text: Str, position: Size) -> Size {
  words.without_last(text[..position], c => not c.is_space()).size
}

fn starts_at(text: Str, position: Size) -> Bool {
  rest = text[position..]
  name = rest.strip_prefix("--") else rest.strip_prefix("-") else return false
  can_follow(text[..position]) and words.first_char(name) is some(first) and unicode.is_lower(first)
}

fn can_follow(before: Str) -> Bool { (words.last_char(before) else ' ').is_space() }
