// Finds addresses, paths and files' names. Until a key shows what one is, as the @ of
// "mary-ann@x.org" does, its parts look like words, so they may have been corrected.

import unicode
import ./document { Correction, Document }
import ./spans { Span }
import ./words

// The corrections in the name that `key`, typed at `position`, shows to be an address. One that
// ends right at the telltale mark is left out, since that's a word that had been finished before.
pub fn spoilers(document: Document, key: Char, position: Size) -> List<Correction> {
  mark = telltale_mark(document.text[..position], key) else return []
  document.corrections_over(Span(name_start(document, mark), mark)).filter(part => {
    // Prose has apostrophes before a slash or a period, as in "don't/won't".
    is_spoiler = words.ends_with_word(part.typed) or (key == '@' and part.typed == "'")
    is_spoiler and part.span.end < mark
  })
}

// Whether the text after a caret carries on a word or an address that's before it.
pub fn carries_on(after: Str) -> Bool {
  (name, _) = unicode.split_prefix_where(after, is_name_char)
  words.starts_with_word(unicode.split_prefix_where(name, words.is_apostrophe).1)
    or has_address_mark(name, name.size)
}

// Whether the text ends in a URL or a path. That's narrower than an address, which takes in prose
// such as "AT&T" and "he/she".
pub fn ends_in_link(text: Str) -> Bool {
  (_, run) = unicode.split_suffix_where(text, c => {
    c is '!'..='~' or words.is_word_char(c) or words.is_closer(c)
  })

  (folders, name) = unicode.split_prefix_where(run, words.is_opener).1.cut_last('/')
  run.has('\\')
    or (name is not none
      and (folders.cut('/').0 is "" | "~" or folders.has('.') or folders.contains(":/")))
}

// Whether `next` makes the period or colon before it part of an address, a file's name or a number.
pub fn continues_address(before: Str, next: Char) -> Bool {
  match words.last_char(before) {
    some('.') => not before.ends_with("..") and (unicode.is_lower(next) or unicode.is_digit(next))
    some(':') => next == '/'
    else => false
  }
}

// Whether a position is inside something like a URL, a path, a tag or an option such as "-I", going
// by what comes before it since the last space.
pub fn is_in_address(text: Str, position: Size) -> Bool {
  before = text[..position]
  hyphens = before.strip_suffix("--") else before.strip_suffix("-")
  (hyphens is some(rest) and (words.last_char(rest) else ' ').is_space())
    or (words.ends_with_word(before) and text[position..].starts_with(":/"))
    or has_address_mark(text, position)
}

// Whether something between the last space and a position marks an address.
fn has_address_mark(text: Str, position: Size) -> Bool {
  var rest = text[..position], next = words.first_char(text[position..])
  while words.last_char(rest) is some(c) and not c.is_space() {
    if words.is_address_char(c) or (next is some(after) and continues_address(rest, after)) {
      return true
    }

    next = rest.next_back()
  }

  false
}

// Where the @, slash or period is that makes an address of the text before it, now that `key` has
// been typed. A number's point, as in "pre-2.0", makes none.
fn telltale_mark(before: Str, key: Char) -> Size? {
  if key is '@' | '/' | '\\' { return before.size }

  name = try before.strip_suffix(".")
  is_number = words.ends_with_digit(name) and unicode.is_digit(key)
  if continues_address(before, key) and not is_number { name.size } else { none }
}

// A word's correction belongs to the name whatever it shows, as "a lot" does in "x-alot.org".
fn name_start(document: Document, end: Size) -> Size {
  var start = end
  loop {
    start = words.without_last(document.text[..start], is_name_char).size
    if start == 0 { return start }

    part = document.corrections_over(Span(start - 1, start)).first() else return start
    if not words.ends_with_word(part.typed) { return start }
    start = part.span.start
  }
}

fn is_name_char(c: Char) -> Bool { not words.is_boundary(c) or c is '-' | '.' | ':' }
