// What counts as a word. A function that takes `before` looks back from the end of that text.

import unicode

// Letters and digits, with the accents and joiners that go between them.
pub fn is_word_char(c: Char) -> Bool {
  unicode.is_letter(c) or unicode.is_digit(c) or is_accent(c) or is_joiner(c)
}

fn is_joiner(c: Char) -> Bool { c is '\u{ad}' | '\u{200c}' | '\u{200d}' }

// A mark that's part of the letter before it. The selectors and the keycap that end many emoji are
// marks too, but belong to no word.
pub fn is_accent(c: Char) -> Bool {
  unicode.category(c) is :nonspacing_mark | :spacing_mark | :enclosing_mark
    and c is not '\u{fe0e}' | '\u{fe0f}' | '\u{20e3}'
}

pub fn is_apostrophe(c: Char) -> Bool { c is '\'' | '’' }

pub fn is_in_word(c: Char) -> Bool { is_word_char(c) or is_apostrophe(c) }

pub fn is_opener(c: Char) -> Bool { c is '(' | '[' | '{' | '“' | '‘' | '«' | '¿' | '¡' }

// Unicode counts the low quotes as brackets too.
fn is_opening_bracket(c: Char) -> Bool {
  unicode.category(c) is :open_punctuation and c is not '„' | '‚'
}

pub fn is_closer(c: Char) -> Bool { c is ')' | ']' | '}' | '”' | '’' | '»' }

pub fn is_line_break(c: Char) -> Bool { c is '\n' | '\r' | '\u{85}' | '\u{2028}' | '\u{2029}' }

// Characters that are far likelier to be in an address, a path or code than in prose.
pub fn is_address_char(c: Char) -> Bool {
  c is '@' | '/' | '\\' | '_' | '=' | '#' | '$' | '%' | '&' | '+' | '^' | '|' | '`'
}

// Whether typing this key finishes the word before it.
pub fn is_boundary(key: Char) -> Bool {
  not (is_word_char(key) or is_apostrophe(key) or is_address_char(key))
}

pub fn first_char(text: Str) -> Char? {
  var rest = text
  rest.next_char()
}

pub fn last_char(text: Str) -> Char? {
  var rest = text
  rest.next_back()
}

// Removes the run of characters that pass a test from the end of a text.
pub fn without_last(text: Str, test: fn(Char) -> Bool) -> Str {
  unicode.split_suffix_where(text, test).0
}

pub fn starts_with_word(text: Str) -> Bool { first_char(text) is some(c) and is_word_char(c) }

pub fn ends_with_word(text: Str) -> Bool { last_char(text) is some(c) and is_word_char(c) }

// A number may be one such as ½. An accent or a joiner is no word by itself.
pub fn ends_with_word_or_number(text: Str) -> Bool {
  last = last_char(without_last(text, c => is_accent(c) or is_joiner(c))) else return false
  unicode.is_letter(last)
    or unicode.category(last) is :decimal_number | :letter_number | :other_number
}

pub fn starts_with_digit(text: Str) -> Bool { first_char(text) is some(c) and unicode.is_digit(c) }

pub fn ends_with_digit(text: Str) -> Bool { last_char(text) is some(c) and unicode.is_digit(c) }

// Whether a letter would begin a word here. The t in "don't" doesn't.
pub fn is_word_start(before: Str) -> Bool {
  not ends_with_word(without_last(before, is_apostrophe))
}

// Whether `rest` starts with an apostrophe between digits, which means feet or minutes, as in
// 1'30s.
pub fn is_mark_in_number(before: Str, rest: Str) -> Bool {
  (marks, after) = unicode.split_prefix_where(rest, is_apostrophe)
  not marks.is_empty() and ends_with_digit(before) and starts_with_digit(after)
}

// Whether a comma joins the first or last digit of `part` to one outside it, as in "1/2,000".
pub fn is_part_of_number(before: Str, part: Str, after: Str) -> Bool {
  meet_in_number(before, part) or meet_in_number(part, after)
}

// Whether two texts meet at a comma between digits. Either may have the comma.
fn meet_in_number(left: Str, right: Str) -> Bool {
  left.ends_with(",") != right.starts_with(",")
    and ends_with_digit(left.trim_suffix(","))
    and starts_with_digit(right.trim_prefix(","))
}

// Whether `rest` starts with an opening bracket straight after a digit, as in "501(c)".
pub fn is_part_of_citation(before: Str, rest: Str) -> Bool {
  first_char(rest) is some(c) and ends_with_digit(before) and is_opening_bracket(c)
}

// Writes curly apostrophes as straight ones, since some keyboards type them.
pub fn straightened(text: Str) -> Text { text.replace("’", "'") }

// The word that a text starts with. Apostrophes inside it are part of it.
pub fn first_word(text: Str) -> Str {
  (word, _) = unicode.split_prefix_where(text, is_in_word)
  unicode.trim_where(word, is_apostrophe)
}

// Where the word at the end of a text starts. Apostrophes inside it are part of it.
pub fn last_word_start(text: Str) -> Size {
  start = without_last(text, is_in_word).size
  start + unicode.split_prefix_where(text[start..], is_apostrophe).0.size
}

pub fn folded_char(c: Char) -> Char {
  match c {
    '’' => '\''
    'ς' => 'σ'  // Both are Σ in lower case.
    else => unicode.lower_char(c)
  }
}

// The form in which words are compared when case doesn't matter.
pub fn folded(text: Str) -> Text { Text.from_chars(text.char_list().map(folded_char)) }

pub fn is_same_but_for_case(a: Str, b: Str) -> Bool { folded(a) == folded(b) }
