// Mends the spaces around punctuation and between words. Each mend waits for the next key, which
// tells "a , b" from "a .5", and "a,b" from "1,000". Two spaces can also end a sentence, at once.

import unicode
import ./addresses
import ./context { Context, Key }
import ./document { Proposal }
import ./flags
import ./spans { Span }
import ./words

// The mend for the spaces that end at a key.
pub fn mend(context: Context, key: Key) -> Proposal? {
  if not context.rules.spacing { return none }

  before = context.text()[..key.span.start]
  if key.char.is_space() { return space_before_mark(before) }
  if not words.is_word_char(key.char) { return none }

  if before.ends_with(",") { no_space_after_comma(before, key.char) } else { doubled_space(before) }
}

// The period for a key that's the second of two spaces. Returns none if they're to stay spaces, so
// that other rules can have them.
pub fn period(context: Context, key: Key) -> Proposal? {
  if key.char != ' ' or not context.rules.double_space_period { return none }

  Context { document, learning, .. } = context
  ending = try missing_ending(document.text[..key.span.end], document.text[key.span.end..])
  can_be_made = document.corrections_over(ending.span).is_empty()
    and document.can_correct(ending.span)
    and learning.allows(ending.suspects)

  if can_be_made { ending } else { none }
}

fn space_before_mark(before: Str) -> Proposal? {
  mark = try words.last_char(before)
  if mark is not ',' | '.' | ';' | '!' | '?' { return none }

  clause = before[..before.size - 1].trim_end_chars(" ")
  last = try words.last_char(clause)
  if not (words.is_word_char(last) or words.is_closer(last)) { return none }
  respaced(before, clause.size, "{mark}", habit: " {mark}")
}

// Scripts without capitals are left out, since many of them don't put spaces between words.
fn no_space_after_comma(before: Str, key: Char) -> Proposal? {
  clause = before[..before.size - 1].trim_end_chars(" ")
  letter = try words.last_char(words.without_last(clause, words.is_accent))
  if not (has_case(letter) and has_case(key)) { return none }
  if addresses.is_in_address(before, clause.size) { return none }
  if flags.overlap(before, Span(clause.size, before.size)) { return none }
  respaced(before, clause.size, ", ", habit: ",")
}

// Two spaces after a sentence are a style, and more than two are there to line something up.
fn doubled_space(before: Str) -> Proposal? {
  clause = try before.strip_suffix("  ")
  if not (words.ends_with_word(clause) or clause.ends_with(",")) { return none }
  respaced(before, clause.size, " ", habit: "  ")
}

// The period for two spaces at the end of `before`, if they follow a sentence that has no ending on
// either side of them.
fn missing_ending(before: Str, after: Str) -> Proposal? {
  sentence = try before.strip_suffix("  ")
  if not words.ends_with_word_or_number(words.without_last(sentence, can_close)) { return none }

  (_, rest) = unicode.split_prefix_where(after, c => {
    can_close(c) or (c.is_space() and not words.is_line_break(c))
  })

  if words.first_char(rest) is some('.' | '?' | '!') { return none }
  respaced(before, sentence.size, ". ", habit: "  ")
}

fn can_close(c: Char) -> Bool { words.is_closer(c) or c is '"' | '\'' }

fn has_case(c: Char) -> Bool { unicode.is_lower(c) or unicode.is_upper(c) }

fn respaced(before: Str, start: Size, shown: Str, habit: Str) -> Proposal {
  Proposal { span: Span(start, before.size), kind: :spacing, shown, suspects: [:spacing(habit)] }
}
