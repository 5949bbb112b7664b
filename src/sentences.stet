// Finds where sentences start.

import ./abbreviations
import ./context { Context }
import ./learning { Exception }
import ./spans { Span }
import ./words

// What comes before a word, apart from the brackets and quotes that open with it.
data Lead {
  // The text up to its last word or mark, without the brackets and quotes that close after that.
  body: Str,
  closers: Str,
  spaces: Str,
}

// Whether a word at this position should have a capital.
pub fn starts_at(context: Context, position: Size) -> Bool {
  if not context.rules.capitals { return false }

  Lead { body, closers, spaces } = lead(context.text()[..position])
  line_breaks = count_line_breaks(spaces)
  if (body.is_empty() and closers.is_empty()) or line_breaks > 1 { return true }
  if spaces.is_empty() or abbreviations.ends_in_one(context, body) { return false }

  follows_end = line_breaks == 1
    or (ends_sentence(body, closers)
      and not context.document.is_protected(Span(body.size - 1, body.size)))
  follows_end and not has_hidden_abbreviation(context, body, position)
}

// Whether the keys before a word end in an abbreviation, though a table has made something else of
// it, such as "et cetera.".
fn has_hidden_abbreviation(context: Context, body: Str, position: Size) -> Bool {
  mark = words.last_char(body) else return false
  var start = body.size - mark.utf8_size()
  if context.document.record_at(position - 1) is some(last) and last.span.end > position {
    return false
  }

  if context.document.record_at(start) is some(first) {
    // The period for two spaces is the sentence's own, whatever keys came before them.
    if first.kind is :spacing and first.shown == ". " { return false }
    start = first.span.start
  }

  keys = context.document.keys(Span(start, position))
  abbreviations.keys_end_one(context, start, lead(keys).body)
}

// The word before a sentence's period, if the sentence wouldn't start here were that word an
// abbreviation.
pub fn suspected_abbreviation(before: Str) -> Exception? {
  Lead { body, spaces, .. } = lead(before)
  if count_line_breaks(spaces) > 1 { return none }

  :abbreviation(try abbreviations.suspected_in(body))
}

fn count_line_breaks(spaces: Str) -> Int {
  spaces.replace("\r\n", "\n").char_list().count(words.is_line_break)
}

fn lead(before: Str) -> Lead {
  spaced = words.without_last(before, c => words.is_opener(c) or c is '"' | '\'' | '’' | '*')
  closed = words.without_last(spaced, c => c.is_space())
  body = words.without_last(closed, c => words.is_closer(c) or c is '"' | '\'' | '*')
  Lead { body, closers: closed[body.size..], spaces: spaced[closed.size..] }
}

// A sentence often carries on after an ellipsis, or as in `"Why?" she asked`.
fn ends_sentence(body: Str, closers: Str) -> Bool {
  match words.last_char(body) {
    some('.') => not body.ends_with("..")
    some('!' | '?') => closers.is_empty()
    else => false
  }
}
