// Chooses which way a quote curls.

import unicode
import ./addresses
import ./context { Context, Key }
import ./document { Proposal }
import ./flags
import ./words

pub table Quote | straight: Char | opening: Char | closing: Char {
  single        | '\''           | '‘'           | '’'
  double        | '"'            | '“'           | '”'
}

// The correction for a key that's a quote. It shows the key itself where that stays straight.
pub fn curl(context: Context, key: Key) -> Proposal? {
  if not context.rules.quotes { return none }

  quote = try Quote.of_key(key.char)
  if flags.is_value_open(context.document, quote, key.span.start) { return none }

  before = context.text()[..key.span.start]
  curled = if flags.overlap(context.text(), key.span) or addresses.ends_in_link(before) {
    quote.straight_unless_open(before)
  } else {
    quote.after(before)
  }

  Proposal { span: key.span, kind: :quote, shown: "{curled}", suspects: [:quote(key.char)] }
}

fn Quote.of_key(key: Char) -> Quote? { Quote.all.first_where(quote => quote.straight == key) }

pub fn Quote.is_straight_in(self, text: Str) -> Bool { text.contains("{@straight}") }

// The form that the quote takes after this text.
fn Quote.after(self, before: Str) -> Char {
  previous = words.last_char(before) else return @opening
  if previous == @opening { return @closing }
  if previous.is_space() or words.is_opener(previous) { return @opening }

  // After a number it means feet or inches, unless there's a quotation for it to close.
  if unicode.is_digit(previous) { return @straight_unless_open(before) }

  if words.is_word_char(previous) or words.is_closer(previous) { return @closing }
  if previous is '.' | ',' | '!' | '?' | '…' { return @closing }

  // These can end a name, as in "C++'s".
  if self is :single and previous is '+' | '#' | '%' | '©' | '®' | '™' | '`' { return @closing }

  // A dash can come on either side, as in `said—"stop—"`.
  if @is_open(before) { @closing } else { @opening }
}

fn Quote.straight_unless_open(self, before: Str) -> Char {
  if @is_open(before) { @closing } else { @straight }
}

// Whether the last line of the text has a quotation that hasn't been closed.
fn Quote.is_open(self, before: Str) -> Bool {
  var rest = before
  while rest.next_back() is some(c) and not words.is_line_break(c) {
    if c == @opening { return true }

    is_apostrophe = c == '’' and words.starts_with_word(before[rest.size + c.utf8_size()..])
    if c == @closing and not is_apostrophe { return false }
  }

  false
}
