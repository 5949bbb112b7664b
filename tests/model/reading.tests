// Reads a screen as its writer would, for the random sessions. This is written from NOTES.md, and
// shares no code with the package. Positions count characters.

import unicode

pub data Stretch { start: Int, end: Int }

fn is_alphanumeric(c: Char) -> Bool { unicode.is_letter(c) or c.is_digit() }

fn is_closing(c: Char) -> Bool { c is ')' | '"' | '\'' | '”' | '’' }

// Where the run of characters that pass a test starts, going back from `end`.
fn run_start(screen: [Char], end: Int, test: fn(Char) -> Bool) -> Int {
  (screen[..end].find_last_where(c => not test(c)) else -1) + 1
}

fn plain(c: Char) -> Char {
  match c {
    '’' => '\''
    '\u{a0}' | '\u{202f}' => ' '
    else => unicode.lower_char(c)
  }
}

// Each place that spells one of the abbreviations, and isn't the end of a longer word or number.
pub fn abbreviations_in(screen: [Char], abbreviations: [Text]) -> List<Stretch> {
  lower = screen.map(plain)
  var found = List<Stretch>()
  for abbreviation in abbreviations {
    wanted = abbreviation.char_list().map(plain)
    for start in 0..lower.size {
      if not lower[start..].starts_with(wanted) { continue }

      previous = lower[..run_start(lower, start, c => c == '\'')].last() else ' '
      counts = if lower.get(start - 1) is some(c) and c.is_digit() {
        not wanted[0].is_digit() and abbreviation != "st."
      } else {
        not is_alphanumeric(previous)
          or (lower[start - 1] == '\'' and wanted.count(unicode.is_letter) >= 2)
      }

      if counts { found.push(Stretch { start, end: start + wanted.size }) }
    }
  }

  found
}

// The period that a word would owe its capital to. After a blank line, it owes it to that.
pub fn period_before(screen: [Char], word: Int) -> Int? {
  opened = run_start(screen, word, c => c is '(' | '"' | '\'' | '“' | '‘' | '’')
  spaced = run_start(screen, opened, c => c.is_space())
  closed = run_start(screen, spaced, is_closing)
  is_blank_line = screen[spaced..opened].count(c => c == '\n') > 1
  if screen.get(closed - 1) == '.' and not is_blank_line { closed - 1 } else { none }
}

// Whether two spaces end at `caret`, follow a word or a number, and have no ending after them.
pub fn ends_sentence_by_spaces(screen: [Char], caret: Int) -> Bool {
  if not screen[..caret].ends_with([' ', ' ']) { return false }

  last = screen[..caret - 2].last_where(c => not is_closing(c)) else return false
  next = screen[caret..].first_where(c => c != ' ' and not is_closing(c)) else '\n'
  (is_alphanumeric(last) or last == '½') and next is not '.' | '?' | '!'
}

// Whether a character is in a flag, which is one of the runs between white space.
pub fn is_in_flag(screen: [Char], at: Int) -> Bool {
  if screen[at].is_space() { return false }

  run = screen[run_start(screen, at, c => not c.is_space())..]
  hyphens = run.find_where(c => c != '-') else return false
  hyphens is 1 | 2 and unicode.is_lower(run[hyphens])
}

// Whether a quotation is open on the last line of the screen.
pub fn is_open(screen: [Char], opening: Char, closing: Char) -> Bool {
  var is_open = false
  for at, c in screen {
    is_apostrophe = c == '’' and is_alphanumeric(screen.get(at + 1) else ' ')
    if c == opening { is_open = true }
    if c == '\n' or (c == closing and not is_apostrophe) { is_open = false }
  }

  is_open
}

test "flags are found" {
  screen = "-a --b,C ---d e-f -G --".char_list()
  marks = List.filled_by(screen.size, at => if is_in_flag(screen, at) { '^' } else { ' ' })
  expect Text.from_chars(marks).trim_end() == "^^ ^^^^^"
}

test "the periods of abbreviations are found" {
  screen = "9Dr. (so) Mdr. 1st.\n\nu. S.".char_list()
  expect abbreviations_in(screen, ["dr.", "st.", "u. s."])
    == [Stretch { start: 1, end: 4 }, Stretch { start: 21, end: 26 }]

  expect [1, 6, 10, 21, 24].map(word => period_before(screen, word)) == [none, 3, none, none, 22]
}
