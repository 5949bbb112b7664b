// Judges what the editor did in a random session, by the rules in NOTES.md. A judge reads the
// model's screen and shares no logic with the package. It doesn't know which corrections should be
// made, apart from the period for two spaces. A function about a key runs just after that key.

import autocorrect { Correction, Edit, Patience, Span }
import unicode
import ./ledger { Ledger }
import ./reading
import ./screen { Screen, keys, shown }

// Rule 6: what the writer sees as the same correction stops, whichever suspects it's given. A
// capital isn't the same after another word, so there the suspects have to say.
pub fn heeds_rejections(ledger: Ledger, patience: Patience, correction: Correction) {
  expect ledger.rejected.count(earlier => earlier.suspects == correction.suspects) < patience
  if correction.kind is :capital {
    expect correction.suspects.has(:word(unicode.lower(correction.shown).replace("’", "'")))
    return
  }

  alike = ledger.rejected.count(earlier => {
    earlier.kind == correction.kind
      and unicode.lower(earlier.typed) == unicode.lower(correction.typed)
      and (earlier.kind is not :spacing or earlier.shown == correction.shown)
  })

  expect alike < patience
}

// Nothing in a flag is corrected, apart from a quote that closes a quotation.
pub fn spares_flags(screen: Screen, change: Edit) {
  (start, end) = screen.indexes(change.span)
  chars = screen.chars()
  closes = match change.text {
    "”" => reading.is_open(chars[..start], '“', '”')
    "’" => reading.is_open(chars[..start], '‘', '’')
    else => false
  }

  for at in start..end { expect closes or not reading.is_in_flag(chars, at) }
}

// A key leaves the caret after it, and changes nothing further on, except that a digit or a comma
// may withdraw a fraction there. `before` has the key, but none of its corrections.
pub fn spares_what_follows(screen: Screen, before: Screen, key: Char) {
  expect screen.selection.is_empty()

  ahead = before.cells[before.caret()..]
  now = shown(screen.cells[screen.caret()..])
  if now == shown(ahead) { return }

  expect key.is_digit() or key == ','
  expect ahead.find_where(cell => cell.keys == "1/2") is some(fraction)
    and now == shown(ahead[..fraction]) + "1/2" + shown(ahead[fraction + 1..])
}

// The letter that makes a flag gives its hyphens back, unless their dash is off limits.
pub fn leaves_no_dash_in_flag(screen: Screen) {
  caret = screen.caret()
  dash = screen.cells.get(caret - 2) else return
  starts_flag = dash.keys == "--" and (screen.cells.get(caret - 3)?.shown else ' ').is_space()
  if starts_flag { expect not screen.can_change(caret - 2, caret - 1) }
}

// The quote that closes a flag's value stays straight.
pub fn closes_value_straight(screen: Screen, key: Char) {
  caret = screen.caret()
  chars = screen.chars()
  var is_in_value = false
  for at, cell in screen.cells[..caret - 1] {
    if cell.shown == '\n' { is_in_value = false }
    if cell.shown == key or cell.keys.contains("{key}") {
      is_in_value = not is_in_value
        and cell.shown == key
        and chars.get(at - 1) == '='
        and reading.is_in_flag(chars, at)
    }
  }

  if is_in_value { expect chars[caret - 1] == key }
}

// A letter or a digit has been typed, right after the corrections with these ids. No entry that
// ends in a symbol is left to run into it, unless it's off limits.
pub fn leaves_no_run_on(screen: Screen, underlines: [Correction], latest: [Int]) {
  caret = screen.caret()
  for underline in underlines {
    (start, end) = screen.indexes(underline.span)
    if latest.has(underline.id) and end == caret - 1 and underline.typed is "w/" | "yd." {
      expect not screen.can_change(start, end)
    }
  }
}

// A digit or a comma joins no fraction to a digit, unless that's off limits.
pub fn leaves_no_fraction_in_number(screen: Screen) {
  caret = screen.caret()
  cells = screen.cells
  for comma in max(caret - 2, 1)..min(caret + 1, cells.size - 1) {
    if cells[comma].shown != ',' { continue }

    for (fraction, digit) in [(comma - 1, comma + 1), (comma + 1, comma - 1)] {
      if cells[fraction].keys == "1/2" and cells[digit].shown.is_digit() {
        expect not screen.can_change(fraction, fraction + 1)
      }
    }
  }
}

// Rule 4: no period of an abbreviation on the screen is the cause of a new capital, and nor is the
// last period of one that a table has hidden.
pub fn owes_no_capital_to(screen: Screen, abbreviations: [Text], correction: Correction) {
  if not has_added_capital(correction) { return }

  (start, _) = screen.indexes(correction.span)
  pressed = keys(screen.cells[..start]).char_list()
  shown_period = reading.period_before(screen.chars(), start)
  follows_two_spaces = shown_period is some(at) and screen.cells[at].keys == "  "
  if correction.typed != "i"
      and not follows_two_spaces
      and reading.period_before(pressed, pressed.size) is some(last) {
    expect reading.abbreviations_in(pressed, abbreviations).all(found => found.end != last + 1)
  }

  period = shown_period else return
  for found in reading.abbreviations_in(screen.chars(), abbreviations) {
    // The table gives "i" its capital wherever it's a word.
    is_from_table = correction.typed == "i" and start >= found.end
    expect is_from_table or not (found.start <= period < found.end)
  }
}

// Rule 4: typing an abbreviation's last period takes off the capitals that its inner ones caused.
// Its parts count both as they're shown and as they were typed. `after` is just after that period.
pub fn leaves_no_inner_capital(
  screen: Screen,
  abbreviations: [Text],
  underlines: [Correction],
  after: Int,
) {
  for is_as_typed in [false, true] {
    var chars = List<Char>(), sources = List<Int>()
    for index, cell in screen.cells[..after] {
      for c in (if is_as_typed { cell.keys } else { "{cell.shown}" }).chars {
        chars.push(c)
        sources.push(index)
      }
    }

    for found in reading.abbreviations_in(chars, abbreviations) {
      if found.end < chars.size { continue }

      for underline in underlines {
        (start, end) = screen.indexes(underline.span)
        if sources[found.start] < start < after and screen.can_change(start, end) {
          expect not has_added_capital(underline)
        }
      }
    }
  }
}

// Whether the key, which has no corrections yet, is the second of two spaces that end a sentence.
pub fn is_period_due(screen: Screen, ledger: Ledger) -> Bool {
  caret = screen.caret()
  reading.ends_sentence_by_spaces(screen.chars(), caret)
    and screen.cells[caret - 2..caret].all(cell => cell.id is none)
    and screen.can_change(caret - 2, caret)
    and not ledger.learned.has(:spacing("  "))
}

// Rules 10 and 11: a key adds a period just when one is due.
pub fn adds_period_if_due(made: [Correction], is_due: Bool) {
  expect made.any(underline => underline.kind is :spacing and underline.shown == ". ") == is_due
}

// The period changes nothing but its two spaces, unless it completes an abbreviation on the screen.
// `before` has the key, but none of these edits.
pub fn adds_only_period(before: Screen, abbreviations: [Text], edits: [Edit]) {
  ended = before.chars()[..before.caret() - 2] + ['.']
  end = before.selection.end
  expect edits.first() == Edit { span: Span(end - 2, end), text: ". " }
  expect edits.size == 1
    or reading.abbreviations_in(ended, abbreviations).any(found => found.end == ended.size)
}

// The underlines are just the screen's corrections, each with its text and its keys.
pub fn underlines_match(screen: Screen, underlines: [Correction]) {
  expect underlines.sum(underline => underline.shown.char_count())
    == screen.cells.count(cell => cell.id is not none and not cell.is_accepted)

  for underline in underlines {
    (start, end) = screen.indexes(underline.span)
    cells = screen.cells[start..end]
    expect cells.all(cell => cell.id == underline.id and not cell.is_accepted)
    expect underline.shown == shown(cells) and underline.typed == keys(cells)
  }
}

fn has_added_capital(correction: Correction) -> Bool {
  capitals = correction.shown.char_list().count(unicode.is_upper)
  capitals > correction.typed.char_list().count(unicode.is_upper)
}
