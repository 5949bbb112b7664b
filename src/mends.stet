// Mends an abbreviation of several parts. Until "u. s. a." is whole, its parts are corrected as
// words and sentences, and its last period shows that they were neither.

import ./abbreviations { Occurrence, Place }
import ./actions { Action }
import ./context { Context }
import ./document { Correction }
import ./replacements { Match }
import ./sentences
import ./spans { Span }

// The mends for an abbreviation if `boundary` is its last period, or the end of a part that's typed
// again inside it. Returns none if it's neither. `entry` is the tables' entry for that part.
pub fn at_boundary(context: Context, boundary: Size, entry: Match?) -> List<Action>? {
  after = context.text()[boundary..]
  if not after.has('.') { return none }

  as_typed = abbreviations.find(context, Place { position: boundary, after })

  // A table may change the case of the last part, or mend a slip in it.
  if entry is some(found)
      and (as_typed is none or (found.changes_only_case() and not is_initial(found))) {
    Span { start, end } = found.span
    place = Place { position: start, word: found.shown, after: context.text()[end..] }
    abbreviation = try abbreviations.find(context, place)
    return [Action.correct(found.proposal(context))] + in_parts(context, abbreviation, start)
  }

  in_parts(context, try as_typed, boundary)
}

// The mends for an abbreviation that the period for two spaces is about to complete at `end`. Only
// its inner periods were misread, so its first part stays.
pub fn before_added_period(context: Context, end: Size) -> List<Action> {
  abbreviation = abbreviations.awaiting_period(context, end) else return []
  in_parts(context, abbreviation, end).filter(mend => mend.span().start > abbreviation.start)
}

// Mends the corrections in an abbreviation up to `end`.
fn in_parts(context: Context, abbreviation: Occurrence, end: Size) -> List<Action> {
  var mends = List<Action>()
  for part in reverse context.document.corrections_over(Span(abbreviation.start, end)) {
    Correction { id, span, kind, .. } = part
    opens_sentence = span.start <= abbreviation.start and sentences.starts_at(context, span.start)

    if abbreviation.spoilers.has(id) or (kind is :capital and not opens_sentence) {
      mends.push(:withdraw(span))
    } else if kind is :replacement and not opens_sentence {
      mends.push(without_added_capital(context, part))
    }
  }

  mends
}

// Makes a part's replacement again, without the capital that a period may have added to it.
fn without_added_capital(context: Context, part: Correction) -> Action {
  shown = context.rules.replacement(part.typed) else panic("an entry made it")
  found = Match { span: part.span, typed: part.typed, shown }
  again = found.proposal(context)

  // An entry that has had an exception since can't be made again, so it goes with its capital.
  is_stuck = again.shown != part.shown and not context.learning.allows(again.suspects)
  if is_initial(found) or is_stuck { :withdraw(part.span) } else { :correct(again) }
}

// A lone letter in an abbreviation isn't the word that a table gives a capital, as in "i. e.".
fn is_initial(found: Match) -> Bool { found.typed.char_count() == 1 and found.changes_only_case() }
