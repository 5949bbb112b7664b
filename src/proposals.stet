// Decides what a keystroke should correct. Nothing here changes the document.

import unicode
import ./abbreviations { Occurrence, Place }
import ./actions { Action }
import ./addresses
import ./apostrophes
import ./capitals
import ./context { Context, Key }
import ./document { Correction, Proposal }
import ./flags
import ./quotes { Quote }
import ./replacements { Match }
import ./sentences
import ./spacing
import ./spans { Span }
import ./withdrawals
import ./words

// The corrections for a key that has just been typed before the caret. They don't overlap, and the
// rightmost comes first, so making one doesn't move the next.
pub fn for_key(context: Context, key: Key) -> List<Action> {
  if key.char == ' ' and for_two_spaces(context) is some(ending) { return ending }

  withdrawn = withdrawals.inside_name(context, key)
  if not withdrawn.is_empty() { return withdrawn }

  at_key = for_symbol(context, key) else for_quote(context, key).map(quote => Action.correct(quote))
  var proposals = List<Action>()
  if at_key is some(symbol) {
    proposals.push(symbol)
    if symbol.span() != key.span {
      // The entry has the last word, but its period may still have completed an abbreviation.
      mends = for_abbreviation(context, key.span.start, entry: none) else []
      return proposals + mends.filter(mend => mend.span().end <= symbol.span().start)
    }
  }

  finished = if words.is_boundary(key.char) { for_word(context, key.span.start) } else { [] }

  if not finished.is_empty() {
    proposals.append(finished)
  } else if for_hyphens(context, key) is some(hyphens) {
    proposals.push(hyphens)
  } else if context.rules.spacing
      and spacing.for_key(context.text()[..key.span.start], key.char) is some(mend) {
    proposals.push(:correct(mend))
  }

  proposals
}

// The corrections for a word that has been finished at `boundary`, with the rightmost first.
pub fn for_word(context: Context, boundary: Size) -> List<Action> {
  // A closing single quote isn't a boundary, since it could have been an apostrophe.
  before = words.without_last(context.text()[..boundary], words.is_apostrophe)
  is_word = words.ends_with_word(before)
  entry = if is_word {
    replacements.longest_match(context.document, context.rules, before.size)
  } else {
    none
  }

  if for_abbreviation(context, boundary, entry) is some(mends) { return mends }

  if entry is some(found) and not context.learning.allows(found.suspects()) {
    return withdrawals.inside_unwanted_entry(context.document, found.span)
  }

  if is_word and for_plain_word(context, before, entry) is some(word) {
    [:correct(word)]
  } else {
    []
  }
}

// Ends the sentence at the two spaces before the caret, with the rightmost correction first.
// Returns none if they're to stay spaces.
fn for_two_spaces(context: Context) -> List<Action>? {
  if not context.rules.double_space_period { return none }

  caret = context.document.selection.end
  period = try spacing.period(context.text()[..caret], context.text()[caret..])
  are_as_typed = context.document.corrections_over(period.span).is_empty()
  if not (are_as_typed
      and context.document.can_correct(period.span)
      and context.learning.allows(period.suspects)) {
    return none
  }

  // The period may complete an abbreviation, whose inner periods mustn't leave a capital.
  end = period.span.start
  abbreviation = abbreviations.awaiting_period(context, end) else return [:correct(period)]
  mends = for_parts(context, abbreviation, end)
  [Action.correct(period)] + mends.filter(mend => mend.span().start > abbreviation.start)
}

// The correction for the word at the end of `before`, given the tables' entry for it.
fn for_plain_word(context: Context, before: Str, entry: Match?) -> Proposal? {
  if entry is some(found) and not spoils_abbreviation(context, found) {
    return capitalized_replacement(context, found)
  }

  capitals.word_capital(context, before.size)
}

// Without its abbreviation, a period would seem to end the sentence. Changing its case is harmless.
fn spoils_abbreviation(context: Context, found: Match) -> Bool {
  context.text().get(found.span.end) == '.'
    and abbreviations.ends_in_one(context, context.text()[..found.span.end + 1])
    and not words.is_same_but_for_case(found.typed, found.shown)
}

// The period that completes "u. s. a." shows that its parts were neither words nor sentences, so it
// mends what was done to them. So does the end of a part that's typed again inside it. Returns none
// if `boundary` is neither.
fn for_abbreviation(context: Context, boundary: Size, entry: Match?) -> List<Action>? {
  after = context.text()[boundary..]
  if not after.has('.') { return none }

  as_typed = abbreviations.find(context, Place { position: boundary, after })

  // A table may change the case of the last part, or mend a slip in it.
  if entry is some(found)
      and (as_typed is none
        or (words.is_same_but_for_case(found.typed, found.shown) and not is_initial(found))) {
    place = Place {
      position: found.span.start,
      word: found.shown,
      after: context.text()[found.span.end..],
    }

    abbreviation = try abbreviations.find(context, place)
    return [Action.correct(replacement(context, found))]
      + for_parts(context, abbreviation, found.span.start)
  }

  for_parts(context, try as_typed, boundary)
}

// Mends the corrections in an abbreviation up to `end`, with the rightmost first.
fn for_parts(context: Context, abbreviation: Occurrence, end: Size) -> List<Action> {
  var mends = List<Action>()
  for part in reverse context.document.corrections_over(Span(abbreviation.start, end)) {
    Correction { id, span, kind, typed, .. } = part
    opens_sentence = span.start <= abbreviation.start and sentences.starts_at(context, span.start)

    if abbreviation.spoilers.has(id) or (kind is :capital and not opens_sentence) {
      mends.push(:withdraw(span))
    } else if kind is :replacement and not opens_sentence {
      // The entry stays, without the capital that a period may have added to it.
      found = Match {
        span,
        typed,
        shown: context.rules.replacement(typed) else panic("an entry made it"),
      }

      mend = replacement(context, found)

      // An entry that has had an exception since can't be made again, so it goes with its capital.
      is_stuck = mend.shown != part.shown and not context.learning.allows(mend.suspects)
      mends.push(if is_initial(found) or is_stuck { :withdraw(span) } else { :correct(mend) })
    }
  }

  mends
}

// A lone letter in an abbreviation isn't the word that a table gives a capital, as in "i. e.".
fn is_initial(found: Match) -> Bool {
  found.typed.char_count() == 1 and words.is_same_but_for_case(found.typed, found.shown)
}

// Only the key after "--" shows whether it's a flag. A lower-case letter withdraws the dash, and
// any other key makes one that was held back because such a letter used to follow.
fn for_hyphens(context: Context, key: Key) -> Action? {
  end = key.span.start
  hyphens = try flags.opening_hyphens(context.document, end)
  if unicode.is_lower(key.char) { return :withdraw(hyphens) }

  found = try replacements.longest_match(context.document, context.rules, end)
  :correct(replacement(context, found))
}

// An entry that ends in a symbol, such as "(c)", is its own boundary.
fn for_symbol(context: Context, key: Key) -> Action? {
  if words.is_word_char(key.char) { return none }

  found = try replacements.longest_match(context.document, context.rules, key.span.end)

  // A writer who has rejected the dash for "---" wants three hyphens, and not "–-".
  if not context.learning.allows(found.suspects()) { return :withdraw(found.span) }

  if words.first_char(found.typed) is some(first) and unicode.is_letter(first) {
    :correct(capitalized_replacement(context, found))
  } else {
    :correct(replacement(context, found))
  }
}

fn for_quote(context: Context, key: Key) -> Proposal? {
  if not context.rules.quotes { return none }

  quote = try Quote.of_key(key.char)
  if flags.is_value_open(context.document, quote, key.span.start) { return none }

  before = context.text()[..key.span.start]
  curled = if flags.overlap(context.text(), key.span) or addresses.ends_in_link(before) {
    quote.straight_unless_open(before)
  } else {
    quote.after(before)
  }

  Proposal { span: key.span, kind: :quote, shown: "{curled}", suspects: [:quote(key.char)] }
}

fn replacement(context: Context, found: Match) -> Proposal {
  curls = context.rules.quotes
    and context.learning.allows([:quote('\'')])
    and not found.closes_value(context.document, :single)
  shown = if curls { apostrophes.curled(found.shown, context.rules) } else { found.shown }
  Proposal { span: found.span, kind: :replacement, shown, suspects: found.suspects() }
}

// The replacement, with a capital if it starts a sentence.
fn capitalized_replacement(context: Context, found: Match) -> Proposal {
  var proposal = replacement(context, found)
  if capitals.is_due_for_entry(context, found.span, found.shown) {
    proposal.shown = capitals.capitalized(proposal.shown)
  }

  proposal
}
