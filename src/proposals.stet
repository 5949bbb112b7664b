// Decides which rule acts when several could. The rules themselves are in the modules that this
// imports, and nothing here changes the document.

import unicode
import ./abbreviations
import ./actions { Action }
import ./capitals
import ./context { Context, Key }
import ./flags
import ./mends
import ./quotes
import ./replacements { Match }
import ./spacing
import ./withdrawals
import ./words

// What to do about a key that has just been typed before the caret.
pub fn choose(context: Context, key: Key) -> List<Action> {
  // The period for two spaces comes first, or an entry that ends in a space could take them.
  if spacing.period(context, key) is some(period) {
    return [Action.correct(period)] + mends.before_added_period(context, period.span.start)
  }

  // A key that shows the text to be an address or the like also shows that no rule for prose fits.
  withdrawn = withdrawals.inside_name(context, key)
  if withdrawn.is_empty() { correct_prose(context, key) } else { withdrawn }
}

// What to do about a word that has been finished at `boundary`.
pub fn finish_word(context: Context, boundary: Size) -> List<Action> {
  // A closing single quote isn't a boundary, since it could have been an apostrophe.
  before = words.without_last(context.text()[..boundary], words.is_apostrophe)
  is_word = words.ends_with_word(before)
  entry = if is_word { replacements.longest_match(context, before.size) } else { none }

  // A part of an abbreviation is no word of its own, and starts no sentence.
  if mends.at_boundary(context, boundary, entry) is some(mended) { return mended }

  // An entry beats a capital, since it adds that itself. One with an exception stops both.
  match entry {
    some(found) if not context.learning.allows(found.suspects()) =>
      withdrawals.inside_unwanted_entry(context.document, found.span)
    some(found) if not spoils_abbreviation(context, found) => [
      :correct(found.capitalized_proposal(context)),
    ]
    else => if is_word and capitals.word_capital(context, before.size) is some(capital) {
      [:correct(capital)]
    } else {
      []
    }
  }
}

// Corrects the key itself, and then the text before it.
fn correct_prose(context: Context, key: Key) -> List<Action> {
  // An entry beats a quote, since the developer listed those very keys.
  at_key = complete_symbol_entry(context, key)
    else quotes.curl(context, key).map(quote => Action.correct(quote))

  match at_key {
    none => correct_before(context, key)
    some(action) if action.span() == key.span => [action] + correct_before(context, key)

    // A longer entry has taken the keys before this one too, so they're left to no other rule. Its
    // period may still have completed an abbreviation, whose earlier parts need mending.
    some(action) => {
      mended = mends.at_boundary(context, key.span.start, entry: none) else []
      [action] + mended.filter(mend => mend.span().end <= action.span().start)
    }
  }
}

// Corrects what ends at the key. Only one of these rules acts, since their spans could overlap.
// Spacing comes last, because what looks like a slip to it may belong to an abbreviation or a dash.
fn correct_before(context: Context, key: Key) -> List<Action> {
  finished = if words.is_boundary(key.char) { finish_word(context, key.span.start) } else { [] }
  if not finished.is_empty() {
    finished
  } else if decide_flag_or_dash(context, key) is some(action) {
    [action]
  } else if spacing.mend(context, key) is some(mend) {
    [:correct(mend)]
  } else {
    []
  }
}

// An entry that ends in a symbol, such as "(c)", is its own boundary.
fn complete_symbol_entry(context: Context, key: Key) -> Action? {
  if words.is_word_char(key.char) { return none }

  found = try replacements.longest_match(context, key.span.end)
  if not context.learning.allows(found.suspects()) {
    // A writer who has rejected the dash for "---" wants three hyphens, and not "–-".
    :withdraw(found.span)
  } else if words.first_char(found.typed) is some(first) and unicode.is_letter(first) {
    :correct(found.capitalized_proposal(context))
  } else {
    :correct(found.proposal(context))
  }
}

// Only the key after "--" shows whether it's a flag. A lower-case letter withdraws the dash, and
// any other key makes one that was held back because such a letter used to follow.
fn decide_flag_or_dash(context: Context, key: Key) -> Action? {
  hyphens = try flags.opening_hyphens(context.document, key.span.start)
  if unicode.is_lower(key.char) { return :withdraw(hyphens) }

  dash = try replacements.longest_match(context, key.span.start)
  :correct(dash.proposal(context))
}

// An abbreviation beats an entry, or its period would seem to end the sentence. Changing its case
// is harmless.
fn spoils_abbreviation(context: Context, found: Match) -> Bool {
  context.text().get(found.span.end) == '.'
    and abbreviations.ends_in_one(context, context.text()[..found.span.end + 1])
    and not found.changes_only_case()
}
