// What the developer supplies.

import unicode
import ./abbreviations
import ./capitals
import ./learning { Patience }
import ./words

// A table had an entry with nothing on one side, which couldn't be typed or couldn't be underlined.
pub data EmptyEntry { index: Int }

EmptyEntry is Shown {
  fn text(self) -> Text { "entry {@index} of the table has an empty text" }
}

data Entry { typed: Text, shown: Text }

pub type Rules {
  // Whether the first word of a sentence gets a capital.
  pub capitals: Bool = true,
  // Whether quotes and apostrophes are curled.
  pub quotes: Bool = true,
  // Whether spaces are mended around punctuation and between words.
  pub spacing: Bool = true,
  // Whether two spaces after a word become a period and a space, even if `spacing` is off.
  pub double_space_period: Bool = false,
  // How many times a correction is rejected before it stops being made.
  pub patience: Patience = 3,
  pub readonly abbreviations: Set<Text> = Set(),
  // An entry in lower case ignores case, so its key is folded.
  replacements: Map<Text, Entry> = Map(),
  // The number of characters in the longest key, which limits how far back a search looks.
  longest_replaced: Int = 0,
}

pub fn Rules.new() -> Rules { Rules {} }

// Adds a table of (typed, shown) pairs. An entry overrides any earlier one for the same text.
pub fn Rules.add_replacements(edit self, table: [(Str, Str)]) fails EmptyEntry {
  if table.find_where(((typed, shown)) => typed.is_empty() or shown.is_empty()) is some(index) {
    fail EmptyEntry { index }
  }

  for (typed, shown) in table {
    exact = words.straightened(typed)
    is_lower = typed.char_list().all(c => unicode.lower_char(c) == c)
    key = if is_lower { words.folded(typed) } else { exact }
    @replacements[key] = Entry { typed: exact, shown }
    @longest_replaced = max(@longest_replaced, typed.char_count())
  }
}

// Adds abbreviations such as "Dr" or "e.g.". Their case and their last period don't matter.
pub fn Rules.add_abbreviations(edit self, table: [Str]) fails EmptyEntry {
  if table.find_where(entry => entry is "" | ".") is some(index) { fail EmptyEntry { index } }

  for entry in table { @abbreviations.add(abbreviations.normalized(entry)) }
}

internal fn Rules.could_replace(self, typed: Str) -> Bool {
  typed.char_count() <= @longest_replaced
}

// An entry in lower case also matches the same text with capitals, and passes them on.
internal fn Rules.replacement(self, typed: Str) -> Text? {
  exact = words.straightened(typed)
  key = if @replacements.has(exact) { exact } else { words.folded(typed) }
  entry = try @replacements.get(key)
  shown = entry.shown

  // An entry that stays the same, such as "'90s", is only there for its apostrophe.
  if shown == entry.typed and key.starts_with("'") { return typed }
  if key == exact { return shown }

  upper_count = typed.char_list().count(unicode.is_upper)
  if upper_count > 1 and typed == unicode.upper(typed) { return unicode.upper(shown) }
  if words.first_char(typed) is some(first) and unicode.is_upper(first) {
    return capitals.capitalized(shown)
  }

  shown
}
