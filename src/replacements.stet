// Finds entries of the replacement tables in what was typed.

import ./document { Document }
import ./flags
import ./learning { Exception }
import ./rules { Rules }
import ./spans { Span }
import ./words

pub data Match { span: Span, typed: Text, shown: Text }

// The exceptions that would prevent the replacement.
pub fn Match.suspects(self) -> List<Exception> { [:word(words.folded(@typed))] }

// The longest entry that was typed just before `end`, doesn't begin in the middle of a word or an
// address, and touches no flag. It's matched against the keys and not the text, so "---" is found
// after "--" has become a dash.
pub fn longest_match(document: Document, rules: Rules, end: Size) -> Match? {
  var longest: Match? = none
  var start = end
  while words.last_char(document.text[..start]) is some(previous) {
    start = document.correction_ending_at(start)?.span.start else (start - previous.utf8_size())
    span = Span(start, end)
    if not document.can_correct(span) { break }

    typed = document.as_typed(span)
    if not rules.could_replace(typed) { break }

    before = document.text[..start]
    if words.starts_with_word(typed) and not words.is_word_start(before) { continue }
    if words.is_mark_in_number(before, typed) { continue }

    shown = rules.replacement(typed) else continue

    // The apostrophe of "get'em" has curled already, so its entry has nothing to add.
    is_for_apostrophe = shown == typed and words.straightened(typed).starts_with("'")
    if is_for_apostrophe and words.ends_with_word(before) { continue }

    if not words.is_in_address(document.text, start) and not flags.overlap(document.text, span) {
      longest = Match { span, typed, shown }
    }
  }

  longest
}
