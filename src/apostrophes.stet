// Curls the apostrophes in an entry's text.

import unicode
import ./actions
import ./addresses
import ./context { Context, Key }
import ./document { Document, Proposal }
import ./learning { Learning }
import ./proposals
import ./rules { Rules }
import ./withdrawals
import ./words

// Curls those of "don't" and "'tis", unless typing the text out would leave them straight. Other
// quotes are left as the table has them, since they may be code.
pub fn curled(text: Str, rules: Rules) -> Text {
  if not text.has('\'') { return text }

  var stays_straight = straight_when_typed(text, rules), shown = ""
  stays_straight.reverse()
  for (at, c) in unicode.char_indices(text) {
    stays = is_single_quote(c) and (stays_straight.pop() else panic("typing loses no quote"))
    is_apostrophe = c == '\''
      and words.starts_with_word(text[at + 1..])
      and (words.ends_with_word(text[..at]) or (at == 0 and text.count("'") == 1))

    shown.push_char(if is_apostrophe and not stays { '’' } else { c })
  }

  shown
}

// For each single quote of a text, whether it's straight once that's typed out. One in a link
// counts even if it would close a quotation, since curling it would break the link.
fn straight_when_typed(text: Str, rules: Rules) -> List<Bool> {
  line = typed_with_tables(text, rules) catch TooDeep {
    typed_out(text, Rules()) catch TooDeep { panic("with no tables, no entry is finished") }
  }

  unicode.char_indices(line).filter_map(((at, c)) => {
    if is_single_quote(c) { c == '\'' or addresses.ends_in_link(line[..at]) } else { none }
  })
}

// Typing an entry's text may finish another entry, or the same one. That fails here, so that its
// text can be typed with no tables, and the typing ends.
fn typed_with_tables(text: Str, rules: Rules) -> Text {
  max_depth 1

  typed_out(text, rules)
}

// What an empty line shows once a text is typed on it, with one single quote for each of the
// text's.
fn typed_out(text: Str, rules: Rules) -> Text {
  max_depth 2

  learning = Learning()
  var line = Document(""), latest = List<Int>()
  for key in text.chars {
    line.write_at_caret("{key}", is_typed: true)
    joined = withdrawals.joined_entries(line, latest, Key.before(line.text.size, key))
    _ = actions.carry_out(edit line, learning, joined)
    context = Context { document: line, rules, learning }
    proposed = proposals.choose(context, Key.before(line.text.size, key))
    latest = actions.carry_out(edit line, learning, proposed)
  }

  // An entry that adds or drops one, as "dont" does, gives way to its keys, with theirs curled.
  for part in reverse copy line.corrections {
    if count_single_quotes(part.shown) != count_single_quotes(part.typed) {
      _ = line.correct(Proposal {
        span: part.span,
        kind: :quote,
        shown: part.typed.replace("'", "’"),
      })
    }
  }

  line.text
}

fn count_single_quotes(text: Str) -> Int { text.char_list().count(is_single_quote) }

fn is_single_quote(c: Char) -> Bool { c is '\'' | '‘' | '’' }
