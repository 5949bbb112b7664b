// Curls the apostrophes in an entry's text. To know which stay straight, it types that text out on
// a spare line, with the same keystrokes as the writer's.

import unicode
import ./addresses
import ./context { Context }
import ./document { Document }
import ./keystrokes
import ./learning { Learning }
import ./rules { Rules }
import ./words

// Curls those of "don't" and "'tis", unless typing the text out would leave them straight. Other
// quotes are left as the table has them, since they may be code.
pub fn curled(context: Context, text: Str) -> Text {
  if not text.has('\'') { return text }

  var stays_straight = straight_quotes(spare_line(context, text)), shown = ""
  stays_straight.reverse()
  for (at, c) in unicode.char_indices(text) {
    stays = is_single_quote(c) and (stays_straight.pop() else panic("typing loses no quote"))
    is_apostrophe = c == '\''
      and words.starts_with_word(text[at + 1..])
      and (words.ends_with_word(text[..at]) or (at == 0 and text.count("'") == 1))

    shown.push_char(if is_apostrophe and not stays { '’' } else { c })
  }

  shown
}

// For each single quote of a line, whether it's straight. One in a link counts even if it has
// closed a quotation, since curling it would break the link.
fn straight_quotes(line: Str) -> List<Bool> {
  unicode.char_indices(line).filter_map(((at, c)) => {
    if is_single_quote(c) { c == '\'' or addresses.ends_in_link(line[..at]) } else { none }
  })
}

// Typing out one entry's text may finish another entry, or the same one, which brings us back here.
// That one's text is typed with no tables, so it finishes no entry, and there's never a third line.
fn spare_line(context: Context, text: Str) -> Text {
  {
    if context.is_spare_line { typed_out(text, Rules()) } else { typed_out(text, context.rules) }
  } catch TooDeep {
    panic("with no tables, no entry is finished")
  }
}

// What an empty line shows once a text is typed on it, with one single quote for each of the
// text's. The writer's exceptions don't apply there.
fn typed_out(text: Str, rules: Rules) -> Text {
  max_depth 2  // This is never exceeded. It's how the compiler knows that the typing ends.

  learning = Learning()
  var line = Document(""), latest = List<Int>()
  for key in text.chars {
    latest = keystrokes.press(edit line, rules, learning, latest, key, is_spare_line: true)
  }

  with_typed_quotes(line)
}

// The quotes of a text and its line are paired by their order, which an entry would upset by adding
// or dropping one, as "dont" does. So such an entry is read as its keys, with their quotes curled.
fn with_typed_quotes(line: Document) -> Text {
  var text = line.text
  for part in reverse line.corrections {
    if count_single_quotes(part.shown) != count_single_quotes(part.typed) {
      text.replace_range(part.span.start, part.span.end, part.typed.replace("'", "’"))
    }
  }

  text
}

fn count_single_quotes(text: Str) -> Int { text.char_list().count(is_single_quote) }

fn is_single_quote(c: Char) -> Bool { c is '\'' | '‘' | '’' }
