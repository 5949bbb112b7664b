// An apostrophe in an entry's text stays straight wherever it would if that text were typed out.

import autocorrect { Editor }
import unicode
import ../english
import ./typing { in_english, play }

// What an empty editor shows after these keys, with the starter tables and this entry too.
fn with_entry(entry: Str, text: Str, keys: Str) -> Text {
  var rules = english.rules()
  rules.add_replacements([(entry, text)])
  var editor = Editor(rules)
  play(edit editor, keys)
}

expect with_entry("eml", "it's o'brien@x.org", "so dont mail eml ")
  == "So don’t mail it’s o'brien@x.org "

expect with_entry("wiki", "https://x.org/Moore's_law", "see wiki ")
  == "See https://x.org/Moore's_law "

expect with_entry("wiki", "https://x.org/Moore's_law", "see wiki ⌫") == "See wiki "
expect with_entry("home", `C:\Users\o'brien`, "see home ") == `See C:\Users\o'brien `
expect with_entry("ht", `5'10"`, "so ht ") == `So 5'10" `

// The quote of "'90s" opens a flag's value here, and no quotation there.
expect with_entry("zz", "-a='90s '5'1", "So zz ") == "So -a='90s '5'1 "
expect with_entry("zz", "the '90s at 5'1", "So zz ") == "So the '90s at 5'1 "
expect with_entry("zz", "--'90s -o'b", "So zz ") == "So --'90s -o'b "

// Typing these texts out finishes an entry, which may be their own.
expect with_entry("5'10", `5'10"`, "So 5'10 ") == `So 5'10" `
expect with_entry("y'all", "y'all are", "So y'all ") == "So y’all are "
expect with_entry("y'no", "so y'no it's 5'1", "So y'no ") == "So so y’no it’s 5'1 "
expect with_entry("zz", "dont 5'1 it's", "So zz ") == "So dont 5'1 it’s "

const addresses: List<Str> = [
  "o'brien@x.org",
  "ann.o'neil-d'arcy+it's@x.org",
  "mailto:o'brien@x.org",
  "https://x.org/Moore's_law",
  "x.org/l'a?q=d'b",
  "/home/o'brien",
  "~/o'brien",
  "./it's",
  `C:\Users\o'brien`,
]

test "an address reaches the text as the table has it, whatever is around it or the entry" {
  address = each(addresses)
  (opener, closer) = each(
    ("", ""),
    ("it's ", " isn't"),
    ("(", ")"),
    ("\"", "\""),
    ("'", "'"),
    ("'see ", " now'"),
    ("the '99 ", ""),
  )
  lead = each("So ", "So 'a ", "So \"", "So -m='a ")
  entry = each("eml", "eml!")
  expect with_entry(entry, opener + address + closer, "{lead}{entry} ").contains(address)
}

const pieces: List<Str> = [
  "'", "'", "'", "o'b", "it's", "5", "5'1", "a", "é", " ", " ", "\n", "\"", "(", ",", ".", "-", "@",
  " -a", " -a=", ".txt", "'90s", "'tis", "i'm", "&", "’",
]

type Picks = List<u8> where it.size <= 10

fn is_single_quote(c: Char) -> Bool { c is '\'' | '‘' | '’' }

fn is_alphanumeric(c: Char) -> Bool { unicode.is_letter(c) or c.is_digit() }

// Links are left to the test above, since a quotation that's open curls a typed one.
test "an entry's apostrophe curls just if it's one that entries curl, and typing it would" (
  picks: Picks,
) {
  text = picks.map(pick => pieces[Int(pick) % pieces.size]).join("") + " x"
  typed_out = in_english(text).char_list().filter(is_single_quote)

  var expected = text.char_list()
  keys = text.char_list()
  for at, key in keys {
    if key != '\'' or typed_out[keys[..at].count(is_single_quote)] == '\'' { continue }

    is_placed = if at == 0 { text.count("'") == 1 } else { is_alphanumeric(keys[at - 1]) }
    if is_placed and is_alphanumeric(keys[at + 1]) { expected[at] = '’' }
  }

  expect with_entry("zz", text, "So zz ") == "So {Text.from_chars(expected)} "
}

test "a link's apostrophe stays straight inside a quotation of the entry's own" {
  var rules = english.rules()
  rules.add_replacements([("zz", "it's 'at x.org/Moore's_law'")])
  var editor = Editor(rules)
  _ = play(edit editor, "so zz")
  _ = editor.finish_word()
  expect editor.text() == "So it’s 'at x.org/Moore's_law'"
  expect play(edit editor, "⌫") == "So zz"
}
