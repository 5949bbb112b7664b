// An apostrophe in an entry's text stays straight wherever it would if that text were typed out.

import unicode
import ./typing { Picks, english_editor, in_english, picked, play }

expect in_english("so dont mail eml ", entries: [("eml", "it's o'brien@x.org")])
  == "So don’t mail it’s o'brien@x.org "

expect in_english("see wiki ", entries: [("wiki", "https://x.org/Moore's_law")])
  == "See https://x.org/Moore's_law "

expect in_english("see wiki ⌫", entries: [("wiki", "https://x.org/Moore's_law")]) == "See wiki "
expect in_english("see home ", entries: [("home", `C:\Users\o'brien`)]) == `See C:\Users\o'brien `
expect in_english("so ht ", entries: [("ht", `5'10"`)]) == `So 5'10" `

// The quote of "'90s" opens a flag's value here, and no quotation there.
expect in_english("So zz ", entries: [("zz", "-a='90s '5'1")]) == "So -a='90s '5'1 "
expect in_english("So zz ", entries: [("zz", "the '90s at 5'1")]) == "So the '90s at 5'1 "
expect in_english("So zz ", entries: [("zz", "--'90s -o'b")]) == "So --'90s -o'b "

// Typing these texts out finishes an entry, which may be their own.
expect in_english("So 5'10 ", entries: [("5'10", `5'10"`)]) == `So 5'10" `
expect in_english("So y'all ", entries: [("y'all", "y'all are")]) == "So y’all are "
expect in_english("So y'no ", entries: [("y'no", "so y'no it's 5'1")]) == "So so y’no it’s 5'1 "
expect in_english("So zz ", entries: [("zz", "dont 5'1 it's")]) == "So dont 5'1 it’s "

const addresses: List<Str> = [
  "o'brien@x.org",
  "ann.o'neil-d'arcy+it's@x.org",
  "mailto:o'brien@x.org",
  "https://x.org/Moore's_law",
  "x.org/l'a?q=d'b",
  "/home/o'brien",
  "~/o'brien",
  "./it's",
  `C:\Users\o'brien`,
]

test "an address reaches the text as the table has it, whatever is around it or the entry" {
  address = each(addresses)
  (opener, closer) = each(
    ("", ""),
    ("it's ", " isn't"),
    ("(", ")"),
    ("\"", "\""),
    ("'", "'"),
    ("'see ", " now'"),
    ("the '99 ", ""),
  )
  lead = each("So ", "So 'a ", "So \"", "So -m='a ")
  entry = each("eml", "eml!")
  expect in_english("{lead}{entry} ", entries: [(entry, opener + address + closer)])
    .contains(address)
}

const pieces: List<Str> = [
  "'", "'", "'", "o'b", "it's", "5", "5'1", "a", "é", " ", " ", "\n", "\"", "(", ",", ".", "-", "@",
  " -a", " -a=", ".txt", "'90s", "'tis", "i'm", "&", "’",
]

fn is_single_quote(c: Char) -> Bool { c is '\'' | '‘' | '’' }

fn is_alphanumeric(c: Char) -> Bool { unicode.is_letter(c) or c.is_digit() }

// Links are left to the test above, since a quotation that's open curls a typed one.
test "an entry's apostrophe curls just if it's one that entries curl, and typing it would" (
  picks: Picks<10>,
) {
  text = picked(pieces, picks) + " x"
  typed_out = in_english(text).char_list().filter(is_single_quote)

  var expected = text.char_list()
  keys = text.char_list()
  for at, key in keys {
    if key != '\'' or typed_out[keys[..at].count(is_single_quote)] == '\'' { continue }

    is_placed = if at == 0 { text.count("'") == 1 } else { is_alphanumeric(keys[at - 1]) }
    if is_placed and is_alphanumeric(keys[at + 1]) { expected[at] = '’' }
  }

  expect in_english("So zz ", entries: [("zz", text)]) == "So {Text.from_chars(expected)} "
}

test "a link's apostrophe stays straight inside a quotation of the entry's own" {
  var editor = english_editor(entries: [("zz", "it's 'at x.org/Moore's_law'")])
  _ = play(edit editor, "so zz")
  _ = editor.finish_word()
  expect editor.text() == "So it’s 'at x.org/Moore's_law'"
  expect play(edit editor, "⌫") == "So zz"
}
