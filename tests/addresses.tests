import autocorrect { Editor }
import ../english
import ./typing { Picks, english_editor, in_english, picked, play, sample_rules, typed }

test "addresses, paths and numbers end up as they were typed" {
  address = each(
    "www.teh.com",
    "https://x.org/a-teh--b?c=i,j",
    "ann.teh@x.org",
    "teh_file.txt",
    "src/teh",
    "#teh",
    "-i",
    "i.e.",
    "1/2.5",
    "3/1/2",
    "1/2/2027",
  )

  lead = each("", "See ")
  expect typed("{lead}{address} ") == "{lead}{address} "
}

test "a correction that's withdrawn isn't a rejection, and the next Backspace deletes" {
  var editor = Editor(sample_rules())
  expect play(edit editor, "So i.e i.e i.e⌫x i ") == "So i.e i.e i.x I "
  expect editor.exceptions().is_empty()
}

expect typed("teh.Next") == "The.Next"

test "a replacement that's an address gets no capital" {
  address = each("ann@x.org", "x.org")
  var rules = sample_rules()
  rules.add_replacements([("me", address)])
  var editor = Editor(rules)
  expect play(edit editor, "me ") == "{address} "
}

expect in_english("package-lock.json ") == "package-lock.json "
expect in_english("See my-teh-site.com or i-d@x.org ") == "See my-teh-site.com or i-d@x.org "
expect in_english("Ask o'brien@x.org ") == "Ask o'brien@x.org "

test "a face in the table doesn't take a URL's colon" {
  var rules = sample_rules()
  rules.add_replacements([(":/", "😕")])
  var editor = Editor(rules)
  expect play(edit editor, "See http://x.org :/") == "See http://x.org 😕"
}

test "sending a message with the caret in an address leaves the address alone" {
  var editor = Editor(sample_rules())
  _ = play(edit editor, "See teh_file.txt")
  editor.move_caret(7)
  expect editor.finish_word().is_empty()
}

// The starter tables change each of these words but the first, which can only get a capital.
table Part | keys: Str {
  ann      | "ann"
  i        | "i"
  teh      | "teh"
  alot     | "alot"
  dont     | "Dont"
}

table Joint | keys: Str {
  hyphen    | "-"
  period    | "."
  colon     | ":"
  low_line  | "_"
}

type Parts = List<(Joint, Part)> where it.size <= 4

test "an address stays as it was typed, however it starts and wherever the caret is left" (
  first: Part,
  others: Parts,
) {
  name = first.keys + others.map(((joint, part)) => joint.keys + part.keys).join("")
  var rules = english.rules()
  rules.add_replacements([(":/", "😕")])
  for lead in ["", "So (", "So. "] {
    for ending in [".org", "@x.org", "-o'b@x.org", "/x", "\\x", "://x"] {
      address = name + ending
      var editor = Editor(rules)
      expect play(edit editor, lead + address) == lead + address
      for caret in lead.size..=lead.size + address.size {
        editor.move_caret(caret)
        expect editor.finish_word().is_empty()
      }
    }
  }
}

test "the prose around an address keeps its corrections" {
  (keys, shown) = each(
    ("teh--my-teh.org ", "The–my-teh.org "),
    ("teh...teh-x@y.org ", "The…teh-x@y.org "),
    (`"teh-x@y.org" teh `, "“teh-x@y.org” the "),
    ("pre-2.0 teh-x ", "Pre-2.0 the-x "),
    ("So don't/won't ", "So don’t/won’t "),
  )

  expect in_english(keys) == shown
}

expect in_english("so--e.g. at xn--bcher.com ") == "So–e.g. at xn–bcher.com "

test "an address or an abbreviation that's completed by a paste keeps its corrections" {
  (keys, pasted, shown) = each(("my-teh-", "x.org", "my-the-x.org"), ("u. s. ", "a.", "u. S. a."))
  var editor = english_editor(["u. s. a."])
  _ = play(edit editor, "So {keys}")
  _ = editor.paste(pasted)
  expect play(edit editor, " ") == "So {shown} "
}

test "a slash that's added to a finished word doesn't bring its slip back" {
  var editor = Editor(sample_rules())
  _ = play(edit editor, "So teh ")
  editor.move_caret(6)
  expect play(edit editor, "/a") == "So the/a "
}

expect in_english("See https://x.org/Moore's_law ") == "See https://x.org/Moore's_law "

test "a link or a path stays as it was typed, whatever is in it" (picks: Picks<16>) {
  entries = english.spellings + english.contractions + english.symbols
  pieces = entries.map(entry => entry.0) + ["'", "'", "'", "\"", "\"", "/", "=", ",", ".", "(", "X"]
  rest = picked(pieces, picks)
  for lead in ["", "So ", "So ("] {
    for start in ["https://", "www.x.org/", "x.org/", "/", "~/", "./", "../", "C:\\"] {
      expect in_english("{lead}{start}{rest} ") == "{lead}{start}{rest} "
    }
  }
}

expect in_english(`So "x.org/a" 'x.org/a' AT&T's x.org's "a"/"b" he/she's `)
  == "So “x.org/a” ‘x.org/a’ AT&T’s x.org’s “a”/“b” he/she’s "
