// An entry that ends in a symbol is replaced as soon as it's complete, before the next key can say
// what it was part of.

import autocorrect { Edit, Editor, Exception, Span }
import ../english
import ./typing { play }

// An empty editor with the starter tables, and these entries and abbreviations too.
fn editor_with(entries: [(Str, Str)], abbreviations: [Str] = []) -> Editor {
  var rules = english.rules()
  rules.add_replacements(entries)
  rules.add_abbreviations(abbreviations)
  Editor(rules)
}

fn typed_with(entries: [(Str, Str)], keys: Str, abbreviations: [Str] = []) -> Text {
  var editor = editor_with(entries, abbreviations)
  play(edit editor, keys)
}

expect typed_with([("w/", "with")], "go w/o it, w/ me ") == "Go w/o it, with me "
expect typed_with([("w/", "with")], "see w/o. then ", ["w/o."]) == "See w/o. then "
expect typed_with([("w/", "with"), ("w/o", "without")], "go w/o it ") == "Go without it "
expect typed_with([("w/", "with"), ("w/o", "without")], "go w/o ⌫") == "Go w/o "
expect typed_with([("w/", "with"), ("w/o", "without")], "see (c)2027 ") == "See ©2027 "

test "an entry that's withdrawn by the next key hasn't been rejected" {
  var editor = editor_with([("w/", "with")])
  expect play(edit editor, "go w/o w/o w/o w/ ") == "Go w/o w/o w/o with "
  expect editor.exceptions().is_empty()
}

test "an entry's text never runs into the very next key, and otherwise it stays" {
  keys = each("w/", "ty!", "o'", "b4.", "(x)", "+", "a b&")
  (shown, ends_in_word) =
    each(("with", true), ("H2", true), ("e\u{301}", true), ("with!", false), ("©", false))

  (next, is_word) = each(("o", true), ("Ж", true), ("7", true), (" ", false), ("_", false))
  is_committed = each(true, false)

  // One rejection would be enough to learn from.
  var rules = english.rules()
  rules.patience = 1
  rules.add_replacements([(keys, shown)])
  var editor = Editor(rules, "So ")
  if is_committed { _ = editor.press_each(keys + next) } else { _ = play(edit editor, keys + next) }

  is_withdrawn = ends_in_word and is_word
  expect editor.text() == "So {if is_withdrawn { keys } else { shown }}{next}"
  expect editor.underlines().is_empty() == is_withdrawn and editor.exceptions().is_empty()
}

test "the key that withdraws an entry does all that it would have done without the entry" {
  (entry, keys) = each(("x.", "my-teh-x.org "), ("ty,", "ty,al "), ("--", "--all "))
  expect typed_with([(entry, "thanks")], "So {keys}") == typed_with([], "So {keys}")
}

test "a letter that's added later leaves the entry alone" {
  var editor = editor_with([("w/", "with")])
  _ = play(edit editor, "So w/ it")
  editor.move_caret(7)
  expect play(edit editor, "in") == "So within it"
  expect typed_with([("w/", "with")], "So w/ ⌫in ") == "So within "
}

test "a letter doesn't withdraw a word's entry, even right after it was made" {
  var editor = editor_with([])
  _ = play(edit editor, "So teh")
  _ = editor.finish_word()
  expect play(edit editor, "m") == "So them"
}

// The letter corrected nothing, so Backspace deletes it.
expect typed_with([("w/", "with")], "So w/o⌫") == "So w/"

expect typed_with([("etc.", "et cetera.")], "see etc. then ") == "See et cetera. then "
expect typed_with([("etc.", "et cetera.")], "see etc.\n\nthen ") == "See et cetera.\n\nThen "

// The entry is any run of the keys that ends in a symbol and has some of the abbreviation in it. It
// may start before that, and go on after it.
test "whatever an entry makes of an abbreviation, none of its periods leaves a capital" {
  abbreviation = each("oz.", "w/o.", "e.g.", "sq. ft.", "r&d.")
  shown = each("x.", "x", "x!", "(x.)", "x. ", "x. x", "·")
  (opener, closer, gap) = each((" ", "", " "), (" (", ")", " "), (" \"", "\"", "\n"))
  is_learned = each(true, false)

  keys = "So{opener}{abbreviation}{closer}{gap}"
  first = "So{opener}".size
  for end in first + 1..=keys.size {
    if keys[end - 1].is_letter() { continue }

    for start in 2..min(end, first + abbreviation.size) {
      // That would replace the spaces outside the abbreviation too, and may end a sentence there.
      if keys[start..end] == " " { continue }

      var editor =
        editor_with([(keys[start..end], shown)], if is_learned { [] } else { [abbreviation] })
      if is_learned { editor.add_exception(:abbreviation(abbreviation)) }

      text = play(edit editor, "{keys}next ")
      expect text.ends_with("next ") and text[1..] == text[1..].lower_ascii()
      expect play(edit editor, "\n{keys}\n\nnext ").ends_with("Next ")
    }
  }
}

expect typed_with([("etc.", "et cetera.")], "see etc.✓ then ") == "See et cetera. then "
expect typed_with([("dept", "department")], "So dept ✓⌫. then ") == "So department. then "
expect typed_with([("w/", "with")], "So w/✓'etc.' so ") == "So with’etc.’ so "

test "an abbreviation that's been replaced leaves no capital, whenever it's accepted" {
  entry = each("sq.", "ft.", "sq. ft.", "ft.)", "(sq.")
  shown = each("x.", "x!", "x")
  keys = "So (sq. ft.) next "
  at = each(0..keys.size)
  text = typed_with([(entry, shown)], "{keys[..at]}✓{keys[at..]}", ["sq. ft."])
  expect text.ends_with(" next ") and text[1..] == text[1..].lower_ascii()
}

test "an accepted abbreviation follows edits around it, until it's edited itself" {
  var editor = editor_with([("etc.", "et cetera.")])
  _ = play(edit editor, "So teh etc. adn etc. i etc. end")

  // Those that are accepted later lie on both sides of the first.
  editor.accept(editor.underlines()[3].id)
  _ = play(edit editor, "✓")
  editor.note_edit(Edit { span: Span(0, 2), text: "Well," })
  editor.note_edit(Edit { span: Span(42, 43), text: "c" })
  for caret in [49, 36, 21] {
    editor.move_caret(caret)
    _ = play(edit editor, "so ")
  }

  expect editor.text() == "Well, the et cetera. so and et cetera. so I et cctera. So end"
}

test "an entry's period still ends a sentence if its keys were no abbreviation" {
  (entry, keys) = each(
    ("fin.", "fin."),
    ("st.", "1 x-first."),
    ("s.", "1 x-it's."),
    ("etc!", "etc!"),
    ("etc.", "etc. x."),
  )
  expect typed_with([(entry, "end.")], "So {keys} next ", ["s."]).ends_with(". Next ")
}

// The entry's text makes the abbreviation look like the end of a longer word.
expect typed_with([("w/", "with")], "So w/ ⌫w/o. so ", ["w/o."]) == "So withw/o. so "
expect typed_with([("w/", "with")], "So w/'etc.' so ") == "So with’etc.’ so "

test "an abbreviation that was replaced still counts when a word is typed after it later" {
  var editor = editor_with([("etc.", "et cetera.")])
  _ = play(edit editor, "So etc. end")
  editor.move_caret(14)
  expect play(edit editor, "teh ") == "So et cetera. the end"
}

expect typed_with([("thx!", "thanks!")], "thx! ok, thx! ") == "Thanks! Ok, thanks! "
expect typed_with([("thx!", "thanks!")], "thx!⌫") == "thx!"

test "an entry that starts with a letter gets the same capital, however it ends" {
  name = each("ty", "TY", "é", "no ty")
  symbol = each("!", ".", "/", "'", "🙂")
  shown = each("thanks!", "npm it", "iPhone.", "x.org!", "'tis so!")
  lead = each("", "So ", "So. ", "So Dr. ", "So\n", "(")
  exception = each<Exception?>(none, :word("npm"))

  entry = name.lower_ascii()
  var editor = editor_with([(entry + symbol, shown)]), plain = editor_with([(entry, shown)])
  if exception is some(word) {
    editor.add_exception(word)
    plain.add_exception(word)
  }

  _ = play(edit plain, lead + name)
  _ = plain.finish_word()
  expect play(edit editor, lead + name + symbol) == plain.text()
  expect play(edit editor, "⌫") == lead + name + symbol
}

test "an entry that starts with a symbol gets no capital from its own last key" {
  expect typed_with([(":)", "smile!")], ":) ") == "smile! "
}

test "an entry that's rejected at the start of a sentence stops being made" {
  var editor = editor_with([("thx!", "thanks!")])
  expect play(edit editor, "thx!⌫ thx!⌫ thx!⌫ thx! ") == "thx! thx! thx! thx! "
  expect editor.exceptions() == [Exception.word("thx!")]
}

test "an entry keeps the capital of a sentence that an abbreviation starts, but no other" {
  (entry, shown) = each(("sq. ft.", "X. then "), ("ft.", "Sq. x. then "), ("sq.", "sq. ft. then "))
  expect typed_with([(entry, "x.")], "sq. ft. then ", ["sq. ft."]) == shown
}

expect typed_with([("ft.", "feet")], "x sq. ft.'s size ", ["sq. ft."]) == "X sq. feet’s size "

const gaps: List<Str> = [" ", "\u{a0}", "\u{202f}"]

// The entry is any run of the abbreviation's keys from the start of a part to a period, or none.
test "no abbreviation leaves a capital, however it's spaced, led into, replaced and carried on" {
  set_time_limit(120s)
  parts = each<List<Str>>(["sq.", "ft."], ["et", "al."], ["p.", "e.", "x."], ["a.", "per", "yd."])
  keys = parts.join(each(gaps))
  listed = parts.join(each(gaps))
  lead = each("", "(", "l'", "l’")
  is_learned = each(true, false)

  var entries: List<(Text, Text)> = [("zz", "z")]
  for start in 0..keys.size {
    if not keys[start].is_letter() or keys.get(start - 1) is some('a'..='z') { continue }

    for end in start + 1..=keys.size {
      if keys[end - 1] != '.' { continue }

      for shown in ["feet", "x.", "two feet"] { entries.push((keys[start..end], shown)) }
    }
  }

  for (entry, shown) in entries {
    for ending in ["", "'s", "’s", "'", "'s'", "'s,", "-ish", ")", " ⌫s"] {
      var editor = editor_with([(entry, shown)], if is_learned { [] } else { [listed] })
      if is_learned { editor.add_exception(:abbreviation(listed)) }

      text = play(edit editor, "so {lead}{keys}{ending} next ")
      expect text.starts_with("So ") and text[1..] == text[1..].lower_ascii()
    }
  }
}

// The entry has just one of the abbreviation's two letters.
expect typed_with([("l'p.", "x.")], "so l'p. e. next ", ["p. e."]) == "So l'p. e. next "
