// An entry that ends in a symbol is replaced as soon as it's complete, before the next key can say
// what it was part of.

import autocorrect { Edit, Exception, Span }
import ./typing { english_editor, in_english, play }

expect in_english("go w/o it, w/ me ", entries: [("w/", "with")]) == "Go w/o it, with me "
expect in_english("see w/o. then ", ["w/o."], entries: [("w/", "with")]) == "See w/o. then "
expect in_english("go w/o it ", entries: [("w/", "with"), ("w/o", "without")]) == "Go without it "
expect in_english("go w/o ⌫", entries: [("w/", "with"), ("w/o", "without")]) == "Go w/o "
expect in_english("see (c)2027 ", entries: [("w/", "with"), ("w/o", "without")]) == "See ©2027 "

test "an entry that's withdrawn by the next key hasn't been rejected" {
  var editor = english_editor(entries: [("w/", "with")])
  expect play(edit editor, "go w/o w/o w/o w/ ") == "Go w/o w/o w/o with "
  expect editor.exceptions().is_empty()
}

test "an entry's text never runs into the very next key, and otherwise it stays" {
  keys = each("w/", "ty!", "o'", "b4.", "(x)", "+", "a b&")
  (shown, ends_in_word) =
    each(("with", true), ("H2", true), ("e\u{301}", true), ("with!", false), ("©", false))

  (next, is_word) = each(("o", true), ("Ж", true), ("7", true), (" ", false), ("_", false))
  is_committed = each(true, false)

  // One rejection would be enough to learn from.
  var editor = english_editor(entries: [(keys, shown)], patience: 1, text: "So ")
  if is_committed { _ = editor.press_each(keys + next) } else { _ = play(edit editor, keys + next) }

  is_withdrawn = ends_in_word and is_word
  expect editor.text() == "So {if is_withdrawn { keys } else { shown }}{next}"
  expect editor.underlines().is_empty() == is_withdrawn and editor.exceptions().is_empty()
}

test "the key that withdraws an entry does all that it would have done without the entry" {
  (entry, keys) = each(("x.", "my-teh-x.org "), ("ty,", "ty,al "), ("--", "--all "))
  expect in_english("So {keys}", entries: [(entry, "thanks")]) == in_english("So {keys}")
}

test "a letter that's added later leaves the entry alone" {
  var editor = english_editor(entries: [("w/", "with")])
  _ = play(edit editor, "So w/ it")
  editor.move_caret(7)
  expect play(edit editor, "in") == "So within it"
  expect in_english("So w/ ⌫in ", entries: [("w/", "with")]) == "So within "
}

test "a letter doesn't withdraw a word's entry, even right after it was made" {
  var editor = english_editor()
  _ = play(edit editor, "So teh")
  _ = editor.finish_word()
  expect play(edit editor, "m") == "So them"
}

// The letter corrected nothing, so Backspace deletes it.
expect in_english("So w/o⌫", entries: [("w/", "with")]) == "So w/"

expect in_english("see etc. then ", entries: [("etc.", "et cetera.")]) == "See et cetera. then "

expect in_english("see etc.\n\nthen ", entries: [("etc.", "et cetera.")])
  == "See et cetera.\n\nThen "

// The entry is any run of the keys that ends in a symbol and has some of the abbreviation in it. It
// may start before that, and go on after it.
test "whatever an entry makes of an abbreviation, none of its periods leaves a capital" {
  abbreviation = each("oz.", "w/o.", "e.g.", "sq. ft.", "r&d.")
  shown = each("x.", "x", "x!", "(x.)", "x. ", "x. x", "·")
  (opener, closer, gap) = each((" ", "", " "), (" (", ")", " "), (" \"", "\"", "\n"))
  is_learned = each(true, false)

  keys = "So{opener}{abbreviation}{closer}{gap}"
  first = "So{opener}".size
  for end in first + 1..=keys.size {
    if keys[end - 1].is_letter() { continue }

    for start in 2..min(end, first + abbreviation.size) {
      // That would replace the spaces outside the abbreviation too, and may end a sentence there.
      if keys[start..end] == " " { continue }

      var editor = english_editor(if is_learned { [] } else { [abbreviation] }, entries: [
        (keys[start..end], shown),
      ])
      if is_learned { editor.add_exception(:abbreviation(abbreviation)) }

      text = play(edit editor, "{keys}next ")
      expect text.ends_with("next ") and text[1..] == text[1..].lower_ascii()
      expect play(edit editor, "\n{keys}\n\nnext ").ends_with("Next ")
    }
  }
}

expect in_english("see etc.✓ then ", entries: [("etc.", "et cetera.")]) == "See et cetera. then "
expect in_english("So dept ✓⌫. then ", entries: [("dept", "department")]) == "So department. then "
expect in_english("So w/✓'etc.' so ", entries: [("w/", "with")]) == "So with’etc.’ so "

test "an abbreviation that's been replaced leaves no capital, whenever it's accepted" {
  entry = each("sq.", "ft.", "sq. ft.", "ft.)", "(sq.")
  shown = each("x.", "x!", "x")
  keys = "So (sq. ft.) next "
  at = each(0..keys.size)
  text = in_english("{keys[..at]}✓{keys[at..]}", ["sq. ft."], entries: [(entry, shown)])
  expect text.ends_with(" next ") and text[1..] == text[1..].lower_ascii()
}

test "an accepted abbreviation follows edits around it, until it's edited itself" {
  var editor = english_editor(entries: [("etc.", "et cetera.")])
  _ = play(edit editor, "So teh etc. adn etc. i etc. end")

  // Those that are accepted later lie on both sides of the first.
  editor.accept(editor.underlines()[3].id)
  _ = play(edit editor, "✓")
  editor.note_edit(Edit { span: Span(0, 2), text: "Well," })
  editor.note_edit(Edit { span: Span(42, 43), text: "c" })
  for caret in [49, 36, 21] {
    editor.move_caret(caret)
    _ = play(edit editor, "so ")
  }

  expect editor.text() == "Well, the et cetera. so and et cetera. so I et cctera. So end"
}

test "an entry's period still ends a sentence if its keys were no abbreviation" {
  (entry, keys) = each(
    ("fin.", "fin."),
    ("st.", "1 x-first."),
    ("s.", "1 x-it's."),
    ("etc!", "etc!"),
    ("etc.", "etc. x."),
  )
  expect in_english("So {keys} next ", ["s."], entries: [(entry, "end.")]).ends_with(". Next ")
}

// The entry's text makes the abbreviation look like the end of a longer word.
expect in_english("So w/ ⌫w/o. so ", ["w/o."], entries: [("w/", "with")]) == "So withw/o. so "
expect in_english("So w/'etc.' so ", entries: [("w/", "with")]) == "So with’etc.’ so "

test "an abbreviation that was replaced still counts when a word is typed after it later" {
  var editor = english_editor(entries: [("etc.", "et cetera.")])
  _ = play(edit editor, "So etc. end")
  editor.move_caret(14)
  expect play(edit editor, "teh ") == "So et cetera. the end"
}

expect in_english("thx! ok, thx! ", entries: [("thx!", "thanks!")]) == "Thanks! Ok, thanks! "
expect in_english("thx!⌫", entries: [("thx!", "thanks!")]) == "thx!"

test "an entry that starts with a letter gets the same capital, however it ends" {
  name = each("ty", "TY", "é", "no ty")
  symbol = each("!", ".", "/", "'", "🙂")
  shown = each("thanks!", "npm it", "iPhone.", "x.org!", "'tis so!")
  lead = each("", "So ", "So. ", "So Dr. ", "So\n", "(")
  exception = each<Exception?>(none, :word("npm"))

  entry = name.lower_ascii()
  var editor = english_editor(entries: [(entry + symbol, shown)])
  var plain = english_editor(entries: [(entry, shown)])
  if exception is some(word) {
    editor.add_exception(word)
    plain.add_exception(word)
  }

  _ = play(edit plain, lead + name)
  _ = plain.finish_word()
  expect play(edit editor, lead + name + symbol) == plain.text()
  expect play(edit editor, "⌫") == lead + name + symbol
}

test "an entry that starts with a symbol gets no capital from its own last key" {
  expect in_english(":) ", entries: [(":)", "smile!")]) == "smile! "
}

test "an entry that's rejected at the start of a sentence stops being made" {
  var editor = english_editor(entries: [("thx!", "thanks!")])
  expect play(edit editor, "thx!⌫ thx!⌫ thx!⌫ thx! ") == "thx! thx! thx! thx! "
  expect editor.exceptions() == [Exception.word("thx!")]
}

test "an entry keeps the capital of a sentence that an abbreviation starts, but no other" {
  (entry, shown) = each(("sq. ft.", "X. then "), ("ft.", "Sq. x. then "), ("sq.", "sq. ft. then "))
  expect in_english("sq. ft. then ", ["sq. ft."], entries: [(entry, "x.")]) == shown
}

expect in_english("x sq. ft.'s size ", ["sq. ft."], entries: [("ft.", "feet")])
  == "X sq. feet’s size "

const gaps: List<Str> = [" ", "\u{a0}", "\u{202f}"]

// The entry is any run of the abbreviation's keys from the start of a part to a period, or none.
test "no abbreviation leaves a capital, however it's spaced, led into, replaced and carried on" {
  set_time_limit(120s)
  parts = each<List<Str>>(["sq.", "ft."], ["et", "al."], ["p.", "e.", "x."], ["a.", "per", "yd."])
  keys = parts.join(each(gaps))
  listed = parts.join(each(gaps))
  lead = each("", "(", "l'", "l’")
  is_learned = each(true, false)

  var entries: List<(Text, Text)> = [("zz", "z")]
  for start in 0..keys.size {
    if not keys[start].is_letter() or keys.get(start - 1) is some('a'..='z') { continue }

    for end in start + 1..=keys.size {
      if keys[end - 1] != '.' { continue }

      for shown in ["feet", "x.", "two feet"] { entries.push((keys[start..end], shown)) }
    }
  }

  for (entry, shown) in entries {
    for ending in ["", "'s", "’s", "'", "'s'", "'s,", "-ish", ")", " ⌫s"] {
      var editor = english_editor(if is_learned { [] } else { [listed] }, entries: [(entry, shown)])
      if is_learned { editor.add_exception(:abbreviation(listed)) }

      text = play(edit editor, "so {lead}{keys}{ending} next ")
      expect text.starts_with("So ") and text[1..] == text[1..].lower_ascii()
    }
  }
}

// The entry has just one of the abbreviation's two letters.
expect in_english("so l'p. e. next ", ["p. e."], entries: [("l'p.", "x.")]) == "So l'p. e. next "
