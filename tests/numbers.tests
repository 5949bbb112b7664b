// No entry replaces part of a number or a citation.

import autocorrect { Edit, Span }
import ./typing { english_editor, has_counts, in_english, play }

test "a fraction stays where a comma joins it to a digit, and that's no rejection" {
  var editor = english_editor()
  expect play(edit editor, "a 1/2,000 chance, not 1/2, or 1,3/4 ")
    == "A 1/2,000 chance, not ½, or 1,3/4 "

  expect has_counts(editor, [])
}

expect in_english("a 501(c)(3) under 12(c) by Acme(tm) (c) 2027 ")
  == "A 501(c)(3) under 12(c) by Acme™ © 2027 "

// These are the limits.
expect in_english("So 365(tm) f(c) ") == "So 365(tm) f© "

// With a patience of 1, one rejection would be enough to learn from.
test "an entry is replaced just if no comma joins one of its own digits to another" {
  (entry, starts_with_digit, ends_with_digit) = each(
    ("1/2", true, true),
    ("2nite", true, false),
    ("b4", false, true),
    ("٣x٣", true, true),
    ("omw", false, false),
  )

  (before, joins_before) =
    each(("", false), ("1,", true), ("٣,", true), ("1, ", false), ("),", false), ("1,,", false))
  (after, joins_after) =
    each(("", false), (",000", true), (",٣", true), (", 0", false), (",)", false), (",,0", false))

  var editor = english_editor(entries: [(entry, "§")], patience: 1, text: "So ")
  is_joined = (starts_with_digit and joins_before) or (ends_with_digit and joins_after)
  expect play(edit editor, "{before}{entry}{after} ")
    == "So {before}{if is_joined { entry } else { "§" }}{after} "

  expect editor.underlines().is_empty() == is_joined and editor.exceptions().is_empty()
}

test "a number that has an entry in it ends up as it was typed, whichever key comes last" {
  (number, entry) =
    each(("1/2,5", "1/2"), ("5,1/2", "1/2"), ("7,5", "7,"), ("7,5", ",5"), ("7,5", "7"))
  last = each(0..number.size)
  var editor = english_editor(entries: [(entry, "§")], patience: 1, text: "So ")
  _ = play(edit editor, "{number[..last]} {number[last + 1..]} ")

  // The first space holds that key's place.
  place = editor.text().bytes[3..].find(' ') else panic("two spaces were typed")
  editor.select(3 + place, 4 + place)
  _ = play(edit editor, number[last..last + 1])
  _ = editor.finish_word()
  expect editor.text() == "So {number} " and editor.exceptions().is_empty()
}

test "an entry is replaced after a digit unless it starts with an opening bracket" {
  (entry, is_bracketed) = each(
    ("(c)", true),
    ("[x]", true),
    ("\{a", true),
    ("（c）", true),
    ("->", false),
    (":)", false),
    ("„x", false),
    ("«x»", false),
  )

  (before, is_digit) = each(("501", true), ("٣", true), ("5 ", false), ("5f", false), ("5)", false))
  var editor = english_editor(entries: [(entry, "§")], patience: 1, text: "So ")
  expect play(edit editor, "{before}{entry} ")
    == "So {before}{if is_bracketed and is_digit { entry } else { "§" }} "
}

test "a fraction stays replaced if a paste completes its number, or if it was accepted" {
  var editor = english_editor()
  _ = play(edit editor, "x 1/2,")
  _ = editor.paste("000")
  expect play(edit editor, " ") == "X ½,000 "
  expect editor.underlines().map(underline => underline.shown) == ["X", "½"]

  editor = english_editor()
  expect play(edit editor, "x 1/2,✓000 ") == "X ½,000 " and editor.underlines().is_empty()
}

test "the digit beside an entry is judged as it's shown" {
  var editor = english_editor()
  expect play(edit editor, "x 1/2(c) or 1/2,3/4 ") == "X ½© or 1/2,3/4 " and has_counts(editor, [])
}

test "a digit that withdraws both a number's entry and the next one gives back the keys of each" {
  entry = each("1/2", "2nite")
  var editor = english_editor(entries: [("2nite", "tonight"), ("&", "n")], text: "So ")
  _ = play(edit editor, entry)
  _ = editor.finish_word()
  editor.note_edit(Edit { span: Span(3, 3), text: "1," })
  expect play(edit editor, "&5") == "So 1,{entry}&5" and editor.underlines().is_empty()
  expect play(edit editor, "⌫") == "So 1,{entry}&"
  expect editor.load_memory(editor.memory()) succeeds
}
