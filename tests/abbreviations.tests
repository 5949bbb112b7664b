// Rule 4: no period of an abbreviation leaves a capital, whatever the tables do to it.

import autocorrect { Edit, Editor, EmptyEntry, Exception, Protection, Rules, Span }
import ../english
import ./typing { english_editor, in_english, play, sample_rules, typed }

test "a period after a listed abbreviation doesn't cause a capital" {
  lead = each("See Dr.", "See DR.", "See (e.g.", "See (etc.)", "See Li et al.", "See x-st.")
  gap = each(" ", "  ", "\n", "\r\n", " (")
  expect typed("{lead}{gap}who ").ends_with("who ")
  expect typed("{lead}{gap}teh ").ends_with("the ")
}

expect typed("At last. on the 1st. then etc.\n\nnew etc! go ")
  == "At last. On the 1st. Then etc.\n\nNew etc! Go "

test "a blank line starts a sentence after a learned abbreviation" {
  var editor = Editor(sample_rules())
  editor.add_exception(:abbreviation("oz."))
  expect play(edit editor, "Ten oz.\n\nthen ") == "Ten oz.\n\nThen "
}

test "an empty abbreviation is refused" {
  var rules = Rules()
  expect rules.add_abbreviations(["Dr", each("", ".")]) fails EmptyEntry { index: 1 }
  expect rules.abbreviations.is_empty()
}

expect in_english("open 9a.m. to 5p.m. daily ") == "Open 9a.m. to 5p.m. daily "

expect in_english("add 10oz. of milk on the 21st. then stir ", ["oz."])
  == "Add 10oz. of milk on the 21st. Then stir "

test "an abbreviation counts wherever it isn't the end of a word, a number or an ordinal" {
  lead = each("", "(", "x-", "9", "10:30", "2.5", "B2", "٣", "fir", "é", "l'", "qu’", "9'")
  abbreviation = each(
    "oz.",
    "a.m.",
    "et al.",
    "µg.",
    "sts.",
    "st.",
    "ND.",
    "rd.",
    "th.",
    "1.",
    "s.",
    "é.",
    "x4.",
  )
  is_learned = each(true, false)

  var editor = english_editor(if is_learned { [] } else { [abbreviation] })
  if is_learned { editor.add_exception(:abbreviation(abbreviation)) }

  counts = match lead {
    "" | "(" | "x-" => true
    "fir" | "é" => false
    "l'" | "qu’" | "9'" => abbreviation is not "1." | "s." | "é." | "x4."
    else => abbreviation is not "st." | "ND." | "rd." | "th." | "1."
  }

  shown = play(edit editor, "So {lead}{abbreviation} next ")
  expect shown.ends_with(if counts { " next " } else { " Next " })
}

expect in_english("lay ten sq. ft. of tile in the sq. then stop ", ["sq. ft."])
  == "Lay ten sq. ft. of tile in the sq. Then stop "

test "the capitals inside an abbreviation go, and so do their underlines" {
  var editor = english_editor(["U. S. A."])
  expect play(edit editor, "made in the u. s. a. last year ") == "Made in the u. s. a. last year "
  expect editor.underlines().map(underline => underline.shown) == ["Made"]
}

// The starter tables change the case of "i", and the letters of "teh" and "alot".
table Part | keys: Str {
  sq       | "sq"
  ft       | "Ft"
  e        | "é"
  i        | "i"
  teh      | "teh"
  alot     | "Alot"
}

table Joint | keys: Str {
  spaced    | ". "
  tight     | "."
  space     | " "
  hyphen    | ".-"
  comma     | ".,"
}

test "an abbreviation of several parts ends up as it was typed" (
  first: Part,
  second: (Joint, Part),
  others: List<(Joint, Part)>,
) {
  abbreviation =
    first.keys + ([second] + others).map(((joint, part)) => joint.keys + part.keys).join("") + "."

  // One rejection would be enough to learn from.
  var rules = english.rules()
  rules.patience = 1
  rules.add_abbreviations([abbreviation])
  for lead in ["So ", "So 10", "So ("] {
    var editor = Editor(rules)
    keys = "{lead}{abbreviation} next {abbreviation} next "
    expect play(edit editor, keys) == keys
    expect editor.underlines().is_empty() and editor.exceptions().is_empty()
  }
}

test "the parts of an abbreviation that's left unfinished still end sentences" {
  (keys, shown) = each(("u. ", "u. "), ("u. s. ", "u. S. "), ("u. s. a! ", "u. S. A! "))
  expect in_english("So {keys}then ", ["U. S. A."]) == "So {shown}Then "
}

fn spaced(keys: Str) -> Text { in_english(keys, ["sq. ft.", "u. s. a.", "s. a.", "i. e."]) }

expect spaced("sq. ft. is it. i. e. so ") == "Sq. ft. is it. I. e. so "
expect spaced("So esq. ft. so ") == "So esq. Ft. So "
expect spaced("So sq. ft x⌫⌫. so ") == "So sq. ft. so "
expect spaced("So u. s ⌫⌫. a. so ") == "So u. s. a. so "

// Nothing was corrected by the last period, so Backspace deletes it.
expect spaced("So u. s. a.⌫") == "So u. s. a"

test "a learned abbreviation has no capital inside either" {
  var editor = english_editor()
  editor.add_exception(:abbreviation("U. S. A."))
  expect play(edit editor, "So u. s. a. so ") == "So u. s. a. so "
}

test "the key after a learned abbreviation's inner period withdraws the correction before it" {
  var editor = english_editor()
  editor.add_exception(:abbreviation("i.D."))
  expect play(edit editor, "So i.D") == "So i.D" and in_english("So i.D") == "So I.D"
}

test "pasted and protected parts stay as they are, and the others are mended" {
  var editor = english_editor(["a. b. c. d. e."])
  _ = play(edit editor, "So a. b. ")
  _ = editor.paste("C.")
  _ = play(edit editor, " d. ")
  editor.protect([Protection { span: Span(12, 13) }])
  expect play(edit editor, "e. so ") == "So a. b. C. D. e. so "
}

test "a part that's typed again inside a whole abbreviation gets no capital" {
  var editor = english_editor(["u. s. a."])
  _ = play(edit editor, "So u. s. a. so ")
  (keys, end) = each(("s.", 8), ("s", 7))
  editor.select(6, end)
  _ = play(edit editor, keys)
  _ = editor.finish_word()
  expect editor.text() == "So u. s. a. so "
}

test "nor does one that ends with something other than a period" {
  (keys, shown) = each(("in", "in"), ("teh", "teh"), ("i", "i"), ("adn", "and"))
  joint = each(" ", "-", ",", "·")
  var editor = english_editor(["sq. {shown}{joint}Oz."])
  _ = play(edit editor, "So sq. {shown}{joint}Oz. so ")
  editor.select(7, 7 + shown.size + joint.size)
  expect play(edit editor, keys + joint) == "So sq. {shown}{joint}Oz. so "
}

test "a table can mend a part or change its case, but can't spoil it" {
  var rules = english.rules()
  rules.add_replacements([("cti", "cit"), ("dr", "Dr"), ("per sq", "per square"), ("med.", "Med.")])
  rules.add_abbreviations([
    "op. cit.", "loc. cit. p.", "Prof. Dr.", "Dr. h. c.", "c. h. med.", "sq. ft.",
  ])
  (keys, shown) = each(
    ("op. cti. so ", "op. cit. so "),
    ("op. cti.⌫", "op. cti."),
    ("loc. cti. p. so ", "loc. cit. p. so "),
    ("loc. cti. p.⌫", "loc. cti. p."),
    ("prof. dr. so ", "prof. Dr. so "),
    ("dr. h. c. so ", "Dr. h. c. so "),
    ("c. h. med. so ", "c. h. Med. so "),
    ("per sq. ft. so ", "per sq. ft. so "),
  )

  var editor = Editor(rules)
  expect play(edit editor, "So {keys}") == "So {shown}"
}

test "a part loses its capital even if its entry has had an exception since" {
  var rules = english.rules()
  rules.add_replacements([("cti", "cit"), ("dr", "Dr")])
  rules.add_abbreviations(["loc. cit. p.", "prof. dr. p."])
  (lead, part, shown) = each(("loc.", "cti", "cti"), ("prof.", "dr", "Dr"))
  var editor = Editor(rules)
  _ = play(edit editor, "So {lead} {part}. ")
  editor.add_exception(:word(part))
  expect play(edit editor, "p.") == "So {lead} {shown}. p."
}

expect in_english("voir l'art. suivant ", ["art.", "s."]) == "Voir l’art. suivant "
expect in_english("so it's. then ", ["art.", "s."]) == "So it’s. Then "
expect in_english("see Lee et\u{a0}al. for it ") == "See Lee et\u{a0}al. for it "
expect in_english("x sq.\u{a0}ft. of ", ["sq. ft."]) == "X sq.\u{a0}ft. of "

const gaps: List<Str> = [" ", "\u{a0}", "\u{202f}"]

test "any gap between parts matches any other, wherever an abbreviation is looked for" {
  (listed, gap) = (each(gaps), each(gaps))
  var rules = english.rules()
  rules.double_space_period = true
  rules.add_abbreviations(["sq.{listed}in{listed}oz.", "a{listed}b.c."])
  rules.add_replacements([("a{gap}b", "x")])

  var editor = Editor(rules)
  expect play(edit editor, "So sq.{gap}in{gap}oz  so ") == "So sq.{gap}in{gap}oz. so "
  editor.select(6 + gap.size, 8 + 2 * gap.size)
  expect play(edit editor, "in{gap}") == "So sq.{gap}in{gap}oz. so "

  editor = Editor(rules)
  expect play(edit editor, "So a{gap}b.C") == "So a{gap}b.C"
}

test "other spaces match no gap, and an entry's spaces still match only themselves" {
  space = each("\t", "\u{2009}", "\u{a0}\u{a0}")
  expect in_english("So et{space}al. for ") == "So et{space}al. For "
  expect typed("So could\u{a0}of ") == "So could\u{a0}of "
}

test "a memory that has an abbreviation with a no-break space loads as it was saved" {
  var editor = english_editor()
  editor.load_memory("\{\"exceptions\":[\{\"abbreviation\":\"op.\u{a0}cit.\"}],\"rejections\":[]}")
  expect editor.exceptions() == [Exception.abbreviation("op.\u{a0}cit.")]
  expect play(edit editor, "So op. cit. so ") == "So op. cit. so "
}

test "an exception is only removed with the spaces that it was given" {
  exception = Exception.abbreviation("op.\u{a0}cit.")
  var editor = english_editor()
  editor.add_exception(exception)
  editor.remove_exception(:abbreviation("op. cit."))
  expect editor.exceptions() == [exception]
  expect play(edit editor, "x op. cit. so ") == "X op. cit. so "
  editor.remove_exception(exception)
  expect editor.exceptions().is_empty()
}

test "a table doesn't rewrite an abbreviation into something that ends a sentence" {
  var rules = Rules()
  rules.add_replacements([("u", "you"), ("s", "is"), ("dept", "department"), ("dr", "Dr")])
  rules.add_abbreviations(["U.S.", "U.S.A.", "dept.", "Dr."])
  var editor = Editor(rules)
  expect play(edit editor, "dept. of U.S. and U.S.A. and dr. who, dept u. so ")
    == "Dept. of U.S. and U.S.A. and Dr. who, department you. So "
}

type Word = i | teh | u | cafe

test "no abbreviation causes a capital, whatever the tables make of its parts" (
  first: Word,
  rest: List<(Word, Bool)>,
) {
  var abbreviation = "{first.name}."
  for (part, is_upper) in rest {
    abbreviation.add("{if is_upper { part.name.upper_ascii() } else { part.name }}.")
  }

  var rules = sample_rules()
  rules.add_replacements([("u", "you")])
  rules.add_abbreviations([abbreviation])
  var editor = Editor(rules)
  expect play(edit editor, "So {abbreviation} next ").ends_with(" next ")
}

expect in_english("see etc. then ", entries: [("etc.", "et cetera.")]) == "See et cetera. then "

expect in_english("see etc.\n\nthen ", entries: [("etc.", "et cetera.")])
  == "See et cetera.\n\nThen "

// The entry is any run of the keys that ends in a symbol and has some of the abbreviation in it. It
// may start before that, and go on after it.
test "whatever an entry makes of an abbreviation, none of its periods leaves a capital" {
  abbreviation = each("oz.", "w/o.", "e.g.", "sq. ft.", "r&d.")
  shown = each("x.", "x", "x!", "(x.)", "x. ", "x. x", "·")
  (opener, closer, gap) = each((" ", "", " "), (" (", ")", " "), (" \"", "\"", "\n"))
  is_learned = each(true, false)

  keys = "So{opener}{abbreviation}{closer}{gap}"
  first = "So{opener}".size
  for end in first + 1..=keys.size {
    if keys[end - 1].is_letter() { continue }

    for start in 2..min(end, first + abbreviation.size) {
      // That would replace the spaces outside the abbreviation too, and may end a sentence there.
      if keys[start..end] == " " { continue }

      var editor = english_editor(if is_learned { [] } else { [abbreviation] }, entries: [
        (keys[start..end], shown),
      ])
      if is_learned { editor.add_exception(:abbreviation(abbreviation)) }

      text = play(edit editor, "{keys}next ")
      expect text.ends_with("next ") and text[1..] == text[1..].lower_ascii()
      expect play(edit editor, "\n{keys}\n\nnext ").ends_with("Next ")
    }
  }
}

expect in_english("see etc.✓ then ", entries: [("etc.", "et cetera.")]) == "See et cetera. then "
expect in_english("So dept ✓⌫. then ", entries: [("dept", "department")]) == "So department. then "
expect in_english("So w/✓'etc.' so ", entries: [("w/", "with")]) == "So with’etc.’ so "

test "an abbreviation that's been replaced leaves no capital, whenever it's accepted" {
  entry = each("sq.", "ft.", "sq. ft.", "ft.)", "(sq.")
  shown = each("x.", "x!", "x")
  keys = "So (sq. ft.) next "
  at = each(0..keys.size)
  text = in_english("{keys[..at]}✓{keys[at..]}", ["sq. ft."], entries: [(entry, shown)])
  expect text.ends_with(" next ") and text[1..] == text[1..].lower_ascii()
}

test "an accepted abbreviation follows edits around it, until it's edited itself" {
  var editor = english_editor(entries: [("etc.", "et cetera.")])
  _ = play(edit editor, "So teh etc. adn etc. i etc. end")

  // Those that are accepted later lie on both sides of the first.
  editor.accept(editor.underlines()[3].id)
  _ = play(edit editor, "✓")
  editor.note_edit(Edit { span: Span(0, 2), text: "Well," })
  editor.note_edit(Edit { span: Span(42, 43), text: "c" })
  for caret in [49, 36, 21] {
    editor.move_caret(caret)
    _ = play(edit editor, "so ")
  }

  expect editor.text() == "Well, the et cetera. so and et cetera. so I et cctera. So end"
}

test "an entry's period still ends a sentence if its keys were no abbreviation" {
  (entry, keys) = each(
    ("fin.", "fin."),
    ("st.", "1 x-first."),
    ("s.", "1 x-it's."),
    ("etc!", "etc!"),
    ("etc.", "etc. x."),
  )
  expect in_english("So {keys} next ", ["s."], entries: [(entry, "end.")]).ends_with(". Next ")
}

// The entry's text makes the abbreviation look like the end of a longer word.
expect in_english("So w/ ⌫w/o. so ", ["w/o."], entries: [("w/", "with")]) == "So withw/o. so "
expect in_english("So w/'etc.' so ", entries: [("w/", "with")]) == "So with’etc.’ so "

test "an abbreviation that was replaced still counts when a word is typed after it later" {
  var editor = english_editor(entries: [("etc.", "et cetera.")])
  _ = play(edit editor, "So etc. end")
  editor.move_caret(14)
  expect play(edit editor, "teh ") == "So et cetera. the end"
}

test "an entry keeps the capital of a sentence that an abbreviation starts, but no other" {
  (entry, shown) = each(("sq. ft.", "X. then "), ("ft.", "Sq. x. then "), ("sq.", "sq. ft. then "))
  expect in_english("sq. ft. then ", ["sq. ft."], entries: [(entry, "x.")]) == shown
}

expect in_english("x sq. ft.'s size ", ["sq. ft."], entries: [("ft.", "feet")])
  == "X sq. feet’s size "

// The entry is any run of the abbreviation's keys from the start of a part to a period, or none.
test "no abbreviation leaves a capital, however it's spaced, led into, replaced and carried on" {
  set_time_limit(120s)
  parts = each<List<Str>>(["sq.", "ft."], ["et", "al."], ["p.", "e.", "x."], ["a.", "per", "yd."])
  keys = parts.join(each(gaps))
  listed = parts.join(each(gaps))
  lead = each("", "(", "l'", "l’")
  is_learned = each(true, false)

  var entries: List<(Text, Text)> = [("zz", "z")]
  for start in 0..keys.size {
    if not keys[start].is_letter() or keys.get(start - 1) is some('a'..='z') { continue }

    for end in start + 1..=keys.size {
      if keys[end - 1] != '.' { continue }

      for shown in ["feet", "x.", "two feet"] { entries.push((keys[start..end], shown)) }
    }
  }

  for (entry, shown) in entries {
    for ending in ["", "'s", "’s", "'", "'s'", "'s,", "-ish", ")", " ⌫s"] {
      var editor = english_editor(if is_learned { [] } else { [listed] }, entries: [(entry, shown)])
      if is_learned { editor.add_exception(:abbreviation(listed)) }

      text = play(edit editor, "so {lead}{keys}{ending} next ")
      expect text.starts_with("So ") and text[1..] == text[1..].lower_ascii()
    }
  }
}

// The entry has just one of the abbreviation's two letters.
expect in_english("so l'p. e. next ", ["p. e."], entries: [("l'p.", "x.")]) == "So l'p. e. next "
