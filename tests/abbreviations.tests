import autocorrect { Editor, Exception, Protection, Span }
import ../english
import ./typing { Picks, english_editor, has_counts, in_english, picked, play, typed }

expect in_english("open 9a.m. to 5p.m. daily ") == "Open 9a.m. to 5p.m. daily "

expect in_english("add 10oz. of milk on the 21st. then stir ", ["oz."])
  == "Add 10oz. of milk on the 21st. Then stir "

test "an abbreviation counts wherever it isn't the end of a word, a number or an ordinal" {
  lead = each("", "(", "x-", "9", "10:30", "2.5", "B2", "٣", "fir", "é", "l'", "qu’", "9'")
  abbreviation = each(
    "oz.",
    "a.m.",
    "et al.",
    "µg.",
    "sts.",
    "st.",
    "ND.",
    "rd.",
    "th.",
    "1.",
    "s.",
    "é.",
    "x4.",
  )
  is_learned = each(true, false)

  var editor = english_editor(if is_learned { [] } else { [abbreviation] })
  if is_learned { editor.add_exception(:abbreviation(abbreviation)) }

  counts = match lead {
    "" | "(" | "x-" => true
    "fir" | "é" => false
    "l'" | "qu’" | "9'" => abbreviation is not "1." | "s." | "é." | "x4."
    else => abbreviation is not "st." | "ND." | "rd." | "th." | "1."
  }

  shown = play(edit editor, "So {lead}{abbreviation} next ")
  expect shown.ends_with(if counts { " next " } else { " Next " })
}

expect in_english("lay ten sq. ft. of tile in the sq. then stop ", ["sq. ft."])
  == "Lay ten sq. ft. of tile in the sq. Then stop "

test "the capitals inside an abbreviation go, and so do their underlines" {
  var editor = english_editor(["U. S. A."])
  expect play(edit editor, "made in the u. s. a. last year ") == "Made in the u. s. a. last year "
  expect editor.underlines().map(underline => underline.shown) == ["Made"]
}

// The starter tables change the case of "i", and the letters of "teh" and "alot".
table Part | keys: Str {
  sq       | "sq"
  ft       | "Ft"
  e        | "é"
  i        | "i"
  teh      | "teh"
  alot     | "Alot"
}

table Joint | keys: Str {
  spaced    | ". "
  tight     | "."
  space     | " "
  hyphen    | ".-"
  comma     | ".,"
}

test "an abbreviation of several parts ends up as it was typed" (
  first: Part,
  second: (Joint, Part),
  others: List<(Joint, Part)>,
) {
  abbreviation =
    first.keys + ([second] + others).map(((joint, part)) => joint.keys + part.keys).join("") + "."

  // One rejection would be enough to learn from.
  var rules = english.rules()
  rules.patience = 1
  rules.add_abbreviations([abbreviation])
  for lead in ["So ", "So 10", "So ("] {
    var editor = Editor(rules)
    keys = "{lead}{abbreviation} next {abbreviation} next "
    expect play(edit editor, keys) == keys
    expect editor.underlines().is_empty() and editor.exceptions().is_empty()
  }
}

test "the parts of an abbreviation that's left unfinished still end sentences" {
  (keys, shown) = each(("u. ", "u. "), ("u. s. ", "u. S. "), ("u. s. a! ", "u. S. A! "))
  expect in_english("So {keys}then ", ["U. S. A."]) == "So {shown}Then "
}

fn spaced(keys: Str) -> Text { in_english(keys, ["sq. ft.", "u. s. a.", "s. a.", "i. e."]) }

expect spaced("sq. ft. is it. i. e. so ") == "Sq. ft. is it. I. e. so "
expect spaced("So esq. ft. so ") == "So esq. Ft. So "
expect spaced("So sq. ft x⌫⌫. so ") == "So sq. ft. so "
expect spaced("So u. s ⌫⌫. a. so ") == "So u. s. a. so "

// Nothing was corrected by the last period, so Backspace deletes it.
expect spaced("So u. s. a.⌫") == "So u. s. a"

test "a learned abbreviation has no capital inside either" {
  var editor = english_editor()
  editor.add_exception(:abbreviation("U. S. A."))
  expect play(edit editor, "So u. s. a. so ") == "So u. s. a. so "
}

test "the key after a learned abbreviation's inner period withdraws the correction before it" {
  var editor = english_editor()
  editor.add_exception(:abbreviation("i.D."))
  expect play(edit editor, "So i.D") == "So i.D" and in_english("So i.D") == "So I.D"
}

test "pasted and protected parts stay as they are, and the others are mended" {
  var editor = english_editor(["a. b. c. d. e."])
  _ = play(edit editor, "So a. b. ")
  _ = editor.paste("C.")
  _ = play(edit editor, " d. ")
  editor.protect([Protection { span: Span(12, 13) }])
  expect play(edit editor, "e. so ") == "So a. b. C. D. e. so "
}

test "a part that's typed again inside a whole abbreviation gets no capital" {
  var editor = english_editor(["u. s. a."])
  _ = play(edit editor, "So u. s. a. so ")
  (keys, end) = each(("s.", 8), ("s", 7))
  editor.select(6, end)
  _ = play(edit editor, keys)
  _ = editor.finish_word()
  expect editor.text() == "So u. s. a. so "
}

test "nor does one that ends with something other than a period" {
  (keys, shown) = each(("in", "in"), ("teh", "teh"), ("i", "i"), ("adn", "and"))
  joint = each(" ", "-", ",", "·")
  var editor = english_editor(["sq. {shown}{joint}Oz."])
  _ = play(edit editor, "So sq. {shown}{joint}Oz. so ")
  editor.select(7, 7 + shown.size + joint.size)
  expect play(edit editor, keys + joint) == "So sq. {shown}{joint}Oz. so "
}

test "a table can mend a part or change its case, but can't spoil it" {
  var rules = english.rules()
  rules.add_replacements([("cti", "cit"), ("dr", "Dr"), ("per sq", "per square"), ("med.", "Med.")])
  rules.add_abbreviations([
    "op. cit.", "loc. cit. p.", "Prof. Dr.", "Dr. h. c.", "c. h. med.", "sq. ft.",
  ])
  (keys, shown) = each(
    ("op. cti. so ", "op. cit. so "),
    ("op. cti.⌫", "op. cti."),
    ("loc. cti. p. so ", "loc. cit. p. so "),
    ("loc. cti. p.⌫", "loc. cti. p."),
    ("prof. dr. so ", "prof. Dr. so "),
    ("dr. h. c. so ", "Dr. h. c. so "),
    ("c. h. med. so ", "c. h. Med. so "),
    ("per sq. ft. so ", "per sq. ft. so "),
  )

  var editor = Editor(rules)
  expect play(edit editor, "So {keys}") == "So {shown}"
}

test "a part loses its capital even if its entry has had an exception since" {
  var rules = english.rules()
  rules.add_replacements([("cti", "cit"), ("dr", "Dr")])
  rules.add_abbreviations(["loc. cit. p.", "prof. dr. p."])
  (lead, part, shown) = each(("loc.", "cti", "cti"), ("prof.", "dr", "Dr"))
  var editor = Editor(rules)
  _ = play(edit editor, "So {lead} {part}. ")
  editor.add_exception(:word(part))
  expect play(edit editor, "p.") == "So {lead} {shown}. p."
}

const pieces: List<Str> = [
  "t.", "can't.", "oz.", "so ", "so ", "teh ", "9", ".", " ", "\n", "\n\n", "'", "\"", ")", "-",
]

// Whatever is blamed for a capital should be what would have prevented it, and nothing more.
test "learning a suspected abbreviation does just what listing it would" (picks: Picks<12>) {
  keys = picked(pieces, picks) + " so "
  var editor = english_editor()
  _ = play(edit editor, keys)
  for underline in editor.underlines() {
    [:abbreviation(suspect), ..] = underline.suspects else continue

    var taught = english_editor()
    taught.add_exception(:abbreviation(suspect))
    expect play(edit taught, keys) == in_english(keys, [suspect])
  }
}

expect in_english("Ο ΚΟΣ. παπάς ", ["κος."]) == "Ο ΚΟΣ. παπάς "
expect in_english("Ο κος. παπάς ", ["ΚΟΣ."]) == "Ο κος. παπάς "

expect in_english("voir l'art. suivant ", ["art.", "s."]) == "Voir l’art. suivant "
expect in_english("so it's. then ", ["art.", "s."]) == "So it’s. Then "
expect in_english("see Lee et\u{a0}al. for it ") == "See Lee et\u{a0}al. for it "
expect in_english("x sq.\u{a0}ft. of ", ["sq. ft."]) == "X sq.\u{a0}ft. of "

test "a capital that's rejected after an elided word still counts towards the whole word" {
  var editor = english_editor()
  _ = play(edit editor, "voir l'art. suivant ⌫")
  expect has_counts(editor, [(:abbreviation("l'art."), 1), (:word("suivant"), 1)])
}

test "any gap between parts matches any other, wherever an abbreviation is looked for" {
  gaps: List<Str> = [" ", "\u{a0}", "\u{202f}"]
  (listed, gap) = (each(gaps), each(gaps))
  var rules = english.rules()
  rules.double_space_period = true
  rules.add_abbreviations(["sq.{listed}in{listed}oz.", "a{listed}b.c."])
  rules.add_replacements([("a{gap}b", "x")])

  var editor = Editor(rules)
  expect play(edit editor, "So sq.{gap}in{gap}oz  so ") == "So sq.{gap}in{gap}oz. so "
  editor.select(6 + gap.size, 8 + 2 * gap.size)
  expect play(edit editor, "in{gap}") == "So sq.{gap}in{gap}oz. so "

  editor = Editor(rules)
  expect play(edit editor, "So a{gap}b.C") == "So a{gap}b.C"
}

test "other spaces match no gap, and an entry's spaces still match only themselves" {
  space = each("\t", "\u{2009}", "\u{a0}\u{a0}")
  expect in_english("So et{space}al. for ") == "So et{space}al. For "
  expect typed("So could\u{a0}of ") == "So could\u{a0}of "
}

test "a memory that has an abbreviation with a no-break space loads as it was saved" {
  var editor = english_editor()
  editor.load_memory("\{\"exceptions\":[\{\"abbreviation\":\"op.\u{a0}cit.\"}],\"rejections\":[]}")
  expect editor.exceptions() == [Exception.abbreviation("op.\u{a0}cit.")]
  expect play(edit editor, "So op. cit. so ") == "So op. cit. so "
}

test "an exception is only removed with the spaces that it was given" {
  exception = Exception.abbreviation("op.\u{a0}cit.")
  var editor = english_editor()
  editor.add_exception(exception)
  editor.remove_exception(:abbreviation("op. cit."))
  expect editor.exceptions() == [exception]
  expect play(edit editor, "x op. cit. so ") == "X op. cit. so "
  editor.remove_exception(exception)
  expect editor.exceptions().is_empty()
}
