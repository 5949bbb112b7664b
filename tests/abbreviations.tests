import autocorrect { Editor }
import ../english
import ./typing { english_editor, in_english, play }

expect in_english("open 9a.m. to 5p.m. daily ") == "Open 9a.m. to 5p.m. daily "

expect in_english("add 10oz. of milk on the 21st. then stir ", ["oz."])
  == "Add 10oz. of milk on the 21st. Then stir "

test "an abbreviation counts wherever it isn't the end of a word, a number or an ordinal" {
  lead = each("", "(", "x-", "9", "10:30", "2.5", "B2", "٣", "fir", "é", "l'")
  abbreviation = each("oz.", "a.m.", "et al.", "µg.", "sts.", "st.", "ND.", "rd.", "th.", "1.")
  is_learned = each(true, false)

  var editor = english_editor(if is_learned { [] } else { [abbreviation] })
  if is_learned { editor.add_exception(:abbreviation(abbreviation)) }

  counts = match lead {
    "" | "(" | "x-" => true
    "fir" | "é" => false
    // Rejecting the capital after "l'oz." teaches "oz.", so that exception has to stop it.
    "l'" => is_learned and not abbreviation.contains(" ")
    else => abbreviation is not "st." | "ND." | "rd." | "th." | "1."
  }

  shown = play(edit editor, "So {lead}{abbreviation} next ")
  expect shown.ends_with(if counts { " next " } else { " Next " })
}

expect in_english("lay ten sq. ft. of tile in the sq. then stop ", ["sq. ft."])
  == "Lay ten sq. ft. of tile in the sq. Then stop "

test "the capitals inside an abbreviation go, and so do their underlines" {
  var editor = english_editor(["U. S. A."])
  expect play(edit editor, "made in the u. s. a. last year ") == "Made in the u. s. a. last year "
  expect editor.underlines().map(underline => underline.shown) == ["Made"]
}

// The starter tables change the case of "i", and the letters of "teh" and "alot".
table Part | keys: Str {
  sq       | "sq"
  ft       | "Ft"
  e        | "é"
  i        | "i"
  teh      | "teh"
  alot     | "Alot"
}

table Joint | keys: Str {
  spaced    | ". "
  tight     | "."
  space     | " "
  hyphen    | ".-"
  comma     | ".,"
}

test "an abbreviation of several parts ends up as it was typed" (
  first: Part,
  second: (Joint, Part),
  others: List<(Joint, Part)>,
) {
  abbreviation =
    first.keys + ([second] + others).map(((joint, part)) => joint.keys + part.keys).join("") + "."

  // One rejection would be enough to learn from.
  var rules = english.rules()
  rules.patience = 1
  rules.add_abbreviations([abbreviation])
  for lead in ["So ", "So 10", "So ("] {
    var editor = Editor(rules)
    keys = "{lead}{abbreviation} next {abbreviation} next "
    expect play(edit editor, keys) == keys
    expect editor.underlines().is_empty() and editor.exceptions().is_empty()
  }
}

test "the parts of an abbreviation that's left unfinished still end sentences" {
  (keys, shown) = each(("u. ", "u. "), ("u. s. ", "u. S. "), ("u. s. a! ", "u. S. A! "))
  expect in_english("So {keys}then ", ["U. S. A."]) == "So {shown}Then "
}
