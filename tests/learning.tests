import autocorrect { Editor, Exception }
import ../english
import ./typing { english_editor, has_counts, in_english, play, sample_rules, typed }

test "the third rejection of a word is the last, whatever its case" {
  var editor = Editor(sample_rules(), "So ")
  expect play(edit editor, "teh ⌫teh Teh ⌫") == "So teh the Teh "
  expect editor.exceptions().is_empty()
  expect play(edit editor, "TEH ⌫teh omw ") == "So teh the Teh TEH teh on my way "
  expect editor.exceptions() == [Exception.word("teh")]
}

test "reverting an underline is a rejection too, and patience can be changed" {
  var rules = sample_rules()
  rules.patience = 2
  var editor = Editor(rules, "So ")
  _ = play(edit editor, "teh teh ")
  for id in editor.underlines().map(underline => underline.id) { _ = editor.revert(id) }
  expect play(edit editor, "teh ") == "So teh teh teh "
}

test "an exception can be restored, and removed with its rejections" {
  var editor = Editor(sample_rules(), "So ")
  _ = play(edit editor, "teh ⌫teh ⌫")
  editor.add_exception(:word("TEH"))
  expect play(edit editor, "teh ") == "So teh teh teh "
  editor.remove_exception(:word("Teh"))
  expect play(edit editor, "teh ⌫teh ") == "So teh teh teh teh the "
}

test "removing an exception that hasn't been learned yet clears its rejections too" {
  var editor = Editor(sample_rules(), "So ")
  _ = play(edit editor, "teh ⌫teh ⌫")
  editor.remove_exception(:word("teh"))
  expect play(edit editor, "teh ⌫teh ⌫teh ") == "So teh teh teh teh the "
}

test "a learned symbol is left whole, though its first part is still replaced" {
  var editor = Editor(sample_rules(), "So ")
  expect play(edit editor, "---⌫ ---⌫ ---⌫ --- -- ") == "So --- --- --- --- – "
}

test "each kind of exception that's learned can be saved, and works in another editor" {
  (rejected, keys) = each(
    ("Teh ⌫", "Teh "),
    ("oz. so ⌫", "oz. then "),
    ("\"⌫ ", "\" "),
    ("a ? ⌫B ", "b ? "),
    ("a,b⌫ ", "c,d "),
    ("a  b⌫ ", "c  d "),
  )

  var first = Editor(sample_rules(), "So "), second = Editor(sample_rules(), "So ")
  _ = play(edit first, rejected.repeat(3))
  [learned] = first.exceptions() else panic("three rejections teach one exception")
  second.add_exception(learned)
  expect play(edit second, keys) == "So {keys}" and typed("So {keys}") != "So {keys}"
}

test "a learned word is left whole, though its first part is an entry" {
  var editor = english_editor(entries: [("w/", "with"), ("w/o", "without")], text: "So ")
  expect play(edit editor, "w/o ⌫w/o ⌫w/o ⌫w/o ") == "So w/o w/o w/o w/o "
}

test "a learned decade doesn't get an opening quote" {
  var editor = english_editor()
  expect play(edit editor, "So '90s ⌫'90s ⌫'90s ⌫'90s ") == "So '90s '90s '90s '90s "
}

test "any entry that has an exception stays as it's typed, whichever entries are inside it" {
  nested: List<(Str, Str)> = [
    ("w/", "with"),
    ("w/o", "without"),
    ("a--b...c", "x"),
    ("i teh-x", "x"),
    ("(c)(r)", "x"),
  ]

  (keys, _) = each(nested + english.spellings + english.contractions + english.symbols)
  boundary = each(" ", ")")
  var editor = english_editor(entries: nested, text: "So ")
  editor.add_exception(:word(keys))

  // An apostrophe inside a word is a correction of its own, and still curls.
  shown = keys[..1] + keys[1..].replace("'", "’")
  expect play(edit editor, keys + boundary) == "So {shown}{boundary}"
  expect editor.exceptions().size == 1
}

test "an exception leaves a correction that was made before it" {
  var editor = Editor(sample_rules(), "So ")
  _ = play(edit editor, "teh x⌫⌫")
  editor.add_exception(:word("teh"))
  expect play(edit editor, " ") == "So the "
}

test "rejecting a word that a quote finished doesn't turn curly quotes off" {
  var editor = english_editor()
  expect play(edit editor, `x teh"⌫ teh"⌫ teh"⌫ "a" teh `) == `X teh" teh" teh" “a” teh `
  expect editor.exceptions() == [Exception.word("teh")]
}

expect in_english(`x "⌫ "⌫ "⌫ "a" `) == `X " " " "a" `

test "a word teaches the same whichever key finished it, and then its quote counts alone" {
  keys = each(" teh", " omw", " could of", " “1/2", "\n\nnpm", "\n\nteh", "\n\nit's", " oz. so")
  var rules = sample_rules()
  rules.patience = each(1..=3)
  var editor = Editor(rules, "So"), plain = Editor(rules, "So")
  rejections = "{keys}\"⌫".repeat(rules.patience)
  expect play(edit editor, rejections) == "So" + rejections.replace("⌫", "")
  _ = play(edit plain, "{keys})⌫".repeat(rules.patience))
  expect editor.exceptions().size == 1 and editor.exceptions() == plain.exceptions()

  for _ in 0..rules.patience {
    expect editor.exceptions() == plain.exceptions()
    _ = play(edit editor, "{keys}\"⌫")
  }

  expect editor.exceptions() == plain.exceptions() + [Exception.quote('"')]
}

test "a quote that's reverted counts, though its key corrected a word too" {
  var editor = english_editor()
  for _ in 0..3 {
    _ = play(edit editor, ` teh"`)
    _ = editor.revert(editor.underlines().last()?.id else panic("the quote has curled"))
  }

  expect editor.exceptions() == [Exception.quote('"')]
}

test "the counts list each suspect of a rejection, until an exception explains it" {
  var editor = english_editor()
  expect has_counts(editor, [])
  _ = play(edit editor, "x oz. of ⌫Teh ⌫oz. to ⌫")
  expect has_counts(editor, [
    (:abbreviation("oz."), 2),
    (:word("of"), 1),
    (:word("teh"), 1),
    (:word("to"), 1),
  ])

  _ = play(edit editor, "oz. in ⌫")
  expect has_counts(editor, [(:word("teh"), 1)])
}
