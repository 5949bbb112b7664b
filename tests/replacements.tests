import autocorrect { Edit, Editor, EmptyEntry, Span }
import ./typing { play, sample_rules, typed }

test "a word is replaced at a boundary, and not before" {
  boundary = each(" ", ",", ".", "!", ")", "\n", "-", "🙂")
  expect typed("So teh") == "So teh"
  expect typed("So teh" + boundary) == "So the" + boundary
}

expect typed("So tehran steh é'teh teh_x ").contains("the") == false
expect typed("So Teh TEH Omw Iphone CAFE ") == "So The THE On my way iPhone CAFÉ "
expect typed("We could of had 1/2 ") == "We could have had ½ "
expect typed("A(c) (C) b--c---d....") == "A© © b–c—d…."

test "a later table overrides an earlier one, and an empty entry is refused" {
  var rules = sample_rules()
  rules.add_replacements([("teh", "tea")])
  expect rules.add_replacements([("teh", "ten"), each(("", "x"), ("x", ""))]) fails EmptyEntry {
    index: 1,
  }

  var editor = Editor(rules)
  expect play(edit editor, "So teh ") == "So tea "
}

test "finishing a word corrects it without a key" {
  var editor = Editor(sample_rules())
  _ = editor.press_each("So teh")
  expect editor.finish_word() == [Edit { span: Span(3, 6), text: "the" }]
  expect editor.finish_word().is_empty()
  expect play(edit editor, "⌫ ") == "So teh "
}

expect typed("So tEH ⌫") == "So tEH "
expect typed("So teh ⌫⌫") == "So teh"
expect typed("So teh ⌫⌫, teh ") == "So teh, the "
expect typed("So teh ⌫⌫⌫⌫eh ") == "So teh "
expect typed("So teh ⌫⌫⌫⌫⌫teh ") == "So the "
expect typed("So teh x⌫⌫") == "So the"
expect typed("A---⌫") == "A---"

test "Backspace deletes once the caret has moved, but not if it was only reported again" {
  var editor = Editor(sample_rules())
  _ = editor.press_each("So teh ")
  has_moved = each(true, false)
  if has_moved { editor.move_caret(0) }
  editor.move_caret(7)
  expect play(edit editor, "⌫") == if has_moved { "So the" } else { "So teh " }
}

test "an underline follows its correction, which can be reverted later" {
  var editor = Editor(sample_rules())
  _ = editor.press_each("So omw now")
  editor.move_caret(2)
  _ = editor.paste(" très")
  [underline] = copy editor.underlines() else panic("one correction was made")
  expect underline.span == Span(9, 18) and underline.typed == "omw"
  expect editor.revert(underline.id) == [Edit { span: Span(9, 18), text: "omw" }]
  expect editor.revert(underline.id).is_empty() and editor.underlines().is_empty()
  editor.move_caret(12)
  expect play(edit editor, ",") == "So très omw, now"
}

test "a word that was pasted, even in part, is left alone" {
  var editor = Editor(sample_rules(), "So ")
  (pasted, keys) = each(("teh", " "), ("t", "eh "), ("te", "h "))
  _ = editor.paste(pasted)
  expect play(edit editor, keys) == "So teh "
}

test "a word that's typed into pasted text is corrected" {
  var editor = Editor(sample_rules(), "So end")
  editor.move_caret(3)
  expect play(edit editor, "teh ") == "So the end"
}

test "the host's edit only ends the chance to Backspace if it's near the correction" {
  var editor = Editor(sample_rules(), "So end")
  editor.move_caret(3)
  _ = editor.press_each("teh ")
  (start, end, expected) = each((0, 1, "o teh end"), (8, 9, "So teh ed"), (7, 8, "So thend"))
  editor.note_edit(Edit { span: Span(start, end), text: "" })
  expect play(edit editor, "⌫") == expected
}

test "so does an edit in the first of two corrections that one key made" {
  var editor = Editor(sample_rules())
  expect play(edit editor, `So omw"`) == "So on my way”"
  editor.note_edit(Edit { span: Span(3, 4), text: "i" })
  expect play(edit editor, "⌫") == "So in my way"
}
