import autocorrect { BadPosition, Edit, Editor, Protection, Span }
import ./typing { play, sample_rules }

test "typing inside a protected span is left alone, and typing after it isn't" {
  var editor = Editor(sample_rules(), "Run ``")
  editor.protect([Protection { span: Span(4, 6) }])
  editor.move_caret(5)
  if each(true, false) {
    _ = play(edit editor, "a teh i-- ")
  } else {
    _ = editor.press_each("a teh i-- ")
  }

  editor.move_caret(editor.text().size)
  expect play(edit editor, " teh ") == "Run `a teh i-- ` the "
}

test "a span that grows takes in what's typed at its edge, until it's closed" {
  var editor = Editor(sample_rules(), "Run ")
  editor.protect([Protection { span: Span(4, 4), grows: true }])
  expect play(edit editor, "teh i") == "Run teh i"
  editor.protect([Protection { span: editor.protected()[0].span }])
  expect play(edit editor, " teh ") == "Run teh i the "
}

test "a word that's only partly protected is left alone" {
  var editor = Editor(sample_rules())
  _ = play(edit editor, "So teh")
  editor.protect([Protection { span: each(Span(0, 4), Span(4, 5), Span(5, 6)) }])
  expect play(edit editor, " ") == "So teh "
}

test "protecting spans after each key doesn't stop Backspace from taking a correction back" {
  var editor = Editor(sample_rules())
  _ = play(edit editor, "So teh ")
  editor.protect([Protection { span: each(Span(0, 2), Span(0, 7)) }])
  expect play(edit editor, "⌫") == "So teh "
}

test "a span keeps what's left of its text" {
  (replaced, left) = each<(Span, Span?)>(
    (Span(0, 2), Span(1, 4)),
    (Span(2, 2), Span(3, 6)),
    (Span(1, 3), Span(2, 4)),
    (Span(2, 5), Span(2, 3)),
    (Span(4, 6), Span(2, 4)),
    (Span(5, 5), Span(2, 5)),
    (Span(1, 6), none),
  )

  var editor = Editor(sample_rules(), "0123456")
  editor.protect([Protection { span: Span(2, 5) }])
  editor.note_edit(Edit { span: replaced, text: "x" })
  expect editor.protected().first()?.span == left
}

test "a bad span is refused, and the old ones stay" {
  var editor = Editor(sample_rules(), "é")
  editor.protect([Protection { span: Span(0, 2) }])
  expect editor.protect([Protection { span: Span(0, each(1, 3)) }]) fails BadPosition { .. }
  expect editor.protected() == [Protection { span: Span(0, 2) }]
}
