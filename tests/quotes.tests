import autocorrect { Editor, Exception, Kind, Protection, Span }
import ./typing { in_english, play, sample_rules, typed }

expect typed(`"don't say 'teh' ("teh")." so `) == "“Don’t say ‘the’ (“the”).” So "
expect typed(`"'hi,' I said—"`) == "“‘Hi,’ I said—”"
expect typed(`He said—"go" to the dogs' `) == "He said—“go” to the dogs’ "
expect typed(`A 5'10" man read "1984" and 'Ann's 22'`) == `A 5'10" man read “1984” and ‘Ann’s 22’`
expect typed("\"Open\n5\"") == "“Open\n5\""
expect typed("'tis so, I would'nt ") == "’Tis so, I wouldn’t "
expect typed("I would’nt ") == "I wouldn’t "

// Backspace gives back the keys, and not what an earlier correction had made of them.
expect typed("I would'nt ⌫") == "I would'nt "
expect typed("don't ⌫") == "don't "
expect typed(`So "⌫teh `) == `So "the `

test "one Backspace takes back both corrections of one key" {
  expect typed(`So "teh"⌫`) == `So “teh"`
}

test "a word and the quote that ends it are reverted separately later" {
  var editor = Editor(sample_rules())
  _ = play(edit editor, `So "teh" `)
  expect editor.underlines().map(underline => underline.kind) == [Kind.quote, :replacement, :quote]
  _ = editor.revert(editor.underlines()[1].id)
  expect editor.text() == "So “teh” "
}

test "quotes stay straight when pasted or protected" {
  var editor = Editor(sample_rules())
  _ = editor.paste(`"a" f()`)
  editor.protect([Protection { span: Span(4, 7) }])
  editor.move_caret(6)
  expect play(edit editor, `"it's"`) == `"a" f("it's")`
}

test "each kind of quote is learned by itself" {
  var editor = Editor(sample_rules())
  expect play(edit editor, `A'⌫ b'⌫ c'⌫ "would'nt"`) == "A' b' c' “wouldn't”"
  expect editor.exceptions() == [Exception.quote('\'')]
}

test "quotes can be turned off" {
  var rules = sample_rules()
  rules.quotes = false
  var editor = Editor(rules)
  expect play(edit editor, `"so 'tis, would'nt." it `) == `"So 'tis, wouldn't." It `
}

expect typed(`So "" and '' `) == "So “” and ‘’ "

test "a quotation opens and closes, whatever it holds and wherever it stands" {
  (key, opening, closing, inner_keys, inner_shown) =
    each(("\"", "“", "”", "''", "‘’"), ("'", "‘", "’", `""`, "“”"))

  lead = each("So ", "So (", "So—", "So: ", "So\n")
  (keys, shown) = each(
    ["", "A", "A.", "A?", "5", "A—", "(A)", "🙂", "A;", "…"].map(text => (text, text))
      + [(inner_keys, inner_shown), ("A {inner_keys}", "A {inner_shown}")]
  )

  expect typed("{lead}{key}{keys}{key} ".repeat(2)) == "{lead}{opening}{shown}{closing} ".repeat(2)
}

expect in_english("we use C++'s and Acme(tm)'s 5' pole, or 'this' ")
  == "We use C++’s and Acme™’s 5' pole, or ‘this’ "

test "a single quote after a name's symbol opens nothing, and a double one is as after a dash" {
  name = each("C++", "C#", "5%", "X©", "X®", "X™", "`foo`")
  (keys, shown) = each(
    ("{name}'s 5' 'a'", "{name}’s 5' ‘a’"),
    ("{name}' 5' 'a'", "{name}’ 5' ‘a’"),
    ("'{name}' 5'", "‘{name}’ 5'"),
    ("'{name}'s 5'", "‘{name}’s 5’"),
    ("{name}\"a\"", "{name}“a”"),
    ("\"{name}\"", "“{name}”"),
  )

  var editor = Editor(sample_rules())
  (lead, rest) = keys.cut_text(name)
  start = play(edit editor, "So {lead}{name}").size - name.size
  if each(true, false) {
    editor.protect([Protection { span: Span(start, start + name.size) }])
  }

  expect play(edit editor, rest else panic("the keys have the name")) == "So {shown}"
}

// A quote that isn't curled stays straight, and other symbols still open a quotation.
expect typed("So --lang=c++'s x.org/c#'s a='b' ") == "So --lang=c++'s x.org/c#'s a=‘b’ "

// This is the limit.
expect typed("So 'a'+'b' ") == "So ‘a’+’b’ "
