// A flag's quoted value, as in --msg="a b", keeps both of its quotes straight.

import ./typing { Picks, english_editor, in_english, picked, play }

expect in_english(`run --msg="a b" and "c" `) == `Run --msg="a b" and “c” `
expect in_english("run -m='a b' if it's ok ") == "Run -m='a b' if it’s ok "
expect in_english(`run -x="y" and "c" `) == `Run -x="y" and “c” `

table Mark | key: Str | opening: Str | closing: Str | other: Str {
  single   | "'"      | "‘"          | "’"          | "\""
  double   | "\""     | "“"          | "”"          | "'"
}

const pieces: List<Str> = [
  " ", " ", " ", "a", "teh", "dont", "i", "5", "=", "=", ".", ",", "(", ")", "--", " -x=", "’", "”",
]

type Values = List<Picks<12>> where it.size <= 3

test "each value on a line has two straight quotes, whatever it holds, and later ones curl" (
  values: Values,
) {
  for mark in Mark.all {
    var editor = english_editor()
    _ = play(edit editor, "So ")
    for picks in values {
      value = picked(pieces + [mark.other], picks)
      expect play(edit editor, "--a={mark.key}{value}{mark.key} ").ends_with("{mark.key} ")
    }

    shown = play(edit editor, "{mark.key}C{mark.key} ")
    expect shown.count(mark.key) == 2 * values.size
    expect shown.ends_with(" {mark.opening}C{mark.closing} ")
  }
}

test "no table takes a value's closing quote, or curls it" {
  (keys, shown) = each(
    ("'a goin' ", "'a goin' "),
    (`"a b." `, `"a b." `),
    (`"a b"! `, `"a b"! `),
    ("'a i'm ", "'a I'm "),
    ("'a 'tis ", "'a 'tis "),
    ("'a b' goin' i'm ", "'a b' going I’m "),
  )

  var editor = english_editor(entries: [("goin'", "going"), (`."`, "”."), (`"!`, "!”")])
  expect play(edit editor, "So -m={keys}") == "So -m={shown}"
}

test "a value is only opened by a straight quote right after a flag's =, and ends with its line" {
  (keys, shown) = each(
    (`-m "a b" `, `-m “a b” `),
    (`m="a b" `, `m=“a b” `),
    (`-m=x"a b" `, `-m=x"a b” `),
    (`x.org/?m="a b" `, `x.org/?m="a b” `),
    (`"so -m=" "a" `, `“so -m=” “a” `),
    ("-m=\"a\n\"B\" ", "-m=\"a\n“B” "),
    (`-k="YQ==" "a" `, `-k="YQ==" “a” `),
    (`"so -m="⌫a b" c" `, `“so -m="a b" c” `),
  )

  expect in_english("So {keys}") == "So {shown}"
}

// The words after the value's first space are prose.
expect in_english(`So -m="teh teh it's teh" `) == `So -m="teh the it’s the" `
expect in_english(`So -m="a teh"⌫`) == `So -m="a teh"`
expect in_english("So -m='a dont b' ") == "So -m='a don’t b' "

test "a value that was opened by a paste, or has lost its closing quote, is closed straight" {
  var editor = english_editor()
  _ = editor.paste(`So -m="a “b”`)
  expect play(edit editor, ` c"⌫ d" "E"`) == `So -m="a “b” c d" “E”`
}

test "a quote that a table added closes no value, even once it's accepted" {
  var editor = english_editor(entries: [("inch", "\"")])
  expect play(edit editor, `So -m="a inch ` + each("", "✓") + `b" `) == `So -m="a " b" `
}
