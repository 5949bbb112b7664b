import autocorrect { Editor, Protection, Rules }
import ../english
import ./typing { Picks, english_editor, in_english, picked, play }

test "a flag stays as it was typed, and nothing is learned from that" {
  var editor = english_editor(patience: 1)
  expect play(edit editor, "run ls --all --teh -for-i now ") == "Run ls --all --teh -for-i now "
  expect editor.underlines().map(underline => underline.shown) == ["Run"]
  expect editor.exceptions().is_empty()
}

expect in_english("-for-i ") == "-for-i "
expect in_english("wait -- no, a--b ---and --Mark ") == "Wait – no, a–b —and –Mark "

test "a flag stays as it was typed, whatever is in it" (picks: Picks<64>) {
  entries = english.spellings + english.contractions + english.symbols
  pieces = entries.map(entry => entry.0) + ["-", "-", "-", ",", ",", ".", "=", "\"", "'", "X", ":"]
  rest = picked(pieces, picks)
  for lead in ["", "So ", "So.\n", "So\t", "So\u{a0}"] {
    for start in ["-a", "--a", "--é-"] {
      var editor = english_editor()
      expect play(edit editor, "{lead}{start}{rest} ") == "{lead}{start}{rest} "
      expect editor.underlines().is_empty()
      expect play(edit editor, "X teh ").ends_with(" X the ")
    }
  }
}

test "hyphens that don't start a flag become dashes" {
  (hyphens, dash) = each(("--", "–"), ("---", "—"))
  lead = each("", "So ", "So", "So (", "5")
  next = each("x", "X", "5", " ", "(", "你")
  is_flag = hyphens == "--" and lead is "" | "So " and next == "x"
  expect in_english(lead + hyphens + next) == lead + (if is_flag { hyphens } else { dash }) + next
}

expect in_english(`use "--all" or "ls --all" -x="y" `) == `Use “–all” or “ls --all” -x="y" `

// The space after a flag isn't part of it.
expect in_english("So -a , b ") == "So -a, b "

test "a command's lone period looks like a slip, unless the host protects the command" {
  (keys, shown) = each(("ls -a . ", "Ls -a. "), ("git add . then ", "Git add. Then "))
  expect in_english(keys) == shown

  var editor = english_editor()
  editor.protect([Protection { span: editor.selection(), grows: true }])
  expect play(edit editor, keys) == keys
}

// The letter corrected nothing, so Backspace deletes it, and the hyphens are then no flag.
expect in_english("So --a⌫") == "So --"
expect in_english("So --a⌫ x") == "So – x"
expect in_english("So --a⌫ ⌫") == "So -- "
expect in_english("So --⌫all ") == "So --all "

test "hyphens that are typed in front of a word make a flag, until something comes between" {
  (keys, shown) = each(("--", "--"), ("-- ", "– "), ("---", "—"), ("--X", "–X"), ("--x", "--x"))
  var editor = english_editor()
  _ = editor.paste("So all")
  editor.move_caret(3)
  expect play(edit editor, keys) == "So {shown}all"
}

test "a dash that was pasted or protected stays in front of a letter" {
  var editor = english_editor()
  if each(true, false) {
    _ = editor.paste("So –")
  } else {
    _ = play(edit editor, "So --")
    editor.protect([Protection { span: editor.underlines()[0].span }])
  }

  expect play(edit editor, "all ") == "So –all "
}

test "no table reaches into a flag" {
  var rules = Rules()
  rules.add_replacements([
    each(("-", "−"), (" --", " –"), ("--all", "x"), ("ls -l", "x"), ("l so", "x")),
  ])
  var editor = Editor(rules)
  expect play(edit editor, "So ls -l so --all so ") == "So ls -l so --all so "
}
