import autocorrect { Editor, Exception }
import ./typing { play, sample_rules, typed }

expect typed("Yes , teh  end (so)  . and ?\n") == "Yes, the end (so). And?\n"
expect typed("One,teh ,two,  three") == "One, the, two, three"

test "spacing that's likely to be meant is left alone" {
  keys = each("A .5 b", "A 1,000 b", "Hi ;) b", "End.  Next", "A   b", "  A", "你,好", "A\n, b")
  expect typed(keys) == keys
}

test "Backspace restores the spacing, which then stays" {
  (keys, last) = each(("Yes  ,", " "), ("Yes,", "n"), ("Yes ,", "n"), ("Yes  ", "n"))
  expect typed(keys + last) != keys + last
  expect typed("{keys}{last}⌫") == keys + last
  expect typed("{keys}{last}⌫⌫{last}") == keys + last
}

test "each habit is learned by itself" {
  var editor = Editor(sample_rules())
  expect play(edit editor, "A ? ⌫B ? ⌫C ? ⌫D ? E , ") == "A ? B ? C ? D ? E, "
  expect editor.exceptions() == [Exception.spacing(" ?")]
}

test "spacing can be turned off" {
  var rules = sample_rules()
  rules.spacing = false
  var editor = Editor(rules)
  expect play(edit editor, "A , b,c  d") == "A , b,c  d"
}
