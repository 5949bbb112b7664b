import autocorrect { Editor }
import ../english
import ./typing { in_english, play }

test "a flag stays as it was typed, and nothing is learned from that" {
  var rules = english.rules()
  rules.patience = 1
  var editor = Editor(rules)
  expect play(edit editor, "run ls --all --teh -for-i now ") == "Run ls --all --teh -for-i now "
  expect editor.underlines().map(underline => underline.shown) == ["Run"]
  expect editor.exceptions().is_empty()
}

expect in_english("-for-i ") == "-for-i "
expect in_english("wait -- no, a--b ---and --Mark ") == "Wait – no, a–b —and –Mark "
