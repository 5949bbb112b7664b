import autocorrect { Editor, Rules }
import ../english
import ./typing { in_english, play }

expect in_english("the '90s were fun ") == "The ’90s were fun "
expect in_english("the '90s ⌫") == "The '90s "
expect in_english("he said '90 days' twice ") == "He said ‘90 days’ twice "

test "a word that starts with an apostrophe gets that, and no other change" {
  words = ["em", "til", "Tis", "TWAS"] + List.filled_by(10, tens => "{tens}0s") + ["90S"]
  word = each(words)
  (lead, boundary) = each(("So ", " "), ("So mid-", ","), ("So (", ")"), ("So ", "."))
  expect in_english("{lead}'{word}{boundary}") == "{lead}’{word}{boundary}"
  expect in_english("{lead}'{word}{boundary}⌫") == "{lead}'{word}{boundary}"

  // One that the keyboard has curled stays so, even if the editor curls none.
  var rules = english.rules()
  rules.quotes = false
  var editor = Editor(rules)
  expect play(edit editor, "{lead}’{word}{boundary}") == "{lead}’{word}{boundary}"
}

test "other numbers keep the quote that they'd have with no table" {
  number = each("'99", "'90", "'95s", "'900s", "'90st", "1'30s", "5'10")
  var editor = Editor(Rules())
  expect in_english("So {number} ") == play(edit editor, "So {number} ")
}
