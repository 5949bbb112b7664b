// Text that the package gets wrong, as "Limits" in README.md says. If one of these is mended, take
// it off that list.

import autocorrect { Editor }
import ../english
import ./typing { english_editor, in_english, play }

test "two spaces take a footnote's mark, a URL or an emoticon for a word, but not a percentage" {
  (keys, shown) = each(
    ("it ended.[1]  so ", "It ended.[1]. So "),
    ("see http://x.org/a  ", "See http://x.org/a. "),
    ("ok! :D  ", "Ok! :D. "),
    ("up 50%  ", "Up 50%  "),
  )

  var editor = english_editor(periods: true)
  expect play(edit editor, keys) == shown
}

expect in_english("i waited . . . and ") == "I waited. . . And "
expect in_english(`so 5'10'' or "a","b" `) == "So 5'10'‘ or “a”,”b” "
expect in_english("so (a) (b) (c) a[i]. π is ") == "So (a) (b) © a[I]. Π is "

test "with curling off, an entry straightens a curly apostrophe" {
  var rules = english.rules()
  rules.quotes = false
  var editor = Editor(rules)
  expect play(edit editor, "so I’m ") == "So I'm "
}

test "an exception for a word with a hyphen doesn't stop its capital" {
  var editor = english_editor()
  editor.add_exception(:word("k-means"))
  expect play(edit editor, "k-means ") == "K-means "
}
