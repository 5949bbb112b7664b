// Types a megabyte, which is about a novel, then edits its start and reverts its corrections. Then
// it types one on a single line, where a quote could look back a long way.

import autocorrect { Editor }
import ../english

const keys = "teh sign said \"dont walk\"---i didnt , of course. see Dr. who in 1984 or so.\n"
const shown = "The sign said “don’t walk”—I didn’t, of course. See Dr. who in 1984 or so.\n"
const lines = 13_000

fn can_type_one_line() -> Bool {
  var rules = english.rules()
  rules.add_replacements([("w/", "with"), ("etc.", "et cetera."), ("thx!", "thanks!")])
  var editor = Editor(rules)
  _ = editor.press_each(`thx! w/o w/ etc. so -m="a b" it's "c". `.repeat(26_000))
  editor.text() == `Thanks! w/o with et cetera. so -m="a b" it’s “c”. `.repeat(26_000)
}

fn main() -> u8 {
  var editor = Editor(english.rules()), host = ""
  for _ in 0..lines {
    for change in editor.press_each(keys) { change.apply_to(edit host) }
  }

  editor.move_caret(0)
  for change in editor.press_each(keys) { change.apply_to(edit host) }
  if host != shown.repeat(lines + 1) {
    Log.line("the corrected text is wrong")
    return 1
  }

  for id in reverse editor.underlines().map(underline => underline.id) {
    for change in editor.revert(id) { change.apply_to(edit host) }
  }

  if host != keys.repeat(lines + 1) {
    Log.line("reverting didn't give back the keys")
    return 1
  }

  if not can_type_one_line() {
    Log.line("the long line is wrong")
    return 1
  }

  0
}
