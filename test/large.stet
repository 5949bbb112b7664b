// Types a megabyte, which is about a novel, then edits its start and reverts its corrections.

import autocorrect { Editor }
import ../english

const keys = "teh sign said \"dont walk\"---i didnt , of course. see Dr. who in 1984 or so.\n"
const shown = "The sign said “don’t walk”—I didn’t, of course. See Dr. who in 1984 or so.\n"
const lines = 13_000

fn main() -> u8 {
  var editor = Editor(english.rules()), host = ""
  for _ in 0..lines {
    for change in editor.press_each(keys) { change.apply_to(edit host) }
  }

  editor.move_caret(0)
  for change in editor.press_each(keys) { change.apply_to(edit host) }
  if host != shown.repeat(lines + 1) {
    Log.line("the corrected text is wrong")
    return 1
  }

  for id in reverse editor.underlines().map(underline => underline.id) {
    for change in editor.revert(id) { change.apply_to(edit host) }
  }

  if host != keys.repeat(lines + 1) {
    Log.line("reverting didn't give back the keys")
    return 1
  }

  0
}
