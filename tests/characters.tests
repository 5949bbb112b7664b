// What the writer sees as one character may be several Chars, as "\r\n" and many emoji are.

import ./typing { english_editor, play }

test "Backspace takes back what Enter corrected, where Enter is two Chars" {
  var editor = english_editor()
  _ = play(edit editor, "So teh")
  _ = editor.press_each("\r\n")
  expect play(edit editor, "⌫") == "So teh\r\n"
}
