// What the writer sees as one character may be several Chars, as "\r\n" and many emoji are.

import ./typing { Picks, english_editor, in_english, picked, play }

test "Backspace takes back what Enter corrected, where Enter is two Chars" {
  var editor = english_editor()
  _ = play(edit editor, "So teh")
  _ = editor.press_each("\r\n")
  expect play(edit editor, "⌫") == "So teh\r\n"
}

// Each of these characters should act as the single Char that it's paired with.
const alike: List<(Str, Str)> = [
  ("\r\n", "\n"),
  ("e\u{301}", "é"),
  ("👍🏽", "🙂"),
  ("🇫🇷", "🙂"),
  ("👩‍👩‍👧", "🙂"),
  ("❤\u{fe0f}", "🙂"),
  ("❤\u{fe0e}", "🙂"),
  ("🏃‍♀\u{fe0f}", "🙂"),
  ("🏴\u{e0067}\u{e0062}\u{e0077}\u{e006c}\u{e0073}\u{e007f}", "🙂"),
]

const surroundings: List<Str> = ["teh", "so", "e.g.", "--", ",", ".", " ", " ", "\"", "'", "⌫", "⌫"]

// What's shown after the keys, where each run between Backspaces is committed at once.
fn committed(keys: Str) -> Text {
  var editor = english_editor()
  for index, run in keys.split_text("⌫").list() {
    if index > 0 { _ = editor.backspace() }
    _ = editor.press_each(run)
  }

  editor.text()
}

test "a character of several Chars is one key" (picks: Picks<24>) {
  for (several, single) in alike {
    pieces = surroundings + [several, several, several]
    keys = "So " + picked(pieces, picks)
    expect committed(keys).replace(several, single).replace("E\u{301}", "É")
      == in_english(keys.replace(several, single))
  }
}

expect in_english("So cafe\u{301},so ") == "So cafe\u{301}, so "

expect in_english("So ➡\u{fe0f}e.g. this ") == "So ➡\u{fe0f}e.g. this "

test "a keycap or a letter that's drawn as an emoji isn't the start of the next word" {
  emoji = each("1\u{fe0f}\u{20e3}", "#\u{fe0f}\u{20e3}", "ℹ\u{fe0f}")
  expect in_english("So {emoji}e.g. this ") == "So {emoji}e.g. this "
}
