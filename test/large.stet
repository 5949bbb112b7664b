// Types a megabyte, which is about a novel, then edits its start and reverts its corrections. Then
// it types one on a single line, where a quote could look back a long way, and one whose sentences
// end with two spaces, and one of numbers, addresses and abbreviations. Last, it carries a large
// memory to another editor, and accepts a megabyte there.

import autocorrect { Editor, Span }
import ../english

const keys = "teh sign said \"dont walk\"---i didnt , of course. see Dr. who in 1984 or so.\n"
const shown = "The sign said “don’t walk”—I didn’t, of course. See Dr. who in 1984 or so.\n"
const lines = 13_000

fn can_type_one_line() -> Bool {
  var rules = english.rules()
  rules.add_replacements([("w/", "with"), ("etc.", "et cetera."), ("thx!", "thanks!")])
  var editor = Editor(rules)
  _ = editor.press_each(`thx! w/o w/ etc. so -m="a b" it's "c". `.repeat(26_000))
  editor.text() == `Thanks! w/o with et cetera. so -m="a b" it’s “c”. `.repeat(26_000)
}

fn can_end_sentences() -> Bool {
  var rules = english.rules()
  rules.double_space_period = true
  var editor = Editor(rules)
  _ = editor.press_each(`we left  (at 9 p.m)  say "teh"  no!  `.repeat(28_000))
  editor.text() == `We left. (At 9 p.m). Say “the”. No!  `.repeat(28_000)
}

fn can_spare_names() -> Bool {
  var rules = english.rules()
  rules.add_replacements([("eml", "it's o'brien@x.org"), ("ft.", "feet")])
  rules.add_abbreviations(["sq. ft.", "art."])
  var editor = Editor(rules)
  _ = editor.press_each(
    "so eml 1/2,000 501(c) l'art. sq.\u{a0}ft.'s C++'s 5' 1/2.\n".repeat(18_000)
  )
  editor.text()
    == "So it’s o'brien@x.org 1/2,000 501(c) l’art. sq.\u{a0}feet’s C++’s 5' ½.\n".repeat(18_000)
}

// A different word of letters for each number.
fn word(number: Int) -> Text {
  Text.from_chars(number.zero_pad(5).char_list().map(digit => Char(u8(Int(digit) - '0' + 'a'))))
}

fn can_carry_and_accept() -> Bool {
  var first = Editor(english.rules(), "So. ")
  for number in 0..1_000 {
    _ = first.press_each("{word(number)}.")
    _ = first.backspace()
    _ = first.press(' ')
  }

  _ = first.press_each("teh ")
  _ = first.backspace()

  var second = Editor(english.rules())
  second.load_memory(first.memory())
  if second.memory() != first.memory() or second.rejection_counts().size != 2_001 { return false }

  _ = second.press_each(keys.repeat(lines))
  second.accept_within(Span(0, second.text().size))
  second.text() == shown.repeat(lines)
    and second.underlines().is_empty()
    and second.rejection_counts().size == 2_000
    and not second.rejection_counts().has(:word("teh"))
}

fn main() -> u8 {
  var editor = Editor(english.rules()), host = ""
  for _ in 0..lines {
    for change in editor.press_each(keys) { change.apply_to(edit host) }
  }

  editor.move_caret(0)
  for change in editor.press_each(keys) { change.apply_to(edit host) }
  if host != shown.repeat(lines + 1) {
    Log.line("the corrected text is wrong")
    return 1
  }

  for id in reverse editor.underlines().map(underline => underline.id) {
    for change in editor.revert(id) { change.apply_to(edit host) }
  }

  if host != keys.repeat(lines + 1) {
    Log.line("reverting didn't give back the keys")
    return 1
  }

  if not can_type_one_line() {
    Log.line("the long line is wrong")
    return 1
  }

  if not can_end_sentences() {
    Log.line("the sentences that end with two spaces are wrong")
    return 1
  }

  if not can_spare_names() {
    Log.line("the numbers, addresses or abbreviations are wrong")
    return 1
  }

  if not can_carry_and_accept() {
    Log.line("the large memory or the accepted text is wrong")
    return 1
  }

  0
}
