// Two spaces end a sentence, if the developer has turned that on.

import autocorrect { Editor, Exception, Kind, Protection, Span }
import ../english
import ./typing { english_editor, has_counts, in_english, play }

const two_spaces = Exception.spacing("  ")

expect in_english("we left  then it rained  ", periods: true) == "We left. Then it rained. "
expect in_english("we left  then it rained  ") == "We left then it rained  "
expect in_english(`(see page 12)  say "hi"  ok `, periods: true) == "(See page 12). Say “hi”. Ok "
expect in_english(`  no!  "go."  yes,  `, periods: true) == "  No!  “Go.”  Yes,  "
expect in_english("go   ", periods: true) == "Go.  "
expect in_english("x 1/2,5  use C++  so ", periods: true) == "X 1/2,5. Use C++  so "
expect in_english("x fin  ", entries: [("fin.", "The End")], periods: true) == "X fin. "

test "the period has its own underline, and Backspace takes back just that" {
  var editor = english_editor(periods: true)
  expect play(edit editor, "x teh  ") == "X the. "
  expect editor.underlines().map(each => each.span) == [Span(0, 1), Span(2, 5), Span(5, 7)]
  expect editor.underlines()[2].kind == Kind.spacing
  expect play(edit editor, "⌫so ") == "X the  so "
  expect has_counts(editor, [(two_spaces, 1)])
}

test "rejections teach the exception for two spaces" {
  var editor = english_editor(periods: true)
  expect play(edit editor, "x a  ⌫b  ⌫c  ⌫d  e ") == "X a  b  c  d  e "
  expect editor.exceptions() == [two_spaces]
}

test "reverting the period leaves the capital" {
  var editor = english_editor(periods: true)
  _ = play(edit editor, "go  now ")
  _ = editor.revert(editor.underlines()[1].id)
  expect editor.text() == "Go  Now "
}

test "it needs neither spacing nor capitals" {
  var rules = english.rules()
  rules.double_space_period = true
  rules.spacing = false
  rules.capitals = false
  var editor = Editor(rules)
  expect play(edit editor, "go  now ") == "go. now "
}

test "accepting the period cancels a rejection, and so does erasing" {
  var editor = english_editor(periods: true)
  expect play(edit editor, "x  ⌫y  ⌫z  ⌫⌫ w  ✓so ") == "X  y  z  w. So "
  expect has_counts(editor, [(two_spaces, 1)])
}

test "a memory from before the setting counts towards the period, or stops it" {
  var editor = english_editor(periods: true)
  editor.load_memory(`{"exceptions":[],"rejections":[[{"spacing":"  "}],[{"spacing":"  "}]]}`)
  expect play(edit editor, "a  b  ⌫c  ") == "A. B  c  "

  editor = english_editor(periods: true)
  editor.load_memory(`{"exceptions":[{"spacing":"  "}],"rejections":[]}`)
  expect play(edit editor, "a  b ") == "A  b "
}

// The text after two spaces are typed between two that were there already.
fn spaced(before: Str, after: Str = "") -> Text {
  var editor = english_editor(periods: true, text: before + after)
  editor.move_caret(before.size)
  play(edit editor, "  ")
}

const closers: List<Str> = ["", ")", "]", "}", "\"", "'", "”", "’", "»", "’\")"]

test "the period follows any word or number, and what closes after it" {
  word = each("go", "12", "3.5", "½", "Ⅷ", "٣", "好", "cafe\u{301}", "x.org", "-a", "Yes. No")
  before = word + each(closers)
  expect spaced(before) == "{before}. "
}

test "there's none at the start of a line, or after a mark or a symbol" {
  start =
    each("", " ", "a\n", "a\r\n", "a\u{2028}", "a.", "a?", "a!", "a…", "a,", "a (", "a©", "🙂")
  before = start + each("", "\u{301}", "\u{200d}") + each(closers)
  expect spaced(before) == "{before}  "
}

test "there's none in front of the sentence's own ending" {
  after = each("", " ", "\u{a0}") + each(closers) + each(".", "?", "!")
  expect spaced("Go", after) == "Go  {after}"
}

test "other text may follow the caret" {
  after = each("now.", " Now.", "\n...", ")")
  expect spaced("Go", after) == "Go. {after}"
}

test "only two ordinary spaces count" {
  other = each("\t", "\n", "\u{a0}", "\u{3000}")
  keys = "Go" + each("{other} ", " {other}", "{other}  ", " {other} ")
  expect in_english(keys, periods: true) == keys
}

test "a space that was pasted, protected or taken back stays a space" {
  var editor = english_editor(periods: true, text: "Go ")
  expect play(edit editor, " ") == "Go  "

  editor = english_editor(periods: true, text: "Go")
  editor.protect([Protection { span: Span(0, 2), grows: true }])
  expect play(edit editor, "  ") == "Go  "

  expect in_english("go  ⌫⌫ ", periods: true) == "Go  "
}

test "the word stays as the first space left it" {
  expect in_english("x teh ⌫ so ", periods: true) == "X teh. So "
  expect in_english("add 1/2  so ", periods: true) == "Add ½. So "
  expect in_english("x fin  ", entries: [("fin", "fin!")], periods: true) == "X fin!  "
}

test "no entry takes the period or its spaces, and an entry's own space doesn't count" {
  expect in_english(
    "x a  b ",
    entries: [("a. b", "no"), (". ", "no"), ("a  ", "no")],
    periods: true,
  ) == "X a. B "
  expect in_english("x~ ", entries: [("~", " ")], periods: true) == "X  "
}

fn with_abbreviations(keys: Str) -> Text {
  listed: List<Str> = ["sq. ft.", "yd.", "op. café.", "op. teh.", "a. teh. b. c.", "b. c.", "i. e."]
  in_english(keys, listed, [("yd.", "yard"), ("cafe", "café"), ("prof", "teacher")], periods: true)
}

test "a period that makes an abbreviation causes no capital" {
  expect in_english("see dr  who etc  so e.g  it ", periods: true) == "See dr. who etc. so e.g. it "
  expect in_english("x (etc)  so ", periods: true) == "X (etc). So "
}

test "capitals that are rejected after the period teach an abbreviation" {
  expect in_english("x 9oz  of ⌫2oz  to ⌫3oz  in ⌫4oz  at ", periods: true)
    == "X 9oz. of 2oz. to 3oz. in 4oz. at "
}

test "a period that completes an abbreviation takes off the capitals inside it" {
  keys = each("x sq. ft  so ", "x sq  ft  so ", "x sq  ft. so ")
  expect with_abbreviations(keys) == "X sq. ft. so "
  expect with_abbreviations("sq. ft  ") == "Sq. ft. "
  expect with_abbreviations("x op. cafe  so ") == "X op. café. so "
  expect with_abbreviations("x sq. ft  ⌫") == "X sq. ft  "
}

test "nothing else in the words before the period changes" {
  expect with_abbreviations("x op. teh  so ") == "X op. The. So "
  expect with_abbreviations("x a. teh. b. c  ") == "X a. The. B. c. "
  expect with_abbreviations("x i. e  ") == "X I. e. "
}

test "spaces that stay spaces complete no abbreviation" {
  expect with_abbreviations("x  ⌫x  ⌫x  ⌫sq. ft  ") == "X  x  x  sq. Ft  "
}

test "the period ends the sentence where a table has replaced an abbreviation" {
  accepted = each("", "✓")
  expect with_abbreviations("x yd.  {accepted}so ") == "X yard. So "
  expect with_abbreviations("x prof  {accepted}so ") == "X teacher. So "
}

test "a part that has had an exception since goes back to its keys, to lose its capital" {
  var editor = english_editor(["op. café."], [("cafe", "café")], periods: true)
  expect play(edit editor, "x op. cafe ") == "X op. Café "
  editor.add_exception(:word("cafe"))
  expect play(edit editor, " ") == "X op. cafe. "
}

test "the end of a longer word on the screen starts no abbreviation" {
  var editor = english_editor(entries: [("w/", "with")], periods: true)
  editor.add_exception(:abbreviation("u. s."))
  _ = play(edit editor, "x u. s  w/")
  editor.move_caret(0)
  editor.move_caret(editor.text().size)
  expect play(edit editor, "u. s  ") == "X u. s. withu. S. "
}
