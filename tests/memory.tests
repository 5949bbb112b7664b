// Saving an editor's memory, and loading it in another.

import autocorrect { BadMemory, Editor, Exception, Patience }
import ./typing { english_editor, has_counts, play }

// An empty editor with the starter tables, and another one's memory.
fn successor(earlier: Editor, patience: Patience = 3) -> Editor {
  var editor = english_editor(patience: patience)
  editor.load_memory(earlier.memory())
  editor
}

fn after(keys: Str) -> Editor {
  var editor = english_editor()
  _ = play(edit editor, keys)
  editor
}

test "one rejection in each text adds up" {
  var second = successor(after("x teh ⌫"))
  _ = play(edit second, "x teh ⌫")
  expect has_counts(second, [(:word("teh"), 2)]) and second.exceptions().is_empty()

  var third = successor(second)
  _ = play(edit third, "x teh ⌫")
  var fourth = successor(third)
  expect play(edit fourth, "x teh ") == "X teh "
  expect successor(second, patience: 2).exceptions() == [Exception.word("teh")]
}

test "a loaded rejection still ties its two suspects together" {
  first = after("x oz. of ⌫oz. to ⌫")
  expect has_counts(first, [(:abbreviation("oz."), 2), (:word("of"), 1), (:word("to"), 1)])

  var second = successor(first)
  _ = play(edit second, "x oz. in ⌫")
  expect second.exceptions() == [Exception.abbreviation("oz.")] and has_counts(second, [])
}

test "a lower patience makes the rejections again in order, and a higher one keeps the exceptions" {
  first = after("x adn ⌫adn ⌫adn ⌫lb. of ⌫teh ⌫oz. of ⌫oz. to ⌫teh ⌫")
  lower = successor(first, patience: 2)
  expect lower.exceptions() == [Exception.word("adn"), :word("of"), :word("teh")]
  expect has_counts(lower, [(:abbreviation("oz."), 1), (:word("to"), 1)])
  expect successor(first, patience: 9).memory() == first.memory()
}

const awkward: List<Exception> = [:quote('"'), :spacing("  "), :word("a,b\\c\nd")]

fn with_exceptions(exceptions: [Exception]) -> Editor {
  var editor = english_editor()
  for exception in exceptions { editor.add_exception(exception) }
  editor
}

expect successor(with_exceptions(awkward)).exceptions() == awkward

test "any exceptions come back, in order" (exceptions: List<Exception>) {
  first = with_exceptions(exceptions)
  expect successor(first).exceptions() == first.exceptions()
}

test "every character comes back" {
  set_time_limit(120s)
  plane = each(0..=16)
  word = Text.from_chars(List.filled_by(0x10000, at => Char.of(u32(plane * 0x10000 + at)) else ' '))

  first = with_exceptions([:word(word), :abbreviation(word), :spacing(word)])
  expect successor(first).exceptions() == first.exceptions()
}

test "a memory holds nothing else of the text, and this form of it goes on loading" {
  saved = `{"exceptions":[{"word":"teh"},{"quote":"'"},{"spacing":","}],`
    + `"rejections":[[{"abbreviation":"oz."},{"word":"of"}]]}`

  var editor = with_exceptions([:word("teh"), :quote('\''), :spacing(",")])
  _ = play(edit editor, "my secret adn 1234oz. of ⌫more ")
  expect editor.memory() == saved

  var other = english_editor()
  other.load_memory(saved)
  expect other.memory() == saved
}

test "a text that isn't a whole saved memory is refused, and changes nothing" {
  saved = with_exceptions(awkward).memory()
  others: List<Text> = [
    "hello",
    "\{}",
    "null",
    saved + saved,
    `{"exceptions":[]}`,
    `{"exceptions":[],"rejections":[],"text":""}`,
    `{"exceptions":[{"name":"teh"}],"rejections":[]}`,
    `{"exceptions":[{"word":"TEH"}],"rejections":[]}`,
    `{"exceptions":[{"word":"teh"},{"word":"teh"}],"rejections":[]}`,
    `{"exceptions":[{"word":"teh"}],"rejections":[[{"word":"teh"}]]}`,
    `{"exceptions":[],"rejections":[[]]}`,
    `{"exceptions":[],"rejections":[[{"abbreviation":"oz"}]]}`,
    `{"exceptions":[],"rejections":[[{"word":"teh"},{"word":"teh"}]]}`,
  ]

  var editor = after("x adn ⌫adn ⌫adn ⌫teh ⌫")
  for text in others + List.filled_by(saved.size, end => "{saved[..end]}") {
    expect editor.load_memory(text) fails BadMemory {}
    expect editor.exceptions() == [Exception.word("adn")]
    expect has_counts(editor, [(:word("teh"), 1)])
  }
}

test "loading replaces the memory, and leaves the text, its underlines and Backspace" {
  var editor = after("x i ⌫i ⌫i ⌫adn ⌫teh ")
  underlines = copy editor.underlines()
  editor.load_memory(after("x teh ⌫").memory())
  expect editor.text() == "X i i i adn the " and editor.underlines() == underlines
  expect play(edit editor, "⌫") == "X i i i adn teh "
  expect editor.exceptions().is_empty() and has_counts(editor, [(:word("teh"), 2)])
}
