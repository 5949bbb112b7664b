// Two Backspaces in a row are erasing, and reject nothing.

import autocorrect { Edit, Editor, Exception, Protection, Span }
import ./typing { english_editor, has_counts, play }

test "backing over typos and stray quotes leaves no count" {
  (keys, shown) = each(
    ("x teh ⌫⌫⌫⌫he teh ⌫⌫⌫⌫he teh ⌫⌫⌫⌫he teh ", "X the the the the "),
    ("x a'⌫⌫ b'⌫⌫ c'⌫⌫ it's ", "X a b c it’s "),
  )

  var editor = english_editor()
  expect play(edit editor, keys) == shown
  expect has_counts(editor, []) and editor.exceptions().is_empty()
}

test "the exception that the first Backspace taught goes too, and a third undoes no more" {
  var editor = english_editor()
  _ = play(edit editor, "x teh ⌫teh ⌫teh ⌫")
  expect editor.exceptions() == [Exception.word("teh")]
  for shown in ["X teh teh teh", "X teh teh te"] {
    expect play(edit editor, "⌫") == shown
    expect editor.exceptions().is_empty() and has_counts(editor, [(:word("teh"), 2)])
  }
}

test "erasing puts the whole memory back, with the rejections that an exception had explained" {
  keys = each("oz. in ", `oz. in"`, "lb. of ", "a ,b", "a ,\"", "---", "teh ")
  var editor = english_editor()
  _ = play(edit editor, "x oz. of ⌫teh ⌫oz. to ⌫kg. of ⌫")
  before = editor.memory()
  _ = play(edit editor, "{keys}⌫")
  expect editor.memory() != before
  _ = play(edit editor, "⌫")
  expect editor.memory() == before
}

fn Editor.insert(edit self, at: Size) { @note_edit(Edit { span: Span(at, at), text: "é" }) }

// Each comes between two Backspaces in "So on teh |end", where the first took back "the".
table Step       | ends_chance: Bool {
  key            | true
  paste          | true
  revert         | true
  caret_move     | true
  edit_at_start  | true
  edit_at_caret  | true
  edit_twice     | true
  load           | true
  accept         | true
  add            | true
  remove         | true
  same_caret     | false
  bad_caret      | false
  edit_before    | false
  edit_after     | false
  revert_gone    | false
  accept_gone    | false
  accept_nothing | false
  finish_nothing | false
  protect        | false
  save           | false
  bad_load       | false
}

test "what ends `right after` ends the chance, and so does a change to the memory" {
  step = each(Step.all)
  var editor = english_editor(text: "end")
  editor.move_caret(0)
  _ = play(edit editor, "so on teh ⌫")
  match step {
    :key => _ = editor.press('x')
    :paste => _ = editor.paste("")
    :revert => _ = editor.revert(editor.underlines()[0].id)
    :caret_move => editor.move_caret(9)
    :edit_at_start => editor.insert(6)
    :edit_at_caret => editor.insert(10)
    :edit_twice => for at in [3, 8] { editor.insert(at) }
    :load => editor.load_memory(editor.memory())
    :accept => editor.accept(editor.underlines()[0].id)
    :add => editor.add_exception(:word("adn"))
    :remove => editor.remove_exception(:word("adn"))
    :same_caret => editor.move_caret(10)
    :bad_caret => editor.move_caret(99) catch _ {}
    :edit_before => for at in [5, 7] { editor.insert(at) }
    :edit_after => editor.insert(11)
    :revert_gone => _ = editor.revert(99)
    :accept_gone => editor.accept(99)
    :accept_nothing => editor.accept_within(Span(1, 13))
    :finish_nothing => _ = editor.finish_word()
    :protect => editor.protect([Protection { span: Span(6, 10) }])
    :save => _ = editor.memory()
    :bad_load => editor.load_memory("hello") catch _ {}
  }

  _ = editor.backspace()
  expect editor.rejection_counts().has(:word("teh")) == step.ends_chance
}

test "a word that's finished in between is taken back and erased by itself" {
  var editor = english_editor()
  _ = play(edit editor, "x a,i⌫")
  _ = editor.finish_word()
  expect editor.text() == "X a,I" and play(edit editor, "⌫⌫") == "X a,"
  expect has_counts(editor, [(:spacing(","), 1)])
}

test "a revert is never undone by Backspace" {
  var editor = english_editor()
  _ = play(edit editor, "So teh ")
  _ = editor.revert(editor.underlines()[0].id)
  expect play(edit editor, "⌫⌫") == "So te" and has_counts(editor, [(:word("teh"), 1)])
}
