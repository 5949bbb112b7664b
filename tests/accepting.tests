// The host accepts corrections that the writer has kept.

import autocorrect { BadPosition, Editor, Exception, Span }
import ./typing { english_editor, has_counts, in_english, play }

fn Editor.id_of(self, shown: Str) -> Int {
  @underlines().first_where(each => each.shown == shown)?.id else panic("it's underlined")
}

fn Editor.underlined(self) -> Text { @underlines().map(each => each.shown).join(" ") }

test "an accepted correction can't be taken back, and only the latest ends `right after`" {
  (word, underlined, shown) = each(("the", "X and", "X the adn "), ("and", "X the", "X the and"))
  var editor = english_editor()
  _ = play(edit editor, "x teh adn ")
  id = editor.id_of(word)
  editor.accept(id)
  expect editor.text() == "X the and " and editor.underlined() == underlined

  editor.accept(id)
  expect editor.revert(id).is_empty() and editor.underlined() == underlined
  expect play(edit editor, "⌫") == shown
}

test "accepting either of a key's two corrections leaves the other to be reverted" {
  (accepted, other, shown) = each(("the", "”", `So the"`), ("”", "the", "So teh”"))
  var editor = english_editor()
  _ = play(edit editor, `So teh"`)
  editor.accept(editor.id_of(accepted))
  var erasing = copy editor
  expect play(edit erasing, "⌫") == "So the"
  _ = editor.revert(editor.id_of(other))
  expect editor.text() == shown
}

test "a span accepts just the corrections that lie wholly inside it" {
  (start, end, underlined) =
    each((0, 8, "and"), (2, 5, "X and"), (3, 9, "X the"), (3, 4, "X the and"), (5, 5, "X the and"))

  var editor = english_editor()
  _ = play(edit editor, "x teh adn ")
  editor.accept_within(Span(start, end))
  expect editor.text() == "X the and " and editor.underlined() == underlined
}

test "a bad span accepts nothing" {
  end = each(6, 9)
  var editor = english_editor()
  _ = play(edit editor, "x teh'")
  expect editor.accept_within(Span(0, end)) fails BadPosition { position: end }
  expect editor.underlined() == "X ’"
}

test "an accepted correction is never swallowed or withdrawn" {
  (keys, shown) = each(
    ("a --✓- ", "A –- "),
    ("So --✓all ", "So –all "),
    ("So teh.✓com ", "So the.com "),
    ("So teh-✓x@y ", "So the-x@y "),
    ("So u. s. ✓a. so ", "So u. S. a. so "),
    ("So. it'✓s ", "So. it’s "),
  )

  expect in_english(keys, ["u. s. a."]) == shown
}

test "accepting cancels one rejection" {
  var editor = english_editor()
  expect play(edit editor, "x i ⌫i ⌫i ✓") == "X i i I "
  expect editor.underlines().is_empty() and has_counts(editor, [(:word("i"), 1)])
  expect play(edit editor, "i ⌫i ") == "X i i I i I " and editor.exceptions().is_empty()
  _ = play(edit editor, "⌫")
  expect editor.exceptions() == [Exception.word("i")]
}

test "nothing is stored up against later rejections" {
  var editor = english_editor()
  _ = play(edit editor, each("x i i ✓i ⌫i ⌫i ⌫", "x i ⌫i i i ✓i ⌫i ⌫i ⌫"))
  expect editor.exceptions() == [Exception.word("i")]
}

test "each suspect loses its oldest rejection, which goes on counting towards its other one" {
  var editor = english_editor()
  _ = play(edit editor, "x oz. of ⌫oz. to ⌫lb. in ⌫oz. in ✓")
  expect has_counts(editor, [
    (:word("of"), 1),
    (:abbreviation("oz."), 1),
    (:word("to"), 1),
    (:abbreviation("lb."), 1),
  ])

  // The rejection of "Of" is no longer one that "oz." explains.
  _ = play(edit editor, "oz. at ⌫oz. by ⌫")
  expect editor.exceptions() == [Exception.abbreviation("oz.")]
  expect has_counts(editor, [(:word("of"), 1), (:abbreviation("lb."), 1)])
}

test "a correction that an exception would now prevent cancels nothing, and the exception stays" {
  var editor = english_editor()
  _ = play(edit editor, "x lb. of ⌫oz. of ")
  editor.add_exception(:abbreviation("oz."))
  before = editor.memory()
  _ = play(edit editor, "✓")
  expect editor.memory() == before
}

test "a quote that's accepted cancels a rejection, though its key corrected a word too" {
  var editor = english_editor()
  _ = play(edit editor, `x "⌫ teh ⌫teh"✓`)
  expect has_counts(editor, [])
}

test "a correction that's withdrawn, swallowed or edited by hand counts neither way" {
  var editor = english_editor()
  _ = play(edit editor, "x teh ⌫--⌫ " + each("teh.com ", "--all ", "--- ", "teh x⌫⌫⌫e ") + "✓")
  expect has_counts(editor, [(:word("teh"), 1), (:word("--"), 1)])
}
