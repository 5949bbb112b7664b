// Laws about several calls. This file is only here for its proofs.

import ./autocorrect { Editor }
import ./src/learning { Learning, Patience }
import ./src/memory
import ./src/spans { Edit, edited }
import ./src/tracking { is_inside, landing }

// Rule 1, however many corrections the key makes, and whichever earlier ones they swallow. Returns
// false if it makes none.
pub fn press_then_backspace(edit editor: Editor, key: Char) -> Bool {
  spec own = Edit { span: (old editor).selection(), text: "{key}" }

  // The text is the old one with the key in it, and with what was typed under any correction that's
  // gone. No new one is left.
  claim if result {
    editor.text().bytes == (old editor).typed_with(own, editor.ids())
      and every id in editor.ids() { (old editor).ids().has(id) }
  }

  // So if none is gone, the key is all that has changed.
  claim if result and every id in (old editor).ids() { editor.ids().has(id) } {
    editor.text().bytes == edited((old editor).text().bytes, own.span, own.text.bytes)
  }

  earlier = editor.underlines().map(each => each.id)
  _ = editor.press(key)
  if editor.underlines().all(each => earlier.has(each.id)) { return false }

  prove own.span.end <= (old editor).text().size
  _ = editor.backspace()
  true
}

// Erasing isn't rejecting. Whatever the first Backspace takes back, the second leaves the memory as
// it was. Returns false if the key makes no correction.
pub fn press_then_erase(edit editor: Editor, key: Char) -> Bool {
  claim editor.memory() == (old editor).memory()

  earlier = editor.underlines().map(each => each.id)
  _ = editor.press(key)
  if editor.underlines().all(each => earlier.has(each.id)) { return false }

  _ = editor.backspace()
  _ = editor.backspace()
  true
}

// Rule 2. What a revert puts back outlasts any keys, wherever they're typed. Returns their edits.
pub fn revert_then_type(edit editor: Editor, id: Int, caret: Int, keys: Str) -> List<Edit> {
  claim every correction in (old editor).underlines() {
    if succeeds and correction.id == id {
      outlasts(correction.typed.bytes, correction.span.start, result, editor.text().bytes)
    }
  }

  _ = editor.revert(id)
  editor.move_caret(caret)
  editor.press_each(keys)
}

// Rule 3. So does what's pasted.
pub fn paste_then_type(edit editor: Editor, pasted: Str, caret: Int, keys: Str) -> List<Edit> {
  claim if succeeds {
    outlasts(pasted.bytes, (old editor).selection().start, result, editor.text().bytes)
  }

  _ = editor.paste(pasted)
  editor.move_caret(caret)
  editor.press_each(keys)
}

// Rule 12. So does what someone else puts beside the selection, when the writer then types over it.
pub fn note_then_type(edit editor: Editor, change: Edit, keys: Str) -> List<Edit> {
  claim if succeeds and not is_inside(change, (old editor).selection()) {
    outlasts(change.text.bytes, change.span.start, result, editor.text().bytes)
  }

  editor.note_edit(change)
  editor.press_each(keys)
}

// And when they paste over it, or cut it.
pub fn note_then_paste(edit editor: Editor, change: Edit, pasted: Str) -> List<Edit> {
  claim if succeeds and not is_inside(change, (old editor).selection()) {
    outlasts(change.text.bytes, change.span.start, result, editor.text().bytes)
  }

  editor.note_edit(change)
  editor.paste(pasted)
}

// Whether no edit touches a byte of `part`, which began at `start`, and `text` still has each one.
spec fn outlasts(part: [u8], start: Int, edits: [Edit], text: [u8]) -> Bool {
  every at in start..start + part.size {
    landing(at, 1, edits) is some(to) and text.get(to) == part[at - start]
  }
}

// Rule 8. What's loaded has every exception that was saved. Unless the patience is too low for the
// rejections, it has just the same exceptions and rejections, in the same order.
pub fn save_then_load(learning: Learning, patience: Patience) -> Learning {
  claim if succeeds {
    every exception in learning.exceptions { result.exceptions.has(exception) }
  }

  claim if succeeds and learning.is_up_to_date(patience) {
    result.exceptions.keys() == learning.exceptions.keys()
      and result.unexplained == learning.unexplained
  }

  memory.load(memory.save(learning), patience)
}
