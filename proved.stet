// Laws about several calls. This file is only here for its proofs.

import ./autocorrect { Editor }
import ./src/document { Document, Proposal }
import ./src/learning { Exception, Learning, Patience, times }
import ./src/memory
import ./src/originals { uncorrected }
import ./src/spans { Edit, edited }
import ./src/tracking { is_inside, landing }

// Rule 1, however many corrections the key makes, and whichever earlier ones they swallow. Returns
// false if it makes none.
pub fn press_then_backspace(edit editor: Editor, key: Char) -> Bool {
  spec own = Edit { span: (old editor).selection(), text: "{key}" }

  // The text is the old one with the key in it, and with what was typed under any correction that's
  // gone. No new one is left.
  claim if result {
    editor.text().bytes == (old editor).typed_with(own, editor.ids())
      and every id in editor.ids() { (old editor).ids().has(id) }
  }

  // So if none is gone, the key is all that has changed.
  claim if result and every id in (old editor).ids() { editor.ids().has(id) } {
    editor.text().bytes == edited((old editor).text().bytes, own.span, own.text.bytes)
  }

  earlier = editor.underlines().map(each => each.id)
  _ = editor.press(key)
  if editor.underlines().all(each => earlier.has(each.id)) { return false }

  prove own.span.end <= (old editor).text().size
  _ = editor.backspace()
  true
}

// Erasing isn't rejecting. Whatever the first Backspace takes back, the second leaves the memory as
// it was. Returns false if the key makes no correction.
pub fn press_then_erase(edit editor: Editor, key: Char) -> Bool {
  claim editor.memory() == (old editor).memory()

  earlier = editor.underlines().map(each => each.id)
  _ = editor.press(key)
  if editor.underlines().all(each => earlier.has(each.id)) { return false }

  _ = editor.backspace()
  _ = editor.backspace()
  true
}

// Rule 2. What a revert puts back outlasts any keys, wherever they're typed. Returns their edits.
pub fn revert_then_type(edit editor: Editor, id: Int, caret: Int, keys: Str) -> List<Edit> {
  claim every correction in (old editor).underlines() {
    if succeeds and correction.id == id {
      outlasts(correction.typed.bytes, correction.span.start, result, editor.text().bytes)
    }
  }

  _ = editor.revert(id)
  editor.move_caret(caret)
  editor.press_each(keys)
}

// Rule 3. So does what's pasted.
pub fn paste_then_type(edit editor: Editor, pasted: Str, caret: Int, keys: Str) -> List<Edit> {
  claim if succeeds {
    outlasts(pasted.bytes, (old editor).selection().start, result, editor.text().bytes)
  }

  _ = editor.paste(pasted)
  editor.move_caret(caret)
  editor.press_each(keys)
}

// Rule 12. So does what someone else puts beside the selection, when the writer then types over it.
pub fn note_then_type(edit editor: Editor, change: Edit, keys: Str) -> List<Edit> {
  claim if succeeds and not is_inside(change, (old editor).selection()) {
    outlasts(change.text.bytes, change.span.start, result, editor.text().bytes)
  }

  editor.note_edit(change)
  editor.press_each(keys)
}

// And when they paste over it, or cut it.
pub fn note_then_paste(edit editor: Editor, change: Edit, pasted: Str) -> List<Edit> {
  claim if succeeds and not is_inside(change, (old editor).selection()) {
    outlasts(change.text.bytes, change.span.start, result, editor.text().bytes)
  }

  editor.note_edit(change)
  editor.paste(pasted)
}

// Whether no edit touches a byte of `part`, which began at `start`, and `text` still has each one.
spec fn outlasts(part: [u8], start: Int, edits: [Edit], text: [u8]) -> Bool {
  every at in start..start + part.size {
    landing(at, 1, edits) is some(to) and text.get(to) == part[at - start]
  }
}

// Taking back a correction that has just been made leaves what was typed in its span, even under
// the corrections that it swallowed. If there were none, that's the text as it was.
pub fn correct_then_revert(edit document: Document, proposal: Proposal) -> Bool {
  spec span = proposal.span
  spec text = (old document.text).bytes

  claim if result {
    document.text.bytes
      == edited(text, span, uncorrected(text, old document.corrections, span.start, span.end))
  }

  claim if not (old document.corrections).any(earlier => earlier.span.overlaps(span)) {
    document.text == old document.text
  }

  id = document.correct(proposal) else return false
  _ = document.revert(id)
  true
}

// Rule 8. What's loaded has every exception that was saved. Unless the patience is too low for the
// rejections, it has just the same exceptions and rejections, in the same order.
pub fn save_then_load(learning: Learning, patience: Patience) -> Learning {
  claim if succeeds {
    every exception in learning.exceptions { result.exceptions.has(exception) }
  }

  claim if succeeds and learning.is_up_to_date(patience) {
    result.exceptions.keys() == learning.exceptions.keys()
      and result.unexplained == learning.unexplained
  }

  memory.load(memory.save(learning), patience)
}

// A correction that's been rejected often enough is no longer allowed, whatever else was rejected
// in between. Each correction is given by its suspects.
pub fn keep_rejecting(
  edit learning: Learning,
  history: [List<Exception>],
  patience: Patience,
  unwanted: List<Exception>,
) {
  require not unwanted.is_empty()

  claim if times(history, unwanted) >= patience { not learning.allows(unwanted) }

  for at, suspects in history {
    invariant if learning.allows(unwanted) {
      times(history[..at], unwanted) < patience
        and times(history[..at], unwanted) <= times(learning.unexplained, unwanted)
    }

    reject_once(edit learning, suspects, patience, unwanted)
  }
}

fn reject_once(
  edit learning: Learning,
  suspects: List<Exception>,
  patience: Patience,
  unwanted: List<Exception>,
) {
  require not unwanted.is_empty()

  claim if learning.allows(unwanted) { (old learning).allows(unwanted) }
  claim if learning.allows(unwanted) {
    times(learning.unexplained, unwanted) == times(old learning.unexplained + [suspects], unwanted)
  }

  claim if learning.allows(unwanted) and suspects == unwanted {
    times(old learning.unexplained, unwanted) + 1 < patience
  }

  proof each_counts_against(learning.unexplained, unwanted, unwanted[0])
  spec counted = learning.unexplained + [suspects]
  learning.reject(suspects, patience)
  prove every culprit in suspects {
    if not unwanted.has(culprit) {
      times(counted.filter(each => not each.has(culprit)), unwanted) == times(counted, unwanted)
    }
  } by {
    others_are_kept(counted, unwanted, culprit)
  }
}

proof fn each_counts_against(
  rejections: [List<Exception>],
  unwanted: [Exception],
  suspect: Exception,
) {
  require unwanted.has(suspect)

  claim times(rejections, unwanted) <= rejections.count(suspects => suspects.has(suspect))
}

proof fn others_are_kept(rejections: [List<Exception>], unwanted: [Exception], culprit: Exception) {
  claim if not unwanted.has(culprit) {
    times(rejections.filter(each => not each.has(culprit)), unwanted) == times(rejections, unwanted)
  }

  if rejections.size > 0 {
    others_are_kept(rejections[..rejections.size - 1], unwanted, culprit)
  }
}
