// Draws what happens in a random session.

import autocorrect { Edit, Exception, Protection, Span }
import random { Rng }
import ./screen { Screen, shown }
import ./session { Session }

// `weight` is how often a step is drawn, among those that type no key.
table Step         | weight: Int {
  backspace        | 5
  select           | 1
  move_caret       | 1
  paste            | 1
  note_edit        | 1
  protect          | 1
  revert           | 1
  finish_word      | 1
  add_exception    | 1
  remove_exception | 1
  accept_within    | 1
  accept           | 1
  swap_memory      | 1
}

const weighted_steps: List<Step> = Step.all.flat_map(step => List.filled(step.weight, step))

pub const fragments: List<Str> = [
  "teh ", "teh", "i", "i.e. ", "omw,", "could of ", "would'nt ", "'tis ", "(c)", "--", "-", "...",
  "Dr. ", "é", "cafe\"", "1/2", "so ", "so. ", " ", " ", ",", ".", "?", "\"", "'", "\n", "🙂", "’",
  "u. s. ", "a.", "i. teh. ", " --", " -a", "teh-", "o'b@", "/", ":", "w/", "etc.", "ty!",
]

const exceptions: List<Exception> = [
  :word("cafe"),
  :word("teh"),
  :word("s"),
  :word("'tis"),
  :abbreviation("so. i."),
]

pub fn any_session(edit rng: Rng) -> Session {
  Session(patience: 1 + rng.below(3), double_space_period: rng.below(2) == 0)
}

pub fn any_of(texts: [Str], edit rng: Rng) -> Text { texts[rng.below(texts.size)] }

// Half of the time, this types a fragment.
pub fn take_any_step(edit session: Session, edit rng: Rng) {
  take_step(edit session, weighted_steps.get(rng.below(2 * weighted_steps.size)), edit rng)
}

// Few words and many Backspaces, so that rejections pile up for accepting and erasing to meet.
pub fn quarrel(edit session: Session, edit rng: Rng) {
  phrases: List<Str> = ["9oz. so ", "lb. so ", "oz. to ", "teh ", "teh\"", " \"", "a,b", "a  "]
  for key in any_of(phrases, edit rng).chars { session.press(key) }
  if rng.below(3) > 0 { session.backspace() }
  session.check()
  if rng.below(2) == 0 { take_keyless_step(edit session, edit rng) }
  if rng.below(4) == 0 { session.backspace() }
  session.check()
}

// Steps that are chosen one at a time would seldom spell out a long phrase.
pub fn play_phrases(phrases: [Str], seed: u32) {
  var rng = random.new(seed)
  var session = any_session(edit rng)
  for _ in 0..10 {
    type_among_steps(edit session, any_of(phrases, edit rng), edit rng)
    if rng.below(2) == 0 { retype(edit session, edit rng) }
    if rng.below(2) == 0 {
      type_among_steps(edit session, any_of(fragments, edit rng), edit rng)
    }
  }
}

fn take_keyless_step(edit session: Session, edit rng: Rng) {
  take_step(edit session, weighted_steps[rng.below(weighted_steps.size)], edit rng)
}

// With no step, this types a fragment.
fn take_step(edit session: Session, step: Step?, edit rng: Rng) {
  fragment = any_of(fragments, edit rng)
  span = any_span(session.screen, edit rng)
  keyless = step else {
    for key in fragment.chars { session.press(key) }
    return
  }

  match keyless {
    :backspace => session.backspace()
    :select => session.select(span)
    :move_caret => session.select(Span(span.end, span.end))
    :paste => session.paste(fragment)
    :note_edit => {
      session.note_edit(Edit { span, text: if rng.below(2) == 0 { fragment } else { "" } })
      if rng.below(2) == 0 { session.backspace() }
    }
    :protect => session.protect(any_protections(session.screen, edit rng))
    :revert => if rng.choice(session.editor.underlines())?.id is some(id) { session.revert(id) }
    :finish_word => session.finish_word()
    :add_exception => session.add_exception(exceptions[rng.below(exceptions.size)])
    :remove_exception => if rng.choice(session.editor.exceptions()) is some(exception) {
      session.remove_exception(exception)
    }
    :accept_within => {
      whole = Span(0, session.editor.text().size)
      session.accept(if rng.below(3) == 0 { whole } else { span }, none)
    }
    :accept => if rng.choice(copy session.editor.underlines()) is some(underline) {
      session.accept(underline.span, underline.id)
    }
    :swap_memory => session.swap_memory()
  }
}

// Types a phrase, though a key may be pasted, or may follow some other step.
fn type_among_steps(edit session: Session, phrase: Str, edit rng: Rng) {
  for key in phrase.chars {
    if rng.below(6) == 0 { interrupt(edit session, edit rng) }
    if rng.below(20) == 0 { session.paste("{key}") } else { session.press(key) }
    session.check()
  }
}

// Something happens between two keys of a phrase, and the caret then comes back.
fn interrupt(edit session: Session, edit rng: Rng) {
  after = session.screen.text().size - session.screen.selection.end
  if rng.below(2) == 0 { session.select(Span(0, 0)) }
  take_keyless_step(edit session, edit rng)
  session.check()
  text = session.screen.text()
  caret = text.size - text.last_bytes(after).size
  session.select(Span(caret, caret))
}

// Types some text again over itself, which finishes its words in the middle of a phrase.
fn retype(edit session: Session, edit rng: Rng) {
  span = any_span(session.screen, edit rng)
  (start, end) = session.screen.indexes(span)
  pressed = shown(session.screen.cells[start..end]).lower_ascii()
  session.select(span)
  for key in pressed.chars { session.press(key) }
  if rng.below(2) == 0 { session.finish_word() }
  session.check()
  size = session.screen.text().size
  session.select(Span(size, size))
}

// Half of these start near the caret, where they're likeliest to matter.
fn any_span(screen: Screen, edit rng: Rng) -> Span {
  size = screen.cells.size
  start = if rng.below(2) == 0 {
    rng.below(size + 1)
  } else {
    (screen.caret() + 2 - rng.below(10)).clamp(0, size)
  }

  Span(screen.position(start), screen.position(min(start + rng.below(5), size)))
}

// Up to three spans, which may overlap. Some end at the caret, where the next key meets their edge.
fn any_protections(screen: Screen, edit rng: Rng) -> List<Protection> {
  List.filled_by(rng.below(4), _ => {
    span = if rng.below(4) == 0 { screen.selection } else { any_span(screen, edit rng) }
    Protection { span, grows: rng.below(2) == 0 }
  })
}
