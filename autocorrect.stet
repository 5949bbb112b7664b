// Corrects text as someone types, and lets them take each correction back.
//
// Keep an Editor beside each text field, and pass it whatever the writer does. A call that changes
// the text returns edits, which the host makes to its own copy, in order. They include the
// keystroke itself. Every position counts UTF-8 bytes.
//
// The claims use the terms of src/originals.stet for what was typed, and of src/tracking.stet for
// what edits leave alone.

pub module

import unicode
import ./src/actions
import ./src/addresses
import ./src/context { Context }
import ./src/document { Document }
import ./src/keystrokes
import ./src/learning { Learning, times }
import ./src/memory
import ./src/originals { has_same_keys }
import ./src/proposals
import ./src/protection
import ./src/rules
import ./src/spans { edited, replayed }
import ./src/tracking { keeps, keeps_selection, landing, spares, writes_off_limits }

pub type Patience = learning.Patience

pub type Span = spans.Span
pub type Edit = spans.Edit
pub type Rules = rules.Rules
pub type EmptyEntry = rules.EmptyEntry
pub type Correction = document.Correction
pub type Protection = protection.Protection
pub type Exception = learning.Exception
pub type Kind = document.Kind
pub type BadMemory = memory.BadMemory

// A position was outside the text, or inside a character. The call changed nothing.
pub data BadPosition { position: Int }

BadPosition is Shown {
  fn text(self) -> Text {
    "byte {@position} is outside the text, or inside a character"
  }
}

// A Backspace that took corrections back, which the next one would show to have been erasing.
data TakenBack {
  // How far before the caret the text that it put back starts.
  distance: Size,
  learning_before: Learning,
}

pub type Editor {
  rules: Rules,
  document: Document,
  learning: Learning,
  // The ids of the corrections that a Backspace would take back, in the order they were made.
  latest: List<Int> = [],
  taken_back: TakenBack? = none,
}
  claim @document.unsent.is_empty()
  claim every pub method except [
    backspace,
    revert,
    accept,
    accept_within,
    add_exception,
    remove_exception,
    load_memory,
  ] { identical(@learning, old @learning) }
  claim @learning.is_up_to_date(@rules.patience)
  claim if @taken_back is some(last) { last.learning_before.is_up_to_date(@rules.patience) }

// Starts with the caret at the end of `text`, which is left alone as if it had been pasted.
pub fn Editor.new(take rules: Rules, text: Str = "") -> Editor {
  claim result.text() == text and every at in 0..text.size { result.document.is_settled_at(at) }

  Editor { rules, document: Document(text), learning: Learning() }
}

pub fn Editor.text(self) -> Str { @document.text }

// What's selected. An empty span is a caret.
pub fn Editor.selection(self) -> Span { @document.selection }

// The corrections that stand in the text, from first to last. Each has the span to underline.
pub fn Editor.underlines(self) -> [Correction] { @document.corrections }

// The ids of the corrections that stand.
pub spec fn Editor.ids(self) -> [Int] { @underlines().map(each => each.id) }

// What the text would be after a change by hand, with all but the `kept` corrections taken back.
pub spec fn Editor.typed_with(self, change: Edit, kept: [Int]) -> [u8] {
  claim if change.span.end <= @text().size and every id in @ids() { kept.has(id) } {
    result == edited(@text().bytes, change.span, change.text.bytes)
  } by {
    originals.all_kept(@document, kept)
  }

  @document.original_with(change, kept)
}

// Types one character over the selection, and makes the corrections that it calls for.
pub fn Editor.press(edit self, key: Char) -> List<Edit> {
  claim replayed((old self).text().bytes, result) == @text().bytes
  claim keeps(@document, old @document, result)
  claim spares(old @document, result, (old self).selection())
  claim @selection().is_empty()

  // The first edit is the key, which is left alone too if it was typed in a protected span.
  claim result.first() is some(own) and own.span == (old self).selection() and own.text == "{key}"
  claim if (old self).protected().any(each => each.surrounds(result[0].span)) {
    every at in result[0].span.start..result[0].span.start + result[0].text.size {
      landing(at, 1, result[1..]) is some(to) and @document.is_protected_at(to)
    }
  }

  // Under its corrections, the text is the old one with the key in it.
  claim every kept: List<Int> {
    if (old @document).has_all(kept) and @document.has_all(kept) {
      @document.original(kept) == (old self).typed_with(result[0], kept)
    }
  }

  claim @offers_back(old self)
  claim @has_heeded(old self)

  proof learning.allowed_is_seldom_rejected(@learning, @rules.patience)
  @taken_back = none
  @latest = keystrokes.press(edit @document, @rules, @learning, @latest, key)
  @document.take_edits()
}

// Presses a key for each character, as when an input method commits a word. For Backspace, what the
// writer sees as one character is one key, such as "\r\n" or an emoji of several Chars.
pub fn Editor.press_each(edit self, keys: Str) -> List<Edit> {
  claim replayed((old self).text().bytes, result) == @text().bytes
  claim keeps(@document, old @document, result)
  claim spares(old @document, result, (old self).selection())
  claim @has_heeded(old self)

  proof learning.allowed_is_seldom_rejected(@learning, @rules.patience)
  var edits = List<Edit>()
  for (at, key) in unicode.char_indices(keys) {
    invariant @selection().is_empty() or (edits.is_empty() and identical(@document, old @document))
    invariant @document.adds_only_allowed(old @document, @learning)

    spec before = @document
    latest = @latest
    more = @press(key)
    if not latest.is_empty() and more.size == 1 and unicode.grapheme_start(keys, at) < at {
      @latest = latest
    }

    proof tracking.more_edits(@document, before, old @document, edits, more)
    proof spans.replay_in_parts((old self).text().bytes, edits, more)
    edits.append(more)
  }

  edits
}

// Corrects the word before the caret as a boundary would, such as before a message is sent. A
// caret in the middle of a word or an address finishes nothing.
pub fn Editor.finish_word(edit self) -> List<Edit> {
  claim replayed((old self).text().bytes, result) == @text().bytes
  claim keeps(@document, old @document, result)
  claim spares(old @document, result, Span(0, 0))
  claim has_same_keys(@document, old @document)
  claim if result.is_empty() { @latest == old @latest } else { @offers_back(old self) }
  claim @has_heeded(old self)

  proof learning.allowed_is_seldom_rejected(@learning, @rules.patience)
  caret = @selection().end
  if not @selection().is_empty() or addresses.carries_on(@text()[caret..]) { return [] }

  context = Context { document: @document, rules: @rules, learning: @learning }
  chosen = proposals.finish_word(context, caret)
  made = actions.carry_out(edit @document, @learning, chosen)
  edits = @document.take_edits()
  if not edits.is_empty() {
    @move_on()
    @latest = made
  }

  edits
}

// Right after a correction, puts back what was typed and deletes nothing. Otherwise it deletes the
// selection, or the character that the writer sees before the caret. Two in a row are erasing, so
// the second undoes what the first counted and taught.
pub fn Editor.backspace(edit self) -> List<Edit> {
  claim replayed((old self).text().bytes, result) == @text().bytes
  claim keeps(@document, old @document, result)

  claim @latest.is_empty()
  claim if (old @latest).is_empty() and old @taken_back is some(last) {
    identical(@learning, last.learning_before)
  } else {
    @has_counted(old self, (old @latest).reversed().filter(id => (old self).is_rejected(id)))
  }

  claim if (old @latest).is_empty() {
    @taken_back is none
  } else {
    @taken_back is some(last) and identical(last.learning_before, old @learning)
  }

  // The latest corrections give way to what was typed, for good, and the others stay.
  claim if not (old @latest).is_empty() {
    has_same_keys(@document, old @document)
      and @text().bytes == (old @document).original(@ids())
      and writes_off_limits(@document, old @document, result)
      and every id: Int {
        @document.has(id) == ((old @document).has(id) and not (old @latest).has(id))
      }
  }

  claim if (old @latest).is_empty() {
    result.size <= 1 and result.all(each => each.text.is_empty())
  }

  if @latest.last() is some(leftmost) {
    start = @standing(leftmost).span.start
    learning_before = @learning
    @reject_latest()

    // What holds of no edits goes on holding after each revert.
    proof tracking.no_edits(@document, @document)
    for index, id in reverse @latest.take() {
      invariant every other: Int {
        @document.has(other)
          == ((old @document).has(other) and not (old @latest)[index..].has(other))
      }

      spec before = @document
      correction = @document.revert(id) else panic("the latest corrections still stand")
      proof tracking.chain(@document, before, old @document, Span(0, 0))
      proof tracking.one_revert(@document, before, old @document, Edit {
        span: correction.span,
        text: correction.typed,
      })
    }

    proof originals.all_kept(@document, @ids())
    prove @document.has_all(@ids()) and (old @document).has_all(@ids())
    @taken_back = TakenBack { distance: @document.selection.end - start, learning_before }
    return @document.take_edits()
  }

  if @taken_back.take() is some(last) { @learning = last.learning_before }

  caret = @selection().end
  if @selection().is_empty() and caret > 0 {
    @document.select(Span(unicode.grapheme_start(@text(), caret - 1), caret))
  }

  @document.write_at_caret("", is_typed: false)
  @document.take_edits()
}

// Takes back any correction that still stands, as when the writer clicks its underline. Returns no
// edits if it's gone.
pub fn Editor.revert(edit self, id: Int) -> List<Edit> {
  claim replayed((old self).text().bytes, result) == @text().bytes
  claim keeps(@document, old @document, result)

  claim if not (old @document).has(id) { result.is_empty() and identical(self, old self) }
  claim every correction in (old self).underlines() {
    if correction.id == id {
      result == [Edit { span: correction.span, text: correction.typed }]
        and @document.follows(old @document, result[0], true)
    }
  }

  claim every other: Int {
    @document.has(other) == ((old @document).has(other) and other != id)
  }

  claim @has_counted(old self, if (old @document).has(id) { [id] } else { [] })

  correction = @document.revert(id) else return []
  @learning.reject(correction.suspects, @rules.patience)
  edits = @document.take_edits()
  @move_on()
  edits
}

// Keeps a correction for good. It loses its underline, and its text is left alone as if it had been
// pasted. It cancels the oldest rejection of each exception that rejecting it would have counted
// towards. An id that's gone does nothing.
pub fn Editor.accept(edit self, id: Int) {
  claim if not (old @document).has(id) { identical(self, old self) }
  claim every correction in (old self).underlines() {
    if correction.id == id { @has_accepted(old self, correction.span) }
  }

  span = @underlines().last_where(each => each.id == id)?.span else return
  @accept_all(span)
}

// Accepts each correction that lies wholly inside a span, as when a message is sent.
pub fn Editor.accept_within(edit self, span: Span) fails BadPosition {
  claim fails == not span.fits((old self).text())
  claim if succeeds { @has_accepted(old self, span) } else { identical(self, old self) }

  @check_span(span)
  @accept_all(span)
}

// Replaces the selection with `text`, which is never corrected. To cut, paste "".
pub fn Editor.paste(edit self, text: Str) -> List<Edit> {
  claim replayed((old self).text().bytes, result) == @text().bytes
  claim keeps(@document, old @document, result)

  claim @document.follows(old @document, Edit { span: (old self).selection(), text }, true)

  @move_on()
  @document.write_at_caret(text, is_typed: false)
  @document.take_edits()
}

pub fn Editor.move_caret(edit self, position: Int) fails BadPosition {
  claim @document.is_marked_as(old @document) and @protected() == (old self).protected()
  claim if succeeds { @selection() == Span(position, position) }

  @select(position, position)
}

// Selects the text between two positions, which may come in either order.
pub fn Editor.select(edit self, anchor: Int, head: Int) fails BadPosition {
  claim @document.is_marked_as(old @document) and @protected() == (old self).protected()
  claim if succeeds { @selection() == Span(min(anchor, head), max(anchor, head)) }
  claim if @selection() == (old self).selection() { @latest == old @latest }

  span = Span(@checked(min(anchor, head)), @checked(max(anchor, head)))

  // Many hosts report the caret again after each edit. That isn't the writer moving on.
  if span != @selection() { @move_on() }
  @document.select(span)
}

// Reports a change that the host has already made to its own copy, such as a forward delete, an
// undo or a collaborator's edit. Its text joins the selection only if it's made inside that.
pub fn Editor.note_edit(edit self, change: Edit) fails BadPosition {
  claim fails == not change.span.fits((old self).text())
  claim if succeeds { @text().bytes == replayed((old self).text().bytes, [change]) }
  claim if succeeds {
    @document.follows(old @document, change, true)
      and keeps(
        @document,
        old @document,
        if change.span.is_empty() and change.text.is_empty() { [] } else { [change] },
      )
  }

  claim if succeeds { keeps_selection(@document, old @document, change) }
  claim if fails { identical(self, old self) }

  @check_span(change.span)

  // Someone else's edit, somewhere else, doesn't cost the writer their Backspace.
  if @latest_span() is some(span)
      and change.span.start <= span.end
      and span.start <= change.span.end {
    @move_on()
  }

  @document.write_for_host(change)
  _ = @document.take_edits()
}

// Says which spans are off limits, in place of those given before. They may overlap, and they
// follow later edits, so a host can call this once or after each parse.
pub fn Editor.protect(edit self, protected: [Protection]) fails BadPosition {
  claim fails == protected.any(each => not each.span.fits((old self).text()))
  claim if fails { identical(self, old self) }
  claim @document.is_marked_as(old @document) and @latest == old @latest
  claim every each in protected {
    every at in each.span.start..each.span.end { fails or @document.is_protected_at(at) }
  }

  for each in protected { @check_span(each.span) }
  @document.protect(protected)
}

// The protected spans, where they are now.
pub fn Editor.protected(self) -> [Protection] { @document.protected }

// What the writer has taught the editor to leave alone, oldest first.
pub fn Editor.exceptions(self) -> List<Exception> { @learning.exceptions.keys() }

// Each exception that has rejections counting towards it, with their number.
pub fn Editor.rejection_counts(self) -> Map<Exception, Int> { @learning.counts() }

pub fn Editor.add_exception(edit self, exception: Exception) {
  claim identical(self, Editor { ..old self, learning: @learning, taken_back: none })
  claim @learning.exceptions.has(exception.normalized())
  claim @learning.rejected == old @learning.rejected

  @learning.add(exception.normalized())
  @taken_back = none
}

// Starts making the correction again, with no rejections counted against it.
pub fn Editor.remove_exception(edit self, exception: Exception) {
  claim identical(self, Editor { ..old self, learning: @learning, taken_back: none })
  claim not @learning.exceptions.has(exception.normalized())
  claim @learning.rejected
    == (old @learning.rejected).filter(suspects => not suspects.has(exception.normalized()))

  @learning.remove(exception.normalized())
  @taken_back = none
}

// The exceptions and the rejections that still count, as one text for `load_memory`. It holds
// nothing else of the writer's text.
pub fn Editor.memory(self) -> Text { memory.save(@learning) }

// Takes a text that any editor's `memory` gave, in place of this one's own memory.
pub fn Editor.load_memory(edit self, saved: Str) fails BadMemory {
  claim if succeeds {
    identical(self, Editor { ..old self, learning: @learning, taken_back: none })
  }

  claim if fails { identical(self, old self) }

  @learning = memory.load(saved, @rules.patience)
  @taken_back = none
}

// Whether Backspace would take back just the corrections that have been made since `before`.
spec fn Editor.offers_back(self, before: Editor) -> Bool {
  (every id in @latest { not before.document.has(id) })
    and every each in @underlines() { before.document.has(each.id) or @latest.has(each.id) }
}

// Whether nothing has been learned or counted since `before`, and each correction made since has no
// exception and has been rejected fewer than `patience` times.
spec fn Editor.has_heeded(self, before: Editor) -> Bool {
  identical(@learning, before.learning)
    and @document.adds_only_allowed(before.document, @learning)
    and every each in @underlines() {
      before.document.has(each.id)
        or each.suspects.is_empty()
        or times(@learning.rejected, each.suspects) < @rules.patience
    }
}

// Whether each of these corrections of `before` has been counted as a rejection, in order, and no
// other has.
spec fn Editor.has_counted(self, before: Editor, ids: [Int]) -> Bool {
  @learning.has_counted(before.learning, before.underlines(), ids)
    and @learning.has_grown_from(before.learning, @rules.patience)
}

// Whether a Backspace that takes back this correction rejects it. It rejects all but a quote that
// goes together with a word's replacement or capital.
spec fn Editor.is_rejected(self, id: Int) -> Bool {
  is_quote = any each in @underlines() { each.id == id and each.kind is :quote }
  has_word = any each in @underlines() {
    @latest.has(each.id) and each.kind is :replacement | :capital
  }

  not (is_quote and has_word)
}

// A writer who takes back `teh"` wants their word, and has nothing against the quote.
fn Editor.reject_latest(edit self) {
  claim identical(self, Editor { ..old self, learning: @learning })
  claim @has_counted(old self, @latest.reversed().filter(id => (old self).is_rejected(id)))

  latest = @latest.reversed()
  has_word = latest.any(id => @standing(id).kind is :replacement | :capital)
  for index, id in latest {
    invariant @learning.is_up_to_date(@rules.patience)
    invariant @has_counted(old self, latest[..index].filter(each => (old self).is_rejected(each)))

    correction = @standing(id)
    if has_word and correction.kind is :quote { continue }

    @learning.reject(correction.suspects, @rules.patience)
  }
}

// Whether the corrections of `before` that lie inside a span have been accepted, and no others.
spec fn Editor.has_accepted(self, before: Editor, span: Span) -> Bool {
  accepted = before.underlines().filter(each => span.contains(each.span))
  @document.has_accepted(before.document, span)
    and @learning.has_cancelled(before.learning, accepted)
    and @latest == if accepted.any(each => before.latest.has(each.id)) { [] } else { before.latest }
}

fn Editor.accept_all(edit self, span: Span) {
  claim @has_accepted(old self, span)

  accepted = @document.accept(span)
  if accepted.is_empty() { return }

  @learning.accept(accepted)
  if accepted.any(each => @latest.has(each.id)) { @latest.clear() }
  @taken_back = none
}

// Ends "right after", so the next Backspace neither takes anything back nor undoes a rejection.
fn Editor.move_on(edit self) {
  @latest.clear()
  @taken_back = none
}

// From the start of the latest corrections, or of what was just put back for them, to the caret.
fn Editor.latest_span(self) -> Span? {
  caret = @selection().end
  if @taken_back is some(last) { return Span(caret - last.distance, caret) }

  Span(@standing(try @latest.last()).span.start, caret)
}

fn Editor.standing(self, id: Int) -> read Correction {
  @underlines().last_where(each => each.id == id) else panic("the latest corrections still stand")
}

fn Editor.checked(self, position: Int) -> Size fails BadPosition {
  if not (0 <= position <= @text().size and @text().is_boundary(position)) {
    fail BadPosition { position }
  }

  position
}

fn Editor.check_span(self, span: Span) fails BadPosition {
  _ = @checked(span.start)
  _ = @checked(span.end)
}
