// An editor beside the models of its screen and its memory. Each public method takes one step in
// both, and checks that they agree on it.

import autocorrect { Correction, Edit, Editor, Exception, Patience, Protection, Rules, Span }
import unicode
import ../typing { sample_rules }
import ./judges
import ./ledger { Ledger }
import ./screen { Screen, keys, moved, plain_cells }

// What the model and the editor remembered at some time.
data Saved { ledger: Ledger, memory: Text }

// A Backspace that took corrections back: where they started, and what was remembered before it.
data TakenBack { start: Size, before: Saved }

pub type Session {
  pub readonly editor: Editor,
  listed: List<Text>,
  pub readonly screen: Screen = Screen(),
  // The ids of the corrections that a Backspace has to take back.
  latest: List<Int> = [],
  patience: Patience,
  double_space_period: Bool,
  ledger: Ledger = Ledger {},
  saved: Saved? = none,
  taken_back: TakenBack? = none,
  ids: Set<Int> = Set(),
}

pub fn Session.new(patience: Patience, double_space_period: Bool) -> Session {
  rules = session_rules(patience, double_space_period)
  Session {
    editor: Editor(rules),
    listed: rules.abbreviations.keys(),
    patience,
    double_space_period,
  }
}

pub fn Session.press(edit self, key: Char) {
  earlier = @latest
  edits = @editor.press(key)
  expect edits[0] == Edit { span: @screen.selection, text: "{key}" }
  @write_at_caret("{key}", is_typed: true)

  uncorrected = @screen
  @follow_edits(edits[1..])
  expect @editor.selection() == @screen.selection
  judges.spares_what_follows(@screen, uncorrected, key)
  @judge_two_spaces(uncorrected, edits[1..])
  @judge_key(key, earlier)
}

pub fn Session.paste(edit self, text: Str) {
  expect @editor.paste(text) == [Edit { span: @screen.selection, text }]
  @write_at_caret(text, is_typed: false)
}

pub fn Session.backspace(edit self) {
  underlines = copy @editor.underlines()
  before = @save()
  edits = @editor.backspace()
  if not @latest.is_empty() {
    latest = @latest.take()
    expected = @screen.cells
      .map(cell => if cell.id is some(id) and latest.has(id) { cell.keys } else { "{cell.shown}" })
      .join("")

    // A quote that comes back with a word isn't what the writer objected to.
    var counted = underlines.filter(underline => latest.has(underline.id))
    if counted.any(underline => underline.kind is :replacement | :capital) {
      counted.retain(underline => underline.kind is not :quote)
    }

    for change in edits { @take_back(change, counted) }
    expect @editor.text() == expected
    @taken_back = TakenBack { start: edits[0].span.start, before }
    return
  }

  // A second one in a row was erasing.
  restored = @taken_back?.before else before
  expect @editor.memory() == restored.memory
  @ledger = restored.ledger

  // Each character that the sessions type is one that the writer sees.
  (start, end) = @screen.indexes(@screen.selection)
  if start == end and start > 0 {
    @screen.selection = Span(@screen.position(start - 1), @screen.selection.end)
  }

  expect edits
    == if @screen.selection.is_empty() { [] } else { [Edit { span: @screen.selection, text: "" }] }
  @write_at_caret("", is_typed: false)
}

pub fn Session.select(edit self, span: Span) {
  if span != @screen.selection { @move_on() }
  @screen.selection = span
  @editor.select(span.start, span.end)
}

// The writer keeps their Backspace unless the edit meets what's between its corrections and the
// caret.
pub fn Session.note_edit(edit self, change: Edit) {
  first = @screen.cells.find_where(cell => cell.id is some(id) and @latest.has(id))
  if (first.map(index => @screen.position(index)) else @taken_back?.start) is some(start)
      and start <= change.span.end
      and change.span.start <= @screen.selection.end {
    @move_on()
  }

  @editor.note_edit(change)
  @screen.write_for_host(change)
  if edit @taken_back is some(last) {
    last.start = moved(last.start, change.span, change.text.size)
  }
}

pub fn Session.protect(edit self, protected: [Protection]) {
  @editor.protect(protected)
  @screen.protect(protected)
}

pub fn Session.revert(edit self, id: Int) {
  underlines = copy @editor.underlines()
  [change] = @editor.revert(id) else panic("a revert is one edit")
  expect underlines.any(underline => underline.id == id and underline.span == change.span)
  @take_back(change, underlines)
  @move_on()
}

pub fn Session.finish_word(edit self) {
  edits = @editor.finish_word()
  if not edits.is_empty() { @follow_edits(edits) }
}

pub fn Session.accept(edit self, span: Span, id: Int?) {
  for underline in @editor.underlines() {
    if underline.span.start < span.start or underline.span.end > span.end { continue }

    @ledger.accept(underline)
    @taken_back = none
    if @latest.has(underline.id) { @latest.clear() }
    @screen.accept(underline.id)
  }

  if id is some(one) { @editor.accept(one) } else { @editor.accept_within(span) }
}

// Goes back to the memory that was saved last, and saves the one that it replaces.
pub fn Session.swap_memory(edit self) {
  saved = replace(edit @saved, @save()) else return
  @editor.load_memory(saved.memory)
  @ledger = saved.ledger
  @taken_back = none
}

pub fn Session.add_exception(edit self, exception: Exception) {
  @editor.add_exception(exception)
  @ledger.learned.push_unique(exception)
  @taken_back = none
}

pub fn Session.remove_exception(edit self, exception: Exception) {
  @editor.remove_exception(exception)
  @ledger.remove(exception)
  @taken_back = none
}

// A new editor with the same rules, and with no text or memory.
pub fn Session.new_editor(self) -> Editor { Editor(session_rules(@patience, @double_space_period)) }

pub fn Session.check(self) {
  expect @editor.text() == @screen.text() and @editor.selection() == @screen.selection
  judges.underlines_match(@screen, @editor.underlines())
  @ledger.check(@editor)

  // No step adds an exception for a quote, so it's there just if it's been rejected enough.
  for key in ['"', '\''] {
    rejections = @ledger.rejected.count(each => each.kind is :quote and each.typed == "{key}")
    expect @editor.exceptions().has(:quote(key)) == (rejections >= @patience)
  }

  expect @editor.protected() == @screen.protected()
}

fn session_rules(patience: Patience, double_space_period: Bool) -> Rules {
  var rules = sample_rules()
  rules.patience = patience
  rules.double_space_period = double_space_period
  rules.add_abbreviations(["sq. ft. in oz.", "op. café. p.", "w/o.", "per cu. yd."])
  rules.add_replacements([("w/", "with"), ("etc.", "et cetera."), ("yd.", "yard"), ("ty!", "ta!")])
  rules
}

fn Session.move_on(edit self) {
  @latest.clear()
  @taken_back = none
}

fn Session.write_at_caret(edit self, text: Str, is_typed: Bool) {
  @screen.write_at_caret(text, is_typed)
  @move_on()
}

// Makes the edits that the package made by itself, and judges each correction among them.
fn Session.follow_edits(edit self, edits: [Edit]) {
  made = @editor.underlines()
    .filter(underline => not @ids.has(underline.id))
    .sorted_by(underline => underline.id)

  var next = 0
  for change in edits {
    (start, end) = @screen.indexes(change.span)
    replaced = copy @screen.cells[start..end]
    expect start < end and @screen.can_change(start, end)

    typed = keys(replaced)
    var cells = plain_cells(change.text, is_off_limits: false)
    if change.text != typed {
      correction = made[next]
      next += 1
      expect @ids.add(correction.id)
      judges.spares_flags(@screen, change)
      judges.heeds_rejections(@ledger, @patience, correction)
      for index, edit cell in cells {
        cell.id = correction.id
        cell.keys = if index == 0 { typed } else { "" }
      }
    }

    @screen.put(change.span, cells)
  }

  expect next == made.size
  @move_on()
  @latest = made.map(correction => correction.id)
  for correction in made {
    judges.owes_no_capital_to(@screen, @abbreviations(), correction)
  }
}

fn Session.abbreviations(self) -> List<Text> {
  @listed
    + @editor.exceptions().filter_map(each => if each is :abbreviation(text) { text } else { none })
}

// It's a rejection if the correction is one of `counted`.
fn Session.take_back(edit self, change: Edit, counted: [Correction]) {
  (start, end) = @screen.indexes(change.span)
  id = @screen.cells[start].id else panic("only a correction can be taken back")
  expect @screen.cells.count(cell => cell.id == id) == end - start
  expect change.text == keys(@screen.cells[start..end])
  for underline in counted {
    if underline.id == id { @ledger.reject(underline, @patience) }
  }

  @screen.put(change.span, plain_cells(change.text, is_off_limits: true))
}

fn Session.judge_two_spaces(self, uncorrected: Screen, edits: [Edit]) {
  underlines = @editor.underlines()
  is_due = @double_space_period and judges.is_period_due(uncorrected, @ledger)
  judges.adds_period_if_due(underlines.filter(each => @latest.has(each.id)), is_due)
  if is_due {
    judges.adds_only_period(uncorrected, @abbreviations(), edits)
    judges.leaves_no_inner_capital(@screen, @abbreviations(), underlines, @screen.caret() - 1)
  }
}

// `earlier` has the ids of the corrections that were made right before the key.
fn Session.judge_key(self, key: Char, earlier: [Int]) {
  underlines = @editor.underlines()
  if key == '.' {
    judges.leaves_no_inner_capital(@screen, @abbreviations(), underlines, @screen.caret())
  }

  if key is '"' | '\'' { judges.closes_value_straight(@screen, key) }
  if unicode.is_letter(key) or key.is_digit() {
    judges.leaves_no_run_on(@screen, underlines, earlier)
  }

  if unicode.is_lower(key) { judges.leaves_no_dash_in_flag(@screen) }
  if key.is_digit() or key == ',' { judges.leaves_no_fraction_in_number(@screen) }
}

fn Session.save(self) -> Saved { Saved { ledger: @ledger, memory: @editor.memory() } }
