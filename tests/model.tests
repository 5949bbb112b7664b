// Plays long random sessions against a model of the host's screen, with one cell for each
// character. The model doesn't know which corrections should be made. It judges each one that is,
// by the rules in NOTES.md, and reads abbreviations and flags off its own screen. Only of the
// period for two spaces does it know just when that's due.

import autocorrect { Correction, Edit, Editor, Exception, Patience, Protection, Rules, Span }
import random
import unicode
import ./model/judges
import ./model/ledger { Ledger }
import ./model/screen { Screen, keys, moved, plain_cells, shown }
import ./typing { picked, play, sample_rules }

// What the model and the editor remembered at some time.
data Saved { ledger: Ledger, memory: Text }

// A Backspace that took corrections back: where they started, and what was remembered before it.
data TakenBack { start: Size, before: Saved }

type Session {
  editor: Editor,
  listed: List<Text>,
  screen: Screen = Screen(),
  // The ids of the corrections that a Backspace has to take back.
  latest: List<Int> = [],
  patience: Patience,
  double_space_period: Bool,
  ledger: Ledger = Ledger {},
  saved: Saved? = none,
  taken_back: TakenBack? = none,
  ids: Set<Int> = Set(),
}

fn session_rules(patience: Patience, double_space_period: Bool) -> Rules {
  var rules = sample_rules()
  rules.patience = patience
  rules.double_space_period = double_space_period
  rules.add_abbreviations(["sq. ft. in oz.", "op. café. p.", "w/o.", "per cu. yd."])
  rules.add_replacements([("w/", "with"), ("etc.", "et cetera."), ("yd.", "yard"), ("ty!", "ta!")])
  rules
}

fn Session.new(edit rng: random.Rng) -> Session {
  patience = 1 + rng.below(3)
  double_space_period = rng.below(2) == 0
  rules = session_rules(patience, double_space_period)
  Session {
    editor: Editor(rules),
    listed: rules.abbreviations.keys(),
    patience,
    double_space_period,
  }
}

// Half of these start near the caret, where they're likeliest to matter.
fn Session.any_span(self, edit rng: random.Rng) -> Span {
  start = if rng.below(2) == 0 {
    rng.below(@screen.cells.size + 1)
  } else {
    (@screen.caret() + 2 - rng.below(10)).clamp(0, @screen.cells.size)
  }

  Span(@screen.position(start), @screen.position(min(start + rng.below(5), @screen.cells.size)))
}

fn Session.move_on(edit self) {
  @latest.clear()
  @taken_back = none
}

fn Session.write_at_caret(edit self, text: Str, is_typed: Bool) {
  @screen.write_at_caret(text, is_typed)
  @move_on()
}

// Makes the edits that the package made by itself, and judges each correction among them.
fn Session.follow_edits(edit self, edits: [Edit]) {
  made = @editor.underlines()
    .filter(underline => not @ids.has(underline.id))
    .sorted_by(underline => underline.id)

  var next = 0
  for change in edits {
    (start, end) = @screen.indexes(change.span)
    replaced = copy @screen.cells[start..end]
    expect start < end and @screen.can_change(start, end)

    typed = keys(replaced)
    var cells = plain_cells(change.text, is_off_limits: false)
    if change.text != typed {
      correction = made[next]
      next += 1
      expect @ids.add(correction.id)
      judges.spares_flags(@screen, change)
      judges.heeds_rejections(@ledger, @patience, correction)
      for index, edit cell in cells {
        cell.id = correction.id
        cell.keys = if index == 0 { typed } else { "" }
      }
    }

    @screen.put(change.span, cells)
  }

  expect next == made.size
  @move_on()
  @latest = made.map(correction => correction.id)
  for correction in made {
    judges.owes_no_capital_to(@screen, @abbreviations(), correction)
  }
}

fn Session.abbreviations(self) -> List<Text> {
  @listed
    + @editor.exceptions().filter_map(each => if each is :abbreviation(text) { text } else { none })
}

// It's a rejection if the correction is one of `counted`.
fn Session.take_back(edit self, change: Edit, counted: [Correction]) {
  (start, end) = @screen.indexes(change.span)
  id = @screen.cells[start].id else panic("only a correction can be taken back")
  expect @screen.cells.count(cell => cell.id == id) == end - start
  expect change.text == keys(@screen.cells[start..end])
  for underline in counted {
    if underline.id == id { @ledger.reject(underline, @patience) }
  }

  @screen.put(change.span, plain_cells(change.text, is_off_limits: true))
}

fn Session.press(edit self, key: Char) {
  earlier = @latest
  edits = @editor.press(key)
  expect edits[0] == Edit { span: @screen.selection, text: "{key}" }
  @write_at_caret("{key}", is_typed: true)

  uncorrected = @screen
  @follow_edits(edits[1..])
  expect @editor.selection() == @screen.selection
  judges.spares_what_follows(@screen, uncorrected, key)
  @judge_two_spaces(uncorrected, edits[1..])
  @judge_key(key, earlier)
}

fn Session.judge_two_spaces(self, uncorrected: Screen, edits: [Edit]) {
  underlines = @editor.underlines()
  is_due = @double_space_period and judges.is_period_due(uncorrected, @ledger)
  judges.adds_period_if_due(underlines.filter(each => @latest.has(each.id)), is_due)
  if is_due {
    judges.adds_only_period(uncorrected, @abbreviations(), edits)
    judges.leaves_no_inner_capital(@screen, @abbreviations(), underlines, @screen.caret() - 1)
  }
}

// `earlier` has the ids of the corrections that were made right before the key.
fn Session.judge_key(self, key: Char, earlier: [Int]) {
  underlines = @editor.underlines()
  if key == '.' {
    judges.leaves_no_inner_capital(@screen, @abbreviations(), underlines, @screen.caret())
  }

  if key is '"' | '\'' { judges.closes_value_straight(@screen, key) }
  if unicode.is_letter(key) or key.is_digit() {
    judges.leaves_no_run_on(@screen, underlines, earlier)
  }

  if unicode.is_lower(key) { judges.leaves_no_dash_in_flag(@screen) }
  if key.is_digit() or key == ',' { judges.leaves_no_fraction_in_number(@screen) }
}

fn Session.paste(edit self, text: Str) {
  expect @editor.paste(text) == [Edit { span: @screen.selection, text }]
  @write_at_caret(text, is_typed: false)
}

fn Session.backspace(edit self) {
  underlines = copy @editor.underlines()
  before = @save()
  edits = @editor.backspace()
  if not @latest.is_empty() {
    latest = @latest.take()
    expected = @screen.cells
      .map(cell => if cell.id is some(id) and latest.has(id) { cell.keys } else { "{cell.shown}" })
      .join("")

    // A quote that comes back with a word isn't what the writer objected to.
    var counted = underlines.filter(underline => latest.has(underline.id))
    if counted.any(underline => underline.kind is :replacement | :capital) {
      counted.retain(underline => underline.kind is not :quote)
    }

    for change in edits { @take_back(change, counted) }
    expect @editor.text() == expected
    @taken_back = TakenBack { start: edits[0].span.start, before }
    return
  }

  // A second one in a row was erasing.
  restored = @taken_back?.before else before
  expect @editor.memory() == restored.memory
  @ledger = restored.ledger

  // Each character that the sessions type is one that the writer sees.
  (start, end) = @screen.indexes(@screen.selection)
  if start == end and start > 0 {
    @screen.selection = Span(@screen.position(start - 1), @screen.selection.end)
  }

  expect edits
    == if @screen.selection.is_empty() { [] } else { [Edit { span: @screen.selection, text: "" }] }
  @write_at_caret("", is_typed: false)
}

fn Session.select(edit self, span: Span) {
  if span != @screen.selection { @move_on() }
  @screen.selection = span
  @editor.select(span.start, span.end)
}

// The writer keeps their Backspace unless the edit meets what's between its corrections and the
// caret.
fn Session.note_edit(edit self, change: Edit) {
  first = @screen.cells.find_where(cell => cell.id is some(id) and @latest.has(id))
  if (first.map(index => @screen.position(index)) else @taken_back?.start) is some(start)
      and start <= change.span.end
      and change.span.start <= @screen.selection.end {
    @move_on()
  }

  @editor.note_edit(change)
  @screen.write_for_host(change)
  if edit @taken_back is some(last) {
    last.start = moved(last.start, change.span, change.text.size)
  }
}

fn Session.protect(edit self, protected: [Protection]) {
  @editor.protect(protected)
  @screen.protect(protected)
}

// Up to three spans, which may overlap. Some end at the caret, where the next key meets their edge.
fn Session.any_protections(self, edit rng: random.Rng) -> List<Protection> {
  List.filled_by(rng.below(4), _ => {
    span = if rng.below(4) == 0 { @screen.selection } else { @any_span(edit rng) }
    Protection { span, grows: rng.below(2) == 0 }
  })
}

const fragments: List<Str> = [
  "teh ", "teh", "i", "i.e. ", "omw,", "could of ", "would'nt ", "'tis ", "(c)", "--", "-", "...",
  "Dr. ", "é", "cafe\"", "1/2", "so ", "so. ", " ", " ", ",", ".", "?", "\"", "'", "\n", "🙂", "’",
  "u. s. ", "a.", "i. teh. ", " --", " -a", "teh-", "o'b@", "/", ":", "w/", "etc.", "ty!",
]

fn Session.revert(edit self, id: Int) {
  underlines = copy @editor.underlines()
  [change] = @editor.revert(id) else panic("a revert is one edit")
  expect underlines.any(underline => underline.id == id and underline.span == change.span)
  @take_back(change, underlines)
  @move_on()
}

fn Session.finish_word(edit self) {
  edits = @editor.finish_word()
  if not edits.is_empty() { @follow_edits(edits) }
}

fn Session.accept(edit self, span: Span, id: Int?) {
  for underline in @editor.underlines() {
    if underline.span.start < span.start or underline.span.end > span.end { continue }

    @ledger.accept(underline)
    @taken_back = none
    if @latest.has(underline.id) { @latest.clear() }
    @screen.accept(underline.id)
  }

  if id is some(one) { @editor.accept(one) } else { @editor.accept_within(span) }
}

fn Session.save(self) -> Saved { Saved { ledger: @ledger, memory: @editor.memory() } }

// Goes back to the memory that was saved last, and saves the one that it replaces.
fn Session.swap_memory(edit self) {
  saved = replace(edit @saved, @save()) else return
  @editor.load_memory(saved.memory)
  @ledger = saved.ledger
  @taken_back = none
}

const exceptions: List<Exception> = [
  :word("cafe"),
  :word("teh"),
  :word("s"),
  :word("'tis"),
  :abbreviation("so. i."),
]

// The steps with lower numbers than this are those that type no key.
const other_steps = 17

fn Session.act(edit self, step: Int, edit rng: random.Rng) {
  fragment = fragments[rng.below(fragments.size)]
  span = @any_span(edit rng)
  match step {
    0..=4 => @backspace()
    5 => @select(span)
    6 => @select(Span(span.end, span.end))
    7 => @paste(fragment)
    8 => {
      @note_edit(Edit { span, text: if rng.below(2) == 0 { fragment } else { "" } })
      if rng.below(2) == 0 { @backspace() }
    }
    9 => @protect(@any_protections(edit rng))
    10 => if rng.choice(@editor.underlines())?.id is some(id) { @revert(id) }
    11 => @finish_word()
    12 => {
      exception = exceptions[rng.below(exceptions.size)]
      @editor.add_exception(exception)
      @ledger.learned.push_unique(exception)
      @taken_back = none
    }
    13 => if rng.choice(@editor.exceptions()) is some(exception) {
      @editor.remove_exception(exception)
      @ledger.remove(exception)
      @taken_back = none
    }
    14 => @accept(if rng.below(3) == 0 { Span(0, @editor.text().size) } else { span }, none)
    15 => if rng.choice(copy @editor.underlines()) is some(each) { @accept(each.span, each.id) }
    16 => @swap_memory()
    else => for key in fragment.chars { @press(key) }
  }
}

fn Session.check(self) {
  expect @editor.text() == @screen.text() and @editor.selection() == @screen.selection
  judges.underlines_match(@screen, @editor.underlines())
  @ledger.check(@editor)

  // No step adds an exception for a quote, so it's there just if it's been rejected enough.
  for key in ['"', '\''] {
    rejections = @ledger.rejected.count(each => each.kind is :quote and each.typed == "{key}")
    expect @editor.exceptions().has(:quote(key)) == (rejections >= @patience)
  }

  expect @editor.protected() == @screen.protected()
}

test "random sessions keep every rule" (seed: u32) {
  set_time_limit(120s)
  var rng = random.new(seed)
  var session = Session(edit rng)
  for _ in 0..120 {
    session.act(rng.below(2 * other_steps), edit rng)
    session.check()
  }
}

// Few words and many Backspaces, so that rejections pile up for accepting and erasing to meet.
fn Session.quarrel(edit self, edit rng: random.Rng) {
  phrases: List<Str> = ["9oz. so ", "lb. so ", "oz. to ", "teh ", "teh\"", " \"", "a,b", "a  "]
  for key in phrases[rng.below(phrases.size)].chars { @press(key) }
  if rng.below(3) > 0 { @backspace() }
  @check()
  if rng.below(2) == 0 { @act(rng.below(other_steps), edit rng) }
  if rng.below(4) == 0 { @backspace() }
  @check()
}

test "a loaded editor goes on in a new text just as the one that saved does" (seed: u32) {
  set_time_limit(120s)
  var rng = random.new(seed)
  var session = Session(edit rng)
  for _ in 0..25 { session.quarrel(edit rng) }

  var loaded = Editor(session_rules(session.patience, session.double_space_period))
  loaded.load_memory(session.editor.memory())

  var saver = copy session.editor
  saver.protect([])
  saver.select(0, saver.text().size)
  _ = saver.paste("")
  choices: List<Str> = [
    "9oz. so ", "lb. so ", "oz. to ", "teh ", "\"", "a,b", "a  ", "⌫", "⌫", "⌫", "✓",
  ]
  for _ in 0..40 {
    next = choices[rng.below(choices.size)]
    expect play(edit loaded, next) == play(edit saver, next) and loaded.memory() == saver.memory()
  }
}

// Something happens between two keys of a phrase, and the caret then comes back.
fn Session.interrupt(edit self, edit rng: random.Rng) {
  after = @screen.text().size - @screen.selection.end
  if rng.below(2) == 0 { @select(Span(0, 0)) }
  @act(rng.below(other_steps), edit rng)
  @check()
  text = @screen.text()
  caret = text.size - text.last_bytes(after).size
  @select(Span(caret, caret))
}

// Types a phrase, though a key may be pasted, or may follow some other step.
fn Session.type_among_steps(edit self, phrase: Str, edit rng: random.Rng) {
  for key in phrase.chars {
    if rng.below(6) == 0 { @interrupt(edit rng) }
    if rng.below(20) == 0 { @paste("{key}") } else { @press(key) }
    @check()
  }
}

// Types some text again over itself, which finishes its words in the middle of a phrase.
fn Session.retype(edit self, edit rng: random.Rng) {
  span = @any_span(edit rng)
  (start, end) = @screen.indexes(span)
  pressed = shown(@screen.cells[start..end]).lower_ascii()
  @select(span)
  for key in pressed.chars { @press(key) }
  if rng.below(2) == 0 { @finish_word() }
  @check()
  @select(Span(@screen.position(@screen.cells.size), @screen.position(@screen.cells.size)))
}

// Steps that are chosen one at a time would seldom spell out a long phrase.
fn play_phrases(phrases: [Str], seed: u32) {
  var rng = random.new(seed)
  var session = Session(edit rng)
  for _ in 0..10 {
    session.type_among_steps(phrases[rng.below(phrases.size)], edit rng)
    if rng.below(2) == 0 { session.retype(edit rng) }
    if rng.below(2) == 0 {
      session.type_among_steps(fragments[rng.below(fragments.size)], edit rng)
    }
  }
}

test "no abbreviation leaves a capital, among caret moves, pastes and reverts" (seed: u32) {
  set_time_limit(120s)
  phrases: List<Str> = [
    "dr. so ",
    "(etc.) teh ",
    "1e.g.\n\"so ",
    "i.e. i ",
    "et al. omw ",
    "u. s. a. so ",
    "i. teh. so. so ",
    "sq. ft. in oz. so ",
    "op. cafe. p. so ",
    "w/o. so ",
    "per cu. yd.\nso ",
    "etc. ty! ",
    "l'etc. so ",
    "d’u. s. a. so ",
    "et\u{a0}al. so ",
    "u.\u{202f}s.\u{a0}a. so ",
    "per cu. yd.'s so ",
  ]

  play_phrases(phrases, seed)
}

test "a flag stays as it was typed, among caret moves, pastes and reverts" (seed: u32) {
  set_time_limit(120s)
  phrases: List<Str> = [
    " --all ",
    "\n--teh ",
    " -for-i ",
    " -a--b...c(c) ",
    " --é,teh,i ",
    ` -x="y" `,
    ` -x="y teh" "z" `,
    " -x='y i' 'z' ",
    " -a'tis ",
    ` "so --all" `,
    " 'so -a' ",
    " -dr. so ",
    " -op. cafe. p. ",
    " -could of ",
  ]

  play_phrases(phrases, seed)
}

test "no fraction is left in a number, among caret moves, pastes and reverts" (seed: u32) {
  set_time_limit(120s)
  phrases: List<Str> = [" 1/2,000 ", " 1,1/2 ", " 1/2,1/2,", " 1/2, 1/2 ", " ,1/2 ", "5", ","]
  play_phrases(phrases, seed)
}

test "two spaces end a sentence, among caret moves, pastes and reverts" (seed: u32) {
  set_time_limit(120s)
  phrases: List<Str> = [
    "so  teh  ",
    "teh   so ",
    `("so")  so `,
    "1/2  so ",
    "so.  ",
    "so?)  ",
    "\n  ",
    "ty!  ",
    "w/  so ",
    " -a  --  ",
    " dr  so ",
    " etc.  so ",
    " yd.  so ",
    " u  s  a  so ",
    " sq. ft  in oz  so ",
    " op. cafe  p  so ",
    " i. teh  so  so ",
    " per cu  yd  so ",
  ]

  play_phrases(phrases, seed)
}

test "reverting every correction gives back the keys" (picks: List<u8>, others: Text) {
  pressed = picked(fragments, picks) + others
  var rules = sample_rules()
  rules.double_space_period = each(false, true)
  var editor = Editor(rules)
  _ = editor.press_each(pressed)
  for id in editor.underlines().map(underline => underline.id) { _ = editor.revert(id) }
  expect editor.text() == pressed
}
