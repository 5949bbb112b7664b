// Plays long random sessions against the models in model/. steps.tests draws each step, and
// session.tests takes it in both an editor and the models. screen.tests stands for the host's text
// and ledger.tests for the memory, and judges.tests has the rules that each correction must keep.

import autocorrect { Editor }
import random
import ./model/steps { any_of, any_session, fragments, play_phrases, quarrel, take_any_step }
import ./typing { picked, play, sample_rules }

test "random sessions keep every rule" (seed: u32) {
  set_time_limit(120s)
  var rng = random.new(seed)
  var session = any_session(edit rng)
  for _ in 0..120 {
    take_any_step(edit session, edit rng)
    session.check()
  }
}

test "a loaded editor goes on in a new text just as the one that saved does" (seed: u32) {
  set_time_limit(120s)
  var rng = random.new(seed)
  var session = any_session(edit rng)
  for _ in 0..25 { quarrel(edit session, edit rng) }

  var loaded = session.new_editor()
  loaded.load_memory(session.editor.memory())

  var saver = copy session.editor
  saver.protect([])
  saver.select(0, saver.text().size)
  _ = saver.paste("")
  choices: List<Str> = [
    "9oz. so ", "lb. so ", "oz. to ", "teh ", "\"", "a,b", "a  ", "⌫", "⌫", "⌫", "✓",
  ]
  for _ in 0..40 {
    next = any_of(choices, edit rng)
    expect play(edit loaded, next) == play(edit saver, next) and loaded.memory() == saver.memory()
  }
}

test "no abbreviation leaves a capital, among caret moves, pastes and reverts" (seed: u32) {
  set_time_limit(120s)
  phrases: List<Str> = [
    "dr. so ",
    "(etc.) teh ",
    "1e.g.\n\"so ",
    "i.e. i ",
    "et al. omw ",
    "u. s. a. so ",
    "i. teh. so. so ",
    "sq. ft. in oz. so ",
    "op. cafe. p. so ",
    "w/o. so ",
    "per cu. yd.\nso ",
    "etc. ty! ",
    "l'etc. so ",
    "d’u. s. a. so ",
    "et\u{a0}al. so ",
    "u.\u{202f}s.\u{a0}a. so ",
    "per cu. yd.'s so ",
  ]

  play_phrases(phrases, seed)
}

test "a flag stays as it was typed, among caret moves, pastes and reverts" (seed: u32) {
  set_time_limit(120s)
  phrases: List<Str> = [
    " --all ",
    "\n--teh ",
    " -for-i ",
    " -a--b...c(c) ",
    " --é,teh,i ",
    ` -x="y" `,
    ` -x="y teh" "z" `,
    " -x='y i' 'z' ",
    " -a'tis ",
    ` "so --all" `,
    " 'so -a' ",
    " -dr. so ",
    " -op. cafe. p. ",
    " -could of ",
  ]

  play_phrases(phrases, seed)
}

test "no fraction is left in a number, among caret moves, pastes and reverts" (seed: u32) {
  set_time_limit(120s)
  phrases: List<Str> = [" 1/2,000 ", " 1,1/2 ", " 1/2,1/2,", " 1/2, 1/2 ", " ,1/2 ", "5", ","]
  play_phrases(phrases, seed)
}

test "two spaces end a sentence, among caret moves, pastes and reverts" (seed: u32) {
  set_time_limit(120s)
  phrases: List<Str> = [
    "so  teh  ",
    "teh   so ",
    `("so")  so `,
    "1/2  so ",
    "so.  ",
    "so?)  ",
    "\n  ",
    "ty!  ",
    "w/  so ",
    " -a  --  ",
    " dr  so ",
    " etc.  so ",
    " yd.  so ",
    " u  s  a  so ",
    " sq. ft  in oz  so ",
    " op. cafe  p  so ",
    " i. teh  so  so ",
    " per cu  yd  so ",
  ]

  play_phrases(phrases, seed)
}

test "reverting every correction gives back the keys" (picks: List<u8>, others: Text) {
  pressed = picked(fragments, picks) + others
  var rules = sample_rules()
  rules.double_space_period = each(false, true)
  var editor = Editor(rules)
  _ = editor.press_each(pressed)
  for id in editor.underlines().map(underline => underline.id) { _ = editor.revert(id) }
  expect editor.text() == pressed
}
