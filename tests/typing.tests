// Helpers that the other tests share.

import autocorrect { Editor, Exception, Patience, Rules, Span }
import ../english

pub fn sample_rules() -> Rules {
  var rules = Rules()
  rules.add_replacements([
    ("teh", "the"),
    ("i", "I"),
    ("iphone", "iPhone"),
    ("omw", "on my way"),
    ("1/2", "½"),
    ("could of", "could have"),
    ("would'nt", "wouldn't"),
    ("(c)", "©"),
    ("--", "–"),
    ("---", "—"),
    ("...", "…"),
    ("cafe", "café"),
    ("'tis", "'tis"),
  ])

  rules.add_abbreviations(["Dr", "e.g.", "i.e.", "etc.", "et al.", "st", "u. s. a.", "i. teh. so."])
  rules
}

// Presses each key, and checks the edits against a host's copy of the text. ⌫ is Backspace, and ✓
// accepts everything.
pub fn play(edit editor: Editor, keys: Str) -> Text {
  var host: Text = editor.text()
  for key in keys.chars {
    if key == '✓' {
      editor.accept_within(Span(0, host.size))
    } else {
      edits = if key == '⌫' { editor.backspace() } else { editor.press(key) }
      for change in edits { change.apply_to(edit host) }
    }

    expect host == editor.text()
  }

  host
}

// What a new editor shows after these keys.
pub fn typed(keys: Str) -> Text {
  var editor = Editor(sample_rules())
  play(edit editor, keys)
}

// An editor that starts with `text`, and has the starter tables with these abbreviations and
// entries too. A setting that's left out keeps the package's own default.
pub fn english_editor(
  abbreviations: [Str] = [],
  entries: [(Str, Str)] = [],
  periods: Bool = false,
  patience: Patience? = none,
  text: Str = "",
) -> Editor {
  var rules = english.rules()
  rules.add_abbreviations(abbreviations)
  rules.add_replacements(entries)
  if periods { rules.double_space_period = true }
  if patience is some(rejections) { rules.patience = rejections }
  Editor(rules, text)
}

// What such an editor shows after these keys, if it starts empty.
pub fn in_english(
  keys: Str,
  abbreviations: [Str] = [],
  entries: [(Str, Str)] = [],
  periods: Bool = false,
) -> Text {
  var editor = english_editor(abbreviations, entries, periods)
  play(edit editor, keys)
}

// Up to `most` choices of a piece, for a test to be given.
pub type Picks<most> = List<u8> where it.size <= most

// The pieces that were chosen, as one text.
pub fn picked(pieces: [Str], picks: [u8]) -> Text {
  picks.map(pick => pieces[Int(pick) % pieces.size]).join("")
}

// Whether these are the editor's only counts of rejections, in this order.
pub fn has_counts(editor: Editor, counts: [(Exception, Int)]) -> Bool {
  editor.rejection_counts().map((exception, count) => (exception, count)) == counts
}
