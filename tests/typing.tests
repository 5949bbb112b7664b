// Helpers that the other tests share.

import autocorrect { Editor, Exception, Rules, Span }
import ../english

pub fn sample_rules() -> Rules {
  var rules = Rules()
  rules.add_replacements([
    ("teh", "the"),
    ("i", "I"),
    ("iphone", "iPhone"),
    ("omw", "on my way"),
    ("1/2", "½"),
    ("could of", "could have"),
    ("would'nt", "wouldn't"),
    ("(c)", "©"),
    ("--", "–"),
    ("---", "—"),
    ("...", "…"),
    ("cafe", "café"),
    ("'tis", "'tis"),
  ])

  rules.add_abbreviations(["Dr", "e.g.", "i.e.", "etc.", "et al.", "st", "u. s. a.", "i. teh. so."])
  rules
}

// Presses each key, and checks the edits against a host's copy of the text. ⌫ is Backspace, and ✓
// accepts everything.
pub fn play(edit editor: Editor, keys: Str) -> Text {
  var host: Text = editor.text()
  for key in keys.chars {
    if key == '✓' {
      editor.accept_within(Span(0, host.size))
    } else {
      edits = if key == '⌫' { editor.backspace() } else { editor.press(key) }
      for change in edits { change.apply_to(edit host) }
    }

    expect host == editor.text()
  }

  host
}

// What a new editor shows after these keys.
pub fn typed(keys: Str) -> Text {
  var editor = Editor(sample_rules())
  play(edit editor, keys)
}

// An empty editor with the starter tables, and these abbreviations too.
pub fn english_editor(abbreviations: [Str] = []) -> Editor {
  var rules = english.rules()
  rules.add_abbreviations(abbreviations)
  Editor(rules)
}

// What that editor shows after these keys.
pub fn in_english(keys: Str, abbreviations: [Str] = []) -> Text {
  var editor = english_editor(abbreviations)
  play(edit editor, keys)
}

// Whether these are the editor's only counts of rejections, in this order.
pub fn has_counts(editor: Editor, counts: [(Exception, Int)]) -> Bool {
  editor.rejection_counts().map((exception, count) => (exception, count)) == counts
}
