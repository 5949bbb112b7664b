// What every rule reads to decide on a correction.

import ./document { Document }
import ./learning { Learning }
import ./rules { Rules }
import ./spans { Span }

pub data Context {
  document: read Document,
  rules: read Rules,
  learning: read Learning,
  // Whether the document is a line that apostrophes.stet is typing out, and not the writer's text.
  is_spare_line: Bool = false,
}

// A key that has just been typed, and where it is in the text.
pub data Key { char: Char, span: Span }

pub fn Context.text(self) -> Str { @document.text }

pub fn Key.before(caret: Size, char: Char) -> Key {
  Key { char, span: Span(caret - char.utf8_size(), caret) }
}
