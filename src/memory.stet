// Saves what has been learned as one text, and loads it again. The text is JSON, so any characters
// fit in it, and one that's cut short can't be read.

import json { Json }
import ./learning { Exception, Learning, Patience }

// The text wasn't a saved memory, or was cut short. The call changed nothing.
pub data BadMemory {}

BadMemory is Shown {
  fn text(self) -> Text { "the text isn't a whole saved memory" }
}

// `rejections` has the exceptions that each one still counts towards, oldest first.
data Memory { exceptions: List<Exception>, rejections: List<List<Exception>> }

Memory is Json { is_saved = true }

pub fn save(learning: Learning) -> Text {
  json.encode(Memory { exceptions: learning.exceptions.keys(), rejections: learning.unexplained })
}

// The rejections are made again in order, so a lower patience learns from them at once.
pub fn load(saved: Str, patience: Patience) -> Learning fails BadMemory {
  memory = json.decode_saved<Memory>(saved) catch _ { fail BadMemory {} }
  if not memory.could_be_saved() { fail BadMemory {} }

  var learning = Learning()
  for exception in memory.exceptions { learning.add(exception) }
  for suspects in memory.rejections { learning.reject(suspects, patience) }
  learning
}

// Anything else could count one rejection twice, or hold an exception that can't be removed.
fn Memory.could_be_saved(self) -> Bool {
  learned = Set.of(@exceptions)
  are_distinct_and_normalized(@exceptions) and @rejections.all(suspects => {
    not suspects.is_empty()
      and are_distinct_and_normalized(suspects)
      and not suspects.any(suspect => learned.has(suspect))
  })
}

fn are_distinct_and_normalized(exceptions: [Exception]) -> Bool {
  Set.of(exceptions).size == exceptions.size and exceptions.all(each => each == each.normalized())
}
