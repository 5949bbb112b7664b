// Saves what has been learned as one text, and loads it again. The text is JSON, so any characters
// fit in it, and one that's cut short can't be read.

import json { Json }
import ./learning { Exception, Learning, Patience }

// The text wasn't a saved memory, or was cut short. The call changed nothing.
pub data BadMemory {}

BadMemory is Shown {
  fn text(self) -> Text { "the text isn't a whole saved memory" }
}

// `rejections` has the exceptions that each one still counts towards, oldest first.
data Memory { exceptions: List<Exception>, rejections: List<List<Exception>> }

Memory is Json { is_saved = true }

pub fn save(learning: Learning) -> Text {
  json.encode(Memory { exceptions: learning.exceptions.keys(), rejections: learning.unexplained })
}

pub fn load(saved: Str, patience: Patience) -> Learning fails BadMemory {
  memory = json.decode_saved<Memory>(saved) catch _ { fail BadMemory {} }
  if not memory.could_be_saved() { fail BadMemory {} }

  memory.relearned(patience)
}

// The rejections are made again in order, so a lower patience learns from them at once.
fn Memory.relearned(self, patience: Patience) -> Learning {
  claim result.is_up_to_date(patience)
  claim every exception in @exceptions { result.exceptions.has(exception) }
  claim if @teaches_nothing(patience) and @exceptions.all_distinct(each => each) {
    result.exceptions.keys() == @exceptions and result.unexplained == @rejections
  }

  var learning = Learning()
  for index, exception in @exceptions {
    invariant learning.unexplained.is_empty()
    invariant every other: Exception {
      learning.exceptions.has(other) == @exceptions[..index].has(other)
    }

    invariant if @exceptions.all_distinct(each => each) {
      learning.exceptions.keys() == @exceptions[..index]
    }

    learning.add(exception)
  }

  spec learned = learning.exceptions
  for index, suspects in @rejections {
    invariant learning.is_up_to_date(patience)
    invariant every exception in @exceptions { learning.exceptions.has(exception) }
    invariant if @teaches_nothing(patience) {
      identical(learning.exceptions, learned) and learning.unexplained == @rejections[..index]
    }

    prove @rejections == @rejections[..index] + [suspects] + @rejections[index + 1..]
    learning.reject(suspects, patience)
  }

  learning
}

// Whether each rejection would still count, and none would be the one that teaches an exception.
spec fn Memory.teaches_nothing(self, patience: Patience) -> Bool {
  (every suspects in @rejections {
    every suspect in suspects { not @exceptions.has(suspect) }
  }) and every suspect: Exception { @rejections.count(each => each.has(suspect)) < patience }
}

// Anything else could count one rejection twice, or hold an exception that can't be removed.
fn Memory.could_be_saved(self) -> Bool {
  learned = Set.of(@exceptions)
  are_distinct_and_normalized(@exceptions) and @rejections.all(suspects => {
    not suspects.is_empty()
      and are_distinct_and_normalized(suspects)
      and not suspects.any(suspect => learned.has(suspect))
  })
}

fn are_distinct_and_normalized(exceptions: [Exception]) -> Bool {
  Set.of(exceptions).size == exceptions.size and exceptions.all(each => each == each.normalized())
}
