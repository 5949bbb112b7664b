// Learns which corrections the writer doesn't want.

import ./words

// Something to stop correcting.
pub type Exception =
  | word(Text)          // This word, or this key of a table, stays as it's typed.
  | abbreviation(Text)  // The period that this ends with doesn't end a sentence.
  | quote(Char)         // This quote key, ' or ", stays straight.
  // This spacing stays: " ?" for a space before that mark, "," for none after a comma, or two
  // spaces.
  | spacing(Text)

// How many rejections it takes to learn an exception.
pub type Patience = Int where it >= 1

// Each correction has suspects, which are the exceptions that would have prevented it. A rejection
// counts against all of them, since the writer doesn't say which they meant.
pub type Learning {
  pub readonly exceptions: Set<Exception> = Set(),
  // The suspects of each rejection that no exception explains yet.
  pub readonly unexplained: List<List<Exception>> = [],
}

pub fn Learning.new() -> Learning { Learning {} }

// The form in which an exception is kept and compared.
pub fn Exception.normalized(self) -> Exception {
  match self {
    :word(text) => :word(words.folded(text))
    :abbreviation(text) => :abbreviation(words.as_abbreviation(text))
    :quote(_) | :spacing(_) => self
  }
}

pub fn Learning.allows(self, suspects: [Exception]) -> Bool {
  claim result == every suspect in suspects { not @exceptions.has(suspect) }

  not suspects.any(suspect => @exceptions.has(suspect))
}

// The rejections that the new exception explains no longer count against their other suspects.
pub fn Learning.add(edit self, take exception: Exception) {
  claim @unexplained == (old @unexplained).filter(suspects => not suspects.has(old exception))

  @unexplained.retain(suspects => not suspects.has(exception))
  @exceptions.add(exception)
}

pub fn Learning.remove(edit self, exception: Exception) {
  @unexplained.retain(suspects => not suspects.has(exception))
  @exceptions.retain(other => other != exception)
}

// Counts a rejection, and learns the first of its suspects to have had enough of them.
pub fn Learning.reject(edit self, suspects: [Exception], patience: Patience) {
  // Nothing is forgotten, and nothing is learned before its time.
  claim every exception in old @exceptions { @exceptions.has(exception) }
  claim every exception in @exceptions {
    (old @exceptions).has(exception)
      or (suspects.has(exception) and (old self).rejections(exception) + 1 >= patience)
  }

  claim every suspect in suspects {
    if (old self).rejections(suspect) + 1 >= patience { not @allows(suspects) }
  }

  if not @allows(suspects) { return }

  @unexplained.push(copy suspects)
  if suspects.first_where(suspect => @rejections(suspect) >= patience) is some(culprit) {
    @add(culprit)
  }
}

fn Learning.rejections(self, suspect: Exception) -> Int {
  @unexplained.count(suspects => suspects.has(suspect))
}
