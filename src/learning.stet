// Learns which corrections the writer doesn't want.

part proofs/learning

import ./abbreviations
import ./document { Correction }
import ./words

// Something to stop correcting.
pub type Exception =
  | word(Text)          // This word, or this key of a table, stays as it's typed.
  | abbreviation(Text)  // The period that this ends with doesn't end a sentence.
  | quote(Char)         // This quote key, ' or ", stays straight.
  // This spacing stays: " ?" for a space before that mark, "," for none after a comma, or two
  // spaces.
  | spacing(Text)

// How many rejections it takes to learn an exception.
pub type Patience = Int where it >= 1

// Each correction has suspects, which are the exceptions that would have prevented it. A rejection
// counts against all of them, since the writer doesn't say which they meant.
pub type Learning {
  pub readonly exceptions: Set<Exception> = Set(),
  // The suspects of each rejection that no exception explains yet, oldest first. `accept` takes
  // suspects out.
  pub readonly unexplained: List<List<Exception>> = [],
  // The suspects of every rejection, apart from those that `remove` or `accept` has cleared.
  pub readonly rejected: ProofOnly<List<List<Exception>>> = proof_only([]),
}
  claim @unexplained == @rejected.filter(suspects => is_unexplained(suspects, @exceptions))

spec fn is_unexplained(suspects: [Exception], exceptions: Set<Exception>) -> Bool {
  every suspect in suspects { not exceptions.has(suspect) }
}

// How often the correction with these suspects has been rejected.
pub spec fn times(rejections: [List<Exception>], unwanted: [Exception]) -> Int {
  rejections.count(suspects => suspects == unwanted)
}

// Whether every suspect that's had enough rejections has been learned.
pub spec fn Learning.is_up_to_date(self, patience: Patience) -> Bool {
  every suspect: Exception {
    @unexplained.count(suspects => suspects.has(suspect)) < patience
  }
}

// Whether the rejections since `before` are those of the corrections with these ids, in order.
pub spec fn Learning.has_counted(
  self,
  before: Learning,
  corrections: [Correction],
  ids: [Int],
) -> Bool {
  @rejected.size == before.rejected.size + ids.size
    and @rejected[..before.rejected.size] == before.rejected
    and every index, id in ids {
      any each in corrections {
        each.id == id and each.suspects == @rejected[before.rejected.size + index]
      }
    }
}

// Whether nothing has been forgotten since `before`, or learned with too few rejections.
pub spec fn Learning.has_grown_from(self, before: Learning, patience: Patience) -> Bool {
  (every exception in before.exceptions { @exceptions.has(exception) })
    and every exception in @exceptions {
      before.exceptions.has(exception)
        or @rejected.count(suspects => suspects.has(exception)) >= patience
    }
}

// Whether the exceptions are as they were `before`, and each other one has lost a rejection, while
// it had any, for each time that rejecting these corrections would have counted against it.
pub spec fn Learning.has_cancelled(self, before: Learning, accepted: [Correction]) -> Bool {
  identical(@exceptions, before.exceptions) and every suspect: Exception {
    cancelled = accepted.sum(each => {
      if is_unexplained(each.suspects, before.exceptions) {
        each.suspects.count(other => other == suspect)
      } else {
        0
      }
    })

    @rejections(suspect) == max(0, before.rejections(suspect) - cancelled)
  }
}

pub fn Learning.new() -> Learning { Learning {} }

// The form in which an exception is kept and compared.
pub fn Exception.normalized(self) -> Exception {
  match self {
    :word(text) => :word(words.folded(text))
    :abbreviation(text) => :abbreviation(abbreviations.normalized(text))
    :quote(_) | :spacing(_) => self
  }
}

pub fn Learning.allows(self, suspects: [Exception]) -> Bool {
  claim result == every suspect in suspects { not @exceptions.has(suspect) }

  not suspects.any(suspect => @exceptions.has(suspect))
}

// How many rejections count towards each exception that has any, by its oldest one.
pub fn Learning.counts(self) -> Map<Exception, Int> {
  var counts = Map<Exception, Int>()
  for suspects in @unexplained {
    for suspect in suspects { counts.increment(suspect) }
  }

  counts
}

// The rejections that the new exception explains no longer count against their other suspects.
pub fn Learning.add(edit self, take exception: Exception) {
  claim @unexplained == (old @unexplained).filter(suspects => not suspects.has(old exception))
  claim if not (old @exceptions).has(old exception) {
    @exceptions.keys() == (old @exceptions).keys() + [old exception]
  }

  claim @rejected == old @rejected
  claim every other: Exception {
    @exceptions.has(other) == ((old @exceptions).has(other) or other == old exception)
  }

  @unexplained.retain(suspects => not suspects.has(exception))
  @exceptions.add(exception)
  proof one_differs(@rejected, old @exceptions, @exceptions, old exception)
}

pub fn Learning.remove(edit self, exception: Exception) {
  claim @unexplained == (old @unexplained).filter(suspects => not suspects.has(exception))
  claim @rejected == (old @rejected).filter(suspects => not suspects.has(exception))
  claim every other: Exception {
    @exceptions.has(other) == ((old @exceptions).has(other) and other != exception)
  }

  @rejected = proof_only(@rejected.filter(suspects => not suspects.has(exception)))
  @unexplained.retain(suspects => not suspects.has(exception))
  @exceptions.retain(other => other != exception)
  proof one_differs(old @rejected, old @exceptions, @exceptions, exception)
}

// Counts a rejection, and learns the first of its suspects to have had enough of them.
pub fn Learning.reject(edit self, suspects: [Exception], patience: Patience) {
  // Nothing is forgotten, and nothing is learned before its time.
  claim every exception in old @exceptions { @exceptions.has(exception) }
  claim every exception in @exceptions {
    (old @exceptions).has(exception)
      or (suspects.has(exception) and (old self).rejections(exception) + 1 >= patience)
  }

  claim every suspect in suspects {
    if (old self).rejections(suspect) + 1 >= patience { not @allows(suspects) }
  }

  claim if (old self).allows(suspects)
      and every suspect in suspects { (old self).rejections(suspect) + 1 < patience } {
    identical(@exceptions, old @exceptions) and @unexplained == old @unexplained + [suspects]
  }

  claim @rejected == old @rejected + [suspects]
  claim @has_grown_from(old self, patience)
  claim if (old self).is_up_to_date(patience) { @is_up_to_date(patience) }

  is_new = @allows(suspects)
  @rejected = proof_only(@rejected + [suspects])
  if not is_new { return }

  @unexplained.push(copy suspects)
  if suspects.first_where(suspect => @rejections(suspect) >= patience) is some(culprit) {
    proof fewer_are_left(@rejected, each => is_unexplained(each, @exceptions), culprit)
    @add(culprit)

    // The new rejection has gone with the others that the culprit explains.
    prove @unexplained == (old @unexplained).filter(each => not each.has(culprit))
    prove every suspect: Exception {
      @unexplained.count(each => each.has(suspect))
        <= (old @unexplained).count(each => each.has(suspect))
    } by {
      fewer_are_left(old @unexplained, each => not each.has(culprit), suspect)
    }
  }
}

// Cancels one rejection for each suspect that rejecting a correction would have counted against.
pub fn Learning.accept(edit self, accepted: [Correction]) {
  claim @has_cancelled(old self, accepted)

  for index, correction in accepted {
    invariant @has_cancelled(old self, accepted[..index])

    if not @allows(correction.suspects) { continue }

    spec before = self
    for at, suspect in correction.suspects {
      invariant every other: Exception {
        @rejections(other) == max(
          0,
          before.rejections(other) - correction.suspects[..at].count(each => each == other),
        )
      }

      @cancel_oldest(suspect)
    }
  }
}

// The rejection goes on counting against its other suspects.
fn Learning.cancel_oldest(edit self, suspect: Exception) {
  claim identical(@exceptions, old @exceptions)
  claim every other: Exception {
    @rejections(other)
      == max(0, (old self).rejections(other) - if other == suspect { 1 } else { 0 })
  }

  oldest = @unexplained.find_where(suspects => suspects.has(suspect)) else return
  others = @unexplained[oldest].filter(other => other != suspect)
  if others.is_empty() { _ = @unexplained.remove(oldest) } else { @unexplained[oldest] = others }
  @rejected = proof_only(
    @rejected.filter(suspects => not is_unexplained(suspects, @exceptions)) + @unexplained,
  )

  proof explained_first(old @rejected, @unexplained, @exceptions)
  spec earlier = (old @unexplained)[..oldest]
  spec later = (old @unexplained)[oldest + 1..]
  prove old @unexplained == earlier + [(old @unexplained)[oldest]] + later
  spec left = (old @unexplained)[oldest].filter(other => other != suspect)
  prove @unexplained == if left.is_empty() { earlier + later } else { earlier + [left] + later }
}

fn Learning.rejections(self, suspect: Exception) -> Int {
  @unexplained.count(suspects => suspects.has(suspect))
}
