// Lemmas about counting rejections.

part of learning

// A correction that's still allowed hasn't been rejected `patience` times.
pub proof fn allowed_is_seldom_rejected(learning: Learning, patience: Patience) {
  require learning.is_up_to_date(patience)

  claim every unwanted: List<Exception> {
    if not unwanted.is_empty() and learning.allows(unwanted) {
      times(learning.rejected, unwanted) < patience
    }
  } by {
    each_counts_against(learning.rejected, learning.exceptions, unwanted)
  }
}

proof fn each_counts_against(
  rejected: [List<Exception>],
  exceptions: Set<Exception>,
  unwanted: [Exception],
) {
  require unwanted.size > 0, is_unexplained(unwanted, exceptions)

  claim times(rejected, unwanted)
    <= rejected
      .filter(suspects => is_unexplained(suspects, exceptions))
      .count(suspects => suspects.has(unwanted[0]))

  if rejected.size > 0 {
    each_counts_against(rejected[..rejected.size - 1], exceptions, unwanted)
  }
}

// What's unexplained once an exception has been added, or removed with its rejections.
proof fn one_differs(
  rejected: [List<Exception>],
  before: Set<Exception>,
  after: Set<Exception>,
  exception: Exception,
) {
  require every other: Exception { other == exception or after.has(other) == before.has(other) }

  spec counted = if after.has(exception) {
    rejected
  } else {
    rejected.filter(suspects => not suspects.has(exception))
  }

  claim counted.filter(suspects => is_unexplained(suspects, after))
    == rejected
      .filter(suspects => is_unexplained(suspects, before))
      .filter(suspects => not suspects.has(exception))

  if rejected.size > 0 {
    one_differs(rejected[..rejected.size - 1], before, after, exception)
  }
}

proof fn fewer_are_left(
  rejections: [List<Exception>],
  is_kept: fn(List<Exception>) -> Bool,
  suspect: Exception,
) {
  claim rejections.filter(is_kept).count(each => each.has(suspect))
    <= rejections.count(each => each.has(suspect))
}

// What's unexplained in a history that lists all of that last.
proof fn explained_first(
  rejected: [List<Exception>],
  unexplained: [List<Exception>],
  exceptions: Set<Exception>,
) {
  require every suspects in unexplained { is_unexplained(suspects, exceptions) }

  spec explained = rejected.filter(suspects => not is_unexplained(suspects, exceptions))

  claim (explained + unexplained).filter(suspects => is_unexplained(suspects, exceptions))
    == unexplained

  if unexplained.size > 0 {
    explained_first(rejected, unexplained[..unexplained.size - 1], exceptions)
  }
}
