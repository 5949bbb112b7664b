// A slow model of an editor's memory, for the random sessions. This is written from NOTES.md, and
// shares no code with the package.

import autocorrect { Correction, Editor, Exception, Patience }

// Accepting takes suspects out of the corrections in `rejected`.
pub data Ledger { learned: List<Exception> = [], rejected: List<Correction> = [] }

fn Ledger.counts_towards(self, correction: Correction, exception: Exception) -> Bool {
  correction.suspects.has(exception) and not @learned.any(each => correction.suspects.has(each))
}

fn Ledger.count(self, exception: Exception) -> Int {
  @rejected.count(correction => @counts_towards(correction, exception))
}

pub fn Ledger.reject(edit self, correction: Correction, patience: Patience) {
  @rejected.push(correction)
  for suspect in correction.suspects {
    if @count(suspect) >= patience { @learned.push(suspect) }
  }
}

pub fn Ledger.accept(edit self, correction: Correction) {
  for suspect in correction.suspects {
    if not @counts_towards(correction, suspect) { continue }

    oldest = @rejected.find_where(each => @counts_towards(each, suspect)) else continue
    @rejected[oldest].suspects.retain(other => other != suspect)
  }

  @rejected.retain(each => not each.suspects.is_empty())
}

pub fn Ledger.remove(edit self, exception: Exception) {
  @learned.retain(other => other != exception)
  @rejected.retain(correction => not correction.suspects.has(exception))
}

pub fn Ledger.check(self, editor: Editor) {
  expect editor.exceptions() == @learned

  suspects = @rejected.flat_map(each => each.suspects).filter(suspect => @count(suspect) > 0)
  expect editor.rejection_counts() == Map.of(suspects, suspect => (suspect, @count(suspect)))
}
