// What a key does to a document. An Editor's keys come here, and so do those of an entry's text
// when it's typed out on a spare line.

import ./actions
import ./context { Context, Key }
import ./document { Document }
import ./learning { Learning }
import ./originals
import ./proposals
import ./rules { Rules }
import ./spans { Edit, Span }
import ./tracking { landing }
import ./withdrawals

// Types a key over the selection, and corrects what it calls for. `latest` has the ids of the
// corrections that were made right before it, and the result has the ids of its own.
pub fn press(
  edit document: Document,
  rules: Rules,
  learning: Learning,
  latest: [Int],
  key: Char,
  is_spare_line: Bool = false,
) -> List<Int> {
  spec own = Edit { span: (old document).selection, text: "{key}" }

  claim document.sent == old document.sent
  claim document.continues(old document) and document.spared(old document, own.span)
  claim document.selection.is_empty()
  claim document.edits_since(old document).first() == own
  claim if (old document).protected.any(each => each.surrounds(own.span)) {
    every at in own.span.start..own.span.start + own.text.size {
      landing(at, 1, document.edits_since(old document)[1..]) is some(to)
        and document.is_protected_at(to)
    }
  }

  claim every kept: List<Int> {
    if (old document).has_all(kept) and document.has_all(kept) {
      document.original(kept) == (old document).original_with(own, kept)
    }
  }

  claim document.adds_only_allowed(old document, learning)
  claim every id in result { id >= old document.next_id }
  claim every each in document.corrections { (old document).has(each.id) or result.has(each.id) }

  document.write_at_caret("{key}", is_typed: true)
  spec written = document
  proof originals.written(written, old document, own)

  joined = withdrawals.joined_entries(document, latest, Key.before(document.selection.end, key))
  var made = actions.carry_out(edit document, learning, joined)
  spec withdrawn = document

  // The key is judged by the text that it leaves once it has withdrawn an entry.
  context = Context { document, rules, learning, is_spare_line }
  chosen = proposals.choose(context, Key.before(document.selection.end, key))
  made += actions.carry_out(edit document, learning, chosen)
  proof tracking.chain(document, withdrawn, written, Span(0, 0))
  proof tracking.chain(document, written, old document, own.span)
  made
}
