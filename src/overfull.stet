// A quick test that rules out a message, without a search, for having too much essential text.

part proofs/overfull

import ./receiver { Receiver, is_within }
import ./record { Part }

// Whether the record has more essential text than any record that the receiver supports. Text is
// only limited by the total, or by the outermost part's own limit where it can't have children.
pub fn is_overfull(record: Part, target: Receiver) -> Bool {
  claim if result {
    cannot_hold(target, protected_text(tree_of(record, false)).size)
  }

  chars = essential_chars(record)
  has_root = target.roots.any(kind => {
    support = target.kinds.get(kind) else return false
    not support.holds.is_empty() or is_within(chars, support.max_chars)
  })

  not (has_root and is_within(chars, target.max_total_chars))
}

fn essential_chars(part: Part) -> Int {
  claim result == protected_text(tree_of(part, false)).size

  proof protected_is_counted(part, false)
  if part.is_essential {
    part.char_count()
  } else {
    part.children.sum(child => essential_chars(child))
  }
}
