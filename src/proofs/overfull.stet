// Essential text is never lost, so a message has at least as much text as its stretch has of that.

part of overfull

import ../account { Loss }
import ../essentials { fitting_keeps_text, is_subsequence, protected_text }
import ../meaning { Tree, is_fitting, tree_of, trees_of }
import ../record { total_chars }
import ../substitute { Substitute }

// Every record that the receiver supports has less text than this.
pub spec fn cannot_hold(receiver: Receiver, chars: Int) -> Bool {
  every record: Part {
    if receiver.accepts(record) { total_chars(record) < chars }
  }
}

proof fn protected_is_counted(part: Part, is_covered: Bool) {
  spec chars = protected_text(tree_of(part, is_covered)).size
  spec is_protected = is_covered or part.is_essential

  claim chars <= total_chars(part) and if is_protected { chars == total_chars(part) }

  children_are_counted(part, is_protected, part.children.size)
}

proof fn children_are_counted(part: Part, is_covered: Bool, count: Int) {
  spec children = part.children[..count]
  spec chars = trees_of(children, is_covered).flat_map(child => protected_text(child)).size
  spec total = children.sum(child => total_chars(child))

  require 0 <= count <= part.children.size

  claim chars <= total and if is_covered { chars == total }

  if count > 0 {
    children_are_counted(part, is_covered, count - 1)
    protected_is_counted(part.children[count - 1], is_covered)
  }
}

proof fn subsequence_is_no_longer(short: [Int], long: [Int]) {
  claim if is_subsequence(short, long) { short.size <= long.size }
}

pub proof fn overfull_never_fits(
  given: Tree,
  receiver: Receiver,
  substitutes: [Substitute],
  losses: [Loss],
  rewritten: Part,
) {
  require cannot_hold(receiver, protected_text(given).size)
  claim not is_fitting(given, receiver, substitutes, losses, rewritten)

  fitting_keeps_text(given, receiver, substitutes, losses, rewritten)
  subsequence_is_no_longer(protected_text(given), protected_text(tree_of(rewritten, false)))
  protected_is_counted(rewritten, false)
}
