// What it means that no wordless part vanishes. This looks only at the record, the account and the
// result, and not at how meaning.stet states the rule. Only claims use this file.

part proofs/wordless

import ./account { Loss }
import ./meaning { Tree }
import ./record { Part }
import ./substitute { Change }

// Counts the essential parts of this kind that have nothing in them.
pub spec fn empty_count(tree: Tree, kind: Text) -> Int {
  if tree.children.size == 0 {
    return Int(tree.is_protected and tree.text.size == 0 and tree.kind == kind)
  }

  tree.children.sum(child => empty_count(child, kind))
}

// Counts the wordless parts of this kind to which the account gives no text of their own.
pub spec fn unlabeled_count(part: Part, kind: Text, path: [Int], losses: [Loss]) -> Int {
  if part.children.size == 0 {
    return Int(
      part.is_essential and part.text == "" and part.kind == kind and not is_labeled(path, losses)
    )
  }

  unlabeled_children(part, part.children.size, kind, path, losses)
}

spec fn unlabeled_children(part: Part, count: Int, kind: Text, path: [Int], losses: [Loss]) -> Int {
  if count <= 0 or count > part.children.size { return 0 }
  unlabeled_children(part, count - 1, kind, path, losses)
    + unlabeled_count(part.children[count - 1], kind, path + [count - 1], losses)
}

spec fn is_labeled(path: [Int], losses: [Loss]) -> Bool {
  any loss in losses { loss.path == path and adds_text(loss.substitute.change) }
}

spec fn adds_text(change: Change) -> Bool {
  change is :flatten(how) and (how.before != "" or how.after != "")
}
