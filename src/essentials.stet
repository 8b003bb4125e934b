// What it means that nothing essential is lost, and the proof that no account which can be followed
// loses any. Only claims use this file.

part proofs/essentials

import ./account { Loss }
import ./meaning { Tree, has_protected }
import ./substitute { Change }

// All the essential text, in reading order.
pub spec fn protected_text(tree: Tree) -> List<Int> {
  own: List<Int> = if tree.is_protected { tree.text } else { [] }
  own + tree.children.flat_map(child => protected_text(child))
}

// Whether `long` has all of `short`, in order. What's in `short` twice has to be in `long` twice.
pub spec fn is_subsequence(short: [Int], long: [Int]) -> Bool {
  decreases long.size

  if short.size == 0 { return true }
  if long.size == 0 { return false }
  rest = long[..long.size - 1]
  is_subsequence(short, rest)
    or (short[short.size - 1] == long[long.size - 1]
      and is_subsequence(short[..short.size - 1], rest))
}

// Counts the innermost essential parts, whether or not they have any text.
pub spec fn protected_count(tree: Tree) -> Int {
  max(Int(tree.is_protected), tree.children.sum(child => protected_count(child)))
}

// The same, but counting as one all that the account flattens together.
pub spec fn separate_count(tree: Tree, path: [Int], losses: [Loss]) -> Int {
  if is_flattened(path, losses) { return Int(has_protected(tree)) }
  max(Int(tree.is_protected), separate_children(tree, tree.children.size, path, losses))
}

spec fn separate_children(tree: Tree, count: Int, path: [Int], losses: [Loss]) -> Int {
  if count <= 0 or count > tree.children.size { return 0 }
  separate_children(tree, count - 1, path, losses)
    + separate_count(tree.children[count - 1], path + [count - 1], losses)
}

spec fn is_flattened(path: [Int], losses: [Loss]) -> Bool {
  any loss in losses { loss.path == path and loss.substitute.change is :flatten(_) }
}

// Whether the path leads to a part that this change wouldn't take anything essential out with. In a
// stretch, it mustn't drop a piece either.
pub spec fn removes_nothing_essential(tree: Tree, path: [Int], change: Change) -> Bool {
  if path.size > 0 {
    return 0 <= path[0] < tree.children.size
      and removes_nothing_essential(tree.children[path[0]], path[1..], change)
  }

  match change {
    :drop => not has_protected(tree) and not tree.is_cut
    :unwrap => not tree.is_protected or tree.children.size > 0
    else => true
  }
}
