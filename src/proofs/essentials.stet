// Each fact is shown for one substitute, then for a chain, and then for a whole tree.

part of essentials

import ../meaning {
  any_protected, can_be_joined, effect, is_fitting, joined, outcome, plain, replayed,
  replayed_chain, replayed_children, tree_of,
}
import ../receiver { Receiver }
import ../record { Part }
import ../substitute { Substitute }

pub proof fn nothing_is_lost(record: Part, losses: [Loss]) {
  spec before = tree_of(record, false)

  claim if outcome(record, losses) is some(after) {
    is_subsequence(protected_text(before), protected_text(after))
      and protected_count(after) >= separate_count(before, [], losses)
      and every loss in losses {
        removes_nothing_essential(before, loss.path, loss.substitute.change)
      }
  }

  replay_keeps_text(before, [], losses, 0)
  replay_keeps_count(before, [], losses, 0)
  replay_removes_nothing(before, [], losses, 0)
}

pub proof fn fitting_keeps_text(
  given: Tree,
  receiver: Receiver,
  substitutes: [Substitute],
  losses: [Loss],
  rewritten: Part,
) {
  claim if is_fitting(given, receiver, substitutes, losses, rewritten) {
    is_subsequence(protected_text(given), protected_text(tree_of(rewritten, false)))
  }

  replay_keeps_text(given, [], losses, 0)
  if replayed(given, [], losses, 0) is some(end) and end.trees.size == 1 {
    plain_keeps_text(end.trees[0])
  }
}

pub proof fn plain_keeps_text(tree: Tree) {
  claim protected_text(plain(tree)) == protected_text(tree)

  prove every child in tree.children { protected_text(plain(child)) == protected_text(child) } by {
    plain_keeps_text(child)
  }
}

// No substitute makes an essential part vanish, and only flattening merges one with another.
pub proof fn effect_keeps_count(substitute: Substitute, tree: Tree) {
  claim if effect(substitute, tree) is some(trees) {
    any_protected(trees) == has_protected(tree)
      and (substitute.change is :flatten(_) or total_count(trees) == protected_count(tree))
  }

  count_is_positive(tree)
}

spec fn total_count(trees: [Tree]) -> Int { trees.sum(tree => protected_count(tree)) }

proof fn count_is_positive(tree: Tree) {
  claim protected_count(tree) >= 0 and (protected_count(tree) > 0) == has_protected(tree)

  prove every child in tree.children {
    protected_count(child) >= 0 and (protected_count(child) > 0) == has_protected(child)
  } by {
    count_is_positive(child)
  }
}

proof fn chain_keeps_count(trees: [Tree], path: [Int], losses: [Loss], from: Int) {
  decreases losses.size - from
  claim if replayed_chain(trees, path, losses, from) is some(end) {
    any_protected(end.trees) == any_protected(trees)
      and (is_flattened(path, losses) or total_count(end.trees) == total_count(trees))
  }

  if 0 <= from < losses.size and trees.size == 1 {
    effect_keeps_count(losses[from].substitute, trees[0])
    if effect(losses[from].substitute, trees[0]) is some(next) {
      chain_keeps_count(next, path, losses, from + 1)
    }
  }
}

proof fn replay_keeps_count(tree: Tree, path: [Int], losses: [Loss], from: Int) {
  claim if replayed(tree, path, losses, from) is some(end) {
    any_protected(end.trees) == has_protected(tree)
      and total_count(end.trees) >= separate_count(tree, path, losses)
  }

  children_keep_count(tree, tree.children.size, path, losses, from)
  if replayed_children(tree, tree.children.size, path, losses, from) is some(inner) {
    chain_keeps_count([Tree { ..tree, children: inner.trees }], path, losses, inner.done)
  }
}

proof fn children_keep_count(tree: Tree, count: Int, path: [Int], losses: [Loss], from: Int) {
  require 0 <= count <= tree.children.size
  claim if replayed_children(tree, count, path, losses, from) is some(end) {
    any_protected(end.trees) == any_protected(tree.children[..count])
      and total_count(end.trees) >= separate_children(tree, count, path, losses)
  }

  if count > 0 and replayed_children(tree, count - 1, path, losses, from) is some(earlier) {
    children_keep_count(tree, count - 1, path, losses, from)
    replay_keeps_count(tree.children[count - 1], path + [count - 1], losses, earlier.done)
  }
}

// The losses from `from` up to `to` are all at or under this path, and remove nothing essential.
spec fn are_harmless(tree: Tree, path: [Int], losses: [Loss], from: Int, to: Int) -> Bool {
  0 <= from <= to <= losses.size and every at in from..to { is_harmless(tree, path, losses[at]) }
}

spec fn is_harmless(tree: Tree, path: [Int], loss: Loss) -> Bool {
  path.size <= loss.path.size
    and loss.path[..path.size] == path
    and removes_nothing_essential(tree, loss.path[path.size..], loss.substitute.change)
}

proof fn chain_removes_nothing(tree: Tree, trees: [Tree], path: [Int], losses: [Loss], from: Int) {
  require 0 <= from <= losses.size, any_protected(trees) == has_protected(tree)
  require every it in trees { it.is_cut == tree.is_cut }
  require if tree.children.size == 0 {
    every it in trees { it.children.size == 0 }
  }

  decreases losses.size - from
  claim if replayed_chain(trees, path, losses, from) is some(end) {
    are_harmless(tree, path, losses, from, end.done)
  }

  if from < losses.size and trees.size == 1 and losses[from].substitute.change is not :unwrap {
    if effect(losses[from].substitute, trees[0]) is some(next) {
      chain_removes_nothing(tree, next, path, losses, from + 1)
    }
  }
}

pub proof fn replay_removes_nothing(tree: Tree, path: [Int], losses: [Loss], from: Int) {
  require 0 <= from <= losses.size
  claim if replayed(tree, path, losses, from) is some(end) {
    are_harmless(tree, path, losses, from, end.done)
  }

  children_remove_nothing(tree, tree.children.size, path, losses, from)
  children_keep_count(tree, tree.children.size, path, losses, from)
  if replayed_children(tree, tree.children.size, path, losses, from) is some(inner) {
    chain_removes_nothing(tree, [Tree { ..tree, children: inner.trees }], path, losses, inner.done)
  }
}

proof fn children_remove_nothing(tree: Tree, count: Int, path: [Int], losses: [Loss], from: Int) {
  require 0 <= count <= tree.children.size, 0 <= from <= losses.size
  claim if replayed_children(tree, count, path, losses, from) is some(end) {
    are_harmless(tree, path, losses, from, end.done)
  }

  if count > 0 and replayed_children(tree, count - 1, path, losses, from) is some(earlier) {
    children_remove_nothing(tree, count - 1, path, losses, from)
    replay_removes_nothing(tree.children[count - 1], path + [count - 1], losses, earlier.done)
  }
}

spec fn total_text(trees: [Tree]) -> List<Int> { trees.flat_map(tree => protected_text(tree)) }

proof fn unprotected_has_no_text(tree: Tree) {
  claim has_protected(tree) or protected_text(tree).size == 0

  prove every child in tree.children {
    has_protected(child) or protected_text(child).size == 0
  } by {
    unprotected_has_no_text(child)
  }
}

proof fn joining_keeps_text(
  start: [Int],
  own: [Int],
  children: [Tree],
  kind: Text,
  between: [Int],
) {
  require can_be_joined(children, kind), start == own or start.size == 0
  decreases children.size
  claim is_subsequence(start + total_text(children), joined(own, children, between))

  if children.last() is some(last) {
    rest = children[..children.size - 1]
    joining_keeps_text(start, own, rest, kind, between)
    subsequence_of_itself(last.text)
    subsequences_join(start + total_text(rest), joined(own, rest, between), [], between)
    subsequences_join(
      start + total_text(rest),
      joined(own, rest, between) + between,
      protected_text(last),
      last.text,
    )
  }
}

proof fn effect_keeps_text(substitute: Substitute, tree: Tree) {
  claim if effect(substitute, tree) is some(trees) {
    is_subsequence(protected_text(tree), total_text(trees))
  }

  unprotected_has_no_text(tree)
  subsequence_of_itself(protected_text(tree))
  if substitute.change is :flatten(how) and can_be_joined(tree.children, how.pieces) {
    middle = joined(tree.text, tree.children, utf8_chars(how.between))
    joining_keeps_text(
      if tree.is_protected { tree.text } else { [] },
      tree.text,
      tree.children,
      how.pieces,
      utf8_chars(how.between),
    )
    subsequences_join([], utf8_chars(how.before), protected_text(tree), middle)
    subsequences_join(
      protected_text(tree),
      utf8_chars(how.before) + middle,
      [],
      utf8_chars(how.after),
    )
  }
}

proof fn chain_keeps_text(trees: [Tree], path: [Int], losses: [Loss], from: Int) {
  decreases losses.size - from
  claim if replayed_chain(trees, path, losses, from) is some(end) {
    is_subsequence(total_text(trees), total_text(end.trees))
  }

  subsequence_of_itself(total_text(trees))
  if 0 <= from < losses.size
      and trees.size == 1
      and effect(losses[from].substitute, trees[0]) is some(next) {
    effect_keeps_text(losses[from].substitute, trees[0])
    chain_keeps_text(next, path, losses, from + 1)
    if replayed_chain(next, path, losses, from + 1) is some(end) {
      subsequences_chain(total_text(trees), total_text(next), total_text(end.trees))
    }
  }
}

proof fn replay_keeps_text(tree: Tree, path: [Int], losses: [Loss], from: Int) {
  claim if replayed(tree, path, losses, from) is some(end) {
    is_subsequence(protected_text(tree), total_text(end.trees))
  }

  children_keep_text(tree, tree.children.size, path, losses, from)
  if replayed_children(tree, tree.children.size, path, losses, from) is some(inner) {
    own: List<Int> = if tree.is_protected { tree.text } else { [] }
    rebuilt = Tree { ..tree, children: inner.trees }
    subsequence_of_itself(own)
    subsequences_join(own, own, total_text(tree.children), total_text(inner.trees))
    chain_keeps_text([rebuilt], path, losses, inner.done)
    if replayed(tree, path, losses, from) is some(end) {
      subsequences_chain(protected_text(tree), protected_text(rebuilt), total_text(end.trees))
    }
  }
}

proof fn children_keep_text(tree: Tree, count: Int, path: [Int], losses: [Loss], from: Int) {
  require 0 <= count <= tree.children.size
  claim if replayed_children(tree, count, path, losses, from) is some(end) {
    is_subsequence(total_text(tree.children[..count]), total_text(end.trees))
  }

  if count > 0 and replayed_children(tree, count - 1, path, losses, from) is some(earlier) {
    child = tree.children[count - 1]
    children_keep_text(tree, count - 1, path, losses, from)
    replay_keeps_text(child, path + [count - 1], losses, earlier.done)
    if replayed(child, path + [count - 1], losses, earlier.done) is some(last) {
      subsequences_join(
        total_text(tree.children[..count - 1]),
        total_text(earlier.trees),
        protected_text(child),
        total_text(last.trees),
      )
    }
  }
}

proof fn subsequence_of_itself(text: [Int]) { claim is_subsequence(text, text) }

pub proof fn subsequences_join(a: [Int], long_a: [Int], b: [Int], long_b: [Int]) {
  decreases long_b.size
  claim if is_subsequence(a, long_a) and is_subsequence(b, long_b) {
    is_subsequence(a + b, long_a + long_b)
  }

  if long_b.size > 0 {
    subsequences_join(a, long_a, b, long_b[..long_b.size - 1])
    if b.size > 0 {
      subsequences_join(a, long_a, b[..b.size - 1], long_b[..long_b.size - 1])
    }
  }
}

proof fn subsequences_chain(a: [Int], b: [Int], c: [Int]) {
  decreases c.size
  claim if is_subsequence(a, b) and is_subsequence(b, c) { is_subsequence(a, c) }

  if a.size > 0 and b.size > 0 and c.size > 0 {
    subsequences_chain(a, b, c[..c.size - 1])
    subsequences_chain(a, b[..b.size - 1], c[..c.size - 1])
    subsequences_chain(a[..a.size - 1], b[..b.size - 1], c[..c.size - 1])
  }
}
