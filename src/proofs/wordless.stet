// The search works on `given_tree`, and an account is replayed on `tree_of`. This shows that the
// two agree, and that an account which keeps the rule on wordless parts lets none vanish.

part of wordless

import ../meaning {
  Progress, any_protected, blanks_keep_their_kinds, effect, given_tree, has_protected, is_blank,
  is_fitting, is_rewriting, joined, keeps_wordless, no_losses_change_nothing, outcome, plain,
  replayed, replayed_chain, replayed_children, tree_of,
}
import ../receiver { Receiver }
import ../substitute { Substitute }

pub spec fn all_plain(trees: [Tree]) -> List<Tree> { trees.map(tree => plain(tree)) }

pub proof fn given_replays_alike(record: Part, losses: [Loss]) {
  claim if replayed(given_tree(record, false), [], losses, 0) is some(end) {
    replayed(tree_of(record, false), [], losses, 0)
      == Progress { trees: all_plain(end.trees), done: end.done }
  }

  given_is_alike(record, false)
  replay_is_alike(given_tree(record, false), [], losses, 0)
}

// What it takes to fit a record that isn't cut.
pub proof fn uncut_fits_alike(record: Part, receiver: Receiver, substitutes: [Substitute]) {
  claim every losses: List<Loss> {
    every other: Part {
      is_fitting(given_tree(record, false), receiver, substitutes, losses, other)
        == (is_rewriting(record, substitutes, losses, other)
          and keeps_wordless(record, losses)
          and receiver.accepts(other))
    }
  } by {
    given_replays_alike(record, losses)
  }
}

proof fn given_is_alike(part: Part, is_covered: Bool) {
  spec given = given_tree(part, is_covered)

  claim plain(given) == tree_of(part, is_covered) and blanks_keep_their_kinds(given)

  prove every at, child in part.children {
    plain(given.children[at]) == tree_of(child, given.is_protected)
      and blanks_keep_their_kinds(given.children[at])
  } by {
    given_is_alike(child, given.is_protected)
  }
}

proof fn protection_is_alike(tree: Tree) {
  claim has_protected(plain(tree)) == has_protected(tree)
  claim any_protected(all_plain(tree.children)) == any_protected(tree.children)

  prove every child in tree.children { has_protected(plain(child)) == has_protected(child) } by {
    protection_is_alike(child)
  }
}

proof fn joining_is_alike(own: [Int], children: [Tree], between: [Int]) {
  decreases children.size
  claim joined(own, all_plain(children), between) == joined(own, children, between)

  if children.size > 0 {
    joining_is_alike(own, children[..children.size - 1], between)
  }
}

proof fn effect_is_alike(substitute: Substitute, tree: Tree) {
  claim if effect(substitute, tree) is some(trees) {
    effect(substitute, plain(tree)) == all_plain(trees)
  }

  protection_is_alike(tree)
  if substitute.change is :flatten(how) {
    joining_is_alike(tree.text, tree.children, utf8_chars(how.between))
  }
}

proof fn chain_is_alike(trees: [Tree], path: [Int], losses: [Loss], from: Int) {
  decreases losses.size - from
  claim if replayed_chain(trees, path, losses, from) is some(end) {
    replayed_chain(all_plain(trees), path, losses, from)
      == Progress { trees: all_plain(end.trees), done: end.done }
  }

  if 0 <= from < losses.size and trees.size == 1 {
    effect_is_alike(losses[from].substitute, trees[0])
    if effect(losses[from].substitute, trees[0]) is some(next) {
      chain_is_alike(next, path, losses, from + 1)
    }
  }
}

pub proof fn replay_is_alike(tree: Tree, path: [Int], losses: [Loss], from: Int) {
  claim if replayed(tree, path, losses, from) is some(end) {
    replayed(plain(tree), path, losses, from)
      == Progress { trees: all_plain(end.trees), done: end.done }
  }

  children_are_alike(tree, tree.children.size, path, losses, from)
  if replayed_children(tree, tree.children.size, path, losses, from) is some(inner) {
    chain_is_alike([Tree { ..tree, children: inner.trees }], path, losses, inner.done)
  }
}

proof fn children_are_alike(tree: Tree, count: Int, path: [Int], losses: [Loss], from: Int) {
  require 0 <= count <= tree.children.size
  claim if replayed_children(tree, count, path, losses, from) is some(end) {
    replayed_children(plain(tree), count, path, losses, from)
      == Progress { trees: all_plain(end.trees), done: end.done }
  }

  if count > 0 and replayed_children(tree, count - 1, path, losses, from) is some(earlier) {
    children_are_alike(tree, count - 1, path, losses, from)
    replay_is_alike(tree.children[count - 1], path + [count - 1], losses, earlier.done)
  }
}

// The result has an empty essential part for each wordless one of its kind that got no text.
pub spec fn has_every_unlabeled(record: Part, losses: [Loss], after: Tree) -> Bool {
  every kind: Text {
    empty_count(after, kind) >= unlabeled_count(record, kind, [], losses)
  }
}

pub proof fn no_losses_keep_wordless(record: Part) {
  claim keeps_wordless(record, []) and has_every_unlabeled(record, [], tree_of(record, false))

  given_is_alike(record, false)
  no_losses_change_nothing(tree_of(record, false), [])
  nothing_vanishes(record, [])
}

pub proof fn nothing_vanishes(record: Part, losses: [Loss]) {
  require keeps_wordless(record, losses)
  claim if outcome(record, losses) is some(after) { has_every_unlabeled(record, losses, after) }

  given_replays_alike(record, losses)
  if outcome(record, losses) is some(after)
      and replayed(given_tree(record, false), [], losses, 0) is some(end) {
    prove every kind: Text {
      empty_count(after, kind) >= unlabeled_count(record, kind, [], losses)
    } by {
      replay_keeps_blanks(record, false, kind, [], losses, 0)
      blanks_are_empty(end.trees[0], kind)
    }
  }
}

// Counts the essential parts that were given as this kind, and are still blank.
spec fn blank_count(tree: Tree, kind: Text) -> Int {
  claim result >= 0

  if tree.children.size == 0 {
    return Int(tree.is_protected and is_blank(tree) and tree.wordless_kind == kind)
  }

  tree.children.sum(child => blank_count(child, kind))
}

spec fn total_blanks(trees: [Tree], kind: Text) -> Int {
  trees.sum(tree => blank_count(tree, kind))
}

proof fn blanks_are_empty(tree: Tree, kind: Text) {
  require blanks_keep_their_kinds(tree)
  claim empty_count(plain(tree), kind) >= blank_count(tree, kind)

  prove every child in tree.children {
    empty_count(plain(child), kind) >= blank_count(child, kind)
  } by {
    blanks_are_empty(child, kind)
  }
}

proof fn blanks_are_protected(tree: Tree, kind: Text) {
  claim has_protected(tree) or blank_count(tree, kind) == 0

  prove every child in tree.children { has_protected(child) or blank_count(child, kind) == 0 } by {
    blanks_are_protected(child, kind)
  }
}

// A part only stops being blank when a substitute that's used on it adds text.
proof fn effect_keeps_blanks(substitute: Substitute, tree: Tree, kind: Text) {
  require tree.wordless_kind is none or not adds_text(substitute.change)
  claim if effect(substitute, tree) is some(trees) {
    total_blanks(trees, kind) >= blank_count(tree, kind)
  }

  blanks_are_protected(tree, kind)
}

proof fn chain_keeps_blanks(trees: [Tree], kind: Text, path: [Int], losses: [Loss], from: Int) {
  require not is_labeled(path, losses) or every tree in trees { tree.wordless_kind is none }
  decreases losses.size - from
  claim if replayed_chain(trees, path, losses, from) is some(end) {
    total_blanks(end.trees, kind) >= total_blanks(trees, kind)
  }

  if 0 <= from < losses.size and losses[from].path == path and trees.size == 1 {
    substitute = losses[from].substitute
    effect_keeps_blanks(substitute, trees[0], kind)
    if substitute.change is not :unwrap and effect(substitute, trees[0]) is some(next) {
      chain_keeps_blanks(next, kind, path, losses, from + 1)
    }
  }
}

proof fn replay_keeps_blanks(
  part: Part,
  is_covered: Bool,
  kind: Text,
  path: [Int],
  losses: [Loss],
  from: Int,
) {
  spec tree = given_tree(part, is_covered)

  claim if replayed(tree, path, losses, from) is some(end) {
    total_blanks(end.trees, kind) >= unlabeled_count(part, kind, path, losses)
  }

  children_keep_blanks(part, is_covered, part.children.size, kind, path, losses, from)
  if (tree.wordless_kind is none or not is_labeled(path, losses))
      and replayed_children(tree, tree.children.size, path, losses, from) is some(inner) {
    chain_keeps_blanks([Tree { ..tree, children: inner.trees }], kind, path, losses, inner.done)
  }
}

proof fn children_keep_blanks(
  part: Part,
  is_covered: Bool,
  count: Int,
  kind: Text,
  path: [Int],
  losses: [Loss],
  from: Int,
) {
  spec tree = given_tree(part, is_covered)

  require 0 <= count <= part.children.size

  claim if replayed_children(tree, count, path, losses, from) is some(end) {
    total_blanks(end.trees, kind) >= unlabeled_children(part, count, kind, path, losses)
  }

  if count > 0 and replayed_children(tree, count - 1, path, losses, from) is some(earlier) {
    child = part.children[count - 1]
    children_keep_blanks(part, is_covered, count - 1, kind, path, losses, from)
    replay_keeps_blanks(child, tree.is_protected, kind, path + [count - 1], losses, earlier.done)
  }
}
