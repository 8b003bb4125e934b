// What substitutes and accounts mean, in the words of the README. Only claims use this file, and it
// shares no function with the code that they're about.

import ./account { Loss }
import ./receiver { Receiver }
import ./record { Part }
import ./substitute { Flattening, Substitute }

// A part as a proof sees it. Its text is a list of code points, and it's protected if it's
// essential or inside a part that is.
pub spec data Tree {
  kind: Text,
  text: List<Int>,
  is_protected: Bool,
  children: List<Tree>,
  // The kind that it had in the record that was given, if it was wordless there. A part doesn't
  // show that once it has been changed, so only `given_tree` sets this.
  wordless_kind: Text? = none,
  // It's a piece of a part that was cut.
  is_cut: Bool = false,
}

pub spec fn tree_of(part: Part, is_covered: Bool) -> Tree {
  is_protected = is_covered or part.is_essential
  children = part.children.map(child => tree_of(child, is_protected))
  Tree { kind: part.kind, text: utf8_chars(part.text), is_protected, children }
}

pub spec fn trees_of(parts: [Part], is_covered: Bool) -> List<Tree> {
  parts.map(part => tree_of(part, is_covered))
}

// The same as `tree_of`, for a part of the record that's given.
pub spec fn given_tree(part: Part, is_covered: Bool) -> Tree {
  is_protected = is_covered or part.is_essential
  is_wordless = part.is_essential and part.text.size == 0 and part.children.size == 0
  Tree {
    kind: part.kind,
    text: utf8_chars(part.text),
    is_protected,
    children: part.children.map(child => given_tree(child, is_protected)),
    wordless_kind: if is_wordless { part.kind } else { none },
  }
}

// The same tree, with no memory of which parts were wordless or cut.
pub spec fn plain(tree: Tree) -> Tree {
  Tree {
    ..tree,
    children: tree.children.map(child => plain(child)),
    wordless_kind: none,
    is_cut: false,
  }
}

// It was wordless, and its own chain has given it no text.
pub spec fn is_blank(tree: Tree) -> Bool { tree.wordless_kind is not none and tree.text.size == 0 }

pub spec fn has_protected(tree: Tree) -> Bool {
  tree.is_protected or any child in tree.children { has_protected(child) }
}

pub spec fn any_protected(trees: [Tree]) -> Bool {
  any tree in trees { has_protected(tree) }
}

// What takes a part's place when a substitute is used on it, or none if it can't be.
pub spec fn effect(substitute: Substitute, tree: Tree) -> List<Tree>? {
  if tree.kind != substitute.from { return none }

  match substitute.change {
    :rename(kind) => [Tree { ..tree, kind }]
    :flatten(how) => {
      if not can_be_joined(tree.children, how.pieces) { return none }
      [
        Tree {
          kind: how.to,
          text: flat_text(tree, how),
          is_protected: has_protected(tree),
          children: [],
          wordless_kind: tree.wordless_kind,
          is_cut: tree.is_cut,
        },
      ]
    }
    :unwrap => {
      if tree.text.size > 0 or (tree.is_protected and not any_protected(tree.children)) {
        return none
      }

      tree.children
    }
    :shorten(how) => {
      ending = utf8_chars(how.ending)
      if tree.is_protected or tree.text.size <= how.keep + ending.size { return none }
      [Tree { ..tree, text: tree.text[..how.keep] + ending }]
    }
    :drop => if has_protected(tree) or tree.is_cut { none } else { [] }
  }
}

// Flattening would leave nothing of a blank part, so it can't be joined with others.
pub spec fn can_be_joined(trees: [Tree], kind: Text) -> Bool {
  every tree in trees {
    tree.kind == kind and tree.children.size == 0 and not is_blank(tree)
  }
}

pub spec fn flat_text(tree: Tree, how: Flattening) -> List<Int> {
  middle = joined(tree.text, tree.children, utf8_chars(how.between))
  utf8_chars(how.before) + middle + utf8_chars(how.after)
}

// A part's own text, if it has any, and then each child's, with `between` separating them.
pub spec fn joined(own: [Int], children: [Tree], between: [Int]) -> List<Int> {
  last = children.last() else return own
  if own.size == 0 and children.size == 1 { return last.text }
  joined(own, children[..children.size - 1], between) + between + last.text
}

pub spec fn are_declared(losses: [Loss], substitutes: [Substitute]) -> Bool {
  every loss in losses {
    any substitute in substitutes { substitute == loss.substitute }
  }
}

pub spec fn total_cost(losses: [Loss]) -> Int { losses.sum(loss => Int(loss.substitute.cost)) }

// What stands in the place of some parts, and how many of an account's losses have been used.
pub spec data Progress { trees: List<Tree>, done: Int }

// What an account makes of a whole record, or none if it can't be followed to a single part.
pub spec fn outcome(record: Part, losses: [Loss]) -> Tree? {
  end = try replayed(tree_of(record, false), [], losses, 0)
  if end.done == losses.size and end.trees.size == 1 { end.trees[0] } else { none }
}

// Whether these losses are all declared, and turn the record into `rewritten`.
pub spec fn is_rewriting(
  record: Part,
  substitutes: [Substitute],
  losses: [Loss],
  rewritten: Part,
) -> Bool {
  are_declared(losses, substitutes) and outcome(record, losses) == tree_of(rewritten, false)
}

// Whether each wordless part gets text from its own chain, or else ends up as a part of its own, of
// its original kind. The losses can't be followed if they flatten a blank part with others.
pub spec fn keeps_wordless(record: Part, losses: [Loss]) -> Bool {
  end = replayed(given_tree(record, false), [], losses, 0) else return false
  every tree in end.trees { blanks_keep_their_kinds(tree) }
}

pub spec fn blanks_keep_their_kinds(tree: Tree) -> Bool {
  (if is_blank(tree) { tree.wordless_kind == tree.kind })
    and every child in tree.children { blanks_keep_their_kinds(child) }
}

// Whether these losses are all declared, and turn a record or a stretch of one into `rewritten`,
// which the receiver supports, within the rules on wordless parts and on children.
pub spec fn is_fitting(
  given: Tree,
  receiver: Receiver,
  substitutes: [Substitute],
  losses: [Loss],
  rewritten: Part,
) -> Bool {
  end = replayed(given, [], losses, 0) else return false
  are_declared(losses, substitutes)
    and end.done == losses.size
    and end.trees.size == 1
    and plain(end.trees[0]) == tree_of(rewritten, false)
    and blanks_keep_their_kinds(end.trees[0])
    and receiver.accepts(rewritten)
}

// Follows the losses, from this one on, for the part at this path: its children's, and then its
// own.
pub spec fn replayed(tree: Tree, path: [Int], losses: [Loss], from: Int) -> Progress? {
  inner = try replayed_children(tree, tree.children.size, path, losses, from)
  replayed_chain([Tree { ..tree, children: inner.trees }], path, losses, inner.done)
}

// The same, for just the first `count` of its children.
pub spec fn replayed_children(
  tree: Tree,
  count: Int,
  path: [Int],
  losses: [Loss],
  from: Int,
) -> Progress? {
  if count <= 0 or count > tree.children.size { return Progress { trees: [], done: from } }

  earlier = try replayed_children(tree, count - 1, path, losses, from)
  last = try replayed(tree.children[count - 1], path + [count - 1], losses, earlier.done)
  Progress { trees: earlier.trees + last.trees, done: last.done }
}

// The same, for just the part's own chain, which ends if the part is unwrapped.
pub spec fn replayed_chain(trees: [Tree], path: [Int], losses: [Loss], from: Int) -> Progress? {
  decreases losses.size - from

  if from < 0 or from >= losses.size or losses[from].path != path {
    return Progress { trees, done: from }
  }

  if trees.size != 1 { return none }
  next = try effect(losses[from].substitute, trees[0])
  if losses[from].substitute.change is :unwrap { return Progress { trees: next, done: from + 1 } }
  replayed_chain(next, path, losses, from + 1)
}

pub proof fn no_losses_change_nothing(tree: Tree, path: [Int]) {
  claim replayed(tree, path, [], 0) == Progress { trees: [tree], done: 0 }

  no_losses_change_no_child(tree, tree.children.size, path)
}

proof fn no_losses_change_no_child(tree: Tree, count: Int, path: [Int]) {
  require 0 <= count <= tree.children.size
  claim replayed_children(tree, count, path, [], 0)
    == Progress { trees: tree.children[..count], done: 0 }

  if count > 0 {
    no_losses_change_no_child(tree, count - 1, path)
    no_losses_change_nothing(tree.children[count - 1], path + [count - 1])
  }
}
