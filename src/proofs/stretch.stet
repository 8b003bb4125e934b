// `between` takes the stretch that cutting.stet describes.

part of stretch

import ../cutting { is_inside, piece_after, piece_before }
import ../meaning { plain, tree_of }

pub proof fn cut_tree_is_alike(part: Part, is_covered: Bool, cuts: CutDepths) {
  spec tree = cut_tree(part, is_covered, cuts)

  claim plain(tree) == tree_of(part, is_covered)

  prove every at, child in part.children {
    plain(tree.children[at]) == tree_of(child, tree.is_protected)
  } by {
    cut_tree_is_alike(child, tree.is_protected, cuts.in_child(at, part.children.size))
  }
}

pub spec fn within_child(address: [Int], position: Int) -> List<Int> {
  if address.first() == position { address[1..] } else { [] }
}

// The range of a part's children that a stretch has.
spec fn start_of(from: [Int]) -> Int { from.first() else 0 }

spec fn end_of(tree: Tree, to: [Int]) -> Int {
  at = to.first() else return tree.children.size
  if to.size == 1 { at } else { at + 1 }
}

spec fn child_stretch(tree: Tree, from: [Int], to: [Int], position: Int) -> Tree {
  child = tree.children.get(position) else tree
  stretch_of(child, within_child(from, position), within_child(to, position))
}

// A stretch of a part is made of stretches of its children.
pub proof fn stretch_by_children(tree: Tree, from: [Int], to: [Int]) {
  spec whole = stretch_of(tree, from, to)
  spec start = start_of(from)

  require is_span(tree, from, to), tree.children.size > 0

  claim 0 <= start < end_of(tree, to) <= tree.children.size
  claim whole.children.size == end_of(tree, to) - start
  claim every at, child in whole.children { child == child_stretch(tree, from, to, start + at) }
  claim every at in start..end_of(tree, to) {
    is_span(tree.children[at], within_child(from, at), within_child(to, at))
  }

  claim whole == Tree {
    ..tree,
    text: if from.size == 0 { tree.text } else { [] },
    children: whole.children,
    is_cut: tree.is_cut or from.size + to.size > 0,
  }
}

// Whether `piece` is what's left of a part between two addresses.
pub spec fn is_stretch(piece: Part, is_covered: Bool, tree: Tree, from: [Int], to: [Int]) -> Bool {
  marked(marked(given_tree(piece, is_covered), to.size, true), from.size, false)
    == stretch_of(tree, from, to)
}

spec fn are_child_stretches(pieces: [Part], tree: Tree, from: [Int], to: [Int]) -> Bool {
  every at, piece in pieces {
    position = start_of(from) + at
    tree.children.get(position) is some(child)
      and is_stretch(
        piece,
        tree.is_protected,
        child,
        within_child(from, position),
        within_child(to, position),
      )
  }
}

proof fn children_make_stretch(piece: Part, part: Part, is_covered: Bool, from: [Int], to: [Int]) {
  spec tree = given_tree(part, is_covered)

  require is_span(tree, from, to), part.children.size > 0
  require piece.kind == part.kind, piece.is_essential == part.is_essential
  require if from.size == 0 { piece.text == part.text } else { piece.text.size == 0 }
  require piece.children.size == end_of(tree, to) - start_of(from),
    are_child_stretches(piece.children, tree, from, to)

  claim is_stretch(piece, is_covered, tree, from, to)

  stretch_by_children(tree, from, to)
  made = marked(marked(given_tree(piece, is_covered), to.size, true), from.size, false)
  prove every at, child in made.children {
    child == child_stretch(tree, from, to, start_of(from) + at)
  }

  prove made.children == stretch_of(tree, from, to).children
}
