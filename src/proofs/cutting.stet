// Cutting loses, repeats and reorders nothing: neighboring stretches add up to the one that spans
// both.

part of cutting

import ../essentials { protected_text }

// Any two stops have a stretch between them, and no cut has a negative cost.
pub spec fn are_spans(tree: Tree, cuts: [Cut]) -> Bool {
  (every cut in cuts { cut.cost >= 0 }) and every to in 1..=cuts.size + 1 {
    every from in 0..to { is_span(tree, address_at(cuts, from), address_at(cuts, to)) }
  }
}

proof fn allowed_is_inside(part: Part, is_covered: Bool, costs: CutCosts, address: [Int]) {
  claim if crossing_at(part, costs, address) is some(crossing) {
    crossing.cost >= 0 and is_inside(given_tree(part, is_covered), address)
  }

  if address.size > 1 and 0 <= address[0] < part.children.size {
    allowed_is_inside(
      part.children[address[0]],
      is_covered or part.is_essential,
      costs,
      address[1..],
    )
  }
}

pub proof fn allowed_are_spans(record: Part, costs: CutCosts, cuts: [Cut]) {
  require are_allowed_in_order(record, costs, cuts)
  claim are_spans(given_tree(record, false), cuts)

  prove every cut in cuts {
    cut.cost >= 0 and is_inside(given_tree(record, false), address_of(cut))
  } by {
    allowed_is_inside(record, false, costs, address_of(cut))
  }
}

proof fn crossing_leaves_words(part: Part, costs: CutCosts, address: [Int]) {
  claim if crossing_at(part, costs, address)?.unit == :characters { leaves_words(part, address) }

  if address.size > 1 and 0 <= address[0] < part.children.size {
    crossing_leaves_words(part.children[address[0]], costs, address[1..])
  }
}

pub proof fn allowed_leave_words(record: Part, costs: CutCosts, cuts: [Cut]) {
  require are_allowed_in_order(record, costs, cuts)
  claim every cut in cuts {
    if cut.unit is :characters { leaves_words(record, address_of(cut)) }
  } by {
    crossing_leaves_words(record, costs, address_of(cut))
  }
}

proof fn pieces_add_up(tree: Tree, address: [Int]) {
  require address.size > 0, is_inside(tree, address)
  claim contents(piece_before(tree, address)) + contents(piece_after(tree, address))
    == contents(tree)

  at = address[0]
  if tree.children.size > 0 {
    prove tree.children == tree.children[..at] + [tree.children[at]] + tree.children[at + 1..]
    if address.size > 1 { pieces_add_up(tree.children[at], address[1..]) }
  }
}

// An earlier cut falls in the same place after a later one has been made.
proof fn earlier_cut_stays(tree: Tree, from: [Int], to: [Int]) {
  require from.size > 0, is_span(tree, from, to)
  claim is_inside(piece_before(tree, to), from)
  claim piece_before(piece_before(tree, to), from) == piece_before(tree, from)

  if from.size > 1 and to.size > 1 and from[0] == to[0] {
    earlier_cut_stays(tree.children[from[0]], from[1..], to[1..])
  }
}

// All that comes before a stop.
pub spec fn contents_before(record: Part, cuts: [Cut], stop: Int) -> List<Content> {
  if stop <= 0 { [] } else { contents(stretch_at(record, cuts, 0, stop)) }
}

pub proof fn stretch_adds_up(record: Part, cuts: [Cut], from: Int, to: Int) {
  spec tree = given_tree(record, false)

  require are_spans(tree, cuts), 0 <= from < to <= cuts.size + 1

  claim contents_before(record, cuts, from) + contents(stretch_at(record, cuts, from, to))
    == contents_before(record, cuts, to)

  if from > 0 {
    earlier_cut_stays(tree, address_at(cuts, from), address_at(cuts, to))
    pieces_add_up(piece_before(tree, address_at(cuts, to)), address_at(cuts, from))
  }
}

pub spec fn protected_among(items: [Content]) -> List<Int> {
  items.flat_map(item => protected_in(item))
}

spec fn protected_in(item: Content) -> List<Int> {
  if item is :character(code_point, true) { [code_point] } else { [] }
}

proof fn characters_have_text(text: [Int], is_protected: Bool) {
  decreases text.size
  claim protected_among(characters(text, is_protected)) == if is_protected { text } else { [] }

  if text.size > 0 { characters_have_text(text[..text.size - 1], is_protected) }
}

pub proof fn contents_have_text(tree: Tree) {
  claim protected_among(contents(tree)) == protected_text(tree)

  characters_have_text(tree.text, tree.is_protected)
  children_have_text(tree, tree.children.size)
}

proof fn children_have_text(tree: Tree, count: Int) {
  require 0 <= count <= tree.children.size
  claim protected_among(tree.children[..count].flat_map(child => contents(child)))
    == tree.children[..count].flat_map(child => protected_text(child))

  if count > 0 {
    children_have_text(tree, count - 1)
    contents_have_text(tree.children[count - 1])
  }
}

pub proof fn stretch_grows(
  record: Part,
  cuts: [Cut],
  earlier: Int,
  from: Int,
  to: Int,
  later: Int,
) {
  spec short = stretch_at(record, cuts, from, to)
  spec long = stretch_at(record, cuts, earlier, later)

  require are_spans(given_tree(record, false), cuts),
    0 <= earlier <= from < to <= later <= cuts.size + 1

  claim protected_text(short).size <= protected_text(long).size

  if earlier < from { stretch_adds_up(record, cuts, earlier, from) }
  if to < later { stretch_adds_up(record, cuts, to, later) }
  stretch_adds_up(record, cuts, from, to)
  contents_have_text(short)
  contents_have_text(long)
}
