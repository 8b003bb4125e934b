// What cuts and stretches mean, in the words of the README. Only claims use this file, and it
// shares no function with the code that they're about.

part proofs/cutting

import ./cuts { Cut, CutCosts, CutUnit }
import ./meaning { Tree, given_tree }
import ./record { Part }

// Addresses compare in reading order.
pub spec fn address_of(cut: Cut) -> List<Int> { cut.path + [cut.offset] }

// Whether the record may be cut there, and the cut has the right kind, unit and cost.
pub spec fn is_allowed(part: Part, costs: CutCosts, cut: Cut) -> Bool {
  crossing_at(part, costs, address_of(cut))
    == Crossing { kind: cut.kind, unit: cut.unit, cost: cut.cost }
}

pub spec fn are_allowed_in_order(part: Part, costs: CutCosts, cuts: [Cut]) -> Bool {
  every j in 0..cuts.size {
    is_allowed(part, costs, cuts[j])
      and every i in 0..j { address_of(cuts[i]) < address_of(cuts[j]) }
  }
}

// What a cut passes through.
pub spec data Crossing { kind: Text, unit: CutUnit, cost: Int }

// Returns none unless the part may be cut at this address.
pub spec fn crossing_at(part: Part, costs: CutCosts, address: [Int]) -> Crossing? {
  at = try address.first()
  cost = try costs.get(part.kind)
  if address.size > 1 {
    if at < 0 or at >= part.children.size { return none }
    inner = try crossing_at(part.children[at], costs, address[1..])
    return Crossing { ..inner, cost: cost + inner.cost }
  }

  if 0 < at < part.children.size {
    Crossing { kind: part.kind, unit: :children, cost }
  } else if part.children.size == 0 and is_between_words(utf8_chars(part.text), at) {
    Crossing { kind: part.kind, unit: :characters, cost }
  } else {
    none
  }
}

pub spec fn is_between_words(text: [Int], at: Int) -> Bool {
  0 < at < text.size
    and is_separator(text[at - 1])
    and not is_separator(text[at])
    and has_word_before(text, at)
}

pub spec fn has_word_before(text: [Int], at: Int) -> Bool {
  any i in 0..min(at, text.size) { not is_separator(text[i]) }
}

// A space, a tab, a carriage return or a line feed.
spec fn is_separator(code_point: Int) -> Bool { code_point is 32 | 9 | 13 | 10 }

// Whether the text that's cut at this address has a word before the cut, and one that starts right
// after it, which no later cut can take away. This is a reader's view of what's blank, so it
// doesn't use the rule on where to cut.
pub spec fn leaves_words(part: Part, address: [Int]) -> Bool {
  at = address.first() else return false
  if address.size > 1 {
    return 0 <= at < part.children.size and leaves_words(part.children[at], address[1..])
  }

  text = utf8_chars(part.text)
  0 <= at < text.size and is_visible(text[at]) and any i in 0..at { is_visible(text[i]) }
}

spec fn is_visible(code_point: Int) -> Bool {
  not [Int(' '), Int('\t'), Int('\r'), Int('\n')].has(code_point)
}

// Stop 0 is the record's start, stop n is the nth cut, and the one after the last cut is the end.
pub spec fn address_at(cuts: [Cut], stop: Int) -> List<Int> {
  if cuts.get(stop - 1) is some(cut) { address_of(cut) } else { [] }
}

pub spec fn stretch_at(record: Part, cuts: [Cut], from: Int, to: Int) -> Tree {
  stretch_of(given_tree(record, false), address_at(cuts, from), address_at(cuts, to))
}

// What lies between two addresses. An empty `from` is the start, and an empty `to` is the end.
pub spec fn stretch_of(tree: Tree, from: [Int], to: [Int]) -> Tree {
  piece_after(piece_before(tree, to), from)
}

pub spec fn piece_before(tree: Tree, address: [Int]) -> Tree {
  at = address.first() else return tree
  if at < 0 or at >= length_of(tree) { return tree }
  if tree.children.size == 0 { return Tree { ..tree, text: tree.text[..at], is_cut: true } }

  rest = address[1..]
  last: List<Tree> = if rest.size == 0 { [] } else { [piece_before(tree.children[at], rest)] }
  Tree { ..tree, children: tree.children[..at] + last, is_cut: true }
}

pub spec fn piece_after(tree: Tree, address: [Int]) -> Tree {
  at = address.first() else return tree
  if at < 0 or at >= length_of(tree) { return tree }
  if tree.children.size == 0 { return Tree { ..tree, text: tree.text[at..], is_cut: true } }

  first = piece_after(tree.children[at], address[1..])
  Tree { ..tree, text: [], children: [first] + tree.children[at + 1..], is_cut: true }
}

// Where the part at this path in a stretch came from.
pub spec fn path_in_whole(from: [Int], path: [Int]) -> List<Int> {
  if from.size == 0 or path.size == 0 { return path }
  [from[0] + path[0]] + if path[0] == 0 { path_in_whole(from[1..], path[1..]) } else { path[1..] }
}

// How many children a part has, or else how many characters.
pub spec fn length_of(tree: Tree) -> Int {
  if tree.children.size > 0 { tree.children.size } else { tree.text.size }
}

// The address is empty, or has something of its part on each side.
pub spec fn is_inside(tree: Tree, address: [Int]) -> Bool {
  at = address.first() else return true
  if address.size == 1 { return 0 < at < length_of(tree) }
  0 <= at < tree.children.size and is_inside(tree.children[at], address[1..])
}

pub spec fn is_span(tree: Tree, from: [Int], to: [Int]) -> Bool {
  is_inside(tree, from) and is_inside(tree, to) and (to.size == 0 or from < to)
}

// A character, or the kind of a part that has nothing in it, and then whether it's protected.
pub spec type Content = character(Int, Bool) | empty_part(Text, Bool)

// All that a part says, in reading order.
pub spec fn contents(tree: Tree) -> List<Content> {
  if length_of(tree) == 0 { return [:empty_part(tree.kind, tree.is_protected)] }
  characters(tree.text, tree.is_protected) + tree.children.flat_map(child => contents(child))
}

spec fn characters(text: [Int], is_protected: Bool) -> List<Content> {
  text.map(code_point => Content.character(code_point, is_protected))
}
