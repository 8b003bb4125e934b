// The stretch of a record that lies between two cuts.
//
// A cut is given here as an *address*, which is its path and then its offset. The empty address
// stands for a part's own start or end.

part proofs/stretch

import ./cutting { is_span, path_in_whole, stretch_of }
import ./meaning { Tree, given_tree }
import ./record { Part }

// Returns what's left of a part between two addresses.
pub fn between(part: Part, from: [Size], to: [Size]) -> Part {
  claim every is_covered: Bool {
    tree = given_tree(part, is_covered)
    if is_span(tree, from, to) { is_stretch(result, is_covered, tree, from, to) }
  }

  if from.is_empty() and to.is_empty() { return part }

  start = from.first() else 0
  if part.children.is_empty() {
    return Part { ..part, text: chars_between(part.text, start, to.first()) }
  }

  end = match to {
    [] => part.children.size
    [offset] => offset
    [position, ..] => position + 1
  }

  var children = List<Part>()
  for position in start..end {
    invariant children.size == position - start
    invariant every is_covered: Bool {
      tree = given_tree(part, is_covered)
      if is_span(tree, from, to) { are_child_stretches(children, tree, from, to) }
    }

    children.push(between(part.children[position], inside(from, position), inside(to, position)))
  }

  text = if from.is_empty() { part.text } else { "" }
  piece = Part { kind: part.kind, text, children, is_essential: part.is_essential }
  prove every is_covered: Bool {
    if is_span(given_tree(part, is_covered), from, to) {
      is_stretch(piece, is_covered, given_tree(part, is_covered), from, to)
    }
  } by {
    children_make_stretch(piece, part, is_covered, from, to)
  }

  piece
}

// The address within the child at this position, which is empty unless the cut passes through it.
fn inside(address: [Size], position: Int) -> [Size] {
  if address.first() == position { address[1..] } else { [] }
}

fn chars_between(text: Str, start: Size, end: Size?) -> Str {
  spec points = utf8_chars(text)
  spec until = end else points.size

  claim if start <= until <= points.size { utf8_chars(result) == points[start..until] }

  head = if end is some(count) { text.first_chars(count) } else { text }
  skipped = head.first_chars(start).size
  proof utf8_chars_cut(text, head.size)
  proof utf8_chars_cut(head, skipped)
  head[skipped..]
}

// Turns a path in the stretch that starts at `from` into a path in the whole record. Positions only
// differ in the parts that the cut passes through, which are each the first child of the last.
pub fn original_path(from: [Size], take path: List<Size>) -> List<Size> {
  claim result == path_in_whole(from, old path)

  for level in 0..min(from.size, path.size) {
    invariant path[..level] + path_in_whole(from[level..], path[level..])
      == path_in_whole(from, old path)

    is_first = path[level] == 0
    path[level] += from[level]
    if not is_first { break }
  }

  path
}

// How many levels of a part the cut at each of its ends passes through, going down by first
// children or by last. Those levels are the pieces, which may not be dropped.
pub data CutDepths { at_start: Size = 0, at_end: Size = 0 }

pub fn CutDepths.between(from: [Size], to: [Size]) -> CutDepths {
  CutDepths { at_start: from.size, at_end: to.size }
}

pub fn CutDepths.is_cut(self) -> Bool { @at_start > 0 or @at_end > 0 }

// The same, for the child at this position among `count`.
pub fn CutDepths.in_child(self, position: Size, count: Size) -> CutDepths {
  CutDepths {
    at_start: if position == 0 and @at_start > 0 { @at_start - 1 } else { 0 },
    at_end: if position == count - 1 and @at_end > 0 { @at_end - 1 } else { 0 },
  }
}

// A part of a stretch as a proof sees it, with its pieces marked.
pub spec fn cut_tree(part: Part, is_covered: Bool, cuts: CutDepths) -> Tree {
  marked(marked(given_tree(part, is_covered), cuts.at_end, true), cuts.at_start, false)
}

spec fn marked(tree: Tree, levels: Int, is_at_end: Bool) -> Tree {
  decreases levels

  if levels <= 0 { return tree }
  if tree.children.size == 0 { return Tree { ..tree, is_cut: true } }

  at = if is_at_end { tree.children.size - 1 } else { 0 }
  child = marked(tree.children[at], levels - 1, is_at_end)
  Tree { ..tree, children: tree.children.with_item_at(at, child), is_cut: true }
}
