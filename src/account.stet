// The account of losses. An adapted record is built by replaying its account, so no change can be
// left out of it.

import ./meaning {
  Progress, Tree, outcome, replayed, replayed_chain, replayed_children, tree_of, trees_of,
}
import ./record { Part, says_essentially }
import ./substitute { Substitute }

// One use of a substitute. The path leads to the part in the original record: [] is the outermost
// part, and [2, 0] is the first child of its third child.
pub data Loss { path: List<Size>, substitute: Substitute }

Loss is Shown {
  fn text(self) -> Text { "{path_text(@path)}: {@substitute}" }
}

// Writes [] as "/", and [2, 0] as "/2/0".
pub fn path_text(path: [Size]) -> Text { "/" + path.map(position => "{position}").join("/") }

// Returns the record as the losses leave it. They have to be in order from the inside out: each
// child's in turn, and then the part's own. Returns none if one is out of order or can't be used,
// or if they don't leave exactly one outermost part.
pub fn replay(record: Part, losses: [Loss]) -> Part? {
  claim every words: Text {
    if result is some(adapted) and says_essentially(record, false, words) {
      says_essentially(adapted, false, words)
    }
  }

  spec meant = outcome(record, losses)

  claim if result is some(adapted) { meant == tree_of(adapted, false) } else { meant is none }

  var cursor = Cursor { losses }
  var parts = try cursor.replay(record, false)
  if cursor.done == losses.size and parts.size == 1 { parts.pop() } else { none }
}

type Cursor { losses: [Loss], done: Size = 0, path: List<Size> = [] }

// Returns what takes the place of `part`, which is at the cursor's path.
fn Cursor.replay(edit self, part: Part, is_covered: Bool) -> List<Part>? {
  claim every words: Text {
    if result is some(parts) and says_essentially(part, is_covered, words) {
      any kept in parts { says_essentially(kept, is_covered, words) }
    }
  }

  spec tree = tree_of(part, is_covered)
  spec meant = replayed(tree, old @path, old @losses, old @done)

  claim if result is some(parts) {
    meant == Progress { trees: trees_of(parts, is_covered), done: @done }
      and @path == old @path
      and identical(@losses, old @losses)
  } else {
    meant is none
  }

  var children = List<Part>()
  for position, child in part.children {
    invariant every words: Text {
      every i in 0..position {
        if says_essentially(part.children[i], is_covered or part.is_essential, words) {
          any kept in children {
            says_essentially(kept, is_covered or part.is_essential, words)
          }
        }
      }
    }

    invariant @path == old @path and identical(@losses, old @losses)
    invariant replayed_children(tree, position, @path, @losses, old @done)
      == Progress { trees: trees_of(children, tree.is_protected), done: @done }

    proof failure_spreads(tree, position + 1, tree.children.size, @path, @losses, old @done)
    @path.push(position)
    children.append(try @replay(child, is_covered or part.is_essential))
    _ = @path.pop()
  }

  var parts: List<Part> = [Part { ..part, children }]
  while @losses.get(@done) is some(loss) and loss.path == @path {
    invariant meant == replayed_chain(trees_of(parts, is_covered), @path, @losses, @done)

    current = try parts.pop()
    if not parts.is_empty() { return none }
    parts = try loss.substitute.apply(current, is_covered)
    @done += 1

    // What's left is the part's children, and their losses have their own paths.
    if loss.substitute.change is :unwrap { break }
  }

  parts
}

// If the losses can't be followed for some of a part's children, they can't be for more of them.
proof fn failure_spreads(tree: Tree, few: Int, more: Int, path: [Int], losses: [Loss], from: Int) {
  require 0 <= few <= more <= tree.children.size
  decreases more
  claim if replayed_children(tree, few, path, losses, from) is none {
    replayed_children(tree, more, path, losses, from) is none
  }

  if few < more { failure_spreads(tree, few, more - 1, path, losses, from) }
}
