// What a plan does to a record. Only claims use this file.
//
// An account is flat, which suits a reader. Moves say the same thing, but nest as the record does,
// which suits a proof about the search. proofs/moves.stet shows that each can stand for the other.

part proofs/moves

import ./meaning { Tree, effect }
import ./plan { Plan }
import ./substitute { Substitute }

// Uses the substitute at this index, or makes some moves in the child at this position.
pub spec type Move = use(Int) | visit(Int, List<Move>)

pub spec fn moves_of(plan: Plan) -> List<Move> {
  match plan {
    :nothing => []
    :use(index) => [:use(index)]
    :inside(position, inner) => [:visit(position, moves_of(inner))]
    :both(pair) => moves_of(pair.0) + moves_of(pair.1)
  }
}

// What some moves leave in a part's place, and what they cost.
pub spec data Made { trees: List<Tree>, cost: Int }

// Returns none unless the moves visit children in order, and then use a chain that can be followed.
pub spec fn follow(moves: [Move], tree: Tree, substitutes: [Substitute]) -> Made? {
  if moves.last() is some(:use(index)) {
    earlier = moves[..moves.size - 1]
    before = try follow(earlier, tree, substitutes)
    substitute = try substitutes.get(index)
    if before.trees.size != 1 or ends_by_taking_out(earlier, substitutes) { return none }
    return Made {
      trees: try effect(substitute, before.trees[0]),
      cost: before.cost + substitute.cost,
    }
  }

  inner = try follow_children(moves, tree, tree.children.size, substitutes)
  Made { trees: [Tree { ..tree, children: inner.trees }], cost: inner.cost }
}

// The same, for moves in just the first `count` of a part's children.
pub spec fn follow_children(
  moves: [Move],
  tree: Tree,
  count: Int,
  substitutes: [Substitute],
) -> Made? {
  if count <= 0 or count > tree.children.size {
    return if moves.size == 0 { Made { trees: [], cost: 0 } } else { none }
  }

  earlier = try follow_children(before_visit(moves, count - 1), tree, count - 1, substitutes)
  last = try follow(in_visit(moves, count - 1), tree.children[count - 1], substitutes)
  Made { trees: earlier.trees + last.trees, cost: earlier.cost + last.cost }
}

// These two split off the last move, if it's a visit to this child.
pub spec fn before_visit(moves: [Move], position: Int) -> List<Move> {
  if moves.last() is some(:visit(at, _)) and at == position {
    moves[..moves.size - 1]
  } else {
    moves
  }
}

pub spec fn in_visit(moves: [Move], position: Int) -> List<Move> {
  if moves.last() is some(:visit(at, inner)) and at == position { inner } else { [] }
}

// Whether the last move takes the part out of its place, whether or not its children stay.
pub spec fn ends_by_taking_out(moves: [Move], substitutes: [Substitute]) -> Bool {
  moves.last() is some(:use(index))
    and substitutes.get(index) is some(substitute)
    and substitute.change is :unwrap | :drop
}

// One use of the substitute at this index.
pub spec data Use { path: List<Int>, index: Int }

// Lists the uses in some moves for the part at this path.
pub spec fn uses_in(moves: [Move], path: [Int]) -> List<Use> {
  moves.flat_map(move => uses_in_move(move, path))
}

pub spec fn uses_in_move(move: Move, path: [Int]) -> List<Use> {
  match move {
    :use(index) => [Use { path, index }]
    :visit(position, inner) => inner.flat_map(it => uses_in_move(it, path + [position]))
  }
}
