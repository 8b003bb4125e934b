part of moves

import ../account { Loss }
import ../meaning { Progress, replayed, replayed_chain, replayed_children, total_cost }

// Whether the account has these uses, starting at `from`.
pub spec fn lists(losses: [Loss], from: Int, uses: [Use], substitutes: [Substitute]) -> Bool {
  0 <= from and from + uses.size <= losses.size and every at in 0..uses.size {
    losses[from + at].path == uses[at].path
      and substitutes.get(uses[at].index) == losses[from + at].substitute
  }
}

// An account that lists some moves does what they do, at the same cost.
pub proof fn account_follows_moves(
  moves: [Move],
  tree: Tree,
  substitutes: [Substitute],
  losses: [Loss],
) {
  require lists(losses, 0, uses_in(moves, []), substitutes), losses.size == uses_in(moves, []).size
  claim if follow(moves, tree, substitutes) is some(made) {
    replayed(tree, [], losses, 0) == Progress { trees: made.trees, done: losses.size }
      and total_cost(losses) == made.cost
  }

  replay_follows(moves, tree, substitutes, [], losses, 0)
}

spec fn leads_into(losses: [Loss], at: Int, path: [Int], count: Int) -> Bool {
  0 <= at < losses.size
    and losses[at].path.size > path.size
    and losses[at].path[..path.size] == path
    and losses[at].path[path.size] < count
}

proof fn uses_stay_inside(moves: [Move], path: [Int]) {
  claim every use in uses_in(moves, path) {
    use.path.size >= path.size and use.path[..path.size] == path
  }

  if moves.last() is some(last) {
    uses_stay_inside(moves[..moves.size - 1], path)
    uses_split(moves, path)
    if last is :visit(position, inner) { uses_stay_inside(inner, path + [position]) }
  }
}

proof fn uses_split(moves: [Move], path: [Int]) {
  require moves.size > 0
  claim uses_in(moves, path)
    == uses_in(moves[..moves.size - 1], path) + uses_in_move(moves[moves.size - 1], path)
}

proof fn lists_split(
  losses: [Loss],
  from: Int,
  first: [Use],
  second: [Use],
  substitutes: [Substitute],
) {
  require lists(losses, from, first + second, substitutes)
  claim lists(losses, from, first, substitutes),
    lists(losses, from + first.size, second, substitutes)

  prove every at in 0..first.size { first[at] == (first + second)[at] }
  prove every at in 0..second.size { second[at] == (first + second)[first.size + at] }
}

proof fn replay_follows(
  moves: [Move],
  tree: Tree,
  substitutes: [Substitute],
  path: [Int],
  losses: [Loss],
  from: Int,
) {
  spec done = from + uses_in(moves, path).size

  require lists(losses, from, uses_in(moves, path), substitutes)
  require not leads_into(losses, done, path, tree.children.size)

  claim if follow(moves, tree, substitutes) is some(made) {
    total_cost(losses[from..done]) == made.cost
      and replayed(tree, path, losses, from)
        == if moves.last() is some(:use(index))
            and substitutes.get(index) is some(last)
            and last.change is :unwrap {
              some(Progress { trees: made.trees, done })
            } else {
              replayed_chain(made.trees, path, losses, done)
            }
  }

  if moves.last() is some(:use(index)) {
    earlier = moves[..moves.size - 1]
    uses_split(moves, path)
    lists_split(losses, from, uses_in(earlier, path), [Use { path, index }], substitutes)
    prove losses[done - 1].path == path and substitutes.get(index) == losses[done - 1].substitute
    replay_follows(earlier, tree, substitutes, path, losses, from)
  } else {
    replay_follows_children(moves, tree, tree.children.size, substitutes, path, losses, from)
  }
}

proof fn replay_follows_children(
  moves: [Move],
  tree: Tree,
  count: Int,
  substitutes: [Substitute],
  path: [Int],
  losses: [Loss],
  from: Int,
) {
  spec done = from + uses_in(moves, path).size

  require 0 <= count <= tree.children.size
  require lists(losses, from, uses_in(moves, path), substitutes)
  require not leads_into(losses, done, path, count)

  claim if follow_children(moves, tree, count, substitutes) is some(made) {
    total_cost(losses[from..done]) == made.cost
      and replayed_children(tree, count, path, losses, from) == Progress { trees: made.trees, done }
  }

  if count > 0 {
    inner_path = path + [count - 1]
    earlier = before_visit(moves, count - 1)
    inner = in_visit(moves, count - 1)
    middle = from + uses_in(earlier, path).size
    if moves.size > 0 { uses_split(moves, path) }
    prove uses_in(moves, path) == uses_in(earlier, path) + uses_in(inner, inner_path)
    lists_split(losses, from, uses_in(earlier, path), uses_in(inner, inner_path), substitutes)
    uses_stay_inside(inner, inner_path)
    if middle < done {
      prove losses[middle].path == uses_in(inner, inner_path)[0].path
      prove losses[middle].path[..inner_path.size][path.size] == count - 1
    }

    replay_follows_children(earlier, tree, count - 1, substitutes, path, losses, from)
    prove done == losses.size
      or losses[done].path.size < inner_path.size
      or losses[done].path[..inner_path.size] != inner_path
    replay_follows(inner, tree.children[count - 1], substitutes, inner_path, losses, middle)
    prove total_cost(losses[from..done])
      == total_cost(losses[from..middle]) + total_cost(losses[middle..done])
  }
}
