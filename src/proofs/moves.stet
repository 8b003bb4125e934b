part of moves

import ../account { Loss }
import ../meaning {
  Progress, are_declared, replayed, replayed_chain, replayed_children, total_cost,
}

// Whether the account has these uses, starting at `from`.
pub spec fn lists(losses: [Loss], from: Int, uses: [Use], substitutes: [Substitute]) -> Bool {
  0 <= from and from + uses.size <= losses.size and every at in 0..uses.size {
    losses[from + at].path == uses[at].path
      and substitutes.get(uses[at].index) == losses[from + at].substitute
  }
}

// An account that lists some moves does what they do, at the same cost.
pub proof fn account_follows_moves(
  moves: [Move],
  tree: Tree,
  substitutes: [Substitute],
  losses: [Loss],
) {
  require lists(losses, 0, uses_in(moves, []), substitutes), losses.size == uses_in(moves, []).size
  claim if follow(moves, tree, substitutes) is some(made) {
    replayed(tree, [], losses, 0) == Progress { trees: made.trees, done: losses.size }
      and total_cost(losses) == made.cost
  }

  replay_follows(moves, tree, substitutes, [], losses, 0)
}

spec fn leads_into(losses: [Loss], at: Int, path: [Int], count: Int) -> Bool {
  0 <= at < losses.size
    and losses[at].path.size > path.size
    and losses[at].path[..path.size] == path
    and losses[at].path[path.size] < count
}

proof fn uses_stay_inside(moves: [Move], path: [Int]) {
  claim every use in uses_in(moves, path) {
    use.path.size >= path.size and use.path[..path.size] == path
  }

  if moves.last() is some(last) {
    uses_stay_inside(moves[..moves.size - 1], path)
    if last is :visit(position, inner) { uses_stay_inside(inner, path + [position]) }
  }
}

proof fn uses_split(moves: [Move], path: [Int]) {
  require moves.size > 0
  claim uses_in(moves, path)
    == uses_in(moves[..moves.size - 1], path) + uses_in_move(moves[moves.size - 1], path)
}

proof fn replay_follows(
  moves: [Move],
  tree: Tree,
  substitutes: [Substitute],
  path: [Int],
  losses: [Loss],
  from: Int,
) {
  spec done = from + uses_in(moves, path).size

  require lists(losses, from, uses_in(moves, path), substitutes)
  require not leads_into(losses, done, path, tree.children.size)

  claim if follow(moves, tree, substitutes) is some(made) {
    total_cost(losses[from..done]) == made.cost
      and replayed(tree, path, losses, from)
        == if moves.last() is some(:use(index))
            and substitutes.get(index) is some(last)
            and last.change is :unwrap {
              some(Progress { trees: made.trees, done })
            } else {
              replayed_chain(made.trees, path, losses, done)
            }
  }

  if moves.last() is some(:use(index)) {
    earlier = moves[..moves.size - 1]
    replay_follows(earlier, tree, substitutes, path, losses, from)
  } else {
    replay_follows_children(moves, tree, tree.children.size, substitutes, path, losses, from)
  }
}

proof fn replay_follows_children(
  moves: [Move],
  tree: Tree,
  count: Int,
  substitutes: [Substitute],
  path: [Int],
  losses: [Loss],
  from: Int,
) {
  spec done = from + uses_in(moves, path).size

  require 0 <= count <= tree.children.size
  require lists(losses, from, uses_in(moves, path), substitutes)
  require not leads_into(losses, done, path, count)

  claim if follow_children(moves, tree, count, substitutes) is some(made) {
    total_cost(losses[from..done]) == made.cost
      and replayed_children(tree, count, path, losses, from) == Progress { trees: made.trees, done }
  }

  if count > 0 {
    inner_path = path + [count - 1]
    earlier = before_visit(moves, count - 1)
    inner = in_visit(moves, count - 1)
    middle = from + uses_in(earlier, path).size
    if moves.size > 0 { uses_split(moves, path) }
    uses_stay_inside(inner, inner_path)

    replay_follows_children(earlier, tree, count - 1, substitutes, path, losses, from)
    replay_follows(inner, tree.children[count - 1], substitutes, inner_path, losses, middle)
  }
}

// The other way round: an account of declared substitutes can be written as moves.
pub spec fn moves_in(losses: [Loss], tree: Tree, substitutes: [Substitute]) -> List<Move> {
  moves_from(tree, [], losses, 0, substitutes)
}

pub proof fn moves_follow_account(losses: [Loss], tree: Tree, substitutes: [Substitute]) {
  require are_declared(losses, substitutes)
  claim if replayed(tree, [], losses, 0) is some(end) and end.done == losses.size {
    follow(moves_in(losses, tree, substitutes), tree, substitutes)
      == Made { trees: end.trees, cost: total_cost(losses) }
  }

  moves_replay(tree, [], losses, 0, substitutes)
}

spec fn moves_from(
  tree: Tree,
  path: [Int],
  losses: [Loss],
  from: Int,
  substitutes: [Substitute],
) -> List<Move> {
  inner = replayed_children(tree, tree.children.size, path, losses, from) else return []
  end = replayed(tree, path, losses, from) else return []
  visits_from(tree, tree.children.size, path, losses, from, substitutes)
    + uses_between(losses, inner.done, end.done, substitutes)
}

spec fn visits_from(
  tree: Tree,
  count: Int,
  path: [Int],
  losses: [Loss],
  from: Int,
  substitutes: [Substitute],
) -> List<Move> {
  if count <= 0 or count > tree.children.size { return [] }

  earlier = replayed_children(tree, count - 1, path, losses, from) else return []
  inner =
    moves_from(tree.children[count - 1], path + [count - 1], losses, earlier.done, substitutes)
  visits_from(tree, count - 1, path, losses, from, substitutes) + [:visit(count - 1, inner)]
}

spec fn uses_between(losses: [Loss], from: Int, to: Int, substitutes: [Substitute]) -> List<Move> {
  decreases to - from

  if from < 0 or from >= to or to > losses.size { return [] }
  [use_of(losses[from], substitutes)] + uses_between(losses, from + 1, to, substitutes)
}

spec fn use_of(loss: Loss, substitutes: [Substitute]) -> Move {
  :use(substitutes.find_where(it => it == loss.substitute) else -1)
}

proof fn moves_replay(
  tree: Tree,
  path: [Int],
  losses: [Loss],
  from: Int,
  substitutes: [Substitute],
) {
  require are_declared(losses, substitutes), 0 <= from <= losses.size
  claim if replayed(tree, path, losses, from) is some(end) {
    from <= end.done <= losses.size
      and follow(moves_from(tree, path, losses, from, substitutes), tree, substitutes)
        == Made { trees: end.trees, cost: total_cost(losses[from..end.done]) }
  }

  visits_replay(tree, tree.children.size, path, losses, from, substitutes)
  if replayed_children(tree, tree.children.size, path, losses, from) is some(inner) {
    visits = visits_from(tree, tree.children.size, path, losses, from, substitutes)
    uses_replay(
      visits,
      tree,
      [Tree { ..tree, children: inner.trees }],
      inner.done,
      from,
      path,
      losses,
      substitutes,
    )
  }
}

proof fn visits_replay(
  tree: Tree,
  count: Int,
  path: [Int],
  losses: [Loss],
  from: Int,
  substitutes: [Substitute],
) {
  require are_declared(losses, substitutes),
    0 <= from <= losses.size,
    0 <= count <= tree.children.size
  claim if replayed_children(tree, count, path, losses, from) is some(end) {
    from <= end.done <= losses.size
      and follow_children(
        visits_from(tree, count, path, losses, from, substitutes),
        tree,
        count,
        substitutes,
      ) == Made { trees: end.trees, cost: total_cost(losses[from..end.done]) }
  }

  if count > 0 and replayed_children(tree, count - 1, path, losses, from) is some(earlier) {
    visits_replay(tree, count - 1, path, losses, from, substitutes)
    moves_replay(tree.children[count - 1], path + [count - 1], losses, earlier.done, substitutes)
  }
}

// The moves so far have used the losses from `from` up to `at`, and left these trees.
proof fn uses_replay(
  moves: [Move],
  tree: Tree,
  trees: [Tree],
  at: Int,
  from: Int,
  path: [Int],
  losses: [Loss],
  substitutes: [Substitute],
) {
  require are_declared(losses, substitutes), 0 <= from <= at <= losses.size
  require follow(moves, tree, substitutes) == Made { trees, cost: total_cost(losses[from..at]) }
  require trees.size != 1 or not ends_by_taking_out(moves, substitutes)
  decreases losses.size - at
  claim if replayed_chain(trees, path, losses, at) is some(end) {
    at <= end.done <= losses.size
      and follow(moves + uses_between(losses, at, end.done, substitutes), tree, substitutes)
        == Made { trees: end.trees, cost: total_cost(losses[from..end.done]) }
  }

  if at < losses.size
      and losses[at].path == path
      and trees.size == 1
      and effect(losses[at].substitute, trees[0]) is some(next) {
    longer = moves + [use_of(losses[at], substitutes)]
    if losses[at].substitute.change is not :unwrap {
      uses_replay(longer, tree, next, at + 1, from, path, losses, substitutes)
    }
  }
}
