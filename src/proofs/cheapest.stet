// What one run of the search shows about the whole record, and how the budget's runs add up to the
// lowest cost.

part of search

import ../limits { Limit, is_without }
import ../meaning { replayed }
import ../moves { moves_follow_account, moves_in }

// A way to make the whole record into one part that the receiver supports, but for its total text.
spec fn whole_way(rules: Rules, tree: Tree, moves: [Move]) -> Way? {
  way = try Task { rules, tree, scope: :whole, slot: :top(rules.reserved) }.way(moves)
  if way.parts == 1 { way } else { none }
}

// What a run that found this shows about every way to adapt the whole record.
spec fn is_best_of_run(task: Task, bounds: Bounds, found: Outcome<Plan>?) -> Bool {
  every script: Script { loses_to(task, bounds, found, script.moves) }
}

spec fn loses_to(task: Task, bounds: Bounds, found: Outcome<Plan>?, moves: [Move]) -> Bool {
  way = whole_way(task.rules, task.tree, moves) else return true
  if not allows(bounds, way) or is_beaten(task, bounds, way) { return true }

  best = found else return false
  if is_relaxed(bounds) and bounds.focus is some(focus) {
    focus.margin > 0
      or weight_of(focus.rate, best.price.cost, best.extent.chars)
        <= weight_of(focus.rate, way.cost, way.chars)
  } else {
    best.price.cost <= way.cost
  }
}

proof fn first_is_best(task: Task, bounds: Bounds, outcomes: [Outcome<Plan>]) {
  spec found = outcomes.first_where(it => it.extent.parts == 1)

  require task.scope == :whole,
    task.slot == :top(task.rules.reserved),
    is_complete(task, bounds, outcomes),
    is_in_order(outcomes, bounds.focus)

  claim is_best_of_run(task, bounds, found)
}

// If any moves make the record fit, something was found, and it costs no more than they do.
spec fn is_cheapest(rules: Rules, tree: Tree, found: Outcome<Plan>?) -> Bool {
  every script: Script {
    if whole_way(rules, tree, script.moves) is some(way)
        and is_under(way.chars, rules.receiver.max_total_chars) {
      found is some(best) and best.price.cost <= way.cost
    }
  }
}

// No way to adapt the whole record weighs less than this, whatever its total text.
spec fn bounds_weight(rules: Rules, tree: Tree, rate: Rate, least_weight: Int) -> Bool {
  every script: Script {
    if whole_way(rules, tree, script.moves) is some(way) {
      least_weight <= weight_of(rate, way.cost, way.chars)
    }
  }
}

spec fn is_hopeless(rules: Rules, tree: Tree) -> Bool {
  every script: Script { whole_way(rules, tree, script.moves) is none }
}

// The margin covers every way that's within the limit and as cheap as `known`. None of those can be
// beaten, since its rival would weigh less than the least weight.
proof fn margin_is_enough(
  search: Search,
  tree: Tree,
  limit: Size,
  focus: Focus,
  least_weight: Int,
  known: Outcome<Plan>,
  found: Outcome<Plan>?,
) {
  spec rules = search.rules()
  spec task = search.task(tree, :top(search.reserved))
  spec bounds = Bounds { parts: :at_most(1), chars: :at_most(limit), focus }

  require search.receiver.max_total_chars == limit,
    bounds_weight(rules, tree, focus.rate, least_weight)
  require is_answer(rules, tree, moves_of(known.how), known.price.cost),
    is_best_of_run(task, bounds, found)

  claim if focus.margin > weight_of(focus.rate, known.price.cost, limit) - least_weight {
    is_cheapest(rules, tree, found)
  }

  if focus.margin > weight_of(focus.rate, known.price.cost, limit) - least_weight {
    prove every script: Script {
      if whole_way(rules, tree, script.moves) is some(way)
          and way.chars <= limit
          and way.cost <= known.price.cost {
        found is some(best) and best.price.cost <= way.cost
      }
    } by {
      if whole_way(rules, tree, script.moves) is some(way) {
        weight_rises(focus.rate, way.cost, way.chars, known.price.cost, limit)
        prove every other: Script {
          if task.way(other.moves) is some(rival) { not beats(bounds, rival, way) }
        } by {
          prove task.way(other.moves) is not some(Way { parts: 1, .. })
            or whole_way(rules, tree, other.moves) is not none
        }

        prove loses_to(task, bounds, found, script.moves)
      }
    }

    prove whole_way(rules, tree, Script { moves: moves_of(known.how) }.moves) is not none
  }
}

// Nothing reaches a bound of none.
pub spec fn reaches(cost: Int, bound: Int?) -> Bool { bound is some(least) and least <= cost }

// Every way to make the record fit reaches this bound.
pub spec fn bounds_fitting(
  bound: Int?,
  tree: Tree,
  receiver: Receiver,
  substitutes: [Substitute],
  reserved: Size,
) -> Bool {
  opaque
  every script: Script {
    if makes_fit(script.moves, tree, receiver, substitutes, reserved) {
      follow(script.moves, tree, substitutes) is some(made) and reaches(made.cost, bound)
    }
  }
}

proof fn cheapest_is_a_bound(rules: Rules, tree: Tree, found: Outcome<Plan>?) {
  require is_cheapest(rules, tree, found)
  claim bounds_fitting(found?.price.cost, tree, rules.receiver, rules.substitutes, rules.reserved)
}

pub proof fn accounts_reach_bound(
  bound: Int?,
  tree: Tree,
  receiver: Receiver,
  substitutes: [Substitute],
  reserved: Size,
) {
  require bounds_fitting(bound, tree, receiver, substitutes, reserved)
  claim every losses: List<Loss> {
    every rewritten: Part {
      if is_fitting(tree, receiver, substitutes, losses, rewritten)
          and receiver.leaves_room(rewritten, reserved) {
        reaches(total_cost(losses), bound)
      }
    }
  } by {
    moves_follow_account(losses, tree, substitutes)
    if replayed(tree, [], losses, 0) is some(end) {
      supported_is_accepted(receiver, rewritten, end.trees[0], reserved)
    }
  }
}

pub proof fn limits_keep_bound(
  bound: Int?,
  tree: Tree,
  lenient: Receiver,
  target: Receiver,
  ignored: Set<Limit>,
  substitutes: [Substitute],
  reserved: Size,
) {
  require is_without(lenient, target, ignored),
    bounds_fitting(bound, tree, lenient, substitutes, reserved)
  claim bounds_fitting(bound, tree, target, substitutes, reserved)

  prove every script: Script {
    if makes_fit(script.moves, tree, target, substitutes, reserved) {
      makes_fit(script.moves, tree, lenient, substitutes, reserved)
    }
  } by {
    if follow(script.moves, tree, substitutes) is some(made) {
      lenient_takes(lenient, target, ignored, made.trees[0], target.max_depth, lenient.max_depth)
    }
  }
}

proof fn lenient_takes(
  lenient: Receiver,
  target: Receiver,
  ignored: Set<Limit>,
  tree: Tree,
  levels: Size?,
  more_levels: Size?,
) {
  require is_without(lenient, target, ignored), takes(target, tree, levels)
  require more_levels is none or more_levels == levels
  claim takes(lenient, tree, more_levels)

  prove every child in tree.children { takes(lenient, child, one_less(more_levels)) } by {
    lenient_takes(lenient, target, ignored, child, one_less(levels), one_less(more_levels))
  }
}
