// A quick lower bound, without a search, on what it costs to leave a part with no children. They
// can only go if all their text is *erased*, by being dropped or shortened to nothing.

part of search

// For each kind, the cost of the cheapest chain that erases its text. A kind that has no such chain
// isn't listed.
pub type ErasingCosts = Map<Text, Amount>

pub fn erasing_costs(substitutes: [Substitute]) -> ErasingCosts {
  claim are_erasing_costs(result, substitutes)

  var costs = ErasingCosts()
  loop {
    decreases (unlisted_count(costs, substitutes), costs.values().sum())

    spec before = costs
    var is_settled = true
    for at, substitute in substitutes {
      invariant if is_settled {
        identical(costs, before) and are_erasing_costs(costs, substitutes[..at])
      } else {
        (unlisted_count(costs, substitutes), costs.values().sum())
          < (unlisted_count(before, substitutes), before.values().sum())
      }

      cost = substitute.cost + (left_to_pay(substitute.change, costs) else continue)
      if costs.get(substitute.from) is some(known) and known <= cost { continue }
      spec earlier = costs
      costs[substitute.from] = cost
      proof listing_counts(earlier, costs, substitutes, at)
      is_settled = false
    }

    if is_settled { return costs }
  }
}

// What the rest of such a chain costs after this change, or none if the change is no help.
fn left_to_pay(change: Change, costs: ErasingCosts) -> Amount? {
  match change {
    :drop => 0
    :shorten(how) => if how.char_count() == 0 { 0 } else { none }
    :rename(kind) => costs.get(kind)
    :flatten(how) => costs.get(how.to)
    :unwrap => none
  }
}

// It costs at least this much to remove all of the part's children. None means that it can't be
// done.
pub fn cost_to_empty(part: Part, costs: ErasingCosts) -> Int? {
  claim every substitutes: List<Substitute> {
    every tree: Tree {
      if are_erasing_costs(costs, substitutes) and is_tree_for(tree, part) {
        bounds_emptying(result, tree, tree.children.size, substitutes)
      }
    }
  } by {
    if result is none and tree.children.size > 0 {
      never_emptied(tree, tree.children.size, substitutes)
    }
  }

  var total = 0
  for at, child in part.children {
    invariant every substitutes: List<Substitute> {
      every tree: Tree {
        if are_erasing_costs(costs, substitutes) and is_tree_for(tree, part) {
          bounds_emptying(total, tree, at, substitutes)
        }
      }
    }

    if part.is_essential { return none }
    total += try cost_to_erase(child, costs)
  }

  total
}

// A part is erased whole, or else child by child if it has no text of its own.
fn cost_to_erase(part: Part, costs: ErasingCosts) -> Int? {
  claim every substitutes: List<Substitute> {
    every tree: Tree {
      if are_erasing_costs(costs, substitutes) and is_tree_for(tree, part) {
        bounds_erasing(result, tree, substitutes)
      }
    }
  } by {
    erasing_is_bounded(tree, substitutes, costs)
    essential_is_protected(tree, part)
  }

  whole: Int? = costs.get(part.kind)
  if part.text.is_empty() and not part.is_essential and cost_to_empty(part, costs) is some(inner) {
    return min(inner, whole else inner)
  }

  if whole is none or part.has_essential() { none } else { whole }
}
