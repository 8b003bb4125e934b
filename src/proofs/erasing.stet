// No way to erase a part's text costs less than erasing.stet says.

part of search

// No substitute starts a chain that's cheaper than the one that's listed.
pub spec fn are_erasing_costs(costs: ErasingCosts, substitutes: [Substitute]) -> Bool {
  every substitute in substitutes {
    if left_to_pay(substitute.change, costs) is some(rest) {
      costs.get(substitute.from) is some(known) and known <= substitute.cost + rest
    }
  }
}

spec fn unlisted_count(costs: ErasingCosts, substitutes: [Substitute]) -> Int {
  substitutes.count(it => not costs.has(it.from))
}

proof fn listing_counts(
  before: ErasingCosts,
  after: ErasingCosts,
  substitutes: [Substitute],
  at: Int,
) {
  require every it in substitutes {
    if before.has(it.from) { after.has(it.from) }
  }

  decreases substitutes.size
  claim unlisted_count(after, substitutes) <= unlisted_count(before, substitutes)
  claim if substitutes.get(at) is some(it) and after.has(it.from) and not before.has(it.from) {
    unlisted_count(after, substitutes) < unlisted_count(before, substitutes)
  }

  if substitutes.size > 0 {
    listing_counts(before, after, substitutes[..substitutes.size - 1], at)
  }
}

// The tree stands for the part, whether or not that's cut or inside an essential one.
pub spec fn is_tree_for(tree: Tree, part: Part) -> Bool {
  plain(tree) == tree_of(part, tree.is_protected)
}

proof fn essential_is_protected(tree: Tree, part: Part) {
  require is_tree_for(tree, part)
  claim if has_protected(tree_of(part, false)) { has_protected(tree) }

  prove every at, child in part.children {
    if has_protected(tree_of(child, false)) { has_protected(tree.children[at]) }
  } by {
    essential_is_protected(tree.children[at], child)
  }
}

spec fn are_erased(trees: [Tree]) -> Bool { room_for(trees, 0) == 0 and not any_protected(trees) }

spec fn bounds_erasing(bound: Int?, tree: Tree, substitutes: [Substitute]) -> Bool {
  every script: Script {
    if follow(script.moves, tree, substitutes) is some(made) and are_erased(made.trees) {
      reaches(made.cost, bound)
    }
  }
}

// The same, for the first `count` of the part's children.
pub spec fn bounds_emptying(
  bound: Int?,
  tree: Tree,
  count: Int,
  substitutes: [Substitute],
) -> Bool {
  every script: Script {
    if follow_children(script.moves, tree, count, substitutes) is some(made)
        and are_erased(made.trees) {
      reaches(made.cost, bound)
    }
  }
}

proof fn bounds_add(
  earlier: Int?,
  last: Int?,
  both: Int?,
  tree: Tree,
  count: Int,
  substitutes: [Substitute],
) {
  require 0 <= count < tree.children.size
  require bounds_emptying(earlier, tree, count, substitutes),
    bounds_erasing(last, tree.children[count], substitutes)
  require if earlier is some(a) and last is some(b) { reaches(a + b, both) }
  claim bounds_emptying(both, tree, count + 1, substitutes)
}

proof fn never_emptied(tree: Tree, count: Int, substitutes: [Substitute]) {
  require 0 <= count <= tree.children.size
  decreases count
  claim if any at in 0..count {
    tree.children[at].is_protected or bounds_erasing(none, tree.children[at], substitutes)
  } {
    bounds_emptying(none, tree, count, substitutes)
  }

  if count > 0 {
    never_emptied(tree, count - 1, substitutes)
    no_cost_is_negative(tree, count - 1, substitutes)
    if bounds_emptying(none, tree, count - 1, substitutes) {
      bounds_add(none, 0, none, tree, count - 1, substitutes)
    }
  }
}

proof fn no_cost_is_negative(tree: Tree, count: Int, substitutes: [Substitute]) {
  require 0 <= count < tree.children.size
  claim every script: Script {
    (if follow_children(script.moves, tree, count, substitutes) is some(made) { made.cost >= 0 })
      and if follow(script.moves, tree.children[count], substitutes) is some(last) {
        last.cost >= 0 and any_protected(last.trees) == has_protected(tree.children[count])
      }
  } by {
    protection_stays_inside(script.moves, tree, count, substitutes)
    protection_stays(script.moves, tree.children[count], substitutes)
  }
}

// Either the part's own chain pays to erase it, or it had no text and its children are erased.
spec fn pays_to_erase(
  moves: [Move],
  cost: Int,
  tree: Tree,
  substitutes: [Substitute],
  costs: ErasingCosts,
) -> Bool {
  script = Script { moves: child_moves(moves, false) }
  (costs.get(tree.kind) is some(least) and least <= cost)
    or (tree.text.size == 0
      and follow_children(script.moves, tree, tree.children.size, substitutes) is some(inner)
      and are_erased(inner.trees)
      and inner.cost <= cost)
}

proof fn chain_pays(moves: [Move], tree: Tree, substitutes: [Substitute], costs: ErasingCosts) {
  require are_erasing_costs(costs, substitutes)
  decreases moves.size
  claim if follow(moves, tree, substitutes) is some(made)
      and not ends_by_taking_out(moves, substitutes) {
    made.trees.size == 1
      and if costs.get(made.trees[0].kind) is some(rest) {
        costs.get(tree.kind) is some(least) and least <= made.cost + rest
      }
  }

  claim if follow(moves, tree, substitutes) is some(made) and are_erased(made.trees) {
    pays_to_erase(moves, made.cost, tree, substitutes, costs)
  }

  protection_stays(moves, tree, substitutes)
  if moves.last() is some(:use(index))
      and substitutes.get(index) is some(substitute)
      and follow(moves[..moves.size - 1], tree, substitutes) is some(before)
      and before.trees.size == 1 {
    chain_pays(moves[..moves.size - 1], tree, substitutes, costs)
    only_erasing_erases(substitute, before.trees[0], costs)
  }
}

proof fn only_erasing_erases(substitute: Substitute, tree: Tree, costs: ErasingCosts) {
  claim if effect(substitute, tree) is some(trees) and are_erased(trees) {
    are_erased([tree]) or left_to_pay(substitute.change, costs) == 0
  }

  if substitute.change is :flatten(how) and can_be_joined(tree.children, how.pieces) {
    flat_is_counted(tree, how)
  }
}

// A flattened text has all of the part's text, and this many separators.
spec fn separator_count(tree: Tree) -> Int { max(tree.children.size - Int(tree.text.size == 0), 0) }

proof fn flat_is_counted(tree: Tree, how: Flattening) {
  require can_be_joined(tree.children, how.pieces)
  claim flat_text(tree, how).size
    == utf8_chars(how.before).size
      + utf8_chars(how.after).size
      + all_chars(tree)
      + separator_count(tree) * utf8_chars(how.between).size

  joined_size(tree.text, tree.children, how.pieces, utf8_chars(how.between))
}

proof fn erasing_is_bounded(tree: Tree, substitutes: [Substitute], costs: ErasingCosts) {
  require are_erasing_costs(costs, substitutes)
  claim every script: Script {
    if follow(script.moves, tree, substitutes) is some(made) and are_erased(made.trees) {
      not has_protected(tree) and pays_to_erase(script.moves, made.cost, tree, substitutes, costs)
    }
  } by {
    protection_stays(script.moves, tree, substitutes)
    chain_pays(script.moves, tree, substitutes, costs)
  }
}
