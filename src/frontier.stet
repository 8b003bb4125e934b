// The cheapest way to adapt a part may not be the best, since a dearer one can leave room for its
// neighbors. So the search keeps a frontier: every outcome that no other beats in both price and
// size, cheapest first.

part proofs/frontier

import ./moves { moves_of }
import ./plan { Plan }

// Of two prices with the same cost, the one with fewer changes is lower. That keeps a substitute
// that costs nothing from being used for no reason. If that's a tie too, the one with fewer
// *removals* is lower. Those are the changes that leave nothing of their part.
pub data Price { cost: Int = 0, changes: Int = 0, removals: Int = 0 }

Price is Ordered

pub fn Price.plus(self, other: Price) -> Price {
  Price {
    cost: @cost + other.cost,
    changes: @changes + other.changes,
    removals: @removals + other.removals,
  }
}

pub fn Price.minus(self, other: Price) -> Price {
  Price {
    cost: @cost - other.cost,
    changes: @changes - other.changes,
    removals: @removals - other.removals,
  }
}

// A count of parts or characters. It isn't a Size, since it may be just over the largest limit.
pub type Amount = Int where it >= 0

// The room that something takes: how many parts it puts in its container, and all of their text.
pub data Extent { parts: Amount = 0, chars: Amount = 0 }

fn Extent.is_as_good_as(self, other: Extent) -> Bool {
  @chars <= other.chars and @has_parts_as_good_as(other)
}

// Being empty is no better than having parts, since some containers need them.
fn Extent.has_parts_as_good_as(self, other: Extent) -> Bool {
  @parts <= other.parts and (@parts > 0 or other.parts == 0)
}

// How an amount matters. Where larger ones make no difference they're all counted alike, which is
// what keeps a frontier small.
pub type Bound = at_most(Amount) | alike_from(Amount)

fn Bound.measure(self, amount: Amount) -> Amount? {
  match self {
    :at_most(limit) => if amount <= limit { amount } else { none }
    :alike_from(ceiling) => min(amount, ceiling)
  }
}

// Puts cost and text on one scale, as a single weight.
pub data Rate { per_cost: Amount, per_char: Amount }

pub fn Rate.weigh(self, cost: Int, chars: Amount) -> i128 {
  i128(@per_cost) * cost + i128(@per_char) * chars
}

// Leaves out each outcome that weighs at least `margin` more than one that could stand in for it.
// budget.stet says when that's safe.
pub data Focus { rate: Rate, margin: i128 } where margin >= 0

pub data Bounds { parts: Bound, chars: Bound, focus: Focus? = none }

// Returns the extent as these bounds count it, or none if it's too large for them.
pub fn Bounds.measure(self, extent: Extent) -> Extent? {
  Extent { parts: try @parts.measure(extent.parts), chars: try @chars.measure(extent.chars) }
}

// One way to adapt a part, or several neighboring parts. `how` says how to get it.
pub data Outcome<How: Owned> { price: Price, extent: Extent, how: How }

pub fn Outcome.weight(self, rate: Rate) -> i128 { rate.weigh(@price.cost, @extent.chars) }

pub type Frontier = List<Outcome<Plan>>

// The frontier of no parts at all.
pub fn of_nothing() -> Frontier {
  [Outcome { price: Price {}, extent: Extent {}, how: :nothing }]
}

// Sorts the outcomes, and removes each that's no better than another. The earlier of two equal ones
// is kept.
pub fn prune<How: Owned>(edit outcomes: List<Outcome<How>>, focus: Focus? = none) {
  // Nothing is made up, and nothing is lost unless one that's kept makes it needless.
  claim every kept in outcomes { is_among(kept, old outcomes) }
  claim every given in old outcomes { is_answered(outcomes, given.price.cost, given.extent, focus) }
  claim is_in_order(outcomes, focus)

  if focus is some(narrowing) { narrowing.apply(edit outcomes) }
  spec focused = outcomes
  outcomes.sort_by(outcome => (outcome.price, outcome.extent.chars, outcome.extent.parts))
  keep_smallest(edit outcomes)
  proof answers_pass_on(focused, outcomes, focus)
}

// Removes each outcome that's at least as large as an earlier one.
fn keep_smallest<How: Owned>(edit outcomes: List<Outcome<How>>) {
  proved require is_in_order(outcomes, none)
  claim every kept in outcomes { is_among(kept, old outcomes) }
  claim every given in old outcomes { is_answered(outcomes, given.price.cost, given.extent, none) }
  claim is_in_order(outcomes, none)

  spec given = outcomes
  var count: Size = 0, smallest = List<Extent>()
  for at in 0..outcomes.size {
    spec kept = outcomes[..count]

    invariant every i in at..given.size { identical(outcomes[i], given[i]) }
    invariant every it in kept { is_among(it, given[..at]) }
    invariant every extent in smallest {
      any it in kept { it.extent == extent }
    }

    // Each outcome so far was kept, or is no better than one that was.
    invariant every i in 0..at {
      is_answered(kept, given[i].price.cost, given[i].extent, none)
    }

    outcome = outcomes[at]
    if smallest.any(extent => extent.is_as_good_as(outcome.extent)) { continue }
    smallest.retain(extent => not outcome.extent.is_as_good_as(extent))
    smallest.push(outcome.extent)
    outcomes.swap(count, at)
    count += 1
  }

  outcomes.truncate(count)
}

fn Focus.apply<How: Owned>(self, edit outcomes: List<Outcome<How>>) {
  claim every kept in outcomes { is_among(kept, old outcomes) }
  claim every given in old outcomes {
    is_among(given, outcomes)
      or any kept in outcomes { outweighs(self, kept, given.price.cost, given.extent) }
  }

  claim if @margin == 0 { weigh_the_same(outcomes, @rate) }

  fewest = outcomes.min_by(outcome => outcome.extent.parts)?.extent.parts else return
  lightest = lightest_by_parts(outcomes, fewest, @rate)

  spec given = outcomes
  var count: Size = 0
  for at in 0..outcomes.size {
    spec kept = outcomes[..count]

    invariant every i in at..given.size { identical(outcomes[i], given[i]) }
    invariant every it in kept {
      any i in 0..at {
        identical(it, given[i]) and is_in_focus(self, given, lightest, fewest, i)
      }
    }

    invariant every i in 0..at {
      if is_in_focus(self, given, lightest, fewest, i) { is_among(given[i], kept) }
    }

    outcome = outcomes[at]
    if lightest[outcome.extent.parts - fewest] is some((least, _, position))
        and position != at
        and outcome.weight(@rate) - least >= @margin {
      continue
    }

    outcomes.swap(count, at)
    count += 1
  }

  outcomes.truncate(count)
}

// An outcome's weight, its price and its position. The lowest is the lightest.
type Rank = (i128, Price, Size)

// For each count of parts from `fewest` up, finds the lightest outcome that could stand in for one
// with that many.
fn lightest_by_parts<How: Owned>(
  outcomes: [Outcome<How>],
  fewest: Amount,
  rate: Rate,
) -> List<Rank?> {
  proved require every it in outcomes { fewest <= it.extent.parts }
  claim are_lightest(result, outcomes, outcomes.size, fewest, rate, result.size)

  var lightest = List<Rank?>()
  for at, outcome in outcomes {
    invariant are_lightest(lightest, outcomes, at, fewest, rate, 0)

    extra = outcome.extent.parts - fewest
    rank: Rank = (outcome.weight(rate), outcome.price, at)
    lightest.grow_to(extra + 1, none)
    if not (lightest[extra] is some(known) and known < rank) { lightest[extra] = rank }
  }

  for extra in 0..lightest.size {
    invariant are_lightest(lightest, outcomes, outcomes.size, fewest, rate, extra)

    // An empty outcome can't stand in for one that has parts.
    if extra == 0 or fewest + extra == 1 { continue }
    rank = lightest[extra - 1] else continue
    if not (lightest[extra] is some(known) and known < rank) { lightest[extra] = rank }
  }

  lightest
}

// Returns the frontier of some parts together with the ones that follow them.
pub fn combine(earlier: Frontier, take later: Frontier, bounds: Bounds) -> Frontier {
  // Each outcome is one of the earlier with one of the later, and no pair that fits is overlooked.
  claim every both in result {
    any first in earlier {
      any second in old later {
        is_sum(both, first, second, bounds)
          and moves_of(both.how) == moves_of(first.how) + moves_of(second.how)
      }
    }
  }

  claim every first in earlier {
    every second in old later { answers_pair(result, first, second, bounds) }
  }

  var pairs = List<Outcome<(Size, Size)>>(), pruned_size = 0

  // The smallest come first so that, all else being equal, the later parts give way. Those needn't
  // be the dearest, since it may cost more to keep a part than to drop it.
  later.sort_by(outcome => (outcome.extent.chars, outcome.extent.parts))
  for j, second in later {
    for i, first in earlier {
      invariant are_pairs(pairs, earlier, later, bounds)
      invariant every k in 0..j {
        every it in earlier { answers_pair(pairs, it, later[k], bounds) }
      }

      invariant every k in 0..i { answers_pair(pairs, earlier[k], second, bounds) }

      parts = first.extent.parts + second.extent.parts
      chars = first.extent.chars + second.extent.chars
      extent = bounds.measure(Extent { parts, chars }) else continue
      pairs.push(Outcome { price: first.price.plus(second.price), extent, how: (i, j) })
    }

    // Pruning along the way saves holding every pair of two long frontiers.
    if j == later.size - 1 or pairs.size > 2 * max(pruned_size, earlier.size) {
      spec unpruned = pairs
      prune(edit pairs, bounds.focus)
      proof answers_pass_on(unpruned, pairs, bounds.focus)
      pruned_size = pairs.size
    }
  }

  pairs.map(pair => {
    how = earlier[pair.how.0].how.then(later[pair.how.1].how)
    Outcome { price: pair.price, extent: pair.extent, how }
  })
}

// What the claims above mean.

pub spec fn weight_of(rate: Rate, cost: Int, chars: Int) -> Int {
  rate.per_cost * cost + rate.per_char * chars
}

// An amount as this bound counts it, or none if it's too large.
pub spec fn counted(bound: Bound, amount: Int) -> Int? {
  match bound {
    :at_most(limit) => if amount <= limit { amount } else { none }
    :alike_from(ceiling) => min(amount, ceiling)
  }
}

pub spec fn is_among<How: Owned>(outcome: Outcome<How>, outcomes: [Outcome<How>]) -> Bool {
  any other in outcomes { identical(other, outcome) }
}

pub spec fn has_parts_for(parts: Int, other: Int) -> Bool {
  parts <= other and (parts > 0 or other == 0)
}

pub spec fn outweighs<How: Owned>(
  focus: Focus,
  kept: Outcome<How>,
  cost: Int,
  extent: Extent,
) -> Bool {
  has_parts_for(kept.extent.parts, extent.parts)
    and weight_of(focus.rate, kept.price.cost, kept.extent.chars) + focus.margin
      <= weight_of(focus.rate, cost, extent.chars)
}

// Whether `kept` makes an outcome of this cost and extent needless. It's no dearer and no larger,
// or else it's lighter by the whole margin.
pub spec fn answers<How: Owned>(
  kept: Outcome<How>,
  cost: Int,
  extent: Extent,
  focus: Focus?,
) -> Bool {
  (has_parts_for(kept.extent.parts, extent.parts)
      and kept.price.cost <= cost
      and kept.extent.chars <= extent.chars)
    or (focus is some(narrowing) and outweighs(narrowing, kept, cost, extent))
}

pub spec fn is_answered<How: Owned>(
  outcomes: [Outcome<How>],
  cost: Int,
  extent: Extent,
  focus: Focus?,
) -> Bool {
  any kept in outcomes { answers(kept, cost, extent, focus) }
}

// The cheapest come first. With no margin, only the lightest is left for each count of parts.
pub spec fn is_in_order<How: Owned>(outcomes: [Outcome<How>], focus: Focus?) -> Bool {
  (every j in 0..outcomes.size {
    every i in 0..j { outcomes[i].price.cost <= outcomes[j].price.cost }
  })
    and if focus is some(narrowing) and narrowing.margin == 0 {
      weigh_the_same(outcomes, narrowing.rate)
    }
}

pub spec fn weigh_the_same<How: Owned>(outcomes: [Outcome<How>], rate: Rate) -> Bool {
  every a in outcomes {
    every b in outcomes {
      if a.extent.parts == b.extent.parts {
        weight_of(rate, a.price.cost, a.extent.chars)
          == weight_of(rate, b.price.cost, b.extent.chars)
      }
    }
  }
}

pub spec fn is_sum<How: Owned>(
  both: Outcome<How>,
  first: Outcome<Plan>,
  second: Outcome<Plan>,
  bounds: Bounds,
) -> Bool {
  both.price.cost == first.price.cost + second.price.cost
    and counted(bounds.parts, first.extent.parts + second.extent.parts) == both.extent.parts
    and counted(bounds.chars, first.extent.chars + second.extent.chars) == both.extent.chars
}

pub spec fn answers_pair<How: Owned>(
  outcomes: [Outcome<How>],
  first: Outcome<Plan>,
  second: Outcome<Plan>,
  bounds: Bounds,
) -> Bool {
  parts = counted(bounds.parts, first.extent.parts + second.extent.parts) else return true
  chars = counted(bounds.chars, first.extent.chars + second.extent.chars) else return true
  is_answered(outcomes, first.price.cost + second.price.cost, Extent { parts, chars }, bounds.focus)
}
