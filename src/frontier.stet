// The cheapest way to adapt a part may not be the best, since a dearer one can leave room for its
// neighbors. So the search keeps a frontier: every outcome that no other beats in both price and
// size, cheapest first.

import ./plan { Plan }

// Of two prices with the same cost, the one with fewer changes is lower. That keeps a substitute
// that costs nothing from being used for no reason.
pub data Price { cost: Int = 0, changes: Int = 0 }

Price is Ordered

pub fn Price.plus(self, other: Price) -> Price {
  Price { cost: @cost + other.cost, changes: @changes + other.changes }
}

// A count of parts or characters. It isn't a Size, since it may be just over the largest limit.
pub type Amount = Int where it >= 0

// The room that something takes: how many parts it puts in its container, and all of their text.
pub data Extent { parts: Amount = 0, chars: Amount = 0 }

fn Extent.is_as_good_as(self, other: Extent) -> Bool {
  @chars <= other.chars and @has_parts_as_good_as(other)
}

// Being empty is no better than having parts, since some containers need them.
fn Extent.has_parts_as_good_as(self, other: Extent) -> Bool {
  @parts <= other.parts and (@parts > 0 or other.parts == 0)
}

// How an amount matters. Where larger ones make no difference they're all counted alike, which is
// what keeps a frontier small.
pub type Bound = at_most(Amount) | alike_from(Amount)

fn Bound.measure(self, amount: Amount) -> Amount? {
  match self {
    :at_most(limit) => if amount <= limit { amount } else { none }
    :alike_from(ceiling) => min(amount, ceiling)
  }
}

// Puts cost and text on one scale, as a single weight.
pub data Rate { per_cost: Amount, per_char: Amount }

pub fn Rate.weigh(self, cost: Int, chars: Amount) -> i128 {
  i128(@per_cost) * cost + i128(@per_char) * chars
}

// Leaves out each outcome that weighs at least `margin` more than one that could stand in for it.
// budget.stet says when that's safe.
pub data Focus { rate: Rate, margin: i128 }

pub data Bounds { parts: Bound, chars: Bound, focus: Focus? = none }

// Returns the extent as these bounds count it, or none if it's too large for them.
pub fn Bounds.measure(self, extent: Extent) -> Extent? {
  Extent { parts: try @parts.measure(extent.parts), chars: try @chars.measure(extent.chars) }
}

// One way to adapt a part, or several neighboring parts. `how` says how to get it.
pub data Outcome<How: Owned> { price: Price, extent: Extent, how: How }

pub fn Outcome.weight(self, rate: Rate) -> i128 { rate.weigh(@price.cost, @extent.chars) }

pub type Frontier = List<Outcome<Plan>>

// The frontier of no parts at all.
pub fn of_nothing() -> Frontier {
  [Outcome { price: Price {}, extent: Extent {}, how: :nothing }]
}

// Sorts the outcomes, and removes each that's no better than another. The earlier of two equal ones
// is kept.
pub fn prune<How: Owned>(edit outcomes: List<Outcome<How>>, focus: Focus? = none) {
  if focus is some(narrowing) { narrowing.apply(edit outcomes) }
  outcomes.sort_by(outcome => (outcome.price, outcome.extent.chars, outcome.extent.parts))

  var smallest = List<Extent>()
  outcomes.retain(outcome => {
    if smallest.any(extent => extent.is_as_good_as(outcome.extent)) { return false }
    smallest.retain(extent => not outcome.extent.is_as_good_as(extent))
    smallest.push(outcome.extent)
    true
  })
}

fn Focus.apply<How: Owned>(self, edit outcomes: List<Outcome<How>>) {
  outcomes.sort_by(outcome => (outcome.weight(@rate), outcome.price))

  var lightest = List<(Extent, i128)>()
  outcomes.retain(outcome => {
    weight = outcome.weight(@rate)
    rival = lightest.first_where(((extent, _)) => extent.has_parts_as_good_as(outcome.extent))
    if rival is some((_, least)) { return weight - least < @margin }
    lightest.push((outcome.extent, weight))
    true
  })
}

// Returns the frontier of some parts together with the ones that follow them.
pub fn combine(earlier: Frontier, take later: Frontier, bounds: Bounds) -> Frontier {
  var pairs = List<Outcome<(Size, Size)>>(), pruned_size = 0

  // The smallest come first so that, all else being equal, the later parts give way. Those needn't
  // be the dearest, since it may cost more to keep a part than to drop it.
  later.sort_by(outcome => (outcome.extent.chars, outcome.extent.parts))
  for j, second in later {
    for i, first in earlier {
      parts = first.extent.parts + second.extent.parts
      chars = first.extent.chars + second.extent.chars
      extent = bounds.measure(Extent { parts, chars }) else continue
      pairs.push(Outcome { price: first.price.plus(second.price), extent, how: (i, j) })
    }

    // Pruning along the way saves holding every pair of two long frontiers.
    if j == later.size - 1 or pairs.size > 2 * max(pruned_size, earlier.size) {
      prune(edit pairs, bounds.focus)
      pruned_size = pairs.size
    }
  }

  pairs.map(pair => {
    how = earlier[pair.how.0].how.then(later[pair.how.1].how)
    Outcome { price: pair.price, extent: pair.extent, how }
  })
}
