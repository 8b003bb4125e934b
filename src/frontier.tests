fn outcome(cost: Int, parts: Size, chars: Size, take how: Plan = :nothing) -> Outcome<Plan> {
  Outcome { price: Price { cost }, extent: Extent { parts, chars }, how }
}

fn pruned(take outcomes: Frontier) -> Frontier {
  prune(edit outcomes)
  outcomes
}

test "a dearer outcome is only kept if it's smaller in some way" {
  all = [outcome(3, 2, 9), outcome(2, 1, 9), outcome(1, 2, 8), outcome(4, 2, 7)]
  expect pruned(all) == [outcome(1, 2, 8), outcome(2, 1, 9), outcome(4, 2, 7)]
}

test "an empty outcome doesn't push out one that has parts" {
  expect pruned([outcome(1, 0, 0), outcome(2, 1, 5), outcome(3, 0, 0)]).size == 2
}

test "fewer changes win at the same cost" {
  busy = Outcome { ..outcome(1, 1, 1), price: Price { cost: 1, changes: 2 } }
  expect pruned([busy, outcome(1, 1, 1)]) == [outcome(1, 1, 1)]
}

test "neighbors share the room, and the later one gives way in a tie" {
  first: Frontier = [outcome(0, 1, 4), outcome(2, 0, 0, :use(1))]
  second: Frontier = [outcome(0, 1, 4), outcome(2, 0, 0, :use(2))]
  together = combine(first, second, Bounds { parts: :alike_from(1), chars: :at_most(7) })
  expect together == [outcome(2, 1, 4, :use(2)), outcome(4, 0, 0, Plan.use(1).then(:use(2)))]
}

test "amounts that make no difference don't lengthen a frontier" {
  one: Frontier = [outcome(0, 1, 9), outcome(1, 1, 5)]
  expect combine(one, one, Bounds { parts: :alike_from(1), chars: :alike_from(8) })
    == [outcome(0, 1, 8)]
}

test "every pair that fits is matched or beaten" (a: List<(u8, u8)>, b: List<(u8, u8)>) {
  earlier = a.map(((cost, chars)) => outcome(cost, 1, chars))
  later = b.map(((cost, chars)) => outcome(cost, 1, chars))
  together = combine(earlier, later, Bounds { parts: :at_most(2), chars: :at_most(200) })
  for (cost_a, chars_a) in a {
    for (cost_b, chars_b) in b {
      cost = Int(cost_a) + cost_b
      chars = Int(chars_a) + chars_b
      expect chars > 200 or together.any(it => it.price.cost <= cost and it.extent.chars <= chars)
    }
  }
}

fn focused(take outcomes: Frontier, margin: Size) -> Frontier {
  prune(edit outcomes, Focus { rate: Rate { per_cost: 1, per_char: 1 }, margin })
  outcomes
}

test "a focus leaves out what's a margin heavier than one with no more parts, unless that's empty" {
  all = [outcome(0, 0, 0), outcome(1, 4, 9), outcome(2, 4, 7), outcome(3, 2, 5), outcome(20, 1, 1)]
  expect focused(all, 3) == all
  expect focused(all, 2) == [all[0], all[2], all[3], all[4]]
  expect focused(all, 0) == [all[0], all[3], all[4]]
}

test "with no margin, the cheapest of the lightest is kept, and then the earliest" {
  tied = [outcome(3, 1, 1), outcome(2, 1, 2, :use(1)), outcome(2, 1, 2, :use(2))]
  expect focused(tied, 0) == [tied[1]]
}
