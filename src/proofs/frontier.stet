part of frontier

pub proof fn weight_rises(rate: Rate, cost: Int, chars: Int, more_cost: Int, more_chars: Int) {
  claim if cost <= more_cost and chars <= more_chars {
    weight_of(rate, cost, chars) <= weight_of(rate, more_cost, more_chars)
  }
}

// Whatever some outcomes made needless is still needless once they've been pruned.
proof fn answers_pass_on<How: Owned>(given: [Outcome<How>], kept: [Outcome<How>], focus: Focus?) {
  require every it in given { is_answered(kept, it.price.cost, it.extent, focus) }
  claim every wanted: Wanted {
    if is_answered(given, wanted.cost, wanted.extent, focus) {
      is_answered(kept, wanted.cost, wanted.extent, focus)
    }
  }
}

spec data Wanted { cost: Int, extent: Extent }

spec fn are_pairs(
  pairs: [Outcome<(Size, Size)>],
  earlier: [Outcome<Plan>],
  later: [Outcome<Plan>],
  bounds: Bounds,
) -> Bool {
  every pair in pairs {
    pair.how.0 < earlier.size
      and pair.how.1 < later.size
      and is_sum(pair, earlier[pair.how.0], later[pair.how.1], bounds)
  }
}
