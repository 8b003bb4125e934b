part of frontier

pub proof fn weight_rises(rate: Rate, cost: Int, chars: Int, more_cost: Int, more_chars: Int) {
  claim if cost <= more_cost and chars <= more_chars {
    weight_of(rate, cost, chars) <= weight_of(rate, more_cost, more_chars)
  }
}

proof fn answer_passes_on<How: Owned>(
  a: Outcome<How>,
  b: Outcome<How>,
  cost: Int,
  extent: Extent,
  focus: Focus?,
) {
  claim if answers(a, b.price.cost, b.extent, focus) and answers(b, cost, extent, focus) {
    answers(a, cost, extent, focus)
  }

  if focus is some(narrowing) {
    weight_rises(narrowing.rate, a.price.cost, a.extent.chars, b.price.cost, b.extent.chars)
    weight_rises(narrowing.rate, b.price.cost, b.extent.chars, cost, extent.chars)
  }
}

// Whatever some outcomes made needless is still needless once they've been pruned.
proof fn answers_pass_on<How: Owned>(given: [Outcome<How>], kept: [Outcome<How>], focus: Focus?) {
  require every it in given { is_answered(kept, it.price.cost, it.extent, focus) }
  claim every wanted: Wanted {
    if is_answered(given, wanted.cost, wanted.extent, focus) {
      is_answered(kept, wanted.cost, wanted.extent, focus)
    }
  } by {
    if given.first_where(it => answers(it, wanted.cost, wanted.extent, focus)) is some(b)
        and kept.first_where(it => answers(it, b.price.cost, b.extent, focus)) is some(a) {
      answer_passes_on(a, b, wanted.cost, wanted.extent, focus)
    }
  }
}

spec data Wanted { cost: Int, extent: Extent }

spec fn are_pairs(
  pairs: [Outcome<(Size, Size)>],
  earlier: [Outcome<Plan>],
  later: [Outcome<Plan>],
  bounds: Bounds,
) -> Bool {
  every pair in pairs {
    pair.how.0 < earlier.size
      and pair.how.1 < later.size
      and is_sum(pair, earlier[pair.how.0], later[pair.how.1], bounds)
  }
}
