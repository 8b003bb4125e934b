part of frontier

pub proof fn weight_rises(rate: Rate, cost: Int, chars: Int, more_cost: Int, more_chars: Int) {
  claim if cost <= more_cost and chars <= more_chars {
    weight_of(rate, cost, chars) <= weight_of(rate, more_cost, more_chars)
  }
}

// Whatever some outcomes made needless is still needless once they've been pruned.
proof fn answers_pass_on<How: Owned>(given: [Outcome<How>], kept: [Outcome<How>], focus: Focus?) {
  require every it in given { is_answered(kept, it.price.cost, it.extent, focus) }
  claim every wanted: Wanted {
    if is_answered(given, wanted.cost, wanted.extent, focus) {
      is_answered(kept, wanted.cost, wanted.extent, focus)
    }
  }
}

spec data Wanted { cost: Int, extent: Extent }

spec fn are_pairs(
  pairs: [Outcome<(Size, Size)>],
  earlier: [Outcome<Plan>],
  later: [Outcome<Plan>],
  bounds: Bounds,
) -> Bool {
  every pair in pairs {
    pair.how.0 < earlier.size
      and pair.how.1 < later.size
      and is_sum(pair, earlier[pair.how.0], later[pair.how.1], bounds)
  }
}

// Each entry is the rank of an outcome that could stand in there, and that's the lightest for its
// own count of parts too. Only those before `shared` have fewer parts than their entry is for. None
// of the first `count` outcomes is lighter than its entry.
spec fn are_lightest<How: Owned>(
  lightest: [Rank?],
  outcomes: [Outcome<How>],
  count: Int,
  fewest: Int,
  rate: Rate,
  shared: Int,
) -> Bool {
  (every extra, entry in lightest {
    if entry is some((weight, _, position)) {
      outcomes.get(position) is some(it)
        and weight == weight_of(rate, it.price.cost, it.extent.chars)
        and has_parts_for(it.extent.parts, fewest + extra)
        and fewest <= it.extent.parts
        and (extra < shared or it.extent.parts == fewest + extra)
        and lightest[it.extent.parts - fewest] == entry
    }
  })
    and every at in 0..min(count, outcomes.size) {
      it = outcomes[at]
      0 <= it.extent.parts - fewest < lightest.size
        and lightest[it.extent.parts - fewest] is some((weight, _, _))
        and weight <= weight_of(rate, it.price.cost, it.extent.chars)
    }
}

spec fn is_in_focus<How: Owned>(
  focus: Focus,
  outcomes: [Outcome<How>],
  lightest: [Rank?],
  fewest: Int,
  at: Int,
) -> Bool {
  outcomes.get(at) is some(it)
    and lightest.get(it.extent.parts - fewest) is some(some((least, _, position)))
    and (position == at
      or weight_of(focus.rate, it.price.cost, it.extent.chars) - least < focus.margin)
}
