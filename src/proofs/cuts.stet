// `cuts_in` lists every cut that's allowed, and no other, in reading order.

part of cuts

// An address of any length, for `every` to range over.
spec data Place { address: List<Int> }

spec fn has_cut_at(cuts: [Cut], address: [Int]) -> Bool {
  any cut in cuts { address_of(cut) == address }
}

pub spec fn are_all_cuts(part: Part, costs: CutCosts, cuts: [Cut]) -> Bool {
  are_allowed_in_order(part, costs, cuts) and every place: Place {
    if crossing_at(part, costs, place.address) is not none { has_cut_at(cuts, place.address) }
  }
}

// The same, for the cuts among and inside just the first `count` of its children.
spec fn are_cuts_before(part: Part, costs: CutCosts, cuts: [Cut], count: Int) -> Bool {
  are_allowed_in_order(part, costs, cuts)
    and (every cut in cuts { address_of(cut)[0] < count })
    and every place: Place {
      if crossing_at(part, costs, place.address) is not none and place.address[0] < count {
        has_cut_at(cuts, place.address)
      }
    }
}

proof fn child_adds_cuts(
  part: Part,
  costs: CutCosts,
  position: Int,
  earlier: [Cut],
  own: [Cut],
  inner: [Cut],
  outer: [Cut],
) {
  spec cost = costs.get(part.kind) else 0

  require 0 <= position < part.children.size, costs.has(part.kind)
  require are_cuts_before(part, costs, earlier, position),
    are_all_cuts(part.children[position], costs, inner)
  require own.size == min(position, 1),
    every cut in own {
      address_of(cut) == [position] and is_allowed(part, costs, cut)
    }

  require outer.size == inner.size,
    every at, cut in outer {
      address_of(cut) == [position] + address_of(inner[at])
        and cut.kind == inner[at].kind
        and cut.unit == inner[at].unit
        and cut.cost == cost + inner[at].cost
    }

  claim are_cuts_before(part, costs, earlier + own + outer, position + 1)

  all = earlier + own + outer
  prove are_allowed_in_order(part, costs, all)
}

spec fn are_breaks_before(text: [Int], breaks: [Int], end: Int) -> Bool {
  (every j, at in breaks {
    at < end and is_between_words(text, at) and every i in 0..j { breaks[i] < at }
  })
    and every at in 0..end {
      if is_between_words(text, at) { breaks.has(at) }
    }
}
