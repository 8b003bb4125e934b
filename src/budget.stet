// Meets a limit on the total length of text, without following every way to trade cost for length.
// Beside a limit on children, those trades can number in the billions.
//
// This is Lagrangian relaxation. At any rate of exchange between cost and text, the lightest record
// is quick to find if the limit is ignored. A record that weighs less than some margin more than
// that can't contain an outcome that's a whole margin too heavy, or swapping that would beat the
// lightest. So a search that leaves such outcomes out is still exact, once its margin covers every
// record that's within the limit and as cheap as its answer. The rate only affects the speed.

part of search

import ./frontier { Rate }

// Returns the cheapest outcome whose text is within the limit.
fn Search.cheapest_within(self, edit memo: Memo, root: Node, limit: Size) -> Outcome<Plan>? {
  proved require knows_forms(@rules(), memo, root) and @receiver.max_total_chars == limit
  claim knows_forms(@rules(), memo, root)
  claim if result is some(best) {
    is_answer(@rules(), root.tree, moves_of(best.how), best.price.cost)
  }

  claim is_cheapest(@rules(), root.tree, result)

  var over = try @lightest(edit memo, root, Rate { per_cost: 1, per_char: 0 })
  if over.extent.chars <= limit { return over }

  var under = try @lightest(edit memo, root, Rate { per_cost: 0, per_char: 1 })
  if under.extent.chars > limit { return none }

  // The best rate is the one at which the lightest records lie on both sides of the limit.
  loop {
    // The two close in on the limit from either side.
    invariant under.extent.chars <= limit < over.extent.chars
    decreases over.extent.chars - under.extent.chars

    per_cost = over.extent.chars - under.extent.chars
    rate = Rate { per_cost, per_char: under.price.cost - over.price.cost }
    found = @lightest(edit memo, root, rate) else rate_lost_every_way()
    if not under.extent.chars < found.extent.chars < over.extent.chars {
      return @widen(edit memo, root, rate, found.weight(rate), under, limit)
    }

    if found.extent.chars <= limit { under = found } else { over = found }
  }
}

// Each call has to be proved unreachable.
fn rate_lost_every_way() -> never {
  proved require false

  panic("a rate doesn't change what's possible")
}

// The same search, but with this bound on the text and this focus.
fn Search.focused(self, total: Bound, focus: Focus) -> Search {
  proved require @receiver.max_total_chars is not none

  Search { ..self, total, focus }
}

// Returns the lightest outcome at this rate, however long its text is.
fn Search.lightest(self, edit memo: Memo, root: Node, rate: Rate) -> Outcome<Plan>? {
  proved require knows_forms(@rules(), memo, root) and @receiver.max_total_chars is not none
  claim knows_forms(@rules(), memo, root)
  claim if result is some(best) and is_under(best.extent.chars, @receiver.max_total_chars) {
    is_answer(@rules(), root.tree, moves_of(best.how), best.price.cost)
  }

  claim if result is some(best) {
    bounds_weight(@rules(), root.tree, rate, weight_of(rate, best.price.cost, best.extent.chars))
  } else {
    is_hopeless(@rules(), root.tree)
  }

  @focused(:alike_from(Int.max_value()), Focus { rate, margin: 0 }).run(edit memo, root)
}

// Searches with wider and wider margins until the answer is certain. No record weighs less than
// `least_weight`, and `known` is within the limit.
fn Search.widen(
  self,
  edit memo: Memo,
  root: Node,
  rate: Rate,
  least_weight: i128,
  known: Outcome<Plan>,
  limit: Size,
) -> Outcome<Plan>? {
  proved require bounds_weight(@rules(), root.tree, rate, least_weight)
  proved require is_answer(@rules(), root.tree, moves_of(known.how), known.price.cost)
  proved require knows_forms(@rules(), memo, root) and @receiver.max_total_chars == limit
  claim knows_forms(@rules(), memo, root)
  claim if result is some(best) {
    is_answer(@rules(), root.tree, moves_of(best.how), best.price.cost)
  }

  claim is_cheapest(@rules(), root.tree, result)

  spec var cheapest = known
  var enough = rate.weigh(known.price.cost, limit) - least_weight + 1
  var margin = rate.weigh(1, 0) + 1
  loop {
    // The margin is enough once it covers the cheapest record that's known to fit.
    invariant is_answer(@rules(), root.tree, moves_of(cheapest.how), cheapest.price.cost)
    invariant enough == weight_of(rate, cheapest.price.cost, limit) - least_weight + 1
    decreases max(enough - margin, 0)

    found = @focused(:at_most(limit), Focus { rate, margin }).run(edit memo, root)
    if found is some(best) {
      spec cheapest = if weight_of(rate, best.price.cost, limit) - least_weight + 1 < enough {
        best
      } else {
        cheapest
      }

      enough = min(enough, rate.weigh(best.price.cost, limit) - least_weight + 1)
    }

    proof margin_is_enough(
      self,
      root.tree,
      limit,
      Focus { rate, margin },
      least_weight,
      cheapest,
      found,
    )
    if margin >= enough { return found }
    margin = min(2 * margin, enough)
  }
}
