// Meets a limit on the total length of text, without following every way to trade cost for length.
// Beside a limit on children, those trades can number in the billions.
//
// This is Lagrangian relaxation. At any rate of exchange between cost and text, the lightest record
// is quick to find if the limit is ignored. A record that weighs less than some margin more than
// that can't contain a piece that's a whole margin too heavy, or swapping the piece would beat the
// lightest. So a search that leaves such pieces out is still exact, once its margin covers every
// record that's within the limit and as cheap as its answer. The rate only affects the speed.

import ./frontier { Amount, Bound, Focus, Outcome, Rate }
import ./plan { Plan }

// Returns the cheapest outcome whose text is within the limit. `run` searches once, with this bound
// on the text and this focus.
pub fn cheapest_within(limit: Amount, run: fn(Bound, Focus) -> Outcome<Plan>?) -> Outcome<Plan>? {
  var over = try lightest(Rate { per_cost: 1, per_char: 0 }, run)
  if over.extent.chars <= limit { return over }

  var under = try lightest(Rate { per_cost: 0, per_char: 1 }, run)
  if under.extent.chars > limit { return none }

  // The best rate is the one at which the lightest records lie on both sides of the limit.
  loop {
    // The two close in on the limit from either side.
    invariant under.extent.chars <= limit < over.extent.chars
    decreases over.extent.chars - under.extent.chars

    per_cost = over.extent.chars - under.extent.chars
    rate = Rate { per_cost, per_char: under.price.cost - over.price.cost }
    found = lightest(rate, run) else panic("a rate doesn't change what's possible")
    if not under.extent.chars < found.extent.chars < over.extent.chars {
      return widen(rate, found.weight(rate), under.price.cost, limit, run)
    }

    if found.extent.chars <= limit { under = found } else { over = found }
  }
}

// Returns the lightest outcome at this rate, however long its text is.
fn lightest(rate: Rate, run: fn(Bound, Focus) -> Outcome<Plan>?) -> Outcome<Plan>? {
  run(:alike_from(Int.max_value()), Focus { rate, margin: 0 })
}

// Searches with wider and wider margins until the answer is certain. No record weighs less than
// `floor`, and one that's within the limit is known to cost `known_cost`.
fn widen(
  rate: Rate,
  floor: i128,
  known_cost: Int,
  limit: Amount,
  run: fn(Bound, Focus) -> Outcome<Plan>?,
) -> Outcome<Plan>? {
  var enough = rate.weigh(known_cost, limit) - floor + 1
  var margin = rate.weigh(1, 0) + 1
  loop {
    decreases max(enough - margin, 0)

    found = run(:at_most(limit), Focus { rate, margin })
    if found is some(best) {
      enough = min(enough, rate.weigh(best.price.cost, limit) - floor + 1)
    }

    if margin >= enough { return found }
    margin = min(2 * margin, enough)
  }
}
