// The proofs show that floors are right about cost. This checks the rest of each price too, since
// that settles ties.

import ./receiver { Support }
import ../tests/worlds { World, any_cut_costs }

// Returns how many times a floor held for a longer stretch that could be sent.
fn check_floors(world: World, costs: CutCosts) -> Int {
  World { record, receiver, substitutes } = world
  (cuts, erasing_costs) = (cuts_in(record, costs), search.erasing_costs(substitutes))
  job = Job { record, receiver, substitutes, cuts, erasing_costs }
  var floors = List<Floor>(), longer = 0
  for from in 0..job.end() {
    for to in from + 1..=job.end() {
      // Every search fails if it has to beat its own answer.
      (goal, minimum) = match job.try_message(1, from, to, :any_price) {
        :sent(it) => (Goal.below(it.price), Minimum.at_least(it.price))
        :refused(_) => (Goal.any_price, Minimum.nothing_fits)
      }

      :refused(floor) = job.try_message(1, from, to, goal) else panic("a search beat itself")
      expect floor.minimum == minimum
      floors.push(floor)
    }
  }

  for floor in floors {
    for other in floors {
      if floor == other or not floor.holds_for(other.from, other.to) { continue }
      expect other.minimum.is_as_high_as(floor.minimum)
      if other.minimum is :at_least(_) { longer += 1 }
    }
  }

  longer
}

test "no stretch has a lower price than a floor that holds for it" {
  set_time_limit(120s)
  counts = List.filled_by(2000, seed => check_floors(World.wordy(seed), any_cut_costs(seed)))
  expect counts.sum() > 5000
}

test "that holds where a piece is emptied, and unwrapping it is a removal that the whole avoids" {
  inner = [Part.leaf("c", "x"), Part.leaf("b", "y"), Part.leaf("b", "z")]
  kinds = Map<Text, Support>.of_pairs([("b", Support { holds: ["b"] })])
  world = World {
    record: Part.of("b", [Part.of("a", inner)]),
    receiver: Receiver { roots: ["b"], kinds },
    substitutes: [Substitute.unwrap("a", cost: 0), Substitute.drop("c", cost: 1)],
  }

  _ = check_floors(world, Map.of_pairs([("a", 1), ("b", 1)]))
}
