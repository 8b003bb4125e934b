// Adapts and times a large record of each shape, for which the lowest cost is known.

import fallbacks { Part, Receiver, Substitute, Support, adapt }
import ../tests/knapsack { Knapsack }

type Shape = unlimited | roomy | tight | flattened | deep

const line = "ten chars."

fn substitutes() -> List<Substitute> {
  [
    Substitute.rename("bold", to: "text", cost: 1),
    Substitute.rename("text", to: "bold", cost: 0),
    Substitute.drop("bold", cost: 3),
    Substitute.unwrap("section", cost: 1),
    Substitute.flatten("page", to: "text", cost: 1),
  ]
}

fn receiver(max_total_chars: Size?) -> Receiver {
  Receiver {
    roots: ["message"],
    kinds: Map.of_pairs([("message", Support { holds: ["text"] }), ("text", Support {})]),
    max_total_chars,
  }
}

// A record, a limit on its text, and the lowest cost of making it fit.
data Job { record: Part, limit: Size? = none, cost: Int }

// There are `size` lines, in sections of a hundred. The first is essential, or the cheapest way to
// fit would be to drop a whole flattened page.
fn job(shape: Shape, size: Size) -> Job {
  lines = List.filled_by(size, at => Part { kind: "bold", text: line, is_essential: at == 0 })
  sections = lines.chunks(100).map(chunk => Part.of("section", chunk))
  record = Part.of("message", sections)
  all_kept = size + sections.size
  some_dropped = all_kept + 2 * max(size - 400, 0)
  match shape {
    :unlimited => Job { record, cost: all_kept }
    :roomy => Job { record, limit: size * line.size, cost: all_kept }
    :tight => Job { record, limit: 4000, cost: some_dropped }
    :flattened => {
      page = Part.of("message", [Part.of("page", sections)])
      Job { record: page, limit: 4000, cost: some_dropped + 1 }
    }
    :deep => {
      var nested = Part.leaf("text", line)
      for _ in 0..size { nested = Part.of("section", [nested]) }
      Job { record: Part.of("message", [nested]), cost: size }
    }
  }
}

fn is_cheapest(shape: Shape, size: Size) -> Bool {
  work = job(shape, size)
  start = Clock.monotonic()
  cost = adapt(work.record, receiver(work.limit), substitutes()).cost()
  elapsed = Clock.monotonic() - start
  Console.print("{shape.name} {size}: cost {cost}, expected {work.cost}, in {elapsed}")
  cost == work.cost
}

// Lines of many lengths and costs have to meet two limits at once, which is the hardest case.
fn is_cheapest_when_crowded(size: Size) -> Bool {
  crowd = Knapsack(1, size, 100, 1200)
  start = Clock.monotonic()
  cost = adapt(crowd.record(), crowd.receiver(), crowd.substitutes()).cost()
  Console.print("crowded {size}: cost {cost}, in {Clock.monotonic() - start}")
  cost == crowd.lowest_cost()
}

fn main() -> u8 {
  passed = [
    is_cheapest(:unlimited, 100_000),
    is_cheapest(:roomy, 100_000),
    is_cheapest(:tight, 10_000),
    is_cheapest(:flattened, 10_000),
    is_cheapest(:deep, 2000),
    is_cheapest_when_crowded(1000),
  ]

  if passed.has(false) { 1 } else { 0 }
}
