// Adapts and times a large record of each shape, for which the lowest cost or the fault is known.

import fallbacks { Part, Receiver, Substitute, adapt }
import ../tests/knapsack { Knapsack }
import ../tests/samples { mail }

type Shape = unlimited | roomy | tight | flattened | deep | wordless

const line = "ten chars."

fn substitutes() -> List<Substitute> {
  [
    Substitute.rename("bold", to: "text", cost: 1),
    Substitute.rename("text", to: "bold", cost: 0),
    Substitute.drop("bold", cost: 3),
    Substitute.unwrap("section", cost: 1),
    Substitute.flatten("page", to: "text", cost: 1),
    Substitute.rename("image", to: "text", cost: 1),
    Substitute.flatten("image", to: "text", cost: 4, before: "[image]"),
  ]
}

// A record, a limit on its text, and the lowest cost of making it fit.
data Job { record: Part, limit: Size? = none, cost: Int }

fn Job.receiver(self) -> Receiver { Receiver { ..mail(), max_total_chars: @limit } }

// There are `size` lines, in sections of a hundred. The first is essential, or the cheapest way to
// fit would be to drop a whole flattened page.
fn job(shape: Shape, size: Size) -> Job {
  lines = List.filled_by(size, at => Part { kind: "bold", text: line, is_essential: at == 0 })
  sections = lines.chunks(100).map(chunk => Part.of("section", chunk))
  record = Part.of("message", sections)
  all_kept = size + sections.size
  some_dropped = all_kept + 2 * max(size - 400, 0)
  match shape {
    :unlimited => Job { record, cost: all_kept }
    :roomy => Job { record, limit: size * line.size, cost: all_kept }
    :tight => Job { record, limit: 4000, cost: some_dropped }
    :flattened => {
      page = Part.of("message", [Part.of("page", sections)])
      Job { record: page, limit: 4000, cost: some_dropped + 1 }
    }
    :deep => {
      var nested = Part.leaf("text", line)
      for _ in 0..size { nested = Part.of("section", [nested]) }
      Job { record: Part.of("message", [nested]), cost: size }
    }
    :wordless => {
      page = Part.of("page", List.filled(size, Part.leaf("image", "").essential()))
      Job { record: Part.of("message", [page]), cost: 4 * size + 1 }
    }
  }
}

fn is_cheapest(shape: Shape, size: Size) -> Bool {
  work = job(shape, size)
  start = Clock.monotonic()
  cost = adapt(work.record, work.receiver(), substitutes()).cost()
  elapsed = Clock.monotonic() - start
  Console.print("{shape.name} {size}: cost {cost}, expected {work.cost}, in {elapsed}")
  cost == work.cost
}

// Lines of many lengths and costs have to meet two limits at once, which is the hardest case.
fn is_cheapest_when_crowded(size: Size) -> Bool {
  crowd = Knapsack(1, size, 100, 1200)
  start = Clock.monotonic()
  cost = adapt(crowd.record(), crowd.receiver(), crowd.substitutes()).cost()
  Console.print("crowded {size}: cost {cost}, in {Clock.monotonic() - start}")
  cost == crowd.lowest_cost()
}

// A video at the very end has no place, and finding that out has to be as quick as finding a fit.
fn blames_last_part(shape: Shape, size: Size) -> Bool {
  work = job(shape, size)
  (record, path) = with_video_last(work.record)
  start = Clock.monotonic()
  _ = adapt(record, work.receiver(), substitutes()) catch e {
    Console.print("{shape.name} {size}: no fit, in {Clock.monotonic() - start}")
    return e.path == path
  }

  false
}

// Puts an essential video in place of the last line, and returns its path too.
fn with_video_last(take part: Part) -> (Part, List<Size>) {
  last = part.children.pop() else return (Part.leaf("video", "").essential(), [])
  (child, path) = with_video_last(last)
  position = part.children.size
  part.children.push(child)
  (part, [position] + path)
}

fn main() -> u8 {
  passed = [
    is_cheapest(:unlimited, 100_000),
    is_cheapest(:roomy, 100_000),
    is_cheapest(:tight, 10_000),
    is_cheapest(:flattened, 10_000),
    is_cheapest(:deep, 2000),
    is_cheapest(:wordless, 100_000),
    is_cheapest_when_crowded(1000),
    blames_last_part(:roomy, 100_000),
    blames_last_part(:flattened, 10_000),
    blames_last_part(:deep, 2000),
    blames_last_part(:wordless, 100_000),
  ]

  if passed.has(false) { 1 } else { 0 }
}
