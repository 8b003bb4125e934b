// A limit that a record never reaches shouldn't change its answer or slow it down, whatever else is
// in its way. This tries each sort of limit, and all together, beside each sort of obstacle.

import fallbacks { Part, Receiver, Substitute, Support, adapt }
import random
import ../tests/timing { answer_within, passes }

// Most jobs take half a second, and the slowest take less than 2 s.
const patience = 10s

const plenty = 100_000_000

type Limit = chars | children | depth | total_chars

// The record breaks a limit, or else it can't be made to fit.
type Obstacle = over(Limit) | unknown_kind | essential_too_long

fn report(obstacle: Obstacle) -> Part {
  var rng = random.new(1)
  var body = List.filled_by(20_000, _ => Part.leaf("text", "x".repeat(1 + rng.below(80))))
  if obstacle is :unknown_kind { body.push(Part.leaf("video", "")) }
  if obstacle is :essential_too_long {
    // Each of these can have fewer parts or less text, but not both.
    body = body.chunks(2).map(lines => Part.of("pair", lines).essential())
  }

  for _ in 0..2000 { body = [Part.of("quote", body)] }

  heading = Part { kind: "heading", text: "A long heading", is_essential: true }
  list = Part.of("list", List.filled(3, Part.leaf("text", "item").essential()))

  // These come last, so that a search can't give up before it has been through the body.
  Part.of("message", body + [list, heading])
}

fn substitutes(obstacle: Obstacle) -> List<Substitute> {
  var declared: List<Substitute> = [
    Substitute.flatten("message", to: "text", cost: 5, between: "\n"),
    Substitute.flatten("pair", to: "text", cost: 1, between: " "),
    Substitute.unwrap("pair", cost: 1),
    Substitute.unwrap("quote", cost: 1),
    Substitute.unwrap("list", cost: 2),
    Substitute.shorten("text", keep: 20, cost: 7),
    Substitute.drop("text", cost: 20),
  ]

  if obstacle is not :essential_too_long { declared.push(Substitute.rename("heading", "text", 3)) }
  declared
}

// A receiver whose only limit is the one that's in the way.
fn strict(obstacle: Obstacle) -> Receiver {
  kinds: List<Text> = ["message", "heading", "list", "quote", "text"]
  var receiver = Receiver {
    roots: ["message", "text"],
    kinds: Map.of(kinds, kind => (copy kind, Support { holds: kinds })),
  }

  match obstacle {
    :over(:chars) | :essential_too_long => receiver.kinds["heading"].max_chars = 10
    :over(:children) => receiver.kinds["list"].max_children = 2
    :over(:depth) => receiver.max_depth = 5
    :over(:total_chars) => receiver.max_total_chars = 30
    :unknown_kind => {}
  }

  receiver
}

fn with_plenty(take receiver: Receiver, limit: Limit) -> Receiver {
  match limit {
    :chars => for _, edit it in receiver.kinds { it.max_chars = it.max_chars else plenty }
    :children => for _, edit it in receiver.kinds { it.max_children = it.max_children else plenty }
    :depth => receiver.max_depth = receiver.max_depth else plenty
    :total_chars => receiver.max_total_chars = receiver.max_total_chars else plenty
  }

  receiver
}

fn answer(obstacle: Obstacle, receiver: Receiver) -> Text {
  adapted = adapt(report(obstacle), receiver, substitutes(obstacle)) catch e { return "{e}" }
  "cost {adapted.cost()}"
}

fn main() -> u8 {
  var obstacles: List<Obstacle> = [:unknown_kind, :essential_too_long], failures = 0
  var choices: List<List<Limit>> = [Limit.all]
  for limit in Limit.all {
    obstacles.push(:over(limit))
    choices.push([limit])
  }

  for obstacle in obstacles {
    expected = answer_within(patience, () => answer(obstacle, strict(obstacle)))
      else panic("{obstacle} is too slow by itself")
    for limits in choices {
      var receiver = strict(obstacle)
      for limit in limits { receiver = with_plenty(receiver, limit) }
      name = "{obstacle}, with plenty of {limits}"
      if not passes(name, patience, expected, () => answer(obstacle, receiver)) { failures += 1 }
    }
  }

  if failures == 0 { 0 } else { 1 }
}
