// A limit that a record never reaches shouldn't slow it down, even where another gets in the way.

import fallbacks { Part, Receiver, Substitute, Support, adapt }
import random
import tasks

// Each job takes less than a tenth of this.
const patience = 5s

// Only its heading is too long for the receiver.
fn report() -> Part {
  var rng = random.new(1)
  lines = List.filled_by(10_000, _ => Part.leaf("text", "x".repeat(1 + rng.below(80))))
  Part.of("message", [Part.leaf("heading", "x".repeat(200))] + lines)
}

fn main() -> u8 {
  receiver = Receiver {
    roots: ["message"],
    kinds: Map.of_pairs([
      ("message", Support { holds: ["heading", "text"], max_children: 1_000_000 }),
      ("heading", Support { max_chars: 150 }),
      ("text", Support {}),
    ]),
  }

  substitutes = [Substitute.shorten("heading", keep: 149, cost: 3), Substitute.drop("text", 20)]
  limits = tasks.Limits { cpu: :total(patience) }
  cost = tasks.isolated(limits, () => adapt(report(), receiver, substitutes).cost())
  if cost == 3 { 0 } else { 1 }
}
