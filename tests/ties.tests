// Among parts that are alike, the earlier ones are kept.

import fallbacks { Part, Receiver, Substitute, Support, adapt }
import random
import ./accounts { is_gone }
import ./worlds { World }

fn letter(at: Int) -> Text { "abcdefghijklmnopqrstuvwxyz"[at..=at] }

fn lines_in(part: Part) -> List<Text> {
  if part.kind == "line" { [part.text] } else { part.children.flat_map(child => lines_in(child)) }
}

// Whether some section would be empty without this one of the lines that were kept.
fn is_last_in_section(line: Str, part: Part, kept: [Text]) -> Bool {
  left = kept.filter(it => lines_in(part).any(whole => whole.starts_with(it)))
  (part.kind == "section" and left is [only] and only == line)
    or part.children.any(child => is_last_in_section(line, child, kept))
}

// The lines are equally long, and are spread over sections of random sizes and depths.
fn lines_in_sections(edit rng: random.Rng, count: Int) -> Part {
  var parts = List.filled_by(count, at => Part.leaf("line", letter(at).repeat(6)))
  for _ in 0..rng.below(6) {
    from = rng.below(parts.size)
    to = from + 1 + rng.below(parts.size - from)
    parts = parts[..from] + [Part.of("section", parts[from..to])] + parts[to..]
  }

  Part.of("message", parts)
}

test "under a limit on total text, whole lines come first, then short ones, and the rest are gone" {
  for seed in 0..600 {
    var rng = random.new(seed)
    count = 2 + rng.below(14)
    record = lines_in_sections(edit rng, count)
    container = Support { holds: ["section", "line"] }
    var receiver = Receiver {
      roots: ["message"],
      kinds: Map.of_pairs([("message", container), ("line", Support {})]),
      max_total_chars: rng.below(6 * count),
    }

    if rng.chance(0.5) { receiver.kinds["section"] = container }
    substitutes = [
      Substitute.unwrap("section", cost: u32(rng.below(2))),
      Substitute.shorten("line", keep: u32(1 + rng.below(4)), cost: u32(rng.below(4)), ending: ""),
      Substitute.drop("line", cost: u32(rng.below(6))),
    ]

    kept = lines_in(adapt(record, receiver, substitutes).record)
    for at, line in kept {
      // To empty a section that's unwrapped would be one more removal.
      saves_removal = not receiver.kinds.has("section") and is_last_in_section(line, record, kept)
      expect line.starts_with(letter(at)) or saves_removal
      expect at == 0 or line.size <= kept[at - 1].size
    }
  }
}

test "the first part is the one that's kept, even where keeping it costs more than dropping it" {
  receiver = Receiver {
    roots: ["list"],
    kinds: Map.of_pairs([
      ("list", Support { holds: ["item"], needs_children: true, max_children: 1 }),
      ("item", Support {}),
    ]),
    max_total_chars: each(none, some(3)),
  }

  substitutes = [
    Substitute.rename("image", to: "item", cost: each(1, 5)),
    Substitute.drop("image", cost: 1),
  ]

  record = Part.of("list", [Part.leaf("image", "cat"), Part.leaf("image", "dog")])
  expect adapt(record, receiver, substitutes).record == Part.of("list", [Part.leaf("item", "cat")])
}

test "in any world, a part isn't left out while a later copy of it is kept" {
  set_time_limit(120s)
  var choices = 0
  for seed in 0..1500 {
    var world = World.crowded(seed, 2 + seed % 7)
    twin = copy world.record.children[0]
    world.record.children = [twin, twin] + world.record.children[1..] + [twin]
    world.receiver.max_total_chars = world.record.char_count() * (seed % 10) / 10
    if seed % 10 == 0 { world.receiver.max_total_chars = none }

    losses = (adapt(world.record, world.receiver, world.substitutes) catch _ { continue }).losses
    gone = [0, 1, world.record.children.size - 1].map(at => is_gone(twin, [at], losses))
    expect gone.is_sorted()
    if gone[0] != gone[2] { choices += 1 }
  }

  expect choices > 100
}
