// Compares the package with the model on small random records, receivers and substitutes. There are
// only three kinds, so chains and circles are common.

import fallbacks { Adapted, Part, Receiver, Substitute, Support, adapt }
import random { Rng }
import ./model

const kinds: List<Text> = ["a", "b", "c"]

fn any_kind(edit rng: Rng) -> Text { kinds[rng.below(kinds.size)] }

fn some_kinds(edit rng: Rng) -> List<Text> { kinds.filter(_ => rng.chance(0.7)) }

fn any_text(edit rng: Rng, longest: Int) -> Text { "xéyzw".first_chars(rng.below(longest + 1)) }

fn any_limit(edit rng: Rng, largest: Int) -> Size? {
  if rng.chance(0.35) { Size(rng.below(largest + 1)) } else { none }
}

// Returns a tree that has exactly this many parts.
fn any_part(edit rng: Rng, size: Int) -> Part {
  var children = List<Part>(), left = size - 1
  while left > 0 {
    share = 1 + rng.below(left)
    children.push(any_part(edit rng, share))
    left -= share
  }

  text = if size > 1 and rng.chance(0.7) { "" } else { any_text(edit rng, 5) }
  Part { kind: any_kind(edit rng), text, children, is_essential: rng.chance(0.15) }
}

fn any_receiver(edit rng: Rng) -> Receiver {
  supported = some_kinds(edit rng).map(kind => {
    support = Support {
      holds: some_kinds(edit rng),
      max_children: any_limit(edit rng, 2),
      needs_children: rng.chance(0.15),
      max_chars: any_limit(edit rng, 8),
    }

    (kind, support)
  })

  Receiver {
    kinds: Map.of_pairs(supported),
    roots: some_kinds(edit rng),
    max_depth: any_limit(edit rng, 4),
    max_total_chars: any_limit(edit rng, 12),
  }
}

fn any_substitute(edit rng: Rng) -> Substitute {
  from = any_kind(edit rng)
  to = any_kind(edit rng)
  cost = u32(rng.below(5))
  match rng.below(7) {
    0 | 1 => Substitute.rename(from, to, cost)
    2 | 3 => {
      (before, between) = (any_text(edit rng, 1), any_text(edit rng, 2))
      Substitute.flatten(from, to, cost, before, between, any_text(edit rng, 1), any_kind(edit rng))
    }
    4 => Substitute.unwrap(from, cost)
    5 => Substitute.shorten(from, u32(rng.below(4)), cost, any_text(edit rng, 1))
    else => Substitute.drop(from, cost)
  }
}

// Checks one world, and returns how many losses it took, or none if nothing fit.
fn check_world(seed: Int) -> Int? {
  var rng = random.new(seed)
  record = any_part(edit rng, 1 + rng.below(5))
  receiver = any_receiver(edit rng)
  substitutes = List.filled_by(2 + rng.below(7), _ => any_substitute(edit rng))
  expect receiver.supports(record) == model.fits(record, receiver)

  fitting = model.fitting(record, receiver, substitutes)
  adapted = adapt(record, receiver, substitutes) catch _ {
    expect fitting.is_empty()
    return none
  }

  price = (adapted.cost(), Int(adapted.losses.size))
  expect model.fits(adapted.record, receiver)
  expect fitting.all((_, other) => price <= other)
  if is_within_model(adapted) { expect fitting.get(adapted.record) == price }
  adapted.losses.size
}

fn is_within_model(adapted: Adapted) -> Bool {
  adapted.losses.group_by(loss => loss.path).all((_, chain) => chain.size <= model.longest_chain)
}

test "no rewriting that fits is cheaper, and none is missed" (seed: Int) { _ = check_world(seed) }

test "the same holds in thousands of fixed worlds, which have all kinds of ending" {
  set_time_limit(120s)
  endings = List.filled_by(4000, seed => check_world(seed))
  expect endings.count(losses => losses is none) > 400
  expect endings.count(losses => losses == 0) > 100
  expect endings.count(losses => losses is some(count) and count >= 3) > 200
}
