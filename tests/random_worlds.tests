// Compares the package with the brute-force model on small random worlds.

import fallbacks { Adapted, adapt }
import ./accounts { price_of }
import ./model
import ./table_model
import ./worlds { World }

// Checks one world, and returns how many losses it took, or none if nothing fit.
fn check_world(world: World) -> Int? {
  World { record, receiver, substitutes } = world
  expect receiver.supports(record) == model.fits(record, receiver)

  fitting = model.fitting(record, receiver, substitutes)
  adapted = adapt(record, receiver, substitutes) catch _ {
    expect fitting.is_empty()
    return none
  }

  price = price_of(adapted, record)
  expect model.fits(adapted.record, receiver)
  expect fitting.all((_, other) => price <= other)
  if is_within_model(adapted) { expect fitting.get(adapted.record) == price }
  adapted.losses.size
}

fn is_within_model(adapted: Adapted) -> Bool {
  adapted.losses.group_by(loss => loss.path).all((_, chain) => chain.size <= model.longest_chain)
}

test "no rewriting that fits is cheaper, and none is missed" (seed: Int) {
  _ = check_world(World.small(seed))
  _ = check_world(World.small(seed).with_wordless(seed, 0.5))
}

test "the same holds in thousands of fixed worlds, which have all kinds of ending" {
  set_time_limit(120s)
  endings = List.filled_by(4000, seed => check_world(World.small(seed)))
  expect endings.count(losses => losses is none) > 400
  expect endings.count(losses => losses == 0) > 100
  expect endings.count(losses => losses is some(count) and count >= 3) > 200
}

test "it holds where half the innermost parts are wordless" {
  set_time_limit(120s)
  endings = List.filled_by(4000, seed => check_world(World.small(seed).with_wordless(seed, 0.5)))
  expect endings.count(losses => losses is none) > 400
  expect endings.count(losses => losses is some(count) and count >= 2) > 200
}

test "the table model, which judges larger worlds, agrees with the brute-force one" {
  set_time_limit(120s)
  wordless_share = each(0.0, 0.5)
  for seed in 0..1000 {
    world = World.small(seed).with_wordless(seed, wordless_share)
    prices = model.fitting(world.record, world.receiver, world.substitutes).values()
    expect table_model.lowest_price(world) == prices.min()
  }
}
