// Compares the package with the table model on records of 6 to 45 parts, under a limit on their
// total text. It's a script so that it's optimized, and can afford thousands of worlds.

import fallbacks { Adapted, Part, Receiver, adapt }
import ../tests/accounts { price_of }
import ../tests/table_model
import ../tests/worlds { World }

const world_count = 3000

fn adapted_in(world: World) -> Adapted? {
  adapt(world.record, world.receiver, world.substitutes) catch _ { none }
}

fn agrees_with_model(world: World, answer: Adapted?) -> Bool {
  lowest = table_model.lowest_price(world)
  adapted = answer else return lowest is none

  price = price_of(adapted, world.record)
  chains = adapted.losses.group_by(loss => loss.path)
  if chains.all((_, chain) => chain.size <= table_model.longest_chain) { return lowest == price }
  price <= (lowest else price)
}

// Names what made a difference to the cost, so that we can tell that these worlds try each.
fn what_mattered(world: World, adapted: Adapted) -> List<Text> {
  without_total = World { ..world, receiver: Receiver { ..world.receiver, max_total_chars: none } }
  if adapted_in(without_total)?.cost() == adapted.cost() { return [] }

  var unflattened = world, uncounted = world, unmeasured = world, unneeded = world, deep = world
  unflattened.substitutes.retain(substitute => substitute.change is not :flatten(_))
  for _, edit support in uncounted.receiver.kinds { support.max_children = none }
  for _, edit support in unmeasured.receiver.kinds { support.max_chars = none }
  for _, edit support in unneeded.receiver.kinds { support.needs_children = false }
  deep.receiver.max_depth = none

  variants: List<(Text, World)> = [
    ("flatten", unflattened),
    ("max_children", uncounted),
    ("max_chars", unmeasured),
    ("needs_children", unneeded),
    ("max_depth", deep),
  ]

  variants.filter_map(((name, variant)) => {
    if adapted_in(variant)?.cost() != adapted.cost() { name } else { none }
  })
}

fn main() -> u8 {
  var mattered = Map<Text, Int>()
  for seed in 0..world_count {
    world = World.crowded(seed, 6 + seed % 40)
    answer = adapted_in(world)
    if not agrees_with_model(world, answer) {
      Console.print("world {seed} disagrees with the table model: {answer?.cost() else -1}")
      return 1
    }

    if answer is some(adapted) {
      for name in what_mattered(world, adapted) { mattered.increment(name) }
    }
  }

  for seed in 0..world_count {
    world = World.crowded(seed, 3 + seed % 20).with_wordless(seed, 0.3)
    if not agrees_with_model(world, adapted_in(world)) {
      Console.print("world {seed} disagrees with the table model once it has wordless parts")
      return 1
    }
  }

  Console.print("worlds in which each of these mattered, as well as the total: {mattered}")
  if mattered.size == 5 and mattered.all((_, count) => count >= 100) { 0 } else { 1 }
}
