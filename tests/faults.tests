// Checks which part NoFit names: exactly, against the table model, and then against what a user
// would make of it, by asking the models what fits once some parts are taken out.

import fallbacks { NoFit, Part, adapt }
import ./model { part_at }
import ./table_model { as_blamed, has_price }
import ./worlds { World }

fn failure(world: World) -> NoFit? {
  _ = adapt(world.record, world.receiver, world.substitutes) catch e { return e }
  none
}

// A world that has few ways to drop a part, so that it often fails somewhere deep.
fn unforgiving(seed: Int) -> World {
  var world = World.crowded(seed, 3 + seed % 8)
  world.substitutes.retain(substitute => substitute.change is not :drop or substitute.cost < 3)
  if seed % 2 == 0 { world.receiver.max_total_chars = none }
  world
}

// A small world that often fails for lack of room, since no part can be left out.
fn cramped(seed: Int) -> World {
  var world = World.crowded(seed, 3 + seed % 3)
  world.record = with_essential_leaves(world.record)
  world.substitutes.retain(substitute => substitute.change is not :drop)
  if seed % 5 == 0 { world.receiver.kinds[world.record.kind].max_children = 0 }
  if seed % 2 == 0 { world.receiver.max_total_chars = none }
  world
}

fn with_essential_leaves(part: Part) -> Part {
  if part.children.is_empty() { return part.essential() }
  Part { ..part, children: part.children.map(child => with_essential_leaves(child)) }
}

test "NoFit names the part that the model does" {
  set_time_limit(120s)
  var depths = List<Int>()
  for seed in 0..4000 {
    world = match seed {
      0..2000 => World.small(seed)
      2000..3000 => unforgiving(seed)
      else => cramped(seed)
    }

    named = failure(world) else continue
    expect named.path == table_model.fault(world)
    expect named.kind == part_at(world.record, named.path).kind
    depths.push(named.path.size)
  }

  expect depths.count(depth => depth == 1) > 100 and depths.count(depth => depth >= 2) > 50
}

test "it names the same part as the model where many are wordless" {
  set_time_limit(120s)
  var wordless_named = 0
  for seed in 0..1000 {
    world = unforgiving(seed).with_wordless(seed, 0.5)
    path = (failure(world) else continue).path
    expect path == table_model.fault(world)
    named = part_at(world.record, path)
    if named == Part.leaf(named.kind, "").essential() { wordless_named += 1 }
  }

  expect wordless_named > 50
}

fn has_fit(world: World) -> Bool {
  not model.fitting(world.record, world.receiver, world.substitutes).is_empty()
}

// Keeps only the parts that lead to this path, and what's essential. The part there is replaced.
fn stripped(part: Part, path: [Size], stand_in: [Part]) -> List<Part> {
  if path.is_empty() { return stand_in }

  var children = List<Part>()
  for position, child in part.children {
    if position == path[0] {
      children.append(stripped(child, path[1..], stand_in))
    } else if child.has_essential() {
      children.push(child)
    }
  }

  [Part { ..part, children }]
}

test "taking out other parts doesn't help while the named one stays" {
  set_time_limit(120s)
  for seed in 0..2000 {
    world = World.small(seed)
    path = (failure(world) else continue).path
    if path.is_empty() { continue }
    record = stripped(world.record, path, [part_at(world.record, path)])[0]
    expect not has_fit(World { ..world, record })
  }
}

// The parts around this path, with no others and no essential marks.
fn surroundings(part: Part, path: [Size]) -> List<Part> {
  if path.is_empty() { return [] }
  children = surroundings(part.children[path[0]], path[1..])
  [Part { kind: part.kind, text: part.text, children }]
}

// An emptied container may be refused, and an unwrapped root would leave nothing. Either could stop
// the surroundings from fitting, so these worlds don't have them.
test "the parts around the named one fit without it" {
  set_time_limit(120s)
  has_sizes = each(false, true)
  for seed in 0..2000 {
    var world = if has_sizes { cramped(seed) } else { World.small(seed).without_sizes() }
    for _, edit support in world.receiver.kinds { support.needs_children = false }
    world.substitutes.retain(substitute => substitute.change is not :unwrap)
    path = (failure(world) else continue).path
    if path.is_empty() { continue }
    around = World { ..as_blamed(world), record: surroundings(world.record, path)[0] }
    expect if has_sizes { has_price(around) } else { has_fit(around) }
  }
}

// Keeps only the part at this path, and those around it.
fn isolated(part: Part, path: [Size]) -> Part {
  if path.is_empty() { return part }
  Part { ..part, children: [isolated(part.children[path[0]], path[1..])] }
}

fn without_text(part: Part) -> Part {
  Part { ..part, text: "", children: part.children.map(child => without_text(child)) }
}

test "a container isn't named if one essential child has too much text by itself" {
  set_time_limit(120s)
  var suspects = 0
  for seed in 0..2000 {
    world = as_blamed(cramped(seed))
    named = (failure(world) else continue).path
    for position, child in part_at(world.record, named).children {
      path = named + [position]
      blanked = stripped(world.record, path, [without_text(child)])[0]
      if not child.has_essential() or not has_price(World { ..world, record: blanked }) { continue }
      expect has_price(World { ..world, record: isolated(world.record, path) })
      suspects += 1
    }
  }

  expect suspects > 100
}
