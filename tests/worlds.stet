// Random records, receivers and substitutes. There are only three kinds, so chains and circles are
// common.

import fallbacks { Part, Receiver, Substitute, Support }
import random { Rng }

pub data World { record: Part, receiver: Receiver, substitutes: List<Substitute> }

// A world that's small enough to list everything that its substitutes can make.
pub fn World.small(seed: Int) -> World {
  var rng = random.new(seed)
  record = any_part(edit rng, 1 + rng.below(5), 0.15)
  receiver = any_receiver(edit rng)
  substitutes = List.filled_by(2 + rng.below(7), _ => any_substitute(edit rng))
  World { record, receiver, substitutes }
}

// A world whose record has this many parts, and more text than the receiver takes. It has more
// substitutes and looser limits than a small one, or a large record would seldom fit at all.
pub fn World.crowded(seed: Int, size: Int) -> World {
  var rng = random.new(seed)
  record = any_part(edit rng, size, 0.04)
  supported = Map.of(kinds, kind => {
    support = Support {
      holds: some_kinds(edit rng),
      max_children: any_limit(edit rng, 4).map(most => Size(most + 1)),
      needs_children: rng.chance(0.3),
      max_chars: any_limit(edit rng, 12),
    }

    (copy kind, support)
  })

  receiver = Receiver {
    kinds: supported,
    roots: kinds,
    max_depth: any_limit(edit rng, 4).map(most => Size(most + 2)),
    max_total_chars: record.char_count() * (20 + rng.below(70)) / 100,
  }

  // Dropping a part near the top would make most of these fit, so only one kind is cheap to drop.
  var substitutes = List.filled_by(8 + rng.below(8), _ => any_substitute(edit rng))
  substitutes.retain(substitute => substitute.change is not :drop)
  for at, kind in kinds {
    substitutes.push(Substitute.drop(kind, u32(rng.below(if at == 0 { 10 } else { 60 }))))
  }

  World { record, receiver, substitutes }
}

// The same world, but about this share of its innermost parts are essential and have no text.
pub fn World.with_wordless(take self, seed: Int, share: F64) -> World {
  var rng = random.new(~seed)
  World { ..self, record: with_wordless(edit rng, @record, share) }
}

fn with_wordless(edit rng: Rng, part: Part, share: F64) -> Part {
  if part.children.is_empty() and rng.chance(share) { return Part.leaf(part.kind, "").essential() }
  Part { ..part, children: part.children.map(child => with_wordless(edit rng, child, share)) }
}

// The same world, but with no limits on text or on children.
pub fn World.without_sizes(self) -> World {
  var receiver = Receiver { ..@receiver, max_total_chars: none }
  for _, edit support in receiver.kinds { (support.max_children, support.max_chars) = (none, none) }
  World { ..self, receiver }
}

// A world whose texts have several words, and whose receiver takes only some of them at a time.
pub fn World.wordy(seed: Int) -> World {
  var rng = random.new(~seed)
  var world = World.crowded(seed, 2 + rng.below(6))
  world.record = with_words(edit rng, world.record)
  room = Size(3 + rng.below(4))
  world.receiver.max_total_chars = room
  if rng.chance(0.5) {
    world.receiver.max_total_chars = none
    is_flat = rng.chance(0.3)
    for _, edit support in world.receiver.kinds {
      if is_flat { support = Support {} }
      support.max_chars = room + rng.below(2)
    }
  }

  // Cutting would seldom win if it were as cheap to lose text.
  for edit substitute in world.substitutes {
    if substitute.change is :drop | :shorten(_) { substitute.cost += u32(rng.below(12)) }
  }

  world
}

fn with_words(edit rng: Rng, part: Part) -> Part {
  texts = ["", "é", "a b", "ab\nc", " a  é ", "a bé c", "abc d", "a\tb"]
  Part {
    kind: part.kind,
    text: if part.text.is_empty() { "" } else { texts[rng.below(texts.size)] },
    children: part.children.map(child => with_words(edit rng, child)),
    is_essential: rng.chance(0.25),
  }
}

// The same world, but with its texts and their limits four times as long, so that a number of six
// characters gets in the way without ruling everything out.
pub fn World.enlarged(self, spare_chars: Size) -> World {
  var receiver = @receiver
  receiver.max_total_chars = receiver.max_total_chars.map(most => Size(4 * most + spare_chars))
  for _, edit support in receiver.kinds {
    support.max_chars = support.max_chars.map(most => Size(4 * most + spare_chars))
  }

  World { ..self, record: enlarged(@record), receiver }
}

fn enlarged(part: Part) -> Part {
  text = part.text.char_list().map(char => "{char}".repeat(4)).join("")
  Part { ..part, text, children: part.children.map(child => enlarged(child)) }
}

// A world that takes about ten numbered messages, where one more digit changes what fits.
pub fn World.near_ten(seed: Int) -> World {
  var rng = random.new(seed)
  children = List.filled_by(10 + rng.below(2), _ => {
    Part { kind: "b", text: "xéyzw".first_chars(2 + rng.below(3)), is_essential: rng.chance(0.8) }
  })

  room = Size(10 + rng.below(3))
  var receiver = Receiver { roots: ["b"], kinds: Map.of_pairs([("b", Support {})]) }
  if rng.chance(0.5) {
    receiver.max_total_chars = room
  } else {
    receiver.kinds["b"].max_chars = room
  }

  substitutes: List<Substitute> = [
    Substitute.flatten("a", "b", u32(rng.below(2)), between: ", "),
    Substitute.shorten("b", 1, u32(rng.below(8))),
    Substitute.drop("b", u32(2 + rng.below(8))),
  ]

  World { record: Part.of("a", children), receiver, substitutes }
}

// A world where essential texts take turns with extras, which cost as much to keep as to remove.
pub fn World.with_extras(seed: Int) -> World {
  var rng = random.new(seed)
  children = List.filled_by(3 + rng.below(4), at => {
    text = any_text(edit rng, 2)
    if at % 2 == 0 { Part.leaf("b", text + "xyz").essential() } else { Part.leaf("c", text) }
  })

  support = Support { max_chars: 6 + rng.below(2) }
  receiver = Receiver { roots: ["b"], kinds: Map.of_pairs([("b", support)]) }
  substitutes: List<Substitute> = [
    Substitute.flatten("a", "b", 1, between: "|"),
    Substitute.rename("c", "b", 1),
    if rng.chance(0.5) { Substitute.drop("c", 1) } else { Substitute.unwrap("c", 1) },
  ]

  World { record: Part.of("a", children), receiver, substitutes }
}

// The costs are low and often 0, so that ties are common.
pub fn any_cut_costs(seed: Int) -> Map<Text, u32> {
  var rng = random.new(seed ^ 0x5555)
  Map.of(kinds.filter(_ => rng.chance(0.85)), kind => (copy kind, u32(rng.below(3))))
}

const kinds: List<Text> = ["a", "b", "c"]

fn any_kind(edit rng: Rng) -> Text { kinds[rng.below(kinds.size)] }

fn some_kinds(edit rng: Rng) -> List<Text> { kinds.filter(_ => rng.chance(0.7)) }

fn any_text(edit rng: Rng, longest: Int) -> Text { "xéyzw".first_chars(rng.below(longest + 1)) }

fn any_limit(edit rng: Rng, largest: Int) -> Size? {
  if rng.chance(0.35) { Size(rng.below(largest + 1)) } else { none }
}

// Returns a tree that has exactly this many parts.
// allow(may-not-terminate): each child's share is less than `size`
fn any_part(edit rng: Rng, size: Int, essential_share: F64) -> Part {
  var children = List<Part>(), left = size - 1
  while left > 0 {
    share = 1 + rng.below(left)
    children.push(any_part(edit rng, share, essential_share))
    left -= share
  }

  text = if size > 1 and rng.chance(0.7) { "" } else { any_text(edit rng, 5) }
  Part { kind: any_kind(edit rng), text, children, is_essential: rng.chance(essential_share) }
}

fn any_receiver(edit rng: Rng) -> Receiver {
  supported = some_kinds(edit rng).map(kind => {
    support = Support {
      holds: some_kinds(edit rng),
      max_children: any_limit(edit rng, 2),
      needs_children: rng.chance(0.15),
      max_chars: any_limit(edit rng, 8),
    }

    (kind, support)
  })

  Receiver {
    kinds: Map.of_pairs(supported),
    roots: some_kinds(edit rng),
    max_depth: any_limit(edit rng, 4),
    max_total_chars: any_limit(edit rng, 12),
  }
}

fn any_substitute(edit rng: Rng) -> Substitute {
  from = any_kind(edit rng)
  to = any_kind(edit rng)
  cost = u32(rng.below(5))
  match rng.below(7) {
    0 | 1 => Substitute.rename(from, to, cost)
    2 | 3 => {
      (before, between) = (any_text(edit rng, 1), any_text(edit rng, 2))
      Substitute.flatten(from, to, cost, before, between, any_text(edit rng, 1), any_kind(edit rng))
    }
    4 => Substitute.unwrap(from, cost)
    5 => Substitute.shorten(from, u32(rng.below(4)), cost, any_text(edit rng, 1))
    else => Substitute.drop(from, cost)
  }
}
