// A receiver's limits one by one, so that the search can ignore those that aren't in its way.

import ./receiver { Receiver, Support, is_within }
import ./record { Part }

// The last two are limits on parts of the kind that they name.
pub type Limit = depth | total_chars | children(Text) | chars(Text)

// Every limit that the receiver could set.
pub fn all_of(target: Receiver) -> Set<Limit> {
  var all = Set<Limit>.of([:depth, :total_chars])
  for kind, _ in target.kinds { all.extend([:children(kind), :chars(kind)]) }
  all
}

// Limits that no rewriting of the record can break, since no substitute adds a part or a level.
pub fn out_of_reach(target: Receiver, record: Part) -> Set<Limit> {
  var found = Set<Limit>()
  if is_within(height(record), target.max_depth) { found.add(:depth) }
  parts = part_count(record)
  for kind, support in target.kinds {
    if is_within(parts, support.max_children) { found.add(:children(kind)) }
  }

  found
}

fn height(part: Part) -> Int { 1 + (part.children.map(child => height(child)).max() else 0) }

fn part_count(part: Part) -> Int { 1 + part.children.sum(child => part_count(child)) }

// The same receiver, but for these limits.
pub fn without(target: Receiver, ignored: Set<Limit>) -> Receiver {
  claim is_without(result, target, ignored)
  claim every record: Part {
    if target.accepts(record) { result.accepts(record) }
  }

  var lenient = target
  if ignored.has(:depth) { lenient.max_depth = none }
  if ignored.has(:total_chars) { lenient.max_total_chars = none }
  for kind, edit support in lenient.kinds {
    if ignored.has(:children(kind)) { support.max_children = none }
    if ignored.has(:chars(kind)) { support.max_chars = none }
  }

  prove every record: Part {
    if target.accepts_at(record, 1) { lenient.accepts_at(record, 1) }
  } by {
    lenient_accepts(lenient, target, ignored, record, 1)
  }

  lenient
}

// Whether a supported record would still be, with `reserved` more characters in its outermost
// part's own text.
pub fn has_room(target: Receiver, record: Part, reserved: Size) -> Bool {
  claim if target.accepts(record) { result == target.leaves_room(record, reserved) }

  reserved == 0
    or (has_own_room(target, record, reserved) and has_total_room(target, record, reserved))
}

fn has_own_room(target: Receiver, record: Part, reserved: Size) -> Bool {
  is_within(record.text.char_count() + reserved, target.kinds.get(record.kind)?.max_chars)
}

fn has_total_room(target: Receiver, record: Part, reserved: Size) -> Bool {
  most = target.max_total_chars else return true
  record.char_count() + reserved <= most
}

// Takes out each limit that the record breaks, or would with those characters.
pub fn remove_broken(edit limits: Set<Limit>, target: Receiver, record: Part, reserved: Size = 0) {
  // If the record only fits without these limits, at least one goes.
  claim every lenient: Receiver {
    if is_without(lenient, target, old limits)
        and lenient.accepts(record)
        and lenient.leaves_room(record, reserved) {
      (target.accepts(record) and target.leaves_room(record, reserved))
        or limits.size < old limits.size
    }
  }

  if not has_total_room(target, record, reserved) { limits.swap_remove(:total_chars) }
  if reserved > 0 and not has_own_room(target, record, reserved) {
    limits.swap_remove(:chars(record.kind))
  }

  remove_broken_at(edit limits, target, record, 1)
}

fn remove_broken_at(edit limits: Set<Limit>, target: Receiver, part: Part, depth: Int) {
  claim identical(limits, old limits) or limits.size < old limits.size
  claim every lenient: Receiver {
    if is_without(lenient, target, old limits) and lenient.accepts_at(part, depth) {
      target.accepts_at(part, depth) or limits.size < old limits.size
    }
  }

  if not is_within(depth, target.max_depth) { limits.swap_remove(:depth) }
  if target.kinds.get(part.kind) is some(support) {
    if not is_within(part.children.size, support.max_children) {
      limits.swap_remove(:children(part.kind))
    }

    if not is_within(part.text.char_count(), support.max_chars) {
      limits.swap_remove(:chars(part.kind))
    }
  }

  for at, child in part.children {
    invariant every lenient: Receiver {
      every it in part.children[..at] {
        if is_without(lenient, target, old limits) and lenient.accepts_at(it, depth + 1) {
          target.accepts_at(it, depth + 1) or limits.size < old limits.size
        }
      }
    }

    remove_broken_at(edit limits, target, child, depth + 1)
  }
}

pub spec fn is_without(lenient: Receiver, target: Receiver, ignored: Set<Limit>) -> Bool {
  lenient.roots == target.roots
    and lenient.max_depth == unless(ignored.has(:depth), target.max_depth)
    and lenient.max_total_chars == unless(ignored.has(:total_chars), target.max_total_chars)
    and (every kind, _ in lenient.kinds { target.kinds.has(kind) })
    and every kind, support in target.kinds {
      lenient.kinds.get(kind) == Support {
        ..support,
        max_children: unless(ignored.has(:children(kind)), support.max_children),
        max_chars: unless(ignored.has(:chars(kind)), support.max_chars),
      }
    }
}

spec fn unless(is_ignored: Bool, most: Size?) -> Size? {
  if is_ignored { none } else { most }
}

proof fn lenient_accepts(
  lenient: Receiver,
  target: Receiver,
  ignored: Set<Limit>,
  part: Part,
  depth: Int,
) {
  require is_without(lenient, target, ignored)
  claim if target.accepts_at(part, depth) { lenient.accepts_at(part, depth) }

  prove every child in part.children {
    if target.accepts_at(child, depth + 1) { lenient.accepts_at(child, depth + 1) }
  } by {
    lenient_accepts(lenient, target, ignored, child, depth + 1)
  }
}
