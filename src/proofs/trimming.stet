// A part that's trimmed costs no more to fit than the whole did, since it can follow the same moves
// wherever they still apply. So a bound on its cost is a bound on the whole's too.

part of search

// `small` is `large` with less text, or with a run of its children, which may be trimmed in turn.
// If it lacks some, it keeps one of the rest at any cost below the bound.
pub spec fn is_trimmed(small: Tree, large: Tree, bound: Int?, substitutes: [Substitute]) -> Bool {
  small == large
    or (is_like(small, large)
      and (small.children.size == large.children.size
        or bounds_emptying(bound, small, small.children.size, substitutes))
      and any skipped in 0..=large.children.size - small.children.size {
        every at, child in small.children {
          is_trimmed(child, large.children[skipped + at], bound, substitutes)
        }
      })
}

// Apart from its children, `small` allows every change that `large` does, and takes no more room.
pub spec fn is_like(small: Tree, large: Tree) -> Bool {
  small.kind == large.kind
    and small.text.size <= large.text.size
    and small.wordless_kind == large.wordless_kind
    and (if small.wordless_kind is not none {
      small.text.size == large.text.size and large.children.size == 0
    })
    and (if small.is_cut { large.is_cut })
    and (if has_protected(small) { has_protected(large) })
    and if small.is_protected {
      large.is_protected and (large.children.size == 0 or any_protected(small.children))
    }
}

// The parts in `few` can go wherever those in `many` can, and take no more room.
spec fn are_easier(receiver: Receiver, few: [Tree], many: [Tree]) -> Bool {
  few.size <= many.size and room_for(few, 0) <= room_for(many, 0) and every slot: Slot {
    if all_suit(receiver, slot, many) { all_suit(receiver, slot, few) }
  }
}

spec fn stand_in(receiver: Receiver, few: [Tree], many: [Tree]) -> Bool {
  are_easier(receiver, few, many) and (few.size > 0 or many.size == 0)
}

spec fn keeps_up(receiver: Receiver, small: Tree, large: Tree) -> Bool {
  is_like(small, large) and stand_in(receiver, small.children, large.children)
}

proof fn part_stands_in(receiver: Receiver, small: Tree, large: Tree) {
  require keeps_up(receiver, small, large)
  claim stand_in(receiver, [small], [large])

  prove every levels: Size? {
    if takes(receiver, large, levels) { takes(receiver, small, levels) }
  } by {
    prove all_suit(receiver, :inside(large.kind, one_less(levels)), large.children)
  }
}

// A text that's short enough already needn't be shortened. Every other change can be copied.
proof fn change_is_copied(
  receiver: Receiver,
  substitute: Substitute,
  small: Tree,
  large: Tree,
  many: [Tree],
) {
  spec few = effect(substitute, small) else [small]

  require keeps_up(receiver, small, large), effect(substitute, large) == many

  claim if substitute.change is :unwrap | :drop {
    effect(substitute, small) is not none and stand_in(receiver, few, many)
  } else {
    few.size == 1 and many.size == 1 and keeps_up(receiver, few[0], many[0])
  }

  if substitute.change is :flatten(how) {
    prove all_suit(receiver, :joined(how.pieces, 0), large.children)
    flat_is_counted(small, how)
    flat_is_counted(large, how)
  }
}

// What stays the same while moves for `large` are copied for `small`.
spec data Trim {
  receiver: Receiver,
  substitutes: List<Substitute>,
  bound: Int?,
  small: Tree,
  large: Tree,
}

spec fn Trim.skips(self, skipped: Int) -> Bool {
  0 <= skipped <= @large.children.size - @small.children.size
    and is_like(@small, @large)
    and (@small.children.size == @large.children.size
      or bounds_emptying(@bound, @small, @small.children.size, @substitutes))
    and every at, child in @small.children {
      is_trimmed(child, @large.children[skipped + at], @bound, @substitutes)
    }
}

// At no higher cost, the moves make something of `small` that can stand in for what was made.
spec fn Trim.copies(self, moves: [Move], made: Made) -> Bool {
  follow(moves, @small, @substitutes) is some(own)
    and own.cost <= made.cost
    and stand_in(@receiver, own.trees, made.trees)
}

// The same, for a chain that can go on.
spec fn Trim.copies_chain(self, moves: [Move], made: Made) -> Bool {
  follow(moves, @small, @substitutes) is some(own)
    and own.cost <= made.cost
    and not ends_by_taking_out(moves, @substitutes)
    and own.trees.size == 1
    and made.trees.size == 1
    and keeps_up(@receiver, own.trees[0], made.trees[0])
}

// The same, for the first `count` children of `large`, of which `small` has `kept`.
spec fn Trim.copies_children(self, moves: [Move], made: Made, kept: Int, count: Int) -> Bool {
  follow_children(moves, @small, kept, @substitutes) is some(own)
    and own.cost <= made.cost
    and are_easier(@receiver, own.trees, made.trees)
    and (kept < count or own.trees.size > 0 or made.trees.size == 0)
}

proof fn moves_are_copied(trim: Trim, large: Tree, moves: [Move], made: Made) {
  require large == trim.large, is_trimmed(trim.small, large, trim.bound, trim.substitutes)
  require follow(moves, large, trim.substitutes) == made, not reaches(made.cost, trim.bound)
  decreases (part_total(large), 2, 0)
  claim any script: Script { trim.copies(script.moves, made) }

  if trim.small != large {
    prove every skipped in 0..=large.children.size - trim.small.children.size {
      if trim.skips(skipped) {
        any script: Script { trim.copies(script.moves, made) }
      }
    } by {
      chain_is_copied(trim, large, skipped, moves, made)
    }
  }
}

spec fn Trim.has_copy(self, moves: [Move], made: Made) -> Bool {
  any script: Script {
    @copies(script.moves, made)
      and (ends_by_taking_out(moves, @substitutes) or @copies_chain(script.moves, made))
  }
}

proof fn chain_is_copied(trim: Trim, large: Tree, skipped: Int, moves: [Move], made: Made) {
  require large == trim.large, trim.skips(skipped)
  require follow(moves, large, trim.substitutes) == made, not reaches(made.cost, trim.bound)
  decreases (part_total(large), 1, moves.size)
  claim trim.has_copy(moves, made)

  count = large.children.size
  if moves.last() is some(:use(index)) {
    earlier = moves[..moves.size - 1]
    if follow(earlier, large, trim.substitutes) is some(before) {
      chain_is_copied(trim, large, skipped, earlier, before)
      prove every script: Script {
        if trim.copies_chain(script.moves, before) { trim.has_copy(moves, made) }
      } by {
        use_is_copied(trim, moves, index, script.moves, before, made)
      }
    }
  } else if follow_children(moves, large, count, trim.substitutes) is some(inner) {
    children_are_copied(trim, large, skipped, count, moves, inner)
    prove every script: Script {
      if trim.copies_children(script.moves, inner, trim.small.children.size, count) {
        trim.has_copy(moves, made)
      }
    } by {
      parent_is_copied(trim, skipped, moves, script, inner, made)
    }
  }
}

proof fn use_is_copied(
  trim: Trim,
  moves: [Move],
  index: Int,
  earlier: [Move],
  before: Made,
  made: Made,
) {
  require moves.last() == Move.use(index),
    0 <= index < trim.substitutes.size,
    trim.copies_chain(earlier, before)
  require effect(trim.substitutes[index], before.trees[0]) == made.trees
  require made.cost == before.cost + trim.substitutes[index].cost
  claim trim.has_copy(moves, made)

  if follow(earlier, trim.small, trim.substitutes) is some(own) {
    substitute = trim.substitutes[index]
    next = effect(substitute, own.trees[0])
    few = next else [own.trees[0]]
    script = Script { moves: if next is none { earlier } else { earlier + [:use(index)] } }
    change_is_copied(trim.receiver, substitute, own.trees[0], before.trees[0], made.trees)
    one_more_move(earlier, index, trim.small, trim.substitutes)
    prove follow(script.moves, trim.small, trim.substitutes)?.trees == few
    if substitute.change is not :unwrap | :drop {
      part_stands_in(trim.receiver, few[0], made.trees[0])
      prove few == [few[0]] and made.trees == [made.trees[0]]
      prove trim.copies_chain(script.moves, made)
    }

    prove trim.copies(script.moves, made)
  }
}

proof fn parent_is_copied(
  trim: Trim,
  skipped: Int,
  moves: [Move],
  script: Script,
  inner: Made,
  made: Made,
) {
  spec count = trim.large.children.size

  require trim.skips(skipped), not reaches(made.cost, trim.bound)
  require follow_children(moves, trim.large, count, trim.substitutes) == inner
  require made == Made { trees: [Tree { ..trim.large, children: inner.trees }], cost: inner.cost }
  require trim.copies_children(script.moves, inner, trim.small.children.size, count)

  claim trim.has_copy(moves, made)

  kept = trim.small.children.size
  ends_in_visit(script.moves, trim.small, kept, trim.substitutes)
  protection_stays_inside(script.moves, trim.small, kept, trim.substitutes)
  if follow_children(script.moves, trim.small, kept, trim.substitutes) is some(own) {
    part_stands_in(trim.receiver, Tree { ..trim.small, children: own.trees }, made.trees[0])
    prove trim.copies(script.moves, made) and trim.copies_chain(script.moves, made)
  }
}

spec fn Trim.kept_among(self, skipped: Int, count: Int) -> Int {
  min(max(count - skipped, 0), @small.children.size)
}

spec fn Trim.has_children_copy(self, made: Made, kept: Int, count: Int) -> Bool {
  any script: Script { @copies_children(script.moves, made, kept, count) }
}

proof fn children_are_copied(
  trim: Trim,
  large: Tree,
  skipped: Int,
  count: Int,
  moves: [Move],
  made: Made,
) {
  spec kept = trim.kept_among(skipped, count)

  require large == trim.large, trim.skips(skipped), 0 <= count <= large.children.size
  require follow_children(moves, large, count, trim.substitutes) == made,
    not reaches(made.cost, trim.bound)

  decreases (part_total(large), 0, count)

  claim trim.has_children_copy(made, kept, count)

  (first, last) = (before_visit(moves, count - 1), in_visit(moves, count - 1))
  if count > 0
      and follow_children(first, large, count - 1, trim.substitutes) is some(earlier)
      and follow(last, large.children[count - 1], trim.substitutes) is some(later) {
    protection_stays_inside(first, large, count - 1, trim.substitutes)
    protection_stays(last, large.children[count - 1], trim.substitutes)
    children_are_copied(trim, large, skipped, count - 1, first, earlier)
    if kept == trim.kept_among(skipped, count - 1) {
      prove every script: Script {
        if trim.copies_children(script.moves, earlier, kept, count - 1) {
          trim.copies_children(script.moves, made, kept, count)
        }
      } by {
        if follow_children(script.moves, trim.small, kept, trim.substitutes) is some(own) {
          easier_parts_join(trim.receiver, own.trees, earlier.trees, [], later.trees)
        }
      }
    } else {
      child = Trim {
        ..trim,
        small: trim.small.children[kept - 1],
        large: large.children[count - 1],
      }

      moves_are_copied(child, large.children[count - 1], last, later)
      prove every script: Script {
        every inner: Script {
          if trim.copies_children(script.moves, earlier, kept - 1, count - 1)
              and child.copies(inner.moves, later) {
            trim.has_children_copy(made, kept, count)
          }
        }
      } by {
        visit_is_copied(trim, child, kept, count, script.moves, inner.moves, earlier, later)
      }
    }
  }
}

proof fn visit_is_copied(
  trim: Trim,
  child: Trim,
  kept: Int,
  count: Int,
  first: [Move],
  last: [Move],
  earlier: Made,
  later: Made,
) {
  spec made = Made { trees: earlier.trees + later.trees, cost: earlier.cost + later.cost }

  require 0 < kept <= trim.small.children.size,
    child == Trim { ..trim, small: trim.small.children[kept - 1], large: child.large }
  require identical(child.receiver, trim.receiver)
  require trim.copies_children(first, earlier, kept - 1, count - 1), child.copies(last, later)

  claim trim.has_children_copy(made, kept, count)

  script = Script { moves: first + [:visit(kept - 1, last)] }
  if follow_children(first, trim.small, kept - 1, trim.substitutes) is some(a)
      and follow(last, child.small, trim.substitutes) is some(b) {
    easier_parts_join(trim.receiver, a.trees, earlier.trees, b.trees, later.trees)
    prove before_visit(script.moves, kept - 1) == first and in_visit(script.moves, kept - 1) == last
    prove trim.copies_children(script.moves, made, kept, count)
  }
}

proof fn easier_parts_join(
  receiver: Receiver,
  few: [Tree],
  many: [Tree],
  few_more: [Tree],
  many_more: [Tree],
) {
  require are_easier(receiver, few, many), are_easier(receiver, few_more, many_more)
  claim are_easier(receiver, few + few_more, many + many_more)
}

spec fn part_total(tree: Tree) -> Int {
  claim result >= 1

  1 + tree.children.sum(child => part_total(child))
}

pub proof fn whole_keeps_bound(
  bound: Int?,
  small: Tree,
  large: Tree,
  receiver: Receiver,
  substitutes: [Substitute],
  reserved: Size,
) {
  require is_trimmed(small, large, bound, substitutes),
    bounds_fitting(bound, small, receiver, substitutes, reserved)
  claim bounds_fitting(bound, large, receiver, substitutes, reserved)

  trim = Trim { receiver, substitutes, bound, small, large }
  prove every script: Script {
    if makes_fit(script.moves, large, receiver, substitutes, reserved) {
      follow(script.moves, large, substitutes) is some(made) and reaches(made.cost, bound)
    }
  } by {
    if follow(script.moves, large, substitutes) is some(made) and not reaches(made.cost, bound) {
      moves_are_copied(trim, large, script.moves, made)
      prove all_suit(receiver, :top(reserved), made.trees)
      prove every own: Script {
        if trim.copies(own.moves, made) {
          makes_fit(own.moves, small, receiver, substitutes, reserved)
        }
      }
    }
  }
}

pub proof fn children_are_trimmed(
  small: Tree,
  large: Tree,
  skipped: Int,
  bound: Int?,
  substitutes: [Substitute],
) {
  require 0 <= skipped <= large.children.size - small.children.size, small.children.size > 0
  require every at, child in small.children {
    is_trimmed(child, large.children[skipped + at], bound, substitutes)
  }

  require small.children.size == large.children.size
    or bounds_emptying(bound, small, small.children.size, substitutes)
  require small == Tree { ..large, children: small.children }, small.wordless_kind is none
  require if small.is_protected { small.children[0].is_protected }
  claim is_trimmed(small, large, bound, substitutes)
}
