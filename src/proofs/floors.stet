// Every floor is true: the stretch that was searched is a trimmed copy of each that it holds for.

part of series

import ../cutting { is_span, stretch_of }
import ../search {
  accounts_reach_bound, are_erasing_costs, bounds_emptying, bounds_fitting, is_like, is_tree_for,
  is_trimmed, reaches, whole_keeps_bound,
}
import ../stretch { cut_tree, stretch_by_children, within_child }

// Every message that has this place and lies between these stops reaches the bound.
spec fn Job.bounds_sending(self, bound: Int?, place: Int, from: Int, to: Int) -> Bool {
  every message: Adapted {
    if @sends(place, from, to, message) { reaches(total_cost(message.losses), bound) }
  }
}

// The floor is true of messages that have this place, or a later one.
spec fn Job.is_floor(self, floor: Floor, place: Int) -> Bool {
  opaque
  every later: Size {
    every from in floor.earliest..=floor.from {
      every to in floor.to..=floor.latest {
        if later >= place { @bounds_sending(floor.minimum.bound(), later, from, to) }
      }
    }
  }
}

spec fn Job.are_floors(self, floors: [Floor?], place: Int) -> Bool {
  floors.size == @cuts.size + 2 and every known in floors {
    if known is some(floor) { @is_floor(floor, place) }
  }
}

proof fn floor_applies(job: Job, floor: Floor, place: Size, from: Size) {
  require job.is_floor(floor, place), floor.earliest <= from <= floor.from
  claim every to in floor.to..=floor.latest {
    job.bounds_sending(floor.minimum.bound(), place, from, to)
  }
}

proof fn floors_last(job: Job, floors: [Floor?], place: Int) {
  require job.are_floors(floors, place)
  claim job.are_floors(floors, place + 1)
}

// A stretch with too much essential text can't be sent, and nor can a longer one.
proof fn overfull_is_floor(job: Job, floor: Floor, place: Int) {
  require job.is_ready(), floor.from < floor.to, floor.latest == job.cuts.size + 1
  require cannot_hold(job.receiver, protected_text(job.stretch(floor.from, floor.to)).size)
  claim job.is_floor(floor, place)

  prove every from in 0..=floor.from {
    every to in floor.to..=floor.latest {
      every message: Adapted { not job.fits(from, to, message) }
    }
  } by {
    stretch_grows(job.record, job.cuts, from, floor.from, floor.to, to)
    overfull_never_fits(
      job.stretch(from, to),
      job.receiver,
      job.substitutes,
      message.losses,
      message.record,
    )
  }
}

// Below the bound, the piece that's this many levels down at one end can't lose all its children.
spec fn stays_filled(
  tree: Tree,
  levels: Int,
  is_at_end: Bool,
  bound: Int?,
  substitutes: [Substitute],
) -> Bool {
  count = tree.children.size
  if count == 0 { return true }
  if levels <= 0 { return bounds_emptying(bound, tree, count, substitutes) }
  stays_filled(
    tree.children[if is_at_end { count - 1 } else { 0 }],
    levels - 1,
    is_at_end,
    bound,
    substitutes,
  )
}

// The cut at `outer` passes through every part that the one at `inner` does.
spec fn shares_parts(outer: [Int], inner: [Int]) -> Bool {
  0 < inner.size <= outer.size and every level in 0..inner.size - 1 { outer[level] == inner[level] }
}

spec fn Job.can_move(self, floor: Floor, is_at_end: Bool) -> Bool {
  (near, far) = if is_at_end { (floor.to, floor.latest) } else { (floor.from, floor.earliest) }
  inner = address_at(@cuts, near)
  near == far
    or (shares_parts(address_at(@cuts, far), inner)
      and stays_filled(
        @stretch(floor.from, floor.to),
        inner.size - 1,
        is_at_end,
        floor.minimum.bound(),
        @substitutes,
      ))
}

proof fn between_shares_parts(far: [Int], outer: [Int], inner: [Int]) {
  require shares_parts(far, inner), far < outer < inner or inner < outer < far
  decreases inner.size
  claim shares_parts(outer, inner)

  if inner.size > 1 { between_shares_parts(far[1..], outer[1..], inner[1..]) }
}

// One end of `small` stays where it is, or moves outward to `outer` in the same part.
spec fn moves_out(
  small: Tree,
  inner: [Int],
  outer: [Int],
  is_at_end: Bool,
  bound: Int?,
  substitutes: [Substitute],
) -> Bool {
  outer == inner
    or (shares_parts(outer, inner)
      and (if is_at_end { inner < outer } else { outer < inner })
      and stays_filled(small, inner.size - 1, is_at_end, bound, substitutes))
}

// Two stretches of a part, of which one lies inside the other.
spec data Widening { earlier: List<Int>, from: List<Int>, to: List<Int>, later: List<Int> }

spec fn Widening.suits(self, tree: Tree, bound: Int?, substitutes: [Substitute]) -> Bool {
  small = stretch_of(tree, @from, @to)
  is_span(tree, @from, @to)
    and is_span(tree, @earlier, @later)
    and moves_out(small, @from, @earlier, false, bound, substitutes)
    and moves_out(small, @to, @later, true, bound, substitutes)
}

spec fn Widening.in_child(self, at: Int) -> Widening {
  Widening {
    earlier: within_child(@earlier, at),
    from: within_child(@from, at),
    to: within_child(@to, at),
    later: within_child(@later, at),
  }
}

proof fn child_moves_out(
  small: Tree,
  inner: [Int],
  outer: [Int],
  is_at_end: Bool,
  bound: Int?,
  substitutes: [Substitute],
  at: Int,
  position: Int,
) {
  require moves_out(small, inner, outer, is_at_end, bound, substitutes),
    0 <= at < small.children.size
  require if inner.size > 0 {
    position - at
      == if is_at_end { inner[0] + Int(inner.size > 1) - small.children.size } else { inner[0] }
  }

  claim moves_out(
    small.children[at],
    within_child(inner, position),
    within_child(outer, position),
    is_at_end,
    bound,
    substitutes,
  )
}

proof fn stretch_is_trimmed(
  part: Part,
  is_covered: Bool,
  ends: Widening,
  bound: Int?,
  substitutes: [Substitute],
) {
  spec tree = given_tree(part, is_covered)
  spec small = stretch_of(tree, ends.from, ends.to)
  spec large = stretch_of(tree, ends.earlier, ends.later)

  require ends.suits(tree, bound, substitutes)

  claim is_trimmed(small, large, bound, substitutes)

  if part.children.size > 0 {
    start = ends.from.first() else 0
    skipped = start - (ends.earlier.first() else 0)
    stretch_by_children(tree, ends.from, ends.to)
    stretch_by_children(tree, ends.earlier, ends.later)
    prove 0 <= skipped <= large.children.size - small.children.size
    prove every at, child in small.children {
      is_trimmed(child, large.children[skipped + at], bound, substitutes)
    } by {
      child_moves_out(small, ends.from, ends.earlier, false, bound, substitutes, at, start + at)
      child_moves_out(small, ends.to, ends.later, true, bound, substitutes, at, start + at)
      stretch_is_trimmed(
        part.children[start + at],
        tree.is_protected,
        ends.in_child(start + at),
        bound,
        substitutes,
      )
    }

    prove small.children.size == large.children.size
      or bounds_emptying(bound, small, small.children.size, substitutes)
    prove small.children[0].is_protected == tree.children[start].is_protected
    search.children_are_trimmed(small, large, skipped, bound, substitutes)
  } else if small != large {
    prove is_like(small, large)
  }
}

proof fn floor_is_trimmed(job: Job, floor: Floor, from: Int, to: Int) {
  spec ends = Widening {
    earlier: address_at(job.cuts, from),
    from: address_at(job.cuts, floor.from),
    to: address_at(job.cuts, floor.to),
    later: address_at(job.cuts, to),
  }

  require job.is_ready(), job.can_move(floor, false), job.can_move(floor, true)
  require floor.earliest
    <= from
    <= floor.from
    < floor.to
    <= to
    <= min(floor.latest, job.cuts.size + 1)

  claim is_trimmed(
    job.stretch(floor.from, floor.to),
    job.stretch(from, to),
    floor.minimum.bound(),
    job.substitutes,
  )

  // At each end, a cut that lies between two in the same part is in that part too.
  if floor.earliest < from < floor.from {
    between_shares_parts(address_at(job.cuts, floor.earliest), ends.earlier, ends.from)
  }

  if floor.to < to < floor.latest {
    between_shares_parts(address_at(job.cuts, floor.latest), ends.later, ends.to)
  }

  stretch_is_trimmed(job.record, false, ends, floor.minimum.bound(), job.substitutes)
}

proof fn widest_is_floor(job: Job, floor: Floor, place: Size, reserved: Size) {
  spec bound = floor.minimum.bound()
  spec small = job.stretch(floor.from, floor.to)

  require job.is_ready(),
    job.can_move(floor, false),
    job.can_move(floor, true),
    floor.from < floor.to <= job.cuts.size + 1
  require reserved == job.number_room(place, floor.from, floor.to)
  require bounds_fitting(bound, small, job.receiver, job.substitutes, reserved)

  claim job.is_floor(floor, place)

  prove every later: Size {
    every from in floor.earliest..=floor.from {
      every to in floor.to..=floor.latest {
        if later >= place { job.bounds_sending(bound, later, from, to) }
      }
    }
  } by {
    floor_is_trimmed(job, floor, from, to)
    whole_keeps_bound(bound, small, job.stretch(from, to), job.receiver, job.substitutes, reserved)
    accounts_reach_bound(bound, job.stretch(from, to), job.receiver, job.substitutes, reserved)
    digits_rise(place, later)
  }
}
