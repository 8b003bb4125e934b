// What a search that fails shows about longer stretches, so that those needn't be searched.
//
// Any way to send a stretch gives a way to send a shorter one inside it, at no higher price: just
// leave out the losses that no longer apply. That can only go wrong in two ways:
// - The shorter one has a piece of a part that the longer one has whole, and drops.
// - One of its pieces ends up with no children, where the longer one's has some. The receiver may
//   refuse that, and unwrapping it is one more removal.

part of series

import ./fitting { Minimum }
import ./search { ErasingCosts, cost_to_empty }

// The minimum holds for every message that starts at a stop in `earliest..=from` and ends at one in
// `to..=latest`. Later messages have numbers that are no shorter, so it still holds in later
// rounds.
data Floor { earliest: Size, from: Size, to: Size, latest: Size, minimum: Minimum }

fn Floor.holds_for(self, from: Size, to: Size) -> Bool {
  @earliest <= from <= @from and @to <= to <= @latest
}

// Returns the next stop that a message might reach, after this floor has ruled out one to `stop`.
fn Floor.next_stop(self, stop: Size) -> Int {
  if @minimum is :nothing_fits { @latest + 1 } else { stop + 1 }
}

// For each stop, the floor under the last message that was tried to it.
type Floors = List<Floor?>

// Returns the higher of those at this stop and the one before, among those that hold for a message
// between these stops.
fn known_floor(floors: Floors, from: Size, to: Size) -> Floor? {
  own = if floors[to] is some(floor) and floor.holds_for(from, to) { floors[to] } else { none }
  shorter = floors[to - 1] else return own
  is_higher = not (own is some(rival) and rival.minimum.is_as_high_as(shorter.minimum))
  if is_higher and shorter.holds_for(from, to) { shorter } else { own }
}

// Each end can move as far as the last cut in the same part, if that part keeps some children.
fn Job.widest_floor(self, stretch: Part, from: Size, to: Size, minimum: Minimum) -> Floor {
  proved require @is_ready()
    and from < to <= @cuts.size + 1
    and is_tree_for(@stretch(from, to), stretch)
  claim result.from == from and result.to == to and result.minimum == minimum
  claim result.holds_for(from, to) and @can_move(result, false) and @can_move(result, true)

  var floor = Floor { earliest: from, from, to, latest: to, minimum }
  if @cuts.get(from - 1) is some(cut) and @keeps_children(stretch, cut.path.size, false, minimum) {
    floor.earliest = 1 + @cuts[..from - 1].partition_point(it => not it.path.starts_with(cut.path))
  }

  if @cuts.get(to - 1) is some(cut) and @keeps_children(stretch, cut.path.size, true, minimum) {
    floor.latest = to + @cuts[to..].partition_point(it => it.path.starts_with(cut.path))
  }

  floor
}

// Whether it would cost more than the minimum to empty the piece that's this many levels down, at
// one end of a stretch.
fn Job.keeps_children(self, part: Part, levels: Size, is_at_end: Bool, minimum: Minimum) -> Bool {
  proved require are_erasing_costs(@erasing_costs, @substitutes)
  claim every tree: Tree {
    if result and is_tree_for(tree, part) {
      stays_filled(tree, levels, is_at_end, minimum.bound(), @substitutes)
    }
  }

  if part.children.is_empty() { return true }
  if levels > 0 {
    at = if is_at_end { part.children.size - 1 } else { 0 }
    return @keeps_children(part.children[at], levels - 1, is_at_end, minimum)
  }

  cost = cost_to_empty(part, @erasing_costs) else return true
  minimum is :at_least(price) and cost > price.cost
}
