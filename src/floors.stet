// What a search that fails shows about longer stretches, so that those needn't be searched.
//
// Any way to send a stretch gives a way to send a shorter one inside it, at no higher price: just
// leave out the losses that no longer apply. That can only go wrong in two ways:
// - The shorter one has a piece of a part that the longer one has whole, and drops.
// - One of its pieces ends up with no children, where the longer one's has some. The receiver may
//   refuse that, and unwrapping it is one more removal.

part of series

import ./search { ErasingCosts, cost_to_empty }

// No message has a price below this, if it starts at a stop in `earliest..=from` and ends at one in
// `to..=latest`. If there's no price, there's no such message. Later messages have numbers that are
// no shorter, so a floor still holds in later rounds.
data Floor { earliest: Size, from: Size, to: Size, latest: Size, price: Price? }

fn Floor.holds_for(self, from: Size, to: Size) -> Bool {
  @earliest <= from <= @from and @to <= to <= @latest
}

// No price at all counts as higher than any.
fn Floor.is_at_least(self, price: Price?) -> Bool {
  own = @price else return true
  price is some(other) and own >= other
}

// For each stop, the floor under the last message that was tried to it.
type Floors = List<Floor?>

// Returns the higher of those at this stop and the one before, among those that hold for a message
// between these stops.
fn known_floor(floors: Floors, from: Size, to: Size) -> Floor? {
  own = if floors[to] is some(floor) and floor.holds_for(from, to) { floors[to] } else { none }
  shorter = floors[to - 1] else return own
  is_higher = not (own is some(rival) and rival.is_at_least(shorter.price))
  if is_higher and shorter.holds_for(from, to) { shorter } else { own }
}

type Trial = sent(Priced) | refused(Floor)

// Looks for the cheapest message below this price, that has this place and lies between these
// stops.
fn Job.try_message(self, place: Size, from: Size, to: Size, below: Price?) -> Trial {
  proved require @is_ready() and from < to <= @cuts.size + 1
  claim if result is :sent(message) {
    @sends(place, from, to, message.adapted)
      and message.price.cost == total_cost(message.adapted.losses)
      and @bounds_sending(message.price.cost, place, from, to)
      and if below is some(limit) { message.price.cost <= limit.cost }
  }

  claim if result is :refused(floor) {
    @is_floor(floor, place) and floor.holds_for(from, to) and floor.is_at_least(below)
  }

  (start, end) = (address(@cuts, from), address(@cuts, to))
  (stretch, depths) = (between(@record, start, end), CutDepths.between(start, end))
  proof cut_tree_is_alike(stretch, false, depths)
  prove cut_tree(stretch, false, depths) == @stretch(from, to)
  if is_overfull(stretch, @receiver) {
    floor = Floor { earliest: 0, from, to, latest: @end(), price: none }
    proof plain_keeps_text(@stretch(from, to))
    proof overfull_is_floor(self, floor, place)
    return :refused(floor)
  }

  reserved = @reserved(place, from, to)
  match take fit(stretch, depths, @receiver, @substitutes, below, reserved) {
    :found(message) => :sent(message)
    :failed(price) => {
      floor = @widest_floor(stretch, from, to, price)
      proof widest_is_floor(self, floor, place, reserved)
      :refused(floor)
    }
  }
}

// Each end can move as far as the last cut in the same part, if that part keeps some children.
fn Job.widest_floor(self, stretch: Part, from: Size, to: Size, price: Price?) -> Floor {
  proved require @is_ready()
    and from < to <= @cuts.size + 1
    and is_tree_for(@stretch(from, to), stretch)
  claim result.from == from and result.to == to and result.price == price
  claim result.holds_for(from, to) and @can_move(result, false) and @can_move(result, true)

  var floor = Floor { earliest: from, from, to, latest: to, price }
  if @cuts.get(from - 1) is some(cut) and @keeps_children(stretch, cut.path.size, false, price) {
    floor.earliest = 1 + @cuts[..from - 1].partition_point(it => not it.path.starts_with(cut.path))
  }

  if @cuts.get(to - 1) is some(cut) and @keeps_children(stretch, cut.path.size, true, price) {
    floor.latest = to + @cuts[to..].partition_point(it => it.path.starts_with(cut.path))
  }

  floor
}

// Whether it would cost more than this price to empty the piece that's this many levels down, at
// one end of a stretch.
fn Job.keeps_children(self, part: Part, levels: Size, is_at_end: Bool, price: Price?) -> Bool {
  proved require are_erasing_costs(@erasing_costs, @substitutes)
  claim every tree: Tree {
    if result and is_tree_for(tree, part) {
      stays_filled(tree, levels, is_at_end, price?.cost, @substitutes)
    }
  }

  if part.children.is_empty() { return true }
  if levels > 0 {
    at = if is_at_end { part.children.size - 1 } else { 0 }
    return @keeps_children(part.children[at], levels - 1, is_at_end, price)
  }

  cost = cost_to_empty(part, @erasing_costs) else return true
  price is some(floor) and cost > floor.cost
}
