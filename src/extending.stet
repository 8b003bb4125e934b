// Extends a route by one message. Every message of a series is made here.

part of series

import ./fitting { Goal, Priced, fit }
import ./overfull { is_overfull }

// Tries a message from the route's last stop to each later cut.
fn Job.extend_to_cuts(self, edit best: List<Route?>, edit floors: Floors, route: Route) {
  spec count = route.stops.size + 1

  proved require @can_extend(best, route)
  proved require @are_floors(floors, count)
  claim @are_floors(floors, count)
  claim @are_routes(best, count) and improves(best, old best, count)
  claim @has_tried_cuts(best, route) and identical(best[@end()], (old best)[@end()])

  var stop = route.last_stop() + 1
  while stop < @end() {
    invariant every tried in 0..stop { @has_tried(best, route, tried) }
    decreases max(@cuts.size + 1 - stop, 0)

    stop = @extend(edit best, edit floors, route, stop)
  }
}

// Adds a message that ends at this stop, and keeps the longer route if it's the best so far.
// Returns the next stop that's worth trying, which skips any that a floor shows are out of reach.
fn Job.extend(self, edit best: List<Route?>, edit floors: Floors, route: Route, stop: Size) -> Int {
  spec count = route.stops.size + 1

  proved require @can_extend(best, route) and route.last_stop() < stop <= @cuts.size + 1
  proved require @are_floors(floors, count)
  claim @are_floors(floors, count)
  claim @are_routes(best, count) and improves(best, old best, count)
  claim result > stop and every tried in stop..result { @has_tried(best, route, tried) }
  claim stop == @end() or identical(best[@end()], (old best)[@end()])

  (place, from) = (route.stops.size + 1, route.last_stop())
  spent = route.price.plus(Price { cost: @cost_at(stop) })
  rival = price_to_beat(best, stop, place)
  goal: Goal = if rival is some(price) { :below(price.minus(spent)) } else { :any_price }

  floors[stop] = known_floor(floors, from, stop)
  if floors[stop] is some(floor) and floor.minimum.rules_out(goal) {
    proof floor_applies(self, floor, count, from)
    return floor.next_stop(stop)
  }

  // Not even a message that's free would make this route the best.
  if goal is :below(left) and left <= Price {} { return stop + 1 }

  match take @try_message(place, from, stop, goal) {
    :refused(floor) => {
      proof floor_applies(self, floor, count, from)
      floors[stop] = floor
      floor.next_stop(stop)
    }
    :sent(message) => {
      best[stop] = Route {
        stops: route.stops + [stop],
        messages: route.messages + [Frozen.of(message.adapted)],
        price: spent.plus(message.price),
      }

      stop + 1
    }
  }
}

// A route of this many messages is only worth having below this price, if it has a rival. Fewer
// losses don't make up for more messages, so against a route that has fewer of those, only the cost
// counts.
fn price_to_beat(best: [Route?], stop: Size, messages: Int) -> Price? {
  here = best[stop].map(rival => {
    if rival.stops.size == messages { rival.price } else { Price { cost: rival.price.cost } }
  })

  if stop == best.size - 1 { return here }
  finished = best[best.size - 1] else return here
  whole = Price { cost: finished.price.cost }
  if here is some(price) and price < whole { price } else { whole }
}

type Trial = sent(Priced) | refused(Floor)

// Looks for the cheapest message that meets the goal, has this place and lies between these stops.
fn Job.try_message(self, place: Size, from: Size, to: Size, goal: Goal) -> Trial {
  proved require @is_ready() and from < to <= @cuts.size + 1
  claim if result is :sent(message) {
    @sends(place, from, to, message.adapted)
      and message.price.cost == total_cost(message.adapted.losses)
      and @bounds_sending(message.price.cost, place, from, to)
      and if goal is :below(rival) { message.price.cost <= rival.cost }
  }

  claim if result is :refused(floor) {
    @is_floor(floor, place) and floor.holds_for(from, to) and floor.minimum.rules_out(goal)
  }

  (start, end) = (address(@cuts, from), address(@cuts, to))
  (stretch, depths) = (between(@record, start, end), CutDepths.between(start, end))
  proof cut_tree_is_alike(stretch, false, depths)
  prove cut_tree(stretch, false, depths) == @stretch(from, to)
  if is_overfull(stretch, @receiver) {
    floor = Floor { earliest: 0, from, to, latest: @end(), minimum: :nothing_fits }
    proof plain_keeps_text(@stretch(from, to))
    proof overfull_is_floor(self, floor, place)
    return :refused(floor)
  }

  reserved = @reserved(place, from, to)
  match take fit(stretch, depths, @receiver, @substitutes, goal, reserved) {
    :found(message) => :sent(message)
    :failed(minimum) => {
      floor = @widest_floor(stretch, from, to, minimum)
      proof widest_is_floor(self, floor, place, reserved)
      :refused(floor)
    }
  }
}
