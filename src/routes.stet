// Chooses where to cut. It's a search for the shortest path, whose stops are the record's start,
// each cut that's allowed and the record's end, and whose steps are messages.
//
// Each round adds one message. So the first round to reach a stop does so in the fewest messages,
// and a later round only replaces a route by costing less.

part of series

import ./frontier { Price }
import ./numbering { number }

// Stop 0 is the record's start, stop n is the nth of the cuts, and the last is the record's end.
data Job {
  record: read Part,
  receiver: read Receiver,
  substitutes: [Substitute],
  cuts: [Cut],
  erasing_costs: read ErasingCosts,
  // If messages are numbered, each leaves room for a number that shows this count.
  count: Size? = none,
}

fn Job.end(self) -> Size { @cuts.size + 1 }

fn address(cuts: [Cut], stop: Size) -> List<Size> {
  if cuts.get(stop - 1) is some(cut) { cut.path + [cut.offset] } else { [] }
}

fn Job.cost_at(self, stop: Size) -> Int {
  if @cuts.get(stop - 1) is some(cut) { cut.cost } else { 0 }
}

// How many characters the number takes, in a message that has this place and lies between these
// stops. A message that holds the whole record has no number.
fn Job.reserved(self, place: Size, from: Size, to: Size) -> Size {
  claim result == @number_room(place, from, to)

  count = @count else return 0
  if from == 0 and to == @end() { 0 } else { number(place, count).char_count() }
}

// A way to send the record as far as some stop. Each message has paths of its own, and ends at its
// entry in `stops`. The price includes the cut after the last message.
data Route { stops: List<Size> = [], messages: List<Frozen<Adapted>> = [], price: Price = Price {} }

fn Route.last_stop(self) -> Size { @stops.last() else 0 }

// Returns a route to each stop that was reached. The one to the end is the best of those that have
// at most `most` messages, or else it has the fewest that will do. If there's none, every stop that
// can be reached has a route, unless this fails on finding that out early.
fn Job.routes(self, most: Int) -> List<Route?> fails NoFit {
  spec end = @cuts.size + 1

  proved require @is_ready() and most >= 1
  claim if fails { @is_hopeless() }
  claim if succeeds { @are_routes(result, end) and @is_best(result[end], most) }
  claim if succeeds and not is_near_limit(result, most) {
    every more: Int {
      if more >= most { @is_best(result[end], more) }
    }
  }

  var best = List<Route?>.filled(@end() + 1, none)
  best[0] = Route {}
  var floors = Floors.filled(@end() + 1, none), sent: Size = 0, tried = 0
  loop {
    invariant @are_routes(best, sent)
      and @covers_all(best, sent)
      and @has_tried_all(best, best, sent)
    invariant sent <= end and (best[end] is none or sent < most)
    invariant @are_floors(floors, sent + 1)
    decreases end - sent

    spec earlier = best
    newest = latest_first(best[..@end()], sent)
    if newest.is_empty() {
      prove every more: Int {
        if more >= most { @is_best(best[end], more) }
      } by {
        exhausted_is_best(self, best, sent, more)
      }

      return best
    }

    // Finishing comes first, since a whole route rules out every dearer beginning.
    for at, route in newest {
      invariant @are_routes(best, sent + 1) and improves(best, earlier, sent + 1)
      invariant every it in newest[..at] { @has_tried(best, it, end) }
      invariant @are_floors(floors, sent + 1)

      spec before = best
      _ = @extend(edit best, edit floors, route, @end())
      proof stays_tried(self, best, before, sent + 1)
    }

    if best[@end()] is not none and sent + 1 >= most {
      proof last_round_is_best(self, best, earlier, sent, most)
      return best
    }

    // To try more routes than there are stops, the search must be finding cheaper ways to stops
    // that it has already reached. That's wasted if the end can't be reached, so it checks, once.
    is_time_to_check = best[@end()] is none and tried <= @end() < tried + newest.size
    if is_time_to_check and @dead_end() is some(fault) { fail fault }
    tried += newest.size

    spec finished = best
    for at, route in newest {
      invariant every it in newest[..at] { @has_tried_cuts(best, it) }

      spec before = best
      @extend_to_cuts(edit best, edit floors, route)
      proof stays_tried(self, best, before, sent + 1)
    }

    proof {
      stays_tried(self, best, finished, sent + 1)
      stays_tried(self, best, earlier, sent + 1)
      round_covers_all(self, best, earlier, sent)
      floors_last(self, floors, sent + 1)
    }

    sent += 1
  }
}

// Unless this is true, the search ran out of routes to try before it ran out of messages.
fn is_near_limit(routes: [Route?], most: Int) -> Bool {
  routes.any(known => known is some(route) and route.stops.size + 1 >= most)
}

// Returns the routes that have this many messages. A tie goes to the route that's tried first, so
// those with the latest cuts come first.
fn latest_first(routes: [Route?], count: Size) -> List<Route> {
  claim every route in result {
    route.stops.size == count and any known in routes { identical(known, some(route)) }
  }

  claim every known in routes {
    if known is some(route) and route.stops.size == count {
      any it in result { identical(it, route) }
    }
  }

  var found = routes.filter_map(it => if it?.stops.size == count { it } else { none })
  found.sort_with((a, b) => a.stops > b.stops)
  found
}
