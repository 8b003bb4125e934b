// Chooses where to cut. It's a search for the shortest path, whose stops are the record's start,
// each cut that's allowed and the record's end, and whose steps are messages.
//
// Each round adds one message. So the first round to reach a stop does so in the fewest messages,
// and a later round only replaces a route by costing less.

import ./cuts { Cut }
import ./fitting { Adapted, fit, price_of }
import ./frontier { Price }
import ./receiver { Receiver }
import ./record { Part }
import ./room { is_overfull }
import ./stretch { CutDepths, between }
import ./substitute { Substitute }

// Stop 0 is the record's start, stop n is the nth of the cuts, and the last is the record's end.
pub data Job { record: read Part, receiver: read Receiver, substitutes: [Substitute], cuts: [Cut] }

pub fn Job.end(self) -> Size { @cuts.size + 1 }

pub fn Job.address(self, stop: Size) -> List<Size> {
  if @cuts.get(stop - 1) is some(cut) { cut.path + [cut.offset] } else { [] }
}

fn Job.cost_at(self, stop: Size) -> Int {
  if @cuts.get(stop - 1) is some(cut) { cut.cost } else { 0 }
}

// A way to send the record as far as some stop. Each message has paths of its own, and ends at its
// entry in `stops`. The price includes the cut after the last message.
pub data Route {
  stops: List<Size> = [],
  messages: List<Frozen<Adapted>> = [],
  price: Price = Price {},
}

// Returns a route to each stop that was reached. The one to the end is the best of those that have
// at most `most` messages, or else it has the fewest that will do. If there's none, every stop that
// can be reached has a route.
pub fn Job.routes(self, most: Int) -> List<Route?> {
  var best = List<Route?>.filled(@end() + 1, none)
  best[0] = Route {}
  for sent in 0..@end() {
    var newest = best[..@end()].filter_map(it => if it?.stops.size == sent { it } else { none })
    if newest.is_empty() { break }

    // A tie goes to the route that's tried first, so that has to be the one with the latest cuts.
    newest.sort_with((a, b) => a.stops > b.stops)

    // Finishing comes first, since a whole route rules out every dearer beginning.
    for route in newest { @extend(edit best, route, @end()) }
    if best[@end()] is not none and sent + 1 >= most { break }

    for route in newest {
      for stop in route.last_stop() + 1..@out_of_reach(route.last_stop()) {
        @extend(edit best, route, stop)
      }
    }
  }

  best
}

fn Route.last_stop(self) -> Size { @stops.last() else 0 }

// Returns the first cut that's too far for a message from this stop to hold the essential text, or
// else the end. Every later cut is too far as well.
fn Job.out_of_reach(self, start: Size) -> Size {
  from = @address(start)
  within_reach = (@cuts.size - start).partition_point(skipped => {
    not is_overfull(between(@record, from, @address(start + 1 + skipped)), @receiver)
  })

  start + 1 + within_reach
}

// Adds a message that ends at this stop, and keeps the longer route if it's the best so far.
fn Job.extend(self, edit best: List<Route?>, route: Route, stop: Size) {
  spent = route.price.plus(Price { cost: @cost_at(stop) })
  below = price_to_beat(best, stop, route.stops.size + 1).map(rival => rival.minus(spent))
  if below is some(left) and left <= Price {} { return }

  (from, to) = (@address(route.last_stop()), @address(stop))
  stretch = between(@record, from, to)
  message = fit(stretch, CutDepths.between(from, to), @receiver, @substitutes, below) else return
  best[stop] = Route {
    stops: route.stops + [stop],
    messages: route.messages + [Frozen.of(message)],
    price: spent.plus(price_of(message)),
  }
}

// A route of this many messages is only worth having below this price. Fewer losses don't make up
// for more messages, so against a route that has fewer of those, only the cost counts.
fn price_to_beat(best: [Route?], stop: Size, messages: Int) -> Price? {
  here = best[stop].map(rival => {
    if rival.stops.size == messages { rival.price } else { Price { cost: rival.price.cost } }
  })

  if stop == best.size - 1 { return here }
  finished = best[best.size - 1] else return here
  whole = Price { cost: finished.price.cost }
  if here is some(price) and price < whole { price } else { whole }
}
