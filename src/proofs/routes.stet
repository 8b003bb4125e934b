// Every route that's kept is real, and after each round, no way to reach a stop in that many
// messages is cheaper than what's known.

part of series

import ../cutting { address_at, are_spans, stretch_at, stretch_grows }
import ../essentials { plain_keeps_text, protected_text }
import ../meaning { Tree, given_tree, is_fitting, total_cost }
import ../numbering { number_length }
import ../overfull { cannot_hold, overfull_never_fits }
import ../stretch { cut_tree_is_alike }

spec fn Job.stretch(self, from: Int, to: Int) -> Tree { stretch_at(@record, @cuts, from, to) }

// The cuts are in order, and the costs of erasing are those of these substitutes.
spec fn Job.is_ready(self) -> Bool {
  are_spans(given_tree(@record, false), @cuts) and are_erasing_costs(@erasing_costs, @substitutes)
}

spec fn Job.toll(self, stop: Int) -> Int {
  if @cuts.get(stop - 1) is some(cut) { cut.cost } else { 0 }
}

// Whether this message is a way to send what lies between two stops.
spec fn Job.fits(self, from: Int, to: Int, message: Adapted) -> Bool {
  0 <= from < to <= @cuts.size + 1
    and is_fitting(@stretch(from, to), @receiver, @substitutes, message.losses, message.record)
}

// The same, with room for the number that it has at this place in the series.
spec fn Job.sends(self, place: Int, from: Int, to: Int, message: Adapted) -> Bool {
  @fits(from, to, message) and @receiver.leaves_room(message.record, @number_room(place, from, to))
}

spec fn Job.number_room(self, place: Int, from: Int, to: Int) -> Int {
  count = @count else return 0
  if from == 0 and to == @cuts.size + 1 { 0 } else { number_length(place, count) }
}

spec fn Route.start_of(self, at: Int) -> Int { @stops.get(at - 1) else 0 }

spec fn Job.is_route(self, route: Route, stop: Int) -> Bool {
  route.messages.size == route.stops.size <= stop
    and route.start_of(route.stops.size) == stop
    and route.price.cost
      == route.messages.sum(it => total_cost(it.losses)) + route.stops.sum(it => @toll(it))
    and every at, message in route.messages {
      @sends(at + 1, route.start_of(at), route.stops[at], message)
    }
}

// Each route leads to its own stop, in at most this many messages.
spec fn Job.are_routes(self, best: [Route?], count: Int) -> Bool {
  best.size == @cuts.size + 2 and every stop, known in best {
    if known is some(route) { @is_route(route, stop) and route.stops.size <= count }
  }
}

spec fn Job.can_extend(self, best: [Route?], route: Route) -> Bool {
  stop = route.start_of(route.stops.size)
  @is_ready()
    and @are_routes(best, route.stops.size + 1)
    and @is_route(route, stop)
    and stop <= @cuts.size
}

// To have sent the record as far as a stop, at this cost in all.
spec data Arrival { stop: Int, cost: Int }

// Any way to send some of the record, with an arrival for each message.
spec data Trip { arrivals: List<Arrival> }

spec fn Trip.last(self) -> Arrival { @arrivals.last() else Arrival { stop: 0, cost: 0 } }

spec fn Trip.without_last(self) -> Trip {
  Trip { arrivals: @arrivals[..max(@arrivals.size - 1, 0)] }
}

spec fn Job.can_make(self, trip: Trip) -> Bool {
  decreases trip.arrivals.size

  if trip.arrivals.size == 0 { return true }
  @can_make(trip.without_last())
    and @leads_to(trip.arrivals.size, trip.without_last().last(), trip.last())
}

spec fn Job.leads_to(self, place: Int, earlier: Arrival, later: Arrival) -> Bool {
  any message: Adapted {
    @sends(place, earlier.stop, later.stop, message)
      and later.cost == earlier.cost + @toll(later.stop) + total_cost(message.losses)
  }
}

spec fn costs_at_most(best: [Route?], stop: Int, cost: Int) -> Bool {
  0 <= stop < best.size and best[stop] is some(route) and route.price.cost <= cost
}

// There's no need for a route to this stop at this cost.
spec fn covers(best: [Route?], stop: Int, cost: Int) -> Bool {
  costs_at_most(best, stop, cost) or costs_at_most(best, best.size - 1, cost)
}

spec fn Job.covers_all(self, best: [Route?], count: Int) -> Bool {
  every trip: Trip {
    if @can_make(trip) and trip.arrivals.size <= count {
      covers(best, trip.last().stop, trip.last().cost)
    }
  }
}

// Nothing would be gained by extending the route to this stop.
spec fn Job.has_tried(self, best: [Route?], route: Route, stop: Int) -> Bool {
  every message: Adapted {
    if @sends(route.stops.size + 1, route.start_of(route.stops.size), stop, message) {
      covers(best, stop, route.price.cost + @toll(stop) + total_cost(message.losses))
    }
  }
}

spec fn Job.has_tried_cuts(self, best: [Route?], route: Route) -> Bool {
  every stop in 0..=@cuts.size { @has_tried(best, route, stop) }
}

// Each route that has fewer messages than this has been tried to every stop.
spec fn Job.has_tried_all(self, best: [Route?], routes: [Route?], count: Int) -> Bool {
  every known in routes {
    if known is some(route) and route.stops.size < count {
      @has_tried_cuts(best, route) and @has_tried(best, route, @cuts.size + 1)
    }
  }
}

// Each route is as it was, or has given way to one of this many messages that's no dearer.
spec fn improves(later: [Route?], earlier: [Route?], count: Int) -> Bool {
  later.size == earlier.size and every stop in 0..later.size {
    identical(later[stop], earlier[stop])
      or (later[stop] is some(route)
        and route.stops.size == count
        and if earlier[stop] is some(rival) { route.price.cost <= rival.price.cost })
  }
}

// Every route that has at most `sent` messages has been weighed.
spec fn Job.has_searched(self, best: [Route?], sent: Int) -> Bool {
  @is_ready()
    and 0 <= sent <= @cuts.size + 1
    and @are_routes(best, sent)
    and @covers_all(best, sent)
    and @has_tried_all(best, best, sent)
}

// The round starts from just the routes that have `sent` messages, and has tried to finish each.
spec fn Job.is_round(self, round: Round) -> Bool {
  end = @cuts.size + 1
  @has_searched(round.earlier, round.sent)
    and @are_routes(round.best, round.sent + 1)
    and @are_floors(round.floors, round.sent + 1)
    and improves(round.best, round.earlier, round.sent + 1)
    and (if round.starts.size == 0 { identical(round.best, round.earlier) })
    and (every route in round.starts {
      route.stops.size == round.sent
        and @has_tried(round.best, route, end)
        and any known in round.earlier[..end] { identical(known, some(route)) }
    })
    and every known in round.earlier[..end] {
      if known is some(route) and route.stops.size == round.sent {
        any it in round.starts { identical(it, route) }
      }
    }
}

// The search only goes past `most` messages while it has no route to the end.
spec fn Round.is_within(self, most: Int) -> Bool {
  @earlier.last() is not some(some(_)) or @sent < most
}

proof fn stays_tried(job: Job, later: [Route?], earlier: [Route?], count: Int) {
  require improves(later, earlier, count)
  claim every route: Route {
    every stop in 0..=job.cuts.size + 1 {
      if job.has_tried(earlier, route, stop) { job.has_tried(later, route, stop) }
    }
  }
}

// A trip is covered once every route from the round before has been tried to its stop.
proof fn round_covers(job: Job, later: [Route?], earlier: [Route?], count: Int, trip: Trip) {
  require job.is_ready(), job.are_routes(earlier, count), job.covers_all(earlier, count), count >= 0
  require improves(later, earlier, count + 1), job.can_make(trip), trip.arrivals.size <= count + 1
  require every known in earlier {
    if known is some(route) { job.has_tried(later, route, trip.last().stop) }
  }

  claim covers(later, trip.last().stop, trip.last().cost)

  if trip.arrivals.size > 0 {
    before = trip.without_last().last()

    // The route that's known has no more messages than the trip, so its next number is no longer.
    if earlier[before.stop] is some(route) { digits_rise(route.stops.size + 1, count + 1) }
  }
}

proof fn round_covers_all(job: Job, later: [Route?], earlier: [Route?], count: Int) {
  require job.is_ready(), job.are_routes(earlier, count), job.covers_all(earlier, count), count >= 0
  require improves(later, earlier, count + 1), job.has_tried_all(later, earlier, count + 1)
  claim job.covers_all(later, count + 1)

  prove every trip: Trip {
    if job.can_make(trip) and trip.arrivals.size <= count + 1 {
      covers(later, trip.last().stop, trip.last().cost)
    }
  } by {
    round_covers(job, later, earlier, count, trip)
  }
}

// Once a round has nothing new to try, nor would any later one.
proof fn stays_covered(job: Job, best: [Route?], count: Int, more: Int) {
  require job.is_ready(), job.are_routes(best, count), job.covers_all(best, count), count >= 0
  require job.has_tried_all(best, best, count + 1)
  decreases max(more - count, 0)
  claim job.covers_all(best, more)

  if count < more {
    round_covers_all(job, best, best, count)
    stays_covered(job, best, count + 1, more)
  }
}

// If the whole record can be sent at all, a route was found. It's the cheapest within `most`
// messages, or else has the fewest.
spec fn Job.is_best(self, found: Route?, most: Int) -> Bool {
  every trip: Trip {
    if @can_make(trip) and trip.last().stop == @cuts.size + 1 { beats(found, trip, most) }
  }
}

spec fn beats(found: Route?, trip: Trip, most: Int) -> Bool {
  found is some(route)
    and route.stops.size <= max(most, trip.arrivals.size)
    and if trip.arrivals.size <= most { route.price.cost <= trip.last().cost }
}

proof fn exhausted_is_best(job: Job, best: [Route?], count: Int, most: Int) {
  require job.is_ready(), job.are_routes(best, count), job.covers_all(best, count), count >= 0
  require job.has_tried_all(best, best, count + 1), best[best.size - 1] is none or count <= most
  claim job.is_best(best[best.size - 1], most)

  prove every trip: Trip {
    if job.can_make(trip) and trip.last().stop == job.cuts.size + 1 {
      beats(best[best.size - 1], trip, most)
    }
  } by {
    stays_covered(job, best, count, trip.arrivals.size)
  }
}

proof fn full_is_best(job: Job, later: [Route?], earlier: [Route?], count: Int, most: Int) {
  spec end = job.cuts.size + 1

  require job.is_ready(), job.are_routes(earlier, count), job.covers_all(earlier, count), count >= 0
  require improves(later, earlier, count + 1), later[end] is not none, count + 1 >= most
  require earlier[end] is none or count < most
  require every known in earlier {
    if known is some(route) { job.has_tried(later, route, end) }
  }

  claim job.is_best(later[end], most)

  prove every trip: Trip {
    if job.can_make(trip) and trip.last().stop == end { beats(later[end], trip, most) }
  } by {
    if trip.arrivals.size <= count + 1 { round_covers(job, later, earlier, count, trip) }
  }
}

proof fn last_round_is_best(job: Job, round: Round, most: Int) {
  spec found = round.best[job.cuts.size + 1]

  require job.is_round(round), round.is_within(most), round.is_last(most)

  claim job.is_best(found, most)
  claim every more: Int {
    if round.starts.size == 0 and more >= most { job.is_best(found, more) }
  } by {
    if round.starts.size == 0 and more >= most {
      exhausted_is_best(job, round.best, round.sent, more)
    }
  }

  if round.starts.size == 0 {
    exhausted_is_best(job, round.best, round.sent, most)
  } else {
    stays_tried(job, round.best, round.earlier, round.sent + 1)
    full_is_best(job, round.best, round.earlier, round.sent, most)
  }
}
