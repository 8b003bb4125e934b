// Chooses where to cut. It's a search for the shortest path, whose stops are the record's start,
// each cut that's allowed and the record's end, and whose steps are messages.
//
// Each round adds one message. So the first round to reach a stop does so in the fewest messages,
// and a later round only replaces a route by costing less.

part of series

import ./frontier { Price }
import ./numbering { number }

// Stop 0 is the record's start, stop n is the nth of the cuts, and the last is the record's end.
data Job {
  record: read Part,
  receiver: read Receiver,
  substitutes: [Substitute],
  cuts: [Cut],
  erasing_costs: read ErasingCosts,
  // If messages are numbered, each leaves room for a number that shows this count.
  count: Size? = none,
}

fn Job.end(self) -> Size { @cuts.size + 1 }

fn address(cuts: [Cut], stop: Size) -> List<Size> {
  if cuts.get(stop - 1) is some(cut) { cut.path + [cut.offset] } else { [] }
}

fn Job.cost_at(self, stop: Size) -> Int {
  if @cuts.get(stop - 1) is some(cut) { cut.cost } else { 0 }
}

// How many characters the number takes, in a message that has this place and lies between these
// stops. A message that holds the whole record has no number.
fn Job.reserved(self, place: Size, from: Size, to: Size) -> Size {
  claim result == @number_room(place, from, to)

  count = @count else return 0
  if from == 0 and to == @end() { 0 } else { number(place, count).char_count() }
}

// A way to send the record as far as some stop. Each message has paths of its own, and ends at its
// entry in `stops`. The price includes the cut after the last message.
data Route { stops: List<Size> = [], messages: List<Frozen<Adapted>> = [], price: Price = Price {} }

fn Route.last_stop(self) -> Size { @stops.last() else 0 }

// A route to the end. If it's final, then allowing more messages wouldn't lead to a cheaper one.
data Finish { route: Route, is_final: Bool }

// Returns the best route that has at most `most` messages, or else one with the fewest that will
// do.
fn Job.best_route(self, most: Int) -> Finish fails DeadEnd {
  spec end = @cuts.size + 1

  proved require @is_ready() and most >= 1
  claim if fails { @is_hopeless() }
  claim if succeeds {
    @is_route(result.route, end) and @is_best(result.route, most)
  }

  claim if succeeds and result.is_final {
    every more: Int {
      if more >= most { @is_best(result.route, more) }
    }
  }

  // Only the limit on messages stops it sooner, and no route has more messages than stops.
  claim if succeeds and not result.is_final { most <= end }

  var round = @first_round()
  while not round.is_last(most) and not round.is_retracing() {
    invariant @is_round(round) and round.is_within(most)
    decreases end - round.sent

    round = @next_round(round)
  }

  // Finding cheaper ways to the same stops is wasted work if the end can't be reached.
  if round.is_retracing() and round.to_end() is none { @check_for_dead_end() }

  while not round.is_last(most) {
    invariant @is_round(round) and round.is_within(most)
    decreases end - round.sent

    round = @next_round(round)
  }

  proof last_round_is_best(self, round, most)
  route = round.to_end() else fail dead_end_of(round.best)
  Finish { route, is_final: round.starts.is_empty() }
}

// Where the search stands once a round has tried to finish each of its routes. Finishing comes
// before going on to the other stops, since a whole route rules out every dearer beginning.
data Round {
  // The best route so far to each stop.
  best: List<Route?>,
  floors: Floors,
  // The routes that this round extends, which each have `sent` messages.
  starts: List<Route>,
  sent: Size,
  // How many routes this round and the earlier ones have started from.
  start_count: Int,
  // What `best` was when the round began.
  earlier: ProofOnly<List<Route?>>,
}

fn Round.to_end(self) -> read Route? { @best[@best.size - 1] }

// Either no route is left to extend, or the record can be sent and no more messages are allowed.
// The routes that this round makes have one more message than those that it starts from.
fn Round.is_last(self, most: Int) -> Bool {
  @starts.is_empty() or (@to_end() is not none and @sent + 1 >= most)
}

// Whether there have been more routes than stops to start from, so that the search must be finding
// cheaper ways to stops that it had already reached.
fn Round.is_retracing(self) -> Bool { @start_count > @best.size - 1 }

fn Job.first_round(self) -> Round {
  proved require @is_ready()
  claim @is_round(result) and result.sent == 0 and result.earlier[@cuts.size + 1] is none

  var best = List<Route?>.filled(@end() + 1, none)
  best[0] = Route {}
  @begin_round(best, Floors.filled(@end() + 1, none), 0, 0)
}

// Extends the round's routes to every cut, which gives the next round its own.
fn Job.next_round(self, take round: Round) -> Round {
  proved require @is_round(round) and not round.starts.is_empty()
  claim @is_round(result) and result.sent == old round.sent + 1
  claim identical(result.earlier[@cuts.size + 1], (old round).best[@cuts.size + 1])

  spec finished = round.best
  sent = round.sent + 1
  for at, route in round.starts {
    invariant every it in round.starts[..at] { @has_tried_cuts(round.best, it) }

    spec before = round.best
    @extend_to_cuts(edit round.best, edit round.floors, route)
    proof stays_tried(self, round.best, before, sent)
  }

  proof {
    stays_tried(self, round.best, finished, sent)
    stays_tried(self, round.best, round.earlier, sent)
    round_covers_all(self, round.best, round.earlier, round.sent)
    floors_last(self, round.floors, sent)
  }

  @begin_round(take round.best, take round.floors, sent, round.start_count)
}

// Tries to finish each route that has `sent` messages, with one more.
fn Job.begin_round(
  self,
  take best: List<Route?>,
  take floors: Floors,
  sent: Size,
  started: Int,
) -> Round {
  spec end = @cuts.size + 1

  proved require @has_searched(best, sent) and @are_floors(floors, sent + 1)
  claim @is_round(result) and result.sent == sent and identical(result.earlier, old best)

  earlier: ProofOnly<List<Route?>> = proof_only(best)
  starts = latest_first(best[..@end()], sent)
  for at, route in starts {
    invariant @are_routes(best, sent + 1) and improves(best, earlier, sent + 1)
    invariant every it in starts[..at] { @has_tried(best, it, end) }

    _ = @extend(edit best, edit floors, route, @end())
  }

  start_count = started + starts.size
  Round { best, floors, starts, sent, start_count, earlier }
}

// Returns the routes that have this many messages. A tie goes to the route that's tried first, so
// those with the latest cuts come first.
fn latest_first(routes: [Route?], count: Size) -> List<Route> {
  claim every route in result {
    route.stops.size == count and any known in routes { identical(known, some(route)) }
  }

  claim every known in routes {
    if known is some(route) and route.stops.size == count {
      any it in result { identical(it, route) }
    }
  }

  var found = routes.filter_map(it => if it?.stops.size == count { it } else { none })
  found.sort_with((a, b) => a.stops > b.stops)
  found
}
