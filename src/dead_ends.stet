// Says which part is at fault when no number of messages would do.

part of series

// The record can only be sent as far as this stop, which takes `sent` messages. Finding the part at
// fault takes a search of its own, so that's put off in case the caller has no use for it.
data DeadEnd { stop: Size, sent: Size, known_fault: NoFit? = none }

// This is for a search that has run out of routes to extend.
fn dead_end_of(best: [Route?]) -> DeadEnd {
  stop = best.find_last_where(route => route is not none) else 0
  DeadEnd { stop, sent: best[stop]?.stops.size else 0 }
}

// Finds the part at fault in what's left after a dead end.
fn Job.fault_at(self, dead_end: DeadEnd) -> NoFit {
  if dead_end.known_fault is some(fault) { return fault }
  @blame_after(dead_end.stop, @reserved_after(dead_end.stop, dead_end.sent))
}

// What's left is judged with the number that a message from there to the next stop would have.
fn Job.reserved_after(self, stop: Size, sent: Size) -> Size { @reserved(sent + 1, stop, stop + 1) }

fn Job.blame_after(self, stop: Size, reserved: Size) -> NoFit {
  from = address(@cuts, stop)
  rest = between(@record, from, [])
  fault = search.blame(rest, CutDepths.between(from, []), @receiver, @substitutes, reserved)
  NoFit { ..fault, path: original_path(from, fault.path) }
}

// Looks for a dead end without the cheapest routes, which can take far longer to find than how far
// they lead. It lets one pass if the fault depends on how many messages the cheapest route has.
fn Job.check_for_dead_end(self) fails DeadEnd {
  proved require @is_ready()
  claim if fails { @is_hopeless() }

  fewest = @fewest_messages()
  if fewest[@end()] is not none { return }
  proof unreached_is_hopeless(self, fewest)

  stop = fewest.find_last_where(count => count is not none) else 0
  sent = fewest[stop] else 0
  var lengths = Set<Size>()
  for count in sent..=stop { lengths.add(@reserved_after(stop, count)) }
  faults = Set.of(lengths.map(reserved => @blame_after(stop, reserved)))
  if faults.keys() is [only] { fail DeadEnd { stop, sent, known_fault: only } }
}

// Returns the fewest messages that lead to each stop, whatever they cost.
fn Job.fewest_messages(self) -> List<Size?> {
  spec end = @cuts.size + 1

  proved require @is_ready()
  claim @has_counted(result, end)

  var fewest = List<Size?>.filled(@end() + 1, none)
  fewest[0] = 0
  for from in 0..@end() {
    // Messages only lead forward, so the count for this stop is final.
    invariant @has_counted(fewest, from)

    if fewest[from] is some(sent) { @count_from(edit fewest, from, sent + 1) }
  }

  fewest
}

// Tries a message that has this place, from this stop to each that it would be a shorter way to.
fn Job.count_from(self, edit fewest: List<Size?>, from: Size, place: Size) {
  proved require @is_ready() and fewest.size == @cuts.size + 2
  claim are_no_more(fewest, old fewest, from) and @is_counted(fewest, place, from, fewest.size)

  var to = from + 1
  while to <= @end() {
    decreases max(@cuts.size + 2 - to, 0)

    if not (fewest[to] is some(known) and known <= place) {
      match @try_message(place, from, to, :any_price) {
        :sent(_) => fewest[to] = place
        :refused(floor) => to = floor.latest
      }
    }

    to += 1
  }
}
