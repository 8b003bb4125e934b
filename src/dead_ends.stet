// Says which part is at fault when no number of messages would do.

part of series

// Finds the part at fault in what's left after the latest stop that can be reached.
fn blame_rest(job: Job, routes: [Route?]) -> NoFit {
  stop = routes.find_last_where(route => route is not none) else 0
  sent = routes[stop]?.stops.size else 0
  job.blame_after(stop, job.reserved_after(stop, sent))
}

// What's left is judged with the number that a message from there to the next stop would have.
fn Job.reserved_after(self, stop: Size, sent: Size) -> Size { @reserved(sent + 1, stop, stop + 1) }

fn Job.blame_after(self, stop: Size, reserved: Size) -> NoFit {
  from = address(@cuts, stop)
  rest = between(@record, from, [])
  fault = search.blame(rest, CutDepths.between(from, []), @receiver, @substitutes, reserved)
  NoFit { ..fault, path: original_path(from, fault.path) }
}

// Finds the same fault without the cheapest routes, which can take far longer to find than how far
// they lead. Returns none if the record can be sent, or if the fault depends on how many messages
// the cheapest route has.
fn Job.dead_end(self) -> NoFit? {
  proved require @is_ready()
  claim if result is not none { @is_hopeless() }

  fewest = @fewest_messages()
  if fewest[@end()] is not none { return none }
  proof unreached_is_hopeless(self, fewest)

  stop = fewest.find_last_where(count => count is not none) else 0
  var lengths = Set<Size>()
  for sent in (fewest[stop] else 0)..=stop { lengths.add(@reserved_after(stop, sent)) }
  faults = Set.of(lengths.map(reserved => @blame_after(stop, reserved)))
  if faults.keys() is [only] { only } else { none }
}

// Returns the fewest messages that lead to each stop, whatever they cost.
fn Job.fewest_messages(self) -> List<Size?> {
  spec end = @cuts.size + 1

  proved require @is_ready()
  claim @has_counted(result, end)

  var fewest = List<Size?>.filled(@end() + 1, none)
  fewest[0] = 0
  for from in 0..@end() {
    // Messages only lead forward, so the count for this stop is final.
    invariant @has_counted(fewest, from)

    if fewest[from] is some(sent) { @count_from(edit fewest, from, sent + 1) }
  }

  fewest
}

// Tries a message that has this place, from this stop to each that it would be a shorter way to.
fn Job.count_from(self, edit fewest: List<Size?>, from: Size, place: Size) {
  proved require @is_ready() and fewest.size == @cuts.size + 2
  claim are_no_more(fewest, old fewest, from) and @is_counted(fewest, place, from, fewest.size)

  var to = from + 1
  while to <= @end() {
    decreases max(@cuts.size + 2 - to, 0)

    if not (fewest[to] is some(known) and known <= place) {
      match @try_message(place, from, to, :any_price) {
        :sent(_) => fewest[to] = place
        :refused(floor) => to = floor.latest
      }
    }

    to += 1
  }
}
