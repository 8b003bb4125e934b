// No trip reaches a stop in fewer messages than were counted for it.

part of series

spec fn Job.is_hopeless(self) -> Bool {
  every trip: Trip { not (@can_make(trip) and trip.last().stop == @cuts.size + 1) }
}

spec fn takes_at_most(fewest: [Size?], stop: Int, count: Int) -> Bool {
  0 <= stop < fewest.size and fewest[stop] is some(known) and known <= count
}

// No count has risen, and those up to `from` are as they were.
spec fn are_no_more(later: [Size?], earlier: [Size?], from: Int) -> Bool {
  later.size == earlier.size and every stop, known in earlier {
    if stop <= from {
      later[stop] == known
    } else if known is some(count) {
      takes_at_most(later, stop, count)
    }
  }
}

// Each message that has this place and starts at `from` is counted, if it ends before `until`.
spec fn Job.is_counted(self, fewest: [Size?], place: Int, from: Int, until: Int) -> Bool {
  every to in 0..until {
    takes_at_most(fewest, to, place) or @bounds_sending(none, place, from, to)
  }
}

// Each message that starts before this stop is counted.
spec fn Job.has_counted(self, fewest: [Size?], until: Int) -> Bool {
  until < fewest.size == @cuts.size + 2 and fewest[0] == 0 and every from in 0..until {
    if fewest[from] is some(sent) { @is_counted(fewest, sent + 1, from, fewest.size) }
  }
}

proof fn trip_is_counted(job: Job, fewest: [Size?], trip: Trip) {
  require job.has_counted(fewest, job.cuts.size + 1), job.can_make(trip)
  decreases trip.arrivals.size
  claim takes_at_most(fewest, trip.last().stop, trip.arrivals.size)

  if trip.arrivals.size > 0 {
    from = trip.without_last().last().stop
    trip_is_counted(job, fewest, trip.without_last())
    if fewest[from] is some(sent) { digits_rise(sent + 1, trip.arrivals.size) }
  }
}

proof fn unreached_is_hopeless(job: Job, fewest: [Size?]) {
  require job.has_counted(fewest, job.cuts.size + 1), fewest[job.cuts.size + 1] is none
  claim job.is_hopeless()

  prove every trip: Trip {
    if job.can_make(trip) { trip.last().stop != job.cuts.size + 1 }
  } by {
    trip_is_counted(job, fewest, trip)
  }
}
