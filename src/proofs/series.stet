// A route is a way to send the record, and every way to send it is one that the search weighed.

part of series

import ../cuts { are_all_cuts }
import ../cutting { address_of, allowed_are_spans }
import ../numbering { number_is_counted }
import ../wordless

spec fn is_job_for(job: Job, request: Request) -> Bool {
  job.record == request.record
    and identical(job.receiver, request.receiver)
    and job.substitutes == request.substitutes
    and are_all_cuts(request.record, request.cut_costs, job.cuts)
}

// The job reserves no more room than this draft's numbers take, so its search weighs the draft.
spec fn Job.weighs(self, request: Request, draft: Series) -> Bool {
  if @count is some(count) {
    request.is_numbered and digit_count(count) <= digit_count(draft.messages.size)
  }
}

// It's no dearer within `most` messages, or else has no more of them.
spec fn is_as_good_as(draft: Series, other: Series, most: Int) -> Bool {
  draft.messages.size <= max(most, other.messages.size)
    and if other.messages.size <= most { series_cost(draft) <= series_cost(other) }
}

spec fn is_draft_of(draft: Series, job: Job, route: Route) -> Bool {
  draft.messages.size == route.messages.size == route.stops.size == draft.cuts.size + 1
    and (every at, message in draft.messages { message == route.messages[at].value })
    and every at, cut in draft.cuts { job.cuts.get(route.stops[at] - 1) == cut }
}

proof fn stops_rise(job: Job, route: Route, i: Int, j: Int) {
  require job.is_route(route, job.cuts.size + 1), 0 <= i < j < route.stops.size
  decreases j
  claim 0 < route.stops[i] < route.stops[j]

  if i + 1 < j { stops_rise(job, route, i, j - 1) }
}

proof fn route_meets_request(job: Job, request: Request, route: Route, draft: Series) {
  require is_job_for(job, request),
    job.is_route(route, job.cuts.size + 1),
    is_draft_of(draft, job, route)
  require if request.is_numbered { job.count is some(count) and route.stops.size <= count }
  claim request.is_met_by(draft) and series_cost(draft) == route.price.cost

  prove every j in 0..draft.cuts.size {
    every i in 0..j { address_of(draft.cuts[i]) < address_of(draft.cuts[j]) }
  } by {
    stops_rise(job, route, i, j)
  }

  prove every at in 0..=draft.cuts.size + 1 {
    address_at(draft.cuts, at) == address_at(job.cuts, route.start_of(at))
  }

  prove every at in 0..draft.messages.size {
    request.prefix(at, draft.messages.size).char_count()
      <= job.number_room(at + 1, route.start_of(at), route.stops[at])
  } by {
    number_is_counted(at + 1, draft.messages.size)
    digits_rise(draft.messages.size, job.count else 0)
  }

  prove draft.cuts.sum(cut => cut.cost) == route.stops[..draft.cuts.size].sum(it => job.toll(it))
}

// Where one of a draft's own stops is among the job's.
spec fn stop_for(job: Job, draft: Series, own: Int) -> Int {
  if own <= 0 { return 0 }
  cut = draft.cuts.get(own - 1) else return job.cuts.size + 1
  1 + (job.cuts.find_where(it => address_of(it) == address_of(cut)) else 0)
}

proof fn stop_is_listed(job: Job, request: Request, draft: Series, own: Int) {
  spec stop = stop_for(job, draft, own)

  require is_job_for(job, request), request.is_met_by(draft), 0 <= own <= draft.cuts.size + 1

  claim 0 <= stop <= job.cuts.size + 1 and job.cuts.get(stop - 1) == draft.cuts.get(own - 1)
}

// The trip that a draft's first few messages make.
spec fn trip_for(job: Job, draft: Series, count: Int) -> Trip {
  if count <= 0 or count > draft.messages.size { return Trip { arrivals: [] } }

  cost = draft.messages[..count].sum(message => total_cost(message.losses))
    + draft.cuts[..min(count, draft.cuts.size)].sum(cut => cut.cost)
  arrival = Arrival { stop: stop_for(job, draft, count), cost }
  Trip { arrivals: trip_for(job, draft, count - 1).arrivals + [arrival] }
}

proof fn draft_is_a_trip(job: Job, request: Request, draft: Series, count: Int) {
  spec trip = trip_for(job, draft, count)

  require is_job_for(job, request), request.is_met_by(draft), 0 <= count <= draft.messages.size
  require job.weighs(request, draft)

  claim job.can_make(trip) and trip.arrivals.size == count

  if count > 0 {
    earlier = trip_for(job, draft, count - 1)
    draft_is_a_trip(job, request, draft, count - 1)
    stop_is_listed(job, request, draft, count - 1)
    stop_is_listed(job, request, draft, count)
    prove trip.without_last() == earlier
    prove earlier.last().stop == stop_for(job, draft, count - 1) < stop_for(job, draft, count)
    number_is_counted(count, draft.messages.size)
    prove job.sends(count, earlier.last().stop, trip.last().stop, draft.messages[count - 1])
    prove trip.last().cost
      == earlier.last().cost
        + job.toll(trip.last().stop)
        + total_cost(draft.messages[count - 1].losses)
  }
}

proof fn best_beats_drafts(job: Job, request: Request, found: Route?, most: Int) {
  require is_job_for(job, request), job.is_best(found, most)
  claim every draft: Series {
    if request.is_met_by(draft) and job.weighs(request, draft) {
      found is some(route)
        and route.stops.size <= max(most, draft.messages.size)
        and if draft.messages.size <= most { route.price.cost <= series_cost(draft) }
    }
  } by {
    draft_is_a_trip(job, request, draft, draft.messages.size)
  }
}

// A supported record is its own only message.
proof fn supported_is_answered(request: Request, series: Series) {
  require request.receiver.accepts(request.record), series.cuts.size == 0, series.messages.size == 1
  require series.messages[0].record == request.record, series.messages[0].losses.size == 0
  claim request.is_answered_by(series)
  claim every draft: Series {
    if request.is_met_by(draft) { series_cost(series) <= series_cost(draft) }
  } by {
    allowed_are_spans(request.record, request.cut_costs, draft.cuts)
  }

  meaning.no_losses_change_nothing(meaning.tree_of(request.record, false), [])
  wordless.no_losses_keep_wordless(request.record)
}
