// A record that's sent as several messages.

part routes, proofs/routes, proofs/series

import ./account { Loss }
import ./cuts { Cut, CutCosts, cuts_in }
import ./fitting { Adapted }
import ./receiver { Receiver }
import ./record { Part }
import ./search { NoFit }
import ./sending { Request, are_in_whole, is_made_from, series_cost }
import ./stretch { CutDepths, between, original_path }
import ./substitute { Substitute }

pub type MessageCount = Int where it >= 1

// The messages in order, and the cut between each one and the next. Every path in their losses is a
// path in the original record.
pub data Series { messages: List<Adapted>, cuts: List<Cut> }

pub fn Series.cost(self) -> Int {
  claim result == series_cost(self)

  @messages.sum(message => message.cost()) + @cuts.sum(cut => cut.cost)
}

// The record would fit, but only in more messages than are allowed. `needed` is the fewest that
// would do.
pub data TooManyMessages { needed: Size }

TooManyMessages is Shown {
  fn text(self) -> Text {
    "the record needs {@needed} messages, which is more than are allowed"
  }
}

pub fn cheapest_series(
  record: Part,
  receiver: Receiver,
  substitutes: [Substitute],
  costs: CutCosts,
  most: MessageCount,
) -> Series fails NoFit | TooManyMessages {
  spec request = Request { record, receiver, substitutes, cut_costs: costs }

  claim if receiver.accepts(record) {
    succeeds and result.cuts.is_empty() and result.messages == [Adapted { record, losses: [] }]
  }

  claim if succeeds { result.messages.size <= most }
  claim if succeeds { request.is_answered_by(result) }

  claim every other: Series {
    if request.is_met_by(other) and other.messages.size <= most {
      succeeds and series_cost(result) <= series_cost(other)
    }
  }

  claim every other: Series {
    if request.is_met_by(other) {
      succeeds or (fails TooManyMessages { needed } and needed <= other.messages.size)
    }
  }

  claim if fails TooManyMessages { needed } { needed > most and request.fits_in(needed) }

  if receiver.supports(record) {
    whole = Series { messages: [Adapted { record, losses: [] }], cuts: [] }
    proof supported_is_answered(request, whole)
    return whole
  }

  cuts = cuts_in(record, costs)
  job = Job { record, receiver, substitutes, cuts }
  proof allowed_are_spans(record, costs, cuts)
  routes = job.routes(most)
  proof best_beats_drafts(job, request, routes[job.end()], most)
  route = routes[job.end()] else fail blame_rest(job, routes)
  draft = draft_of(job, route)
  proof route_meets_request(job, request, route, draft)
  if draft.messages.size > most { fail TooManyMessages { needed: draft.messages.size } }
  with_original_paths(draft)
}

// In a draft, a loss's path is still a path in its own stretch.
fn draft_of(job: Job, route: Route) -> Series {
  cuts = route.stops[..route.stops.size - 1].map(stop => job.cuts[stop - 1])
  Series { messages: route.messages.map(message => message.value), cuts }
}

fn with_original_paths(draft: Series) -> Series {
  claim is_made_from(result, draft) and series_cost(result) == series_cost(draft)

  messages = List.filled_by(
    draft.messages.size,
    at => relocated(draft.messages[at], address(draft.cuts, at)),
  )
  Series { messages, cuts: draft.cuts }
}

fn relocated(message: Adapted, from: [Size]) -> Adapted {
  claim result.record == message.record and are_in_whole(result.losses, message.losses, from)
  claim total_cost(result.losses) == total_cost(message.losses)

  losses = message.losses.map(loss => Loss { ..loss, path: original_path(from, loss.path) })
  Adapted { ..message, losses }
}

// Finds the part at fault in what's left after the latest stop that can be reached.
fn blame_rest(job: Job, routes: [Route?]) -> NoFit {
  from = address(job.cuts, routes.find_last_where(route => route is not none) else 0)
  rest = between(job.record, from, [])
  fault = search.blame(rest, CutDepths.between(from, []), job.receiver, job.substitutes)
  NoFit { ..fault, path: original_path(from, fault.path) }
}
