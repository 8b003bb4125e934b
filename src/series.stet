// A record that's sent as several messages.

import ./account { Loss }
import ./cuts { Cut, CutCosts, cuts_in }
import ./cutting
import ./fitting { Adapted }
import ./receiver { Receiver }
import ./record { Part }
import ./routes { Job, Route }
import ./search { NoFit }
import ./stretch { CutDepths, between, original_path }
import ./substitute { Substitute }

pub type MessageCount = Int where it >= 1

// The messages in order, and the cut between each one and the next. Every path in their losses is a
// path in the original record.
pub data Series { messages: List<Adapted>, cuts: List<Cut> }

pub fn Series.cost(self) -> Int {
  @messages.sum(message => message.cost()) + @cuts.sum(cut => cut.cost)
}

// The record would fit, but only in more messages than are allowed. `needed` is the fewest that
// would do.
pub data TooManyMessages { needed: Size }

TooManyMessages is Shown {
  fn text(self) -> Text {
    "the record needs {@needed} messages, which is more than are allowed"
  }
}

pub fn cheapest_series(
  record: Part,
  receiver: Receiver,
  substitutes: [Substitute],
  costs: CutCosts,
  most: MessageCount,
) -> Series fails NoFit | TooManyMessages {
  cuts = cuts_in(record, costs)
  job = Job { record, receiver, substitutes, cuts }
  proof cutting.allowed_are_spans(record, costs, cuts)
  routes = job.routes(most)
  route = routes[job.end()] else fail blame_rest(job, routes)
  if route.messages.size > most { fail TooManyMessages { needed: route.messages.size } }
  series_of(job, route)
}

fn series_of(job: Job, route: Route) -> Series {
  var messages = List<Adapted>()
  for at, message in route.messages {
    from = job.address(if at == 0 { 0 } else { route.stops[at - 1] })
    losses = message.losses.map(loss => Loss { ..loss, path: original_path(from, loss.path) })
    messages.push(Adapted { record: message.record, losses })
  }

  Series { messages, cuts: route.stops[..route.stops.size - 1].map(stop => job.cuts[stop - 1]) }
}

// Finds the part at fault in what's left after the latest stop that can be reached.
fn blame_rest(job: Job, routes: [Route?]) -> NoFit {
  from = job.address(routes.find_last_where(route => route is not none) else 0)
  rest = between(job.record, from, [])
  fault = search.blame(rest, CutDepths.between(from, []), job.receiver, job.substitutes)
  NoFit { ..fault, path: original_path(from, fault.path) }
}
