// A record that's sent as several messages.

part dead_ends, extending, floors, routes
part proofs/dead_ends, proofs/floors, proofs/routes, proofs/series

import ./account { Loss }
import ./cuts { Cut, CutCosts, cuts_in }
import ./fitting { Adapted }
import ./numbering { digit_count, digits_rise, with_number }
import ./receiver { Receiver }
import ./record { Part }
import ./search { NoFit }
import ./sending { Request, are_in_whole, series_cost }
import ./stretch { CutDepths, between, original_path }
import ./substitute { Substitute }

pub type MessageCount = Int where it >= 1

// The messages in order, and the cut between each one and the next. Every path in their losses is a
// path in the original record.
pub data Series { messages: List<Adapted>, cuts: List<Cut> }

pub fn Series.cost(self) -> Int {
  claim result == series_cost(self)

  @messages.sum(message => message.cost()) + @cuts.sum(cut => cut.cost)
}

// The record would fit, but only in more messages than are allowed. `needed` is the fewest that
// would do.
pub data TooManyMessages { needed: Size }

TooManyMessages is Shown {
  fn text(self) -> Text {
    "the record needs {@needed} messages, which is more than are allowed"
  }
}

pub fn cheapest_series(
  record: Part,
  receiver: Receiver,
  substitutes: [Substitute],
  costs: CutCosts,
  most: MessageCount,
  is_numbered: Bool,
) -> Series fails NoFit | TooManyMessages {
  spec request = Request { record, receiver, substitutes, cut_costs: costs, is_numbered }

  claim if receiver.accepts(record) {
    succeeds and result.cuts.is_empty() and result.messages == [Adapted { record, losses: [] }]
  }

  claim if succeeds { result.messages.size <= most }
  claim if succeeds { request.is_answered_by(result) }

  claim every other: Series {
    if request.is_met_by(other) and other.messages.size <= most {
      succeeds and series_cost(result) <= series_cost(other)
    }
  }

  claim every other: Series {
    if request.is_met_by(other) {
      succeeds or (fails TooManyMessages { needed } and needed <= other.messages.size)
    }
  }

  claim if fails TooManyMessages { needed } { needed > most and request.fits_in(needed) }

  if receiver.supports(record) {
    whole = Series { messages: [Adapted { record, losses: [] }], cuts: [] }
    proof supported_is_answered(request, whole)
    return whole
  }

  cuts = cuts_in(record, costs)
  erasing_costs = search.erasing_costs(substitutes)
  job = Job { record, receiver, substitutes, cuts, erasing_costs }
  proof allowed_are_spans(record, costs, cuts)
  asked: ProofOnly<Request> = proof_only(request)
  draft = if is_numbered { numbered_draft(job, most, asked) } else { plain_draft(job, most, asked) }
  if draft.messages.size > most { fail TooManyMessages { needed: draft.messages.size } }
  answer_from(draft, is_numbered)
}

fn plain_draft(job: Job, most: MessageCount, request: ProofOnly<Request>) -> Series fails NoFit {
  proved require is_job_for(job, request) and job.is_ready()
  proved require job.count is none and not request.is_numbered
  claim if succeeds { request.is_met_by(result) }
  claim every other: Series {
    if request.is_met_by(other) { succeeds and is_as_good_as(result, other, most) }
  }

  finish = job.best_route(most) catch dead_end {
    proof best_beats_drafts(job, request, none, most)
    fail job.fault_at(dead_end)
  }

  proof best_beats_drafts(job, request, finish.route, most)
  draft = draft_of(job, finish.route)
  proof route_meets_request(job, request, finish.route, draft)
  draft
}

// A number's length depends on the count, which depends on the room that the numbers leave. So this
// searches with room for a count of up to 9, then of up to 99, and so on. A longer count leaves
// less room, so a later search can only be cheaper by using more messages than the last one could.
fn numbered_draft(plain: Job, most: MessageCount, request: ProofOnly<Request>) -> Series
    fails NoFit {
  proved require is_job_for(plain, request) and plain.is_ready() and request.is_numbered
  claim if succeeds { request.is_met_by(result) }
  claim every other: Series {
    if request.is_met_by(other) { succeeds and is_as_good_as(result, other, most) }
  }

  var best: Series? = none, count: Size = 9
  loop {
    // Every count with fewer digits has been searched.
    spec searched = count / 10

    invariant count % 10 == 9 and digit_count(searched + 1) == digit_count(count)
    invariant if best is some(known) {
      request.is_met_by(known) and known.messages.size <= searched < most
    }

    invariant every other: Series {
      if request.is_met_by(other) and other.messages.size <= searched {
        best is some(known) and is_as_good_as(known, other, most)
      }
    }

    decreases max(plain.cuts.size + 3 - count, 0)

    job = Job { ..plain, count }
    prove every other: Series {
      if other.messages.size > searched { job.weighs(request, other) }
    } by {
      digits_rise(searched + 1, other.messages.size)
    }

    finish = job.best_route(min(most, count)) catch dead_end {
      proof best_beats_drafts(job, request, none, min(most, count))
      return best else fail job.fault_at(dead_end)
    }

    proof best_beats_drafts(job, request, finish.route, min(most, count))
    proof if finish.is_final { best_beats_drafts(job, request, finish.route, most) }
    if finish.route.stops.size <= count {
      draft = draft_of(job, finish.route)
      proof route_meets_request(job, request, finish.route, draft)
      if improves_on(draft, best, most) { best = draft }
    }

    can_use_more = count < most and not finish.is_final
    if best is some(found) and not can_use_more { return found }
    count = 10 * count + 9
  }
}

// A tie goes to the earlier search's draft, which has no more messages.
fn improves_on(draft: Series, earlier: Series?, most: MessageCount) -> Bool {
  rival = earlier else return true
  draft.messages.size <= most and draft.cost() < rival.cost()
}

// A draft has no numbers yet, and a loss's path is still a path in its own stretch.
fn draft_of(job: Job, route: Route) -> Series {
  cuts = route.stops[..route.stops.size - 1].map(stop => job.cuts[stop - 1])
  Series { messages: route.messages.map(message => message.value), cuts }
}

fn answer_from(draft: Series, is_numbered: Bool) -> Series {
  claim series_cost(result) == series_cost(draft)
  claim every request: Request {
    if request.is_numbered == is_numbered { request.is_made_from(result, draft) }
  }

  count = draft.messages.size
  messages = List.filled_by(count, at => {
    var message = relocated(draft.messages[at], address(draft.cuts, at))
    if is_numbered and count > 1 { message.record = with_number(message.record, at + 1, count) }
    message
  })

  Series { messages, cuts: draft.cuts }
}

fn relocated(message: Adapted, from: [Size]) -> Adapted {
  claim result.record == message.record and are_in_whole(result.losses, message.losses, from)
  claim total_cost(result.losses) == total_cost(message.losses)

  losses = message.losses.map(loss => Loss { ..loss, path: original_path(from, loss.path) })
  Adapted { ..message, losses }
}
