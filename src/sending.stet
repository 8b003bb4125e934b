// What it means to send a record as several messages. Only claims use this file.

part proofs/sending

import ./account { Loss }
import ./cuts { Cut, CutCosts }
import ./cutting { Content, address_at, are_allowed_in_order, contents, path_in_whole, stretch_at }
import ./essentials { protected_text }
import ./fitting { Adapted }
import ./meaning { is_fitting, total_cost, tree_of }
import ./numbering { is_prefixed, written_number }
import ./receiver { Receiver }
import ./record { Part }
import ./series { Series }
import ./substitute { Substitute }

pub spec data Request {
  record: Part,
  receiver: Receiver,
  substitutes: List<Substitute>,
  cut_costs: CutCosts,
  is_numbered: Bool,
}

// What comes before the text of the message at this index, among `count`.
pub spec fn Request.prefix(self, at: Int, count: Int) -> List<u8> {
  if @is_numbered and count > 1 { written_number(at + 1, count) } else { [] }
}

// Whether the cuts are allowed, and each message's losses make its stretch fit, with room for any
// number. A *draft* has no numbers yet, and a loss's path is still a path in its own stretch.
pub spec fn Request.is_met_by(self, draft: Series) -> Bool {
  are_allowed_in_order(@record, @cut_costs, draft.cuts)
    and draft.messages.size == draft.cuts.size + 1
    and every at, message in draft.messages {
      stretch = stretch_at(@record, draft.cuts, at, at + 1)
      is_fitting(stretch, @receiver, @substitutes, message.losses, message.record)
        and @receiver.leaves_room(message.record, @prefix(at, draft.messages.size).char_count())
    }
}

// The series is a draft that meets the request, with its paths turned into the original's and
// any numbers added.
pub spec fn Request.is_answered_by(self, series: Series) -> Bool {
  any draft: Series { @is_met_by(draft) and @is_made_from(series, draft) }
}

pub spec fn Request.is_made_from(self, series: Series, draft: Series) -> Bool {
  series.cuts == draft.cuts
    and series.messages.size == draft.messages.size
    and every at, message in series.messages {
      is_prefixed(message.record, @prefix(at, draft.messages.size), draft.messages[at].record)
        and are_in_whole(message.losses, draft.messages[at].losses, address_at(draft.cuts, at))
    }
}

pub spec fn are_in_whole(losses: [Loss], in_stretch: [Loss], from: [Int]) -> Bool {
  losses.size == in_stretch.size and every at, loss in losses {
    loss.substitute == in_stretch[at].substitute
      and loss.path == path_in_whole(from, in_stretch[at].path)
  }
}

pub spec fn Request.fits_in(self, count: Int) -> Bool {
  any draft: Series { @is_met_by(draft) and draft.messages.size == count }
}

pub spec fn series_cost(series: Series) -> Int {
  series.messages.sum(message => total_cost(message.losses)) + series.cuts.sum(cut => cut.cost)
}

// All that the first `count` stretches say, in order.
pub spec fn stretch_contents(record: Part, cuts: [Cut], count: Int) -> List<Content> {
  if count <= 0 { return [] }
  stretch_contents(record, cuts, count - 1) + contents(stretch_at(record, cuts, count - 1, count))
}

pub spec fn essential_text(messages: [Adapted]) -> List<Int> {
  messages.flat_map(message => protected_text(tree_of(message.record, false)))
}

// Whether the cut at either end of this message passes through the original part at `path`.
pub spec fn is_cut_in(series: Series, message: Int, path: [Int]) -> Bool {
  passes_through(address_at(series.cuts, message), path)
    or passes_through(address_at(series.cuts, message + 1), path)
}

spec fn passes_through(address: [Int], path: [Int]) -> Bool {
  path.size < address.size and address[..path.size] == path
}
