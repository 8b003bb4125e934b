// No way of sending a record loses anything essential, drops a piece or is too much for the
// receiver.

part of sending

import ../cutting {
  allowed_are_spans, contents_before, contents_have_text, is_span, protected_among, stretch_adds_up,
  stretch_of,
}
import ../essentials {
  fitting_keeps_text, is_subsequence, removes_nothing_essential, replay_removes_nothing,
  subsequences_join,
}
import ../meaning { given_tree }
import ../numbering { number_is_counted, prefix_keeps_text, room_is_exact }
import ../stretch { stretch_by_children, within_child }
import ../substitute { Change }

pub proof fn nothing_is_lost(request: Request, series: Series) {
  require request.is_answered_by(series)
  claim keeps_everything(request.record, series)

  prove every draft: Series {
    if request.is_met_by(draft) and request.is_made_from(series, draft) {
      keeps_everything(request.record, series)
    }
  } by {
    messages_add_up(request, series, draft, draft.messages.size)
    contents_have_text(given_tree(request.record, false))
    prove every at in 0..series.messages.size {
      removes_only_spare(request.record, series, at)
    } by {
      message_removes_only_spare(request, series, draft, at)
    }
  }
}

pub proof fn all_are_supported(request: Request, series: Series) {
  require request.is_answered_by(series)
  claim every at, message in series.messages { request.receiver.accepts(message.record) } by {
    prove every draft: Series {
      if request.is_met_by(draft) and request.is_made_from(series, draft) {
        request.receiver.accepts(message.record)
      }
    } by {
      prefix = request.prefix(at, draft.messages.size)
      room_is_exact(request.receiver, message.record, prefix, draft.messages[at].record)
    }
  }
}

spec fn keeps_everything(record: Part, series: Series) -> Bool {
  given = given_tree(record, false)
  stretch_contents(record, series.cuts, series.messages.size) == contents(given)
    and is_subsequence(protected_text(given), essential_text(series.messages))
    and every at in 0..series.messages.size { removes_only_spare(record, series, at) }
}

proof fn messages_add_up(request: Request, series: Series, draft: Series, count: Int) {
  spec so_far = contents_before(request.record, draft.cuts, count)

  require request.is_met_by(draft),
    request.is_made_from(series, draft),
    0 <= count <= draft.messages.size

  claim stretch_contents(request.record, draft.cuts, count) == so_far
  claim is_subsequence(protected_among(so_far), essential_text(series.messages[..count]))

  if count > 0 {
    stretch = stretch_at(request.record, draft.cuts, count - 1, count)
    message = draft.messages[count - 1]
    messages_add_up(request, series, draft, count - 1)
    allowed_are_spans(request.record, request.cut_costs, draft.cuts)
    stretch_adds_up(request.record, draft.cuts, count - 1, count)
    contents_have_text(stretch)
    fitting_keeps_text(
      stretch, request.receiver, request.substitutes, message.losses, message.record,
    )
    sent = series.messages[count - 1].record
    prefix_keeps_text(
      protected_text(stretch),
      sent,
      request.prefix(count - 1, draft.messages.size),
      message.record,
    )
    subsequences_join(
      protected_among(contents_before(request.record, draft.cuts, count - 1)),
      essential_text(series.messages[..count - 1]),
      protected_text(stretch),
      protected_text(tree_of(sent, false)),
    )
  }
}

spec fn removes_only_spare(record: Part, series: Series, at: Int) -> Bool {
  series.messages.get(at) is some(message) and every loss in message.losses {
    removes_nothing_essential(given_tree(record, false), loss.path, loss.substitute.change)
      and not (loss.substitute.change is :drop and is_cut_in(series, at, loss.path))
  }
}

proof fn message_removes_only_spare(request: Request, series: Series, draft: Series, at: Int) {
  require request.is_met_by(draft),
    request.is_made_from(series, draft),
    0 <= at < draft.messages.size
  claim removes_only_spare(request.record, series, at)

  losses = draft.messages[at].losses
  allowed_are_spans(request.record, request.cut_costs, draft.cuts)
  replay_removes_nothing(stretch_at(request.record, draft.cuts, at, at + 1), [], losses, 0)
  prove every i, loss in series.messages[at].losses {
    removes_nothing_essential(given_tree(request.record, false), loss.path, loss.substitute.change)
      and not (loss.substitute.change is :drop and is_cut_in(series, at, loss.path))
  } by {
    from = address_at(draft.cuts, at)
    to = address_at(draft.cuts, at + 1)
    harmless_in_whole(request.record, false, from, to, losses[i].path, loss.substitute.change)
  }
}

// A change that's harmless in a stretch is harmless at its path in the whole.
proof fn harmless_in_whole(
  part: Part,
  is_covered: Bool,
  from: [Int],
  to: [Int],
  path: [Int],
  change: Change,
) {
  spec tree = given_tree(part, is_covered)
  spec original = path_in_whole(from, path)

  require is_span(tree, from, to),
    removes_nothing_essential(stretch_of(tree, from, to), path, change)

  claim removes_nothing_essential(tree, original, change)
  claim if change is :drop {
    not passes_through(from, original) and not passes_through(to, original)
  }

  if part.children.size > 0 {
    stretch_by_children(tree, from, to)
    if path.size > 0 {
      at = original[0]
      harmless_in_whole(
        part.children[at],
        tree.is_protected,
        within_child(from, at),
        within_child(to, at),
        path[1..],
        change,
      )
    }
  }
}
