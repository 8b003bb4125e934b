// Rewrites a rich record into what a particular receiver supports, by the cheapest chain of
// declared substitutes for each part.

pub module

import ./src/account
import ./src/cuts
import ./src/cutting { address_of, contents, leaves_words }
import ./src/essentials {
  is_subsequence, protected_count, protected_text, removes_nothing_essential, separate_count,
}
import ./src/fitting { Priced, fit }
import ./src/meaning { given_tree, is_rewriting, keeps_wordless, outcome, total_cost, tree_of }
import ./src/numbering { written_number }
import ./src/receiver
import ./src/record
import ./src/search
import ./src/sending { Request, essential_text, is_cut_in, series_cost, stretch_contents }
import ./src/series
import ./src/stretch { CutDepths }
import ./src/substitute
import ./src/wordless { empty_count, unlabeled_count }

pub type Part = record.Part
pub type Receiver = receiver.Receiver
pub type Support = receiver.Support
pub type Substitute = substitute.Substitute
pub type Change = substitute.Change
pub type Flattening = substitute.Flattening
pub type Shortening = substitute.Shortening
pub type Loss = account.Loss
pub type Adapted = fitting.Adapted
pub type NoFit = search.NoFit
pub type Cut = cuts.Cut
pub type CutCosts = cuts.CutCosts
pub type CutUnit = cuts.CutUnit
pub type MessageCount = series.MessageCount
pub type Series = series.Series
pub type TooManyMessages = series.TooManyMessages

// Rewrites the record into one that the receiver supports, at the lowest total cost.
pub fn adapt(original: Part, target: Receiver, substitutes: [Substitute]) -> Adapted fails NoFit {
  // The receiver supports the result.
  claim if succeeds { target.accepts(result.record) }

  // A record that's already supported is unchanged.
  claim if target.accepts(original) {
    succeeds and result.record == original and result.losses.is_empty()
  }

  // Whatever an essential part said is still said, and is still essential.
  claim every words: Text {
    if succeeds and record.says_essentially(original, false, words) {
      record.says_essentially(result.record, false, words)
    }
  }

  spec before = tree_of(original, false)

  // All the essential text is there in the same order, as many times as it was said.
  claim if succeeds {
    is_subsequence(protected_text(before), protected_text(tree_of(result.record, false)))
  }

  // Each essential part, with or without text, is still a part, unless it was flattened with
  // others.
  claim if succeeds {
    protected_count(tree_of(result.record, false)) >= separate_count(before, [], result.losses)
  }

  // Even where it's flattened, neither it nor a part around it is dropped.
  claim if succeeds {
    every loss in result.losses {
      removes_nothing_essential(before, loss.path, loss.substitute.change)
    }
  }

  // Each wordless part arrives as a part of its own kind, or with text that its own chain gave it.
  claim if succeeds { keeps_wordless(original, result.losses) }

  // No essential part vanishes for having no text. For each that wasn't given some by a loss of its
  // own, the result has an essential part of the same kind.
  claim every kind: Text {
    if succeeds {
      empty_count(tree_of(result.record, false), kind)
        >= unlabeled_count(original, kind, [], result.losses)
    }
  }

  // Circular substitutes can't cause a loop.
  claim terminates

  // If any use of the declared substitutes keeps the wordless parts and makes the record fit, this
  // succeeds, and costs no more.
  claim every losses: List<Loss> {
    every other: Part {
      if is_rewriting(original, substitutes, losses, other)
          and keeps_wordless(original, losses)
          and target.accepts(other) {
        succeeds and total_cost(result.losses) <= total_cost(losses)
      }
    }
  }

  // The account has only declared substitutes, and following it gives exactly the result.
  claim if succeeds {
    every loss in result.losses { substitutes.has(loss.substitute) }
  }

  claim if succeeds and not target.accepts(original) {
    account.replay(original, result.losses) == result.record
  }

  // That holds by the README's definition of each substitute too, and not just by the code's.
  claim if succeeds {
    outcome(original, result.losses) == tree_of(result.record, false)
  }

  proof essentials.nothing_is_lost(original, [])
  proof meaning.no_losses_change_nothing(before, [])
  proof wordless.no_losses_keep_wordless(original)
  if target.supports(original) { return Adapted { record: original, losses: [] } }

  proof wordless.uncut_fits_alike(original, target, substitutes)
  uncut = CutDepths {}
  :found(Priced { adapted, price: _ }) = fit(original, uncut, target, substitutes)
    else fail search.blame(original, uncut, target, substitutes)

  proof wordless.nothing_vanishes(original, adapted.losses)
  proof essentials.nothing_is_lost(original, adapted.losses)
  adapted
}

// Cuts the record into at most `max_messages`, and adapts each as a record of its own, at the
// lowest total cost of cuts and substitutes.
//
// If `numbered` is set and there are several messages, each starts with a number such as "(2/3) ",
// which counts toward the receiver's limits.
pub fn adapt_series(
  original: Part,
  target: Receiver,
  substitutes: [Substitute],
  cut_costs: CutCosts,
  max_messages: MessageCount,
  numbered: Bool = false,
) -> Series fails NoFit | TooManyMessages {
  spec request = Request {
    record: original,
    receiver: target,
    substitutes,
    cut_costs,
    is_numbered: numbered,
  }

  // The receiver supports every message, and there are never more than are allowed.
  claim if succeeds {
    1 <= result.messages.size <= max_messages
      and every message in result.messages { target.accepts(message.record) }
  }

  // A record that's already supported is unchanged, as one message.
  claim if target.accepts(original) {
    succeeds
      and result.cuts.is_empty()
      and result.messages == [Adapted { record: original, losses: [] }]
  }

  // The cuts are allowed and in order, and each message is just what its losses make of its
  // stretch, after any number.
  claim if succeeds { request.is_answered_by(result) }

  // Each of several numbered messages starts with its own place and the true count.
  claim if succeeds and numbered and result.messages.size > 1 {
    every at, message in result.messages {
      written_number(at + 1, result.messages.size).is_prefix_of(message.record.text.bytes)
    }
  }

  spec given = given_tree(original, false)

  // Cutting loses, repeats and reorders nothing.
  claim if succeeds {
    stretch_contents(original, result.cuts, result.messages.size) == contents(given)
  }

  // A cut between words leaves a word on each side.
  claim if succeeds {
    every cut in result.cuts {
      if cut.unit is :characters { leaves_words(original, address_of(cut)) }
    }
  }

  // Read in order, the messages have all the essential text, and it's still essential.
  claim if succeeds {
    is_subsequence(protected_text(given), essential_text(result.messages))
  }

  // Each loss names a part of the original, and none drops anything essential or a part that's cut.
  claim if succeeds {
    every at, message in result.messages {
      every loss in message.losses {
        removes_nothing_essential(given, loss.path, loss.substitute.change)
          and not (loss.substitute.change is :drop and is_cut_in(result, at, loss.path))
      }
    }
  }

  // If any cuts and substitutes make the record fit in the messages allowed, this succeeds, and
  // costs no more.
  claim every other: Series {
    if request.is_met_by(other) and other.messages.size <= max_messages {
      succeeds and series_cost(result) <= series_cost(other)
    }
  }

  // If it only fits in more, the failure gives the fewest that would do.
  claim every other: Series {
    if request.is_met_by(other) {
      succeeds or (fails TooManyMessages { needed } and needed <= other.messages.size)
    }
  }

  claim if fails TooManyMessages { needed } { needed > max_messages and request.fits_in(needed) }
  claim terminates

  sent = series.cheapest_series(original, target, substitutes, cut_costs, max_messages, numbered)
  proof sending.all_are_supported(request, sent)
  proof sending.nothing_is_lost(request, sent)
  proof cutting.allowed_leave_words(original, cut_costs, sent.cuts)
  sent
}
