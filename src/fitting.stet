// Makes a record, or a stretch of one, fit in one message.

import ./account { Loss }
import ./frontier { Price }
import ./limits
import ./meaning { is_fitting, total_cost }
import ./moves
import ./receiver { Receiver }
import ./record { Part }
import ./search
import ./stretch { CutDepths, cut_tree }
import ./substitute { Substitute }
import ./wordless

// A record that the receiver supports, and what it took to get there. The losses are in order from
// the inside out: each child's in turn, and then the part's own chain.
pub data Adapted { record: Part, losses: List<Loss> }

pub fn Adapted.cost(self) -> Int {
  claim result == total_cost(@losses)

  @losses.sum(loss => Int(loss.substitute.cost))
}

pub fn price_of(adapted: Adapted) -> Price {
  Price { cost: adapted.cost(), changes: adapted.losses.size }
}

// Returns the cheapest rewriting that the receiver supports, if there is one below this price. It
// leaves room for `reserved` more characters in the outermost part's own text.
pub fn fit(
  original: Part,
  cuts: CutDepths,
  target: Receiver,
  substitutes: [Substitute],
  below: Price? = none,
  reserved: Size = 0,
) -> Adapted? {
  spec given = cut_tree(original, false, cuts)

  claim if result is some(adapted) {
    is_fitting(given, target, substitutes, adapted.losses, adapted.record)
      and target.leaves_room(adapted.record, reserved)
      and account.replay(original, adapted.losses) == adapted.record
      and if below is some(limit) { total_cost(adapted.losses) <= limit.cost }
  }

  claim every losses: List<Loss> {
    every other: Part {
      if is_fitting(given, target, substitutes, losses, other)
          and target.leaves_room(other, reserved) {
        (result is some(adapted) and total_cost(adapted.losses) <= total_cost(losses))
          or (below is some(limit) and limit.cost <= total_cost(losses) and result is none)
      }
    }
  }

  // Weighing sizes is the slow part of the search, and a limit slows it even if it's never reached.
  // So each is ignored until an answer breaks it. Once an answer fits, nothing can beat it.
  var ignored = limits.all_of(target)
  loop {
    decreases ignored.size

    lenient = limits.without(target, ignored)
    adapted = try rewrite(original, cuts, lenient, substitutes, reserved)

    // Heeding more limits can only raise the price, so this often saves the slowest searches.
    if below is some(limit) and price_of(adapted) >= limit { return none }
    if target.supports(adapted.record) and limits.has_room(target, adapted.record, reserved) {
      return adapted
    }

    limits.remove_broken(edit ignored, target, adapted.record, reserved)
  }
}

// The search only makes a plan. The record is built by replaying that plan's account.
fn rewrite(
  original: Part,
  cuts: CutDepths,
  target: Receiver,
  substitutes: [Substitute],
  reserved: Size,
) -> Adapted? {
  spec given = cut_tree(original, false, cuts)

  claim if result is some(adapted) {
    is_fitting(given, target, substitutes, adapted.losses, adapted.record)
      and target.leaves_room(adapted.record, reserved)
      and account.replay(original, adapted.losses) == adapted.record
  }

  claim every losses: List<Loss> {
    every other: Part {
      if is_fitting(given, target, substitutes, losses, other)
          and target.leaves_room(other, reserved) {
        result is some(adapted) and total_cost(adapted.losses) <= total_cost(losses)
      }
    }
  }

  plan = try search.cheapest_plan(original, cuts, target, substitutes, reserved)
  losses = plan.steps().map(step => {
    Loss { path: step.path, substitute: substitutes[step.substitute] }
  })

  proof moves.account_follows_moves(moves.moves_of(plan), given, substitutes, losses)
  proof stretch.cut_tree_is_alike(original, false, cuts)
  proof wordless.replay_is_alike(given, [], losses, 0)
  rewritten = account.replay(original, losses) else plan_is_broken()
  proof if meaning.replayed(given, [], losses, 0) is some(end) {
    search.supported_is_accepted(target, rewritten, end.trees[0], reserved)
  }

  Adapted { record: rewritten, losses }
}

// Each call has to be proved unreachable. This isn't shared with budget.stet, since every program
// that imports the package would have to prove a `pub` function's `proved require` again.
fn plan_is_broken() -> never {
  proved require false

  panic("the search's plan can't be followed")
}
