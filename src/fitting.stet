// Makes a record, or a stretch of one, fit in one message.

import ./account { Loss }
import ./frontier { Price }
import ./limits
import ./meaning { is_fitting, total_cost }
import ./moves
import ./receiver { Receiver }
import ./record { Part }
import ./search { bounds_fitting, reaches }
import ./stretch { CutDepths, cut_tree }
import ./substitute { Substitute }
import ./wordless

// A record that the receiver supports, and what it took to get there. The losses are in order from
// the inside out: each child's in turn, and then the part's own chain.
pub data Adapted { record: Part, losses: List<Loss> }

pub fn Adapted.cost(self) -> Int {
  claim result == total_cost(@losses)

  @losses.sum(loss => Int(loss.substitute.cost))
}

// The price is the search's, since an account alone doesn't show which unwrappings are removals.
pub data Priced { adapted: Adapted, price: Price }

// Which rewritings the caller has a use for. One that can't beat a rival isn't worth finding.
pub type Goal = any_price | below(Price)

// What a search that misses its goal has shown about every rewriting.
pub type Minimum = at_least(Price) | nothing_fits

// Whether this shows that the goal can't be met.
pub fn Minimum.rules_out(self, goal: Goal) -> Bool {
  match self {
    :at_least(price) => goal is :below(rival) and price >= rival
    :nothing_fits => true
  }
}

// Whether this rules out every goal that the other does.
pub fn Minimum.is_as_high_as(self, other: Minimum) -> Bool {
  match other {
    :at_least(price) => @rules_out(:below(price))
    :nothing_fits => self is :nothing_fits
  }
}

// The same, in the form that `reaches` takes.
pub spec fn Minimum.bound(self) -> Int? {
  if self is :at_least(price) { price.cost } else { none }
}

pub type Attempt = found(Priced) | failed(Minimum)

pub spec fn Attempt.bound(self) -> Int? {
  match self {
    :found(found) => found.price.cost
    :failed(minimum) => minimum.bound()
  }
}

// Returns the cheapest rewriting that the receiver supports, if there is one that meets the goal.
// It leaves room for `reserved` more characters in the outermost part's own text.
pub fn fit(
  original: Part,
  cuts: CutDepths,
  target: Receiver,
  substitutes: [Substitute],
  goal: Goal = :any_price,
  reserved: Size = 0,
) -> Attempt {
  spec given = cut_tree(original, false, cuts)

  claim if result is :found(Priced { adapted, price }) {
    is_fitting(given, target, substitutes, adapted.losses, adapted.record)
      and target.leaves_room(adapted.record, reserved)
      and account.replay(original, adapted.losses) == adapted.record
      and price.cost == total_cost(adapted.losses)
      and if goal is :below(rival) { price.cost <= rival.cost }
  }

  claim if result is :failed(:at_least(price)) { goal is :below(rival) and price >= rival }
  claim bounds_fitting(result.bound(), given, target, substitutes, reserved)
  claim every losses: List<Loss> {
    every other: Part {
      if is_fitting(given, target, substitutes, losses, other)
          and target.leaves_room(other, reserved) {
        reaches(total_cost(losses), result.bound())
      }
    }
  } by {
    search.accounts_reach_bound(result.bound(), given, target, substitutes, reserved)
  }

  // Weighing sizes is the slow part of the search, and a limit slows it even if it's never reached.
  // So each is ignored until an answer breaks it. Once an answer fits, nothing can beat it.
  var ignored = limits.all_of(target)
  loop {
    decreases ignored.size

    lenient = limits.without(target, ignored)
    best = rewrite(original, cuts, lenient, substitutes, reserved)
    proof search.limits_keep_bound(
      best?.price.cost,
      given,
      lenient,
      target,
      ignored,
      substitutes,
      reserved,
    )
    found = best else return :failed(:nothing_fits)

    // Heeding more limits can only raise the price, so this often saves the slowest searches.
    minimum = Minimum.at_least(found.price)
    if minimum.rules_out(goal) { return :failed(minimum) }
    record = found.adapted.record
    if target.supports(record) and limits.has_room(target, record, reserved) {
      return :found(found)
    }

    limits.remove_broken(edit ignored, target, record, reserved)
  }
}

// The search only makes a plan. The record is built by replaying that plan's account.
fn rewrite(
  original: Part,
  cuts: CutDepths,
  target: Receiver,
  substitutes: [Substitute],
  reserved: Size,
) -> Priced? {
  spec given = cut_tree(original, false, cuts)

  claim if result is some(Priced { adapted, price }) {
    is_fitting(given, target, substitutes, adapted.losses, adapted.record)
      and target.leaves_room(adapted.record, reserved)
      and account.replay(original, adapted.losses) == adapted.record
      and price.cost == total_cost(adapted.losses)
  }

  claim bounds_fitting(result?.price.cost, given, target, substitutes, reserved)

  best = try search.cheapest_plan(original, cuts, target, substitutes, reserved)
  losses = best.how.steps().map(step => {
    Loss { path: step.path, substitute: substitutes[step.substitute] }
  })

  proof moves.account_follows_moves(moves.moves_of(best.how), given, substitutes, losses)
  proof stretch.cut_tree_is_alike(original, false, cuts)
  proof wordless.replay_is_alike(given, [], losses, 0)
  rewritten = account.replay(original, losses) else plan_is_broken()
  proof if meaning.replayed(given, [], losses, 0) is some(end) {
    search.supported_is_accepted(target, rewritten, end.trees[0], reserved)
  }

  Priced { adapted: Adapted { record: rewritten, losses }, price: best.price }
}

// Each call has to be proved unreachable. This isn't shared with budget.stet, since every program
// that imports the package would have to prove a `pub` function's `proved require` again.
fn plan_is_broken() -> never {
  proved require false

  panic("the search's plan can't be followed")
}
