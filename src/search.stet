// Finds the cheapest plan that makes a record fit.
//
// It works from the inside out, on the *nodes* that nodes.stet makes of the parts. A part's *forms*
// are what chains of substitutes can make of it, which forms.stet finds. A *slot* is a place that
// it might end up in, and slots.stet finds the frontier of a part in each.
//
// Only sizes are tracked here, and no text is built. The claims say that each form and outcome is
// real, and that none is overlooked. ways.stet defines their words, and `stet doc FILE --code`
// prints a file without them.

part blame, budget, erasing, forms, nodes, slots, ways
part proofs/real, proofs/forms, proofs/complete, proofs/cheapest, proofs/erasing, proofs/trimming

import ./account { Loss }
import ./frontier { Amount, Bound, Bounds, Extent, Focus, Frontier, Outcome, Price, is_in_order }
import ./meaning { is_fitting, total_cost }
import ./plan { Plan }
import ./receiver { Receiver, is_within }
import ./record { Part }
import ./stretch { CutDepths, cut_tree }
import ./substitute { Change, Flattening, Substitute }

// The plan leaves room for `reserved` more characters in the outermost part's own text.
pub fn cheapest_plan(
  record: Part,
  cuts: CutDepths,
  receiver: Receiver,
  substitutes: [Substitute],
  reserved: Size,
) -> Outcome<Plan>? {
  spec given = cut_tree(record, false, cuts)

  claim if result is some(found) {
    makes_fit(moves_of(found.how), given, receiver, substitutes, reserved)
      and follow(moves_of(found.how), given, substitutes)?.cost == found.price.cost
  }

  // If any moves make the record fit, a plan is found, and costs no more.
  claim bounds_fitting(result?.price.cost, given, receiver, substitutes, reserved)

  var (root, memo) = root_and_memo(record, cuts)
  search = Search.new(receiver, substitutes, reserved)
  best = if receiver.max_total_chars is some(limit) {
    search.cheapest_within(edit memo, root, limit)
  } else {
    search.run(edit memo, root)
  }

  proof cheapest_is_a_bound(search.rules(), given, best)
  best
}

// At most one more than the largest Size.
type TooLong = Int where 1 <= it <= (1 << 56) + 1

type Search {
  receiver: read Receiver,
  substitutes: [Substitute],
  // How many characters to leave room for in the outermost part's own text.
  reserved: Size,
  // The indexes of the substitutes for each kind.
  by_kind: Map<Text, List<Size>>,
  // A text this long is over every limit that the receiver has, so longer ones are counted as this.
  too_long: TooLong,
  // How this run treats the length of all the text that the receiver gets.
  total: Bound = :alike_from(0),
  focus: Focus? = none,
  // Whether fewer changes and removals win where costs are the same.
  counts_changes: Bool = true,
}
  claim is_index(@by_kind, @substitutes, @substitutes.size)
  claim if @receiver.max_total_chars is some(most) {
    most < @too_long
  } else {
    @total == :alike_from(0)
  }
  claim every _, support in @receiver.kinds {
    if support.max_chars is some(most) { most < @too_long }
  }

fn Search.new(receiver: Receiver, substitutes: [Substitute], reserved: Size) -> Search {
  var by_kind = Map<Text, List<Size>>()
  for index, substitute in substitutes {
    invariant is_index(by_kind, substitutes, index)

    by_kind.get_or_insert(substitute.from, []).push(index)
  }

  var longest = receiver.max_total_chars else 0
  for _, support in receiver.kinds { longest = max(longest, support.max_chars else 0) }
  Search { receiver, substitutes, reserved, by_kind, too_long: longest + 1 }
}

// Returns the best outcome for the whole record. Forms are the same in every run, so they're kept.
fn Search.run(self, edit memo: Memo, root: Node) -> Outcome<Plan>? {
  spec top = Slot.top(@reserved)

  proved require knows_forms(@rules(), memo, root)
  claim @can_use(memo, root)
  claim if result is some(best) {
    best.extent.parts == 1 and is_real(@task(root.tree, top), @bounds_in(top), best)
  }

  claim is_best_of_run(@task(root.tree, top), @bounds_in(top), result)

  memo.children.clear()
  outcomes = @place(edit memo, root, :top(@reserved))
  proof first_is_best(@task(root.tree, top), @bounds_in(top), outcomes)
  outcomes.first_where(outcome => outcome.extent.parts == 1)
}

fn Search.substitutes_for(self, kind: Str) -> [Size] { @by_kind.get(kind) else [] }
