// What the search's claims mean: the ways to adapt a part for a slot, and how outcomes and forms
// stand for them. Only claims use this file.

part of search

import ./frontier { counted, has_parts_for, weight_of }
import ./meaning { Tree, given_tree, has_protected, is_blank, tree_of }
import ./moves { Made, Move, ends_by_taking_out, follow, follow_children, moves_of }

// What stays the same through every run of a search.
spec data Rules { receiver: Receiver, substitutes: List<Substitute>, reserved: Size, too_long: Int }

// A list of moves of any length, for `every` and `any` to range over.
spec data Script { moves: List<Move> }

// Either a whole part, or the first few of its children.
spec type Scope = whole | children(Int)

// Something to adapt, and the slot that it has to suit.
spec data Task { rules: Rules, tree: Tree, scope: Scope, slot: Slot }

// The true cost and size of one way to do a task.
spec data Way { cost: Int, parts: Int, chars: Int }

// Returns none unless the moves can be followed, and the slot takes each part that they leave.
spec fn Task.way(self, moves: [Move]) -> Way? {
  made = try match @scope {
    :whole => follow(moves, @tree, @rules.substitutes)
    :children(count) => follow_children(moves, @tree, count, @rules.substitutes)
  }

  if not all_suit(@rules.receiver, @slot, made.trees) { return none }
  Way { cost: made.cost, parts: made.trees.size, chars: room_for(made.trees, gap_in(@slot)) }
}

spec fn all_suit(receiver: Receiver, slot: Slot, trees: [Tree]) -> Bool {
  every tree in trees { suits(receiver, slot, tree) }
}

spec fn suits(receiver: Receiver, slot: Slot, tree: Tree) -> Bool {
  match slot {
    :top(reserved) => receiver.roots.has(tree.kind)
      and takes(receiver, tree, receiver.max_depth)
      and is_under(tree.text.size + reserved, receiver.kinds.get(tree.kind)?.max_chars)
    :inside(kind, levels) => receiver.kinds.get(kind) is some(support)
      and support.holds.has(tree.kind)
      and takes(receiver, tree, levels)
    :joined(kind, _) => tree.kind == kind and tree.children.size == 0 and not is_blank(tree)
    :nowhere => false
  }
}

// Whether the receiver takes this part with this many levels left, if no text counts but its own,
// and no blank part in it has changed its kind.
spec fn takes(receiver: Receiver, tree: Tree, levels: Size?) -> Bool {
  support = receiver.kinds.get(tree.kind) else return false
  levels != 0
    and (if is_blank(tree) { tree.wordless_kind == tree.kind })
    and is_under(tree.text.size, support.max_chars)
    and is_under(tree.text.size, receiver.max_total_chars)
    and is_under(tree.children.size, support.max_children)
    and (if support.needs_children { tree.children.size > 0 })
    and every child in tree.children {
      support.holds.has(child.kind) and takes(receiver, child, one_less(levels))
    }
}

spec fn one_less(levels: Size?) -> Size? {
  left = try levels
  Size(max(left - 1, 0))
}

spec fn is_under(amount: Int, limit: Size?) -> Bool {
  if limit is some(most) { amount <= most }
}

spec fn gap_in(slot: Slot) -> Int {
  if slot is :top(gap) | :joined(_, gap) { gap } else { 0 }
}

spec fn room_for(trees: [Tree], gap: Int) -> Int {
  claim if gap >= 0 { result >= 0 }

  trees.sum(tree => all_chars(tree) + gap)
}

spec fn all_chars(tree: Tree) -> Int {
  claim result >= tree.text.size

  tree.text.size + tree.children.sum(child => all_chars(child))
}

// The outcome's plan is a way to do the task, and its cost and extent are right for these bounds.
spec fn is_real(task: Task, bounds: Bounds, outcome: Outcome<Plan>) -> Bool {
  task.way(moves_of(outcome.how)) is some(way)
    and outcome.price.cost == way.cost
    and counted(bounds.parts, way.parts) == outcome.extent.parts
    and counted(bounds.chars, way.chars) == outcome.extent.chars
}

// The same, of an outcome that has yet to be measured.
spec fn is_candidate(task: Task, bounds: Bounds, outcome: Outcome<Plan>) -> Bool {
  task.way(moves_of(outcome.how)) is some(way)
    and outcome.price.cost == way.cost
    and counted(bounds.parts, way.parts) == counted(bounds.parts, outcome.extent.parts)
    and counted(bounds.chars, way.chars) == counted(bounds.chars, outcome.extent.chars)
}

spec fn is_frontier(task: Task, bounds: Bounds, outcomes: [Outcome<Plan>]) -> Bool {
  (every outcome in outcomes { is_real(task, bounds, outcome) })
    and is_complete(task, bounds, outcomes)
}

// How many of the part's children are still to be adapted, in this form.
spec fn child_count(tree: Tree, form: Form) -> Int {
  if form.is_flat { 0 } else { tree.children.size }
}

spec fn is_protected_as(tree: Tree, form: Form) -> Bool {
  if form.is_flat { has_protected(tree) } else { tree.is_protected }
}

spec fn is_blank_in(tree: Tree, form: Form) -> Bool {
  tree.wordless_kind is not none and form.chars == 0
}

spec fn is_lost_in(tree: Tree, form: Form, slot: Slot) -> Bool {
  is_blank_in(tree, form) and (tree.wordless_kind != form.kind or slot is :joined(_, _))
}

// However the children are adapted first, the form's plan then makes just what the form says.
spec fn is_real_form(rules: Rules, tree: Tree, form: Form) -> Bool {
  opaque
  (form.is_flat or tree.children.size > 0)
    and form.chars <= rules.too_long
    and every first: Script { is_real_after(rules, tree, form, first.moves) }
}

spec fn is_real_after(rules: Rules, tree: Tree, form: Form, first: [Move]) -> Bool {
  inner = follow_children(first, tree, child_count(tree, form), rules.substitutes) else return true
  moves = first + moves_of(form.plan)
  follow(moves, tree, rules.substitutes) is some(made)
    and not ends_by_taking_out(moves, rules.substitutes)
    and made.cost == form.price.cost + inner.cost
    and made.trees.size == 1
    and made.trees[0].kind == form.kind
    and min(made.trees[0].text.size, rules.too_long) == form.chars
    and made.trees[0].wordless_kind == tree.wordless_kind
    and made.trees[0].is_cut == tree.is_cut
    and made.trees[0].is_protected == is_protected_as(tree, form)
    and made.trees[0].children == inner.trees
}

spec fn are_forms(rules: Rules, tree: Tree, forms: [Form]) -> Bool {
  (every form in forms { is_real_form(rules, tree, form) }) and has_all_forms(rules, tree, forms)
}

// The map lists each of the first `count` substitutes under its kind, and nothing else.
spec fn is_index(by_kind: Map<Text, List<Size>>, substitutes: [Substitute], count: Int) -> Bool {
  count <= substitutes.size
    and (every kind, indexes in by_kind {
      every index in indexes { index < count and substitutes[index].from == kind }
    })
    and every index in 0..count {
      by_kind.get(substitutes[index].from) is some(indexes) and any it in indexes { it == index }
    }
}

spec fn Search.rules(self) -> Rules {
  Rules { receiver: @receiver, substitutes: @substitutes, reserved: @reserved, too_long: @too_long }
}

spec fn Search.task(self, tree: Tree, slot: Slot) -> Task {
  Task { rules: @rules(), tree, scope: :whole, slot }
}

spec fn Search.children_task(self, tree: Tree, count: Int, slot: Slot) -> Task {
  Task { rules: @rules(), tree, scope: :children(count), slot }
}

spec fn Search.bounds_in(self, slot: Slot) -> Bounds {
  match slot {
    :top(_) => Bounds { parts: :at_most(1), chars: @total, focus: @focus }
    :inside(kind, _) => {
      parts = if @receiver.kinds.get(kind) is some(support) and support.max_children is some(most) {
        Bound.at_most(most)
      } else {
        Bound.alike_from(1)
      }

      Bounds { parts, chars: @total, focus: @focus }
    }
    :joined(_, gap) => Bounds { parts: :alike_from(1), chars: :alike_from(@too_long + gap) }
    :nowhere => Bounds { parts: :at_most(0), chars: :at_most(0) }
  }
}

// All that the memo says is true, and it's a memo for this node.
spec fn Search.can_use(self, memo: Memo, node: Node) -> Bool {
  knows_forms(@rules(), memo, node) and every key, found in memo.children {
    key.0 < memo.trees.size
      and is_frontier(
        @children_task(memo.trees[key.0], memo.trees[key.0].children.size, key.1),
        @bounds_in(key.1),
        found,
      )
  }
}

// The same, of just the forms, which are kept from one run to the next.
spec fn knows_forms(rules: Rules, memo: Memo, node: Node) -> Bool {
  is_listed(node, memo.trees) and every id, forms in memo.forms {
    id < memo.trees.size and are_forms(rules, memo.trees[id], forms)
  }
}

// The node's id, and the id of each node inside it, is where its tree is in this list.
spec fn is_listed(node: Node, trees: [Tree]) -> Bool {
  node.id < trees.size
    and trees[node.id] == node.tree
    and every child in node.children { is_listed(child, trees) }
}

// The moves make the whole record into one part that the receiver supports, at this cost.
spec fn is_answer(rules: Rules, tree: Tree, moves: [Move], cost: Int) -> Bool {
  Task { rules, tree, scope: :whole, slot: :top(rules.reserved) }.way(moves) is some(way)
    and way.parts == 1
    and way.cost == cost
    and is_under(way.chars, rules.receiver.max_total_chars)
}

// The same, in words that other modules can use.
pub spec fn makes_fit(
  moves: [Move],
  tree: Tree,
  receiver: Receiver,
  substitutes: [Substitute],
  reserved: Size,
) -> Bool {
  follow(moves, tree, substitutes) is some(made)
    and made.trees.size == 1
    and is_supported(receiver, made.trees[0], reserved)
}

pub spec fn is_supported(receiver: Receiver, tree: Tree, reserved: Size) -> Bool {
  suits(receiver, :top(reserved), tree)
    and is_under(all_chars(tree) + reserved, receiver.max_total_chars)
}

// The rest says that the search overlooks nothing. Under a focus it does leave ways out, so there
// it says why each was safe to leave.

// The budget first runs with no limit on text, and then only an outcome's weight matters.
spec fn is_relaxed(bounds: Bounds) -> Bool {
  bounds.focus is not none and bounds.chars is :alike_from(_)
}

spec fn allows(bounds: Bounds, way: Way) -> Bool {
  counted(bounds.parts, way.parts) is not none and counted(bounds.chars, way.chars) is not none
}

// Whether an outcome of this cost and size is at least as good as the way.
spec fn matches(bounds: Bounds, cost: Int, parts: Int, chars: Int, way: Way) -> Bool {
  has_parts_for(parts, way.parts)
    and if is_relaxed(bounds) and bounds.focus is some(focus) {
      weight_of(focus.rate, cost, chars) <= weight_of(focus.rate, way.cost, way.chars)
    } else {
      cost <= way.cost and chars <= way.chars
    }
}

spec fn has_match(bounds: Bounds, outcomes: [Outcome<Plan>], way: Way) -> Bool {
  any it in outcomes {
    matches(bounds, it.price.cost, it.extent.parts, it.extent.chars, way)
  }
}

// Whether `rival` could stand in for `way`, but for the limit on text, and is a whole margin
// lighter.
spec fn beats(bounds: Bounds, rival: Way, way: Way) -> Bool {
  bounds.focus is some(focus)
    and not is_relaxed(bounds)
    and (rival.parts > 0 or way.parts == 0)
    and (rival.parts <= way.parts or bounds.parts is :alike_from(_))
    and weight_of(focus.rate, rival.cost, rival.chars) + focus.margin
      <= weight_of(focus.rate, way.cost, way.chars)
}

spec fn is_beaten(task: Task, bounds: Bounds, way: Way) -> Bool {
  any other: Script {
    task.way(other.moves) is some(rival) and beats(bounds, rival, way)
  }
}

// If the moves are a way to do the task within the bounds, it's matched or else beaten.
spec fn settles(task: Task, bounds: Bounds, outcomes: [Outcome<Plan>], moves: [Move]) -> Bool {
  if task.way(moves) is some(way) and allows(bounds, way) {
    has_match(bounds, outcomes, way) or is_beaten(task, bounds, way)
  }
}

spec fn is_complete(task: Task, bounds: Bounds, outcomes: [Outcome<Plan>]) -> Bool {
  opaque
  every script: Script { settles(task, bounds, outcomes, script.moves) }
}

// The moves can be followed, and they leave the part in its slot.
spec fn is_chain(rules: Rules, tree: Tree, moves: [Move]) -> Bool {
  follow(moves, tree, rules.substitutes) is not none
    and not ends_by_taking_out(moves, rules.substitutes)
}

// The moves that adapt the children which the part still has in this form.
spec fn child_moves(moves: [Move], is_flat: Bool) -> List<Move> {
  decreases moves.size

  if is_flat { return [] }
  if moves.last() is some(:use(_)) { child_moves(moves[..moves.size - 1], false) } else { moves }
}

// The form is like what the moves make, and is no dearer and no longer.
spec fn stands_for(rules: Rules, tree: Tree, form: Form, moves: [Move]) -> Bool {
  follow(moves, tree, rules.substitutes) is some(made)
    and follow_children(
      child_moves(moves, form.is_flat),
      tree,
      child_count(tree, form),
      rules.substitutes,
    ) is some(inner)
    and not ends_by_taking_out(moves, rules.substitutes)
    and form.price.cost + inner.cost <= made.cost
    and made.trees.size == 1
    and made.trees[0].kind == form.kind
    and form.chars <= made.trees[0].text.size
    and made.trees[0].wordless_kind == tree.wordless_kind
    and made.trees[0].is_cut == tree.is_cut
    and is_blank(made.trees[0]) == is_blank_in(tree, form)
    and made.trees[0].is_protected == is_protected_as(tree, form)
    and made.trees[0].children == inner.trees
}

spec fn has_form_for(rules: Rules, tree: Tree, forms: [Form], moves: [Move]) -> Bool {
  any form in forms { stands_for(rules, tree, form, moves) }
}

spec fn has_all_forms(rules: Rules, tree: Tree, forms: [Form]) -> Bool {
  opaque
  every script: Script {
    if is_chain(rules, tree, script.moves) { has_form_for(rules, tree, forms, script.moves) }
  }
}

// Whatever the form stands for, it or one of `next` stands for that with this substitute added.
spec fn leads_on(rules: Rules, tree: Tree, form: Form, index: Int, next: [Form]) -> Bool {
  opaque
  every script: Script { leads_on_from(rules, tree, form, index, next, script.moves) }
}

spec fn leads_on_from(
  rules: Rules,
  tree: Tree,
  form: Form,
  index: Int,
  next: [Form],
  moves: [Move],
) -> Bool {
  longer: List<Move> = moves + [:use(index)]
  if stands_for(rules, tree, form, moves) and is_chain(rules, tree, longer) {
    stands_for(rules, tree, form, longer) or has_form_for(rules, tree, next, longer)
  }
}

// The outcomes settle all that the form stands for, and then has these last moves added.
spec fn finishes(
  task: Task,
  bounds: Bounds,
  outcomes: [Outcome<Plan>],
  form: Form,
  last: [Move],
) -> Bool {
  opaque
  every script: Script {
    if stands_for(task.rules, task.tree, form, script.moves) {
      settles(task, bounds, outcomes, script.moves + last)
    }
  }
}

// The same, where the last move is this substitute, if that's one that takes the part out.
spec fn finishes_with(
  task: Task,
  bounds: Bounds,
  outcomes: [Outcome<Plan>],
  form: Form,
  index: Int,
) -> Bool {
  if task.rules.substitutes.get(index) is some(substitute)
      and substitute.from == form.kind
      and substitute.change is :unwrap | :drop {
    finishes(task, bounds, outcomes, form, [:use(index)])
  }
}
