// What the search's claims mean: the ways to adapt a part for a slot, and how outcomes and forms
// stand for them. Only claims use this file.

part of search

import ./frontier { counted }
import ./meaning { Tree, has_protected, tree_of }
import ./moves { Made, Move, ends_in_removal, follow, follow_children, moves_of }

// What stays the same through every run of a search.
spec data Rules { receiver: Receiver, substitutes: List<Substitute>, too_long: Int }

// A list of moves of any length, for `every` and `any` to range over.
spec data Script { moves: List<Move> }

// Either a whole part, or the first few of its children.
spec type Scope = whole | children(Int)

// Something to adapt, and the slot that it has to suit.
spec data Task { rules: Rules, tree: Tree, scope: Scope, slot: Slot }

// The true cost and size of one way to do a task.
spec data Way { cost: Int, parts: Int, chars: Int }

// Returns none unless the moves can be followed, and the slot takes each part that they leave.
spec fn Task.way(self, moves: [Move]) -> Way? {
  made = try match @scope {
    :whole => follow(moves, @tree, @rules.substitutes)
    :children(count) => follow_children(moves, @tree, count, @rules.substitutes)
  }

  if not all_suit(@rules.receiver, @slot, made.trees) { return none }
  Way { cost: made.cost, parts: made.trees.size, chars: room_for(made.trees, gap_in(@slot)) }
}

spec fn all_suit(receiver: Receiver, slot: Slot, trees: [Tree]) -> Bool {
  every tree in trees { suits(receiver, slot, tree) }
}

spec fn suits(receiver: Receiver, slot: Slot, tree: Tree) -> Bool {
  match slot {
    :top => receiver.roots.has(tree.kind) and takes(receiver, tree, receiver.max_depth)
    :inside(kind, levels) => receiver.kinds.get(kind) is some(support)
      and support.holds.has(tree.kind)
      and takes(receiver, tree, levels)
    :pieces(kind, _) => tree.kind == kind and tree.children.size == 0
    :nowhere => false
  }
}

// Whether the receiver takes this part with this many levels left, if no text counts but its own.
spec fn takes(receiver: Receiver, tree: Tree, levels: Size?) -> Bool {
  support = receiver.kinds.get(tree.kind) else return false
  levels != 0
    and is_under(tree.text.size, support.max_chars)
    and is_under(tree.text.size, receiver.max_total_chars)
    and is_under(tree.children.size, support.max_children)
    and (if support.needs_children { tree.children.size > 0 })
    and every child in tree.children {
      support.holds.has(child.kind) and takes(receiver, child, one_less(levels))
    }
}

spec fn one_less(levels: Size?) -> Size? {
  left = try levels
  Size(max(left - 1, 0))
}

spec fn is_under(amount: Int, limit: Size?) -> Bool {
  if limit is some(most) { amount <= most }
}

spec fn gap_in(slot: Slot) -> Int {
  if slot is :pieces(_, gap) { gap } else { 0 }
}

spec fn room_for(trees: [Tree], gap: Int) -> Int {
  claim if gap >= 0 { result >= 0 }

  trees.sum(tree => all_chars(tree) + gap)
}

spec fn all_chars(tree: Tree) -> Int {
  claim result >= tree.text.size

  tree.text.size + tree.children.sum(child => all_chars(child))
}

// The outcome's plan is a way to do the task, and its cost and extent are right for these bounds.
spec fn is_real(task: Task, bounds: Bounds, outcome: Outcome<Plan>) -> Bool {
  task.way(moves_of(outcome.how)) is some(way)
    and outcome.price.cost == way.cost
    and counted(bounds.parts, way.parts) == outcome.extent.parts
    and counted(bounds.chars, way.chars) == outcome.extent.chars
}

// The same, of an outcome that has yet to be measured.
spec fn is_candidate(task: Task, bounds: Bounds, outcome: Outcome<Plan>) -> Bool {
  task.way(moves_of(outcome.how)) is some(way)
    and outcome.price.cost == way.cost
    and counted(bounds.parts, way.parts) == counted(bounds.parts, outcome.extent.parts)
    and counted(bounds.chars, way.chars) == counted(bounds.chars, outcome.extent.chars)
}

spec fn is_frontier(task: Task, bounds: Bounds, outcomes: [Outcome<Plan>]) -> Bool {
  every outcome in outcomes { is_real(task, bounds, outcome) }
}

// How many of the part's children are still to be adapted, in this form.
spec fn child_count(tree: Tree, form: Form) -> Int {
  if form.is_flat { 0 } else { tree.children.size }
}

spec fn is_protected_as(tree: Tree, form: Form) -> Bool {
  if form.is_flat { has_protected(tree) } else { tree.is_protected }
}

// However the children are adapted first, the form's plan then makes just what the form says.
spec fn is_real_form(rules: Rules, tree: Tree, form: Form) -> Bool {
  opaque
  (form.is_flat or tree.children.size > 0)
    and form.chars <= rules.too_long
    and every first: Script { is_real_after(rules, tree, form, first.moves) }
}

spec fn is_real_after(rules: Rules, tree: Tree, form: Form, first: [Move]) -> Bool {
  inner = follow_children(first, tree, child_count(tree, form), rules.substitutes) else return true
  moves = first + moves_of(form.plan)
  follow(moves, tree, rules.substitutes) is some(made)
    and not ends_in_removal(moves, rules.substitutes)
    and made.cost == form.price.cost + inner.cost
    and made.trees.size == 1
    and made.trees[0].kind == form.kind
    and min(made.trees[0].text.size, rules.too_long) == form.chars
    and made.trees[0].is_protected == is_protected_as(tree, form)
    and made.trees[0].children == inner.trees
}

spec fn are_forms(rules: Rules, tree: Tree, forms: [Form]) -> Bool {
  every form in forms { is_real_form(rules, tree, form) }
}

// The map lists each of the first `count` substitutes under its kind, and nothing else.
spec fn is_index(by_kind: Map<Text, List<Size>>, substitutes: [Substitute], count: Int) -> Bool {
  count <= substitutes.size
    and (every kind, indexes in by_kind {
      every index in indexes { index < count and substitutes[index].from == kind }
    })
    and every index in 0..count {
      by_kind.get(substitutes[index].from) is some(indexes) and any it in indexes { it == index }
    }
}

spec fn Search.rules(self) -> Rules {
  Rules { receiver: @receiver, substitutes: @substitutes, too_long: @too_long }
}

spec fn Search.task(self, tree: Tree, slot: Slot) -> Task {
  Task { rules: @rules(), tree, scope: :whole, slot }
}

spec fn Search.children_task(self, tree: Tree, count: Int, slot: Slot) -> Task {
  Task { rules: @rules(), tree, scope: :children(count), slot }
}

spec fn Search.bounds_in(self, slot: Slot) -> Bounds {
  match slot {
    :top => Bounds { parts: :at_most(1), chars: @total, focus: @focus }
    :inside(kind, _) => {
      parts = if @receiver.kinds.get(kind) is some(support) and support.max_children is some(most) {
        Bound.at_most(most)
      } else {
        Bound.alike_from(1)
      }

      Bounds { parts, chars: @total, focus: @focus }
    }
    :pieces(_, gap) => Bounds { parts: :alike_from(1), chars: :alike_from(@too_long + gap) }
    :nowhere => Bounds { parts: :at_most(0), chars: :at_most(0) }
  }
}

// All that the memo says is true, and it's a memo for this node.
spec fn Search.can_use(self, memo: Memo, node: Node) -> Bool {
  knows_forms(@rules(), memo, node) and every key, found in memo.children {
    key.0 < memo.trees.size
      and is_frontier(
        @children_task(memo.trees[key.0], memo.trees[key.0].children.size, key.1),
        @bounds_in(key.1),
        found,
      )
  }
}

// The same, of just the forms, which are kept from one run to the next.
spec fn knows_forms(rules: Rules, memo: Memo, node: Node) -> Bool {
  is_listed(node, memo.trees) and every id, forms in memo.forms {
    id < memo.trees.size and are_forms(rules, memo.trees[id], forms)
  }
}

// The node's id, and the id of each node inside it, is where its tree is in this list.
spec fn is_listed(node: Node, trees: [Tree]) -> Bool {
  node.id < trees.size
    and trees[node.id] == node.tree
    and every child in node.children { is_listed(child, trees) }
}

// The moves make the whole record into one part that the receiver supports, at this cost.
spec fn is_answer(rules: Rules, tree: Tree, moves: [Move], cost: Int) -> Bool {
  Task { rules, tree, scope: :whole, slot: :top }.way(moves) is some(way)
    and way.parts == 1
    and way.cost == cost
    and is_under(way.chars, rules.receiver.max_total_chars)
}

// The same, in words that other modules can use.
pub spec fn makes_fit(
  moves: [Move],
  tree: Tree,
  receiver: Receiver,
  substitutes: [Substitute],
) -> Bool {
  follow(moves, tree, substitutes) is some(made)
    and made.trees.size == 1
    and is_supported(receiver, made.trees[0])
}

pub spec fn is_supported(receiver: Receiver, tree: Tree) -> Bool {
  suits(receiver, :top, tree) and is_under(all_chars(tree), receiver.max_total_chars)
}
