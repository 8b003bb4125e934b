// Every form and outcome that the search makes is real: its plan can be followed, and does what the
// search took it to do.

part of search

import ../frontier { is_sum }
import ../meaning {
  any_protected, can_be_joined, blanks_keep_their_kinds, effect, flat_text, joined, plain,
}
import ../moves { before_visit, in_visit }
import ../record { total_chars }
import ../essentials

// What the search means by a supported record is what the receiver does, if no blank part in it has
// changed its kind.
pub proof fn supported_is_accepted(receiver: Receiver, record: Part, tree: Tree, reserved: Size) {
  require plain(tree) == tree_of(record, false)
  claim is_supported(receiver, tree, reserved)
    == (receiver.accepts(record)
      and receiver.leaves_room(record, reserved)
      and blanks_keep_their_kinds(tree))

  chars_agree(record, false, tree)
  takes_is_accepts(receiver, record, false, tree, 1, receiver.max_depth)
}

proof fn chars_agree(part: Part, is_covered: Bool, tree: Tree) {
  require plain(tree) == tree_of(part, is_covered)
  claim all_chars(tree) == total_chars(part)

  prove every at, child in part.children { all_chars(tree.children[at]) == total_chars(child) } by {
    chars_agree(child, tree.is_protected, tree.children[at])
  }
}

proof fn takes_is_accepts(
  receiver: Receiver,
  part: Part,
  is_covered: Bool,
  tree: Tree,
  depth: Int,
  levels: Size?,
) {
  require plain(tree) == tree_of(part, is_covered)
  require if receiver.max_depth is some(most) { levels == most - depth + 1 } else { levels is none }

  claim if is_under(all_chars(tree), receiver.max_total_chars) {
    takes(receiver, tree, levels)
      == (receiver.accepts_at(part, depth) and blanks_keep_their_kinds(tree))
  }

  if levels != 0 and is_under(all_chars(tree), receiver.max_total_chars) {
    prove every at, child in part.children {
      takes(receiver, tree.children[at], one_less(levels))
        == (receiver.accepts_at(child, depth + 1) and blanks_keep_their_kinds(tree.children[at]))
    } by {
      takes_is_accepts(
        receiver,
        child,
        tree.is_protected,
        tree.children[at],
        depth + 1,
        one_less(levels),
      )
    }
  }
}

proof fn stays_listed(node: Node, trees: [Tree], more: [Tree]) {
  require is_listed(node, trees), trees.is_prefix_of(more)
  claim is_listed(node, more)

  prove every child in node.children { is_listed(child, more) } by {
    stays_listed(child, trees, more)
  }
}

// Moves that adapt the first few children end with a visit to one of them, if there are any moves.
proof fn ends_in_visit(moves: [Move], tree: Tree, count: Int, substitutes: [Substitute]) {
  decreases count
  claim if follow_children(moves, tree, count, substitutes) is not none and moves.size > 0 {
    moves[moves.size - 1] is :visit(position, _) and position < count
  }

  if count > 0 {
    ends_in_visit(before_visit(moves, count - 1), tree, count - 1, substitutes)
  }
}

proof fn no_moves(tree: Tree, substitutes: [Substitute]) {
  claim follow([], tree, substitutes) == Made { trees: [tree], cost: 0 }

  no_moves_inside(tree, tree.children.size, substitutes)
}

proof fn no_moves_inside(tree: Tree, count: Int, substitutes: [Substitute]) {
  require 0 <= count <= tree.children.size
  claim follow_children([], tree, count, substitutes)
    == Made { trees: tree.children[..count], cost: 0 }

  if count > 0 {
    no_moves_inside(tree, count - 1, substitutes)
    no_moves(tree.children[count - 1], substitutes)
  }
}

proof fn protection_stays(moves: [Move], tree: Tree, substitutes: [Substitute]) {
  claim if follow(moves, tree, substitutes) is some(made) {
    made.cost >= 0 and any_protected(made.trees) == has_protected(tree)
  }

  if moves.last() is some(:use(index)) {
    protection_stays(moves[..moves.size - 1], tree, substitutes)
  } else {
    protection_stays_inside(moves, tree, tree.children.size, substitutes)
  }
}

proof fn protection_stays_inside(moves: [Move], tree: Tree, count: Int, substitutes: [Substitute]) {
  require 0 <= count <= tree.children.size
  claim if follow_children(moves, tree, count, substitutes) is some(made) {
    made.cost >= 0 and any_protected(made.trees) == any_protected(tree.children[..count])
  }

  if count > 0 {
    protection_stays_inside(before_visit(moves, count - 1), tree, count - 1, substitutes)
    protection_stays(in_visit(moves, count - 1), tree.children[count - 1], substitutes)
  }
}

// Whether `visit` makes these moves in the child at this position. No moves need no visit.
spec fn is_visit(visit: [Move], position: Int, moves: [Move]) -> Bool {
  visit == [Move.visit(position, moves)] or (visit.size == 0 and moves.size == 0)
}

// A way for the first few children and a way for the next one add up to a way for them all.
proof fn ways_add(task: Task, count: Int, earlier: [Move], last: [Move], visit: [Move]) {
  require is_visit(visit, count, last)
  require task.scope == :children(count), 0 <= count < task.tree.children.size
  claim if task.way(earlier) is some(a)
      and Task { ..task, tree: task.tree.children[count], scope: :whole }.way(last) is some(b) {
    Task { ..task, scope: :children(count + 1) }.way(earlier + visit)
      == Way { cost: a.cost + b.cost, parts: a.parts + b.parts, chars: a.chars + b.chars }
  }

  ends_in_visit(earlier, task.tree, count, task.rules.substitutes)
}

// Each of `later` is the same outcome of `placed`, as a visit to the child at this position.
spec fn are_visits(later: [Outcome<Plan>], position: Int, placed: [Outcome<Plan>]) -> Bool {
  later.size == placed.size and every at, it in later {
    it.price == placed[at].price
      and it.extent == placed[at].extent
      and is_visit(moves_of(it.how), position, moves_of(placed[at].how))
  }
}

proof fn combined_is_real(
  task: Task,
  count: Int,
  bounds: Bounds,
  earlier: [Outcome<Plan>],
  placed: [Outcome<Plan>],
  later: [Outcome<Plan>],
  together: [Outcome<Plan>],
) {
  require task.scope == :children(count),
    0 <= count < task.tree.children.size,
    are_visits(later, count, placed)
  require every it in earlier { is_real(task, bounds, it) }
  require every it in placed {
    is_real(Task { ..task, tree: task.tree.children[count], scope: :whole }, bounds, it)
  }

  require every both in together {
    any first in earlier {
      any second in later {
        is_sum(both, first, second, bounds)
          and moves_of(both.how) == moves_of(first.how) + moves_of(second.how)
      }
    }
  }

  claim every both in together {
    is_real(Task { ..task, scope: :children(count + 1) }, bounds, both)
  } by {
    prove every first in earlier {
      every at, second in later {
        if is_sum(both, first, second, bounds)
            and moves_of(both.how) == moves_of(first.how) + moves_of(second.how) {
          is_real(Task { ..task, scope: :children(count + 1) }, bounds, both)
        }
      }
    } by {
      ways_add(task, count, moves_of(first.how), moves_of(placed[at].how), moves_of(second.how))
    }
  }
}

proof fn original_is_real(rules: Rules, tree: Tree, form: Form) {
  require form.kind == tree.kind, form.is_flat == (tree.children.size == 0), form.plan is :nothing
  require form.chars == min(tree.text.size, rules.too_long), form.price.cost == 0
  claim is_real_form(rules, tree, form)

  prove every first: Script { is_real_after(rules, tree, form, first.moves) } by {
    ends_in_visit(first.moves, tree, tree.children.size, rules.substitutes)
  }
}

proof fn form_is_real_after(rules: Rules, tree: Tree, form: Form, first: [Move]) {
  require is_real_form(rules, tree, form)
  claim is_real_after(rules, tree, form, first)
}

// The form is `form` with one more substitute in its cost and its plan.
spec fn is_one_more(rules: Rules, form: Form, index: Int, next: Form) -> Bool {
  rules.substitutes.get(index) is some(substitute)
    and substitute.from == form.kind
    and next.price.cost == form.price.cost + substitute.cost
    and moves_of(next.plan) == moves_of(form.plan) + [:use(index)]
}

// Renaming and shortening leave the children as they were.
spec fn is_restyled(rules: Rules, tree: Tree, form: Form, index: Int, next: Form) -> Bool {
  is_one_more(rules, form, index, next)
    and next.is_flat == form.is_flat
    and match rules.substitutes[index].change {
      :rename(kind) => next.kind == kind and next.chars == form.chars
      :shorten(how) => next.kind == form.kind
        and not is_protected_as(tree, form)
        and next.chars == how.keep + utf8_chars(how.ending).size < form.chars
      else => false
    }
}

proof fn restyled_is_real(rules: Rules, tree: Tree, form: Form, index: Int, next: Form) {
  require is_real_form(rules, tree, form)
  claim if is_restyled(rules, tree, form, index, next) { is_real_form(rules, tree, next) }
}

proof fn one_more_move(moves: [Move], index: Int, tree: Tree, substitutes: [Substitute]) {
  require 0 <= index < substitutes.size
  claim ends_by_taking_out(moves + [:use(index)], substitutes)
    == (substitutes[index].change is :unwrap | :drop)
  claim follow(moves + [:use(index)], tree, substitutes)
    == if follow(moves, tree, substitutes) is some(before)
        and before.trees.size == 1
        and not ends_by_taking_out(moves, substitutes)
        and effect(substitutes[index], before.trees[0]) is some(trees) {
          some(Made { trees, cost: before.cost + substitutes[index].cost })
        } else {
          none
        }
}

proof fn joined_size(own: [Int], children: [Tree], kind: Text, between: [Int]) {
  require can_be_joined(children, kind)
  decreases children.size
  claim joined(own, children, between).size
    == own.size
      + room_for(children, between.size)
      - if own.size == 0 and children.size > 0 { between.size } else { 0 }

  if children.size > 0 {
    joined_size(own, children[..children.size - 1], kind, between)
  }
}

// How long a flattened text is, if its own text and its children take this much room.
spec fn flat_size(how: Flattening, own: Int, parts: Int, chars: Int) -> Int {
  spare = if own == 0 and parts > 0 { utf8_chars(how.between).size } else { 0 }
  utf8_chars(how.before).size + utf8_chars(how.after).size + own + chars - spare
}

// The form is what flattening makes of `form` and these children.
spec fn is_flattened(
  rules: Rules,
  form: Form,
  index: Int,
  children: Outcome<Plan>,
  flat: Form,
) -> Bool {
  rules.substitutes.get(index) is some(substitute)
    and substitute.from == form.kind
    and substitute.change is :flatten(how)
    and flat.is_flat
    and flat.kind == how.to
    and flat.price.cost == form.price.cost + substitute.cost + children.price.cost
    and moves_of(flat.plan) == moves_of(children.how) + moves_of(form.plan) + [:use(index)]
    and flat.chars == min(
      flat_size(how, form.chars, children.extent.parts, children.extent.chars),
      rules.too_long,
    )
}

proof fn flattened_is_real(
  search: Search,
  tree: Tree,
  form: Form,
  index: Int,
  gap: Size,
  children: Outcome<Plan>,
  flat: Form,
) {
  spec rules = search.rules()

  require is_real_form(rules, tree, form), is_flattened(rules, form, index, children, flat)
  require rules.substitutes[index].change is :flatten(how)
    and gap == utf8_chars(how.between).size
    and is_real(
      search.children_task(tree, child_count(tree, form), :joined(how.pieces, gap)),
      search.bounds_in(:joined(how.pieces, gap)),
      children,
    )

  claim is_real_form(rules, tree, flat) and children.price.cost >= 0

  moves = moves_of(children.how) + moves_of(form.plan)
  form_is_real_after(rules, tree, form, moves_of(children.how))
  one_more_move(moves, index, tree, rules.substitutes)
  protection_stays_inside(moves_of(children.how), tree, child_count(tree, form), rules.substitutes)
  protection_stays(moves, tree, rules.substitutes)
  if rules.substitutes[index].change is :flatten(how)
      and follow(moves, tree, rules.substitutes) is some(made) {
    joined_size(made.trees[0].text, made.trees[0].children, how.pieces, utf8_chars(how.between))
  }

  prove is_real_after(rules, tree, flat, [])
  prove every first: Script { is_real_after(rules, tree, flat, first.moves) }
  unfold is_real_form(rules, tree, flat)
}

// The slot that a part of this kind and length gives its children, if it can stay in `slot`.
spec fn slot_inside(receiver: Receiver, slot: Slot, kind: Text, chars: Int) -> Slot? {
  levels = match slot {
    :top(_) => if receiver.roots.has(kind) { receiver.max_depth } else { return none }
    :inside(outer, left) => if receiver.kinds.get(outer) is some(around)
        and around.holds.has(kind) {
      left
    } else {
      return none
    }
    :joined(wanted, _) => return if kind == wanted { :nowhere } else { none }
    :nowhere => return none
  }

  support = try receiver.kinds.get(kind)
  if levels == 0
      or not is_under(chars + gap_in(slot), support.max_chars)
      or not is_under(chars, receiver.max_total_chars) {
    return none
  }

  :inside(kind, one_less(levels))
}

spec fn needs_children_in(receiver: Receiver, slot: Slot) -> Bool {
  slot is :inside(kind, _) and receiver.kinds.get(kind) is some(support) and support.needs_children
}

// A part suits a slot exactly when it can stay there, and its children suit the slot that it gives.
// A blank one also has to be of its own kind, and not joined with others.
proof fn suits_by_children(search: Search, slot: Slot, tree: Tree) {
  claim suits(search.receiver, slot, tree)
    == (slot_inside(search.receiver, slot, tree.kind, tree.text.size) is some(inner)
      and (if is_blank(tree) {
        tree.wordless_kind == tree.kind and slot is not :joined(_, _)
      })
      and all_suit(search.receiver, inner, tree.children)
      and counted(search.bounds_in(inner).parts, tree.children.size) is not none
      and if needs_children_in(search.receiver, inner) { tree.children.size > 0 })
  claim room_for([tree], gap_in(slot)) == tree.text.size + gap_in(slot) + room_for(tree.children, 0)
}

// The outcome is the form, staying in the slot with these children.
spec fn is_kept(form: Form, slot: Slot, children: Outcome<Plan>, kept: Outcome<Plan>) -> Bool {
  kept.price.cost == form.price.cost + children.price.cost
    and moves_of(kept.how) == moves_of(children.how) + moves_of(form.plan)
    and kept.extent.parts == 1
    and kept.extent.chars == form.chars + gap_in(slot) + children.extent.chars
}

// The way in which the form stays in the slot, given a way for its children.
proof fn staying_is_a_way(
  search: Search,
  tree: Tree,
  form: Form,
  slot: Slot,
  inner: Slot,
  first: [Move],
  children: Way,
) {
  require is_real_form(search.rules(), tree, form),
    slot_inside(search.receiver, slot, form.kind, form.chars) == inner
  require not is_lost_in(tree, form, slot)
  require search.children_task(tree, child_count(tree, form), inner).way(first) == children
  require counted(search.bounds_in(inner).parts, children.parts) is not none
  require if needs_children_in(search.receiver, inner) { children.parts > 0 }
  claim search.task(tree, slot).way(first + moves_of(form.plan)) is some(way)
    and way.cost == form.price.cost + children.cost
    and way.parts == 1
    and min(way.chars - gap_in(slot) - children.chars, search.too_long) == form.chars

  form_is_real_after(search.rules(), tree, form, first)
  if follow(first + moves_of(form.plan), tree, search.substitutes) is some(made) {
    suits_by_children(search, slot, made.trees[0])
    prove made.trees == [made.trees[0]]
    prove slot_inside(search.receiver, slot, form.kind, made.trees[0].text.size) == inner
  }
}

proof fn kept_is_real(
  search: Search,
  tree: Tree,
  form: Form,
  slot: Slot,
  inner: Slot,
  children: Outcome<Plan>,
  kept: Outcome<Plan>,
) {
  spec task = search.children_task(tree, child_count(tree, form), inner)

  require is_real_form(search.rules(), tree, form),
    slot_inside(search.receiver, slot, form.kind, form.chars) == inner
  require not is_lost_in(tree, form, slot)
  require is_real(task, search.bounds_in(inner), children), is_kept(form, slot, children, kept)
  require if needs_children_in(search.receiver, inner) { children.extent.parts > 0 }

  claim is_candidate(search.task(tree, slot), search.bounds_in(slot), kept)

  if task.way(moves_of(children.how)) is some(way) {
    staying_is_a_way(search, tree, form, slot, inner, moves_of(children.how), way)
  }
}

proof fn dropping_is_a_way(rules: Rules, tree: Tree, form: Form, index: Int, slot: Slot) {
  require is_real_form(rules, tree, form),
    0 <= index < rules.substitutes.size,
    rules.substitutes[index].from == form.kind
  claim if rules.substitutes[index].change is :drop
      and not has_protected(tree)
      and not tree.is_cut {
    Task { rules, tree, scope: :whole, slot }.way(moves_of(form.plan) + [:use(index)])
      == Way { cost: form.price.cost + rules.substitutes[index].cost, parts: 0, chars: 0 }
  }

  no_moves_inside(tree, child_count(tree, form), rules.substitutes)
}

spec fn can_unwrap(rules: Rules, tree: Tree, form: Form, index: Int) -> Bool {
  rules.substitutes.get(index) is some(substitute)
    and substitute.from == form.kind
    and substitute.change is :unwrap
    and form.chars == 0
    and not (form.is_flat and has_protected(tree))
}

// A protected part that has children has protected children.
spec fn passes_protection_on(tree: Tree) -> Bool {
  if tree.is_protected {
    every child in tree.children { child.is_protected }
  }
}

proof fn unwrapping_is_a_way(
  search: Search,
  tree: Tree,
  form: Form,
  index: Int,
  slot: Slot,
  first: [Move],
) {
  spec rules = search.rules()

  require is_real_form(rules, tree, form),
    can_unwrap(rules, tree, form, index),
    passes_protection_on(tree)

  claim if search.children_task(tree, child_count(tree, form), slot).way(first) is some(way) {
    search.task(tree, slot).way(first + moves_of(form.plan) + [:use(index)])
      == Way { ..way, cost: way.cost + form.price.cost + rules.substitutes[index].cost }
  }

  protection_stays_inside(first, tree, child_count(tree, form), rules.substitutes)
  if tree.is_protected and not form.is_flat { prove has_protected(tree.children[0]) }
}
