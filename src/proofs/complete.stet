// Every way to adapt a part, or its children, is settled by the frontier that the search finds.

part of search

import ../frontier { answers, answers_pair, is_answered, weight_rises }

proof fn complete_settles(task: Task, bounds: Bounds, outcomes: [Outcome<Plan>], moves: [Move]) {
  require is_complete(task, bounds, outcomes)
  claim settles(task, bounds, outcomes, moves)
}

proof fn weights_add(bounds: Bounds, cost: Int, chars: Int, more_cost: Int, more_chars: Int) {
  claim if bounds.focus is some(focus) {
    weight_of(focus.rate, cost + more_cost, chars + more_chars)
      == weight_of(focus.rate, cost, chars) + weight_of(focus.rate, more_cost, more_chars)
  }
}

proof fn weight_rises_in(bounds: Bounds, cost: Int, chars: Int, more_cost: Int, more_chars: Int) {
  claim if bounds.focus is some(focus) and cost <= more_cost and chars <= more_chars {
    weight_of(focus.rate, cost, chars) <= weight_of(focus.rate, more_cost, more_chars)
  }
}

// A count of parts is never rounded down to none.
spec fn tells_empty(bounds: Bounds) -> Bool { bounds.parts != :alike_from(0) }

// If an outcome of this cost and size is within the bounds, pruning kept one that answers it.
spec fn was_answered(
  outcomes: [Outcome<Plan>],
  bounds: Bounds,
  cost: Int,
  parts: Int,
  chars: Int,
) -> Bool {
  measured_parts = counted(bounds.parts, max(parts, 0)) else return true
  measured_chars = counted(bounds.chars, max(chars, 0)) else return true
  is_answered(outcomes, cost, Extent { parts: measured_parts, chars: measured_chars }, bounds.focus)
}

// Pruning may remove the outcome that matched a way, but what's left still settles it.
proof fn pruning_settles(
  task: Task,
  bounds: Bounds,
  outcomes: [Outcome<Plan>],
  cost: Int,
  parts: Int,
  chars: Int,
  way: Way,
) {
  require tells_empty(bounds), allows(bounds, way), parts >= 0, chars >= 0
  require every it in outcomes { is_real(task, bounds, it) }
  require matches(bounds, cost, parts, chars, way),
    was_answered(outcomes, bounds, cost, parts, chars)
  claim has_match(bounds, outcomes, way) or is_beaten(task, bounds, way)

  if counted(bounds.parts, parts) is some(measured_parts)
      and counted(bounds.chars, chars) is some(measured_chars) {
    extent = Extent { parts: measured_parts, chars: measured_chars }
    if outcomes.first_where(it => answers(it, cost, extent, bounds.focus)) is some(kept) {
      weight_rises_in(bounds, kept.price.cost, kept.extent.chars, cost, measured_chars)
    }
  }
}

proof fn nothing_is_complete(task: Task, bounds: Bounds, outcomes: [Outcome<Plan>]) {
  require task.scope == :children(0),
    outcomes.size == 1,
    outcomes[0].price.cost == 0,
    outcomes[0].extent == Extent {}
  claim is_complete(task, bounds, outcomes)
}

spec fn next_child(task: Task, count: Int) -> Task {
  Task { ..task, tree: task.tree.children.get(count) else task.tree, scope: :whole }
}

spec fn up_to(task: Task, count: Int) -> Task { Task { ..task, scope: :children(count) } }

// A way for some children is a way for all but the last, and a way for that one. If either of those
// is beaten, so is the whole.
proof fn ways_split(task: Task, count: Int, bounds: Bounds, moves: [Move], way: Way) {
  require task.scope == :children(count), 0 <= count < task.tree.children.size
  require up_to(task, count + 1).way(moves) == way
  claim task.way(before_visit(moves, count)) is some(a)
    and next_child(task, count).way(in_visit(moves, count)) is some(b)
    and way == Way { cost: a.cost + b.cost, parts: a.parts + b.parts, chars: a.chars + b.chars }
    and a.parts >= 0
    and a.chars >= 0
    and b.parts >= 0
    and b.chars >= 0
    and if is_beaten(task, bounds, a) or is_beaten(next_child(task, count), bounds, b) {
      is_beaten(up_to(task, count + 1), bounds, way)
    }

  earlier = before_visit(moves, count)
  last = in_visit(moves, count)
  prove task.way(earlier) is not none and next_child(task, count).way(last) is not none by {
    if follow_children(earlier, task.tree, count, task.rules.substitutes) is some(first)
        and follow(last, task.tree.children[count], task.rules.substitutes) is some(second) {
      prove all_suit(task.rules.receiver, task.slot, first.trees + second.trees)
    }
  }

  if task.way(earlier) is some(a) and next_child(task, count).way(last) is some(b) {
    prove way == Way { cost: a.cost + b.cost, parts: a.parts + b.parts, chars: a.chars + b.chars }
    prove every other: Script {
      if task.way(other.moves) is some(rival) and beats(bounds, rival, a) {
        is_beaten(up_to(task, count + 1), bounds, way)
      }
    } by {
      ways_add(task, count, other.moves, last, [:visit(count, last)])
      if task.way(other.moves) is some(rival) {
        weights_add(bounds, rival.cost, rival.chars, b.cost, b.chars)
      }
    }

    prove every other: Script {
      if next_child(task, count).way(other.moves) is some(rival) and beats(bounds, rival, b) {
        is_beaten(up_to(task, count + 1), bounds, way)
      }
    } by {
      ways_add(task, count, earlier, other.moves, [:visit(count, other.moves)])
      if next_child(task, count).way(other.moves) is some(rival) {
        weights_add(bounds, a.cost, a.chars, rival.cost, rival.chars)
      }
    }
  }
}

proof fn combined_is_complete(
  task: Task,
  count: Int,
  bounds: Bounds,
  earlier: [Outcome<Plan>],
  placed: [Outcome<Plan>],
  later: [Outcome<Plan>],
  together: [Outcome<Plan>],
) {
  spec longer = up_to(task, count + 1)

  require task.scope == :children(count),
    0 <= count < task.tree.children.size,
    are_visits(later, count, placed),
    tells_empty(bounds)
  require is_complete(task, bounds, earlier), is_complete(next_child(task, count), bounds, placed)
  require every both in together { is_real(longer, bounds, both) }
  require every first in earlier {
    every second in later { answers_pair(together, first, second, bounds) }
  }

  claim is_complete(longer, bounds, together)

  prove every script: Script { settles(longer, bounds, together, script.moves) } by {
    if longer.way(script.moves) is some(way) and allows(bounds, way) {
      ways_split(task, count, bounds, script.moves, way)
      complete_settles(task, bounds, earlier, before_visit(script.moves, count))

      // The way for the last child is settled too, so the pair of their matches settles the whole.
      complete_settles(next_child(task, count), bounds, placed, in_visit(script.moves, count))
      if task.way(before_visit(script.moves, count)) is some(a)
          and next_child(task, count).way(in_visit(script.moves, count)) is some(b)
          and earlier.first_where(
            it => matches(bounds, it.price.cost, it.extent.parts, it.extent.chars, a)
          ) is some(first)
          and placed.find_where(
            it => matches(bounds, it.price.cost, it.extent.parts, it.extent.chars, b)
          ) is some(at) {
        second = later[at]
        weights_add(bounds, a.cost, a.chars, b.cost, b.chars)
        pruning_settles(
          longer,
          bounds,
          together,
          first.price.cost + second.price.cost,
          first.extent.parts + second.extent.parts,
          first.extent.chars + second.extent.chars,
          way,
        )
      }
    }
  }
}

// Once there's no outcome for the first few children, the rest needn't be tried.
proof fn empty_stays_complete(task: Task, count: Int, bounds: Bounds, outcomes: [Outcome<Plan>]) {
  require task.scope == :children(count),
    0 <= count <= task.tree.children.size,
    is_complete(task, bounds, outcomes)
  decreases task.tree.children.size - count
  claim if outcomes.size == 0 {
    is_complete(up_to(task, task.tree.children.size), bounds, outcomes)
  }

  if outcomes.size == 0 and count < task.tree.children.size {
    longer = up_to(task, count + 1)
    prove every script: Script { settles(longer, bounds, outcomes, script.moves) } by {
      if longer.way(script.moves) is some(way) {
        ways_split(task, count, bounds, script.moves, way)
      }
    }

    empty_stays_complete(longer, count + 1, bounds, outcomes)
  }
}

// What a part's way in a slot says about its children's, if the part stays there.
proof fn staying_splits(
  search: Search,
  tree: Tree,
  form: Form,
  slot: Slot,
  moves: [Move],
  way: Way,
) {
  require stands_for(search.rules(), tree, form, moves), search.task(tree, slot).way(moves) == way
  claim slot_inside(search.receiver, slot, form.kind, form.chars) is some(inner)
    and search.children_task(tree, child_count(tree, form), inner)
        .way(child_moves(moves, form.is_flat))
      is some(children)
    and not is_lost_in(tree, form, slot)
    and way.parts == 1
    and form.price.cost + children.cost <= way.cost
    and form.chars + gap_in(slot) + children.chars <= way.chars
    and counted(search.bounds_in(inner).parts, children.parts) is not none
    and (if needs_children_in(search.receiver, inner) { children.parts > 0 })
    and if inner is :nowhere { children.chars == 0 }

  if follow(moves, tree, search.substitutes) is some(made) {
    prove made.trees == [made.trees[0]]
    suits_by_children(search, slot, made.trees[0])
    prove slot_inside(search.receiver, slot, form.kind, form.chars)
      == slot_inside(search.receiver, slot, form.kind, made.trees[0].text.size)
  }
}

proof fn cannot_stay(search: Search, tree: Tree, form: Form, slot: Slot) {
  spec task = search.task(tree, slot)
  spec is_refused = is_lost_in(tree, form, slot)
    or slot_inside(search.receiver, slot, form.kind, form.chars) is none

  claim if is_refused { finishes(task, search.bounds_in(slot), [], form, []) }

  if is_refused {
    prove every script: Script {
      if stands_for(task.rules, tree, form, script.moves) { task.way(script.moves) is none }
    }
  }
}

spec fn are_kept(
  receiver: Receiver,
  form: Form,
  slot: Slot,
  inner: Slot,
  children: [Outcome<Plan>],
  kept: [Outcome<Plan>],
) -> Bool {
  every it in children {
    (needs_children_in(receiver, inner) and it.extent.parts == 0)
      or any outcome in kept { is_kept(form, slot, it, outcome) }
  }
}

proof fn keeping_finishes(
  search: Search,
  tree: Tree,
  form: Form,
  slot: Slot,
  inner: Slot,
  children: [Outcome<Plan>],
  kept: [Outcome<Plan>],
) {
  spec task = search.task(tree, slot)
  spec bounds = search.bounds_in(slot)
  spec inner_task = search.children_task(tree, child_count(tree, form), inner)
  spec inner_bounds = search.bounds_in(inner)

  require is_real_form(search.rules(), tree, form),
    slot_inside(search.receiver, slot, form.kind, form.chars) == inner
  require not is_lost_in(tree, form, slot)
  require is_complete(inner_task, inner_bounds, children),
    are_kept(search.receiver, form, slot, inner, children, kept)

  claim finishes(task, bounds, kept, form, [])

  prove every script: Script {
    if stands_for(task.rules, tree, form, script.moves) {
      settles(task, bounds, kept, script.moves)
    }
  } by {
    first = child_moves(script.moves, form.is_flat)
    if task.way(script.moves) is some(way) and allows(bounds, way) {
      staying_splits(search, tree, form, slot, script.moves, way)
      complete_settles(inner_task, inner_bounds, children, first)
      if inner_task.way(first) is some(inside) {
        staying_matches(search, form, slot, inner, children, kept, inside, way)
        staying_beats(search, tree, form, slot, inner, inside, way)
      }
    }
  }
}

// A way to stay in the slot is no better than this form with a way for its children.
spec fn is_around(
  search: Search,
  form: Form,
  slot: Slot,
  inner: Slot,
  inside: Way,
  way: Way,
) -> Bool {
  slot_inside(search.receiver, slot, form.kind, form.chars) == inner
    and way.parts == 1
    and form.price.cost + inside.cost <= way.cost
    and form.chars + gap_in(slot) + inside.chars <= way.chars
    and counted(search.bounds_in(inner).parts, inside.parts) is not none
    and if needs_children_in(search.receiver, inner) { inside.parts > 0 }
}

proof fn staying_matches(
  search: Search,
  form: Form,
  slot: Slot,
  inner: Slot,
  children: [Outcome<Plan>],
  kept: [Outcome<Plan>],
  inside: Way,
  way: Way,
) {
  spec bounds = search.bounds_in(slot)
  spec inner_bounds = search.bounds_in(inner)

  require is_around(search, form, slot, inner, inside, way),
    are_kept(search.receiver, form, slot, inner, children, kept)

  claim if has_match(inner_bounds, children, inside) { has_match(bounds, kept, way) }

  own = form.chars + gap_in(slot)
  if children.first_where(
    it => matches(inner_bounds, it.price.cost, it.extent.parts, it.extent.chars, inside)
  ) is some(best) and kept.first_where(it => is_kept(form, slot, best, it)) is some(outcome) {
    weights_add(bounds, form.price.cost, own, inside.cost, inside.chars)
  }
}

proof fn staying_beats(
  search: Search,
  tree: Tree,
  form: Form,
  slot: Slot,
  inner: Slot,
  inside: Way,
  way: Way,
) {
  spec task = search.task(tree, slot)
  spec bounds = search.bounds_in(slot)
  spec inner_task = search.children_task(tree, child_count(tree, form), inner)
  spec inner_bounds = search.bounds_in(inner)

  require is_real_form(search.rules(), tree, form),
    is_around(search, form, slot, inner, inside, way)
  require not is_lost_in(tree, form, slot)

  claim if is_beaten(inner_task, inner_bounds, inside) { is_beaten(task, bounds, way) }

  prove every other: Script {
    if inner_task.way(other.moves) is some(rival) and beats(inner_bounds, rival, inside) {
      is_beaten(task, bounds, way)
    }
  } by {
    if inner_task.way(other.moves) is some(rival) {
      // There's a limit on total text, so the form's length is exact.
      prove form.chars < search.too_long
      staying_is_a_way(search, tree, form, slot, inner, other.moves, rival)
      whole = Way {
        cost: form.price.cost + rival.cost,
        parts: 1,
        chars: form.chars + gap_in(slot) + rival.chars,
      }

      prove task.way(other.moves + moves_of(form.plan)) == whole
      weight_rises_in(
        bounds,
        form.price.cost + inside.cost,
        form.chars + gap_in(slot) + inside.chars,
        way.cost,
        way.chars,
      )
    }
  }
}

// The outcomes that a substitute gives, unless it's one that unwraps the form.
spec fn are_dropped(
  rules: Rules,
  tree: Tree,
  form: Form,
  index: Int,
  outcomes: [Outcome<Plan>],
) -> Bool {
  rules.substitutes.get(index) is some(substitute)
    and not can_unwrap(rules, tree, form, index)
    and if substitute.change is :drop and not has_protected(tree) and not tree.is_cut {
      outcomes.size == 1
        and outcomes[0].extent == Extent {}
        and outcomes[0].price.cost == form.price.cost + substitute.cost
    }
}

proof fn dropping_finishes(
  task: Task,
  bounds: Bounds,
  form: Form,
  index: Int,
  outcomes: [Outcome<Plan>],
) {
  spec substitutes = task.rules.substitutes

  require task.scope == :whole, are_dropped(task.rules, task.tree, form, index, outcomes)

  claim finishes_with(task, bounds, outcomes, form, index)

  if substitutes[index].from == form.kind and substitutes[index].change is :unwrap | :drop {
    prove every script: Script {
      if stands_for(task.rules, task.tree, form, script.moves) {
        settles(task, bounds, outcomes, script.moves + [:use(index)])
      }
    } by {
      protection_stays_inside(
        child_moves(script.moves, form.is_flat),
        task.tree,
        child_count(task.tree, form),
        substitutes,
      )
    }
  }
}

proof fn unwrapping_finishes(
  search: Search,
  tree: Tree,
  form: Form,
  index: Int,
  slot: Slot,
  children: [Outcome<Plan>],
  outcomes: [Outcome<Plan>],
) {
  spec task = search.task(tree, slot)
  spec bounds = search.bounds_in(slot)
  spec inner_task = search.children_task(tree, child_count(tree, form), slot)

  require is_real_form(search.rules(), tree, form),
    can_unwrap(search.rules(), tree, form, index),
    passes_protection_on(tree)
  require is_complete(inner_task, bounds, children), outcomes.size == children.size
  require every at, it in outcomes {
    it.extent == children[at].extent
      and it.price.cost
        == children[at].price.cost + form.price.cost + search.substitutes[index].cost
  }

  claim finishes(task, bounds, outcomes, form, [:use(index)])

  own = form.price.cost + search.substitutes[index].cost
  prove every script: Script {
    if stands_for(task.rules, tree, form, script.moves) {
      settles(task, bounds, outcomes, script.moves + [:use(index)])
    }
  } by {
    first = child_moves(script.moves, form.is_flat)
    complete_settles(inner_task, bounds, children, first)
    if task.way(script.moves + [:use(index)]) is some(way) and allows(bounds, way) {
      prove inner_task.way(first) is some(inside)
        and inside.parts == way.parts
        and inside.chars == way.chars
        and own + inside.cost <= way.cost
      if inner_task.way(first) is some(inside) {
        weight_rises_in(bounds, own + inside.cost, inside.chars, way.cost, way.chars)
        if children.find_where(
          it => matches(bounds, it.price.cost, it.extent.parts, it.extent.chars, inside)
        ) is some(at) {
          prove matches(
            bounds,
            outcomes[at].price.cost,
            outcomes[at].extent.parts,
            outcomes[at].extent.chars,
            way,
          )
        }

        prove every other: Script {
          if inner_task.way(other.moves) is some(rival) and beats(bounds, rival, inside) {
            is_beaten(task, bounds, way)
          }
        } by {
          unwrapping_is_a_way(search, tree, form, index, slot, other.moves)
        }
      }
    }
  }
}

// The outcomes settle every way in which a chain through this form can end.
spec fn is_exhausted(task: Task, bounds: Bounds, outcomes: [Outcome<Plan>], form: Form) -> Bool {
  finishes(task, bounds, outcomes, form, []) and every index in 0..task.rules.substitutes.size {
    finishes_with(task, bounds, outcomes, form, index)
  }
}

// Finding more outcomes undoes nothing, for this form or for those that are done.
proof fn more_are_found(
  task: Task,
  bounds: Bounds,
  found: [Outcome<Plan>],
  more: [Outcome<Plan>],
  done: [Form],
  form: Form,
) {
  require every it in done { is_exhausted(task, bounds, found, it) }
  claim every it in done { is_exhausted(task, bounds, found + more, it) }

  claim if finishes(task, bounds, found, form, []) or finishes(task, bounds, more, form, []) {
    finishes(task, bounds, found + more, form, [])
  }

  claim every index in 0..task.rules.substitutes.size {
    if finishes_with(task, bounds, found, form, index)
        or finishes_with(task, bounds, more, form, index) {
      finishes_with(task, bounds, found + more, form, index)
    }
  }
}

// Every way is a chain that some form stands for, and then perhaps a drop or an unwrapping.
proof fn exhausted_settles(
  task: Task,
  bounds: Bounds,
  forms: [Form],
  found: [Outcome<Plan>],
  moves: [Move],
) {
  require task.scope == :whole, has_all_forms(task.rules, task.tree, forms)
  require every form in forms { is_exhausted(task, bounds, found, form) }
  claim settles(task, bounds, found, moves)
}

proof fn placed_is_complete(
  task: Task,
  bounds: Bounds,
  forms: [Form],
  found: [Outcome<Plan>],
  fitting: [Outcome<Plan>],
) {
  require task.scope == :whole, tells_empty(bounds), has_all_forms(task.rules, task.tree, forms)
  require every form in forms { is_exhausted(task, bounds, found, form) }
  require every it in found {
    was_answered(fitting, bounds, it.price.cost, it.extent.parts, it.extent.chars)
  }

  require every it in fitting { is_real(task, bounds, it) }
  claim is_complete(task, bounds, fitting)

  prove every script: Script { settles(task, bounds, fitting, script.moves) } by {
    exhausted_settles(task, bounds, forms, found, script.moves)
    if task.way(script.moves) is some(way)
        and allows(bounds, way)
        and found.first_where(
          it => matches(bounds, it.price.cost, it.extent.parts, it.extent.chars, way)
        ) is some(it) {
      pruning_settles(task, bounds, fitting, it.price.cost, it.extent.parts, it.extent.chars, way)
    }
  }
}
