// Dijkstra's algorithm in `Search.forms` finds a form for every chain.

part of search

spec fn covers(tree: Tree, form: Form, other: Form) -> Bool {
  form.kind == other.kind
    and form.is_flat == other.is_flat
    and is_blank_in(tree, form) == is_blank_in(tree, other)
    and form.chars <= other.chars
    and form.price.cost <= other.price.cost
}

spec fn is_covered_by(tree: Tree, forms: [Form], other: Form) -> Bool {
  any form in forms { covers(tree, form, other) }
}

// Every substitute for this form's kind leads to forms that have been met.
spec fn is_expanded(rules: Rules, tree: Tree, form: Form, met: [Form]) -> Bool {
  every index, substitute in rules.substitutes {
    if substitute.from == form.kind { leads_on(rules, tree, form, index, met) }
  }
}

// The forms that are waiting are real, and none is cheaper than one that's done.
spec fn is_queue(rules: Rules, tree: Tree, pending: [Form], done: [Form]) -> Bool {
  is_heap(pending, Form.comes_before) and every form in pending {
    is_real_form(rules, tree, form) and every it in done { it.price.cost <= form.price.cost }
  }
}

spec fn stage_in(tree: Tree, form: Form) -> Stage {
  if not form.is_flat { :has_children } else if is_blank_in(tree, form) { :blank } else { :flat }
}

// Each entry that has been set is the length of a form that was kept, of that kind and stage.
spec fn records_lengths(search: Search, tree: Tree, shortest: Shortest, forms: [Form]) -> Bool {
  every stage: Stage {
    every position, chars in shortest.at(stage) {
      chars > search.too_long or any form in forms {
        form.chars == chars
          and search.by_kind.position(form.kind) == position
          and stage_in(tree, form) == stage
      }
    }
  }
}

// These two show that the search ends, since each form that it expands lowers one of them.
spec fn Shortest.unfilled(self, kinds: Int) -> Int {
  max(kinds - @has_children.size, 0) + max(kinds - @blank.size, 0) + max(kinds - @flat.size, 0)
}

spec fn Shortest.total(self) -> Int { @has_children.sum() + @blank.sum() + @flat.sum() }

proof fn more_are_met(
  rules: Rules,
  tree: Tree,
  forms: [Form],
  current: Form,
  met: [Form],
  more: [Form],
) {
  require every form in forms { is_expanded(rules, tree, form, met) }
  claim every form in forms { is_expanded(rules, tree, form, met + more) }

  claim every index in 0..rules.substitutes.size {
    if leads_on(rules, tree, current, index, met) or leads_on(rules, tree, current, index, more) {
      leads_on(rules, tree, current, index, met + more)
    }
  }
}

proof fn flattening_leads_on(
  search: Search,
  tree: Tree,
  form: Form,
  index: Int,
  how: Flattening,
  gap: Size,
  children: [Outcome<Plan>],
  next: [Form],
) {
  spec rules = search.rules()
  spec task = search.children_task(tree, child_count(tree, form), :joined(how.pieces, gap))
  spec bounds = search.bounds_in(:joined(how.pieces, gap))

  require 0 <= index < rules.substitutes.size,
    rules.substitutes[index].change == :flatten(how),
    gap == utf8_chars(how.between).size
  require is_complete(task, bounds, children), tree.wordless_kind is none or tree.children.size == 0
  require next.size == children.size,
    every at, it in children { is_flattened(rules, form, index, it, next[at]) }

  claim leads_on(rules, tree, form, index, next)

  prove every script: Script { leads_on_from(rules, tree, form, index, next, script.moves) } by {
    longer: List<Move> = script.moves + [:use(index)]
    protection_stays(script.moves, tree, rules.substitutes)
    if stands_for(rules, tree, form, script.moves)
        and is_chain(rules, tree, longer)
        and follow(script.moves, tree, rules.substitutes) is some(made) {
      first = child_moves(script.moves, form.is_flat)
      joined_size(made.trees[0].text, made.trees[0].children, how.pieces, utf8_chars(how.between))
      if task.way(first) is some(way)
          and children.find_where(
            it => matches(bounds, it.price.cost, it.extent.parts, it.extent.chars, way)
          ) is some(at) {
        prove stands_for(rules, tree, next[at], longer)
      }
    }
  }
}

spec fn is_original(tree: Tree, form: Form) -> Bool {
  form.kind == tree.kind
    and form.is_flat == (tree.children.size == 0)
    and form.chars <= tree.text.size
    and is_blank_in(tree, form) == is_blank(tree)
    and form.price.cost == 0
}

spec fn is_closed(rules: Rules, tree: Tree, forms: [Form], met: [Form]) -> Bool {
  met.size > 0
    and is_original(tree, met[0])
    and (every form in forms { is_expanded(rules, tree, form, met) })
    and every form in met { is_covered_by(tree, forms, form) }
}

proof fn closed_has_all_forms(rules: Rules, tree: Tree, forms: [Form], met: [Form]) {
  require is_closed(rules, tree, forms, met)
  claim has_all_forms(rules, tree, forms)

  prove every script: Script {
    if is_chain(rules, tree, script.moves) { has_form_for(rules, tree, forms, script.moves) }
  } by {
    closed_has_form(rules, tree, forms, met, script.moves)
  }
}

proof fn closed_has_form(rules: Rules, tree: Tree, forms: [Form], met: [Form], moves: [Move]) {
  require is_closed(rules, tree, forms, met), is_chain(rules, tree, moves)
  decreases moves.size
  claim has_form_for(rules, tree, forms, moves)

  if moves.last() is some(:use(index)) {
    earlier = moves[..moves.size - 1]
    closed_has_form(rules, tree, forms, met, earlier)
  }
}
