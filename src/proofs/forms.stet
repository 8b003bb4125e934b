// Dijkstra's algorithm in `Search.forms` finds a form for every chain.

part of search

spec fn covers(form: Form, other: Form) -> Bool {
  form.kind == other.kind
    and form.is_flat == other.is_flat
    and form.chars <= other.chars
    and form.price.cost <= other.price.cost
}

spec fn is_covered_by(forms: [Form], other: Form) -> Bool {
  any form in forms { covers(form, other) }
}

// Every substitute for this form's kind leads to forms that have been met.
spec fn is_expanded(rules: Rules, tree: Tree, form: Form, met: [Form]) -> Bool {
  every index, substitute in rules.substitutes {
    if substitute.from == form.kind { leads_on(rules, tree, form, index, met) }
  }
}

// The forms that are waiting are real, and none is cheaper than one that's done.
spec fn is_queue(rules: Rules, tree: Tree, pending: [Form], done: [Form]) -> Bool {
  is_heap(pending, Form.comes_before) and every form in pending {
    is_real_form(rules, tree, form) and every it in done { it.price.cost <= form.price.cost }
  }
}

// Each entry that has been set is the length of a form that was kept, of that kind and flatness.
spec fn records_lengths(search: Search, shortest: [Int], forms: [Form]) -> Bool {
  every entry, chars in shortest {
    chars > search.too_long or any form in forms {
      form.chars == chars
        and search.by_kind.position(form.kind) is some(position)
        and entry == 2 * position + Int(form.is_flat)
    }
  }
}

proof fn leads_on_in_more(
  rules: Rules,
  tree: Tree,
  form: Form,
  index: Int,
  met: [Form],
  more: [Form],
) {
  claim if leads_on(rules, tree, form, index, met) or leads_on(rules, tree, form, index, more) {
    leads_on(rules, tree, form, index, met + more)
  }

  unfold leads_on(rules, tree, form, index, met)
  unfold leads_on(rules, tree, form, index, more)
  unfold leads_on(rules, tree, form, index, met + more)
  prove every script: Script {
    if has_form_for(rules, tree, met, script.moves + [:use(index)])
        or has_form_for(rules, tree, more, script.moves + [:use(index)]) {
      has_form_for(rules, tree, met + more, script.moves + [:use(index)])
    }
  }
}

proof fn more_are_met(
  rules: Rules,
  tree: Tree,
  forms: [Form],
  current: Form,
  met: [Form],
  more: [Form],
) {
  require every form in forms { is_expanded(rules, tree, form, met) }
  claim every form in forms { is_expanded(rules, tree, form, met + more) } by {
    prove every index in 0..rules.substitutes.size {
      if leads_on(rules, tree, form, index, met) { leads_on(rules, tree, form, index, met + more) }
    } by {
      leads_on_in_more(rules, tree, form, index, met, more)
    }
  }

  claim every index in 0..rules.substitutes.size {
    if leads_on(rules, tree, current, index, met) or leads_on(rules, tree, current, index, more) {
      leads_on(rules, tree, current, index, met + more)
    }
  } by {
    leads_on_in_more(rules, tree, current, index, met, more)
  }
}

// One more use changes nothing about how the children were adapted.
proof fn one_more_use(moves: [Move], index: Int) {
  claim child_moves(moves + [:use(index)], false) == child_moves(moves, false)
  claim child_moves(moves + [:use(index)], true).size == 0

  longer: List<Move> = moves + [:use(index)]
  prove longer[..longer.size - 1] == moves
}

// A substitute other than a flattening leads from the form to these.
spec fn are_restylings(rules: Rules, tree: Tree, form: Form, index: Int, next: [Form]) -> Bool {
  has_one = any it in next { is_restyled(rules, tree, form, index, it) }
  rules.substitutes.get(index) is some(substitute) and match substitute.change {
    :rename(_) => has_one
    :shorten(how) =>
      has_one or is_protected_as(tree, form) or how.keep + utf8_chars(how.ending).size >= form.chars
    :flatten(_) => false
    :unwrap | :drop => true
  }
}

proof fn restyling_leads_on(rules: Rules, tree: Tree, form: Form, index: Int, next: [Form]) {
  require are_restylings(rules, tree, form, index, next)
  claim leads_on(rules, tree, form, index, next)

  prove every script: Script { leads_on_from(rules, tree, form, index, next, script.moves) } by {
    one_more_move(script.moves, index, tree, rules.substitutes)
    one_more_use(script.moves, index)
    if next.first_where(it => is_restyled(rules, tree, form, index, it)) is some(it) {
      prove leads_on_from(rules, tree, form, index, [it], script.moves)
    }
  }

  unfold leads_on(rules, tree, form, index, next)
}

proof fn flattening_leads_on(
  search: Search,
  tree: Tree,
  form: Form,
  index: Int,
  how: Flattening,
  gap: Size,
  pieces: [Outcome<Plan>],
  next: [Form],
) {
  spec rules = search.rules()
  spec task = search.children_task(tree, child_count(tree, form), :pieces(how.pieces, gap))
  spec bounds = search.bounds_in(:pieces(how.pieces, gap))

  require 0 <= index < rules.substitutes.size,
    rules.substitutes[index].change == :flatten(how),
    gap == utf8_chars(how.between).size
  require is_complete(task, bounds, pieces)
  require next.size == pieces.size,
    every at, it in pieces { is_flattened(rules, form, index, it, next[at]) }

  claim leads_on(rules, tree, form, index, next)

  prove every script: Script { leads_on_from(rules, tree, form, index, next, script.moves) } by {
    longer: List<Move> = script.moves + [:use(index)]
    one_more_move(script.moves, index, tree, rules.substitutes)
    one_more_use(script.moves, index)
    protection_stays(script.moves, tree, rules.substitutes)
    if stands_for(rules, tree, form, script.moves)
        and is_chain(rules, tree, longer)
        and follow(script.moves, tree, rules.substitutes) is some(made) {
      first = child_moves(script.moves, form.is_flat)
      complete_settles(task, bounds, pieces, first)
      joined_size(made.trees[0].text, made.trees[0].children, how.pieces, utf8_chars(how.between))
      prove task.way(first) is some(way) and has_match(bounds, pieces, way)
      if task.way(first) is some(way)
          and pieces.find_where(
            it => matches(bounds, it.price.cost, it.extent.parts, it.extent.chars, way)
          ) is some(at) {
        prove stands_for(rules, tree, next[at], longer)
      }
    }
  }

  unfold leads_on(rules, tree, form, index, next)
}

spec fn is_original(tree: Tree, form: Form) -> Bool {
  form.kind == tree.kind
    and form.is_flat == (tree.children.size == 0)
    and form.chars <= tree.text.size
    and form.price.cost == 0
}

spec fn is_closed(rules: Rules, tree: Tree, forms: [Form], met: [Form]) -> Bool {
  met.size > 0
    and is_original(tree, met[0])
    and (every form in forms { is_expanded(rules, tree, form, met) })
    and every form in met { is_covered_by(forms, form) }
}

proof fn closed_has_all_forms(rules: Rules, tree: Tree, forms: [Form], met: [Form]) {
  require is_closed(rules, tree, forms, met)
  claim has_all_forms(rules, tree, forms)

  prove every script: Script {
    if is_chain(rules, tree, script.moves) { has_form_for(rules, tree, forms, script.moves) }
  } by {
    closed_has_form(rules, tree, forms, met, script.moves)
  }

  unfold has_all_forms(rules, tree, forms)
}

proof fn cover_stands_in(rules: Rules, tree: Tree, forms: [Form], other: Form, moves: [Move]) {
  require is_covered_by(forms, other)
  claim if stands_for(rules, tree, other, moves) { has_form_for(rules, tree, forms, moves) }

  if forms.first_where(it => covers(it, other)) is some(form) {
    prove stands_for(rules, tree, form, moves) or not stands_for(rules, tree, other, moves)
  }
}

proof fn closed_has_form(rules: Rules, tree: Tree, forms: [Form], met: [Form], moves: [Move]) {
  require is_closed(rules, tree, forms, met), is_chain(rules, tree, moves)
  decreases moves.size
  claim has_form_for(rules, tree, forms, moves)

  if moves.last() is some(:use(index)) {
    earlier = moves[..moves.size - 1]
    prove earlier + [:use(index)] == moves
    closed_has_form(rules, tree, forms, met, earlier)
    if forms.first_where(it => stands_for(rules, tree, it, earlier)) is some(form) {
      prove leads_on(rules, tree, form, index, met)
      unfold leads_on(rules, tree, form, index, met)
      prove leads_on_from(rules, tree, form, index, met, Script { moves: earlier }.moves)
      if met.first_where(it => stands_for(rules, tree, it, moves)) is some(next) {
        cover_stands_in(rules, tree, forms, next, moves)
      }
    }
  } else {
    prove stands_for(rules, tree, met[0], moves)
    cover_stands_in(rules, tree, forms, met[0], moves)
  }
}
