// Places a part in a slot. Its frontier there comes from its forms, and from the frontier of its
// children in the slot that each form would give them.

part of search

type Slot =
  // As the outermost part, whose own text will have this many characters put before it.
  | top(Size)
  // Among the children of a part of this kind, with this many levels left if depth is limited.
  | inside(Text, Size?)
  // Among the children that a flattening joins: their kind, and the length of their separator.
  | joined(Text, Size)
  // Among the children of a part that's joined, where nothing may stay.
  | nowhere

// The length of what goes before each part in this slot.
fn Slot.gap(self) -> Size {
  match self {
    :top(chars) | :joined(_, chars) => chars
    :inside(_, _) | :nowhere => 0
  }
}

// Returns the frontier of one part in a slot.
fn Search.place(self, edit memo: Memo, node: Node, slot: Slot) -> Frontier {
  proved require @can_use(memo, node)
  claim @can_use(memo, node) and memo.trees == old memo.trees
  claim is_frontier(@task(node.tree, slot), @bounds_in(slot), result)
  claim is_in_order(result, @bounds_in(slot).focus)

  spec task = @task(node.tree, slot)
  bounds = @bounds(slot)
  var found: Frontier = []
  forms = @forms(edit memo, node)
  for done, form in forms.value {
    invariant every it in found { is_candidate(task, bounds, it) }
    invariant every it in forms.value[..done] { is_exhausted(task, bounds, found, it) }

    kept = @keep(edit memo, node, form, slot)
    proof more_are_found(task, bounds, found, kept, forms.value[..done], form)
    found.append(kept)
    indexes = @substitutes_for(form.kind)
    for at, index in indexes {
      invariant every it in forms.value[..done] { is_exhausted(task, bounds, found, it) }
      invariant finishes(task, bounds, found, form, [])
      invariant every it in indexes[..at] { finishes_with(task, bounds, found, form, it) }

      taken_out = @take_out(edit memo, node, form, index, slot)
      proof more_are_found(task, bounds, found, taken_out, forms.value[..done], form)
      found.append(taken_out)
    }
  }

  var fitting = found.filter_map(it => Outcome { ..it, extent: try bounds.measure(it.extent) })
  frontier.prune(edit fitting, bounds.focus)
  proof placed_is_complete(task, bounds, forms.value, found, fitting)
  fitting
}

// Returns the outcomes in which the part stays in the slot, in this form.
fn Search.keep(self, edit memo: Memo, node: Node, form: Form, slot: Slot) -> Frontier {
  proved require is_real_form(@rules(), node.tree, form)
  proved require @can_use(memo, node)
  claim @can_use(memo, node) and memo.trees == old memo.trees
  claim every it in result { is_candidate(@task(node.tree, slot), @bounds_in(slot), it) }
  claim finishes(@task(node.tree, slot), @bounds_in(slot), result, form, [])

  proof cannot_stay(self, node.tree, form, slot)
  if node.is_lost_as(form, slot) { return [] }
  inner = @slot_within(form, slot) else return []
  needs_children = inner is :inside(kind, _) and @receiver.kinds[kind].needs_children
  families = @children_of(edit memo, node, form, inner)
  outcomes = families.value.filter_map(children => {
    if needs_children and children.extent.parts == 0 { return none }
    chars = form.chars + slot.gap() + children.extent.chars
    kept = form.with_children(children).outcome(Extent { parts: 1, chars })
    proof kept_is_real(self, node.tree, form, slot, inner, children, kept)
    kept
  })

  proof keeping_finishes(self, node.tree, form, slot, inner, families.value, outcomes)
  outcomes
}

// A blank part's kind is all that it says, so it's lost if that changes, or if it's flattened.
fn Node.is_lost_as(self, form: Form, slot: Slot) -> Bool {
  @is_blank_as(form) and (form.kind != @kind or slot is :joined(_, _))
}

// Returns the slot that a part gives its children if it stays in `slot` in this form, or none if it
// can't stay there. It's inline because it's called for every form in every slot.
inline fn Search.slot_within(self, form: Form, slot: Slot) -> Slot? {
  claim result == slot_inside(@receiver, slot, form.kind, form.chars)

  match slot {
    :top(reserved) => @deliver(form, @receiver.roots, @receiver.max_depth, reserved)
    :inside(kind, levels) => @deliver(form, @receiver.kinds[kind].holds, levels)
    :joined(kind, _) => if form.kind == kind { :nowhere } else { none }
    :nowhere => none
  }
}

// The same, for a part that the receiver gets, in a slot that allows these kinds and this many
// levels, and adds `reserved` characters to its text.
fn Search.deliver(self, form: Form, kinds: [Text], levels: Size?, reserved: Size = 0) -> Slot? {
  support = try @receiver.kinds.get(form.kind)
  if levels == 0 or not kinds.has(form.kind) { return none }
  if not is_within(form.chars + reserved, support.max_chars) { return none }
  if not is_within(form.chars, @receiver.max_total_chars) { return none }
  :inside(form.kind, levels.map(left => Size(left - 1)))
}

// Returns the outcomes in which this substitute ends the chain by taking the part out of the slot.
// That's only a removal if none of its children take its place.
fn Search.take_out(
  self,
  edit memo: Memo,
  node: Node,
  form: Form,
  index: Size,
  slot: Slot,
) -> Frontier {
  proved require is_real_form(@rules(), node.tree, form)
  proved require index < @substitutes.size and @substitutes[index].from == form.kind
  proved require @can_use(memo, node)
  claim @can_use(memo, node) and memo.trees == old memo.trees
  claim every it in result { is_candidate(@task(node.tree, slot), @bounds_in(slot), it) }
  claim finishes_with(@task(node.tree, slot), @bounds_in(slot), result, form, index)

  change = @substitutes[index].change
  if change is :unwrap and form.chars == 0 and not (form.is_flat and node.has_protected) {
    families = @children_of(edit memo, node, form, slot)
    outcomes = families.value.map(children => {
      proof unwrapping_is_a_way(self, node.tree, form, index, slot, moves_of(children.how))
      unwrapped = @after(form, index, is_removal: children.extent.parts == 0)
      unwrapped.with_children(children).outcome(children.extent)
    })

    proof unwrapping_finishes(self, node.tree, form, index, slot, families.value, outcomes)
    return outcomes
  }

  can_drop = change is :drop and not node.has_protected and not node.is_cut
  dropped: Frontier = if can_drop {
    [@after(form, index, is_removal: true).outcome(Extent {})]
  } else {
    []
  }

  proof dropping_is_a_way(@rules(), node.tree, form, index, slot)
  proof dropping_finishes(@task(node.tree, slot), @bounds_in(slot), form, index, dropped)
  dropped
}

// Returns the frontier, in a slot, of the children that the part has in this form.
fn Search.children_of(
  self,
  edit memo: Memo,
  node: Node,
  form: Form,
  slot: Slot,
) -> Frozen<Frontier> {
  proved require @can_use(memo, node)
  claim @can_use(memo, node) and memo.trees == old memo.trees
  claim is_frontier(
    @children_task(node.tree, child_count(node.tree, form), slot),
    @bounds_in(slot),
    result,
  )

  var together = frontier.of_nothing()
  proof nothing_is_complete(@children_task(node.tree, 0, slot), @bounds_in(slot), together)
  if form.is_flat { return Frozen.of(together) }
  if memo.children.get((node.id, slot)) is some(known) { return known }

  bounds = @bounds(slot)
  for position, child in node.children {
    spec task = @children_task(node.tree, position, slot)

    invariant @can_use(memo, node) and memo.trees == old memo.trees
    invariant is_frontier(task, bounds, together)

    spec earlier = together
    placed = @place(edit memo, child, slot)
    outcomes = placed.map(it => Outcome { ..it, how: it.how.for_child(position) })
    spec later = outcomes
    together = frontier.combine(together, outcomes, bounds)
    proof {
      combined_is_real(task, position, bounds, earlier, placed, later, together)
      combined_is_complete(task, position, bounds, earlier, placed, later, together)
      empty_stays_complete(up_to(task, position + 1), position + 1, bounds, together)
    }

    if together.is_empty() { break }
  }

  found = Frozen.of(together)
  memo.children[(node.id, slot)] = found
  found
}

fn Search.bounds(self, slot: Slot) -> Bounds {
  claim result == @bounds_in(slot)

  any_number = Bound.alike_from(1)
  match slot {
    :top(_) => Bounds { parts: :at_most(1), chars: @total, focus: @focus }
    :inside(kind, _) => {
      limit = @receiver.kinds[kind].max_children
      parts = if limit is some(most) { Bound.at_most(most) } else { any_number }
      Bounds { parts, chars: @total, focus: @focus }
    }
    // These may add up to any length, since the text that they make can still be shortened.
    :joined(_, gap) => Bounds { parts: any_number, chars: :alike_from(@too_long + gap) }
    :nowhere => Bounds { parts: :at_most(0), chars: :at_most(0) }
  }
}
