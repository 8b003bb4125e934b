// Finds the cheapest plan that makes a record fit.
//
// It works from the inside out. A part's *forms* are what chains of substitutes can make of it. A
// *slot* is a place that it might end up in. The frontier of a part in a slot comes from its forms,
// and from the frontier of its children in the slot that each form would give them.
//
// Only sizes are tracked here, and no text is built. The claims say that each form and outcome is
// real, and that none is overlooked. ways.stet defines their words, and `stet doc src/search.stet
// --code` prints this file without them.

part blame, budget, erasing, ways, proofs/real, proofs/forms, proofs/complete, proofs/cheapest
part proofs/erasing, proofs/trimming

import ./account { Loss }
import ./frontier { Amount, Bound, Bounds, Extent, Focus, Frontier, Outcome, Price, is_in_order }
import ./meaning { is_fitting, total_cost }
import ./plan { Plan }
import ./receiver { Receiver, is_within }
import ./record { Part }
import ./stretch { CutDepths, cut_tree }
import ./substitute { Change, Flattening, Substitute }

// The plan leaves room for `reserved` more characters in the outermost part's own text.
pub fn cheapest_plan(
  record: Part,
  cuts: CutDepths,
  receiver: Receiver,
  substitutes: [Substitute],
  reserved: Size,
) -> Outcome<Plan>? {
  spec given = cut_tree(record, false, cuts)

  claim if result is some(found) {
    makes_fit(moves_of(found.how), given, receiver, substitutes, reserved)
      and follow(moves_of(found.how), given, substitutes)?.cost == found.price.cost
  }

  // If any moves make the record fit, a plan is found, and costs no more.
  claim bounds_fitting(result?.price.cost, given, receiver, substitutes, reserved)

  var memo = Memo {}, next_id: Size = 0
  root = Node.new(record, false, cuts, edit next_id, edit memo.trees)
  search = Search.new(receiver, substitutes, reserved)
  best = if receiver.max_total_chars is some(limit) {
    search.cheapest_within(edit memo, root, limit)
  } else {
    search.run(edit memo, root)
  }

  proof cheapest_is_a_bound(search.rules(), given, best)
  best
}

// A part, with what the search needs to know about it.
type Node {
  id: Size,
  kind: Str,
  chars: Amount,
  children: List<Node>,
  // It's essential, or inside a part that is.
  is_protected: Bool,
  // It's protected, or something inside it is.
  has_protected: Bool,
  // It's marked essential itself, and has no text and no children.
  is_wordless: Bool = false,
  // It's a piece of a part that was cut.
  is_cut: Bool,
  // The part that this stands for.
  tree: ProofOnly<Tree>,
}
  claim @kind == @tree.kind and @chars == @tree.text.size
  claim @children.size == @tree.children.size
  claim every at, child in @children { child.tree == @tree.children[at] }
  claim @is_protected == @tree.is_protected and @has_protected == has_protected(@tree)
  claim @is_cut == @tree.is_cut
  claim passes_protection_on(@tree)
  claim if @is_wordless {
    @tree.wordless_kind == @tree.kind and @children.size == 0
  } else {
    @tree.wordless_kind is none
  }

fn Node.new(
  part: Part,
  is_covered: Bool,
  cuts: CutDepths,
  edit next_id: Size,
  edit trees: ProofOnly<List<Tree>>,
) -> Node {
  proved require trees.size == next_id
  claim trees.size == next_id and (old trees).is_prefix_of(trees)
  claim result.tree == cut_tree(part, is_covered, cuts) and is_listed(result, trees)

  is_protected = is_covered or part.is_essential
  var children = List<Node>()
  for at, child in part.children {
    invariant trees.size == next_id and (old trees).is_prefix_of(trees) and children.size == at

    spec before = trees
    inner = cuts.in_child(at, part.children.size)
    node = Node.new(child, is_protected, inner, edit next_id, edit trees)
    prove every it in children { is_listed(it, trees) } by { stays_listed(it, before, trees) }
    children.push(node)
  }

  id = next_id
  next_id += 1
  tree: ProofOnly<Tree> = proof_only(cut_tree(part, is_covered, cuts))

  trees = proof_only(trees + [tree])
  has_protected = is_protected or children.any(child => child.has_protected)
  Node {
    id,
    kind: part.kind,
    chars: part.text.char_count(),
    children,
    is_protected,
    has_protected,
    is_wordless: part.is_essential and part.text.is_empty() and part.children.is_empty(),
    is_cut: cuts.is_cut(),
    tree,
  }
}

// Whether this is a wordless part to which its chain has given no text.
fn Node.is_blank_as(self, form: Form) -> Bool { @is_wordless and form.chars == 0 }

// A blank part's kind is all that it says, so it's lost if that changes, or if it's flattened.
fn Node.is_lost_as(self, form: Form, slot: Slot) -> Bool {
  @is_blank_as(form) and (form.kind != @kind or slot is :joined(_, _))
}

type Slot =
  // As the outermost part, whose own text will have this many characters put before it.
  | top(Size)
  // Among the children of a part of this kind, with this many levels left if depth is limited.
  | inside(Text, Size?)
  // Among the children that a flattening joins: their kind, and the length of their separator.
  | joined(Text, Size)
  // Among the children of a part that's joined, where nothing may stay.
  | nowhere

// The length of what goes before each part in this slot.
fn Slot.gap(self) -> Size {
  match self {
    :top(chars) | :joined(_, chars) => chars
    :inside(_, _) | :nowhere => 0
  }
}

// What a chain makes of a part. Until it's flat, the part still has its children to adapt.
type Form { kind: Text, is_flat: Bool, chars: Amount, price: Price, plan: Plan }

fn Form.comes_before(self, other: Form) -> Bool { (@price, @chars) < (other.price, other.chars) }

// The same form, after its children have been adapted like this.
fn Form.with_children(self, children: Outcome<Plan>) -> Form {
  Form { ..self, price: @price.plus(children.price), plan: children.how.then(@plan) }
}

fn Form.outcome(self, extent: Extent) -> Outcome<Plan> {
  Outcome { price: @price, extent, how: @plan }
}

// At most one more than the largest Size.
type TooLong = Int where 1 <= it <= (1 << 56) + 1

type Search {
  receiver: read Receiver,
  substitutes: [Substitute],
  // How many characters to leave room for in the outermost part's own text.
  reserved: Size,
  // The indexes of the substitutes for each kind.
  by_kind: Map<Text, List<Size>>,
  // A text this long is over every limit that the receiver has, so longer ones are counted as this.
  too_long: TooLong,
  // How this run treats the length of all the text that the receiver gets.
  total: Bound = :alike_from(0),
  focus: Focus? = none,
  // Whether fewer changes and removals win where costs are the same.
  counts_changes: Bool = true,
}
  claim is_index(@by_kind, @substitutes, @substitutes.size)
  claim if @receiver.max_total_chars is some(most) {
    most < @too_long
  } else {
    @total == :alike_from(0)
  }
  claim every _, support in @receiver.kinds {
    if support.max_chars is some(most) { most < @too_long }
  }

// What has been worked out so far, by each node's id.
type Memo {
  forms: Map<Size, Frozen<List<Form>>> = Map(),
  children: Map<(Size, Slot), Frozen<Frontier>> = Map(),
  // The part that each id stands for.
  trees: ProofOnly<List<Tree>> = proof_only([]),
}

fn Search.new(receiver: Receiver, substitutes: [Substitute], reserved: Size) -> Search {
  var by_kind = Map<Text, List<Size>>()
  for index, substitute in substitutes {
    invariant is_index(by_kind, substitutes, index)

    by_kind.get_or_insert(substitute.from, []).push(index)
  }

  var longest = receiver.max_total_chars else 0
  for _, support in receiver.kinds { longest = max(longest, support.max_chars else 0) }
  Search { receiver, substitutes, reserved, by_kind, too_long: longest + 1 }
}

// Returns the best outcome for the whole record. Forms are the same in every run, so they're kept.
fn Search.run(self, edit memo: Memo, root: Node) -> Outcome<Plan>? {
  spec top = Slot.top(@reserved)

  proved require knows_forms(@rules(), memo, root)
  claim @can_use(memo, root)
  claim if result is some(best) {
    best.extent.parts == 1 and is_real(@task(root.tree, top), @bounds_in(top), best)
  }

  claim is_best_of_run(@task(root.tree, top), @bounds_in(top), result)

  memo.children.clear()
  outcomes = @place(edit memo, root, :top(@reserved))
  proof first_is_best(@task(root.tree, top), @bounds_in(top), outcomes)
  outcomes.first_where(outcome => outcome.extent.parts == 1)
}

// Returns the frontier of one part in a slot.
fn Search.place(self, edit memo: Memo, node: Node, slot: Slot) -> Frontier {
  proved require @can_use(memo, node)
  claim @can_use(memo, node) and memo.trees == old memo.trees
  claim is_frontier(@task(node.tree, slot), @bounds_in(slot), result)
  claim is_in_order(result, @bounds_in(slot).focus)

  spec task = @task(node.tree, slot)
  bounds = @bounds(slot)
  var found: Frontier = []
  forms = @forms(edit memo, node)
  for done, form in forms.value {
    invariant every it in found { is_candidate(task, bounds, it) }
    invariant every it in forms.value[..done] { is_exhausted(task, bounds, found, it) }

    kept = @keep(edit memo, node, form, slot)
    proof more_are_found(task, bounds, found, kept, forms.value[..done], form)
    found.append(kept)
    indexes = @substitutes_for(form.kind)
    for at, index in indexes {
      invariant every it in forms.value[..done] { is_exhausted(task, bounds, found, it) }
      invariant finishes(task, bounds, found, form, [])
      invariant every it in indexes[..at] { finishes_with(task, bounds, found, form, it) }

      taken_out = @take_out(edit memo, node, form, index, slot)
      proof more_are_found(task, bounds, found, taken_out, forms.value[..done], form)
      found.append(taken_out)
    }
  }

  var fitting = found.filter_map(it => Outcome { ..it, extent: try bounds.measure(it.extent) })
  frontier.prune(edit fitting, bounds.focus)
  proof placed_is_complete(task, bounds, forms.value, found, fitting)
  fitting
}

// Returns the outcomes in which the part stays in the slot, in this form.
fn Search.keep(self, edit memo: Memo, node: Node, form: Form, slot: Slot) -> Frontier {
  proved require is_real_form(@rules(), node.tree, form)
  proved require @can_use(memo, node)
  claim @can_use(memo, node) and memo.trees == old memo.trees
  claim every it in result { is_candidate(@task(node.tree, slot), @bounds_in(slot), it) }
  claim finishes(@task(node.tree, slot), @bounds_in(slot), result, form, [])

  proof cannot_stay(self, node.tree, form, slot)
  if node.is_lost_as(form, slot) { return [] }
  inner = @slot_within(form, slot) else return []
  needs_children = inner is :inside(kind, _) and @receiver.kinds[kind].needs_children
  families = @children_of(edit memo, node, form, inner)
  outcomes = families.value.filter_map(children => {
    if needs_children and children.extent.parts == 0 { return none }
    chars = form.chars + slot.gap() + children.extent.chars
    kept = form.with_children(children).outcome(Extent { parts: 1, chars })
    proof kept_is_real(self, node.tree, form, slot, inner, children, kept)
    kept
  })

  proof keeping_finishes(self, node.tree, form, slot, inner, families.value, outcomes)
  outcomes
}

// Returns the slot that a part gives its children if it stays in `slot` in this form, or none if it
// can't stay there. It's inline because it's called for every form in every slot.
inline fn Search.slot_within(self, form: Form, slot: Slot) -> Slot? {
  claim result == slot_inside(@receiver, slot, form.kind, form.chars)

  match slot {
    :top(reserved) => @deliver(form, @receiver.roots, @receiver.max_depth, reserved)
    :inside(kind, levels) => @deliver(form, @receiver.kinds[kind].holds, levels)
    :joined(kind, _) => if form.kind == kind { :nowhere } else { none }
    :nowhere => none
  }
}

// The same, for a part that the receiver gets, in a slot that allows these kinds and this many
// levels, and adds `reserved` characters to its text.
fn Search.deliver(self, form: Form, kinds: [Text], levels: Size?, reserved: Size = 0) -> Slot? {
  support = try @receiver.kinds.get(form.kind)
  if levels == 0 or not kinds.has(form.kind) { return none }
  if not is_within(form.chars + reserved, support.max_chars) { return none }
  if not is_within(form.chars, @receiver.max_total_chars) { return none }
  :inside(form.kind, levels.map(left => Size(left - 1)))
}

// Returns the outcomes in which this substitute ends the chain by taking the part out of the slot.
// That's only a removal if none of its children take its place.
fn Search.take_out(
  self,
  edit memo: Memo,
  node: Node,
  form: Form,
  index: Size,
  slot: Slot,
) -> Frontier {
  proved require is_real_form(@rules(), node.tree, form)
  proved require index < @substitutes.size and @substitutes[index].from == form.kind
  proved require @can_use(memo, node)
  claim @can_use(memo, node) and memo.trees == old memo.trees
  claim every it in result { is_candidate(@task(node.tree, slot), @bounds_in(slot), it) }
  claim finishes_with(@task(node.tree, slot), @bounds_in(slot), result, form, index)

  change = @substitutes[index].change
  if change is :unwrap and form.chars == 0 and not (form.is_flat and node.has_protected) {
    families = @children_of(edit memo, node, form, slot)
    outcomes = families.value.map(children => {
      proof unwrapping_is_a_way(self, node.tree, form, index, slot, moves_of(children.how))
      unwrapped = @after(form, index, is_removal: children.extent.parts == 0)
      unwrapped.with_children(children).outcome(children.extent)
    })

    proof unwrapping_finishes(self, node.tree, form, index, slot, families.value, outcomes)
    return outcomes
  }

  can_drop = change is :drop and not node.has_protected and not node.is_cut
  dropped: Frontier = if can_drop {
    [@after(form, index, is_removal: true).outcome(Extent {})]
  } else {
    []
  }

  proof dropping_is_a_way(@rules(), node.tree, form, index, slot)
  proof dropping_finishes(@task(node.tree, slot), @bounds_in(slot), form, index, dropped)
  dropped
}

// Returns the frontier, in a slot, of the children that the part has in this form.
fn Search.children_of(
  self,
  edit memo: Memo,
  node: Node,
  form: Form,
  slot: Slot,
) -> Frozen<Frontier> {
  proved require @can_use(memo, node)
  claim @can_use(memo, node) and memo.trees == old memo.trees
  claim is_frontier(
    @children_task(node.tree, child_count(node.tree, form), slot),
    @bounds_in(slot),
    result,
  )

  var together = frontier.of_nothing()
  proof nothing_is_complete(@children_task(node.tree, 0, slot), @bounds_in(slot), together)
  if form.is_flat { return Frozen.of(together) }
  if memo.children.get((node.id, slot)) is some(known) { return known }

  bounds = @bounds(slot)
  for position, child in node.children {
    spec task = @children_task(node.tree, position, slot)

    invariant @can_use(memo, node) and memo.trees == old memo.trees
    invariant is_frontier(task, bounds, together)

    spec earlier = together
    placed = @place(edit memo, child, slot)
    outcomes = placed.map(it => Outcome { ..it, how: it.how.for_child(position) })
    spec later = outcomes
    together = frontier.combine(together, outcomes, bounds)
    proof {
      combined_is_real(task, position, bounds, earlier, placed, later, together)
      combined_is_complete(task, position, bounds, earlier, placed, later, together)
      empty_stays_complete(up_to(task, position + 1), position + 1, bounds, together)
    }

    if together.is_empty() { break }
  }

  found = Frozen.of(together)
  memo.children[(node.id, slot)] = found
  found
}

fn Search.bounds(self, slot: Slot) -> Bounds {
  claim result == @bounds_in(slot)

  any_number = Bound.alike_from(1)
  match slot {
    :top(_) => Bounds { parts: :at_most(1), chars: @total, focus: @focus }
    :inside(kind, _) => {
      limit = @receiver.kinds[kind].max_children
      parts = if limit is some(most) { Bound.at_most(most) } else { any_number }
      Bounds { parts, chars: @total, focus: @focus }
    }
    // These may add up to any length, since the text that they make can still be shortened.
    :joined(_, gap) => Bounds { parts: any_number, chars: :alike_from(@too_long + gap) }
    :nowhere => Bounds { parts: :at_most(0), chars: :at_most(0) }
  }
}

// Returns the forms of a part that are worth having, by Dijkstra's algorithm. They're met cheapest
// first, so a chain that comes back to a kind only goes on if its text is shorter than before, or
// if it has since been flattened or stopped being blank. That can't happen forever, which is why
// circular substitutes can't cause a loop.
fn Search.forms(self, edit memo: Memo, node: Node) -> Frozen<List<Form>> {
  proved require @can_use(memo, node)
  claim @can_use(memo, node) and memo.trees == old memo.trees
  claim are_forms(@rules(), node.tree, result)

  if memo.forms.get(node.id) is some(known) { return known }

  original = Form {
    kind: node.kind,
    is_flat: node.children.is_empty(),
    chars: min(node.chars, @too_long),
    price: Price {},
    plan: :nothing,
  }

  proof original_is_real(@rules(), node.tree, original)

  // Each kind that has substitutes has two entries: before flattening, and after. A wordless part
  // is flat from the start, and uses the first while it's blank, since it may need the longer text.
  var shortest: List<Amount> = List.filled(2 * @by_kind.size, @too_long + 1)
  var pending = Heap<Form>(), forms = List<Form>()

  // Every form that has been pending.
  spec var met: List<Form> = [original]
  pending.push(original, Form.comes_before)
  while pending.pop(Form.comes_before) is some(form) {
    invariant @can_use(memo, node) and memo.trees == old memo.trees
    invariant is_queue(@rules(), node.tree, pending.items(), forms)
    invariant every it in forms {
      is_real_form(@rules(), node.tree, it) and is_expanded(@rules(), node.tree, it, met)
    }

    invariant met.size > 0 and is_original(node.tree, met[0])
    invariant every it in met {
      is_covered_by(node.tree, forms, it) or is_covered_by(node.tree, pending.items(), it)
    }

    invariant records_lengths(self, node.tree, shortest, forms)
    decreases (shortest.sum(), pending.size)

    if @by_kind.position(form.kind) is some(position) {
      entry = 2 * position + if form.is_flat and not node.is_blank_as(form) { 1 } else { 0 }
      if form.chars >= shortest[entry] { continue }
      shortest[entry] = form.chars
      indexes = @substitutes_for(form.kind)
      for at, index in indexes {
        invariant @can_use(memo, node) and memo.trees == old memo.trees
        invariant is_queue(@rules(), node.tree, pending.items(), forms + [form])
        invariant every it in forms { is_expanded(@rules(), node.tree, it, met) }
        invariant met.size > 0 and is_original(node.tree, met[0])
        invariant every it in met {
          is_covered_by(node.tree, forms + [form], it)
            or is_covered_by(node.tree, pending.items(), it)
        }

        invariant every it in indexes[..at] { leads_on(@rules(), node.tree, form, it, met) }

        next = @next_forms(edit memo, node, form, index)
        proof more_are_met(@rules(), node.tree, forms, form, met, next)
        spec met = met + next
        push_all(edit pending, next)
      }
    }

    forms.push(form)
  }

  proof closed_has_all_forms(@rules(), node.tree, forms, met)
  found = Frozen.of(forms)
  memo.forms[node.id] = found
  found
}

fn push_all(edit pending: Heap<Form>, take forms: List<Form>) {
  proved require is_heap(pending.items(), Form.comes_before)
  claim is_heap(pending.items(), Form.comes_before)
  claim is_permutation(pending.items(), old pending.items() + old forms)

  for at, form in take forms {
    invariant is_permutation(pending.items(), old pending.items() + (old forms)[..at])

    pending.push(form, Form.comes_before)
  }
}

// Returns what one more substitute makes of a form, unless it would take the part out of its slot.
fn Search.next_forms(self, edit memo: Memo, node: Node, form: Form, index: Size) -> List<Form> {
  proved require is_real_form(@rules(), node.tree, form)
  proved require index < @substitutes.size and @substitutes[index].from == form.kind
  proved require @can_use(memo, node)
  claim @can_use(memo, node) and memo.trees == old memo.trees
  claim every it in result {
    is_real_form(@rules(), node.tree, it) and it.price.cost >= form.price.cost
  }

  claim leads_on(@rules(), node.tree, form, index, result)

  next = @after(form, index)
  restyled: List<Form> = match @substitutes[index].change {
    :rename(kind) => [Form { ..next, kind }]
    :flatten(flattening) => return @flatten(edit memo, node, form, index, flattening)
    :shorten(shortening) => {
      is_protected = if form.is_flat { node.has_protected } else { node.is_protected }
      chars = shortening.char_count()
      if is_protected or chars >= form.chars { [] } else { [Form { ..next, chars }] }
    }
    :unwrap | :drop => []
  }

  proof if restyled.size > 0 {
    restyled_is_real(@rules(), node.tree, form, index, restyled[0])
  }

  restyled
}

fn Search.flatten(
  self,
  edit memo: Memo,
  node: Node,
  form: Form,
  index: Size,
  flattening: Flattening,
) -> List<Form> {
  proved require is_real_form(@rules(), node.tree, form)
  proved require index < @substitutes.size and @substitutes[index].from == form.kind
  proved require @substitutes[index].change == :flatten(flattening)
  proved require @can_use(memo, node)
  claim @can_use(memo, node) and memo.trees == old memo.trees
  claim every it in result {
    is_real_form(@rules(), node.tree, it) and it.price.cost >= form.price.cost
  }

  claim leads_on(@rules(), node.tree, form, index, result)

  gap = flattening.between.char_count()
  frame = flattening.before.char_count() + flattening.after.char_count()
  next = @after(form, index)
  proof {
    utf8_chars_size(flattening.before)
    utf8_chars_size(flattening.between)
    utf8_chars_size(flattening.after)
  }

  families = @children_of(edit memo, node, form, :joined(flattening.pieces, gap))
  flats = families.value.map(children => {
    // Each child was counted with a gap before it, which the first doesn't have if it comes first.
    spare = if form.chars == 0 and children.extent.parts > 0 { gap } else { 0 }
    chars = min(frame + form.chars + children.extent.chars - spare, @too_long)
    flat = Form { ..next.with_children(children), kind: flattening.to, is_flat: true, chars }
    proof flattened_is_real(self, node.tree, form, index, gap, children, flat)
    flat
  })

  proof flattening_leads_on(self, node.tree, form, index, flattening, gap, families.value, flats)
  flats
}

// The same form, with one more substitute in its price and its plan.
fn Search.after(self, form: Form, index: Size, is_removal: Bool = false) -> Form {
  changes = Int(@counts_changes)
  removals = if is_removal { changes } else { 0 }
  price = form.price.plus(Price { cost: @substitutes[index].cost, changes, removals })
  Form { ..form, price, plan: form.plan.then(:use(index)) }
}

fn Search.substitutes_for(self, kind: Str) -> [Size] { @by_kind.get(kind) else [] }
