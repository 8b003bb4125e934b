// Finds what chains of substitutes can make of one part, wherever it might end up.

part of search

// What a chain makes of a part. Until it's flat, the part still has its children to adapt.
type Form { kind: Text, is_flat: Bool, chars: Amount, price: Price, plan: Plan }

fn Form.comes_before(self, other: Form) -> Bool { (@price, @chars) < (other.price, other.chars) }

// The same form, after its children have been adapted like this.
fn Form.with_children(self, children: Outcome<Plan>) -> Form {
  Form { ..self, price: @price.plus(children.price), plan: children.how.then(@plan) }
}

fn Form.outcome(self, extent: Extent) -> Outcome<Plan> {
  Outcome { price: @price, extent, how: @plan }
}

// Whether this is a wordless part to which its chain has given no text.
fn Node.is_blank_as(self, form: Form) -> Bool { @is_wordless and form.chars == 0 }

// A shorter form only stands in for a longer one at the same stage. One that has children can't do
// what a flat one can, and a blank one may need the longer text.
type Stage = has_children | blank | flat

fn Node.stage_as(self, form: Form) -> Stage {
  if not form.is_flat { :has_children } else if @is_blank_as(form) { :blank } else { :flat }
}

// For each stage, the length of the shortest form so far of each kind that has substitutes. A list
// is only filled once its stage is reached, since there may be many kinds.
type Shortest { has_children: List<Amount> = [], blank: List<Amount> = [], flat: List<Amount> = [] }

fn Shortest.at(self, stage: Stage) -> edit List<Amount> {
  match stage {
    :has_children => @has_children
    :blank => @blank
    :flat => @flat
  }
}

// Returns the forms of a part that are worth having, by Dijkstra's algorithm. They're met cheapest
// first, so a chain that comes back to a kind only goes on if its text is shorter than before at
// that stage. That can't happen forever, which is why circular substitutes can't cause a loop.
fn Search.forms(self, edit memo: Memo, node: Node) -> Frozen<List<Form>> {
  proved require @can_use(memo, node)
  claim @can_use(memo, node) and memo.trees == old memo.trees
  claim are_forms(@rules(), node.tree, result)

  if memo.forms.get(node.id) is some(known) { return known }

  original = Form {
    kind: node.kind,
    is_flat: node.children.is_empty(),
    chars: min(node.chars, @too_long),
    price: Price {},
    plan: :nothing,
  }

  proof original_is_real(@rules(), node.tree, original)

  var shortest = Shortest {}, pending = Heap<Form>(), forms = List<Form>()

  // Every form that has been pending.
  spec var met: List<Form> = [original]
  pending.push(original, Form.comes_before)
  while pending.pop(Form.comes_before) is some(form) {
    invariant @can_use(memo, node) and memo.trees == old memo.trees
    invariant is_queue(@rules(), node.tree, pending.items(), forms)
    invariant every it in forms {
      is_real_form(@rules(), node.tree, it) and is_expanded(@rules(), node.tree, it, met)
    }

    invariant met.size > 0 and is_original(node.tree, met[0])
    invariant every it in met {
      is_covered_by(node.tree, forms, it) or is_covered_by(node.tree, pending.items(), it)
    }

    invariant records_lengths(self, node.tree, shortest, forms)
    decreases (shortest.unfilled(@by_kind.size), shortest.total(), pending.size)

    if @by_kind.position(form.kind) is some(position) {
      edit lengths = shortest.at(node.stage_as(form))
      lengths.grow_to(@by_kind.size, @too_long + 1)
      if form.chars >= lengths[position] { continue }
      lengths[position] = form.chars
      indexes = @substitutes_for(form.kind)
      for at, index in indexes {
        invariant @can_use(memo, node) and memo.trees == old memo.trees
        invariant is_queue(@rules(), node.tree, pending.items(), forms + [form])
        invariant every it in forms { is_expanded(@rules(), node.tree, it, met) }
        invariant met.size > 0 and is_original(node.tree, met[0])
        invariant every it in met {
          is_covered_by(node.tree, forms + [form], it)
            or is_covered_by(node.tree, pending.items(), it)
        }

        invariant every it in indexes[..at] { leads_on(@rules(), node.tree, form, it, met) }

        next = @next_forms(edit memo, node, form, index)
        proof more_are_met(@rules(), node.tree, forms, form, met, next)
        spec met = met + next
        push_all(edit pending, next)
      }
    }

    forms.push(form)
  }

  proof closed_has_all_forms(@rules(), node.tree, forms, met)
  found = Frozen.of(forms)
  memo.forms[node.id] = found
  found
}

fn push_all(edit pending: Heap<Form>, take forms: List<Form>) {
  proved require is_heap(pending.items(), Form.comes_before)
  claim is_heap(pending.items(), Form.comes_before)
  claim is_permutation(pending.items(), old pending.items() + old forms)

  for at, form in take forms {
    invariant is_permutation(pending.items(), old pending.items() + (old forms)[..at])

    pending.push(form, Form.comes_before)
  }
}

// Returns what one more substitute makes of a form, unless it would take the part out of its slot.
fn Search.next_forms(self, edit memo: Memo, node: Node, form: Form, index: Size) -> List<Form> {
  proved require is_real_form(@rules(), node.tree, form)
  proved require index < @substitutes.size and @substitutes[index].from == form.kind
  proved require @can_use(memo, node)
  claim @can_use(memo, node) and memo.trees == old memo.trees
  claim every it in result {
    is_real_form(@rules(), node.tree, it) and it.price.cost >= form.price.cost
  }

  claim leads_on(@rules(), node.tree, form, index, result)

  next = @after(form, index)
  restyled: List<Form> = match @substitutes[index].change {
    :rename(kind) => [Form { ..next, kind }]
    :flatten(flattening) => return @flatten(edit memo, node, form, index, flattening)
    :shorten(shortening) => {
      is_protected = if form.is_flat { node.has_protected } else { node.is_protected }
      chars = shortening.char_count()
      if is_protected or chars >= form.chars { [] } else { [Form { ..next, chars }] }
    }
    :unwrap | :drop => []
  }

  proof if restyled.size > 0 {
    restyled_is_real(@rules(), node.tree, form, index, restyled[0])
  }

  restyled
}

fn Search.flatten(
  self,
  edit memo: Memo,
  node: Node,
  form: Form,
  index: Size,
  flattening: Flattening,
) -> List<Form> {
  proved require is_real_form(@rules(), node.tree, form)
  proved require index < @substitutes.size and @substitutes[index].from == form.kind
  proved require @substitutes[index].change == :flatten(flattening)
  proved require @can_use(memo, node)
  claim @can_use(memo, node) and memo.trees == old memo.trees
  claim every it in result {
    is_real_form(@rules(), node.tree, it) and it.price.cost >= form.price.cost
  }

  claim leads_on(@rules(), node.tree, form, index, result)

  gap = flattening.between.char_count()
  frame = flattening.before.char_count() + flattening.after.char_count()
  next = @after(form, index)
  proof {
    utf8_chars_size(flattening.before)
    utf8_chars_size(flattening.between)
    utf8_chars_size(flattening.after)
  }

  families = @children_of(edit memo, node, form, :joined(flattening.pieces, gap))
  flats = families.value.map(children => {
    // Each child was counted with a gap before it, which the first doesn't have if it comes first.
    spare = if form.chars == 0 and children.extent.parts > 0 { gap } else { 0 }
    chars = min(frame + form.chars + children.extent.chars - spare, @too_long)
    flat = Form { ..next.with_children(children), kind: flattening.to, is_flat: true, chars }
    proof flattened_is_real(self, node.tree, form, index, gap, children, flat)
    flat
  })

  proof flattening_leads_on(self, node.tree, form, index, flattening, gap, families.value, flats)
  flats
}

// The same form, with one more substitute in its price and its plan.
fn Search.after(self, form: Form, index: Size, is_removal: Bool = false) -> Form {
  changes = Int(@counts_changes)
  removals = if is_removal { changes } else { 0 }
  price = form.price.plus(Price { cost: @substitutes[index].cost, changes, removals })
  Form { ..form, price, plan: form.plan.then(:use(index)) }
}
