// Says which part is at fault when nothing fits.
//
// It works from the outside in. A child is only at fault if its parent could fit but for its
// children, and the child has no place in any slot that the parent could then give it.

part of search

import ./account { path_text }

// The declared substitutes can't make the record fit without losing something essential. The path
// leads to the innermost part that has no place, though each part around it would have one. Where
// parts only fail together, as under a limit, that's the part that contains them.
pub data NoFit { path: List<Size>, kind: Text }

NoFit is Shown {
  fn text(self) -> Text {
    "no declared substitutes make the {@kind} at {path_text(@path)} fit"
  }
}

fn Search.blame(self, edit memo: Memo, root: Node) -> NoFit {
  proved require knows_forms(@rules(), memo, root)
  proved require @receiver.max_total_chars is not none or @can_use(memo, root)

  limit = @receiver.max_total_chars else return @blame_within(edit memo, root, [:top], [])

  // Cost no longer matters, so only the shortest outcomes are followed.
  focus = Focus { rate: Rate { per_cost: 0, per_char: 1 }, margin: 0 }
  memo.children.clear()
  @focused(:at_most(limit), focus).blame_within(edit memo, root, [:top], [])
}

// The node is at this path, and has no place in any of these slots.
fn Search.blame_within(
  self,
  edit memo: Memo,
  node: Node,
  slots: [Slot],
  take path: List<Size>,
) -> NoFit {
  proved require @can_use(memo, node)

  offered = @slots_for_children(edit memo, node, slots, path.is_empty())
  if not offered.is_empty() {
    for position, child in node.children {
      invariant @can_use(memo, node) and memo.trees == old memo.trees

      if not @has_place(edit memo, child, offered) {
        return @blame_within(edit memo, child, offered, path + [position])
      }
    }
  }

  NoFit { path, kind: node.kind }
}

fn Search.has_place(self, edit memo: Memo, node: Node, slots: [Slot]) -> Bool {
  proved require @can_use(memo, node)
  claim @can_use(memo, node) and memo.trees == old memo.trees

  for slot in slots {
    if not @place(edit memo, node, slot).is_empty() { return true }
  }

  false
}

// Returns each slot that the part could give its children while it has a place in one of these,
// supposing that the children take no room.
fn Search.slots_for_children(
  self,
  edit memo: Memo,
  node: Node,
  slots: [Slot],
  is_root: Bool,
) -> List<Slot> {
  proved require @can_use(memo, node)
  claim @can_use(memo, node) and memo.trees == old memo.trees

  var offered = Set<Slot>()
  forms = @forms(edit memo, node)
  for form in forms.value {
    if form.is_flat { continue }
    for slot in slots {
      if @slot_within(form, slot) is some(inner) { offered.add(inner) }
      for index in @substitutes_for(form.kind) {
        match @substitutes[index].change {
          :unwrap if form.chars == 0 => offered.add(slot)
          :flatten(how) if @has_place_when_flat(node, form, how, slot, is_root) => {
            offered.add(:pieces(how.pieces, how.between.char_count()))
          }
          else => {}
        }
      }
    }
  }

  offered.keys()
}

// Whether the part would have a place in the slot after it's flattened with no pieces.
fn Search.has_place_when_flat(
  self,
  node: Node,
  form: Form,
  how: Flattening,
  slot: Slot,
  is_root: Bool,
) -> Bool {
  chars = how.before.char_count() + form.chars + how.after.char_count()
  flat = Node {
    id: 0,
    kind: how.to,
    chars,
    children: [],
    is_protected: node.has_protected,
    has_protected: node.has_protected,
    tree: proof_only(
      Tree {
        kind: how.to,
        text: range_list(0, chars),
        is_protected: node.has_protected,
        children: [],
      }
    ),
  }

  // The record itself can't be dropped.
  var memo = Memo { trees: proof_only([flat.tree]) }
  @place(edit memo, flat, slot).any(outcome => outcome.extent.parts == 1 or not is_root)
}
