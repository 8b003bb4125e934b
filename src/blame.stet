// Says which part is at fault when nothing fits.
//
// It works from the outside in. A child is only at fault if its parent could fit but for its
// children, and the child has no place in any of the room that the parent could then leave it.

part of search

import ./account { path_text }
import ./limits

// The declared substitutes can't make the record fit without losing something essential. The path
// leads to the innermost part that has no place, though each part around it would have one. Where
// parts only fail together, as under a limit, that's the part that contains them.
pub data NoFit { path: List<Size>, kind: Text }

NoFit is Shown {
  fn text(self) -> Text {
    "no declared substitutes make the {@kind} at {path_text(@path)} fit"
  }
}

// The slots that a part could be given, and how much text each has room for. A joined child's text
// is counted with the gap before it, as it is in the search.
type Rooms = Map<Slot, Int>

const unlimited = Int.max_value()

fn offer(edit rooms: Rooms, take slot: Slot, room: Int) {
  rooms[slot] = max(room, rooms.get(slot) else 0)
}

// This is for a record that can't be made to fit.
pub fn blame(
  record: Part,
  cuts: CutDepths,
  receiver: Receiver,
  substitutes: [Substitute],
  reserved: Size = 0,
) -> NoFit {
  target = limits.without(receiver, limits.out_of_reach(receiver, record))

  // A limit on text or on children is only blamed if the record would fit without those.
  unsized = Receiver {
    ..limits.without(target, limits.all_of(target)),
    max_depth: target.max_depth,
  }

  is_about_size = cheapest_plan(record, cuts, unsized, substitutes, reserved) is not none
  find_fault(record, cuts, if is_about_size { target } else { unsized }, substitutes, reserved)
}

fn find_fault(
  record: Part,
  cuts: CutDepths,
  receiver: Receiver,
  substitutes: [Substitute],
  reserved: Size,
) -> NoFit {
  // When every outcome has the same price, only the smallest are followed.
  free = substitutes.map(substitute => Substitute { ..substitute, cost: 0 })
  total: Bound = if receiver.max_total_chars is some(most) {
    :at_most(most)
  } else {
    :alike_from(0)
  }

  search = Search { ..Search.new(receiver, free, reserved), total, counts_changes: false }

  var (root, memo) = root_and_memo(record, cuts)
  rooms = Rooms.of_pairs([(:top(reserved), receiver.max_total_chars else unlimited)])
  search.blame_within(edit memo, root, rooms, [])
}

// The node is at this path, and has no place in any of these rooms.
fn Search.blame_within(
  self,
  edit memo: Memo,
  node: Node,
  rooms: Rooms,
  take path: List<Size>,
) -> NoFit {
  proved require @can_use(memo, node)

  offered = @rooms_for_children(edit memo, node, rooms, path.is_empty())
  if not offered.is_empty() {
    for position, child in node.children {
      invariant @can_use(memo, node) and memo.trees == old memo.trees

      if not @has_place(edit memo, child, offered) {
        return @blame_within(edit memo, child, offered, path + [position])
      }
    }
  }

  NoFit { path, kind: node.kind }
}

// To be left out is to have a place, except for the record itself.
fn Search.has_place(
  self,
  edit memo: Memo,
  node: Node,
  rooms: Rooms,
  is_root: Bool = false,
) -> Bool {
  proved require @can_use(memo, node)
  claim @can_use(memo, node) and memo.trees == old memo.trees

  for slot, room in rooms {
    outcomes = @place(edit memo, node, slot)
    if outcomes.any(it => it.extent.chars <= room and (it.extent.parts == 1 or not is_root)) {
      return true
    }
  }

  false
}

// Returns the room that the part could leave its children, while it has a place in one of these.
fn Search.rooms_for_children(
  self,
  edit memo: Memo,
  node: Node,
  rooms: Rooms,
  is_root: Bool,
) -> Rooms {
  proved require @can_use(memo, node)
  claim @can_use(memo, node) and memo.trees == old memo.trees

  var offered = Rooms()
  forms = @forms(edit memo, node)
  for form in forms.value {
    if form.is_flat { continue }
    for slot, room in rooms {
      left = room - form.chars - slot.gap()
      can_stay = left >= 0 and @bounds(slot).measure(Extent { parts: 1 }) is not none
      if can_stay and @slot_within(form, slot) is some(inner) { offer(edit offered, inner, left) }
    }

    for index in @substitutes_for(form.kind) {
      match @substitutes[index].change {
        :unwrap if form.chars == 0 => for slot, room in rooms { offer(edit offered, slot, room) }
        :flatten(how) if @room_for_joined(node, form, how, rooms, is_root) is some(room) => {
          offer(edit offered, :joined(how.pieces, how.between.char_count()), room)
        }
        else => {}
      }
    }
  }

  offered
}

// Returns none if the part would have no place after it's flattened, even with no children.
fn Search.room_for_joined(
  self,
  node: Node,
  form: Form,
  how: Flattening,
  rooms: Rooms,
  is_root: Bool,
) -> Int? {
  // A text has a place wherever a longer one does.
  refused = (@too_long + 1).partition_point(chars => {
    @has_place_when_flat(node, how.to, chars, rooms, is_root)
  })

  if refused > @too_long { return unlimited }
  left = refused - 1 - how.before.char_count() - form.chars - how.after.char_count()
  if left < 0 { return none }

  // No gap comes before the first child, if the part has no text of its own.
  if form.chars == 0 { left + how.between.char_count() } else { left }
}

// Whether the part would have a place, if it were flattened to this kind and this length.
fn Search.has_place_when_flat(
  self,
  node: Node,
  kind: Str,
  chars: Amount,
  rooms: Rooms,
  is_root: Bool,
) -> Bool {
  is_protected = node.has_protected
  flat = Node {
    id: 0,
    kind,
    chars,
    children: [],
    is_protected,
    has_protected: is_protected,
    is_cut: node.is_cut,
    tree: proof_only(
      Tree { kind, text: range_list(0, chars), is_protected, children: [], is_cut: node.is_cut }
    ),
  }

  var memo = Memo { trees: proof_only([flat.tree]) }
  @has_place(edit memo, flat, rooms, is_root)
}
