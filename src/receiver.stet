// What a receiver accepts, and whether a record is within that.

import ./record { Part, total_chars }

// What a receiver allows in a part of one kind. A limit that's none doesn't apply.
pub data Support {
  // The kinds that its children may have. One that the receiver doesn't support has no effect here,
  // so several receivers can share one list.
  holds: List<Text> = [],
  max_children: Size? = none,
  // Set this for a kind that's useless when it's empty, such as a link without its address.
  needs_children: Bool = false,
  // This counts the part's own text, and not its children's.
  max_chars: Size? = none,
}

pub data Receiver {
  kinds: Map<Text, Support>,
  // The kinds that the outermost part may have.
  roots: List<Text>,
  // The outermost part is at depth 1.
  max_depth: Size? = none,
  max_total_chars: Size? = none,
}

// Whether the receiver accepts the record as it is.
pub fn Receiver.supports(self, record: Part) -> Bool {
  claim result == @accepts(record)

  @roots.has(record.kind)
    and @supports_at(record, 1)
    and is_within(record.char_count(), @max_total_chars)
}

fn Receiver.supports_at(self, part: Part, depth: Int) -> Bool {
  claim result == @accepts_at(part, depth)

  support = @kinds.get(part.kind) else return false
  if support.needs_children and part.children.is_empty() { return false }

  is_within(depth, @max_depth)
    and is_within(part.text.char_count(), support.max_chars)
    and is_within(part.children.size, support.max_children)
    and part.children.all(child => support.holds.has(child.kind) and @supports_at(child, depth + 1))
}

pub fn is_within(amount: Int, limit: Size?) -> Bool {
  if limit is some(most) { amount <= most } else { true }
}

// What the claims mean by a supported record. These share no helper with the code above.

pub spec fn Receiver.accepts(self, record: Part) -> Bool {
  @roots.has(record.kind)
    and @accepts_at(record, 1)
    and if @max_total_chars is some(most) { total_chars(record) <= most }
}

pub spec fn Receiver.accepts_at(self, part: Part, depth: Int) -> Bool {
  @kinds.get(part.kind) is some(support)
    and (if @max_depth is some(most) { depth <= most })
    and (if support.max_chars is some(most) { part.text.char_count() <= most })
    and (if support.max_children is some(most) { part.children.size <= most })
    and (if support.needs_children { part.children.size > 0 })
    and every child in part.children {
      support.holds.has(child.kind) and @accepts_at(child, depth + 1)
    }
}

// Whether the limits on text allow this many more characters in the outermost part's own text.
pub spec fn Receiver.leaves_room(self, record: Part, more: Int) -> Bool {
  (if @max_total_chars is some(most) { total_chars(record) + more <= most })
    and if @kinds.get(record.kind) is some(support) and support.max_chars is some(most) {
      record.text.char_count() + more <= most
    }
}
