// A slow model that builds every record the substitutes can make, written from the README's words.
// It uses the package's data types and none of its functions.

import fallbacks { Flattening, Part, Receiver, Substitute }

// The model has to stop somewhere on a circle, so it gives up on a part after this many changes.
pub const longest_chain = 4

// The cost, then the number of changes, and then how many of those leave nothing of their part.
pub type Price = (Int, Int, Int)

fn plus(a: Price, b: Price) -> Price { (a.0 + b.0, a.1 + b.1, a.2 + b.2) }

// What stands in a part's place. It can't be flattened if it holds a wordless part that has no
// text.
data Rewritten { parts: List<Part> = [], can_flatten: Bool = true }

// Everything that can stand in a part's place, each with its lowest price.
type Results = Map<Rewritten, Price>

// Returns every rewriting of the record that the receiver supports, with its lowest price.
pub fn fitting(record: Part, receiver: Receiver, substitutes: [Substitute]) -> Map<Part, Price> {
  var found = Map<Part, Price>()
  for made, price in rewrite(record, false, substitutes) {
    if made.parts is [root] and fits(root, receiver) { offer(edit found, root, price) }
  }

  found
}

fn rewrite(part: Part, is_in_essential: Bool, substitutes: [Substitute]) -> Results {
  var families = Results()
  offer(edit families, Rewritten {}, (0, 0, 0))
  for child in part.children {
    var longer = Results()
    for made, price in rewrite(child, is_in_essential or part.is_essential, substitutes) {
      for family, so_far in families {
        can_flatten = family.can_flatten and made.can_flatten
        both = Rewritten { parts: family.parts + made.parts, can_flatten }
        offer(edit longer, both, plus(so_far, price))
      }
    }

    families = longer
  }

  var results = Results(), newest = Results()
  for family, price in families {
    rebuilt = Part { ..part, children: family.parts }
    offer(edit newest, Rewritten { ..family, parts: [rebuilt] }, price)
  }

  for _ in 0..=longest_chain {
    var next = Results()
    for made, price in newest {
      offer(edit results, made, price)
      for substitute in substitutes {
        if substitute.change is :flatten(_) and not made.can_flatten { continue }
        parts = change(made.parts[0], is_in_essential, substitute) else continue
        changed = Rewritten { ..made, parts }
        dearer = plus(price, (substitute.cost, 1, Int(parts.is_empty())))
        if substitute.change is :unwrap | :drop {
          offer(edit results, changed, dearer)
        } else {
          offer(edit next, changed, dearer)
        }
      }
    }

    newest = next
  }

  is_wordless = part.is_essential and part.text == "" and part.children.size == 0
  if is_wordless { recognizable(results, part.kind) } else { results }
}

// A wordless part's chain either gives it text, or leaves it as its own kind, to stay that way.
fn recognizable(results: Results, kind: Str) -> Results {
  var kept = Results()
  for made, price in results {
    has_text = made.parts[0].text != ""
    if has_text or made.parts[0].kind == kind {
      offer(edit kept, Rewritten { ..made, can_flatten: has_text }, price)
    }
  }

  kept
}

fn offer<K: Key + Owned + Copy>(edit prices: Map<K, Price>, take key: K, price: Price) {
  if prices.get(key) is some(known) and known <= price { return }
  prices.put(key, price)
}

pub fn change(part: Part, is_in_essential: Bool, substitute: Substitute) -> List<Part>? {
  if substitute.from != part.kind { return none }

  may_lose_text = not is_in_essential and not part.is_essential
  may_vanish = not is_in_essential and not all_parts(part).any(it => it.is_essential)
  match substitute.change {
    :rename(kind) => [Part { ..part, kind }]
    :flatten(flattening) => [try flatten(part, flattening)]
    :unwrap if part.text == "" and (may_vanish or part.children.size > 0) => {
      part.children.map(it => Part { ..it, is_essential: it.is_essential or part.is_essential })
    }
    :shorten(cut) if may_lose_text => {
      text = "{part.text.first_chars(cut.keep)}{cut.ending}"
      if text.char_count() < part.text.char_count() { [Part { ..part, text }] } else { none }
    }
    :drop if may_vanish => []
    else => none
  }
}

fn flatten(part: Part, how: Flattening) -> Part? {
  if not part.children.all(it => it.kind == how.pieces and it.children.size == 0) { return none }

  var texts = part.children.map(it => it.text)
  if part.text != "" { texts.insert(0, part.text) }
  is_essential = all_parts(part).any(it => it.is_essential)
  Part { kind: how.to, text: how.before + texts.join(how.between) + how.after, is_essential }
}

pub fn fits(record: Part, receiver: Receiver) -> Bool {
  parts = all_parts(record)
  for part in parts {
    support = receiver.kinds.get(part.kind) else return false
    if not part.children.all(child => support.holds.has(child.kind)) { return false }
    if support.needs_children and part.children.size == 0 { return false }
    if exceeds(part.children.size, support.max_children) { return false }
    if exceeds(part.text.char_count(), support.max_chars) { return false }
  }

  receiver.roots.has(record.kind)
    and not exceeds(height(record), receiver.max_depth)
    and not exceeds(parts.sum(part => part.text.char_count()), receiver.max_total_chars)
}

fn exceeds(amount: Int, limit: Size?) -> Bool { limit is some(most) and amount > most }

fn height(part: Part) -> Int { 1 + (part.children.map(child => height(child)).max() else 0) }

pub fn all_parts(part: Part) -> List<Part> {
  var parts: List<Part> = [part]
  for child in part.children { parts.append(all_parts(child)) }
  parts
}

pub fn part_at(part: Part, path: [Size]) -> Part {
  if path.is_empty() { part } else { part_at(part.children[path[0]], path[1..]) }
}
