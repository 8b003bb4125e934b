// A model for records that are too large to list every rewriting of. It builds no text, and keeps
// the lowest price for each exact count of parts and characters. Unlike the search, it never leaves
// one out because another looks better. It uses the package's data types and none of its functions.

import fallbacks { Change, Part }
import ./worlds { World }

// Like the brute-force model, this gives up on a part after this many changes.
pub const longest_chain = 4

// To say that a part has no place at all, it has to look further: through all three kinds to a
// shortening, through them again to a flattening, and through them once more.
pub const patient_chain = 8

// The cost, then the number of changes, and then how many of those leave nothing of their part.
pub type Price = (Int, Int, Int)

pub const free: Price = (0, 0, 0)

// What's different if the record is one message of a series.
pub data InSeries {
  // The paths of its pieces.
  cut_paths: List<List<Size>> = [],
  // What will be put before the text of the outermost part that's delivered.
  number: Text = "",
}

// The lowest price for each count of parts and of characters.
type Table = Map<(Int, Int), Price>

// Where a part ends up: in a container of this kind, or in none, and at this depth; in a flattening
// that joins children of this kind; or inside one of those, which has to be childless.
type Place = delivered(Text?, Int) | joined(Text) | in_joined

// What a part has become. If it's still a container, its children are yet to be priced.
data State { kind: Text, chars: Int, is_container: Bool }

// A part of the record, with what's known about it so far.
type Entry {
  part: Part,
  may_lose_text: Bool,
  may_vanish: Bool,
  children: List<Entry>,
  most_changes: Int,
  // The room that a number takes, if this part ends up outermost.
  number_chars: Int,
  is_cut: Bool = false,
  states: Map<State, Price>? = none,
  families: Map<Place, Table> = Map(),
}

// Returns the lowest price of making the record fit, or none if it can't be done.
pub fn lowest_price(
  world: World,
  most_changes: Int = longest_chain,
  in_series: InSeries = InSeries {},
) -> Price? {
  var root = Entry.of_record(world.record, most_changes, in_series)
  root.table(world, :delivered(none, 1))
    .filter_map(((count, _), price) => if count == 1 { price } else { none })
    .min()
}

pub fn has_price(world: World, in_series: InSeries = InSeries {}) -> Bool {
  lowest_price(world, patient_chain, in_series) is not none
}

// A limit on size is only blamed if the record would fit without those.
pub fn as_blamed(world: World, in_series: InSeries = InSeries {}) -> World {
  if has_price(world.without_sizes(), in_series) { world } else { world.without_sizes() }
}

// A place, and how much text may be put there, counting `gap` characters more for each part.
data Offer { place: Place, gap: Int, room: Int }

// No text in these worlds is this long, and neither is any limit.
const endless = 1000

// Returns the path of the part that's at fault in a record that can't be made to fit.
pub fn fault(given_world: World, in_series: InSeries = InSeries {}) -> List<Size> {
  world = as_blamed(given_world, in_series)
  var entry = Entry.of_record(world.record, patient_chain, in_series), path = List<Size>()
  room = world.receiver.max_total_chars else endless
  var offers: List<Offer> = [Offer { place: :delivered(none, 1), gap: 0, room }]
  loop {
    offers = Set.of(offers.flat_map(given => entry.offers(world, given, path.is_empty()))).keys()
    var homeless = List<Size>()
    for position, edit child in entry.children {
      if not offers.any(given => child.can_take(world, given, false)) { homeless.push(position) }
    }

    if offers.is_empty() or homeless.is_empty() { return path }
    path.push(homeless[0])
    entry = copy entry.children[homeless[0]]
  }
}

fn Entry.can_take(edit self, world: World, given: Offer, is_root: Bool) -> Bool {
  @table(world, given.place).any(((count, chars), _) => {
    chars + count * given.gap <= given.room and (count == 1 or not is_root)
  })
}

// Returns what this part could offer its children, out of what it was given.
fn Entry.offers(self, world: World, given: Offer, is_root: Bool) -> List<Offer> {
  var lenient = world, alone = Entry { ..self, children: [], states: none }
  for _, edit support in lenient.receiver.kinds { support.needs_children = false }
  var unflattened = copy lenient
  unflattened.substitutes.retain(substitute => substitute.change is not :flatten(_))

  // Until it's flat, its own text may be shortened even if a child is essential.
  alone.may_vanish = @may_lose_text
  var offers = List<Offer>()
  for state, _ in alone.all_states(unflattened) {
    room = given.room - given.gap - @own_chars(state, given.place)
    is_small = room >= 0 and has_room(world, given.place, (1, state.chars))
    if is_small and not alone.stay(lenient, state, given.place).is_empty() {
      place: Place = match given.place {
        :delivered(_, depth) => :delivered(state.kind, depth + 1)
        else => :in_joined
      }

      offers.push(Offer { place, gap: 0, room })
    }

    for substitute in world.substitutes.filter(it => it.from == state.kind) {
      if substitute.change is :unwrap and state.chars == 0 { offers.push(given) }
      :flatten(how) = substitute.change else continue
      longest = @longest_flat(world, how.to, given, is_root) else continue
      left = longest - state.chars - "{how.before}{how.after}".char_count()
      gap = how.between.char_count()
      if left >= 0 {
        offers.push(Offer {
          place: :joined(how.pieces),
          gap,
          room: left + if state.chars == 0 { gap } else { 0 },
        })
      }
    }
  }

  offers
}

// Returns the length of the longest text that this part could be flattened to.
fn Entry.longest_flat(self, world: World, kind: Str, given: Offer, is_root: Bool) -> Int? {
  refused = endless.partition_point(chars => {
    text = Part.leaf(kind, "x".repeat(chars))
    var flat = Entry.new(text, not @may_vanish, @most_changes, @number_chars)
    flat.is_cut = @is_cut
    flat.can_take(world, given, is_root)
  })

  if refused > 0 { refused - 1 } else { none }
}

fn Entry.of_record(record: Part, most_changes: Int, in_series: InSeries) -> Entry {
  var root = Entry.new(record, false, most_changes, in_series.number.char_count())
  for path in in_series.cut_paths { root.mark_cut(path) }
  root
}

fn Entry.mark_cut(edit self, path: [Size]) {
  if path.is_empty() { @is_cut = true } else { @children[path[0]].mark_cut(path[1..]) }
}

fn Entry.new(part: Part, is_in_essential: Bool, most_changes: Int, number_chars: Int) -> Entry {
  may_lose_text = not is_in_essential and not part.is_essential
  children =
    part.children.map(child => Entry.new(child, not may_lose_text, most_changes, number_chars))
  may_vanish = may_lose_text and children.all(child => child.may_vanish)
  Entry { part, may_lose_text, may_vanish, children, most_changes, number_chars }
}

// Prices all that can stand for this part in a place.
// allow(may-not-terminate): each round of calls goes one level down a record of at most 45 parts
fn Entry.table(edit self, world: World, place: Place) -> Table {
  var found = Table()
  for state, price in @all_states(world) {
    for chars, inner in @stay(world, state, place) {
      offer(edit found, (1, chars), plus(price, inner))
    }

    for substitute in world.substitutes.filter(it => it.from == state.kind) {
      dearer = plus(price, (substitute.cost, 1, 0))
      if substitute.change is :drop and @may_vanish and not @is_cut {
        offer(edit found, (0, 0), plus(dearer, (0, 0, 1)))
      }

      if substitute.change is :unwrap and state.chars == 0 and (state.is_container or @may_vanish) {
        for size, inner in @family(world, state, place) {
          offer(edit found, size, plus(plus(dearer, inner), (0, 0, Int(size.0 == 0))))
        }
      }
    }
  }

  found.retain((size, _) => has_room(world, place, size))
  found
}

// Prices each length that the part can have, with its children, if it stays in this state.
fn Entry.stay(edit self, world: World, state: State, place: Place) -> Map<Int, Price> {
  var found = Map<Int, Price>()

  // A wordless part that has gained no text has to be delivered, and as its own kind.
  is_wordless = @part.is_essential and @part.text == "" and @part.children.size == 0
  is_as_it_was = place is :delivered(_, _) and state.kind == @part.kind
  if is_wordless and state.chars == 0 and not is_as_it_was { return found }

  match place {
    :delivered(container, depth) => {
      receiver = world.receiver
      support = receiver.kinds.get(state.kind) else return found
      allowed = if container is some(kind) { receiver.kinds[kind].holds } else { receiver.roots }
      if not allowed.has(state.kind) or exceeds(depth, receiver.max_depth) { return found }
      own = @own_chars(state, place)
      if exceeds(own, support.max_chars) { return found }

      for (count, chars), price in @family(world, state, :delivered(state.kind, depth + 1)) {
        if count > 0 or not support.needs_children { offer(edit found, own + chars, price) }
      }
    }
    :joined(kind) => if kind == state.kind {
      for _, price in @family(world, state, :in_joined) { offer(edit found, state.chars, price) }
    }
    :in_joined => {}
  }

  found
}

// Only the outermost part's text has the number.
fn Entry.own_chars(self, state: State, place: Place) -> Int {
  state.chars + if place is :delivered(none, _) { @number_chars } else { 0 }
}

// Prices all that can stand for the part's children in a place.
fn Entry.family(edit self, world: World, state: State, place: Place) -> Table {
  var found = Table.of_pairs([((0, 0), free)])
  if not state.is_container { return found }
  if @families.get(place) is some(known) { return known }

  for edit child in @children {
    var longer = Table()
    for (count, chars), price in child.table(world, place) {
      for (count_so_far, chars_so_far), so_far in found {
        size = (count_so_far + count, chars_so_far + chars)
        if has_room(world, place, size) { offer(edit longer, size, plus(so_far, price)) }
      }
    }

    found = longer
  }

  @families[place] = found
  found
}

// Prices each state that a chain can bring the part to.
fn Entry.all_states(edit self, world: World) -> Map<State, Price> {
  if @states is some(known) { return known }

  chars = @part.text.char_count()
  start = State { kind: @part.kind, chars, is_container: @children.size > 0 }
  var found = Map<State, Price>.of_pairs([(start, free)])
  for _ in 0..@most_changes {
    for state, price in copy found {
      for substitute in world.substitutes.filter(it => it.from == state.kind) {
        dearer = plus(price, (substitute.cost, 1, 0))
        for next, inner in @change(world, state, substitute.change) {
          offer(edit found, next, plus(dearer, inner))
        }
      }
    }
  }

  @states = found
  found
}

// Returns the states that one change leads to, each with the price of the children that it joined.
fn Entry.change(edit self, world: World, state: State, change: Change) -> Map<State, Price> {
  var found = Map<State, Price>()
  match change {
    :rename(kind) => found[State { ..state, kind }] = free
    :flatten(how) => for (count, chars), price in @family(world, state, :joined(how.pieces)) {
      texts = count + if state.chars > 0 { 1 } else { 0 }
      added = "{how.before}{how.between.repeat(max(texts - 1, 0))}{how.after}".char_count()
      flat = State { kind: how.to, chars: state.chars + chars + added, is_container: false }
      offer(edit found, flat, price)
    }
    :shorten(cut) => {
      chars = Int(cut.keep) + cut.ending.char_count()
      is_allowed = if state.is_container { @may_lose_text } else { @may_vanish }
      if is_allowed and chars < state.chars { found[State { ..state, chars }] = free }
    }
    :unwrap | :drop => {}
  }

  found
}

fn has_room(world: World, place: Place, size: (Int, Int)) -> Bool {
  :delivered(container, _) = place else return true
  most_parts: Size? = if container is some(kind) {
    world.receiver.kinds[kind].max_children
  } else {
    1
  }

  not exceeds(size.0, most_parts) and not exceeds(size.1, world.receiver.max_total_chars)
}

fn exceeds(amount: Int, limit: Size?) -> Bool { limit is some(most) and amount > most }

pub fn plus(a: Price, b: Price) -> Price { (a.0 + b.0, a.1 + b.1, a.2 + b.2) }

fn offer<K: Key + Owned + Copy>(edit prices: Map<K, Price>, take key: K, price: Price) {
  if prices.get(key) is some(known) and known <= price { return }
  prices.put(key, price)
}
