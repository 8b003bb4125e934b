// Compares adapt_series with its model on random worlds.

import fallbacks { MessageCount, NoFit, Part, TooManyMessages, adapt, adapt_series }
import ./model
import ./series_model
import ./table_model { free }
import ./worlds { World, any_cut_costs }

// How a world came out. A tie is named for what settled it.
type Ending =
  | no_fit
  | too_many
  | one_message
  | several
  | fewer_messages
  | fewer_losses
  | fewer_removals
  | later_cut

fn check_series(world: World, seed: Int, numbered: Bool = false, most_from: Int = 1) -> Ending {
  World { record, receiver, substitutes } = world
  costs = any_cut_costs(seed)
  most = MessageCount(most_from + seed.floor_mod(5))
  choices = series_model.choices(world, costs, numbered) catch fault {
    expect adapt_series(record, receiver, substitutes, costs, most, numbered) fails NoFit(named)
      and named == fault
    return :no_fit
  }

  allowed = choices.filter(it => it.stretches.size <= most).sorted_by(it => it.rank())
  best = allowed.first() else {
    fewest = choices.map(it => it.stretches.size).min()
    expect adapt_series(
      record, receiver, substitutes, costs, most, numbered,
    ) fails TooManyMessages { needed } and needed == fewest
    return :too_many
  }

  series = adapt_series(record, receiver, substitutes, costs, most, numbered)
  expect series.cuts == best.cuts and series.messages.size == best.stretches.size
  var removals = 0
  for at, message in series.messages {
    var paid = free
    made = best.stretches[at].after(message.losses, false, edit paid)
    number = if numbered { series_model.number_of(at + 1, best.stretches.size) } else { "" }
    expect made.map(it => Part { ..it, text: number + it.text }) == [message.record]
    expect paid.1 == message.losses.size and model.fits(message.record, receiver)
    removals += paid.2
  }

  expect (series.cost(), series.messages.sum(it => Int(it.losses.size)), removals) == best.price
  if series.messages is [only] { expect only == adapt(record, receiver, substitutes) }
  if allowed.get(1) is some(second) and second.price.0 == best.price.0 {
    if second.stretches.size > best.stretches.size { return :fewer_messages }
    if second.price.1 > best.price.1 { return :fewer_losses }
    return if second.price == best.price { :later_cut } else { :fewer_removals }
  }

  if best.cuts.is_empty() { :one_message } else { :several }
}

test "the cuts, the messages and the failures are the model's" (seed: Int) {
  set_time_limit(120s)
  _ = check_series(World.wordy(seed), seed)
  _ = check_series(World.small(seed).with_wordless(seed, 0.2), seed)
}

test "the same holds in thousands of fixed worlds, which have every ending and every sort of tie" {
  set_time_limit(480s)
  endings = List.filled_by(2000, seed => check_series(World.wordy(seed), seed))
    + List.filled_by(60, seed => check_series(World.with_extras(seed), seed))
  expect Ending.all.all(ending => endings.has(ending))
  expect endings.count(it => it is :several) > 200 and endings.count(it => it is :later_cut) > 30
}

fn check_numbered(world: World, seed: Int) -> Ending {
  check_series(world.enlarged(seed.floor_mod(7)), seed, numbered: true)
}

test "numbered answers are the model's too" (seed: Int) {
  set_time_limit(120s)
  _ = check_numbered(World.wordy(seed), seed)
  _ = check_numbered(World.wordy(seed).with_wordless(seed, 0.2), seed)
}

test "that holds in fixed worlds, which have every ending and every sort of tie" {
  set_time_limit(480s)
  endings = List.filled_by(1000, seed => check_numbered(World.wordy(seed), seed))
    + List.filled_by(60, seed => check_numbered(World.with_extras(seed), seed))
  expect Ending.all.all(ending => endings.has(ending)) and endings.count(it => it is :several) > 50
}

test "it holds where the count may have one digit or two" {
  set_time_limit(120s)
  endings = List.filled_by(300, seed => {
    check_series(World.near_ten(seed), seed, numbered: true, most_from: 8)
  })

  expect endings.has(:no_fit) and endings.has(:too_many) and endings.has(:fewer_messages)
  expect endings.count(it => it is :several) > 50
}

test "a chain of eight changes may be what makes room for a number" {
  expect check_numbered(World.wordy(1788), 1788) is not :no_fit
}
