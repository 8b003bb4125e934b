// Of two answers with the same cost and as many losses, the one that removes fewer parts wins.

import fallbacks { CutCosts, Part, Substitute, adapt, adapt_series }
import ./samples { flattening, sms }

// Returns the text that a row of these cells arrives as, and its cost.
fn sent_row(cells: [Str], removal: Substitute, max_chars: Size) -> (Text, Int) {
  substitutes = [
    Substitute.rename("cell", to: "text", cost: 1),
    Substitute.flatten("row", to: "text", cost: 1, between: "|"),
    removal,
  ]

  row = Part.of("row", cells.map(cell => Part.leaf("cell", cell)))
  adapted = adapt(row, sms(max_chars), substitutes)
  (adapted.record.text, adapted.cost())
}

test "an empty cell keeps its column, unless unwrapping it is cheaper or nothing else fits" {
  cells = ["Ann", "", "40"]
  expect sent_row(cells, Substitute.unwrap("cell", cost: 1), each(160, 7)) == ("Ann||40", 4)
  expect sent_row(cells, Substitute.unwrap("cell", cost: 1), 6) == ("Ann|40", 4)
  expect sent_row(cells, Substitute.unwrap("cell", cost: 0), 160) == ("Ann|40", 3)
}

test "a cell that costs as much to drop as to keep is only dropped to make room" {
  dropping = Substitute.drop("cell", cost: 1)
  expect sent_row(["Ann", "", "40"], dropping, 160) == ("Ann||40", 4)
  expect sent_row(["Ann", "Bob", "Cat"], dropping, 7) == ("Ann|Bob", 4)
}

test "a part isn't dropped just to allow a later cut" {
  record = Part.of("message", [
    Part.leaf("text", "Server is down").essential(),
    Part.leaf("image", "map"),
    Part.leaf("text", "Call me").essential(),
  ])

  substitutes = [
    flattening(),
    Substitute.rename("image", to: "text", cost: 1),
    Substitute.drop("image", cost: 1),
  ]

  costs = CutCosts.of_pairs([("message", 3), ("text", 2)])
  series = adapt_series(record, sms(14), substitutes, costs, 5)
  expect series.messages.map(it => it.record.text) == ["Server is down", "map Call me"]
  expect series.cuts.map(cut => "{cut}") == ["/: message cut after 1 child (cost 3)"]
  expect series.cost() == 6
}
