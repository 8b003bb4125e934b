// Examples of records that are sent as several messages.

import fallbacks {
  Cut, CutCosts, NoFit, Part, Receiver, Substitute, Support, TooManyMessages, adapt_series,
}
import ./samples { flattening, mail, message, sms, text }
import ./sender { Sender, printed_cuts, said }

fn gate() -> Part { text("Gate B12 closes at 14:05 today").essential() }

fn alert() -> Part { message([gate()]) }

const plain = Sender {
  substitutes: [flattening(), Substitute.drop("text", cost: 9)],
  cut_costs: Map.of_pairs([("message", 3), ("text", 2)]),
  is_numbered: false,
}

test "an alert that's too long is cut between words, as late as it can be" {
  series = plain.send(alert(), sms(20))
  expect said(series) == (["Gate B12 closes at ", "14:05 today"], 7)
  expect series.cuts == [Cut { path: [0], kind: "text", offset: 19, unit: :characters, cost: 5 }]
  expect printed_cuts(series) == ["/0: text cut after 19 characters (cost 5)"]
  for sent in series.messages {
    expect sent.record.is_essential
    expect sent.losses.map(loss => "{loss}") == ["/: message flattened to text (cost 1)"]
  }

  expect said(plain.send(alert(), sms(18))) == (["Gate B12 closes ", "at 14:05 today"], 7)
  expect said(plain.send(alert(), sms(30))) == ([gate().text], 1)
}

test "a supported record is unchanged, even if cuts are free" {
  series = plain.send(alert(), mail(), cutting: [("message", 0), ("text", 0)])
  expect series.messages.map(it => it.record) == [alert()]
  expect series.messages[0].losses.is_empty() and series.cuts.is_empty()
}

test "too few messages is a different failure from no fit" {
  series = plain.send(alert(), sms(10), most: each(4, Int.max_value()))
  expect said(series) == (["Gate B12 ", "closes at ", "14:05 ", "today"], 19)
  expect series.cuts.map(cut => cut.offset) == [9, 19, 25]
  expect plain.send(alert(), sms(10), most: each(1, 3)) fails TooManyMessages { needed: 4 }
  expect plain.send(alert(), sms(6), most: 4) fails NoFit { path: [0], kind: "text" }
}

expect "{TooManyMessages { needed: 4 }}"
  == "the record needs 4 messages, which is more than are allowed"

test "cuts are weighed against each other, and against dropping" {
  outage = message([text("Server down").essential(), text("See the log now")])
  expect said(plain.send(outage, sms(20))) == (["Server down", "See the log now"], 5)
  expect printed_cuts(plain.send(outage, sms(20))) == ["/: message cut after 1 child (cost 3)"]
  expect said(plain.send(outage, sms(20), cutting: [("text", 0)]))
    == (["Server down See the ", "log now"], 5)
  expect said(plain.send(outage, sms(20), cutting: [("message", 8)])) == (["Server down"], 10)
  expect said(plain.send(outage, sms(20), most: 1)) == (["Server down"], 10)
}

test "a free substitute isn't used just to allow a later cut" {
  clipping: List<Substitute> = [
    Substitute.shorten("note", keep: 1, cost: 0),
    Substitute.rename("note", "text", 0),
  ]
  record = message([
    text("Server down").essential(),
    Part.leaf("note", "Log"),
    text("Call Ann").essential(),
  ])
  expect said(plain.send(record, sms(14), more: clipping)) == (["Server down", "Log Call Ann"], 5)
}

test "each piece of a table pays for its own chain, and only the first has its text" {
  rows = ["Tea", "Milk", "Eggs"].map(name => Part.leaf("row", name))
  record = message([Part { kind: "table", text: "Prices", children: rows, is_essential: true }])
  more = [Substitute.rename("table", "list", 2), Substitute.rename("row", "item", 1)]
  kinds = Map<Text, Support>.of_pairs([
    ("message", Support { holds: ["list"] }),
    ("list", Support { holds: ["item"], max_children: 2 }),
    ("item", Support {}),
  ])

  series =
    plain.send(record, Receiver { roots: ["message"], kinds }, more: more, cutting: [("table", 1)])
  items = rows.map(row => Part.leaf("item", row.text))
  expect series.messages.map(it => it.record) == [
    message([Part { kind: "list", text: "Prices", children: items[..2], is_essential: true }]),
    message([Part.of("list", items[2..]).essential()]),
  ]

  expect series.messages[1].losses.map(loss => loss.path) == [[0, 2], [0]]
  expect printed_cuts(series) == ["/0: table cut after 2 children (cost 4)"]
  expect series.cost() == 11
}

test "a piece isn't dropped to leave an empty message" {
  record =
    message([Part.of("section", [text("Code 4711").essential(), Part.leaf("video", "Tour")])])
  taking_out: List<Substitute> = [Substitute.drop("section", 1), Substitute.unwrap("section", 1)]
  more = taking_out + [Substitute.rename("video", "text", 6)]
  expect said(plain.send(record, sms(9), more: more, cutting: [("section", 1)]))
    == (["Code 4711", "Tour"], 14)
  expect plain.send(record, sms(9), more: taking_out, cutting: [("section", 1)]) fails NoFit {
    path: [0, 1],
    kind: "video",
  }
}

test "a wordless part gets its text in a message of its own" {
  record = message([text("Show this:").essential(), Part.leaf("image", "").essential()])
  more = [
    Substitute.rename("image", to: "text", cost: 1),
    Substitute.flatten("image", to: "text", cost: 4, before: "[image]"),
  ]

  expect said(plain.send(record, sms(10), more: more)) == (["Show this:", "[image]"], 9)
}

test "the fault is found past all that could be sent, however few messages are allowed" {
  record = message([gate(), text("https://example.com/a/1234").essential()])
  expect plain.send(record, sms(20), most: each(1, 5)) fails NoFit { path: [1], kind: "text" }
}

test "a text is only cut if every part around it may be" {
  costs = CutCosts.of_pairs([("text", 2)])
  expect adapt_series(alert(), sms(20), plain.substitutes, costs, 5) fails NoFit {
    path: [0],
    kind: "text",
  }

  series = adapt_series(gate(), sms(20), plain.substitutes, costs, 5)
  expect said(series) == (["Gate B12 closes at ", "14:05 today"], 2)
  expect series.messages.all(it => it.losses.is_empty())
}

test "Windows line endings stay with their word, so no message is blank" {
  expect said(plain.send(message([text("Gate B12 closes at 14:05\r\n\r\n").essential()]), sms(26)))
    == (["Gate B12 closes at ", "14:05\r\n\r\n"], 7)

  outage = message([text("\r\nServer down").essential()])
  expect said(plain.send(outage, sms(9))) == (["\r\nServer ", "down"], 7)
  expect plain.send(outage, sms(8)) fails NoFit { path: [0], kind: "text" }
}

test "a text may be cut after a tab" {
  expect said(plain.send(message([text("Tea\t2\tMilk\t3").essential()]), sms(7)))
    == (["Tea\t2\t", "Milk\t3"], 7)
}

test "however a text is spaced, each message has a word of it" (picks: List<u8>, room: u8) {
  symbols = ["a", "é", " ", "\t", "\r", "\n", "\r\n"]
  words = picks.map(pick => symbols[pick % symbols.size]).join("")
  record = message([text(words).essential()])
  series = plain.send(record, sms(room % 12), Int.max_value()) catch NoFit(_) { return }
  expect said(series).0.join("") == words
  expect series.cuts.is_empty() or said(series).0.all(it => it.contains("a") or it.contains("é"))
}

test "a thousand and one words that each fill a message need as many messages" {
  record = message([text("\r\n" + "é\r\n".repeat(1001)).essential()])
  expect plain.send(record, sms(5), most: 1000) fails TooManyMessages { needed: 1001 }
  expect plain.send(record, sms(5), most: 1001).messages.size == 1001
}
