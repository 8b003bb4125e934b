// Examples of series whose messages are numbered.

import fallbacks {
  CutCosts, NoFit, Part, Receiver, Series, Substitute, Support, TooManyMessages, adapt_series,
}
import ./samples { chat, flattening, message, sms, text }
import ./sender { Sender, printed_cuts, said }

const numbered = Sender {
  substitutes: [flattening()],
  cut_costs: Map.of_pairs([("message", 3)]),
  is_numbered: true,
}

fn alert() -> Part {
  message([text("Server is down").essential(), text("See the log now").essential()])
}

fn greetings(count: Size) -> List<Part> { List.filled(count, text("Hi")) }

// A chat of one text at a time, with a limit on the message's own text.
fn with_own_text(max_chars: Size) -> Receiver {
  var receiver = chat(1)
  receiver.kinds["message"].max_chars = max_chars
  receiver
}

fn records(series: Series) -> List<Part> { series.messages.map(it => it.record) }

test "each message starts with its place and the count, at no cost" {
  series = numbered.send(alert(), sms(25))
  expect records(series)
    == [text("(1/2) Server is down").essential(), text("(2/2) See the log now").essential()]
  expect series.cost() == 5
  expect printed_cuts(series) == ["/: message cut after 1 child (cost 3)"]
  for sent in series.messages {
    expect sent.losses.map(loss => "{loss}") == ["/: message flattened to text (cost 1)"]
  }

  unnumbered = Sender { ..numbered, is_numbered: false }
  expect said(unnumbered.send(alert(), sms(25))) == (["Server is down", "See the log now"], 5)
}

test "one message has no number, and needs no room for one" {
  expect said(numbered.send(alert(), sms(each(40, 30)))) == (["Server is down See the log now"], 1)
}

test "a cut's offset doesn't count the number" {
  record = text("Unacknowledged misconfiguration").essential()
  series = numbered.send(record, sms(25), cutting: [("text", 2)])
  expect said(series) == (["(1/2) Unacknowledged ", "(2/2) misconfiguration"], 2)
  expect series.messages.all(it => it.losses.is_empty())
  expect printed_cuts(series) == ["/: text cut after 15 characters (cost 2)"]
}

test "the number goes in the outermost part's own text, even if it had none" {
  items = ["Tea", "Milk", "Eggs"].map(name => text(name))
  series = numbered.send(Part { kind: "message", text: "Prices", children: items }, chat(2))
  expect records(series) == [
    Part { kind: "message", text: "(1/2) Prices", children: items[..2] },
    Part { kind: "message", text: "(2/2) ", children: items[2..] },
  ]

  expect series.cost() == 3 and series.messages.all(it => it.losses.is_empty())
}

test "neither figure is padded" {
  record = message(greetings(12))
  expect said(numbered.send(record, chat(1), most: each(12, 20, Int.max_value())))
    == (List.filled_by(12, at => "({at + 1}/12) "), 33)
  expect numbered.send(record, chat(1), most: each(1, 9, 11)) fails TooManyMessages { needed: 12 }
}

test "the number comes ahead of what a substitute adds" {
  brackets = Substitute.flatten("message", "text", 1, before: "[", between: " ", after: "]")
  costs = CutCosts.of_pairs([("message", 3)])
  expect said(adapt_series(alert(), sms(25), [brackets], costs, 5, numbered: true))
    == (["(1/2) [Server is down]", "(2/2) [See the log now]"], 5)
}

test "the number isn't among the characters that a shortening keeps" {
  record = message([text("Server is down").essential(), text("See the log for all of the details")])
  series = numbered.send(record, sms(25), more: [Substitute.shorten("text", keep: 15, cost: 1)])
  expect records(series)
    == [text("(1/2) Server is down").essential(), text("(2/2) See the log for…")]
  expect series.cost() == 6
}

test "numbers take room, so they can move a cut, add a message or leave no fit" {
  gate = text("Gate B12 closes at 14:05 today").essential()
  cutting: List<(Text, u32)> = [("text", 2)]
  expect said(numbered.send(gate, sms(24), cutting: cutting))
    == (["(1/2) Gate B12 closes ", "(2/2) at 14:05 today"], 2)
  expect numbered.send(gate, sms(20), most: 2, cutting: cutting) fails TooManyMessages { needed: 3 }
  expect numbered.send(alert(), sms(21)).messages.size == 2
  expect numbered.send(alert(), sms(20)) fails NoFit { path: [1], kind: "text" }
  expect numbered.send(alert(), sms(19)) fails NoFit { path: [0], kind: "text" }
}

test "a number counts in the total text too" {
  roomy = Receiver { ..chat(2), max_total_chars: 21 }
  tight = Receiver { ..chat(2), max_total_chars: 20 }
  expect numbered.send(alert(), roomy).messages.size == 2
  expect numbered.send(alert(), tight) fails NoFit { path: [1], .. }
}

test "an outermost part that has no room for a number can only go as one message" {
  record = message(greetings(2))
  expect said(numbered.send(record, with_own_text(6))) == (["(1/2) ", "(2/2) "], 3)
  expect numbered.send(record, with_own_text(5)) fails NoFit { path: [], kind: "message" }
  expect said(numbered.send(record, with_own_text(5), more: [Substitute.drop("text", 9)]))
    == ([""], 9)
}

fn single(max_total_chars: Size) -> Receiver { Receiver { ..chat(1), max_total_chars } }

test "each digit of the place and of the count takes room" {
  (count, room) = each((9, 8), (99, 10))
  expect numbered.send(message(greetings(count)), single(room), most: 500).messages.size == count

  // All but its last part can be sent, so that's the one at fault.
  longer = message(greetings(count + 1))
  expect numbered.send(longer, single(room + each(0, 1)), most: 500) fails NoFit(fault)
    and fault.path == [count]
  expect numbered.send(longer, single(room + 2), most: 500).messages.size == count + 1
}

test "the first nine messages use the room that their shorter numbers leave" {
  record = message(List.filled(9, text("Hey")) + greetings(1))
  expect records(numbered.send(record, sms(10), most: 10))[8..]
    == [text("(9/10) Hey"), text("(10/10) Hi")]
}

test "the fewest that are needed allows for the longer count that they bring" {
  // Two words fit beside "(9/9) ", and one beside any longer number.
  record = text("a ".repeat(19)).essential()
  sender = Sender { ..numbered, cut_costs: Map.of_pairs([("text", 1)]) }
  expect sender.send(record, sms(10), most: each(5, 18)) fails TooManyMessages { needed: 19 }
}

test "ten messages win over nine only by costing less" {
  record = message(greetings(10))
  (cheap, dear) = ([Substitute.drop("text", 3)], [Substitute.drop("text", 4)])
  expect numbered.send(record, chat(1), most: 20, more: dear).messages.size == 10
  expect numbered.send(record, chat(1), most: 9, more: dear).messages.size == 9
  expect numbered.send(record, chat(1), most: 20, more: cheap).messages.size == 1
  expect numbered.send(record, with_own_text(7), most: 20, more: dear).cost() == 28
}

test "a number isn't text that stands for a wordless part" {
  code = Part.leaf("image", "").essential()
  record = message([text("Show this:").essential(), code])
  more = [Substitute.rename("image", "text", 0), Substitute.unwrap("message", 1)]
  expect numbered.send(record, sms(20), more: more) fails NoFit { path: [1], kind: "image" }

  var mms = sms(20)
  mms.roots.push("image")
  mms.kinds["image"] = Support {}
  expect records(numbered.send(record, mms, more: more))[1] == Part { ..code, text: "(2/2) " }
}

test "the fault is judged after the cheapest way there, though drops would give a shorter number" {
  texts: List<Part> = [text("Hello"), text("Good morning")]
  more = [Substitute.drop("text", cost: 9), Substitute.unwrap("section", cost: 1)]
  (count, culprit) = each((8, 1), (9, 0))
  record = message(List.filled(count, text("Hey!")) + [Part.of("section", texts).essential()])
  expect numbered.send(record, sms(11), more: more) fails NoFit { path, .. }
    and path == [count, culprit]
}
