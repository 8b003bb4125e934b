// Answers that follow the rules, but might surprise a user. README.md or NOTES.md warns of each.

import fallbacks { NoFit, Part, Substitute, Support, adapt }
import ./samples { flattening, mail, message, sms, text }
import ./sender { Sender, said }

const to_sms = Sender {
  substitutes: [flattening()],
  cut_costs: Map.of_pairs([("message", 3), ("text", 2)]),
  is_numbered: false,
}

const unflattened = Sender { ..to_sms, substitutes: [] }

fn address() -> Part { text("https://example.com/a/1234").essential() }

fn showing(take image: Part) -> Part {
  message([text("Show:"), Part.of("figure", [image]).essential()])
}

test "an essential figure's empty image leaves no trace, unless it's marked too" {
  substitutes = [
    flattening(),
    Substitute.unwrap("figure", cost: 1),
    Substitute.rename("image", to: "text", cost: 1),
    Substitute.flatten("image", to: "text", cost: 4, before: "[image]"),
  ]

  unmarked = adapt(showing(Part.leaf("image", "")), sms(160), substitutes)
  expect (unmarked.record.text, unmarked.cost()) == ("Show: ", 3)
  marked = adapt(showing(Part.leaf("image", "").essential()), sms(160), substitutes)
  expect (marked.record.text, marked.cost()) == ("Show: [image]", 6)
}

test "shortening a part's own text can change the sense of its essential child" {
  record = Part { ..message([text("open the valve").essential()]), text: "Whatever you do, never" }
  substitutes = [flattening(), Substitute.shorten("message", keep: 8, cost: 1)]
  adapted = adapt(record, sms(25), substitutes)
  expect adapted.record == text("Whatever… open the valve").essential() and adapted.cost() == 2
}

test "an empty text that's handed an essential mark is wordless when it's adapted again" {
  record = message([Part.of("row", [text("Ann"), text("")]).essential()])
  unwrapping = Substitute.unwrap("row", cost: 1)
  direct = adapt(record, sms(160), [flattening(), unwrapping])
  expect (direct.record.text, direct.cost()) == ("Ann ", 2)

  mailed = adapt(record, mail(), [unwrapping])
  expect mailed.record == message([text("Ann").essential(), text("").essential()])
  expect mailed.cost() == 1
  expect adapt(mailed.record, sms(160), [flattening(), unwrapping]) fails NoFit {
    path: [1],
    kind: "text",
  }
}

test "a message can be empty, if its parts were empty or were dropped" {
  trailing = message([text("Server is down").essential(), text("")])
  expect said(to_sms.send(trailing, sms(14), more: [Substitute.drop("text", cost: 9)]))
    == (["Server is down", ""], 5)

  unmarked = message([text("Server is down")])
  expect said(to_sms.send(unmarked, sms(10), more: [Substitute.drop("text", cost: 4)])) == ([""], 5)
}

test "a word needs room for the separators after it" {
  record = message([text("Unacknowledged alarm").essential()])
  expect said(to_sms.send(record, sms(15))) == (["Unacknowledged ", "alarm"], 7)
  expect to_sms.send(record, sms(14)) fails NoFit { path: [0], kind: "text" }
}

test "text with no separators can't be cut, and nor can the own text of a part with children" {
  chinese = message([text("服务器已停止运行").essential()])
  expect to_sms.send(chinese, sms(5)) fails NoFit { path: [0], kind: "text" }

  titled = Part { ..message([text("a")]), text: "one two three" }
  expect to_sms.send(titled, sms(10)) fails NoFit { path: [], kind: "message" }
}

test "NoFit can name a container that a cut would deal with" {
  var mms = sms(20)
  mms.roots.push("image")
  mms.kinds["image"] = Support {}
  map = Part.leaf("image", "map").essential()
  more = [Substitute.unwrap("message", cost: 1)]
  expect unflattened.send(message([address(), map]), mms, more: more) fails NoFit {
    path: [],
    kind: "message",
  }

  short = text("short").essential()
  series = unflattened.send(message([short, map]), mms, more: more)
  expect series.messages.map(it => it.record) == [short, map] and series.cost() == 5
}

test "NoFit can name a part that would have been dropped if the part around it weren't cut" {
  var receiver = mail()
  receiver.kinds["message"].needs_children = true
  receiver.kinds["text"].max_chars = 20
  var sender = unflattened
  sender.substitutes = [Substitute.drop("section", cost: 1), Substitute.unwrap("section", cost: 1)]
  sender.cut_costs["section"] = 1

  section = Part.of("section", [text("Watch"), Part.leaf("video", "Tour")])
  record = message([section, address()])
  expect sender.send(record, receiver) fails NoFit { path: [0, 1], kind: "video" }
  expect adapt(record, receiver, sender.substitutes) fails NoFit { path: [1], kind: "text" }

  short = text("short").essential()
  series = sender.send(message([section, short]), receiver)
  expect series.messages.map(it => it.record) == [message([short])] and series.cost() == 1
}
