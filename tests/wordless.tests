// An essential part with no text and no children arrives as what it was, or as text of its own.

import fallbacks { NoFit, Part, Receiver, Substitute, Support, adapt }
import ./samples { flattening, mail, sms, text }

fn wordless(kind: Str) -> Part { Part.leaf(kind, "").essential() }

fn ticket(take code: Part = wordless("image")) -> Part {
  Part.of("message", [text("Show this at the gate:"), code])
}

fn substitutes() -> List<Substitute> {
  [
    Substitute.rename("image", to: "text", cost: 1),
    Substitute.flatten("image", to: "text", cost: 4, before: "[image]"),
    Substitute.drop("image", cost: 5),
    Substitute.drop("text", cost: 9),
    flattening(),
  ]
}

fn rich() -> Receiver {
  var receiver = mail()
  receiver.kinds["message"].holds.push("image")
  receiver.kinds["image"] = Support {}
  receiver
}

// What the receiver gets, and at what cost, if these substitutes are declared too.
fn sent(record: Part, receiver: Receiver, more: [Substitute] = []) -> (Part, Int) {
  adapted = adapt(record, receiver, substitutes() + more)
  (adapted.record, adapted.cost())
}

test "an image with no description becomes text that stands for it, unless it's supported" {
  expect sent(ticket(), sms(160)) == (text("Show this at the gate: [image]").essential(), 5)
  expect sent(ticket(), mail()) == (ticket(text("[image]").essential()), 4)
  expect sent(ticket(), rich()) == (ticket(), 0)
}

test "the image alone doesn't become an empty message" {
  label = text("[image]").essential()
  expect sent(wordless("image"), sms(160)) == (label, 4)
  expect sent(Part.of("message", [wordless("image")]), sms(160)) == (label, 5)
}

test "nothing fits if no substitute gives it text" {
  silent = substitutes().filter(it => it.from != "image" or it.change is not :flatten(_))
  expect adapt(ticket(), each(sms(160), mail()), silent) fails NoFit { path: [1], kind: "image" }
}

test "its text takes room, which other parts give up" {
  expect sent(ticket(), sms(30)) == (text("Show this at the gate: [image]").essential(), 5)
  expect sent(ticket(), sms(29)) == (text("[image]").essential(), 14)
  expect sent(ticket(), sms(6)) fails NoFit { path: [1], kind: "image" }
}

test "it may pass through another kind, but can't arrive empty as one" {
  to_image = [Substitute.rename("gif", to: "image", cost: 1)]
  record = ticket(wordless("gif"))
  expect sent(record, sms(160), to_image) == (text("Show this at the gate: [image]").essential(), 6)
  expect sent(record, rich(), to_image) == (ticket(text("[image]").essential()), 5)
}

test "it may move up when a part around it is unwrapped, but not into a flattening" {
  unwrap = [Substitute.unwrap("section", cost: 1)]
  record = ticket(Part.of("section", [wordless("image")]))
  expect sent(record, rich(), unwrap) == (ticket(), 1)
  expect sent(record, sms(160), unwrap) == (text("Show this at the gate: [image]").essential(), 6)
}

test "what a part around it adds doesn't stand for it" {
  brackets = [Substitute.flatten("gallery", "text", 1, before: "(", after: ")", pieces: "image")]
  gallery = Part.of("gallery", [wordless("image")])
  expect sent(gallery, sms(160), brackets) fails NoFit { path: [0], kind: "image" }
}

test "a chain may come back to the same kind just to gain text" {
  space = [Substitute.flatten("text", to: "text", cost: 2, after: " ")]
  record = ticket(wordless("text"))
  expect sent(record, sms(160)) fails NoFit { path: [1], kind: "text" }
  expect sent(record, sms(160), space) == (text("Show this at the gate:  ").essential(), 3)
}

test "an image that has a description, or isn't essential, is simply renamed" {
  described = ticket(Part.leaf("image", "QR code").essential())
  expect sent(described, sms(160)) == (text("Show this at the gate: QR code").essential(), 2)
  expect sent(ticket(Part.leaf("image", "")), sms(160)) == (text("Show this at the gate: "), 2)
}

fn row_substitutes() -> List<Substitute> {
  [
    Substitute.rename("cell", to: "text", cost: 1),
    Substitute.flatten("row", to: "text", cost: 1, between: "|"),
  ]
}

test "an empty cell of an essential row is only wordless if it's marked too" {
  var row = Part.of("row", ["a", "", "c"].map(words => Part.leaf("cell", words))).essential()
  adapted = adapt(row, sms(160), row_substitutes())
  expect adapted.record == text("a||c").essential() and adapted.cost() == 4

  row.children[1].is_essential = true
  expect adapt(row, sms(160), row_substitutes()) fails NoFit { path: [1], kind: "cell" }
}

test "a part doesn't become wordless by being flattened, or by being handed a mark" {
  more = row_substitutes() + [Substitute.unwrap("row", cost: each(0, 2))]
  record = ticket(Part.of("row", [Part.leaf("cell", "")]).essential())
  expect sent(record, sms(160), more).0 == text("Show this at the gate: ").essential()
}
