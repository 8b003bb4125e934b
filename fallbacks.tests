import ./tests/samples { mail, message, sms, text }

fn row(cells: [Str]) -> Part { Part.of("row", cells.map(cell => Part.leaf("cell", cell))) }

fn scores() -> Part { Part.of("table", [row(["Ann", "3"]), row(["Bo", "5"])]) }

fn receiver_of(take kinds: List<(Text, Support)>) -> Receiver {
  Receiver { roots: ["message"], kinds: Map.of_pairs(kinds) }
}

fn with_lists() -> Receiver {
  receiver_of([
    ("message", Support { holds: ["text", "list"] }),
    ("list", Support { holds: ["item"], needs_children: true }),
    ("item", Support {}),
    ("text", Support {}),
  ])
}

fn table_substitutes() -> List<Substitute> {
  [
    Substitute.rename("table", to: "list", cost: 3),
    Substitute.flatten("row", to: "item", cost: 1, between: ": ", pieces: "cell"),
    Substitute.flatten("list", to: "text", cost: 2, between: "\n"),
    Substitute.flatten("item", to: "text", cost: 0, before: "- "),
  ]
}

fn account_of(adapted: Adapted) -> List<Text> { adapted.losses.map(loss => "{loss}") }

test "a supported record is unchanged, even if substitutes are free" {
  original = message([text("hi").essential()])
  free = [Substitute.drop("text", cost: 0), Substitute.flatten("text", "text", 0, before: ">")]
  expect adapt(original, mail(), free) == Adapted { record: original, losses: [] }
}

test "a table becomes a list where lists are supported" {
  adapted = adapt(message([scores()]), with_lists(), table_substitutes())
  items: List<Part> = [Part.leaf("item", "Ann: 3"), Part.leaf("item", "Bo: 5")]
  expect adapted.record == message([Part.of("list", items)])
  expect adapted.cost() == 5
}

test "a chain takes it on to plain text, and the account goes from the inside out" {
  adapted = adapt(message([scores()]), mail(), table_substitutes())
  expect adapted.record == message([text("- Ann: 3\n- Bo: 5")])
  expect account_of(adapted) == [
    "/0/0: row flattened to item (cost 1)",
    "/0/0: item flattened to text (cost 0)",
    "/0/1: row flattened to item (cost 1)",
    "/0/1: item flattened to text (cost 0)",
    "/0: table renamed to list (cost 3)",
    "/0: list flattened to text (cost 2)",
  ]
}

test "a long cheap chain beats a short dear one, and circles do no harm" {
  substitutes = [
    Substitute.rename("a", to: "text", cost: 3),
    Substitute.rename("a", to: "a", cost: 0),
    Substitute.rename("a", to: "b", cost: 0),
    Substitute.flatten("b", to: "a", cost: 0, before: "again "),
    Substitute.rename("b", to: "c", cost: 1),
    Substitute.rename("c", to: "text", cost: 1),
  ]

  adapted = adapt(message([Part.leaf("a", "hi")]), mail(), substitutes)
  expect adapted.record == message([text("hi")])
  expect adapted.cost() == 2 and adapted.losses.size == 3
  expect adapt(message([Part.leaf("a", "hi")]), mail(), substitutes[1..5]) fails NoFit { .. }
}

test "a container's substitute is chosen by what it does to the children too" {
  substitutes = [
    Substitute.rename("box", to: "list", cost: 1),
    Substitute.rename("text", to: "item", cost: 2),
    Substitute.unwrap("box", cost: 4),
  ]

  one = adapt(message([Part.of("box", [text("a")])]), with_lists(), substitutes)
  expect one.record == message([Part.of("list", [Part.leaf("item", "a")])])
  two = adapt(message([Part.of("box", [text("a"), text("b")])]), with_lists(), substitutes)
  expect two.record == message([text("a"), text("b")])
}

test "a container that needs children isn't left empty" {
  substitutes = [Substitute.drop("image", cost: 1), Substitute.drop("list", cost: 9)]
  original = message([Part.of("list", [Part.leaf("image", "")])])
  expect adapt(original, with_lists(), substitutes).record == message([])
}

test "an essential part takes a dear substitute in place of a cheap drop, or nothing fits" {
  substitutes = [Substitute.drop("image", cost: 1), Substitute.rename("image", "text", cost: 50)]
  original = message([Part.leaf("image", "logo"), Part.leaf("image", "map").essential()])
  expect adapt(original, mail(), substitutes).record == message([text("map").essential()])
  expect adapt(original, mail(), substitutes[..1]) fails NoFit { .. }
}

test "the last parts are dropped from a container that's too full, unless they're essential" {
  two = receiver_of([
    ("message", Support { holds: ["text"], max_children: 2 }),
    ("text", Support {}),
  ])
  original = message([text("a"), text("b"), text("c"), text("d").essential()])
  adapted = adapt(original, two, [Substitute.drop("text", cost: 1)])
  expect adapted.record == message([text("a"), text("d").essential()])
}

test "a limit on the total is met by the cheapest set of losses, and not greedily" {
  original = message([Part.leaf("a", "123456"), Part.leaf("b", "1234"), Part.leaf("b", "1234")])
  substitutes = [
    Substitute.rename("a", to: "text", cost: 0),
    Substitute.rename("b", to: "text", cost: 0),
    Substitute.drop("a", cost: 4),
    Substitute.drop("b", cost: 3),
  ]

  costs = [14, 13, 9, 6, 4, 3].map(most => {
    adapt(original, Receiver { ..mail(), max_total_chars: most }, substitutes).cost()
  })

  expect costs == [0, 3, 4, 6, 7, 10]
}

test "flattened text is shortened, unless some of it is essential" {
  substitutes = [
    Substitute.flatten("box", to: "text", cost: 0, between: " "),
    Substitute.shorten("text", keep: 5, cost: 1),
    Substitute.drop("text", cost: 5),
  ]

  short = Receiver { ..mail(), max_total_chars: 6 }
  loose = message([Part.of("box", [text("one"), text("four")])])
  expect adapt(loose, short, substitutes).record == message([text("one f…")])
  strict = message([Part.of("box", [text("one"), text("four").essential()])])
  expect adapt(strict, short, substitutes).record == message([text("four").essential()])
}

test "a part's own text may be shortened, even though it has an essential child" {
  original = Part { ..message([text("keep").essential()]), text: "heading" }
  short = Receiver { ..mail(), max_total_chars: 7 }
  adapted = adapt(original, short, [Substitute.shorten("message", keep: 2, cost: 1)])
  expect adapted.record == Part { ..original, text: "he…" }
}

test "nesting that's too deep is undone" {
  nesting = receiver_of([("message", Support { holds: ["message", "text"] }), ("text", Support {})])
  original = message([message([message([text("a")])]), text("b")])
  adapted = adapt(original, Receiver { ..nesting, max_depth: 3 }, [Substitute.unwrap("message", 1)])
  expect adapted.record == message([message([text("a")]), text("b")])
}

test "a limit is met even if it's only broken by meeting another" {
  var target = with_lists()
  target.kinds["list"].max_children = 1
  target.kinds["text"].max_chars = 3
  substitutes = [
    Substitute.flatten("list", to: "text", cost: 1, pieces: "item"),
    Substitute.shorten("text", keep: 2, cost: 1),
  ]

  original = message([Part.of("list", [Part.leaf("item", "ab"), Part.leaf("item", "cd")])])
  expect adapt(original, target, substitutes).record == message([text("ab…")])
}

test "the whole record is never dropped" {
  expect adapt(Part.leaf("image", ""), mail(), [Substitute.drop("image", 0)]) fails NoFit { .. }
}

test "a failure points to the innermost part that has no place" {
  original = message([text("a"), Part.of("list", [Part.leaf("item", "b"), Part.leaf("video", "")])])
  expect adapt(original, with_lists(), []) fails NoFit { path: [1, 1], kind: "video" }
}

test "a failure doesn't blame a part that could be left out with its container" {
  original = message([Part.of("list", [Part.leaf("video", "")]), Part.leaf("poll", "")])
  substitutes = [Substitute.drop("list", cost: 1)]
  expect adapt(original, with_lists(), substitutes) fails NoFit { path: [1], kind: "poll" }
}

test "a failure points to the container of parts that are only too large together" {
  original = message([text("abc"), text("def")]).essential()
  short = Receiver { ..mail(), max_total_chars: 5 }
  expect adapt(original, short, [Substitute.drop("text", 1)]) fails NoFit {
    path: [],
    kind: "message",
  }
}

test "a failure points to the innermost container that's too large by itself" {
  original = message([text("a"), message([text("abc"), text("def")])])
  nesting = receiver_of([("message", Support { holds: ["message", "text"] }), ("text", Support {})])
  expect adapt(original, Receiver { ..nesting, max_total_chars: 5 }, []) fails NoFit {
    path: [1],
    kind: "message",
  }
}

test "a failure doesn't blame a child for a substitute that couldn't have helped its parent" {
  captions = receiver_of([
    ("message", Support { holds: ["para"] }),
    ("para", Support { holds: ["image"], max_chars: 5 }),
    ("image", Support {}),
  ])

  para = Part { kind: "para", text: "too long a caption", children: [Part.leaf("image", "cat")] }
  substitutes = [Substitute.flatten("para", to: "text", cost: 1)]
  expect adapt(message([para]), captions, substitutes) fails NoFit { path: [0], kind: "para" }
}

test "a failure points to the one part that's too long, even if its container could be flattened" {
  phone = sms(8)
  substitutes = [Substitute.flatten("message", to: "text", cost: 1, before: ">", between: ", ")]
  alone = message([text("hi"), text("12345678")])
  expect adapt(alone, phone, substitutes) fails NoFit { path: [1], kind: "text" }
  together = message([text("hi"), text("1234567")])
  expect adapt(together, phone, substitutes) fails NoFit { path: [], kind: "message" }
}

test "a failure doesn't point inside a part that has no room itself" {
  original = message([Part.of("list", [Part.leaf("item", "too long")])])
  var childless = with_lists()
  childless.kinds["message"].max_children = 0
  childless.kinds["item"].max_chars = 3
  expect adapt(original, childless, []) fails NoFit { path: [0], kind: "list" }
}

expect "{NoFit { path: [1, 0], kind: "video" }}"
  == "no declared substitutes make the video at /1/0 fit"

test "the largest limits and costs don't overflow" {
  most = 1 << 56
  roomy = Receiver {
    roots: ["text"],
    kinds: Map.of_pairs([("text", Support { max_chars: 3, max_children: most })]),
    max_depth: most,
    max_total_chars: most,
  }

  substitutes = [
    Substitute.flatten("message", to: "text", cost: u32.max_value(), between: ", "),
    Substitute.shorten("text", keep: u32.max_value(), cost: 0),
    Substitute.drop("text", cost: u32.max_value()),
  ]

  adapted = adapt(message([text("ab"), text("long")]), roomy, substitutes)
  expect adapted.record == text("ab") and adapted.cost() == 2 * Int(u32.max_value())
}

test "any input gives a supported record or a failure" (
  original: Part,
  target: Receiver,
  substitutes: List<Substitute>,
) {
  adapted = adapt(original, target, substitutes) catch _ { return }
  expect target.supports(adapted.record)
}
