fn reader() -> Receiver {
  Receiver {
    roots: ["list"],
    kinds: Map.of_pairs([
      ("list", Support { holds: ["item", "image"], max_children: 2, needs_children: true }),
      ("item", Support { holds: ["list"], max_chars: 3 }),
    ]),
  }
}

fn list(texts: [Str]) -> Part { Part.of("list", texts.map(text => Part.leaf("item", text))) }

test "a kind has to be supported, and allowed where it stands" {
  expect reader().supports(list(["a", "b"]))
  expect not reader().supports(Part.leaf("item", "a"))
  expect not reader().supports(Part.of("list", [list(["a"])]))
  expect not reader().supports(Part.of("list", [Part.leaf("image", "")]))
}

test "a container can be too full or too empty" {
  expect not reader().supports(list(["a", "b", "c"]))
  expect not reader().supports(list([]))
}

test "text is measured in characters and not bytes" {
  expect reader().supports(list(["äöü"]))
  expect not reader().supports(list(["abcd"]))
}

test "the total counts the text at every level" {
  record = Part { ..list(["ab", "cd"]), text: "é" }
  expect Receiver { ..reader(), max_total_chars: 5 }.supports(record)
  expect not Receiver { ..reader(), max_total_chars: 4 }.supports(record)
}

test "the outermost part is at depth 1" {
  record = Part.of("list", [Part.of("item", [list(["a"])])])
  expect Receiver { ..reader(), max_depth: 4 }.supports(record)
  expect not Receiver { ..reader(), max_depth: 3 }.supports(record)
}
