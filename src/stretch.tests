import ../tests/samples { message, text }

fn list(title: Str, take items: List<Part>) -> Part {
  Part { kind: "list", text: title, children: items, is_essential: true }
}

fn menu() -> Part {
  message([text("Café au lait"), list("Also", [text("Tea"), text("Oat milk")]), text("Bye")])
}

test "with no cuts, the stretch is the whole record" { expect between(menu(), [], []) == menu() }

test "a text is cut by characters, at either end or both" {
  expect between(menu(), [], [0, 5]) == message([text("Café ")])
  expect between(menu(), [0, 5], [0, 8]) == message([text("au ")])
  expect between(menu(), [0, 8], [1]) == message([text("lait")])
}

test "each piece keeps its kind and its mark, and only the first has the part's own text" {
  expect between(menu(), [1], [1, 1]) == message([list("Also", [text("Tea")])])
  expect between(menu(), [1, 1], [1, 1, 4]) == message([list("", [text("Oat ")])])
  expect between(menu(), [1, 1, 4], []) == message([list("", [text("milk")]), text("Bye")])
}

test "a path only shifts in the parts that the first cut passes through" {
  expect original_path([], [1, 2]) == [1, 2]
  expect original_path([3, 2], []) == []
  expect original_path([3, 2], [0, 1, 1]) == [3, 3, 1]
  expect original_path([3, 2], [0, 0, 1]) == [3, 2, 1]
  expect original_path([3, 2], [1, 1]) == [4, 1]
}
