import ./receiver { Support }

fn alert() -> Part {
  Part.of("message", [Part.leaf("text", "Café").essential(), Part.leaf("text", "is open")])
}

fn taking(take support: Support, max_total_chars: Size? = none) -> Receiver {
  Receiver { roots: ["text"], kinds: Map.of_pairs([("text", support)]), max_total_chars }
}

test "only essential text counts against a limit" {
  expect is_overfull(alert(), taking(Support { max_chars: 3 }))
  expect is_overfull(alert(), taking(Support {}, 3))
  expect not is_overfull(alert(), taking(Support { max_chars: 4 }, 4))
}

test "an outermost part's children may hold what it can't" {
  expect not is_overfull(alert(), taking(Support { max_chars: 3, holds: ["text"] }))
}
