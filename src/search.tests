fn declared() -> List<Substitute> {
  [
    Substitute.rename("heading", to: "bold", cost: 1),
    Substitute.rename("bold", to: "heading", cost: 0),
    Substitute.flatten("bold", to: "text", cost: 2),
    Substitute.drop("text", cost: 9),
    Substitute.shorten("text", keep: 0, cost: 1),
    Substitute.shorten("note", keep: 0, cost: 4, ending: ""),
    Substitute.unwrap("section", cost: 1),
    Substitute.drop("section", cost: 20),
  ]
}

test "text is erased by a chain that ends in a drop, or in shortening it to nothing" {
  expect erasing_costs(declared()) == ErasingCosts.of_pairs([
    ("heading", 12),
    ("bold", 11),
    ("text", 9),
    ("note", 4),
    ("section", 20),
  ])
}

fn emptying(take children: List<Part>) -> Int? {
  cost_to_empty(Part.of("message", children), erasing_costs(declared()))
}

test "each child is erased whole or part by part, whichever is cheaper" {
  line = Part.leaf("text", "Hi")
  expect emptying([line, Part.leaf("heading", "News")]) == 21
  expect emptying([Part.of("section", [line, line])]) == 18
  expect emptying([Part.of("section", [line, line, line])]) == 20
  expect emptying([Part { kind: "section", text: "Menu", children: [line] }]) == 20
}

test "a part can't be emptied of something essential, or of text that nothing erases" {
  staying =
    each(Part.leaf("video", "Tour"), Part.of("section", [Part.leaf("text", "").essential()]))
  expect emptying([Part.leaf("text", "Hi"), staying]) is none
}
