test "a text breaks before each word but the first, counting in characters" {
  expect word_breaks("Gate B12 closes") == [5, 9]
  expect word_breaks("  é \n 😀\nb  ") == [6, 8]
  expect word_breaks(each("", " \n ", " one ")).is_empty()
}

test "only spaces, tabs, carriage returns and line feeds separate words" {
  expect word_breaks("a b\tc\rd\ne") == [2, 4, 6, 8]
  expect word_breaks("a\u{b}b\u{c}c\u{85}c\u{2028}c\u{a0}d\u{3000}e-f/g").is_empty()
}

fn newsletter() -> Part {
  rows: List<Part> = [Part.leaf("row", "Green tea"), Part.leaf("text", "Oat milk")]
  table = Part { kind: "table", text: "Our prices", children: rows }
  Part.of("message", [Part.leaf("text", "A sale"), table])
}

fn listed(costs: List<(Text, u32)>) -> List<Text> {
  cuts_in(newsletter(), Map.of_pairs(costs)).map(cut => "{cut}")
}

test "cuts come in reading order, and each pays for every part that it passes through" {
  expect listed([("message", 3), ("table", 1), ("text", 2)]) == [
    "/0: text cut after 2 characters (cost 5)",
    "/: message cut after 1 child (cost 3)",
    "/1: table cut after 1 child (cost 4)",
    "/1/1: text cut after 4 characters (cost 6)",
  ]
}

test "nothing is cut inside a part that may not be" {
  expect listed([("message", 0), ("row", 1)]) == ["/: message cut after 1 child (cost 0)"]
  expect listed([("table", 1), ("text", 2)]).is_empty()
}

test "a cut may cost more than any one kind can" {
  most = u32.max_value()
  expect listed([("message", most), ("text", most)])[0].ends_with("(cost 8589934590)")
}
