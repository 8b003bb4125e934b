import ../tests/samples { text }

fn row() -> Part { Part.of("row", [text("a"), text(""), text("c")]) }

test "a substitute only applies to its own kind" {
  expect Substitute.drop("table", cost: 1).apply(row(), false) is none
}

test "renaming changes only the kind" {
  renamed = Substitute.rename("row", to: "item", cost: 1).apply(row().essential(), false)
  expect renamed == [Part.of("item", row().children).essential()]
}

test "flattening joins the part's own text and its children's, even the empty ones" {
  flatten = Substitute.flatten("row", to: "text", cost: 1, before: "<", between: "|", after: ">")
  expect flatten.apply(row(), false) == [text("<a||c>")]
  expect flatten.apply(Part { ..row(), text: "own" }, false) == [text("<own|a||c>")]
  expect flatten.apply(Part.leaf("row", "own"), false) == [text("<own>")]
}

test "flattening needs children that are already plain, and of the right kind" {
  expect Substitute.flatten("row", to: "item", cost: 1).apply(row(), false) is none

  flatten = Substitute.flatten("row", to: "item", cost: 1, pieces: "text")
  expect flatten.apply(row(), false) == [Part.leaf("item", "ac")]
  expect flatten.apply(Part.of("row", [Part.of("text", [text("a")])]), false) is none
}

test "text that an essential part was flattened into is essential" {
  part = Part.of("row", [text("a"), text("b").essential()])
  flatten = Substitute.flatten("row", to: "text", cost: 1)
  expect flatten.apply(part, false) == [text("ab").essential()]
}

test "unwrapping loses no text and no essential mark" {
  unwrap = Substitute.unwrap("row", cost: 1)
  expect unwrap.apply(row(), false) == row().children
  expect unwrap.apply(Part { ..row(), text: "own" }, false) is none
  expect unwrap.apply(Part.of("row", [text("a")]).essential(), false) == [text("a").essential()]
}

test "an empty part can only be unwrapped if it could be lost" {
  unwrap = Substitute.unwrap("row", cost: 1)
  expect unwrap.apply(Part.of("row", []), false) == List<Part>()
  expect unwrap.apply(Part.of("row", []), true) is none
  expect unwrap.apply(Part.of("row", []).essential(), false) is none
}

test "shortening cuts between characters, and only if the text gets shorter" {
  shorten = Substitute.shorten("text", keep: 2, cost: 1)
  expect shorten.apply(text("äöüß"), false) == [text("äö…")]
  expect shorten.apply(text("äöü"), false) is none
}

test "nothing essential is shortened or dropped" {
  loss = each(Substitute.shorten("text", keep: 1, cost: 1), Substitute.drop("text", cost: 1))
  expect loss.apply(text("long"), false) is not none
  expect loss.apply(text("long").essential(), false) is none
  expect loss.apply(text("long"), true) is none
}

test "a part that has an essential one deep inside it isn't dropped" {
  part = Part.of("table", [Part.of("row", [text("a").essential()])])
  expect Substitute.drop("table", cost: 1).apply(part, false) is none
}

expect "{Substitute.rename("table", to: "list", cost: 2)}" == "table renamed to list (cost 2)"

expect "{Substitute.shorten("text", keep: 9, cost: 3)}"
  == "text shortened to 10 characters (cost 3)"
