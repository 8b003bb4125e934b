import ../tests/samples { text }

fn list() -> Part {
  Part.of("list", [Part.leaf("image", "x"), text("a"), Part.leaf("bold", "b")])
}

fn drop_image() -> Loss {
  Loss { path: [0], substitute: Substitute.drop("image", cost: 1) }
}

fn plain_bold() -> Loss {
  Loss { path: [2], substitute: Substitute.rename("bold", to: "text", cost: 1) }
}

fn flatten_list() -> Loss {
  Loss { path: [], substitute: Substitute.flatten("list", to: "text", cost: 1, between: ",") }
}

test "an empty account changes nothing" (record: Part) { expect replay(record, []) == record }

test "paths refer to the original record, even after a part has been dropped" {
  expect replay(list(), [drop_image(), plain_bold()]) == Part.of("list", [text("a"), text("b")])
}

test "a part's chain follows the changes to its children" {
  quote = Loss { path: [], substitute: Substitute.rename("text", to: "quote", cost: 1) }
  losses = [drop_image(), plain_bold(), flatten_list(), quote]
  expect replay(list(), losses) == Part.leaf("quote", "a,b")
}

test "a loss that's out of order or can't be used is refused, and not skipped" {
  expect replay(list(), [plain_bold(), drop_image()]) is none
  expect replay(list(), [flatten_list()]) is none
  expect replay(list(), [Loss { ..drop_image(), path: [7] }]) is none
}

test "a loss can't reach a child by its unwrapped parent's path" {
  unwrap = Loss { path: [], substitute: Substitute.unwrap("list", cost: 1) }
  only_bold = Part.of("list", [Part.leaf("bold", "b")])
  expect replay(only_bold, [Loss { ..plain_bold(), path: [0] }, unwrap]) == text("b")
  expect replay(only_bold, [unwrap, Loss { ..plain_bold(), path: [] }]) is none
}

test "what's inside an essential part can't be dropped" {
  expect replay(list().essential(), [drop_image()]) is none
}

test "exactly one outermost part has to be left" {
  substitute = each(Substitute.drop("list", cost: 1), Substitute.unwrap("list", cost: 1))
  expect replay(list(), [Loss { path: [], substitute }]) is none
}

expect "{flatten_list()}" == "/: list flattened to text (cost 1)"
expect "{Loss { ..drop_image(), path: [2, 0] }}" == "/2/0: image dropped (cost 1)"
