// Sends one release announcement to four receivers, and prints what each gets and what was lost.

import fallbacks { Part, Receiver, Substitute, Support, adapt }

fn announcement() -> Part {
  guide = Part {
    kind: "link",
    text: "Guide",
    children: [Part.leaf("url", "https://example.com/2")],
  }

  Part.of("message", [
    Part.leaf("heading", "Version 2 is out"),
    Part.leaf("image", "The team, with a cake"),
    Part.leaf("text", "Update by Friday.").essential(),
    Part.of("table", [row("Startup", "0.4 s"), row("Memory", "31 MB")]),
    guide.essential(),
  ])
}

fn row(name: Str, value: Str) -> Part {
  Part.of("row", [Part.leaf("cell", name), Part.leaf("cell", value)])
}

// These are declared once, and serve every receiver.
fn substitutes() -> List<Substitute> {
  [
    Substitute.rename("heading", to: "text", cost: 1),
    Substitute.flatten("image", to: "text", cost: 4, before: "[", after: "]"),
    Substitute.drop("image", cost: 6),
    Substitute.rename("table", to: "list", cost: 2),
    Substitute.flatten("row", to: "item", cost: 1, between: ": ", pieces: "cell"),
    Substitute.flatten("list", to: "text", cost: 2, between: "; ", pieces: "item"),
    Substitute.flatten("link", to: "text", cost: 1, between: ": ", pieces: "url"),
    Substitute.flatten("message", to: "text", cost: 1, between: "\n"),
    Substitute.drop("text", cost: 20),
  ]
}

fn chat() -> Receiver {
  Receiver {
    roots: ["message"],
    kinds: Map.of_pairs([
      ("message", Support { holds: ["text", "image", "list", "link"] }),
      ("list", Support { holds: ["item"], needs_children: true }),
      ("link", Support { holds: ["url"], needs_children: true }),
      ("item", Support {}),
      ("url", Support {}),
      ("image", Support {}),
      ("text", Support {}),
    ]),
  }
}

fn plain_text(max_chars: Size) -> Receiver {
  Receiver { roots: ["text"], kinds: Map.of_pairs([("text", Support { max_chars })]) }
}

fn print_part(part: Part, indent: Str) {
  Console.print("{indent}{part.kind} {part.text.replace("\n", " ⏎ ")}".trim_end())
  for child in part.children { print_part(child, "{indent}  ") }
}

fn send(name: Str, receiver: Receiver) {
  adapted = adapt(announcement(), receiver, substitutes()) catch e {
    Console.print("{name} can't be sent this: {e}")
    return
  }

  Console.print("{name} gets this, at a cost of {adapted.cost()}:")
  print_part(adapted.record, "  ")
  Console.print("Losses:")
  for loss in adapted.losses { Console.print("  {loss}") }
  Console.print("")
}

fn main() {
  send("A chat room", chat())
  send("A phone", plain_text(160))
  send("A pager", plain_text(70))
  send("A door sign", plain_text(20))
}
