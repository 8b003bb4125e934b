fn reader() -> Receiver {
  Receiver {
    roots: ["list"],
    kinds: Map.of_pairs([
      ("list", Support { holds: ["item"], max_children: 2, max_chars: 0 }),
      ("item", Support { max_children: 0, max_chars: 3 }),
    ]),
    max_depth: 2,
    max_total_chars: 5,
  }
}

fn list(texts: [Str]) -> Part { Part.of("list", texts.map(text => Part.leaf("item", text))) }

fn broken_by(record: Part) -> List<Limit> {
  var unbroken = all_of(reader())
  remove_broken(edit unbroken, reader(), record)
  all_of(reader()).difference(unbroken).keys()
}

test "a limit is broken by going over it, and not by reaching it" {
  expect broken_by(list(["abc", "de"])).is_empty()
  expect broken_by(list(["abcd"])) == [:chars("item")]
  expect broken_by(list(["ab", "cd", "ef"])) == [:total_chars, :children("list")]
}

test "depth is counted inside kinds that aren't supported too" {
  expect broken_by(Part.of("box", [Part.of("box", [Part.leaf("box", "")])])) == [:depth]
}

test "a limit on children is within reach of parts that could be unwrapped into one container" {
  nested = Part.of("list", [list(["a", "b"]), list(["c"])])
  expect out_of_reach(reader(), nested).is_empty()
  expect out_of_reach(reader(), list(["a"])).keys() == [:depth, :children("list")]
}
