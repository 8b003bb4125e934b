import ./receiver { Support }
import ../tests/samples { sms }

fn section(words: Str) -> Part { Part.of("section", [Part.leaf("video", words)]) }

fn clips() -> Part {
  Part.of("message", [section("a"), section("b"), section("c")])
}

fn substitutes() -> List<Substitute> {
  [
    Substitute.flatten("message", to: "text", cost: 0),
    Substitute.drop("section", cost: 1),
    Substitute.drop("text", cost: 1),
    Substitute.flatten("section", to: "text", cost: 2, before: "(", after: ")", pieces: "video"),
  ]
}

fn Attempt.record(self) -> Part? {
  if self is :found(found) { found.adapted.record } else { none }
}

fn sent(cuts: CutDepths, target: Receiver = sms(none)) -> Text? {
  fit(clips(), cuts, target, substitutes()).record()?.text
}

test "a part that a cut passes through isn't dropped, though its neighbors are" {
  expect sent(CutDepths { at_start: each(0, 1), at_end: each(0, 1) }) == ""
  expect sent(CutDepths { at_start: 2 }) == "(a)"
  expect sent(CutDepths { at_end: 2 }) == "(c)"
  expect sent(CutDepths { at_start: 2, at_end: 3 }) == "(a)(c)"
}

test "nor is it dropped at the end of a chain, so it's at fault if it has no other place" {
  tiny = Receiver { ..sms(none), max_total_chars: 1 }
  expect sent(CutDepths { at_end: 2 }, tiny) is none
  expect search.blame(clips(), CutDepths { at_end: 2 }, tiny, substitutes()).path == [2]
}

// A receiver whose texts may hold texts, so that one limit applies at the top and inside.
fn nesting(max_chars: Size?, max_total_chars: Size? = none) -> Receiver {
  support = Support { holds: ["text"], max_chars }
  Receiver { roots: ["text"], kinds: Map.of_pairs([("text", support)]), max_total_chars }
}

fn headed() -> Part {
  Part { kind: "text", text: "Menu", children: [Part.leaf("text", "Coffee")] }
}

test "reserved room is taken from the outermost part and the total, and not from parts inside" {
  target = each(nesting(6), nesting(none, 12))
  expect fit(headed(), CutDepths {}, target, [], reserved: 2).record() == headed()
  expect fit(headed(), CutDepths {}, target, [], reserved: 3) is :failed(:nothing_fits)
}

test "it's taken from whichever part ends up outermost" {
  boxed = Part.of("box", [headed()])
  unwrapping = [Substitute.unwrap("box", cost: 1)]
  expect fit(boxed, CutDepths {}, nesting(6), unwrapping, reserved: 2).record() == headed()
  expect fit(boxed, CutDepths {}, nesting(6), unwrapping, reserved: 3) is :failed(:nothing_fits)
}

test "the part at fault is the one that the reserved room squeezes out" {
  expect search.blame(headed(), CutDepths {}, nesting(6), [], reserved: 3).path == []
  expect search.blame(headed(), CutDepths {}, nesting(none, 12), [], reserved: 3).path == [0]
}
