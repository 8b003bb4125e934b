// The places where a record may be cut, and what each costs.

part proofs/cuts

import ./account { path_text }
import ./cutting {
  address_of, are_allowed_in_order, crossing_at, has_word_before, is_allowed, is_between_words,
}
import ./record { Part }

// What it costs to cut through a part of each kind. A kind that isn't listed is never cut.
pub type CutCosts = Map<Text, u32>

pub type CutUnit = children | characters

// A place in the original record where one message ends and the next begins.
pub data Cut {
  // The innermost part that it passes through.
  path: List<Size>,
  kind: Text,
  // How many of that part's children or characters come before it.
  offset: Size,
  unit: CutUnit,
  // The sum of the costs of that part and all those around it.
  cost: Int,
}

Cut is Shown {
  fn text(self) -> Text {
    amount = match @unit {
      :children => @offset.with_noun("child", "children")
      :characters => @offset.with_noun("character")
    }

    "{path_text(@path)}: {@kind} cut after {amount} (cost {@cost})"
  }
}

// Lists every cut that's allowed in a part, in reading order.
pub fn cuts_in(part: Part, costs: CutCosts) -> List<Cut> {
  claim are_all_cuts(part, costs, result)

  cost = costs.get(part.kind) else return []
  if part.children.is_empty() {
    return word_breaks(part.text).map(offset => {
      Cut { path: [], kind: part.kind, offset, unit: :characters, cost }
    })
  }

  var found = List<Cut>()
  for position, child in part.children {
    // Every cut that comes before this child has been found, but for the one right before it.
    invariant are_cuts_before(part, costs, found, position)

    spec earlier = found
    if position > 0 {
      found.push(Cut { path: [], kind: part.kind, offset: position, unit: :children, cost })
    }

    inner = cuts_in(child, costs)
    outer = inner.map(cut => Cut { ..cut, path: [position] + cut.path, cost: cost + cut.cost })
    proof child_adds_cuts(part, costs, position, earlier, found[earlier.size..], inner, outer)
    found.append(outer)
  }

  found
}

// Returns how many characters come before each word but the first.
fn word_breaks(text: Str) -> List<Size> {
  spec points = utf8_chars(text)

  claim are_breaks_before(points, result, points.size)

  chars = text.char_list()
  var breaks = List<Size>(), has_word = false
  for at, char in chars {
    invariant are_breaks_before(points, breaks, at) and has_word == has_word_before(points, at)

    if separates_words(char) { continue }
    if has_word and separates_words(chars[at - 1]) { breaks.push(at) }
    has_word = true
  }

  breaks
}

fn separates_words(char: Char) -> Bool { char is ' ' | '\t' | '\r' | '\n' }
