// The substitutes that a user declares, and what each does to one part.

import ./meaning { effect, flat_text, has_protected, can_be_joined, joined, tree_of, trees_of }
import ./record { Part, says_essentially }

// Permission to change any part of the kind `from`. The cost is paid each time that it's used.
pub data Substitute { from: Text, change: Change, cost: u32 }

pub type Change = rename(Text) | flatten(Flattening) | unwrap | shorten(Shortening) | drop

// `pieces` is the kind that each child has to have when it's *joined*. Everywhere else, a piece is
// what a cut leaves of a part.
pub data Flattening { to: Text, pieces: Text, before: Text, between: Text, after: Text }
pub data Shortening { keep: u32, ending: Text }

// The part becomes another kind, and keeps its text and its children.
pub fn Substitute.rename(from: Str, to: Str, cost: u32) -> Substitute {
  Substitute { from, change: :rename(to), cost }
}

// The part becomes another kind that has only text. That's its own text, if it has any, and then
// each child's, with `between` separating them and `before` and `after` around the whole.
//
// Each child first has to become a childless part of the kind `pieces`, which is `to` by default.
pub fn Substitute.flatten(
  from: Str,
  to: Str,
  cost: u32,
  before: Str = "",
  between: Str = "",
  after: Str = "",
  pieces: Str? = none,
) -> Substitute {
  flattening = Flattening { to, pieces: pieces else to, before, between, after }
  Substitute { from, change: :flatten(flattening), cost }
}

// The part's children take its place. This only applies to a part that has no text of its own.
pub fn Substitute.unwrap(from: Str, cost: u32) -> Substitute {
  Substitute { from, change: :unwrap, cost }
}

// The part's text is cut to its first `keep` characters and then `ending`, if that's shorter.
pub fn Substitute.shorten(from: Str, keep: u32, cost: u32, ending: Str = "…") -> Substitute {
  Substitute { from, change: :shorten(Shortening { keep, ending }), cost }
}

// The part is left out, with all that's inside it.
pub fn Substitute.drop(from: Str, cost: u32) -> Substitute {
  Substitute { from, change: :drop, cost }
}

Substitute is Shown {
  fn text(self) -> Text {
    action = match @change {
      :rename(to) => "renamed to {to}"
      :flatten(flattening) => "flattened to {flattening.to}"
      :unwrap => "unwrapped"
      :shorten(shortening) => "shortened to {shortening.char_count().with_noun("character")}"
      :drop => "dropped"
    }

    "{@from} {action} (cost {@cost})"
  }
}

// The length of a text that has been shortened.
pub fn Shortening.char_count(self) -> Int { Int(@keep) + @ending.char_count() }

// Returns what takes the part's place, or none if this substitute can't be used on it.
// `is_covered` says that the part is inside an essential one.
internal fn Substitute.apply(self, take part: Part, is_covered: Bool) -> List<Part>? {
  claim every words: Text {
    if result is some(parts) and says_essentially(old part, is_covered, words) {
      any kept in parts { says_essentially(kept, is_covered, words) }
    }
  }

  // It does just what the README says, whenever the README says that it can.
  spec meant = effect(self, tree_of(old part, is_covered))

  claim if result is some(parts) { meant == trees_of(parts, is_covered) } else { meant is none }

  if part.kind != @from { return none }

  is_protected = is_covered or part.is_essential
  match @change {
    :rename(to) => [Part { ..part, kind: to }]
    :flatten(flattening) => [try flattening.apply(part)]
    :unwrap => {
      // Unwrapping a part that has no children would drop it.
      if not part.text.is_empty() or (is_protected and part.children.is_empty()) { return none }
      if part.is_essential { part.children.map(child => child.essential()) } else { part.children }
    }
    :shorten(shortening) => {
      if is_protected or part.text.char_count() <= shortening.char_count() { return none }
      proof first_chars_are(part.text, shortening.keep, shortening.ending)
      text = part.text.first_chars(shortening.keep) + shortening.ending
      [Part { ..part, text }]
    }
    :drop => if is_covered or part.has_essential() { none } else { [] }
  }
}

fn Flattening.apply(self, part: Part) -> Part? {
  claim every words: Text {
    every is_covered: Bool {
      if result is some(flat) and says_essentially(part, is_covered, words) {
        says_essentially(flat, is_covered, words)
      }
    }
  }

  claim every is_covered: Bool {
    tree = tree_of(part, is_covered)
    (result is not none) == can_be_joined(tree.children, @pieces)
      and if result is some(flat) { utf8_chars(flat.text) == flat_text(tree, self) }
  }

  claim if result is some(flat) {
    flat.kind == @to
      and flat.children.is_empty()
      and flat.is_essential == has_protected(tree_of(part, false))
  }

  if part.children.any(child => child.kind != @pieces or not child.children.is_empty()) {
    return none
  }

  var text = copy @before
  text.add(part.text)
  for at, child in part.children {
    invariant holds_whole(text, part.text)
    invariant every i in 0..at { holds_whole(text, part.children[i].text) }
    invariant every is_covered: Bool {
      earlier = tree_of(part, is_covered).children[..at]
      utf8_chars(text)
        == utf8_chars(@before) + joined(utf8_chars(part.text), earlier, utf8_chars(@between))
    }

    if at > 0 or not part.text.is_empty() { text.add(@between) }
    text.add(child.text)
  }

  text.add(@after)
  Part { kind: @to, text, is_essential: part.has_essential() }
}

// Whatever words `phrase` has, `text` has too.
spec fn holds_whole(text: [u8], phrase: [u8]) -> Bool {
  every words: Text {
    if phrase.contains(words) { text.contains(words) }
  }
}

proof fn first_chars_are(text: Str, count: u32, ending: Str) {
  require text.size <= Size.max_items(), count <= text.char_count()
  claim utf8_chars(text.first_chars(count) + ending)
    == utf8_chars(text)[..count] + utf8_chars(ending)

  start = text.first_chars(count)
  utf8_chars_cut(text, start.size)
}
