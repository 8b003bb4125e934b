// A record is a tree of parts, and its outermost part stands for the whole of it.

import ./meaning { has_protected, tree_of }

// One unit of content, such as a table, a row or a run of text. The names of the kinds are up to
// the user. A part's own text comes before its children.
//
// A detail such as a link's address is a child too, so that it can have substitutes of its own.
pub data Part {
  kind: Text,
  text: Text = "",
  children: List<Part> = [],
  // An essential part may change its form, but nothing in it is ever dropped or shortened.
  is_essential: Bool = false,
}

pub fn Part.leaf(kind: Str, text: Str) -> Part { Part { kind, text } }

pub fn Part.of(kind: Str, take children: List<Part>) -> Part { Part { kind, children } }

// Returns the same part, marked as essential.
pub fn Part.essential(take self) -> Part { Part { ..self, is_essential: true } }

// Whether this part, or any that's inside it, is marked as essential.
pub fn Part.has_essential(self) -> Bool {
  claim every words: Text {
    if says_essentially(self, false, words) { result }
  }

  claim result == has_protected(tree_of(self, false))

  @is_essential or @children.any(child => child.has_essential())
}

// Counts the characters (Unicode code points) in this part and all that's inside it.
pub fn Part.char_count(self) -> Int {
  claim result == total_chars(self)

  @text.char_count() + @children.sum(child => child.char_count())
}

pub spec fn total_chars(part: Part) -> Int {
  part.text.char_count() + part.children.sum(child => total_chars(child))
}

// Whether these words stand unbroken in a part that's essential, or that's inside one. `is_covered`
// says that `part` itself is inside one. With no words, this says that there is an essential part.
pub spec fn says_essentially(part: Part, is_covered: Bool, words: [u8]) -> Bool {
  is_protected = is_covered or part.is_essential
  (is_protected and part.text.bytes.contains(words))
    or any child in part.children { says_essentially(child, is_protected, words) }
}
