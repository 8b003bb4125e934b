// The parts, receivers and substitutes that many tests and scripts use.

import fallbacks { Part, Receiver, Substitute, Support }

pub fn text(words: Str) -> Part { Part.leaf("text", words) }

pub fn message(take children: List<Part>) -> Part { Part.of("message", children) }

// Takes only one text.
pub fn sms(max_chars: Size?) -> Receiver {
  Receiver { roots: ["text"], kinds: Map.of_pairs([("text", Support { max_chars })]) }
}

// Takes a message that holds texts, with no limits.
pub fn mail() -> Receiver {
  Receiver {
    roots: ["message"],
    kinds: Map.of_pairs([("message", Support { holds: ["text"] }), ("text", Support {})]),
  }
}

// Like mail, but with a limit on how many texts a message holds.
pub fn chat(max_children: Size) -> Receiver {
  var receiver = mail()
  receiver.kinds["message"].max_children = max_children
  receiver
}

// Makes one text of a message.
pub fn flattening() -> Substitute {
  Substitute.flatten("message", to: "text", cost: 1, between: " ")
}
