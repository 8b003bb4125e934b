// Sends long records as several messages and times them. The best answer to each is known.

import fallbacks { CutCosts, Part, Receiver, Substitute, Support, adapt_series }

fn substitutes() -> List<Substitute> {
  [
    Substitute.rename("bold", to: "text", cost: 1),
    Substitute.flatten("paragraph", to: "text", cost: 1),
    Substitute.flatten("message", to: "text", cost: 1, between: " "),
    Substitute.drop("text", cost: 9),
  ]
}

// A record, where it goes and where it may be cut, and then what the answer should be.
data Job {
  record: Part,
  receiver: Receiver,
  cut_costs: CutCosts,
  messages: Int,
  cost: Int,
  is_numbered: Bool = false,
}

// The word's length has to divide 160, so that every message but the last is full.
fn to_sms(word: Str, chars: Size) -> Job {
  text = Part.leaf("text", word.repeat(chars / word.char_count())).essential()
  messages = chars.ceil_div(160)
  Job {
    record: Part.of("message", [text]),
    receiver: Receiver {
      roots: ["text"],
      kinds: Map.of_pairs([("text", Support { max_chars: 160 })]),
    },
    cut_costs: Map.of_pairs([("message", 3), ("text", 2)]),
    messages,
    cost: messages + 5 * (messages - 1),
  }
}

// Each number takes the room of two words, so that 30 are left in a message.
fn to_numbered_sms(chars: Size) -> Job {
  messages = chars.ceil_div(150)
  Job { ..to_sms("word ", chars), messages, cost: messages + 5 * (messages - 1), is_numbered: true }
}

// Each paragraph becomes a text at this cost.
fn to_chat(paragraph: Part, cost: Int, count: Size) -> Job {
  kinds = Map<Text, Support>.of_pairs([
    ("message", Support { holds: ["text"], max_children: 50 }),
    ("text", Support {}),
  ])

  messages = count.ceil_div(50)
  Job {
    record: Part.of("message", List.filled(count, paragraph)),
    receiver: Receiver { roots: ["message"], kinds },
    cut_costs: Map.of_pairs([("message", 3)]),
    messages,
    cost: count * cost + 3 * (messages - 1),
  }
}

fn is_best(name: Str, job: Job) -> Bool {
  start = Clock.monotonic()
  series =
    adapt_series(job.record, job.receiver, substitutes(), job.cut_costs, 1000, job.is_numbered)
  Console.print(
    "{name}: {series.messages.size} messages, cost {series.cost()}, in {Clock.monotonic() - start}"
  )
  series.messages.size == job.messages and series.cost() == job.cost
}

fn main() -> u8 {
  plain = Part.leaf("text", "word ".repeat(16))
  bold = Part { ..plain, kind: "bold" }
  passed = [
    is_best("1,500 characters", to_sms("word ", 1500)),
    is_best("1,500 characters in words of one letter", to_sms("é ", 1500)),
    is_best("15,000 characters", to_sms("word ", 15_000)),
    is_best("100 plain paragraphs", to_chat(plain, 0, 100)),
    is_best("100 bold paragraphs", to_chat(bold, 1, 100)),
    is_best(
      "100 paragraphs of three runs",
      to_chat(Part.of("paragraph", [plain, bold, plain]), 2, 100),
    ),
    is_best("1,500 characters, numbered", to_numbered_sms(1500)),
    is_best("15,000 characters, numbered", to_numbered_sms(15_000)),
    is_best("100 bold paragraphs, numbered", Job { ..to_chat(bold, 1, 100), is_numbered: true }),
  ]

  if passed.has(false) { 1 } else { 0 }
}
