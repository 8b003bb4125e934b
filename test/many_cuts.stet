// Having thousands of places to cut shouldn't make a series slow, where few of them can help.

import fallbacks {
  CutCosts, MessageCount, NoFit, Part, Receiver, Substitute, Support, adapt_series,
}
import tasks

// Most jobs take a fraction of a second, and the slowest take less than 2 s.
const patience = 10s

data Job {
  record: Part,
  receiver: Receiver,
  substitutes: List<Substitute> = [],
  cut_costs: CutCosts = Map.of_pairs([("message", 3), ("text", 2)]),
  most: MessageCount = 5,
  is_numbered: Bool = false,
}

// A series is given as the length of each message, and the total cost.
type Answer = sent(List<Int>, Int) | failed(Text) | too_slow

fn Job.answer(self) -> Answer {
  tasks.isolated(tasks.Limits { cpu: :total(patience) }, () => {
    series = adapt_series(
      @record, @receiver, @substitutes, @cut_costs, @most, @is_numbered,
    ) catch e {
      return Answer.failed("{e}")
    }

    Answer.sent(series.messages.map(it => it.record.char_count()), series.cost())
  }) catch _ {
    :too_slow
  }
}

data Case { name: Text, job: Job, expected: Answer }

fn words(count: Size) -> Part { Part.leaf("text", "word ".repeat(count)) }

fn message(take children: List<Part>) -> Part { Part.of("message", children) }

fn mail() -> Receiver {
  Receiver {
    roots: ["message"],
    kinds: Map.of_pairs([("message", Support { holds: ["text"] }), ("text", Support {})]),
  }
}

fn sms(take support: Support) -> Receiver {
  Receiver { roots: ["text"], kinds: Map.of_pairs([("text", support)]) }
}

fn flattening() -> Substitute {
  Substitute.flatten("message", to: "text", cost: 1, between: " ")
}

fn newsletters() -> List<Case> {
  blocks =
    List.filled_by(120, at => if at % 2 == 0 { Part.leaf("heading", "News") } else { words(40) })
  renaming = Substitute.rename("heading", to: "text", cost: 1)
  job = Job { record: message(blocks), receiver: mail(), substitutes: [renaming] }
  var roomy = Receiver { ..mail(), max_total_chars: 20_000 }
  roomy.kinds["text"].max_chars = 2000
  expected = Answer.sent([12_240], 60)
  [
    Case { name: "a newsletter", job, expected },
    Case { name: "a newsletter, numbered", job: Job { ..job, is_numbered: true }, expected },
    Case {
      name: "a newsletter, with 100 messages allowed",
      job: Job { ..job, most: 100 },
      expected,
    },
    Case { name: "a newsletter, within limits", job: Job { ..job, receiver: roomy }, expected },
  ]
}

fn long_texts() -> List<Case> {
  var chat = mail()
  chat.kinds["message"] = Support { holds: ["text"], max_children: 1, max_chars: 0 }
  chat.kinds["text"].max_chars = 2000
  job = Job { record: message([words(8000).essential()]), receiver: chat, most: 1000 }
  linking = sms(Support { max_chars: 160, holds: ["link"] })
  [
    Case { name: "a long text, to a chat", job, expected: :sent(List.filled(20, 2000), 95) },
    Case {
      name: "a long text, to SMS that lists links",
      job: Job { ..job, receiver: linking, substitutes: [flattening()] },
      expected: :sent(List.filled(250, 160), 1495),
    },
  ]
}

fn no_place(take path: List<Size>, kind: Str) -> Answer { :failed("{NoFit { path, kind }}") }

fn videos() -> List<Case> {
  half = List.filled(50, words(40))
  job = Job { record: message(half + [Part.leaf("video", "Tour")] + half), receiver: mail() }
  expected = no_place([50], "video")
  [
    Case { name: "a video", job, expected },
    Case { name: "a video, with one message allowed", job: Job { ..job, most: 1 }, expected },
  ]
}

fn main() -> u8 {
  cases = newsletters() + long_texts() + videos()
  var failures = 0
  for it in cases {
    start = Clock.monotonic()
    answer = it.job.answer()
    verdict = if answer == it.expected { "ok" } else { "{answer}" }
    Console.print("{it.name}: {verdict} in {Clock.monotonic() - start}")
    if answer != it.expected { failures += 1 }
  }

  if failures == 0 { 0 } else { 1 }
}
