// Sends long records as several messages and times them. The best answer to each is known. Having
// thousands of places to cut shouldn't make a series slow, where few of them can help.

import fallbacks {
  CutCosts, MessageCount, NoFit, Part, Receiver, Substitute, Support, adapt, adapt_series,
}
import random { Rng }
import ../tests/samples { chat, flattening, mail, message, sms, text }
import ../tests/timing { passes }

// Most jobs take about a second or less, and the slowest take a few seconds.
const patience = 15s

data Job {
  record: Part,
  receiver: Receiver,
  substitutes: List<Substitute> = [],
  cut_costs: CutCosts = Map.of_pairs([("message", 3), ("text", 2)]),
  most: MessageCount = 5,
  is_numbered: Bool = false,
}

// A series is given as the length of each message, and the total cost.
type Answer = sent(List<Int>, Int) | failed(Text)

fn Job.answer(self) -> Answer {
  series = adapt_series(@record, @receiver, @substitutes, @cut_costs, @most, @is_numbered) catch e {
    return :failed("{e}")
  }

  :sent(series.messages.map(it => it.record.char_count()), series.cost())
}

data Case { name: Text, job: Job, expected: Answer }

fn words(count: Size) -> Part { text("word ".repeat(count)) }

// The messages have this much text each, apart from any numbers.
fn Job.sent_as(self, lengths: [Int], cost: Int) -> Answer {
  numbered = List.filled_by(lengths.size, at => {
    number = "({at + 1}/{lengths.size}) "
    lengths[at] + if @is_numbered { number.size } else { 0 }
  })

  :sent(numbered, cost)
}

fn plain_text_substitutes() -> List<Substitute> {
  [
    Substitute.rename("bold", to: "text", cost: 1),
    Substitute.flatten("paragraph", to: "text", cost: 1),
    flattening(),
    Substitute.drop("text", cost: 9),
  ]
}

// Every message but the last is full, so the word's length has to divide the room in one. A number
// takes the room of two words of five characters.
fn to_sms(name: Str, word: Str, chars: Size, is_numbered: Bool = false) -> Case {
  record = message([text(word.repeat(chars / word.char_count())).essential()])
  substitutes = plain_text_substitutes()
  job = Job { record, receiver: sms(160), substitutes, most: 1000, is_numbered }
  room = if is_numbered { 150 } else { 160 }
  lengths = List.filled_by(chars.ceil_div(room), at => min(room, chars - at * room))
  Case { name, job, expected: job.sent_as(lengths, lengths.size + 5 * (lengths.size - 1)) }
}

// A hundred paragraphs go in two messages, and each paragraph becomes a text at this cost.
fn to_chat(name: Str, paragraph: Part, cost: Int, is_numbered: Bool = false) -> Case {
  job = Job {
    record: message(List.filled(100, paragraph)),
    receiver: chat(50),
    substitutes: plain_text_substitutes(),
    cut_costs: Map.of_pairs([("message", 3)]),
    most: 1000,
    is_numbered,
  }

  lengths = List.filled(2, 50 * paragraph.char_count())
  Case { name, job, expected: job.sent_as(lengths, 100 * cost + 3) }
}

fn full_messages() -> List<Case> {
  plain = words(16)
  bold = Part { ..plain, kind: "bold" }
  [
    to_sms("1,500 characters", "word ", 1500),
    to_sms("1,500 characters in words of one letter", "é ", 1500),
    to_sms("15,000 characters", "word ", 15_000),
    to_chat("100 plain paragraphs", plain, 0),
    to_chat("100 bold paragraphs", bold, 1),
    to_chat("100 paragraphs of three runs", Part.of("paragraph", [plain, bold, plain]), 2),
    to_sms("1,500 characters, numbered", "word ", 1500, is_numbered: true),
    to_sms("15,000 characters, numbered", "word ", 15_000, is_numbered: true),
    to_chat("100 bold paragraphs, numbered", bold, 1, is_numbered: true),
  ]
}

fn newsletters() -> List<Case> {
  blocks =
    List.filled_by(120, at => if at % 2 == 0 { Part.leaf("heading", "News") } else { words(40) })
  renaming = Substitute.rename("heading", to: "text", cost: 1)
  job = Job { record: message(blocks), receiver: mail(), substitutes: [renaming] }
  var roomy = Receiver { ..mail(), max_total_chars: 20_000 }
  roomy.kinds["text"].max_chars = 2000
  expected = Answer.sent([12_240], 60)
  [
    Case { name: "a newsletter", job, expected },
    Case { name: "a newsletter, numbered", job: Job { ..job, is_numbered: true }, expected },
    Case {
      name: "a newsletter, with 100 messages allowed",
      job: Job { ..job, most: 100 },
      expected,
    },
    Case { name: "a newsletter, within limits", job: Job { ..job, receiver: roomy }, expected },
  ]
}

fn long_texts() -> List<Case> {
  var receiver = chat(1)
  receiver.kinds["message"].max_chars = 0
  receiver.kinds["text"].max_chars = 2000
  job = Job { record: message([words(8000).essential()]), receiver, most: 1000 }
  var linking = sms(160)
  linking.kinds["text"].holds = ["link"]
  [
    Case { name: "a long text, to a chat", job, expected: :sent(List.filled(20, 2000), 95) },
    Case {
      name: "a long text, to SMS that lists links",
      job: Job { ..job, receiver: linking, substitutes: [flattening()] },
      expected: :sent(List.filled(250, 160), 1495),
    },
  ]
}

fn no_place(take path: List<Size>, kind: Str) -> Answer { :failed("{NoFit { path, kind }}") }

fn videos() -> List<Case> {
  half = List.filled(50, words(40))
  job = Job { record: message(half + [Part.leaf("video", "Tour")] + half), receiver: mail() }
  expected = no_place([50], "video")
  [
    Case { name: "a video", job, expected },
    Case { name: "a video, with one message allowed", job: Job { ..job, most: 1 }, expected },
  ]
}

fn any_block(edit rng: Rng) -> Part {
  match rng.below(8) {
    0 => Part.leaf("heading", "More news")
    1 => Part { ..words(40), kind: "bold" }
    2 => Part.leaf("image", "Our logo")
    3 => Part.of("list", List.filled(3, words(5)))
    4 => Part.of("section", [Part.leaf("heading", "News"), words(30)])
    else => Part { ..words(20 + rng.below(40)), is_essential: rng.chance(0.2) }
  }
}

// A hundred blocks go to a receiver whose limits, if it has any, are never reached.
fn any_mailing(edit rng: Rng) -> Job {
  var receiver = mail()
  receiver.kinds["message"].needs_children = rng.chance(0.5)
  if rng.chance(0.3) { receiver.kinds["message"].max_children = 200 }
  if rng.chance(0.3) { receiver.kinds["text"].max_chars = 2000 }
  if rng.chance(0.3) { receiver.max_total_chars = 40_000 }

  var substitutes: List<Substitute> = [
    Substitute.rename("heading", to: "bold", cost: u32(rng.below(4))),
    Substitute.rename("bold", to: "text", cost: u32(rng.below(12))),
    Substitute.drop("image", cost: u32(rng.below(6))),
    Substitute.flatten("list", to: "text", cost: u32(rng.below(4)), between: ", "),
    Substitute.unwrap("section", cost: u32(rng.below(4))),
    flattening(),
  ]

  if rng.chance(0.5) { substitutes.push(Substitute.drop("text", cost: 9)) }
  var job = Job {
    record: message(List.filled_by(100, _ => any_block(edit rng))),
    receiver,
    substitutes,
    most: if rng.chance(0.5) { 5 } else { 1000 },
    is_numbered: rng.chance(0.5),
  }

  for kind in ["message", "text", "heading", "bold", "list", "section"] {
    if rng.chance(0.5) { job.cut_costs[kind] = u32(rng.below(3)) }
  }

  job
}

// No cut can help, so the answer is the one for a single record.
fn any_newsletter(seed: Int) -> Case {
  var rng = random.new(seed)
  job = any_mailing(edit rng)
  whole = adapt(job.record, job.receiver, job.substitutes)
  Case {
    name: "newsletter {seed}",
    job,
    expected: :sent([whole.record.char_count()], whole.cost()),
  }
}

// One block has no place in any message, whether or not the others need cuts.
fn any_misfit(seed: Int) -> Case {
  var rng = random.new(~seed)
  var job = any_mailing(edit rng)
  match seed % 4 {
    0 => job.receiver = sms(320)
    1 => job.receiver.kinds["message"].max_children = 10
    else => {}
  }

  video = Part { kind: "video", text: "Tour", is_essential: rng.chance(0.5) }
  if video.is_essential { job.substitutes.push(Substitute.drop("video", cost: 1)) }
  position = rng.below(100)
  job.record.children[position] = video
  Case { name: "misfit {seed}", job, expected: no_place([position], "video") }
}

// Each message has room for just so much of the text, however the receiver puts that.
fn any_long_text(seed: Int) -> Case {
  var rng = random.new(seed)
  room = [160, 500, 2000, 4000][seed % 4]
  var receiver = mail()
  receiver.kinds["text"].max_chars = room
  if rng.chance(0.5) { receiver.kinds["text"].holds = ["link", "text"] }
  receiver.kinds["message"].needs_children = rng.chance(0.5)
  if rng.chance(0.5) { receiver.kinds["message"].max_children = 1 + rng.below(3) }
  if rng.chance(0.3) { receiver.kinds["link"] = Support {} }

  is_bold = rng.chance(0.5)
  body = Part {
    ..words(8000),
    kind: if is_bold { "bold" } else { "text" },
    is_essential: rng.chance(0.7),
  }

  job = Job {
    record: message([body]),
    receiver,
    substitutes: [Substitute.rename("bold", to: "text", cost: 1)],
    cut_costs: Map.of_pairs([("message", 3), ("text", 2), ("bold", 2)]),
    most: 1000,
    is_numbered: rng.chance(0.5),
  }

  count = 40_000 / room
  cost = 5 * (count - 1) + if is_bold { count } else { 0 }
  Case { name: "long text {seed}", job, expected: job.sent_as(List.filled(count, room), cost) }
}

fn main() -> u8 {
  var cases = full_messages() + newsletters() + long_texts() + videos()
  for seed in 0..20 {
    cases.append([any_newsletter(seed), any_long_text(seed), any_misfit(seed)])
  }

  var failures = 0
  for it in cases {
    if not passes(it.name, patience, it.expected, () => it.job.answer()) { failures += 1 }
  }

  if failures == 0 { 0 } else { 1 }
}
