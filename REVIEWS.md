# Reviews

## 2027-01-08, at 420154f
One bug, which is about time. I found no wrong answer.

I called the package from a program of its own, built with `stet build`, and tried:
- 1,500 texts with known answers, mostly numbered, around 10 and 100 messages, with accents, emoji and tabs. Every message and every `needed` matched.
- 20,000 records of like parts, flattened, nested or counted. The earlier ones were always kept.
- Limits of 0 and 2^56, the largest costs and `max_messages`, a million children, text that looks like a number, and which part `NoFit` names in a series.
- Documents of up to 300 blocks with tables, lists and links, changing one limit, mark or scale of costs at a time, and comparing times.

### Bug: a long essential text takes minutes to cut for a chat
**Input.** An essential text of 40,000 characters goes to a chat that takes one text of up to 2,000 in each message. There are no substitutes.

```stet
record = Part.of("message", [Part.leaf("text", "word ".repeat(8000)).essential()])
chat = Receiver {
  roots: ["message"],
  kinds: Map.of_pairs([
    ("message", Support { holds: ["text"], max_children: 1, max_chars: 0 }),
    ("text", Support { max_chars: 2000 }),
  ]),
}

series = adapt_series(record, chat, [], CutCosts.of_pairs([("message", 3), ("text", 2)]), 100)
```

**The right answer** is 20 messages at cost 95, in a few seconds at most. README.md warns that large jobs get slow, but it also says that `adapt_series` skips a stretch that "has more essential text than a message can hold", and gives 6 s for an essential text of 150,000 characters. Adding `max_total_chars: 2000` to this chat changes nothing that it accepts, and gives the very same series in 0.14 s.

**What it did.** It gave that series after 104 s.

A text receiver with `max_chars: 160` is as slow if its `holds` lists an unsupported kind, which should have no effect. With the message flattened to text, the same record took 138 s with `holds: ["link"]`, and 0.4 s without.

### For the owner to decide
Each of these follows the rules as they're written, but could hurt a user. *SMS n* takes only a `text` of up to n characters. Where it's needed, a `message` flattens to text with `between` " " at cost 1, and may be cut at cost 3, and a `text` may be cut at cost 2.

1. **An essential part can still vanish without a trace.** A message has the text "Show:" and an essential `figure`, which holds an unmarked `image` with no text. A figure unwraps at cost 1, and an image is renamed to text at cost 1 or becomes "[image]" at cost 4. SMS 160 gets "Show: ". An essential image whose description is one space vanishes too. README.md gives these limits under Wordless parts.
2. **A blank message can be sent.** The essential text "Gate B12 closes at 14:05\r\n\r\n" goes to SMS 26 as two messages, and the second is just "\r\n", though a cut before "14:05" costs the same. A carriage return or a tab counts as a word, so NOTES.md's "no piece of a text is blank" only holds for spaces and line feeds. Likewise, a message with the essential "Server is down" and then an empty text goes to SMS 14 as two, the second empty, if dropping a text costs 9.
3. **`NoFit` can name a container that a cut would have dealt with.** A receiver takes either a `text` of up to 20 or an `image`, and a `message` can only be unwrapped or cut. For the essential text "https://example.com/a/1234" and then the essential image "map", it names the message at `/`. The link is the only fault: with a shorter one, the record goes as two messages.
4. **Some ordinary text can't be cut.** That's so for Chinese, which has no spaces, for the own text of a part that has children, and for a word that fills a message exactly and has a space after it. Each was `NoFit`.
5. **Numbers can cost content.** If the outermost part takes no text, a chat of two texts at a time gets one message, with the unmarked third text dropped at cost 9, though a cut costs 3. This is the first open question in NOTES.md.
6. **Shortening can split a symbol.** Keeping 4 of "Hi 🇩🇪🇫🇷 there" leaves half a flag.
7. **Size alone can stall or end the caller.** The bug's text, unmarked, took 137 s to SMS 160. 100 paragraphs of up to five runs each took 2.7 s to a chat of 50 texts, some of which had to be shortened to 300 characters, though the ticket for series asked for a second. Cutting 10,000 parts down to 9,999 took 14 s and 2.4 GB, and 300,000 levels of nesting overflowed the stack.

## 2027-01-08, second review, at 1315026
Two more bugs, both about time. I found no answer that breaks the rules.

I called the package from a program of its own, and tried what the first review didn't:
- 2,000 random series of 8 to 27 parts, which is more than the model sees, with circular substitutes and odd text. Reordering, repeating and scaling the substitutes, with the cuts' costs scaled alike, changed no cut, count of losses or failure. Nor did limits that are never reached, or allowing just the messages that were used. Each answer of one message was `adapt`'s. Half of them were run again, eight tasks at a time.
- README.md's advice to use `tasks.isolated`. It contained 3,000,000 levels of nesting, and a call that ran out of memory.
- Tables of up to 600 rows in all, under three limits at once, and 1,800 circular substitutes. The slowest took 3 s.
- Series for a receiver that has no limits, moving the part at fault and changing `max_messages`.

Both bugs use this receiver, which has no limits, and the costs of cutting from README.md's example. A caller who declares those once for every receiver would meet them. README.md warns that large jobs which may be cut between words get slow, but these records aren't too large for one message, and no cut can help them.

```stet
mail = Receiver {
  roots: ["message"],
  kinds: Map.of_pairs([("message", Support { holds: ["text"] }), ("text", Support {})]),
}

costs = CutCosts.of_pairs([("message", 3), ("text", 2)])
paragraph = Part.leaf("text", "word ".repeat(40))
```

### Bug: a newsletter that needs no cut takes minutes to come back as one message
**Input.** It has 60 headings and 60 paragraphs, or 12,240 characters.

```stet
var blocks = List<Part>()
for _ in 0..60 { blocks.append([Part.leaf("heading", "News"), paragraph]) }
substitutes = [Substitute.rename("heading", to: "text", cost: 1)]
series = adapt_series(Part.of("message", blocks), mail, substitutes, costs, 5)
```

**The right answer** is one message at cost 60, in about a second at most. Every heading has to be renamed wherever it goes, so a cut can only add to the cost. `adapt` takes under 1 ms, and `adapt_series` takes 0.5 s with two messages allowed.

**What it did.** It gave that answer after 161 s, or 127 s with three messages allowed. With 25 headings and paragraphs it took 11 s.

### Bug: one unsupported part in the middle of a record takes over a minute to refuse
**Input.** A video lies between two runs of 50 paragraphs, and there are no substitutes.

```stet
half = List.filled(50, paragraph)
record = Part.of("message", half + [Part.leaf("video", "Tour")] + half)
series = adapt_series(record, mail, [], costs, 5)
```

**The right answer** is `NoFit` for the video at `/50`, in about a second at most, since no message can hold a video. `adapt` says so in under 1 ms. `adapt_series` takes 0.04 s if the video comes first, and 0.6 s if it comes last.

**What it did.** It gave that failure after 76 s. Allowing only one message didn't help, and took 98 s.

### For the owner to decide
Each of these follows the rules as they're written, but could hurt a user. *SMS n*, the flattening of a `message` and the costs of cutting are as in the first review's list.

1. **An empty cell can lose its column, though no limit is in the way.** An unmarked `row` has the cells "Ann", "" and "40". A cell can be renamed to text or unwrapped, and a row flattened with `between` "|", each at cost 1. SMS 160 gets "Ann|40", so the 40 is in the wrong column. "Ann||40" has the same cost and as many losses, and is what an essential row gets. NOTES.md says both that an empty cell keeps its column, and that an empty part may be unwrapped.
2. **In a series, `NoFit` can name a part that would just have been dropped.** A message has a `section` with the text "Watch" and a `video`, and then the essential text "https://example.com/a/1234". The only substitutes drop or unwrap a section, which may be cut too, each at cost 1. The receiver takes a message that needs children, and holds texts of up to 20 characters. `adapt_series` names the video at `/0/1`, where `adapt` names the link at `/1`. The link is the only fault: with a shorter one, the record is sent, and the section is dropped.
3. **A call can succeed with nothing left to read.** A message has only the unmarked text "Server is down", and dropping a text costs 4. SMS 10 gets one empty text, at cost 5, though five messages are allowed. The drop is listed, but a receiver has no way to refuse an empty text, as `needs_children` refuses an empty container.
4. **A line feed can stand for a wordless part.** An image can be flattened to text with `after` "\n" at cost 1, or with `before` "[image]" at cost 4. For "Show:" and an essential image with no description, SMS 160 gets "Show: \n". README.md says that any character counts.
5. **Shortening a part's own text can reverse its essential child's meaning.** An unmarked message has the text "Whatever you do, never" and the essential child "open the valve". If a message can be shortened, keeping 8, SMS 25 gets "Whatever… open the valve", all of it marked essential.
