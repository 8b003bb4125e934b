# Reviews

## 2027-01-08, at 420154f
One bug, which is about time. I found no wrong answer.

I called the package from a program of its own, built with `stet build`, and tried:
- 1,500 texts with known answers, mostly numbered, around 10 and 100 messages, with accents, emoji and tabs. Every message and every `needed` matched.
- 20,000 records of like parts, flattened, nested or counted. The earlier ones were always kept.
- Limits of 0 and 2^56, the largest costs and `max_messages`, a million children, text that looks like a number, and which part `NoFit` names in a series.
- Documents of up to 300 blocks with tables, lists and links, changing one limit, mark or scale of costs at a time, and comparing times.

### Bug: a long essential text takes minutes to cut for a chat
**Input.** An essential text of 40,000 characters goes to a chat that takes one text of up to 2,000 in each message. There are no substitutes.

```stet
record = Part.of("message", [Part.leaf("text", "word ".repeat(8000)).essential()])
chat = Receiver {
  roots: ["message"],
  kinds: Map.of_pairs([
    ("message", Support { holds: ["text"], max_children: 1, max_chars: 0 }),
    ("text", Support { max_chars: 2000 }),
  ]),
}

series = adapt_series(record, chat, [], CutCosts.of_pairs([("message", 3), ("text", 2)]), 100)
```

**The right answer** is 20 messages at cost 95, in a few seconds at most. README.md warns that large jobs get slow, but it also says that `adapt_series` skips a stretch that "has more essential text than a message can hold", and gives 6 s for an essential text of 150,000 characters. Adding `max_total_chars: 2000` to this chat changes nothing that it accepts, and gives the very same series in 0.14 s.

**What it did.** It gave that series after 104 s.

A text receiver with `max_chars: 160` is as slow if its `holds` lists an unsupported kind, which should have no effect. With the message flattened to text, the same record took 138 s with `holds: ["link"]`, and 0.4 s without.

### For the owner to decide
Each of these follows the rules as they're written, but could hurt a user. *SMS n* takes only a `text` of up to n characters. Where it's needed, a `message` flattens to text with `between` " " at cost 1, and may be cut at cost 3, and a `text` may be cut at cost 2.

1. **An essential part can still vanish without a trace.** A message has the text "Show:" and an essential `figure`, which holds an unmarked `image` with no text. A figure unwraps at cost 1, and an image is renamed to text at cost 1 or becomes "[image]" at cost 4. SMS 160 gets "Show: ". An essential image whose description is one space vanishes too. README.md gives these limits under Wordless parts.
2. **A blank message can be sent.** The essential text "Gate B12 closes at 14:05\r\n\r\n" goes to SMS 26 as two messages, and the second is just "\r\n", though a cut before "14:05" costs the same. A carriage return or a tab counts as a word, so NOTES.md's "no piece of a text is blank" only holds for spaces and line feeds. Likewise, a message with the essential "Server is down" and then an empty text goes to SMS 14 as two, the second empty, if dropping a text costs 9.
3. **`NoFit` can name a container that a cut would have dealt with.** A receiver takes either a `text` of up to 20 or an `image`, and a `message` can only be unwrapped or cut. For the essential text "https://example.com/a/1234" and then the essential image "map", it names the message at `/`. The link is the only fault: with a shorter one, the record goes as two messages.
4. **Some ordinary text can't be cut.** That's so for Chinese, which has no spaces, for the own text of a part that has children, and for a word that fills a message exactly and has a space after it. Each was `NoFit`.
5. **Numbers can cost content.** If the outermost part takes no text, a chat of two texts at a time gets one message, with the unmarked third text dropped at cost 9, though a cut costs 3. This is the first open question in NOTES.md.
6. **Shortening can split a symbol.** Keeping 4 of "Hi 🇩🇪🇫🇷 there" leaves half a flag.
7. **Size alone can stall or end the caller.** The bug's text, unmarked, took 137 s to SMS 160. 100 paragraphs of up to five runs each took 2.7 s to a chat of 50 texts, some of which had to be shortened to 300 characters, though the ticket for series asked for a second. Cutting 10,000 parts down to 9,999 took 14 s and 2.4 GB, and 300,000 levels of nesting overflowed the stack.
