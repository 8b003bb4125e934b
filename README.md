# fallbacks
This Stet package is for programs that send one rich message to receivers that accept different things, such as a chat room, a mail client and a phone. You describe what a receiver supports, and declare substitutes with costs, such as a table becoming a list. The package picks the cheapest substitutes that make the record fit, and returns the adapted record with an account of the losses. It can also send a long record as several messages, which can be numbered.

It's proved that the receiver supports the result, that a supported record is unchanged, that essential parts are never dropped, that circular substitutes can't cause a loop, and that the lowest cost wins. Which part a failure names, and how ties are settled, are only tested. [What's proved](#whats-proved) has the details, and [Speed](#speed) says which jobs are slow.

## Adapting a record
Create a program, and add this package to it:

```sh
stet new user tool empty
cd user
stet add PATH/TO/THIS/FOLDER local/fallbacks
```

Then put this in src/main.stet, and run it with `stet run src/main.stet`.

```stet
import local/fallbacks { Part, Receiver, Substitute, Support, adapt }

fn main() {
  record = Part.of("message", [
    Part.leaf("image", "Our logo"),
    Part.of("list", [Part.leaf("item", "Eggs"), Part.leaf("item", "Milk")]).essential(),
  ])

  substitutes = [
    Substitute.flatten("list", to: "text", cost: 2, between: ", ", pieces: "item"),
    Substitute.rename("image", to: "text", cost: 1),
    Substitute.drop("image", cost: 5),
  ]

  pager = Receiver {
    roots: ["message"],
    kinds: Map.of_pairs([("message", Support { holds: ["text"] }), ("text", Support {})]),
    max_total_chars: 12,
  }

  adapted = adapt(record, pager, substitutes)
  for part in adapted.record.children { Console.print(part.text) }
  for loss in adapted.losses { Console.print("{loss}") }
  Console.print("total cost {adapted.cost()}")
}
```

The image's text would be cheaper than dropping it, but there's no room for that beside the essential list. So the program prints:

```text
Eggs, Milk
/0: image dropped (cost 5)
/1: list flattened to text (cost 2)
total cost 7
```

For a longer example, run `stet run demo/main.stet` in this folder. It sends one message to four different receivers.

## Records
A record is a tree of `Part`s. Each has a `kind`, whose name is up to you, its own `text`, and `children`. Make a detail such as a link's address a child. `essential()` marks a part, and covers everything inside it: it may change its form, but it's never dropped or shortened, and nor is a part around it dropped.

## Receivers
Every limit is optional. Text is counted in Unicode code points. `receiver.supports(record)` says whether a record fits as it is.

| Field | What it says |
|-|-|
| `kinds` | The kinds that the receiver supports, each with a `Support` |
| `roots` | The kinds that the outermost part may have |
| `max_depth` | How deep parts may nest, where the outermost is at depth 1 |
| `max_total_chars` | How much text there may be in all |
| `Support.holds` | The kinds that this kind may contain |
| `Support.max_children`, `needs_children` | How many children it may have, and whether it must have any |
| `Support.max_chars` | How long its own text may be |

## Substitutes
A part's children are adapted first, and then the part itself goes through a chain of any length. Each use of a substitute adds its cost.

| `Substitute.` | What happens to a part of the kind `from` |
|-|-|
| `rename(from, to, cost)` | It becomes another kind, and keeps its text and children. |
| `flatten(from, to, cost, before, between, after, pieces)` | It becomes another kind with only text: its own, if any, and then each child's, separated by `between` and enclosed in `before` and `after`. A child with no text still gets its separator. Each child first has to become a childless part of the kind `pieces`, which is `to` by default. |
| `unwrap(from, cost)` | Its children take its place. It must have no text of its own. |
| `shorten(from, keep, cost, ending)` | Its text is cut to `keep` characters and then `ending` ("…" by default), if that's shorter. |
| `drop(from, cost)` | It's left out with all that's inside it, for this one cost. |

Chains can end in a drop: if a table can become text and text can be dropped, then so can a table.

A part that isn't essential may have its own text shortened even if it has an essential child, and that can change the child's sense. A message that says "Whatever you do, never" before the essential text "open the valve" may arrive as "Whatever… open the valve". Mark the message essential to prevent that.

## Wordless parts
A part is *wordless* if, in the record that's given, it's marked essential itself, and has no text and no children, like a QR code with no description. Its kind is all that it says, so it has to reach the result in one of two ways:
- As a part of its own, of its original kind. It may still move up when a part around it is unwrapped.
- With some text that its own chain gave it, as `flatten("image", to: "text", cost: 4, before: "[image]")` does. Any character counts. The chain may pass through other kinds while it's still empty, and the text may then be flattened with its neighbors. What a part around it adds, such as a separator or brackets, doesn't count.

Any other way isn't a fit, so `adapt` takes the cheapest that's left, or fails with `NoFit`. The package can't know which kinds show anything when they're empty, so the rule has two limits:
- An empty part that's only inside an essential one, such as a table's empty cell, isn't protected in this way unless it's marked too. Nor is a part that has children.
- A wordless part is refused even a harmless change, such as a rename from gif to image, or an empty text being flattened with its neighbors. Giving it a description lifts that.

## Results
`adapt` returns the `record`, its `losses` and their `cost()`. Each loss has the `substitute` that was used, and the `path` to the part in the original record, as in `[2, 0]` for the first child of the third child.

**The lowest cost** wins. Ties go to fewer losses, and then to fewer *removals*. A removal is a drop, or the unwrapping of a part that has nothing left in it. So a row of "Ann", an empty cell and "40" is flattened to "Ann||40" if that costs no more than "Ann|40" and takes no more losses. But an empty cell that isn't essential still goes if that's cheaper, or if nothing else fits. To keep its column, mark the row essential.

If nothing fits, `adapt` fails with `NoFit`. Its `path` and `kind` name the innermost part that has no place, though each part around it would have one, or else the container of parts that only fail together. A part has no place if it's too long for the room that the parts around it leave, whether or not they're flattened. Kinds and nesting are judged first, and limits on text and children only if the record would fit without them.

## Several messages
`adapt_series` also takes a cost for each kind that may be cut, and the most messages allowed, which is at least 1.

```stet
import local/fallbacks {
  CutCosts, Part, Receiver, Substitute, Support, TooManyMessages, adapt_series,
}

fn main() {
  alert = Part.of("message", [Part.leaf("text", "Gate B12 closes at 14:05 today").essential()])
  substitutes = [Substitute.flatten("message", to: "text", cost: 1, between: " ")]
  costs = CutCosts.of_pairs([("message", 3), ("text", 2)])
  sms = Receiver { roots: ["text"], kinds: Map.of_pairs([("text", Support { max_chars: 20 })]) }

  series = adapt_series(alert, sms, substitutes, costs, max_messages: 5) catch TooManyMessages(e) {
    Console.print("it would take {e.needed} messages")
    return
  }

  for message in series.messages { Console.print("[{message.record.text}]") }
  for cut in series.cuts { Console.print("{cut}") }
  Console.print("total cost {series.cost()}")
}
```

```text
[Gate B12 closes at ]
[14:05 today]
/0: text cut after 19 characters (cost 5)
total cost 7
```

**A cut** falls between two neighboring children, or between two words of a part that has no children. Only spaces, tabs, carriage returns and line feeds separate words. They stay with the earlier word, or with the first word if they come before it, and count in its message's length. A cut passes through its part and every part around it. All of those must be of kinds that may be cut, and it costs the sum of their costs.

So some text can't be cut. That's true of text with no separators, such as a web address or a sentence in Chinese, and of the own text of a part that has children. A word also needs room for the separators after it: "Unacknowledged alarm" can go in messages of 15 characters, but not of 14.

**Each message** is the stretch between two cuts, or a cut and an end, adapted as a record of its own. The receiver's limits apply to each alone. A part that's cut leaves a *piece* on each side, with its kind and its essential mark. If it has children, only the first piece has its own text. Each piece pays for its own chain, which never ends in a drop, though uncut parts inside it may be dropped. Every piece of a text has a word in it, but a message can still be empty if its parts were empty or were dropped.

**The lowest total** of cuts and substitutes wins. Ties go to fewer messages, then to fewer losses and then fewer removals over all the messages, then to the latest first cut, the latest second cut, and so on. An answer of one message is just what `adapt` returns.

The result has the `messages`, each with its `record` and `losses`, the `cuts` and the total `cost()`. Every path is a path in the original record. A cut has its `cost`, the `path` and `kind` of the innermost part that it passes through, and an `offset`, which counts what comes before it in that part, in the `unit` `:children` or `:characters`.

| Failure | When |
|-|-|
| `TooManyMessages` | The record would only fit in more messages than are allowed. `needed` is the fewest that would do. |
| `NoFit` | No number would do. The part at fault is found as above, in what's left after the latest cut up to which the record can be sent. |

What's left is judged as a single message, so in a series, `NoFit` may not name the part that you need to change. It can name a container that a cut would deal with, or a part that would have been dropped if the part around it weren't cut.

## Numbered messages
Messages can arrive out of order, or not at all. Pass `numbered: true` to `adapt_series`, and each one starts with its place and the count.

```stet
import local/fallbacks { CutCosts, Part, Receiver, Substitute, Support, adapt_series }

fn main() {
  alert = Part.of("message", [
    Part.leaf("text", "Server is down").essential(),
    Part.leaf("text", "See the log now").essential(),
  ])

  substitutes = [Substitute.flatten("message", to: "text", cost: 1, between: " ")]
  costs = CutCosts.of_pairs([("message", 3)])
  sms = Receiver { roots: ["text"], kinds: Map.of_pairs([("text", Support { max_chars: 25 })]) }

  series = adapt_series(alert, sms, substitutes, costs, max_messages: 5, numbered: true)
  for message in series.messages { Console.print(message.record.text) }
  Console.print("total cost {series.cost()}")
}
```

```text
(1/2) Server is down
(2/2) See the log now
total cost 5
```

- An answer of one message has no number, and neither figure is ever padded.
- The number goes at the very start of the own text of the outermost part that's delivered. It adds no part, and changes no essential mark.
- It costs nothing and isn't a loss. No substitute changes it, and it isn't among the characters that a shortening keeps. Cuts and paths still refer to the original record.
- It does take room, in that part's `max_chars` and in `max_total_chars`. Each message leaves just the room that its own number needs, and the cheapest answer that does so wins. So numbering may move a cut, call for another message or substitute, or raise `needed`.
- A number is never left out to make a message fit. If there's no room for the numbers, as when the outermost part takes no text, the record goes as one message or fails with `NoFit`.

To find the part at fault, the count is taken to have one digit, or the fewest with which the record can't be sent. What's left is then judged with the number that its first message would have, after the cheapest way to send that far.

## What's proved
These are proved for `adapt`, with every record, receiver and list of substitutes:
- The receiver supports the result. `supports` is true exactly when a record meets every rule in the table of receivers.
- A record that's already supported comes back unchanged, with no losses.
- If the declared substitutes can make the record fit, `adapt` succeeds, at the lowest cost. Chains of any length count, but a way that breaks the rule on wordless parts doesn't.
- What's essential is kept:
  - No loss drops an essential part, a part inside one or a part around one.
  - All the essential text is still essential, in the same order, and as many times as it was said. Each part's text is unbroken.
  - The result has at least as many innermost essential parts as the original, even if they have no text. Parts that were flattened together count as one.
  - Each wordless part arrives as a separate part of its own kind, or with text that its own chain gave it.
- `adapt` always ends, however circular the substitutes are.
- Every loss is a declared substitute, and the result is exactly what those losses make of the original, with each doing what the table of substitutes says. `cost()` is the sum of their costs.

These are proved for `adapt_series`, also with any costs of cutting and any limit on messages, numbered or not:
- The receiver supports every message, number and all, and there are never more than are allowed.
- If you ask for numbers and get several messages, each starts with its own place and the true count. Otherwise none is given a number.
- A record that's already supported comes back unchanged, as one message.
- The cuts that are listed are allowed, in order and at their right costs. `cost()` is the sum of the cuts and the losses.
- A cut between words leaves a word on each side.
- Cutting itself loses, repeats and reorders nothing. Put end to end, the stretches between the cuts have just the original's characters and empty parts, each as essential as it was.
- Apart from its number, each message is exactly what its losses make of its stretch. They're all declared substitutes, and keep to the rule on wordless parts.
- Read in order, the messages have all the essential text, in the same order and still essential.
- Each loss's path leads to a part of the original. None drops an essential part, a part inside one or a part around one.
- No piece of a part that's cut is dropped. But one that isn't essential may still be shortened, or unwrapped once it's empty.
- If the allowed cuts and substitutes can make the record fit in the messages allowed, with room for any numbers that you asked for, the call succeeds, at the lowest cost.
- If it only fits in more, the call fails with `TooManyMessages`, and `needed` is exactly the fewest. So `NoFit` means that allowing more messages wouldn't help, though turning numbers off might.
- The call always ends.

**Where the proofs stop.**
- They don't say that a reader can see an essential part that has no text, unless it's wordless. An essential figure that holds only an unmarked image with no description may be flattened to no text at all. Mark the image itself, or describe it.
- They say nothing about time or memory.
- They're about calls that don't panic. The package's two calls of `panic` are proved unreachable, but overflow, lookups and the depth of recursion are only checked at run time. Deep nesting is the one way that we know to fail such a check.
- They take this page's rules as three files write them: src/meaning.stet for substitutes and wordless parts, src/cutting.stet for cuts and stretches, and src/numbering.stet for numbers. There, a part inside an essential one counts as essential, whether or not it's marked too.

## What's only tested
- The part that `NoFit` names is compared with a model on thousands of random cases. The models also check that removing other parts doesn't help, that the parts around it fit without it, and that a container isn't named when one essential child is too long by itself.
- The rule that ties in cost go to fewer losses, and then to fewer removals, is compared with a brute-force model on records of up to 5 parts, and with a table on up to 45. Random whole records, with and without a limit on total text, test that the earlier of like parts are kept.
- For `adapt_series`, the whole answer is compared with a model that tries every set of cuts, on thousands of random records of up to 7 parts. That covers which part `NoFit` names, how ties are settled, and that an answer of one message is `adapt`'s. It's done with and without numbers, and on hundreds of records that take about ten numbered messages.
- Examples test that `Substitute.rename` and the other constructors build the substitute that you asked for, and how a loss, a cut or a failure is printed.

Those models also check the rule on wordless parts and the lowest cost, and a knapsack table checks the cost on up to 1,000 parts. They share no code with the proofs, so they'd notice if src/meaning.stet misread this page.

To run the proofs and the tests, use `stet prove --thorough` and then `stet test --thorough --scripts`.

## Speed
The times here are rough, and are for an optimized build. test/large.stet and test/long.stet time the quick jobs, and the slow ones were measured by hand.

**`adapt` is quick unless a large limit is in the way.** A limit that's never reached doesn't slow it, though each limit that's only broken by meeting another costs one more search. Meeting a limit exactly is a knapsack problem, which can take a lot of time and memory.

| Job | Time | Memory, if it's large |
|-|-|-|
| 100,000 parts, with no limit in the way | 0.2 s | |
| 10,000 like parts, reduced to 4,000 characters | 0.3 s | |
| 1,000 parts of varied lengths and costs, reduced to 100 parts and 1,200 characters | 0.1 s | |
| 1,000 parts of varied lengths and costs, reduced to 250 parts and 3,000 characters | 6 s | |
| 10,000 parts, reduced to 9,999 | 12 s | 2.3 GB |

**Deep nesting is dangerous.** Each loss holds its whole path, so unwrapping 10,000 levels takes 0.8 GB. Somewhere between 50,000 and 100,000 levels, the stack overflows, which panics. So for a record from outside, limit its size and depth where you parse it, or call `adapt` inside `tasks.isolated` with limits on time and memory.

**`adapt_series` is quick for a long essential text, or for about a hundred parts.** A `NoFit` among a hundred mixed parts may take a few seconds, and a numbered series may take one search for each digit that its count could have. Three sorts of series are slow, though their answers stay exact:
- A series is slow if a limit is in the way, and many parts could be either dropped or sent in a further message. Allowing fewer messages helps.
- It's slow if many hundreds of parts each need a substitute, even if no cut helps. The time grows with about the cube of their number. It helps to list only the kinds that you need to cut.
- Tens of thousands of places to cut take memory as well as time.

| Job | Messages | Time | Memory, if it's large |
|-|-|-|-|
| An essential text of 15,000 characters, in messages of 160 | 94 | 0.02 s | |
| An essential text of 150,000 characters, in messages of 160 | 938 | 1 s | 0.5 GB |
| 100 paragraphs that may be renamed or dropped, in messages of 50 paragraphs | 2 | 0.2 s | |
| 300 paragraphs that may be renamed or dropped, in messages of 50 paragraphs | 6 | 50 s | |
| 100 paragraphs of 40 words that may be cut or dropped, in messages of 160 characters | 133 | 70 s | |
| 300 headings to rename and 300 paragraphs of 40 words that may be cut, with no limits | 1 | 6 s | 1.2 GB |
