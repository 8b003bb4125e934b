# Notes

## Open questions about the spec
There are none.

## Rules that must always hold
1. A receiver is never handed a kind, a nesting or a size that it doesn't support, in a single record or in any message of a series. A series never has more messages than the user allowed.
2. A record that the receiver already supports comes back unchanged, with no losses.
3. Nothing essential is ever dropped or cut short. Read in order, the messages of a series hold all of it.
4. An essential part never disappears just because it had no text: it arrives as what it was, or as some text that stands for it. README.md gives the exact rule and its two limits, under Wordless parts.
5. Circular substitutes never cause a loop.
6. Whenever the declared substitutes and the allowed cuts can make the record fit within these rules, with any numbers that were asked for, they do, at the lowest total cost. Of the answers that tie in cost, messages and losses, the user gets one with the fewest removals.
7. The account lists every change and every cut that was made, and each is one that the user declared.
8. Cutting loses, repeats and reorders nothing, and no piece of a part that's cut is ever dropped.
9. A cut between words leaves a word on each side.
10. When the user asks for numbers and gets several messages, each starts with its own place and the true count.

## Other rules that a user would notice
- The lowest cost matters more than time, so there's no budget on time or memory. Nor is there a limit on a record's depth.
- A substitute can't run the user's own code, split a part in two or add a container. Only a cut splits a part.
- Where results tie by every written rule, the same input always gives the same one, but a later version may choose another.
- Among results that tie in cost, losses and removals, the shorter tends to win under a limit on text. Among parts that are alike, the earlier ones are kept, even where keeping one costs more than dropping it.
- If several parts are at fault, `NoFit` names the first. If a container needs children and none of its own has a place, it names the child.
- The result has exactly one outermost part. So the record itself is never dropped, and is only unwrapped if that leaves one part.
- Text that an essential part was flattened into is marked essential, and so are the children of an essential part that was unwrapped. The mark still protects them if the result is adapted again, and any of them that's empty is then wordless.
- A part or a piece with nothing left in it may be unwrapped, which removes it, unless it's essential or inside a part that is. That's paid for and listed like any other loss.
- Shortening cuts between code points, so it may split a symbol that's made of several.
- A kind in `holds` or `roots` that isn't in `kinds` is unsupported, and isn't an error.
- A wordless part may be a numbered message's outermost part. It keeps its kind, and the number doesn't count as text that stands for it.
