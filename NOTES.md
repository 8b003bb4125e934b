# Notes

## Open questions about the spec
- Should a result that ties in cost, losses and removals be the same one in every version? Today it's whichever the search meets first, so a change to the search can swap it for another that's just as good. To fix the choice would take a rule that ranks all such results.

## Rules that must always hold
1. A receiver is never handed a kind, a nesting or a size that it doesn't support.
2. A record that the receiver already supports comes back unchanged, with no losses.
3. Nothing essential is ever dropped or cut short.
4. An essential part never disappears just because it had no text: it arrives as what it was, or as some text that stands for it. README.md gives the exact rule and its two limits, under Wordless parts.
5. Circular substitutes never cause a loop.
6. Whenever the declared substitutes can make the record fit within these rules, they do, at the lowest total cost.
7. The account lists every change that was made, and each is one that the user declared.
8. When a record is sent as several messages, the receiver supports every one, and there are never more than the user allowed.
9. Cutting loses, repeats and reorders nothing. Read in order, the messages hold everything essential, and the account lists every cut and every change.
10. No piece of a part that's cut is ever dropped.
11. Whenever the allowed cuts and substitutes can make the record fit, with any numbers that were asked for, they do, at the lowest total cost.
12. When the user asks for numbers and gets several messages, each starts with its own place and the true count.
13. Numbering that isn't asked for changes no answer, and slows none.
14. Of the answers that tie in cost, messages and losses, the user gets one with the fewest removals.
15. A cut between words leaves a word on each side.

## Other rules that a user would notice
- The lowest cost matters more than time, so there's no budget on time or memory. Nor is there a limit on a record's depth.
- A substitute can't run the user's own code, split a part in two or add a container. Only a cut splits a part.
- Where results tie in cost, losses and removals, the same input always gives the same result. Under a limit on text, the shorter result tends to win. Among parts that are alike, the earlier ones are kept, even where keeping one costs more than dropping it.
- If several parts are at fault, `NoFit` names the first. If a container needs children and none of its own has a place, it names the child.
- The result has exactly one outermost part. So the record itself is never dropped, and is only unwrapped if that leaves one part.
- Text that an essential part was flattened into is marked essential, and so are the children of an essential part that was unwrapped. The mark still protects them if the result is adapted again, and any of them that's empty is then wordless.
- A part that isn't essential may have its own text shortened, even if it has an essential child.
- An empty part may be unwrapped, which removes it, unless it's essential or inside a part that is.
- A child with no text still gets its separator when it's flattened, so that an empty cell keeps its column.
- Shortening cuts between code points, so it may split a symbol that's made of several.
- A kind in `holds` or `roots` that isn't in `kinds` is unsupported, and isn't an error.
- A cut never comes between a part's own text and its first child.
- Each piece of a text that isn't essential may be shortened, as the whole text could.
- A piece with nothing left in it may be unwrapped. That's paid for and listed.
- A wordless part may be a numbered message's outermost part. It keeps its kind, and the number doesn't count as text that stands for it.
