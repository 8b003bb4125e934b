# Notes

## Open questions about the spec
- **What does "essential" cover?** We take it to cover the marked part and everything inside it, since a table whose rows are all gone is as good as dropped. An essential part may change its kind, but its text is never cut.
- **Which limits can a receiver impose?** The spec names none. We have the length of a part's text, the number of parts in a container, whether a container may be empty, the depth of nesting, and the length of all the text together.
- **What can a substitute do?** We allow five changes: rename, flatten, unwrap, shorten and drop. It can't run the user's own code, since then neither the lowest cost nor an end to the search could be promised. None of them splits a part in two, or adds a container.
- **What if nothing fits?** We fail and say where, and return no partial record.
- **May an essential part that has no text become text?** We allow it, since the user declared that substitute. But an essential image with no description then becomes empty text, and once it's flattened with its neighbors a reader sees nothing of it. The alternative is to fail with `NoFit`, which would also refuse an essential table with an empty cell.
- **Does the lowest cost matter more than time?** We take it that it does, so there's no limit on time or memory, and 1,000 parts under two tight limits can take a minute (see Speed in README.md). The alternative is a budget, after which `adapt` fails or returns a fit that may not be the cheapest.
- **How deep may a record be?** We set no limit, so one that's deep enough to overflow the stack panics. The alternative is to fail beyond a stated depth, even for a record that the receiver supports.

## Rules that must always hold
1. A receiver is never handed a kind, a nesting or a size that it doesn't support.
2. A record that the receiver already supports comes back unchanged, with no losses.
3. Nothing essential is ever dropped or cut short.
4. Circular substitutes never cause a loop.
5. If the declared substitutes can make the record fit, they do, at the lowest total cost.
6. The account lists every change that was made, and each is one that the user declared.

## Other rules that a user would notice
- Of two results with the same cost, the one with fewer losses wins, so a free substitute is never used for no reason.
- If that's a tie too, the same input always gives the same result. Under a limit on text, the shorter result tends to win. Among parts that are alike, the earlier ones are kept, even where keeping one costs more than dropping it.
- If several parts are at fault, `NoFit` names the first. If a container needs children and none of its own has a place, it names the child.
- The result has exactly one outermost part. So the record itself is never dropped, and is only unwrapped if that leaves one part.
- Text that an essential part was flattened into is marked essential, and so are the children of an essential part that was unwrapped. The mark still protects them if the result is adapted again.
- A part that isn't essential may have its own text shortened, even if it has an essential child.
- An empty part may be unwrapped, which removes it, unless it's essential or inside a part that is.
- A child with no text still gets its separator when it's flattened, so that an empty cell keeps its column.
- Shortening cuts between code points, so it may split a symbol that's made of several.
- A kind in `holds` or `roots` that isn't in `kinds` is unsupported, and isn't an error.
