# Notes

## Open questions about the spec
- **What does "essential" cover?** We take it to cover the marked part and everything inside it, since a table whose rows are all gone is as good as dropped. An essential part may change its kind, but its text is never cut.
- **Which limits can a receiver impose?** The spec names none. We have the length of a part's text, the number of parts in a container, whether a container may be empty, the depth of nesting, and the length of all the text together.
- **What can a substitute do?** We allow five changes: rename, flatten, unwrap, shorten and drop. It can't run the user's own code, since then neither the lowest cost nor an end to the search could be promised. None of them splits a part in two, or adds a container.
- **What if nothing fits?** We fail and say where, and return no partial record.

## Rules that must always hold
1. A receiver is never handed a kind, a nesting or a size that it doesn't support.
2. A record that the receiver already supports comes back unchanged, with no losses.
3. Nothing essential is ever dropped or cut short.
4. Circular substitutes never cause a loop.
5. If the declared substitutes can make the record fit, they do, at the lowest total cost.
6. The account lists every change that was made, and each is one that the user declared.
