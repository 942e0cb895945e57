# Notes

## Open questions
- **Do the limits on a line apply to a blank one?** Here they do, as an exception to rule 10, since a line is only looked at once it has arrived whole. So over 1,024 spaces get `line_too_long`, and a space with no newline for 30 seconds closes the connection too.

## Rules that must always hold
1. Wherever there's a number beside a choice, I can select it, and I get that many products.
2. A product matches red and large only if one of its variants is both.
3. A product is counted and listed once, however many of its variants match.
4. When nothing matches, I'm told every filter whose removal alone would find something, and no other.
5. Paging shows me each matching product exactly once, in the order that I asked for.
6. Stepping back, or restoring a saved selection, gives me exactly the filters that I had.
7. The catalog that I opened never changes under me, and no other session changes my results.
8. Sessions on older snapshots never keep out a catalog that would load without them.
9. A reload that fails never expires a session on the newest snapshot.
10. A blank line never changes or ends my session.

## Other rules
- A product with no variants is accepted, and never matches.
- A variant with no color, or no size, matches only while that facet has no filter.
- A file is refused if it has an unknown field, or two products with the same id. It may repeat a SKU.
- A category, a color or a size is 1 to 500 bytes, with no ASCII control characters and no space at either end. It's compared exactly, so `Red` and `red` are two choices. Only a command's first word ignores case.
- `COUNTS` lists choices in the order that the file first mentions them, and price bands from the lowest. It includes those whose count is 0.
- A second choice in a facet widens the search, and its count is the total after adding it. So once red is selected, blue shows the number that are red *or* blue.
- A selected choice's count is the current total, since adding it again changes nothing.
- Names are sorted by their lower-case form's code points, and then by id. Equal prices go by name, in both directions. Of a product's equally cheap variants, the file's first is shown.
- A page after the last is empty, and isn't an error.
- `try_removing` puts the removal that finds the most first. It's empty if no single removal helps.
- A request that leaves the filters as they were isn't a step for `BACK`. `CLEAR` and `RESTORE` can be undone, but `SAVE` and `FORGET` can't.
- Saving under a name that's in use replaces that selection.
- Saved selections end with their session, also when it expires.
- The catalog is a file that the operator replaces.
- A snapshot's name is a hash of the file, and reloading an unchanged file makes no new snapshot. Going back to an earlier file does, under the earlier name.
- A snapshot that expired early stays expired, even if the reload then fails. A bad file that runs out of memory before its fault is found counts as one that doesn't fit.
- One address has no limit on its share of the memory.
- A command whose arguments aren't UTF-8 gets `bad_arguments`.
