# Notes

## Rules that must always hold
1. Wherever there's a number beside a choice, I can select it, and I get that many products.
2. A product matches red and large only if one of its variants is both. If I select waterproof and hooded in an `all` facet, I'm shown it exactly when one variant has both and passes my other filters.
3. A product is counted and listed once, however many of its variants match, and however many of the selected values it has.
4. When nothing matches, I'm told every filter whose removal alone would find something, and no other.
5. Paging shows me each matching product exactly once, in the order that I asked for.
6. Stepping back, or restoring a saved selection, gives me exactly the filters that I had.
7. Only my own `OPEN` or `REFRESH` moves me to another snapshot. Until then my catalog never changes under me, nor do its facets, their `match` or their order, and no other session changes my results.
8. Sessions on older snapshots never keep out a catalog that would load without them, however busy the server is.
9. A reload that fails never expires a session on the newest snapshot.
10. A blank line that's within the limits on any line, of 1,024 bytes and 30 seconds, never changes or ends my session.
11. What's proved for category, color, size and price is proved for the shop's own facets too.
12. After `REFRESH`, my totals, counts and pages are those that a new session on that snapshot would get with the filters that I'm shown.
13. `REFRESH` drops a filter only if the new snapshot lacks that choice, and tells me of each one.
14. Making room for a reload never costs me a session on the newest snapshot.
15. Lack of memory never closes my connection without a reply.

## Other rules
- A product with no variants is accepted, and never matches.
- A variant with no value in a facet matches only while that facet has no filter.
- A variant has its product's `attributes`, except in a facet that it names itself, even with an empty list. `"attributes": null` is the same as leaving it out, as for a color.
- A repeat doesn't count toward the 50 values of a list in `attributes`.
- A file is refused if it has an unknown field, or two products with the same id. It may repeat a SKU.
- A file is refused if `attributes` names a facet that isn't in `facets`, or if `choice_order` names price or an unknown facet, or repeats a value. That goes for an empty list too.
- A category, a color, a size or a value in `attributes` or `choice_order` is 1 to 500 bytes, with no ASCII control characters and no space at either end. It's compared exactly, so `Red` and `red` are two choices. Only a command's first word ignores case.
- `COUNTS` lists a facet's choices that are in `choice_order` first, and the rest in the order that the file first mentions them, taking a product's values before its variants'. Price bands go from the lowest. It includes choices whose count is 0, even one that no variant ends up with, but no value that only `choice_order` mentions.
- A second choice widens the search in an `any` facet, and narrows it in an `all` facet. Its count is the total after adding it. So once red is selected, blue shows the number that are red *or* blue.
- A request that's otherwise well formed gets `not_open` or `expired` whatever word it gives as a facet, even one that no facet could be called. `COUNTS` with two words always gets `bad_arguments`.
- A selected choice's count is the current total, since adding it again changes nothing.
- Names are sorted by their lower-case form's code points, and then by id. Equal prices go by name, in both directions. Of a product's equally cheap variants, the file's first is shown.
- A page after the last is empty, and isn't an error.
- `try_removing` puts the removal that finds the most first. It's empty if no single removal helps.
- A request that leaves the filters as they were isn't a step for `BACK`. `CLEAR` and `RESTORE` can be undone, but `SAVE` and `FORGET` can't.
- `REFRESH` is never a step for `BACK`, and adds or removes none. So if it drops the filter that I added last, the next `BACK` gives the filters that I already have.
- A step that `BACK` is refused for stays the latest, so `BACK` can't reach the steps before it until its choice comes back.
- The limit of 256 on the choices that a session's steps and saved selections lack is only checked by a `REFRESH` that would move it. The current filters don't count. If the steps alone are over it, `FORGET` can't help, but `BACK`, later changes or `OPEN` can.
- `dropped` is only about the current filters. A dropped filter isn't selected again when its choice comes back.
- Saving under a name that's in use replaces that selection.
- Saved selections end with their session, also when it expires.
- The catalog is a file that the operator replaces.
- A snapshot's name is a hash of the file, and reloading an unchanged file makes no new snapshot. Going back to an earlier file does, under the earlier name, and `REFRESH` moves a session to it.
- A reload runs beside the requests until half of the memory is in use, or it has been kept from running for a second. Then it starts again alone, and requests wait for each attempt. Those that waited are carried out before any snapshot expires.
- README.md's rule for what fits is only applied at the start. A reload takes any catalog that it can load, which for most catalogs needs far more memory than serving them.
- A snapshot that expired early stays expired, even if the reload then fails. A bad file that runs out of memory before its fault is found counts as one that doesn't fit.
- A client may pause for a minute while it reads a reply, even if memory is short. Its reply keeps its memory meanwhile, even if its session expires or a reload needs the room, since rule 15 forbids cutting it off. The reload is tried again later.
- One address has no limit on its share of the memory.
- A command whose arguments aren't UTF-8 gets `bad_arguments`.
