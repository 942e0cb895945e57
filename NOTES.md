# Notes

## Rules that must always hold
1. Wherever there's a number beside a choice, I can select it, and I get that many products.
2. A product matches red and large only if one of its variants is both. If I select waterproof and hooded in an `all` facet, I'm shown it exactly when one variant has both and passes my other filters.
3. Each matching product is counted once, and paging shows it once, in the order that I asked for. That's so however many of its variants match, and however many of the selected values it has.
4. When nothing matches, I'm told every filter whose removal alone would find something, and no other.
5. Stepping back, or restoring a saved selection, gives me exactly the filters that I had.
6. Only my own `OPEN` or `REFRESH` moves me to another snapshot. Until then my catalog never changes under me, nor do its facets, their `match` or their order, and no other session changes my results.
7. `REFRESH` drops a filter only if the new snapshot lacks that choice, and tells me of each one. My totals, counts and pages are then those that a new session there would get with the filters that I'm shown.
8. Sessions on older snapshots never keep out a catalog that would load without them, however busy the server is.
9. Neither a reload that fails nor making room for one ever costs me a session on the newest snapshot.
10. A blank line that's within the limits on any line never changes or ends my session.
11. What's proved for category, color, size and price is proved for the shop's own facets too.
12. Lack of memory never closes my connection without a reply.

## Other rules

### The catalog
- A file is refused if it has an unknown field. It may repeat a SKU, and `null` is the same as leaving out `color`, `size` or `attributes`.
- Naming a facet that `attributes` or `choice_order` may not name gets the file refused, even with an empty list.
- A product with no variants is accepted, and never matches. A variant with no value in a facet matches only while that facet has no filter.
- Values are compared exactly, so `Red` and `red` are two choices. Only a request's first word ignores case.
- A snapshot's name is a hash of the file, and reloading an unchanged file makes no new snapshot. Going back to an earlier file does, under the earlier name, and `REFRESH` moves a session to it.

### Answers
- `COUNTS` includes choices whose count is 0, and lists facets in the order of `FACETS`. Price bands go from the lowest, and are named by their range. In the order of first mention, a product's values come before its variants'.
- A selected choice's count is the current total, since adding it again changes nothing.
- Names are sorted by their lower-case form's code points, and then by id. Equal prices go by name, in both directions. Of a product's equally cheap variants, the file's first is shown.
- A page after the last is empty, and isn't an error.
- Before `OPEN` or after expiry, a request that's otherwise well formed gets `not_open` or `expired` whatever word it gives as a facet. A malformed one, such as `COUNTS` with two words, still gets `bad_arguments`.

### Steps and saved selections
- A request that leaves the filters as they were isn't a step. `CLEAR` and `RESTORE` can be undone, but `SAVE` and `FORGET` can't.
- Saving under a name that's in use replaces that selection. Saved selections end with their session, also when it expires.
- `REFRESH` adds no step and removes none. So if it drops the filter that I added last, the next `BACK` gives the filters that I already have.
- After `REFRESH`, a session has its new snapshot's facets and `match`, and expires with that snapshot. Its filters stay even if they now find nothing, and a dropped one isn't selected again when its choice comes back.
- A step that `BACK` is refused for stays the latest, so `BACK` can't reach the steps before it until its choice comes back.
- The limit on missing choices is only checked by a `REFRESH` that would move the session, and the current filters don't count.

### Short memory
- A reload counts as crowded once half of the memory is in use, or it has been kept from running for a second. The requests that waited for an attempt are carried out before any snapshot expires.
- A snapshot that expired early stays expired, even if the reload then fails. A bad file that runs out of memory before its fault is found counts as one that doesn't fit.
- An unread reply keeps its memory even if its session expires or a reload needs the room, since rule 12 forbids cutting it off. The reload is tried again later.
- A client that closes its sending side while its reply waits for memory gets `server_full`.
