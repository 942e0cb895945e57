# Notes

## Open questions
- **What does a second choice in the same facet do?** The spec doesn't say. Here it widens the search: red and blue finds products that come in either. So once red is selected, the count beside blue is the number that are red *or* blue, since that's what selecting it returns. Many shops show only the blue ones there, which would break the spec's rule about counts.
- **Where does the catalog come from?** The spec has no command that changes it. Here it's a file that the operator replaces, and clients can only read, so there's no sign-in.
- **How long does a selection stay saved?** Here it belongs to its session, and ends with it.

## Rules that must always hold
1. The count beside a choice is the number of products that I get by selecting it.
2. A product matches red and large only if one of its variants is both.
3. A product is counted and listed once, however many of its variants match.
4. When nothing matches, I'm told every filter whose removal alone would find something, and no other.
5. Paging shows me each matching product exactly once, in the order that I asked for.
6. Stepping back, or restoring a saved selection, gives me exactly the filters that I had.
7. The catalog that I opened never changes under me, and no other session changes my results.
