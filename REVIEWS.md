# Reviews

## 2027-01-06, at bb11f9b
I found one bug, which needs very large sessions and little spare memory. I found no wrong total, count, suggestion, page or `dropped`.

### Bug: `REFRESH` runs the server out of memory, which loses sessions and keeps out new catalogs
**Input.** All of it is within README.md's limits.
1. Start with `STET_MEMORY=64M`, on a catalog with `"price_bands":[5000]`, `"facets":[{"name":"tag"}]` and 100 products. Product k, from 0 to 99, has one variant at the price 1, and the 50 tags numbered 50k to 50k+49. A tag is its number, padded with zeros to 500 bytes.
2. A bystander sends `OPEN`. Its `COUNTS` works.
3. Twenty other clients send `OPEN`, and then for each k: `CLEAR`, `ADD price 0-4999`, `ADD tag` with each of product k's tags, and `SAVE s<k>`. Every request succeeds.
4. Publish the catalog with `"price_bands":[6000]`, and every price at 2. It loads, and the server uses 22 MB.
5. The twenty send `REFRESH`, one at a time, and then so does the bystander.
6. Publish it with every price at 3. The bystander sends `COUNTS`.

**The right answer.** Each `REFRESH` moves its session and reports `price 0-4999` as dropped, as the ticket says. At the least it gets a reply, since README.md lists the reasons for closing a connection, and lack of memory comes with `server_full`. The catalog in step 6 loads, since it's no larger than the two before it, and the bystander gets its counts.

**What it did.**
- Seven of the twenty connections were closed with no reply, so those shoppers lost their filters, steps and saved selections. The log says `task stopped: Memory`, and the server used 60 MB.
- The catalog in step 6 hadn't loaded after 70 seconds, so every new shopper got the old prices. It loaded once the other thirteen had disconnected.
- The bystander's `COUNTS` got `server_full`.

With the band left at 5000, the same steps all succeed, in 24 MB. The names needn't be long: with tags of 20 bytes, 255 in each selection, and 510 products, 34 of 40 sessions were closed, and the next catalog was kept out too. README.md says that such a session can outgrow its 512 KB, but not that sessions are lost, or that other shoppers pay for it.

### For the owner to decide
These are gaps that README.md or NOTES.md names, and that could hurt a shopper.
- **One missing choice blocks `BACK`, and a whole saved selection.** This is the open question in NOTES.md. Add size M, price 0-4999 and color red, `SAVE mine`, publish with the band at 6000, and `REFRESH`. Now `RESTORE mine` and every `BACK` get `no_such_choice`. The step with just size M is still valid, but `BACK` can't reach it. The refusal doesn't say which choice is missing, and no command shows what `mine` holds. That lasts for the rest of the session, unless the old band comes back.
- **A bad file can end older sessions without being published.** With 64 MB, I published 200,000 products with the file's last ten bytes cut off. It was refused, but a session that was one snapshot behind got `expired` from its next `REFRESH`, and so lost its saved selections. One on the newest snapshot went on.

### What else I tried, on the built server
- **Answers.** 90,000 random requests, from three sessions at a time and across about 1,700 reloads, all got the replies of a model that I wrote for this review. Facets, `match`, bands and `choice_order` changed, earlier files came back, and sessions expired. Catalogs had 0 to 130 products, with many ties and odd names.
- **Files.** One cut short, empty, doubled, removed and put back, or rewritten in place. Swapped links to a file and to a folder, and a replaced folder. Repeated keys, a byte order mark, fractions and the largest price.
- **Lines.** The edges of each limit on a line, a name and a page, tabs, CR LF, and bytes that aren't UTF-8.
- **Callers at once.** With 64 MB, 24 clients refreshed, counted and paged through 30 reloads, and 10 more that ran out of memory. None got an error. A shutdown with 500 requests waiting answered them all, and a restart gave the same snapshot name.
- **Size.** With one product of 500,000 variants, and 100,000 price bands, `COUNTS` took 0.2 s. The slowest case was 100,000 products that each pass 255 `all` filters, and a 256th filter that finds nothing. There a `REFRESH` took 3.6 s, even on the newest snapshot.
- **Two other named gaps did no harm here.** With 64 MB, 50 clients that left large replies unread held up another's `COUNTS` for 1.3 s, but didn't get it refused. After 300 reloads, the largest catalog that fit was the same, to within 1,000 products in 65,000.
