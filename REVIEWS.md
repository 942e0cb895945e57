# Reviews
The bugs in the two reviews below have since been fixed, and their questions settled.

## 2027-01-06, at bb11f9b
I found one bug, which needs very large sessions and little spare memory. I found no wrong total, count, suggestion, page or `dropped`.

### Bug: `REFRESH` runs the server out of memory, which loses sessions and keeps out new catalogs
**Input.** All of it is within README.md's limits.
1. Start with `STET_MEMORY=64M`, on a catalog with `"price_bands":[5000]`, `"facets":[{"name":"tag"}]` and 100 products. Product k, from 0 to 99, has one variant at the price 1, and the 50 tags numbered 50k to 50k+49. A tag is its number, padded with zeros to 500 bytes.
2. A bystander sends `OPEN`. Its `COUNTS` works.
3. Twenty other clients send `OPEN`, and then for each k: `CLEAR`, `ADD price 0-4999`, `ADD tag` with each of product k's tags, and `SAVE s<k>`. Every request succeeds.
4. Publish the catalog with `"price_bands":[6000]`, and every price at 2. It loads, and the server uses 22 MB.
5. The twenty send `REFRESH`, one at a time, and then so does the bystander.
6. Publish it with every price at 3. The bystander sends `COUNTS`.

**The right answer.** Each `REFRESH` moves its session and reports `price 0-4999` as dropped, as the ticket says. At the least it gets a reply, since README.md lists the reasons for closing a connection, and lack of memory comes with `server_full`. The catalog in step 6 loads, since it's no larger than the two before it, and the bystander gets its counts.

**What it did.**
- Seven of the twenty connections were closed with no reply, so those shoppers lost their filters, steps and saved selections. The log says `task stopped: Memory`, and the server used 60 MB.
- The catalog in step 6 hadn't loaded after 70 seconds, so every new shopper got the old prices. It loaded once the other thirteen had disconnected.
- The bystander's `COUNTS` got `server_full`.

With the band left at 5000, the same steps all succeed, in 24 MB. The names needn't be long: with tags of 20 bytes, 255 in each selection, and 510 products, 34 of 40 sessions were closed, and the next catalog was kept out too. README.md says that such a session can outgrow its 512 KB, but not that sessions are lost, or that other shoppers pay for it.

### For the owner to decide
These are gaps that README.md or NOTES.md names, and that could hurt a shopper.
- **One missing choice blocks `BACK`, and a whole saved selection.** This is the open question in NOTES.md. Add size M, price 0-4999 and color red, `SAVE mine`, publish with the band at 6000, and `REFRESH`. Now `RESTORE mine` and every `BACK` get `no_such_choice`. The step with just size M is still valid, but `BACK` can't reach it. The refusal doesn't say which choice is missing, and no command shows what `mine` holds. That lasts for the rest of the session, unless the old band comes back.
- **A bad file can end older sessions without being published.** With 64 MB, I published 200,000 products with the file's last ten bytes cut off. It was refused, but a session that was one snapshot behind got `expired` from its next `REFRESH`, and so lost its saved selections. One on the newest snapshot went on.

### What else I tried, on the built server
- **Answers.** 90,000 random requests, from three sessions at a time and across about 1,700 reloads, all got the replies of a model that I wrote for this review. Facets, `match`, bands and `choice_order` changed, earlier files came back, and sessions expired. Catalogs had 0 to 130 products, with many ties and odd names.
- **Files.** One cut short, empty, doubled, removed and put back, or rewritten in place. Swapped links to a file and to a folder, and a replaced folder. Repeated keys, a byte order mark, fractions and the largest price.
- **Lines.** The edges of each limit on a line, a name and a page, tabs, CR LF, and bytes that aren't UTF-8.
- **Callers at once.** With 64 MB, 24 clients refreshed, counted and paged through 30 reloads, and 10 more that ran out of memory. None got an error. A shutdown with 500 requests waiting answered them all, and a restart gave the same snapshot name.
- **Size.** With one product of 500,000 variants, and 100,000 price bands, `COUNTS` took 0.2 s. The slowest case was 100,000 products that each pass 255 `all` filters, and a 256th filter that finds nothing. There a `REFRESH` took 3.6 s, even on the newest snapshot.
- **Two other named gaps did no harm here.** With 64 MB, 50 clients that left large replies unread held up another's `COUNTS` for 1.3 s, but didn't get it refused. After 300 reloads, the largest catalog that fit was the same, to within 1,000 products in 65,000.

## 2027-01-07, at 80fceb1
The last review used small catalogs when memory was short. This one mostly tried reloading README.md's large catalog while shoppers search it, on a machine with four cores. I found three bugs, all about memory. I read the code for wrong answers and saw none, but didn't repeat the comparison with a model.

The first two use this catalog, which has README.md's 100,000 products and 500,000 variants. To publish a new version, I added a space to its end and renamed it into place.

    {"price_bands": [5000], "products": [
      {"id": f"p{n}", "name": f"Item {n}", "category": f"cat {n % 300}", "variants": [
        {"sku": f"p{n}-{j}", "color": f"color {(5 * n + j) % 2000}", "size": f"s{j}",
         "price": (n * 7919 + j) % 20000} for j in range(5)]}
      for n in range(100000)]}

### Bug: while the server is busy, sessions on older snapshots keep out a new catalog, and nothing is logged
**Input.**
1. Start with `STET_MEMORY=2G`, which is what README.md advises for this catalog.
2. Six times, have a new client send `OPEN` and stay connected, then publish a new version and wait for it to load.
3. Eight other clients send `OPEN`, and then `PAGE price 1` over and over. Each reads its reply before it asks again.
4. Publish a new version, and see which snapshot `OPEN` gives.

**The right answer.** The new one, within a few seconds. Rule 8 in NOTES.md says that sessions on older snapshots never keep out a catalog that would load without them. This one loads in about 3 s if you leave out step 2 or step 3, or allow 4 GB.

**What it did.** After three minutes, `OPEN` still gave the old snapshot, so shoppers went on getting the old prices. The log had no new line, no snapshot expired early, and every `PAGE` was answered within 0.1 s. The catalog loaded 0.8 s after the eight stopped.
- With random values in a catalog of the same size, I waited five minutes, and a SIGHUP didn't help. It loaded 0.7 s after the six idle clients left, with the eight still paging. Five idle clients were enough to keep it out, and with 1 GB so was one.
- It also happened with the catalog of test/large_catalog.py at 2 GB, and with that of test/own_facets.py at README.md's 4 GB and seven idle clients. I waited 20 and 40 seconds for those.
- It takes a server that's kept busy. With three clients paging, the wait was 3.5 s, and with four it was 5 to 12 s. With 100 that each paused about a second between page views, it was 3 s.

### Bug: a reload that expires an old snapshot early can also disconnect a shopper on the newest
**Input.**
1. Start with `STET_MEMORY=1G`.
2. One shopper sends `OPEN` and `SAVE mine`, and then `REFRESH` and `PAGE price 1` over and over, reading each reply. If it's disconnected, it connects and sends `OPEN` again.
3. Twelve times, have a new client send `OPEN` and stay connected. Then publish a new version, send SIGHUP, and wait for it to load.

**The right answer.** The shopper gets every page, and keeps its session. README.md says that when memory is short, the oldest snapshot expires, the newest never does, and a large reply waits for its share or gets `server_full`. It warns that no memory is reserved for a search, but names only `REFRESH` as able to close a connection with no reply. This session is tiny, and its reply has 20 products.

**What it did.** Every version loaded, and nine snapshots expired early. But the shopper's connection was reset six times, each time with no reply to a `PAGE`, which loses its filters, steps and saved selections. Without the idle clients, it was never reset.
- With random values in a catalog of the same size, it was reset 26 times in 30 reloads, and the log said `task stopped: Memory` of a task that was using 5 MB. Twenty shoppers who each paused about a second between pages were reset 6 times in 25 reloads.
- It depends on how the catalog fits the limit. There were 9 resets at 800 MB and 11 at 900 MB, but none at 1,200 or 1,400 MB. With the catalog of test/large_catalog.py, there was one at 900 MB, and none at the other four limits.

### Small bug: pages of names with many control characters get connections reset
**Input.** Start with `STET_MEMORY=64M`, on 1,000 products whose names are each 2,000 copies of U+0001. That's allowed, though no real shop is likely to have it. Thirty clients send `OPEN` and `PAGE name 1 1000` at once, and read their replies.

**The right answer.** Each gets its 12 MB page or `server_full`, as README.md says of large replies. All thirty got their pages when the names were 2,000 letters or quotation marks. So they did with 12,000 letters and 128 MB.

**What it did.** Twelve or thirteen of the thirty were reset with no reply, and the log said `task stopped: Memory`.

### For the owner to decide
- **Should the server refuse to start on a catalog that's over its memory limit?** README.md says that the catalog has to fit, but not what happens if it doesn't. With the catalog above and 64 to 160 MB, the server logs a warning, prints `listening`, and stays up. `OPEN` got no reply in the 8 s that I waited, even after I'd published a catalog of four products. So a file that a reload safely refused can take the shop down at the next restart, with a process that still looks alive.

### What else I tried, on the built server
- **Files that don't fit.** Thirteen failed reloads of 250,000 or 500,000 products, with 1 or 2 GB, never disturbed a shopper who was paging on the newest snapshot.
- **Changes at a bad time.** A good file loaded within 3 s after a bad one had been there for a minute or two. One that was published during the load of another took under 5 s. A SIGTERM during a load ended the server cleanly.
- **Many callers.** With 2 GB, 1,500 clients asked for `PAGE` or `COUNTS` at once, as did 900 with 1 GB, and all were answered within 6 s.
- **Leaks.** Memory didn't grow over a million requests on one connection, or over 20,000 short connections. With 400 MB, 300 clients each read a 5 MB reply and stayed connected, and the server used under 100 MB.
- **Timeouts, on the real clock.** A silent client was closed at 30 minutes despite reloads, and a blank line kept another open. An unfinished line was closed at 30 s. Lines that were half sent when their snapshot expired got the right replies.
- **Text that looks like something else.** Values and saved names such as `HTTP/1.1`, `OPEN`, `null`, pieces of JSON, and Unicode spaces and line breaks all came back exactly.
- **A long search.** The last review's slowest case took 24 s with 400,000 products, and still got the right reply.
