# Reviews

Both bugs below have been mended. So have three of the first review's cases: a late move that made stock out
of nothing, a sell-out that became a loss, and goods that were counted twice. The other cases stand.

## 2027-01-07, at 8421cb2

One bug was found, in the estimate of lost sales. All of this was tried on the built server.

### Bug: a sale in a check's own hour leaves the whole silence before it confirmed as lost

**Input.** A store is always open, and has 100 customers an hour. Jam costs 1.
1. At hour 0, 8 of jam are delivered to the shelf.
2. It sells 2 in each of hours 0 to 2, and nothing in hours 3 to 8. Its record is (2, 0).
3. During hour 9, a clerk finds (0, 0). `GET /lost-sales` confirms 12 units, as it should so far.
4. When hour 9 is over, its upload has 2 of jam. Nothing was delivered or moved in that hour.

**Right answer.** No loss is confirmed. The clerk found no jam anywhere, so the last two sold before the
check, and were there all through hours 3 to 8. NOTES.md says that a silence starts again at each sale,
that a count's own hour's "full sales still count for pace, silence and hints", and that uploads entered
after a check still change its estimate. README.md said that a loss starts from "a later sale".

**What it did.** `GET /lost-sales` still confirms 12 units. With the same sales, and the check made
just after hour 9 instead, it confirms 0, whether the upload is entered before that check or after.

### For the owner to decide

README.md or NOTES.md allows each of these, but they could mislead a store.

- **A late move can make stock out of nothing.** With a record of (6, 6), a move of 600 to the back room,
  dated 30 hours ago, gets 409. After a check finds `{"shelf": 4}`, the same move is accepted, and the
  stock is (4, 606). The store only ever received 18. Should such a move have a limit?
- **A check during a gap in the uploads can turn a plain sell-out into a confirmed loss.** Jam sells 2
  an hour and has 6 left, which all sell in one hour, and 36 silent hours follow. If those uploads come
  before a clerk finds (0, 0), nothing is lost. If they come after, 72 units are confirmed lost, and the
  check shows 6 as missing. NOTES.md mentions only the effect on the pace.
- **A move that's entered after a check of the shelf alone can make the pace far too fast.** (6, 6) are
  delivered, the back room's 6 are shelved, and 6 sell in three hours. After 35 silent hours, 6 more are
  delivered to the back, and two hours later a clerk finds `{"shelf": 6}`. With the move entered on
  time, the pace is 6 per 4,000 customers. Entered after the check, with its true `at`, it's 6 per 500.
- **A check of the shelf alone counts goods twice if they were shelved and never entered.** The record
  was (-4, 12), as it is when that has happened. `{"shelf": 8}` made it (8, 12), with no warning. Should
  a shelf whose record is below zero call for a look in the back?
- **A move to the back room in a count's own hour can leave the shelf below zero.** A clerk finds 5, and
  moves all 5 to the back. That hour's upload has 5, which can only have sold before the count. The
  shelf's figure ends at -5.
- **Restocking without a check drops the loss from the report.** With a record of (0, 6) and 6 units
  suspected lost, a move of 6 to the shelf leaves nothing suspected and nothing confirmed.
- **Writing a product off confirms its whole silence as lost sales.** One jar on the record and 37
  silent hours confirmed 74 units. There's no way to say that a product was dropped on purpose.

### Tried, and found right

- A separate model of the checklist agreed on 24 random stores, with deliveries and uploads in shuffled
  order, closures, mixed baskets, and clock changes in five time zones, including Lord Howe's.
- Both kinds of check across the real end of an hour, with moves before and after, and a corrected upload.
- Bad and odd `found` values, text, prices, time zones and page cursors, and dates up to the year 10000.
- Each role, a stranger, a closed account and another store's ids. Sixteen checks at once, and eight
  moves at once under one `Idempotency-Key`.
- Killing the server during a 50,000-line upload, and then repeating that upload and an earlier check.
- 30,000 products with 2.5 million lines of sales got a checklist in 4 to 6 seconds, or 10 for the top
  50 with all in one family. Eight 50,000-line uploads at once were all saved, in 48 seconds. Moves that
  waited behind them got 503 after 30 seconds, and changed nothing.

## 2027-01-07, second review, at 267f778

One more bug was found, in how long a new store waits for its lists. The first review's bug is still open.

### Bug: a store that joins a large database gets 504 for its checklist and its report

**Input.** The built server, on four cores and Postgres 15 with its default settings. All of the data was
sent through the routes.
1. Other stores already have 8.4 million lines of sales. The largest has 50,000 products and 5.6 million
   lines, and the next has 521 products and 2.5 million. Postgres has just analyzed them, unprompted.
2. A new store is added, of the size that README.md times: 30,000 products, one delivery, and 672 hourly
   uploads of about 770 lines each, which come to 519,000.
3. The server is started afresh. That store calls `GET /checklist` and `GET /lost-sales`, one at a time,
   with nothing else going on.

**Right answer.** Both come in a few seconds. README.md gives two to three for a store of this size, and
the other stores' sales are no part of its answer.

**What it did.** Five of seven calls ran for 60 seconds and got 504, "the request took too long". The
other two took 3 and 4 seconds. Before the fresh start, two of eight calls took over 30 seconds. A new store
of just 4,000 products and 100,000 lines took 39, 0.4, 40 and 0.3 seconds for the same checklist.

**To see it again.** It was still so 17 minutes after the last upload. After `analyze sale` by hand, six of
six calls to a fresh server took about 3 seconds. Postgres does that itself only once a tenth of the table
has changed, so load less than that in step 2. It didn't happen where the other stores had only 130,000 or
519,000 lines.

### For the owner to decide

README.md or NOTES.md allows each of these, or doesn't say.

- **A mistaken check leaves its loss in the report for good.** Jam has a record of (6, 6) and 37 silent
  hours. A clerk enters (0, 6), and at once puts it right with (6, 6). The stock is mended, but 74 units stay
  confirmed as lost, and no route takes them back.
- **A handheld with a slow clock loses the restocking that follows a check.** A check finds (0, 6). A move
  of 6 to the shelf is sent next, with an `at` that's 30 seconds slow. It gets 200, and the stock stays (0, 6).
- **A product that's back after a month away stops being watched if it sells a little.** Jam sold 20 an
  hour, and was sold out for 31 days. Then 200 are delivered. If none sell in 40 hours, it's listed. If 40
  sell in the first two hours, without `baskets`, and none in the other 38, it isn't, and an empty shelf
  confirms no loss.
- **One store can hold up the others.** While the 50,000-product store had 20 checklists asked for at once,
  six of them got 504, and so did another store's `GET /products/:sku`, after 30 seconds. Twelve at once all
  came, in 36 to 50 seconds. Twenty moves that waited for a long delivery held up the other store for 6.
- **A closed account's checks lose their author's name.** `GET /checks` gives only `account_id`, and
  `GET /accounts` no longer lists that account.

### Tried, and found right

- A separate model, which this time had both kinds of check, the hints and the lost sales, agreed with all
  17,707 replies for 11 simulated stores over 40 days each. They had theft, substitutes, late and corrected
  entries, missing uploads, closures, and changes of price and of the clocks. That ran on a test's clock, and
  everything else on the built server. The model follows README.md on a sale in a check's own hour.
- An upgrade from the first finished build (1b1be9b), killed during each of its two index builds. It then
  finished, and gave the same checklist, report, checks and stock as before.
- Two copies of the server on one database, with 800 racing and repeated writes. Also 600 moves, retried under
  their keys while the database's connections were cut eight times. Each counted once.
- One `Idempotency-Key` used by two accounts and two stores, misspelled and repeated fields, odd forms of
  time, empty opening hours, and the example in README.md as it's written.
- 50,000 products with 5.6 million lines got a checklist in 15 seconds. A suspect that was silent for 200
  days, in a family of 520 that each sold in every hour, got one in 6.5.
