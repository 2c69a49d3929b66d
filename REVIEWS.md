# Reviews

## 2027-01-07, at 8421cb2

One bug was found, in the estimate of lost sales. All of this was tried on the built server.

### Bug: a sale in a check's own hour leaves the whole silence before it confirmed as lost

**Input.** A store is always open, and has 100 customers an hour. Jam costs 1.
1. At hour 0, 8 of jam are delivered to the shelf.
2. It sells 2 in each of hours 0 to 2, and nothing in hours 3 to 8. Its record is (2, 0).
3. During hour 9, a clerk finds (0, 0). `GET /lost-sales` confirms 12 units, as it should so far.
4. When hour 9 is over, its upload has 2 of jam. Nothing was delivered or moved in that hour.

**Right answer.** No loss is confirmed. The clerk found no jam anywhere, so the last two sold before the
check, and were there all through hours 3 to 8. NOTES.md says that a silence starts again at each sale,
that a count's own hour's "full sales still count for pace, silence and hints", and that uploads entered
after a check still change its estimate. README.md said that a loss starts from "a later sale".

**What it did.** `GET /lost-sales` still confirms 12 units. With the same sales, and the check made
just after hour 9 instead, it confirms 0, whether the upload is entered before that check or after.

### For the owner to decide

README.md or NOTES.md allows each of these, but they could mislead a store.

- **A late move can make stock out of nothing.** With a record of (6, 6), a move of 600 to the back room,
  dated 30 hours ago, gets 409. After a check finds `{"shelf": 4}`, the same move is accepted, and the
  stock is (4, 606). The store only ever received 18. Should such a move have a limit?
- **A check during a gap in the uploads can turn a plain sell-out into a confirmed loss.** Jam sells 2
  an hour and has 6 left, which all sell in one hour, and 36 silent hours follow. If those uploads come
  before a clerk finds (0, 0), nothing is lost. If they come after, 72 units are confirmed lost, and the
  check shows 6 as missing. NOTES.md mentions only the effect on the pace.
- **A move that's entered after a check of the shelf alone can make the pace far too fast.** (6, 6) are
  delivered, the back room's 6 are shelved, and 6 sell in three hours. After 35 silent hours, 6 more are
  delivered to the back, and two hours later a clerk finds `{"shelf": 6}`. With the move entered on
  time, the pace is 6 per 4,000 customers. Entered after the check, with its true `at`, it's 6 per 500.
- **A check of the shelf alone counts goods twice if they were shelved and never entered.** The record
  was (-4, 12), as it is when that has happened. `{"shelf": 8}` made it (8, 12), with no warning. Should
  a shelf whose record is below zero call for a look in the back?
- **A move to the back room in a count's own hour can leave the shelf below zero.** A clerk finds 5, and
  moves all 5 to the back. That hour's upload has 5, which can only have sold before the count. The
  shelf's figure ends at -5.
- **Restocking without a check drops the loss from the report.** With a record of (0, 6) and 6 units
  suspected lost, a move of 6 to the shelf leaves nothing suspected and nothing confirmed.
- **Writing a product off confirms its whole silence as lost sales.** One jar on the record and 37
  silent hours confirmed 74 units. There's no way to say that a product was dropped on purpose.

### Tried, and found right

- A separate model of the checklist agreed on 24 random stores, with deliveries and uploads in shuffled
  order, closures, mixed baskets, and clock changes in five time zones, including Lord Howe's.
- Both kinds of check across the real end of an hour, with moves before and after, and a corrected upload.
- Bad and odd `found` values, text, prices, time zones and page cursors, and dates up to the year 10000.
- Each role, a stranger, a closed account and another store's ids. Sixteen checks at once, and eight
  moves at once under one `Idempotency-Key`.
- Killing the server during a 50,000-line upload, and then repeating that upload and an earlier check.
- 30,000 products with 2.5 million lines of sales got a checklist in 4 to 6 seconds, or 10 for the top
  50 with all in one family. Eight 50,000-line uploads at once were all saved, in 48 seconds. Moves that
  waited behind them got 503 after 30 seconds, and changed nothing.
