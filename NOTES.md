# Notes

README.md explains the terms.

## Rules that must always hold
1. Closed hours and missing sales uploads never count as silence.
2. Suspicion alone never changes a stock figure.
3. A confirmed check changes the stock by exactly the difference found.
4. With equal silence and traffic, a faster seller ranks as more suspicious, and is never left out of
   the suspects while a slower one is in, provided that it has a pace and stock. Faster means in more
   baskets per customer, or in as many with more units.
5. Nothing is counted twice: not a repeated upload, not a repeated delivery, and not a late report of
   something that a clerk's count already included, apart from sales in the count's own hour.
6. Nobody sees or changes another store's data, and only managers see the report of lost sales.
7. A product's movements add up to its stock, and the difference saved with a check is the change that
   it made. Movements and checks are never rewritten, and a check doesn't repair a stock figure that was
   edited by hand in the database.
8. Between two counts of a product, the same accepted deliveries, moves and final uploads give the same
   stock, silence and pace, in whatever order they're entered.
9. The sales of the hour of a product's last count follow the count, but never take off more than what it
   found on the shelf plus what was put there later in that hour, nor more than was sold. If a delivery or a
   move that's entered afterward raises that limit, the sales that then come off are a movement of their own,
   dated at the hour's end. The hour's full sales still count for pace, silence and hints.
10. Baskets never change a stock figure or make a movement.
11. A store that never sends baskets is judged by its units alone: `expected_baskets` equals
    `expected_units`, and each unit is a basket in every other answer.
12. A check of the shelf alone, which leaves out `found.back` or gives it as null, never changes the back
    room's figure. It's a count like any other for silence, pace and the sales of its own hour.
13. The back room never gains more by late moves than the shelf's record had. Take a move to the back room
    that's dated before a check of the shelf alone, and after the last count of both places. It may take no
    more than the shelf's figure that the first check from its `at` on was shown, less the net amount that
    other moves have brought to the back room, if they're dated between that check and the count before it,
    and were entered after that check.
14. A check confirms no loss while the total of the record that it was shown, less the sales entered after
    it for whole hours between the product's previous count and it, is zero or less. Corrections count, up
    or down, and late deliveries and moves don't. The previous count may be of either kind, and its own
    hour isn't one of those hours.
15. Withdrawing a loss never changes a stock figure, a movement or a saved check. It's worked out for each
    report, so it covers old checks, and a correction can bring a loss back.
16. A store's checklist and report take about as long as if it were alone in the database, from its first
    day, with no upkeep by hand.

## Other rules
Stock
- Sales may take the shelf's figure below zero. Returns aren't taken: count them.
- A move of more than the record now has there gets 409 `not_enough`, whatever its `at`, unless that
  place has been counted since.
- A delivery's reference can be used once in a store, and then gets 409 `already_delivered`.
- A late entry is listed among the movements, with a change of zero in each place that was counted.
- If an older build took a count's own hour off in full, against rule 9, the record stays too low until the
  next count, a correction of the product's units in that hour, or a late entry of goods shelved in it.
  Repeating the upload, even with other baskets, doesn't mend it.
- A store's writes take turns, so a move or a check waits while a long upload is being saved.
- Stores may share id counters, so a gap in ids shows how many rows the others added.

Checks
- Any product may be checked, listed or not. That's also how to enter opening stock, or to write off
  a product that's no longer sold.
- A check that needs `found.back` and lacks it gets 400 for that field. That goes by its `recorded`, before
  its SKU or the stored record is looked at.
- A check gets 409 `record_changed` if either figure is no longer what the clerk was shown, even if
  it's of the shelf alone.
- A check's `note` has 1 to 1,000 characters.

Sales and hours
- A time that's out of range gets 400 for its field. One after the year 9999 that an older build saved stays
  until it's replaced or removed.
- An hour's customers are those who paid in it.
- An upload is the whole of its hour, and a second one replaces it. One with an unknown or a repeated
  SKU, or with sales and no customers, is refused whole, and its hour stays missing.
- A line's `baskets` is a whole number, and null means none. A bad one gets 400 for that field.
- A second upload replaces the hour's baskets too, even if a count had seen that hour. A line that's
  sent again without them has none, as do sales that were saved before there were baskets.
- Hours begin on the hour by the store's own clock, and opening hours are whole hours. A store's time
  zone can't be changed, and its first opening hours also cover its past.
- A sale in a closed hour still changes the stock and ends a silence, but isn't part of the pace.

Suspicion
- An entry that a count had already seen starts no silence, and that goes for a corrected upload too. So an
  upload after a count shows no earlier sell-out, and those sold-out hours slow the pace, for up to four weeks.
  A saved check keeps what it showed about the shelf.
- If only the shelf was counted, a late entry's change to the back room is part of the record at its own date.
  A delivery there can then be a sighting, but a move there never is.
- A pace's four weeks end at the product's last sale, or at a later check that found it on the shelf while its
  record had stock.
- `chance_of_silence` goes by the expected baskets. Rounding for display decides neither who is a suspect
  nor their order.
- A product of the same family is named in a hint if its record is below zero, or if it sold three
  standard deviations, and at least three, above its pace in the silence, in both units and baskets. The
  advice gives units, and at most three are named.
- A similar product's lines without baskets, in a silence, are converted at its pace's own rate, whatever
  the silence's other lines give, and rounded up once. So if its pace has fewer than three given baskets,
  one customer's 24 units on a line without `baskets` still name it.
- A hint doubts a delivery only once a whole open, uploaded hour with customers has followed it.

Lost sales
- An empty shelf confirms a loss whenever the product had a pace and recorded stock, whether or not it was
  listed. A check that was shown no stock never does, even if a correction later takes sales back.
- A confirmed loss is valued at the price of the check's moment, and reported on the check's day, by the
  store's clock.
- Uploads and closures that are entered after a check still change its estimate. But it never starts earlier
  than the check saved, whatever is corrected.
- A check confirms no loss while its own hour's sales are more than it found in both places, plus what
  deliveries and counts added to the total later in that hour. Moves make no difference. A count that lowers
  the total adds nothing, and takes nothing off.
- Nothing is taken off for customers who bought something else, and nothing is counted while the
  record has no stock. A report's totals cover every product, and its lists have the 100 costliest.
