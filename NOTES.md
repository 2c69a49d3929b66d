# Notes

## Rules that must always hold
1. Closed hours and missing sales uploads never count as silence.
2. Suspicion alone never changes a stock figure.
3. A confirmed check changes the stock by exactly the difference found.
4. With equal silence and traffic, a faster seller ranks as more suspicious, and is never left out of
   the suspects while a slower one is in. Faster means in more baskets per customer, or in as many with
   more units.
5. Nothing is counted twice: not a repeated upload, not a repeated delivery, and not a late report of
   something that a clerk's count already included, apart from sales in the count's own hour.
6. Nobody sees or changes another store's data, and only managers see the report of lost sales.
7. A product's movements add up to its stock, and the difference saved with a check is the change that
   it made. Movements and checks are never rewritten.
8. Between two counts of a product, the same accepted deliveries, moves and final uploads give the same
   stock, silence and pace, in whatever order they're entered.
9. Sales in a count's own hour never take off more than what it found on the shelf plus what was put
   there later in that hour, nor more than was sold.
10. Baskets never change a stock figure or make a movement.
11. A store that never sends baskets is judged by its units alone: `expected_baskets` equals
    `expected_units`, and each unit is a basket in every other answer.
12. A check of the shelf alone never changes the back room's figure.
13. The rules for a check of the shelf alone change no answer to a store whose checks all give both
    figures, apart from `back_counted`.
14. A store's checklist and report take about as long as if it were alone in the database, from its first
    day, with no upkeep by hand.
15. A check confirms no loss once later uploads show that its whole record had sold.
16. Withdrawing a loss never changes a stock figure, a movement or a saved check.
17. The back room never gains more by late moves than the shelf's record had.

## Other rules
Stock
- Sales come off the shelf's figure, which may go below zero. Returns aren't taken: count them.
- Sales in the hour of a product's last count follow the count, up to the limit in rule 9. Moves to
  the back room don't lower that limit. The hour's full sales still count for pace, silence and hints.
- If a late delivery or move raises that limit, the sales that then come off are a movement of their
  own, dated at the hour's end.
- Nothing mends an old record unprompted. If a count's own hour came off in full, before rule 9, the
  record stays too low until the next count, a correction of the product's units in that hour, or a late
  entry of goods shelved in it. Repeating the upload, even with other baskets, doesn't mend it.
- A move of more than the record now has there gets 409 `not_enough`, whatever its `at`, unless that
  place has been counted since.
- A move to the back room that's dated before a check of the shelf alone, and after the last count of both,
  gets that 409 if it's more than the shelf's figure that the first check from its `at` on was shown, less
  the net amount that late moves dated between that check and the count before it have brought to the back
  room. A move is late if it was entered after that check. Late deliveries and uploads don't alter the limit.
- A delivery's reference can be used once in a store, and then gets 409 `already_delivered`.
- A delivery, a move or an hour's sales doesn't change the figure of a place that was counted after it
  was over. It's listed among the movements with a change of zero there. So a move that's dated before a
  check of the shelf alone, and after the last count of both, changes only the back room's figure.
- A check that leaves out `found.back`, or gives it as null, is of the shelf alone. Its outcome is
  `on_shelf`, and it's a count like any other for silence, pace and the sales of its own hour.
- Such a check gets 400 for `found.back` if the shelf is empty, or if its `recorded` has the shelf below
  zero and the back room above zero. That's before its SKU or the stored record is looked at.
- `back_counted` is false for a check of the shelf alone, and true for every other, however old.
- A check gets 409 `record_changed` if either figure is no longer what the clerk was shown, even if
  it's of the shelf alone.
- A check gets 500 if the product's movements don't add up to its stock, as after an edit by hand in
  the database. It doesn't repair that.
- Any product may be checked, listed or not. That's also how to enter opening stock, or to write off
  a product that's no longer sold.
- A store's writes take turns, so a move or a check waits while a long upload is being saved.
- Stores may share id counters, so a gap in ids shows how many rows the others added.

Sales and hours
- A time in a request gets 400 for its field unless it's in the years 2000 to 9999 in UTC. A later one that
  was saved before that rule stays until it's replaced or removed.
- Traffic is the customers who paid in the hour, which each upload gives.
- An upload is the whole of its hour, and a second one replaces it. One with an unknown or a repeated
  SKU, or with sales and no customers, is refused whole, and its hour stays missing.
- A line's `baskets` is a whole number, no more than its units or the hour's customers, and 0 only if its
  units are. Otherwise the upload gets 400 for that field, and none of it is saved. Null means none.
- A second upload replaces the hour's baskets too, even if a count had seen that hour. A line that's
  sent again without them has none, as do sales that were saved before there were baskets.
- Hours begin on the hour by the store's own clock, and opening hours are whole hours. A store's time
  zone can't be changed. If the clocks change partway through an hour, it goes by its start.
- A store's first hours also cover its past. An hour that a closure touches is closed. If new hours
  begin partway through an hour, it's open only if both the old and the new have it open.
- A sale in a closed hour still changes the stock and ends a silence, but isn't part of the pace.

Suspicion
- A silence starts again at each sale, at each check, and when goods arrive where the record had none.
  That last goes by the record just before their `at`: all that's dated earlier, and the sales of every
  hour that had ended by then, as now corrected. Entries with the same `at` don't see each other.
- An entry that a count had already seen is left out of that record, and starts no silence. That goes
  for a corrected upload too. A saved check keeps what it showed about the shelf.
- If only the shelf was counted, the entry's change to the back room is in that record, at its own date.
  A delivery there can then be an arrival, but a move there never is.
- So an upload after a count shows no earlier sell-out, and those sold-out hours slow the pace, for up
  to four weeks.
- The pace comes from the four weeks before the product was last known to be on the shelf, by a sale
  or a check. It leaves out time when the shelf turned out to be empty. A check that finds goods
  where the record had none at all is taken as their arrival, like a delivery.
- A pace's baskets are those that its lines give, plus a figure for its other lines. If three or more
  were given, the other lines' units are added up, converted at the units per basket of the lines that
  gave them, and rounded up once. Otherwise each of those units is one basket.
- A product has a pace if it sold in three of those hours, or its lines in them give three baskets.
  Without one it's never suspected, however much it sold. That's an exception to rule 4. Nor is one whose
  shelf and back room add up to zero or less.
- A product is a suspect at five or more expected baskets, which also give its `chance_of_silence`. The
  time of day doesn't matter.
- A product that sold before any delivery or count is taken to have been there all along.
- The list has the most expected baskets first, then the most expected units, and then goes by SKU.
  Rounding for display decides none of that.
- A product of the same family is named in a hint if its record is below zero, or if it sold three
  standard deviations, and at least three, above its pace in the silence, in both units and baskets. The
  advice gives units, and at most three are named.
- A similar product's lines without baskets, in a silence, are converted at its pace's own rate, whatever
  the silence's other lines give, and rounded up once. So if its pace has fewer than three given baskets,
  one customer's 24 units on a line without `baskets` still name it.
- A hint doubts a delivery only once a whole open, uploaded hour with customers has followed it.

Lost sales
- Losses are expected units, and not baskets. The suspected ones are those of the suspects.
- A check that finds the shelf empty, when the product had a pace and recorded stock, confirms the
  silence's expected units as lost, whether or not it was listed. They're valued at the price and pace
  of that moment, and reported on the check's day.
- Uploads and closures that are entered after a check still change its estimate. But it keeps its
  pace, and never starts earlier than the check saved, whatever is corrected.
- A check confirms no loss while the total of the record that it was shown, less the sales entered after
  it for whole hours between the product's previous count and it, is zero or less. Corrections count, up
  or down, and late deliveries and moves don't. The previous count may be of either kind, and its own
  hour isn't one of those hours.
- Nor does it while its own hour's sales are more than it found in both places, plus what deliveries and
  counts added to the total later in that hour. Moves make no difference. A count that lowers the total
  adds nothing, and takes nothing off.
- A check that was shown no stock never confirms a loss, even if a correction later takes sales back.
- Nothing is taken off for customers who bought something else, and nothing is counted while the
  record has no stock. A report's totals cover every product, and its lists have the 100 costliest.
