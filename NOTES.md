# Notes

## Open questions about the spec
- **What is traffic?** It's taken to be the number of customers who paid in the hour, which each
  sales upload gives.
- **Did an hour's sales come before or after a count in that hour?** Hourly figures can't say. They
  are taken to come after it, so a mistake leaves the record too low, and never invents stock.
- **Do people buy one unit at a time?** The odds assume so, since uploads give only units. A product
  that's bought by the dozen is suspected sooner than it should be.

## Rules that must always hold
1. Closed hours and missing sales uploads never count as silence.
2. Suspicion alone never changes a stock figure.
3. A confirmed check changes the stock by exactly the difference found.
4. With equal silence and traffic, a faster seller ranks as more suspicious.
5. Nothing is counted twice: not a repeated upload, not a repeated delivery, and not a late report of
   something that a clerk's count already included.
6. Nobody sees or changes another store's data, and only managers see lost sales.
