# Shelfwatch

An HTTP service on Postgres that spots products a store believes it has, but has stopped selling. It
takes deliveries, back-room moves and hourly sales, and gives clerks a short list of shelves to
check, with the likely cause. Their counts correct the stock, and managers see the lost sales.

A silence is judged by *baskets*: how many customers bought the product, however many units each
took. So one missing customer who takes six yogurts is one missed purchase, and not six. A product's
*pace* is its baskets and units per customer over four weeks. Its pace times the customers who have
come since it last sold gives the *expected baskets* and *expected units*. The baskets rank the list,
and at five or more, luck explains the silence less than once in a hundred times. The units break
ties, and are what's counted as lost. NOTES.md has the finer rules.

A line of sales may give its `baskets`, which never change the stock. If a pace's lines give three or
more in all, its other lines are converted at their units per basket. Otherwise each of those units is
a basket, so a store that sends none is judged by units alone.

A clerk who finds goods on the shelf needn't count the back room. That check corrects the shelf's figure,
starts the silence again, and leaves the back room's figure alone. An empty shelf still calls for a look
in the back. So does a shelf whose record is below zero while the back room's has goods, since those were
probably shelved and never entered.

A delivery or a move from before a check of the shelf alone, if it's entered afterward, still changes the
back room's figure, but not the shelf's. Such late moves can bring the back room no more, net, than the
shelf's figure that the first check from their date on was shown, and a move of more gets 409 `not_enough`.
Late deliveries and uploads don't alter that limit, so if it refuses a true move, count both places.

The time of day still isn't considered. A product that sells only in the morning is expected to sell
to the evening's customers too, and may be listed then with a full shelf.

Give a delivery or a move that's entered late its true `at`, since silence and pace go by dates. A
product that sold before any delivery or count is taken to have been there all along, which makes a
new product's pace too low.

Hourly figures can't say whether a sale came before or after a count in the same hour. So that hour's
sales take off no more than the count found on the shelf, plus what deliveries and moves put there
later in the hour. The record can still be off by some of that hour's sales, and is too high if goods
were shelved in it and never entered.

A check's loss is withdrawn while uploads that came after it show that its whole record had sold, in the
whole hours since the product's previous count. It's also withdrawn while the check's own hour has more
sales than it found in both places, plus what deliveries and counts added later in that hour, since some
must have come before it. With fewer sales, or just as many, hourly figures can't tell, so the loss stands
even if they did come first. All this is worked out for each report, so it covers old checks, and a
correction can bring a loss back. A delivery that a later count had already seen adds nothing to a check's
own hour, so that hour's sales may withdraw a loss that would have stood had it been entered on time.

## Running it

Postgres 14 or later has to be installed.

    export ADMIN_TOKEN=$(openssl rand -hex 16)
    stet run        # serves http://127.0.0.1:8080, on a development database
    stet release    # or builds a release in out/, which uses DATABASE_URL, HOST, PORT and HOSTS

In a shell with the same ADMIN_TOKEN, this opens a store whose jam sells for three hours and stops:

```sh
api() { curl -s "127.0.0.1:8080$1" -H "Authorization: Bearer $token" ${2:+--json} ${2:+"$2"}; }
ago() { date -u -d "$1 hours ago" +%FT%H:00:00Z; }

token=$ADMIN_TOKEN
store=$(api /stores '{"name": "High Street", "time_zone": "Europe/London", "week": [{"opens": 0,
  "closes": 24, "days": ["monday", "tuesday", "wednesday", "thursday", "friday", "saturday",
  "sunday"]}]}' | tr -dc 0-9)
token=$(api /stores/$store/managers '{"name": "Mo"}' | sed 's/.*"token":"\([^"]*\)".*/\1/')

api /products '{"products": [{"sku": "jam", "name": "Apricot jam", "price": 3.50, "case_size": 6}]}'
api /deliveries '{"reference": "D1", "at": "'$(ago 6)'",
  "lines": [{"sku": "jam", "units": 12, "to": "shelf"}, {"sku": "jam", "units": 6}]}'
for n in 6 5 4; do
  api /sales '{"hour": "'$(ago $n)'", "customers": 100, "lines": [{"sku": "jam", "units": 2}]}'
done
for n in 3 2 1; do api /sales '{"hour": "'$(ago $n)'", "customers": 100, "lines": []}'; done

api /checklist   # The jam should have sold 6, and there's a case in the back.
api /checks '{"sku": "jam", "recorded": {"shelf": 6, "back": 6}, "found": {"shelf": 0, "back": 6}}'
api /moves '{"sku": "jam", "units": 6, "to": "shelf"}'
api /lost-sales  # 6 units and 21 in revenue are confirmed.

# With goods on the shelf, the back room can be left out. The reply has "back_counted": false.
api /checks '{"sku": "jam", "recorded": {"shelf": 6, "back": 0}, "found": {"shelf": 5}}'
```

## Routes

Each takes a bearer token. An account belongs to one store, and a manager may also do what a clerk
or a feed may. Fields with a `?` are optional, and times are RFC 3339, in the years 2000 to 9999 in UTC.

| Route | Who | Body, or what it gives |
|-|-|-|
| `POST /stores` | admin | `name`, `time_zone`, `week: [{days, opens, closes}]` |
| `POST /stores/:id/managers` | admin | `name`. The reply has the token, which is shown once |
| `POST /accounts` | manager | `name`, `role`: `manager`, `clerk` or `feed`. The same goes for its token |
| `GET /accounts`, `DELETE /accounts/:id` | manager | Lists the accounts, or closes one |
| `PUT /opening-hours` | manager | `week`, `since?`. It replaces the hours from then on, or from now |
| `POST /closures`, `DELETE /closures/:id` | manager | `starts_at`, `ends_at`, which may be in the past |
| `GET /opening-hours` | clerk | The timetables and closures |
| `POST /products` | manager | `products: [{sku, name, price, family?, case_size?}]`, added or replaced by SKU. Similar flavors share a family |
| `GET /products`, `GET /products/:sku` | clerk | Products with their stock |
| `GET /products/:sku/movements` | clerk | Every change to its stock, with the latest entered first |
| `POST /deliveries` | clerk | `reference`, `at?`, `lines: [{sku, units, to?}]`, to the `back` unless it says `shelf` |
| `POST /moves` | clerk | `sku`, `units`, `to`, `at?` |
| `POST /sales` | feed | `hour` (its start), `customers`, `lines: [{sku, units, baskets?}]`, once the hour is over |
| `GET /checklist?limit=` | clerk | The 10 most suspicious products (up to 50), with their `expected_baskets`, `expected_units`, odds and hints |
| `POST /checks` | clerk | `sku`, `recorded: {shelf, back}` (as shown), `found: {shelf, back?}` (before restocking), `note?`. `back` is needed if the shelf is empty, or is recorded below zero with goods in the back |
| `GET /checks` | manager | Past checks, with the differences that they found, and `back_counted`, which is false for the shelf alone |
| `GET /lost-sales?from=&to=` | manager | Losses that checks confirmed on those days (the last 28), and those suspected now |
| `GET /healthz` | anyone | Whether it's up |

Lists take `limit` and `after`, and give the `next` value of `after`. To retry a move or a check
safely, send an `Idempotency-Key` header. A request may have 50,000 lines, in 8 MiB. A store of
30,000 products, with weekly deliveries and half a million lines of sales, got its checklist in two to
three seconds on four cores (slow/supermarket.py). Other stores' sales don't slow a store's lists, even on
its first day, and the database needs no upkeep by hand (slow/large_database.py).

## What's proved, and what's only tested

### Proved

These hold for every input, if the call returns. No proof covers the SQL, so each starts from the
rows that were read, and stops at the rows that are handed over to be saved. That a valid request is
accepted at all is only tested. The *record* is a product's two stock figures, and the *ledger* is the
code that changes them.

- **An hour is open exactly when the calendar says so:** the weekly hours in force at every moment of
  it include it, and no closure touches it. Its day and hour are those of its start, and finding them
  in the store's time zone is only tested.
- **A product's silence is every open, uploaded hour since its last sale or sighting, and no other.**
  A sighting is a check, or goods arriving where the record had none. A check that finds goods where the
  record had none is taken as their arrival, with the shelf empty until then. That other checks are
  sightings, and whether they show an empty shelf, is only tested.
- **A delivery or a move is a sighting exactly when it brought goods to a shelf whose record had none
  just before its date,** or it's a delivery to a store whose record had none. That record is worked
  back from today's, by undoing the deliveries, moves and counts of that moment or later, and the sales
  of hours that ended later. It leaves out any change that was entered after a count had seen it, so it
  can differ from what was really there.
- **A product's pace is its units over its customers,** in the open, uploaded hours of the four weeks
  before it was last on the shelf, leaving out time when the shelf turned out to be empty. It has a pace
  exactly when it sold in three or more of those hours, or their lines give three or more baskets. That
  the query reads all four weeks is only tested.
- **A pace's baskets are those that its lines give, plus its other units,** converted at the given lines'
  units per basket and rounded up once, or one for one if fewer than three were given. They're never
  more than its units.
- **It's suspected exactly when its record has stock, it has a pace, and five or more baskets were
  expected** in that silence. The ranking has all the suspects it's given, with the most expected
  baskets first, and then the most expected units. So **with equal silence and traffic, a faster seller
  comes before a slower one, and is a suspect if that one is,** provided that it has a pace and stock.
  Where each unit is a basket, units alone decide. Passing each product to those rules, breaking the
  last ties by SKU, and turning the ranking into a reply, are only tested.
- **A confirmed loss counts the customers of just the open, uploaded hours** from the start of its
  silence to the check, at the pace in units that the check saved. If a later upload shows a sale in that
  time, it starts after that sale. Which checks save a loss, saving its start and pace, finding that sale,
  and the arithmetic are only tested.
- **A loss is withdrawn if later uploads show that the check's whole record had sold** in the whole hours
  since the previous count, or if its own hour sold more than it found plus what was added later in that
  hour. Any other is estimated as above. Working out what the check was shown, what it found, what was added
  and which sales came late is only tested.
- **A check changes the stock by exactly the difference found,** and the clerk is told that change. It
  applies only the count that was sent, and only if the record is what the clerk says they were shown.
- **A check of the shelf alone never changes the back room's figure.** Its reply has the outcome
  `on_shelf` and `back_counted` false, and it confirms no loss. If its shelf is empty, it's refused
  before it reaches the ledger. So it is if the shelf's record is below zero and the back room's is above.
  Those refusals' status and field, and `GET /checks`, are only tested.
- **A delivery adds its units, a sale takes off its units, and a move takes from one place what it gives
  the other.** The back room never goes below zero. Sales in a count's own hour are limited first, as
  below. Passing each request's figures to this rule, and to the next, is only tested.
- **None of those changes a place's figure if it's dated at or before that place's last count.** So a
  late move from before a check of the shelf alone changes just the back room, and with it the total.
- **A move that adds to the total is saved only if the shelf's record had that much,** less what other late
  moves have brought to the back room. Finding its check, that check's figure and those moves is only tested.
- **The sales of the last count's own hour take off what was sold or what was available, whichever is
  less.** That's worked out again whenever those sales change, or goods are shelved in that hour. Such
  goods add to what was available, and nothing lowers it. Starting from what the count found on the
  shelf, finding its hour, and passing each entry to this rule are only tested.
- **Every change of stock first takes its store's lock,** in the same transaction. That the lock makes
  writes take turns is only tested.
- **The movements that are saved add up to the change in each product's stock.**
- **An upload hands the ledger just the difference between the hour's old and new units,** once for
  each product, dated at the hour's end. So **baskets alone hand it nothing.** Gathering those old and
  new sales is only tested.
- **An upload's baskets pass their check exactly when** each line's are no more than its units or the
  hour's customers, and 0 only if its units are. That a failure refuses the whole upload, and names the
  field, is only tested.

The compiler checks that the checklist and the report can't save anything, that only deliveries,
moves, uploads and checks reach the ledger, and that only the ledger asks to write stock or movements.
So **suspicion alone never changes a stock figure,** and **withdrawing a loss changes nothing that's saved.**

### Checked at run time

A request that would break one of these gets a 500, and saves nothing.

- Postgres refuses a check unless its saved difference is the change that its count made, and the
  product's movements add up to its saved stock. That sum is taken at each check, not at every write.
- Postgres refuses a check of the shelf alone that has a difference for the back room.
- Postgres refuses a sale in no baskets, or in more baskets than units.
- Postgres refuses to change or delete a movement, or to change a check.
- The proofs need timetables, uploads, sales, movements and sightings in order of time. That's checked
  whenever they're read.

### Only tested

- The whole path through the routes and the SQL. Generated tests compare the stock, silence, pace and
  confirmed losses with a diary of deliveries, moves, uploads, baskets, corrections and both kinds of count
  in any order, and the checklist with a plain model over more than four weeks, with and without baskets.
- That the order of entries between two counts doesn't matter. The proofs cover only its parts.
- Repeated deliveries, calls that race, and retries through crashes. A run of the tests tries only some
  of the possible orders and faults.
- Keeping stores and roles apart, and that replies don't depend on another store's sales.
- That a store's requests read about as many rows beside other stores as they do alone.
- The range of a request's times.
- Hints, the figures for odds and lost sales, and the report's days and totals.

The scripts in test/ run the built server on a simulated store with three emptied shelves, on the
longest requests, on a long upload while clerks restock, on an hour in which 50,000 products were
counted, and on ten years of uploads. Two more give a new store neighbors of several shapes, and time its
lists and count the rows that its requests read.
