# Shelfwatch

Shelfwatch is an HTTP service that finds products which a store believes it has, but has stopped selling.
When the store's figures show six jars and the shelf is empty, nothing sells and nothing gets reordered.

The store sends Shelfwatch its deliveries, the goods that it moves between the back room and the shelf, and
each hour's sales. Clerks get back a short list of shelves to look at, with the likely cause for each. What
they find corrects the stock, and managers see an estimate of the sales that were lost.

## Running it

You need Stet, and Postgres 14 or later. The example also uses bash, openssl, GNU date, and curl 7.82 or later.

These commands start the server at http://127.0.0.1:8080, on a development database, and wait until it's up.
The first start compiles the program, so it can be slow. ADMIN_TOKEN is the secret of the admin, who adds the stores.

```sh
export ADMIN_TOKEN=$(openssl rand -hex 16)
stet run &
until curl -fs 127.0.0.1:8080/healthz; do sleep 1; done
```

In the same shell, this opens a store whose jam sells for three hours and then stops:

```sh
api() { curl -s "127.0.0.1:8080$1" -H "Authorization: Bearer $token" ${2:+--json} ${2:+"$2"}; echo; }
ago() { date -u -d "$1 hours ago" +%FT%H:00:00Z; }

# The admin adds a store that's always open, and a manager, who does the rest.
token=$ADMIN_TOKEN
store=$(api /stores '{"name": "High Street", "time_zone": "Europe/London", "week": [{"opens": 0,
  "closes": 24, "days": ["monday", "tuesday", "wednesday", "thursday", "friday", "saturday",
  "sunday"]}]}' | tr -dc 0-9)
token=$(api /stores/$store/managers '{"name": "Mo"}' | sed 's/.*"token":"\([^"]*\)".*/\1/')

# Twelve jars are delivered to the shelf, and six to the back room.
api /products '{"products": [{"sku": "jam", "name": "Apricot jam", "price": 3.50, "case_size": 6}]}'
api /deliveries '{"reference": "D1", "at": "'$(ago 6)'",
  "lines": [{"sku": "jam", "units": 12, "to": "shelf"}, {"sku": "jam", "units": 6}]}'

# Two sell in each of three hours, and none in the next three.
for n in 6 5 4; do
  api /sales '{"hour": "'$(ago $n)'", "customers": 100, "lines": [{"sku": "jam", "units": 2}]}'
done
for n in 3 2 1; do api /sales '{"hour": "'$(ago $n)'", "customers": 100, "lines": []}'; done

# The jam is listed with "expected_units": 6, and the advice to look in the back room.
api /checklist

# A clerk finds the shelf empty, says so, and then brings the case out.
api /checks '{"sku": "jam", "recorded": {"shelf": 6, "back": 6}, "found": {"shelf": 0, "back": 6}}'
api /moves '{"sku": "jam", "units": 6, "to": "shelf"}'

# The report confirms that 6 units were lost, and 21 in revenue.
api /lost-sales

# With goods on the shelf, a clerk needn't count the back room. The reply has "back_counted": false.
api /checks '{"sku": "jam", "recorded": {"shelf": 6, "back": 0}, "found": {"shelf": 5}}'
```

`kill %1` stops the server. To deploy it, `stet release` builds a program in out/, which reads ADMIN_TOKEN,
DATABASE_URL, HOST and PORT from its environment, and the names that it answers to from HOSTS.

## How it works

A product is known by its *SKU*, the store's own code for it. Its *record* is two figures: how many units the
store believes are on the shelf, and how many in the back room. A *delivery* adds to one of those places, and a
*move* takes goods from one to the other. An *upload* gives one hour's customers and sales, with a *line* for
each product that sold, and those sales come off the shelf. Each change to a record is saved as a *movement*.

A *check*, or *count*, is a clerk's report of what's really there, and it corrects the record. A clerk who finds
goods on the shelf may send a *check of the shelf alone*, which leaves the back room's figure as it is. An empty
shelf calls for a count of the back room too. So does a shelf whose record is below zero while the back room's
has goods, since those were probably shelved and never entered.

A delivery, a move or an upload is *late* if it's entered after a count, but happened before it. The count has
already seen it, so it doesn't change the figure of a place that was counted. After a check of the shelf alone,
a late delivery or move still changes the back room's figure.

A *sighting* is a check, or goods arriving where the record had none. A product's *silence* is the hours since
its last sale or sighting in which the store was open, and for which there's an upload.

A silence is judged by *baskets*, which are the customers who bought the product, however many units each took.
So one missing customer who takes six yogurts is one missed purchase, and not six. A line may give its baskets.
If a store sends none, each unit is taken to be a basket.

A product's *pace* is its baskets and its units per customer, over four weeks. Its pace times the customers who
came in its silence gives its *expected baskets* and *expected units*. At five or more expected baskets, luck
explains the silence less than once in a hundred times, and a product whose record has stock becomes a
*suspect*. The *checklist* has the suspects with the most expected baskets, and gives *hints* at the cause.

The *report* of lost sales counts each suspect's expected units as a *suspected loss*. A check that finds the
shelf empty makes them a *confirmed loss*. That's *withdrawn* while later uploads show that the product had
simply sold out, or was still selling just before the check. NOTES.md has the finer rules.

## Routes

Each route but the last takes a bearer token, which is the admin's or an account's. An account belongs to one
store, and is a manager, a clerk or a *feed*, which is the system that sends the uploads. A manager may also do
what a clerk or a feed may. Fields with a `?` are optional, and times are written as in RFC 3339.

| Route | Who | Body, or what it gives |
|-|-|-|
| `POST /stores` | admin | `name`, `time_zone`, `week: [{days, opens, closes}]` |
| `POST /stores/:id/managers` | admin | `name`. The reply has the token, which is shown once |
| `POST /accounts` | manager | `name`, `role`: `manager`, `clerk` or `feed`. The same goes for its token |
| `GET /accounts`, `DELETE /accounts/:id` | manager | Lists the accounts, or closes one |
| `PUT /opening-hours` | manager | `week`, `since?`. It replaces the hours from then on, or from now |
| `POST /closures`, `DELETE /closures/:id` | manager | `starts_at`, `ends_at`, which may be in the past. A *closure* is a time when the store is shut despite its weekly hours |
| `GET /opening-hours` | clerk | The *timetables*, which are each set of weekly hours with its start, and the closures |
| `POST /products` | manager | `products: [{sku, name, price, family?, case_size?}]`, added or replaced by SKU. Similar flavors share a family |
| `GET /products`, `GET /products/:sku` | clerk | Products with their stock |
| `GET /products/:sku/movements` | clerk | Every change to its stock, with the latest entered first |
| `POST /deliveries` | clerk | `reference`, `at?`, `lines: [{sku, units, to?}]`, to the `back` unless it says `shelf` |
| `POST /moves` | clerk | `sku`, `units`, `to`, `at?` |
| `POST /sales` | feed | `hour` (its start), `customers`, `lines: [{sku, units, baskets?}]`, once the hour is over |
| `GET /checklist?limit=` | clerk | The 10 most suspicious products (up to 50), with their `expected_baskets`, `expected_units`, odds and hints |
| `POST /checks` | clerk | `sku`, `recorded: {shelf, back}` (as shown), `found: {shelf, back?}` (before restocking), `note?`. `back` is needed if the shelf is empty, or is recorded below zero with goods in the back |
| `GET /checks` | manager | Past checks, with the differences that they found, and `back_counted`, which is false for the shelf alone |
| `GET /lost-sales?from=&to=` | manager | Losses that checks confirmed on those days (the last 28), and those suspected now |
| `GET /healthz` | anyone | Whether it's up |

Lists take `limit` and `after`, and give the `next` value of `after`. To retry a move or a check
safely, send an `Idempotency-Key` header.

## Limits

### Judging a silence

- The time of day isn't considered. A product that sells only in the morning is expected to sell to the
  evening's customers too, and may be listed then with a full shelf.
- Silence and pace go by dates, so a delivery or a move that's entered afterward needs its true `at`.
- A product that sold before any delivery or count is taken to have been there all along, which makes a new
  product's pace too low.
- A move that's entered after a check of the shelf alone can make the pace far too fast, even with its true `at`,
  because the hours in which its goods sat on the shelf may be taken for hours when the shelf was empty.
- A product that's back after more than four weeks away isn't watched if it then sells in only one or two hours
  and its lines give fewer than three baskets, and an empty shelf then confirms no loss.

### Keeping the record

- Hourly figures can't say whether a sale came before or after a count in the same hour. So that hour's sales
  take off no more than the count found on the shelf, plus what deliveries and moves put there later in the
  hour. The record can still be off by some of that hour's sales, and is too high if goods were shelved in it
  and never entered.
- A move to the back room in a count's own hour doesn't lower what that hour's sales may take off, so it can
  leave the shelf's figure below zero.
- Late moves from before a check of the shelf alone can bring the back room no more, net, than the shelf's
  figure that the check was shown, and a move of more gets 409 `not_enough`. Late deliveries and uploads don't
  alter that limit, so if it refuses a true move, count both places.
- If a handheld's clock is slow, the restocking that follows a check may be dated before it, and is then accepted
  without changing the figures that the check counted.

### Estimating lost sales

- A loss is withdrawn for the sales of a check's own hour only if they're more than the store had after the
  check. With fewer, or just as many, hourly figures can't tell, so the loss stands even if they came first.
- A delivery that a later count had already seen adds nothing to a check's own hour. So that hour's sales may
  withdraw a loss that would have stood had the delivery been entered on time.
- Restocking a suspect's shelf without a check confirms no loss, and its suspected loss drops out of the report.
- Writing a product off by a check confirms its whole silence as lost sales, since there's no way to say that it
  was dropped on purpose.
- A check that reports an empty shelf by mistake leaves its loss in the report, even after another check has put
  the record right, and no route takes it back.

### Running the service

- A request may have 50,000 lines, in 8 MiB. Its times have to be in the years 2000 to 9999, in UTC.
- A store of 30,000 products, with weekly deliveries and half a million lines of sales, got its checklist in two
  to three seconds on four cores (slow/supermarket.py). Other stores' sales don't slow a store's lists, even on
  its first day, and the database needs no upkeep by hand (slow/large_database.py).
- One store's requests can hold up the others': while a store of 50,000 products asked for 20 checklists at
  once, six of those timed out with 504, and so did another store's request.
- A closed account's checks lose their author's name, since `GET /checks` gives only `account_id`, and
  `GET /accounts` no longer lists that account.

## What's proved, and what's only tested

### Proved

`stet prove` shows that these hold for every input, if the call returns. No proof covers the SQL, so each
starts from the rows that were read, and stops at the rows that are handed over to be saved. That a valid
request is accepted at all is only tested. The *ledger* is the code that changes the records.

- **An hour is open exactly when the calendar says so:** the weekly hours in force at every moment of
  it include it, and no closure touches it. Its day and hour are those of its start, and finding them
  in the store's time zone is only tested.
- **A product's silence is every open, uploaded hour since its last sale or sighting, and no other.**
  A check that finds goods where the record had none is taken as their arrival, with the shelf empty until
  then. That other checks are sightings, and whether they show an empty shelf, is only tested.
- **A delivery or a move is a sighting exactly when it brought goods to a shelf whose record had none
  just before its date,** or it's a delivery to a store whose record had none. That record is worked
  back from today's, by undoing the deliveries, moves and counts of that moment or later, and the sales
  of hours that ended later. It leaves out any change that was entered after a count had seen it, so it
  can differ from what was really there.
- **A product's pace is its units over its customers,** in the open, uploaded hours of the four weeks
  before it was last on the shelf, leaving out time when the shelf turned out to be empty. It has a pace
  exactly when it sold in three or more of those hours, or their lines give three or more baskets. That
  the query reads all four weeks is only tested.
- **A pace's baskets are those that its lines give, plus its other units,** converted at the given lines'
  units per basket and rounded up once, or one for one if fewer than three were given. They're never
  more than its units.
- **A product is a suspect exactly when its record has stock, it has a pace, and five or more baskets were
  expected** in that silence. The ranking has all the suspects it's given, with the most expected
  baskets first, and then the most expected units. So **with equal silence and traffic, a faster seller
  comes before a slower one, and is a suspect if that one is,** provided that it has a pace and stock.
  Where each unit is a basket, units alone decide. Passing each product to those rules, breaking the
  last ties by SKU, and turning the ranking into a reply, are only tested.
- **A confirmed loss counts the customers of just the open, uploaded hours** from the start of its
  silence to the check, at the pace in units that the check saved. If a later upload shows a sale in that
  time, it starts after that sale. Which checks save a loss, saving its start and pace, finding that sale,
  and the arithmetic are only tested.
- **A loss is withdrawn if later uploads show that the check's whole record had sold** in the whole hours
  since the previous count, or if its own hour sold more than it found plus what was added later in that
  hour. Any other is estimated as above. Working out what the check was shown, what it found, what was added
  and which sales came late is only tested.
- **A check changes the stock by exactly the difference found,** and the clerk is told that change. It
  applies only the count that was sent, and only if the record is what the clerk says they were shown.
- **A check of the shelf alone never changes the back room's figure.** Its reply has the outcome
  `on_shelf` and `back_counted` false, and it confirms no loss. If its shelf is empty, it's refused
  before it reaches the ledger. So it is if the shelf's record is below zero and the back room's is above.
  Those refusals' status and field, and `GET /checks`, are only tested.
- **A delivery adds its units, a sale takes off its units, and a move takes from one place what it gives
  the other.** The back room never goes below zero. Sales in a count's own hour are limited first, as
  below. Passing each request's figures to this rule, and to the next, is only tested.
- **None of those changes a place's figure if it's dated at or before that place's last count.** So a
  late move from before a check of the shelf alone changes just the back room, and with it the total.
- **A move that adds to the total is saved only if the shelf's record had that much,** less what other late
  moves have brought to the back room. Finding its check, that check's figure and those moves is only tested.
- **The sales of the last count's own hour take off what was sold or what was available, whichever is
  less.** That's worked out again whenever those sales change, or goods are shelved in that hour. Such
  goods add to what was available, and nothing lowers it. Starting from what the count found on the
  shelf, finding its hour, and passing each entry to this rule are only tested.
- **Every change of stock first takes its store's lock,** in the same transaction. That the lock makes
  writes take turns is only tested.
- **The movements that are saved add up to the change in each product's stock.**
- **An upload hands the ledger just the difference between the hour's old and new units,** once for
  each product, dated at the hour's end. So **baskets alone hand it nothing.** Gathering those old and
  new sales is only tested.
- **An upload's baskets pass their check exactly when** each line's are no more than its units or the
  hour's customers, and 0 only if its units are. That a failure refuses the whole upload, and names the
  field, is only tested.

The compiler checks that the checklist and the report can't save anything, that only deliveries,
moves, uploads and checks reach the ledger, and that only the ledger asks to write stock or movements.
So **suspicion alone never changes a stock figure,** and **withdrawing a loss changes nothing that's saved.**

### Checked at run time

A request that would break one of these gets a 500, and saves nothing.

- Postgres refuses a check unless its saved difference is the change that its count made, and the
  product's movements add up to its saved stock. That sum is taken at each check, not at every write.
- Postgres refuses a check of the shelf alone that has a difference for the back room.
- Postgres refuses a sale in no baskets, or in more baskets than units.
- Postgres refuses to change or delete a movement, or to change a check.
- The proofs need timetables, uploads, sales, movements and sightings in order of time. That's checked
  whenever they're read.

### Only tested

`stet test --thorough --scripts` runs the tests, which cover these too.

- The whole path through the routes and the SQL is tested against two plain models. One is a diary of
  deliveries, moves, uploads, baskets, corrections and both kinds of count, in any order, which has to give the
  same stock, silence, pace and confirmed losses. The other works out the checklist over more than four weeks,
  with and without baskets.
- The order of entries between two counts doesn't matter. The proofs cover only the parts of that rule.
- Nothing is counted twice when a delivery is repeated, calls race, or a request is retried through a crash. A
  run of the tests tries only some of the possible orders and faults.
- Stores and roles are kept apart, and no reply depends on another store's sales.
- A store's requests read about as many rows beside other stores as they do alone.
- A request's times are refused outside their range.
- The hints, the figures for odds and lost sales, and the report's days and totals are right in the cases tried.

The scripts in test/ run the built server on a simulated store with three emptied shelves, on the
longest requests, on a long upload while clerks restock, on an hour in which 50,000 products were
counted, and on ten years of uploads. Two more give a new store neighbors of several shapes, and time its
lists and count the rows that its requests read.
