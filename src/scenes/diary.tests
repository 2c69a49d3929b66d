// A plain model of a shop, and the tests that compare the server with it after generated steps.
// Other files play their own rule's steps against it. It must share no rule with the program.
import json
import time
import server/scenarios { move_clock, wait }
import /src/main { with_server }
import /src/stock { Levels, Place }
import ./model_pace { Few, model_baskets, model_has_pace, shown }
import ./shop {
  Shop, Sold, column, deliver, levels, line_of, march, move, movement_count, open_shop, send_check,
  stock_of, upload,
}

with main

// ## Steps

// There are few of each thing, so that steps often meet on one product, hour or reference.
pub type Good = tea | peach
pub type HoursAgo = Int where 0 <= it <= 2
pub type HalfHoursAgo = Int where 0 <= it <= 5

pub type Step =
  | delivery(good: Good, reference: Few, units: Few, to: Place, ago: HalfHoursAgo?)
  | move(good: Good, units: Few, to: Place, ago: HalfHoursAgo?)
  | upload(ago: HoursAgo, tea: Few, peach: Few)
  | baskets(ago: HoursAgo, good: Good, baskets: Few?)  // The hour is sent again, with these.
  | count(good: Good, shelf: Few, back: Few)
  | shelf_count(good: Good, shelf: Few)
  | stale_count(good: Good)
  | next_hour

type Steps = List<Step> where it.size <= 24

// ## What the diary holds

data Change { good: Good, at: Moment, levels: Levels, is_move: Bool = false }
data Moved { good: Good, at: Moment, entered_at: Moment, to_back: Int }
data Counted { good: Good, at: Moment, shelf: Int, back: Int?, was_empty: Bool }

// A check that found the shelf empty, of a product that had a pace and stock on its record.
data EmptyShelf {
  count: Counted,
  shown: Int,                      // The record's total.
  sold: Map<(Good, Moment), Int>,  // The uploads as they then were.
  since: Moment,
  pace: List<Sold>,
}

// It keeps no running figures, and has only the last version of each upload.
data Diary {
  counts: List<Counted> = [],
  arrivals: List<Change> = [],
  moves: List<Moved> = [],
  sold: Map<(Good, Moment), Int> = Map(),
  sold_unseen: Map<(Good, Moment), Int> = Map(),  // Without the uploads that came after a count.
  baskets: Map<(Good, Moment), Int?> = Map(),
  references: Set<Int> = Set(),
  differences: List<Levels> = [],
  empty_shelves: List<EmptyShelf> = [],
}

// ## Stock

fn Diary.counts_of(self, good: Good, place: Place) -> List<Counted> {
  @counts.filter(count => count.good == good and (place is :shelf or count.back is not none))
}

fn Diary.is_after_count(self, good: Good, place: Place, at: Moment) -> Bool {
  @counts_of(good, place).all(count => count.at < at)
}

// What a count has seen is left out, for each place that it counted.
fn Diary.add_arrival(edit self, arrival: Change) {
  (good, at) = (arrival.good, arrival.at)
  shelf = if @is_after_count(good, :shelf, at) { arrival.levels.shelf } else { 0 }
  back = if @is_after_count(good, :back, at) { arrival.levels.back } else { 0 }
  @arrivals.push(Change { ..arrival, levels: levels((shelf, back)) })
}

fn Diary.last_count(self, good: Good, place: Place, before: Moment) -> Counted {
  @counts_of(good, place).last_where(count => count.at < before)
    else Counted { good, at: Moment.epoch(), shelf: 0, back: 0, was_empty: true }
}

// A place's figure is its last count before `at`, and whatever is dated between the two.
fn Diary.record_before(self, good: Good, at: Moment) -> (Int, Int) {
  (@shelf_before(good, at), @back_before(good, at))
}

fn Diary.back_before(self, good: Good, at: Moment) -> Int {
  count = @last_count(good, :back, at)
  since = @arrivals.filter(each => each.good == good and count.at < each.at < at)
  (count.back else panic("it counted the back room")) + since.sum(each => each.levels.back)
}

fn Diary.shelf_before(self, good: Good, at: Moment) -> Int {
  count = @last_count(good, :shelf, at)
  since = @arrivals.filter(each => each.good == good and count.at < each.at < at)
  var shelf = count.shelf + since.sum(each => each.levels.shelf)
  for (sold, hour), units in @sold_unseen {
    if sold != good or not (count.at < hour + 1h <= at) { continue }
    shelved = since.filter(each => each.at < hour + 1h).sum(each => max(each.levels.shelf, 0))
    shelf -= if hour <= count.at { min(units, count.shelf + shelved) } else { units }
  }

  shelf
}

fn Diary.stock(self, good: Good) -> (Int, Int) { @record_before(good, Clock.now() + 1s) }

// The most that a move dated `at` may take from a place, or none if it would change nothing.
fn Diary.movable(self, good: Good, from: Place, at: Moment) -> Int? {
  if not @is_after_count(good, :back, at) { return none }
  (shelf, back) = @stock(good)
  if from is :back { return back }

  i = @counts.find_where(count => count.good == good and count.at >= at) else return shelf
  (check, previous) = (@counts[i], @last_count(good, :shelf, at))
  late = @moves.filter(each => {
    each.good == good and previous.at < each.at <= check.at < each.entered_at
  })

  check.shelf - @differences[i].shelf - late.sum(each => each.to_back)
}

// ## Silence and pace

data News { at: Moment, was_empty: Bool }

// Returns all that's known of the shelf, in order. An hour's sales come first at the hour's end.
fn Diary.news(self, good: Good) -> List<News> {
  var news = List<News>()
  for (sold, hour), units in @sold {
    if sold == good and units > 0 { news.push(News { at: hour + 1h, was_empty: false }) }
  }

  for count in @counts_of(good, :shelf) {
    news.push(News { at: count.at, was_empty: count.was_empty })
  }

  for arrival in @arrivals.filter(each => each.good == good) {
    (shelf, back) = @record_before(good, arrival.at)
    delivered = if arrival.is_move { 0 } else { arrival.levels.total() }
    if shelf <= 0 < arrival.levels.shelf or shelf + back <= 0 < delivered {
      news.push(News { at: arrival.at, was_empty: true })
    }
  }

  news.sorted_by(each => each.at)
}

fn Diary.uploaded_hours(self) -> List<Moment> { Set.of(@sold.keys().map(key => key.1)).keys() }

// Returns the start of a product's silence, and a line for each hour of its pace. Every hour is
// open, has as many customers as the others, and is within the four weeks.
fn Diary.evidence(self, good: Good) -> (Moment, List<Sold>)? {
  news = @news(good)
  since = (try news.last()).at
  last_on_shelf = (try news.last_where(each => not each.was_empty)).at
  var pace = List<Sold>()
  for (sold, hour), units in @sold {
    if sold != good { continue }
    was_empty = news.first_where(each => each.at > hour)?.was_empty == true
    if hour + 1h <= last_on_shelf and (units > 0 or not was_empty) {
      pace.push(Sold { sku: good.name, units, baskets: @baskets.get((good, hour)) else none })
    }
  }

  (shelf, back) = @stock(good)
  if shelf + back <= 0 or not model_has_pace(pace) { none } else { (since, pace) }
}

// Returns the start of a suspect's silence, and its expected baskets and units.
fn Diary.suspicion(self, good: Good) -> (Moment, Text, Text)? {
  (since, pace) = try @evidence(good)
  silent_hours = @uploaded_hours().count(hour => hour >= since)
  baskets = F64(model_baskets(pace) * silent_hours) / F64(pace.size)
  units = F64(pace.sum(line => line.units) * silent_hours) / F64(pace.size)
  if baskets < 5.0 { none } else { (since, shown(baskets), shown(units)) }
}

// ## Losses

fn Diary.had_sold_out(self, check: EmptyShelf) -> Bool {
  (good, at) = (check.count.good, check.count.at)
  previous = @last_count(good, :shelf, at).at
  between = @uploaded_hours().filter(hour => previous < hour and hour + 1h <= at)
  sold_now = between.sum(hour => @sold.get((good, hour)) else 0)
  sold_then = between.sum(hour => check.sold.get((good, hour)) else 0)
  check.shown - (sold_now - sold_then) <= 0
}

// Whether the check's own hour sold more than the store had after it.
fn Diary.sold_just_before(self, check: EmptyShelf) -> Bool {
  (good, at) = (check.count.good, check.count.at)
  hour = Moment.from_seconds(at.seconds() / 3600 * 3600)
  var had = check.count.back else panic("an empty shelf's back room is counted")
  for each in @arrivals {
    if each.good == good and not each.is_move and at < each.at < hour + 1h {
      had += each.levels.total()
    }
  }

  for i, each in @counts {
    if each.good == good and at < each.at < hour + 1h { had += max(@differences[i].total(), 0) }
  }

  (@sold.get((good, hour)) else 0) > had
}

fn Diary.lost_units(self, check: EmptyShelf) -> F64 {
  if @had_sold_out(check) or @sold_just_before(check) { return 0.0 }
  over = @uploaded_hours().filter(hour => hour + 1h <= check.count.at)
  selling = over.filter(hour => @sold.get((check.count.good, hour)) != 0)
  silent_hours = over.count(hour => hour >= check.since and selling.all(each => each < hour))
  F64(check.pace.sum(line => line.units) * silent_hours) / F64(check.pace.size)
}

// ## Taking a step, on the server and in the diary

fn Diary.upload(edit self, shop: Shop, hour: Moment, tea: Int, peach: Int) {
  lines = [line_of("tea", tea), line_of("peach", peach)].filter(line => line.units > 0)
  expect upload(shop.feed, hour, lines).status() == 204
  for (good, units) in [(Good.tea, tea), (Good.peach, peach)] {
    @sold[(good, hour)] = units
    @baskets[(good, hour)] = none
    if @is_after_count(good, :shelf, hour + 1h) { @sold_unseen[(good, hour)] = units }
  }
}

// Sends an hour again, with the same units and new baskets for one good. That makes no movement.
fn Diary.send_baskets(edit self, shop: Shop, hour: Moment, good: Good, few: Int?) {
  units = @sold.get((good, hour)) else return
  @baskets[(good, hour)] = few.map(baskets => min(baskets + 1, units))
  lines = Good.all.map(each => Sold {
    sku: each.name,
    units: @sold.get((each, hour)) else panic("an hour has both goods"),
    baskets: @baskets.get((each, hour)) else none,
  })

  before = Good.all.map(each => movement_count(shop, each.name))
  expect upload(shop.feed, hour, lines).status() == 204
  expect Good.all.map(each => movement_count(shop, each.name)) == before
}

// Returns the time that the server gave the entry which has just been made without one.
fn stamp(shop: Shop, good: Good, sent_at: Moment) -> Moment {
  latest = shop.clerk.get("/products/{good.name}/movements?limit=1")
  at = time.parse(latest.text_at("items.0.at")) else panic("that's a time")
  expect sent_at <= at <= Clock.now()
  at
}

fn Diary.count(edit self, shop: Shop, good: Good, shelf: Int, back: Int?) {
  (now, was, evidence) = (Clock.now(), @stock(good), @evidence(good))
  reply = send_check(shop.clerk, good.name, was, (shelf, back))
  is_refused = back is none and (shelf == 0 or was.0 < 0 < was.1)
  expect reply.status() == if is_refused { 400 } else { 201 }
  if is_refused { return }

  was_empty = shelf == 0 or was.0 + was.1 <= 0
  count = Counted { good, at: stamp(shop, good, now), shelf, back, was_empty }
  if shelf == 0 and evidence is some((since, pace)) {
    @empty_shelves.push(EmptyShelf { count, shown: was.0 + was.1, sold: @sold, since, pace })
  }

  @counts.push(count)
  @differences.push(levels((shelf - was.0, (back else was.1) - was.1)))
}

fn Diary.take_step(edit self, shop: Shop, step: Step) {
  wait(1s)  // No two steps are at the same moment.
  now = Clock.now()
  this_hour = Moment.from_seconds(now.seconds() / 3600 * 3600)
  match step {
    :delivery(good, reference, few, to, ago) => {
      (units, at) = (few + 1, ago.map(halves => this_hour - 30m * halves))
      reply = deliver(shop, "D{reference}", good.name, units, to.name, at)
      expect reply.status() == if @references.has(reference) { 409 } else { 201 }
      if @references.has(reference) { return }

      @references.add(reference)
      added = if to is :shelf { (units, 0) } else { (0, units) }
      @add_arrival(Change { good, at: at else stamp(shop, good, now), levels: levels(added) })
    }
    :move(good, few, to, ago) => {
      (units, at) = (few + 1, ago.map(halves => this_hour - 30m * halves))
      from: Place = if to is :shelf { :back } else { :shelf }
      is_refused = @movable(good, from, at else now) is some(there) and units > there
      expect move(shop.clerk, good.name, units, to.name, at).status()
        == if is_refused { 409 } else { 200 }
      if is_refused { return }

      shifted = if to is :shelf { (units, -units) } else { (-units, units) }
      moved_at = at else stamp(shop, good, now)
      @moves.push(Moved { good, at: moved_at, entered_at: now, to_back: shifted.1 })
      @add_arrival(Change { good, at: moved_at, levels: levels(shifted), is_move: true })
    }
    :upload(ago, tea, peach) => @upload(shop, this_hour - 1h * (ago + 1), tea, peach)
    :baskets(ago, good, few) => @send_baskets(shop, this_hour - 1h * (ago + 1), good, few)
    :count(good, shelf, back) => @count(shop, good, shelf, back)
    :shelf_count(good, shelf) => @count(shop, good, shelf, none)
    :stale_count(good) => {
      (shelf, back) = @stock(good)
      expect send_check(shop.clerk, good.name, (shelf + 1, back - 1), (0, 0)).status() == 409
    }
    :next_hour => move_clock(1h)
  }
}

// ## Comparing the two

fn Diary.compare_losses(self, shop: Shop) {
  losses = shop.manager.get("/lost-sales")
  skus = column(losses, "confirmed.products", "sku")
  for good in Good.all {
    var units = 0.0
    for check in @empty_shelves {
      if check.count.good == good { units += @lost_units(check) }
    }

    listed = skus.find(good.name).map(i => losses.json_at("confirmed.products.{i}.units"))
    expect (listed else "0") == shown(units)
  }
}

fn Diary.compare(self, shop: Shop) {
  @compare_losses(shop)
  list = shop.clerk.get("/checklist")
  skus = column(list, "items", "sku")
  for good in Good.all {
    expect stock_of(shop, good.name) == @stock(good)
    expect @suspicion(good) == skus.find(good.name).map(i => {
      since = time.parse(list.text_at("items.{i}.silence.since")) else panic("that's a time")
      (since, list.json_at("items.{i}.expected_baskets"), list.json_at("items.{i}.expected_units"))
    })
  }
}

// Both goods sell so fast that one silent hour lists them. One of each is left on the shelf, with
// more tea in the back, and the last three hours have had no sales.
fn Diary.open(edit self, shop: Shop) {
  for (good, units, to) in [(Good.tea, 301, Place.shelf), (:tea, 6, :back), (:peach, 301, :shelf)] {
    at = march(1, 3)
    expect deliver(shop, "{good} {to}", good.name, units, to.name, at).status() == 201
    added = if to is :shelf { (units, 0) } else { (0, units) }
    @add_arrival(Change { good, at, levels: levels(added) })
  }

  for hour in 3..6 { @upload(shop, march(1, hour), 100, 100) }
  for hour in 6..9 { @upload(shop, march(1, hour), 0, 0) }
}

// A silent hour shows where the silence began. A sale then brings every earlier hour into the pace.
const closing_steps: List<Step> = [
  :next_hour,
  :upload(0, 0, 0),
  :upload(0, 1, 1),
  :next_hour,
  :upload(0, 0, 0),
]

// Opens a shop as `Diary.open` says, and compares it with the diary after each step.
pub fn compare_with_diary(steps: [Step]) {
  with_server(() => {
    shop = open_shop(is_always_open: true)
    var diary = Diary {}
    diary.open(shop)
    for step in steps + closing_steps {
      diary.take_step(shop, step)
      diary.compare(shop)
    }
  })
}

// The test is run once for each order of these steps.
pub fn each_order(steps: [Step]) -> List<Step> {
  var order = List<Step>()
  for step in steps { order.insert(each(0..=order.size), step) }
  order
}

test "the stock agrees with a diary, whatever order things are reported in" (steps: Steps) {
  set_time_limit(5m)
  with_server(() => {
    shop = open_shop()
    var diary = Diary {}
    for step in steps {
      diary.take_step(shop, step)
      for good in Good.all { expect stock_of(shop, good.name) == diary.stock(good) }
    }

    // Looking for suspects changes nothing.
    expect shop.clerk.get("/checklist").status() == 200
    expect shop.manager.get("/lost-sales").status() == 200
    for good in Good.all { expect stock_of(shop, good.name) == diary.stock(good) }

    checks = shop.manager.get("/checks")
    expect List.filled_by(checks.int_at("items.size"), i => checks.json_at("items.{i}.difference"))
      == diary.differences.reversed().map(each => json.encode(each))
    for i, count in diary.counts.reversed() {
      expect checks.json_at("items.{i}.back_counted") == json.encode(count.back is not none)
    }
  })
}

test "silence, pace and losses agree with a diary, whatever order things are reported in" (
  steps: Steps,
) {
  set_time_limit(5m)
  compare_with_diary(steps)
}
