// Lines of sales that give their baskets. hints.tests has what those do to a similar flavor's hint.
import server/scenarios { move_clock }
import /src/main { with_server }
import ./diary { Step, compare_with_diary, each_order }
import ./shop {
  Shop, Sold, deliver, groceries, hour_number, line_of, listing, lost, movement_count, refuses,
  sell, send_check, stock_of, stocked_shop, upload,
}

with main

// One customer takes six yogurts in each of hours 0 to 2, and hours 3 to 6 are silent.
fn sell_six_at_a_time(shop: Shop) {
  sell(shop, hour_number(0), [line_of("yogurt", 6, 1)], hours: 3)
  sell(shop, hour_number(3), [], hours: 4)
}

fn expect_five_missed_baskets(shop: Shop) {
  expect listing(shop) == ["yogurt: 5 baskets, 30 units in 5h"]
    and lost(shop, "suspected") == "30 for 30"
  chance = shop.clerk.get("/checklist").json_at("items.0.chance_of_silence").to_float()
  expect chance is some(odds) and 0.0067 < odds < 0.0068
}

// ## Uploading them

test "an upload is refused whole if a line's baskets can't be right" {
  with_server(() => {
    shop = stocked_shop(["tea", "yogurt"])
    for (units, baskets, customers) in [(6, 7, 100), (6, 0, 100), (6, 6, 5), (6, 1, 0)] {
      lines: List<Sold> = [line_of("tea", 1), line_of("yogurt", units, baskets)]
      refused = upload(shop.feed, hour_number(0), lines, customers)
      expect refuses(refused, "lines[1].baskets")
    }

    body =
      `{"hour":"2027-03-01T08:00:00Z","customers":6,"lines":[{"sku":"tea","units":6,"baskets":N}]}`
    for bad in ["1.5", `"1"`, "true", "99999999999999999999"] {
      refused = shop.feed.post("/sales", body.replace("N", bad))
      expect refuses(refused, "lines[0].baskets")
    }

    expect stock_of(shop, "tea") == (200, 0) and stock_of(shop, "yogurt") == (200, 0)
    expect shop.clerk.get("/checklist").json_at("judged_until") == "null"

    for good in ["1", "6", "null"] {
      expect shop.feed.post("/sales", body.replace("N", good)).status() == 204
    }

    expect stock_of(shop, "tea") == (194, 0) and movement_count(shop, "tea") == 2
  })
}

test "refused baskets neither replace an hour nor add one, and 0 in 0 is silence" {
  with_server(() => {
    shop = stocked_shop(["yogurt"])
    sell_six_at_a_time(shop)
    for (units, baskets) in [(6, 7), (6, 0), (0, 1), (150, 101), (6, -1)] {
      for n in [2, 7] {
        refused = upload(shop.feed, hour_number(n), [line_of("yogurt", units, baskets)])
        expect refuses(refused, "lines[0].baskets")
        expect stock_of(shop, "yogurt") == (182, 0) and listing(shop).is_empty()
      }
    }

    sell(shop, hour_number(7), [line_of("yogurt", 0, 0)])
    expect_five_missed_baskets(shop)
  })
}

// ## Judging by them

test "a product that goes six at a time is suspected once five baskets were expected" {
  with_server(() => {
    shop = stocked_shop(["yogurt"])
    sell_six_at_a_time(shop)
    expect listing(shop).is_empty() and lost(shop, "suspected") == "0 for 0"
    sell(shop, hour_number(7), [])
    expect_five_missed_baskets(shop)
  })
}

test "the list goes by expected baskets, then by expected units, and then by SKU" {
  with_server(() => {
    shop = stocked_shop(["yogurt", "jam", "beer", "tea"])
    sell(
      shop,
      hour_number(0),
      [line_of("beer", 12, 1), line_of("yogurt", 12, 1), line_of("jam", 2), line_of("tea", 4, 2)],
      hours: 3,
    )
    sell(shop, hour_number(3), [], hours: 5)
    expect listing(shop) == [
      "tea: 10 baskets, 20 units in 5h",
      "jam: 10 baskets, 10 units in 5h",
      "beer: 5 baskets, 60 units in 5h",
      "yogurt: 5 baskets, 60 units in 5h",
    ]
  })
}

test "rounding for display neither makes a suspect nor ties two" {
  with_server(() => {
    // The jam's pace has 10,001 customers, and the tea's has the last 10,000 of them.
    shop = stocked_shop(["jam"])
    expect shop.manager.post("/products", groceries).status() == 204
    expect deliver(shop, "tea", "tea", 200, "shelf", hour_number(1)).status() == 201
    expect upload(shop.feed, hour_number(0), [], customers: 1).status() == 204
    bought: List<Sold> = [line_of("jam", 150, 5), line_of("tea", 5, 5)]
    expect upload(shop.feed, hour_number(1), bought, customers: 10_000).status() == 204

    sell(shop, hour_number(2), [], customers: 9_999)
    expect listing(shop).is_empty()
    sell(shop, hour_number(2), [], customers: 10_000)
    expect listing(shop) == ["tea: 5 baskets, 5 units in 1h"]
    sell(shop, hour_number(2), [], customers: 10_001)
    expect listing(shop) == ["tea: 5 baskets, 5 units in 1h", "jam: 5 baskets, 150 units in 1h"]
  })
}

test "lines without baskets are converted, and correcting baskets moves no stock" {
  with_server(() => {
    shop = stocked_shop(["yogurt"])
    sell(shop, hour_number(0), [line_of("yogurt", 7)], hours: 3)
    sell(shop, hour_number(3), [line_of("yogurt", 12, 3)])
    sell(shop, hour_number(4), [], hours: 4)
    expect listing(shop) == ["yogurt: 9 baskets, 33 units in 4h"]
      and movement_count(shop, "yogurt") == 5

    sell(shop, hour_number(3), [line_of("yogurt", 12, 2)])
    expect listing(shop) == ["yogurt: 23 baskets, 33 units in 4h"]
    sell(shop, hour_number(3), [line_of("yogurt", 12)])
    expect listing(shop) == ["yogurt: 33 baskets, 33 units in 4h"]
    expect stock_of(shop, "yogurt") == (167, 0) and movement_count(shop, "yogurt") == 5
  })
}

test "two hours are a pace only if their lines give three baskets" {
  with_server(() => {
    shop = stocked_shop(["buns"])
    sell(shop, hour_number(0), [line_of("buns", 50, 40)], hours: 2)
    sell(shop, hour_number(2), [])
    expect listing(shop) == ["buns: 40 baskets, 50 units in 1h"]

    sell(shop, hour_number(0), [line_of("buns", 50, 1)], hours: 2)
    sell(shop, hour_number(3), [], hours: 7)
    expect listing(shop).is_empty()
    sell(shop, hour_number(0), [line_of("buns", 50)], hours: 2)
    expect listing(shop).is_empty()
  })
}

test "new baskets change the list even for an hour that a count had seen" {
  with_server(() => {
    shop = stocked_shop(["yogurt"])
    sell(shop, hour_number(0), [line_of("yogurt", 6)], hours: 3)
    expect send_check(shop.clerk, "yogurt", (182, 0), (180, 0)).status() == 201
    move_clock(2h)
    sell(shop, hour_number(41), [])
    expect listing(shop) == ["yogurt: 6 baskets, 6 units in 1h"]

    sell(shop, hour_number(0), [line_of("yogurt", 6, 5)])
    expect listing(shop) == ["yogurt: 5 baskets, 6 units in 1h"]
    expect stock_of(shop, "yogurt") == (180, 0) and movement_count(shop, "yogurt") == 5
  })
}

test "baskets, a correction and a count agree with a diary in every order" {
  set_time_limit(5m)
  start: List<Step> = [:upload(2, 3, 3), :upload(1, 3, 2)]
  steps: List<Step> = [
    :baskets(2, :tea, 0),
    :baskets(1, :tea, 1),
    :upload(1, 2, 2),
    :count(:tea, 1, 1),
  ]
  compare_with_diary(start + each_order(steps))
}

// ## Losses, which are still in units

test "an empty shelf confirms a loss in units, though the product wasn't listed" {
  with_server(() => {
    shop = stocked_shop(["yogurt"])
    sell_six_at_a_time(shop)
    expect listing(shop).is_empty()
    expect send_check(shop.clerk, "yogurt", (182, 0), (0, 0)).int_at("difference.shelf") == -182
    expect lost(shop, "confirmed") == "24 for 24"
  })
}

test "three baskets in one hour are a pace, by which a check confirms a loss" {
  (baskets, confirmed) = each((2, "0 for 0"), (3, "12 for 12"))
  with_server(() => {
    shop = stocked_shop(["buns"])
    sell(shop, hour_number(0), [line_of("buns", 12, baskets)])
    sell(shop, hour_number(1), [])
    expect send_check(shop.clerk, "buns", (188, 0), (0, 0)).status() == 201
    expect lost(shop, "confirmed") == confirmed

    // The saved check keeps its figures.
    sell(shop, hour_number(0), [line_of("buns", 12, 5 - baskets)])
    expect lost(shop, "confirmed") == confirmed
  })
}
