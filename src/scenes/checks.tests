// What a check does to the stock, and when it's refused.
import json
import tasks
import /src/main { with_server }
import ./diary { compare_with_diary }
import ./model_pace { Few }
import ./shop {
  column, deliver, edit_rows, hour_number, jam_shop, levels, line_of, listing, lost, march, move,
  pair_at, refuses, sell, send_check, stock_of, stocked_shop, suspects, trading_shop,
}

with main

test "a check corrects the stock by the difference found, and takes the product off the list" {
  with_server(() => {
    shop = trading_shop()
    sell(shop, march(-1, 11), [], hours: 5)
    for (sku, recorded, found, outcome, difference) in [
      ("apricot", (6, 0), (0, 0), "gone", (-6, 0)),
      ("peach", (20, 0), (0, 24), "in_back", (-20, 24)),
      ("tea", (20, 0), (20, 0), "on_shelf", (0, 0)),
    ] {
      expect suspects(shop).has(sku)
      reply = send_check(shop.clerk, sku, recorded, found)
      expect reply.text_at("outcome") == outcome
      expect reply.json_at("difference") == json.encode(levels(difference))
      expect stock_of(shop, sku) == found and not suspects(shop).has(sku)
    }

    expect shop.manager.get("/checks").int_at("items.1.difference.back") == 24
    expect shop.clerk.get("/checks").status() == 403
    expect send_check(shop.feed, "tea", (20, 0), (0, 0)).status() == 403
    expect send_check(shop.clerk, "tea", (20, 0), (-1, 0)).status() == 400
  })
}

test "a check keeps a note of up to 1,000 characters, and the id of an account that's since closed" {
  with_server(() => {
    (shop, longest) = (jam_shop(), "é".repeat(1000))
    for note in ["", longest + "é"] {
      expect refuses(send_check(shop.clerk, "jam", (6, 6), (4, none), note), "note")
      expect stock_of(shop, "jam") == (6, 6)
    }

    expect send_check(shop.clerk, "jam", (6, 6), (4, none), longest).status() == 201
    clerk_id = shop.manager.get("/accounts").int_at("items.1.id")
    expect shop.manager.delete("/accounts/{clerk_id}").status() == 204
    checks = shop.manager.get("/checks")
    expect column(checks, "items", "note") == [longest]
    expect checks.int_at("items.0.account_id") == clerk_id
  })
}

test "a count that's older than a delivery doesn't undo it" {
  with_server(() => {
    shop = trading_shop()
    _ = deliver(shop, "D2", "apricot", 6, "back")
    expect send_check(shop.clerk, "apricot", (6, 0), (0, 0)).text_at("code") == "record_changed"
    expect stock_of(shop, "apricot") == (6, 6)
  })
}

test "when two clerks report the same loss at once, it's taken off once" {
  with_server(() => {
    shop = trading_shop()
    statuses = tasks.map_index(2, _ => send_check(shop.clerk, "tea", (20, 0), (15, 0)).status())
    expect statuses.sorted() == [201, 409] and stock_of(shop, "tea") == (15, 0)
  })
}

test "a delivery that races a check is never lost" {
  with_server(() => {
    shop = trading_shop()
    statuses = tasks.map_index(2, i => {
      if i == 0 {
        return send_check(shop.clerk, "tea", (20, 0), (15, 0)).status()
      }

      deliver(shop, "D2", "tea", 6, "back").status()
    })

    expect (statuses == [201, 201] and stock_of(shop, "tea") == (15, 6))
      or (statuses == [409, 201] and stock_of(shop, "tea") == (20, 6))
  })
}

// ## Checks of the shelf alone

test "a check of the shelf alone corrects the shelf, and leaves the back room to be moved from" {
  with_server(() => {
    shop = jam_shop()
    expect listing(shop) == ["jam: 6 baskets, 6 units in 3h"]
    reply = send_check(shop.clerk, "jam", (6, 6), (4, none))
    expect reply.status() == 201 and reply.text_at("outcome") == "on_shelf"
    expect pair_at(reply, "difference") == (-2, 0) and pair_at(reply, "stock") == (4, 6)
    expect reply.json_at("back_counted") == "false"
    expect listing(shop).is_empty()
    expect lost(shop, "confirmed") == "0 for 0" and lost(shop, "suspected") == "0 for 0"

    expect move(shop.clerk, "jam", 6, "shelf").status() == 200
    expect stock_of(shop, "jam") == (10, 0)
  })
}

test "a null back room isn't counted, and managers see which checks counted it" {
  with_server(() => {
    shop = jam_shop()
    expect listing(shop) == ["jam: 6 baskets, 6 units in 3h"]
    body = `{"sku":"jam","recorded":{"shelf":6,"back":6},"found":{"shelf":6,"back":null}}`
    first = shop.clerk.post("/checks", body)
    expect pair_at(first, "difference") == (0, 0) and listing(shop).is_empty()
    expect pair_at(send_check(shop.clerk, "jam", (6, 6), (6, 5)), "difference") == (0, -1)

    checks = shop.manager.get("/checks")
    expect checks.int_at("items.size") == 2 and checks.int_at("items.1.id") == first.int_at("id")
    expect checks.json_at("items.0.back_counted") == "true"
    expect checks.json_at("items.1.back_counted") == "false"
  })
}

test "an empty shelf calls for a look in the back, and the shelf is always counted" {
  with_server(() => {
    shop = jam_shop()
    for (found, field) in [
      (`{"shelf": 0}`, "found.back"),
      (`{"shelf": 0, "back": null}`, "found.back"),
      (`{"shelf": 4, "back": -1}`, "found.back"),
      (`{"back": 6}`, "found.shelf"),
      (`{"shelf": null, "back": 6}`, "found.shelf"),
    ] {
      for recorded in [`{"shelf": 6, "back": 6}`, `{"shelf": 5, "back": 6}`] {
        body = `{"sku": "jam", "recorded": RECORDED, "found": FOUND}`
        sent = body.replace("RECORDED", recorded).replace("FOUND", found)
        expect refuses(shop.clerk.post("/checks", sent), field)
      }
    }

    expect shop.manager.get("/checks").int_at("items.size") == 0
    expect listing(shop) == ["jam: 6 baskets, 6 units in 3h"] and stock_of(shop, "jam") == (6, 6)

    reply = send_check(shop.clerk, "jam", (6, 6), (0, 6))
    expect reply.text_at("outcome") == "in_back" and reply.json_at("back_counted") == "true"
    expect lost(shop, "confirmed") == "6 for 6"
  })
}

test "a shelf whose record is below zero calls for a look at the back room's goods" {
  back = each(12, 0)
  with_server(() => {
    shop = stocked_shop(["jam"], shelf: 6, back: back)
    sell(shop, hour_number(0), [line_of("jam", 5)], hours: 2)
    reply = send_check(shop.clerk, "jam", (-4, back), (8, none))
    if back == 0 {
      expect reply.status() == 201
    } else {
      expect refuses(reply, "found.back")
      expect reply.contains("below zero")
      expect shop.manager.get("/checks").int_at("items.size") == 0
      expect stock_of(shop, "jam") == (-4, 12)
      expect pair_at(send_check(shop.clerk, "jam", (-4, 12), (8, 0)), "difference") == (12, -12)
    }

    expect stock_of(shop, "jam") == (8, 0)
  })
}

// Each shelf's record is one, and only the tea has more in the back.
test "a check of the shelf alone agrees with a diary, however far its record has fallen" {
  set_time_limit(5m)
  sold: Few = each(1, 2)
  compare_with_diary([:upload(2, sold, sold), :shelf_count(:tea, 2), :shelf_count(:peach, 2)])
}

test "a check of the shelf alone still needs both recorded figures to be current" {
  with_server(() => {
    shop = jam_shop()
    expect deliver(shop, "D2", "jam", 12, "back").status() == 201
    for stale in [(6, 6), (5, 18)] {
      refused = send_check(shop.clerk, "jam", stale, (9, none))
      expect refused.status() == 409 and refused.text_at("code") == "record_changed"
    }

    half = `{"sku": "jam", "recorded": {"shelf": 6}, "found": {"shelf": 9}}`
    expect shop.clerk.post("/checks", half).text_at("field") == "recorded.back"

    reply = send_check(shop.clerk, "jam", (6, 18), (9, none))
    expect pair_at(reply, "difference") == (3, 0) and pair_at(reply, "stock") == (9, 18)
  })
}

test "a check that was saved before there was a choice counted the back room" {
  with_server(() => {
    shop = jam_shop()
    edit_rows("""
      with counted as (
        insert into movement (store_id, product_id, kind, at, shelf, back, sighting)
        select store_id, product_id, 'count', {march(1, 8)}, 0, 0, 'stocked' from stock)
      update stock set counted_at = {march(1, 8)}
      """)
    edit_rows("""
      insert into shelf_check (store_id, product_id, account_id, at, outcome, shelf, back)
      select store_id, product_id, 1, counted_at, 'on_shelf', 0, 0 from stock
      """)
    expect shop.manager.get("/checks").json_at("items.0.back_counted") == "true"
  })
}
