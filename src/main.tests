// A scene runs the real server beside an empty database, on a simulated network and clock. Those
// here are about the whole service, and scenes/ has a file for each rule.
import server/access_test { Customer }
import server/db { Schema }
import server/test_db
import server/two_worlds
import ./scenes/shop {
  add_closure, admin, daily, deliver, groceries, line_of, march, move, open_shop, sell, send_check,
  set_hours, stock_of, trading_shop, upload,
}

with main

pub fn with_server(scene: fn()) { test_db.run(main, database.Migrations.steps, scene) }

test "an upload and a check that are retried through any failure each count once" {
  set_time_limit(5m)
  with_server(() => {
    shop = open_shop()
    _ = deliver(shop, "D1", "tea", 10, "shelf")
    _ = deliver(shop, "D2", "peach", 10, "shelf")
    clerk = shop.clerk.with_header("idempotency-key", "k")
    simulate(() => {
      _ = upload(shop.feed, march(1, 8), [line_of("tea", 3)])
      _ = send_check(clerk, "peach", (10, 0), (4, 0))
    })

    expect upload(shop.feed, march(1, 8), [line_of("tea", 3)]).status() == 204
    expect send_check(clerk, "peach", (10, 0), (4, 0)).int_at("difference.shelf") == -6
    expect stock_of(shop, "tea") == (7, 0) and stock_of(shop, "peach") == (4, 0)
    expect shop.manager.get("/checks").int_at("items.size") == 1
  })
}

fn set_up_store(name: Str) -> Customer {
  shop = trading_shop(name)
  _ = shop.manager.post(
    "/products",
    groceries.replace(" jam", " jam of {name}").replace(" tea", " tea of {name}"),
  )
  sell(shop, march(-1, 11), [], hours: 3)
  _ = move(shop.clerk, "peach", 1, "back")
  _ = send_check(shop.clerk, "apricot", (6, 0), (0, 0))
  _ = send_check(shop.clerk, "peach", (19, 1), (19, 1), note: "Tidy at {name}")
  _ = set_hours(shop.manager, march(2, 0), daily(9, 17))
  _ = add_closure(shop.manager, march(3, 0), march(4, 0))
  for list in ["/accounts", "/products", "/products/tea/movements", "/checks"] {
    _ = shop.manager.get("{list}?after={shop.manager.get("{list}?limit=1").text_at("next")}")
  }

  Customer {
    people: [shop.manager, shop.clerk, shop.feed],
    staff: [admin()],
    staff_only: ["/stores/*"],
    refused: [
      (shop.feed, "/* except /sales /healthz"),
      (shop.clerk, "/accounts/*"),
      (shop.clerk, "/closures/*"),
      (shop.clerk, "/lost-sales"),
      (shop.clerk, "/sales"),
      (shop.clerk, "PUT /opening-hours"),
      (shop.clerk, "POST /products"),
      (shop.clerk, "GET /checks"),
    ],
  }
}

// This finds each route by itself, and fails if one store can see or change another's data.
test "each route keeps stores apart, and each role to its work" {
  set_time_limit(10m)

  // `baskets` is a count. It looks like an id, since 1 is accepted and a large number isn't.
  access_test.run(with_server, set_up_store, [:shared_input("POST /sales", "baskets")])
}

// The same rows are added in both worlds, since ids are shared by all stores (see NOTES.md).
test "no reply to a store depends on what another has sold" {
  set_time_limit(10m)
  two_worlds.run(with_server, worlds => {
    (shop, other) = (trading_shop(), trading_shop("Low Road"))
    sell(other, march(-1, 11), [], hours: 3)
    _ = worlds.secretly_either(
      owner: shop.manager,
      outsiders: [other.manager],  // A manager may use every route that a clerk or a feed may.
      first: () => upload(shop.feed, march(-1, 14), [line_of("tea", 1)], customers: 5),
      second: () => upload(shop.feed, march(-1, 15), [line_of("peach", 900)], customers: 9000),
    )

    expect move(other.manager, "peach", 1, "back").status() == 200
    expect send_check(other.manager, "tea", (20, 0), (0, 0)).status() == 201
  })
}
