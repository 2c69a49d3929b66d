// Deliveries and moves that are entered on time.
import tasks
import server/scenarios
import /src/main { with_server }
import ./shop { deliver, groceries, move, open_shop, stock_of }

with main

test "a delivery adds stock once, and a move only shifts it" {
  with_server(() => {
    shop = open_shop()
    expect deliver(shop, "D1", "apricot", 12, "back").status() == 201
    expect deliver(shop, "D1", "apricot", 12, "back").text_at("code") == "already_delivered"
    expect move(shop.clerk, "apricot", 5, "shelf").body == `{"shelf":5,"back":7}`
    expect move(shop.clerk, "apricot", 8, "shelf").text_at("code") == "not_enough"
    expect move(shop.clerk, "apricot", 1, "back").status() == 200
    expect move(shop.feed, "apricot", 1, "back").status() == 403
    expect shop.manager.post("/products", groceries).status() == 204
    expect stock_of(shop, "apricot") == (4, 8)
  })
}

test "a delivery is refused whole if it has an unknown product, or hasn't happened yet" {
  with_server(() => {
    shop = open_shop()
    body = `{"reference":"D1","lines":[{"sku":"tea","units":1},{"sku":"coffee","units":1}]}`
    expect shop.clerk.post("/deliveries", body).text_at("field") == "lines[1].sku"
    expect deliver(shop, "D1", "tea", 1, "back", Clock.now() + 1h).text_at("field") == "at"
    expect stock_of(shop, "tea") == (0, 0)

    // A product may be on several lines.
    expect shop.clerk.post("/deliveries", body.replace("coffee", "tea")).status() == 201
    expect stock_of(shop, "tea") == (0, 2)
  })
}

test "when three clerks go for two cases at once, two get one" {
  with_server(() => {
    shop = open_shop()
    _ = deliver(shop, "D1", "apricot", 12, "back")
    statuses = tasks.map_index(3, _ => move(shop.clerk, "apricot", 6, "shelf").status())
    expect statuses.sorted() == [200, 200, 409]
    expect stock_of(shop, "apricot") == (12, 0)
  })
}

test "a move that's retried under its key happens once, even if a reply is lost" {
  with_server(() => {
    shop = open_shop()
    _ = deliver(shop, "D1", "apricot", 12, "back")
    clerk = shop.clerk.with_header("idempotency-key", "k")
    _ = simulate(only: [:lost_reply], () => move(clerk, "apricot", 6, "shelf"))
    expect move(clerk, "apricot", 6, "shelf").status() == 200
    expect stock_of(shop, "apricot") == (6, 6)
  })
}
