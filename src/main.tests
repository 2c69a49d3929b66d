// These tests run the real server beside an empty database, on a simulated network and clock.
import json
import keys { FakeKeys }
import server/db { Schema }
import server/scenarios { Reply, TestClient, anonymous, as_user }
import server/test_db

with scenarios

const admin_token: Str = "the admin's token for tests"

// The test database accepts any client, so its password is empty.
with Keys, KeyChecks =
  FakeKeys.with_keys([("DATABASE_URL", "".bytes), ("ADMIN_TOKEN", admin_token.bytes)])

fn with_server(scene: fn()) { test_db.run(main, database.Migrations.steps, scene) }

fn with_token(name: Str, token: Str) -> TestClient {
  as_user(name).with_header("authorization", "Bearer {token}")
}

fn admin() -> TestClient { with_token("admin", admin_token) }

// ## Stores

fn add_store(client: TestClient, name: Str, time_zone: Str = "UTC") -> Reply {
  client.post("/stores", json.object().put("name", name).put("time_zone", time_zone).finish())
}

test "only the admin adds a store, and its time zone has to exist" {
  with_server(() => {
    expect add_store(admin(), "High Street", "Europe/Paris").status() == 201
    expect add_store(admin(), "High Street", "Europe/Atlantis").text_at("field") == "time_zone"
    expect add_store(anonymous(), "High Street").status() == 401
  })
}

// ## Accounts

data Shop { manager: TestClient, clerk: TestClient, feed: TestClient }

fn add_account(manager: TestClient, name: Str, role: Str) -> Reply {
  manager.post("/accounts", json.object().put("name", name).put("role", role).finish())
}

fn open_shop(name: Str = "High Street", time_zone: Str = "UTC") -> Shop {
  id = add_store(admin(), name, time_zone).int_at("id")
  added = admin().post("/stores/{id}/managers", json.object().put("name", "{name} boss").finish())
  manager = with_token("{name} boss", added.text_at("token"))
  clerk = with_token("{name} clerk", add_account(manager, "{name} clerk", "clerk").text_at("token"))
  feed = with_token("{name} feed", add_account(manager, "{name} feed", "feed").text_at("token"))
  Shop { manager, clerk, feed }
}

test "only a store's manager opens and closes its accounts" {
  with_server(() => {
    (shop, other) = (open_shop(), open_shop("Low Road"))
    for client in [shop.clerk, shop.feed, admin()] {
      expect add_account(client, "Eve", "manager").status() == 403
    }

    expect shop.manager.post("/stores/2/managers", `{"name":"Eve"}`).status() == 403
    expect admin().post("/stores/3/managers", `{"name":"Eve"}`).status() == 404

    clerk_id = shop.manager.get("/accounts").int_at("items.1.id")
    expect other.manager.delete("/accounts/{clerk_id}").status() == 404
    expect shop.manager.delete("/accounts/{clerk_id}").status() == 204
    expect shop.clerk.get("/accounts").status() == 401
    expect shop.manager.get("/accounts").int_at("items.size") == 2
  })
}

// ## The catalog

const jams: Str = """
  \{"products": [
    \{"sku": "apricot", "name": "Apricot jam", "family": "jam", "price": 3.50, "case_size": 6},
    \{"sku": "peach", "name": "Peach jam", "family": "jam", "price": 3.25, "case_size": 6},
    \{"sku": "tea", "name": "Green tea", "price": 2}]}
  """

fn shop_with_products(name: Str = "High Street", time_zone: Str = "UTC") -> Shop {
  shop = open_shop(name, time_zone)
  expect shop.manager.post("/products", jams).status() == 204
  shop
}

test "a manager adds products and changes them, in their own store alone" {
  with_server(() => {
    (shop, other) = (shop_with_products(), shop_with_products("Low Road"))
    dearer = `{"products": [{"sku": "tea", "name": "Sencha", "price": 4.10}]}`
    expect shop.clerk.post("/products", dearer).status() == 403
    expect shop.manager.post("/products", dearer).status() == 204
    expect shop.clerk.get("/products/tea").json_at("price") == "4.10"
    expect other.clerk.get("/products/tea").text_at("name") == "Green tea"
    expect shop.clerk.get("/products").int_at("items.size") == 3
    expect shop.clerk.get("/products/coffee").status() == 404
  })
}

test "a list that has a product twice, or a bad SKU, is refused whole" {
  with_server(() => {
    shop = open_shop()
    for sku in ["apricot", "a/b", ""] {
      refused = shop.manager.post("/products", jams.replace(`"peach"`, json.quote(sku)))
      expect refused.status() == 400 and refused.text_at("field") == "products[1].sku"
    }

    expect shop.clerk.get("/products").int_at("items.size") == 0
  })
}
