// Adding stores, and opening and closing their accounts.
import server/scenarios { anonymous }
import /src/main { with_server }
import ./shop { add_account, add_store, admin, open_shop }

with main

test "only the admin adds a store, and its time zone has to exist" {
  with_server(() => {
    expect add_store(admin(), "High Street", "Europe/Paris").status() == 201
    expect add_store(admin(), "High Street", "Europe/Atlantis").text_at("field") == "time_zone"
    expect add_store(anonymous(), "High Street").status() == 401
  })
}

test "only a store's manager opens and closes its accounts" {
  with_server(() => {
    (shop, other) = (open_shop(), open_shop("Low Road"))
    for client in [shop.clerk, shop.feed, admin()] {
      expect add_account(client, "Eve", "manager").status() == 403
    }

    expect shop.manager.post("/stores/2/managers", `{"name":"Eve"}`).status() == 403
    expect admin().post("/stores/3/managers", `{"name":"Eve"}`).status() == 404

    clerk_id = shop.manager.get("/accounts").int_at("items.1.id")
    expect other.manager.delete("/accounts/{clerk_id}").status() == 404
    expect shop.manager.delete("/accounts/{clerk_id}").status() == 204
    expect shop.clerk.get("/accounts").status() == 401
    expect shop.manager.get("/accounts").int_at("items.size") == 2
  })
}
