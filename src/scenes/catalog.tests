// Adding and changing products.
import json
import server/scenarios
import /src/main { with_server }
import ./shop { groceries, open_shop, refuses }

with main

test "a manager adds products and changes them, in their own store alone" {
  with_server(() => {
    (shop, other) = (open_shop(), open_shop("Low Road"))
    dearer = `{"products": [{"sku": "tea", "name": "Sencha", "price": 4.10}]}`
    expect shop.clerk.post("/products", dearer).status() == 403
    expect shop.manager.post("/products", dearer).status() == 204
    expect shop.clerk.get("/products/tea").json_at("price") == "4.10"
    expect other.clerk.get("/products/tea").text_at("name") == "Green tea"
    expect shop.clerk.get("/products").int_at("items.size") == 3
    expect shop.clerk.get("/products/coffee").status() == 404
  })
}

test "a list that has a product twice, or a bad SKU, is refused whole" {
  with_server(() => {
    shop = open_shop(products: `{"products": []}`)
    for sku in ["apricot", "a/b", ""] {
      refused = shop.manager.post("/products", groceries.replace(`"peach"`, json.quote(sku)))
      expect refuses(refused, "products[1].sku")
    }

    expect shop.clerk.get("/products").int_at("items.size") == 0
  })
}
