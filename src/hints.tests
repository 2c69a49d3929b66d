import ./stock { Levels }

fn jam(back: Int) -> Product {
  Product {
    id: 1,
    sku: "jam",
    name: "Jam",
    family: none,
    price: 3,
    case_size: 6,
    stock: Levels { shelf: 2, back },
  }
}

fn advice_for(back: Int) -> Text { for_product(jam(back), [], 0)[0].advice }

expect advice_for(13)
  == "Look in the back room, where the record has 2 full cases (13 units in all)."

expect advice_for(1) == "Look in the back room, where the record has 1 unit."

test "only the three strongest oversellers are named" {
  similar = [4, 9, 5, 7].map(n => Overseller {
    sku: "s{n}",
    name: "Jam",
    extra_units: n,
    sign: :above_pace,
  })

  named = for_product(jam(0), similar[..], 0).filter_map(hint => hint.similar_sku)
  expect named == ["s9", "s7", "s5"]
}
