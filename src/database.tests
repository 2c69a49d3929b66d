// These send what no route should, to see that the database refuses it.
import fake_net
import sql
import server/db { Schema }
import server/test_db

with fake_net.Network = test_db.network(),
  Net = fake_net.FakeNet {},
  test_db.TestDb = test_db.new(Migrations.steps)

// Six jars were delivered, and then a count found four.
const jam_was_counted: [Sql] = [
  "insert into store values (1, 'High Street', 'UTC')",
  "insert into account values (1, 1, 'Mo', 'clerk', null)",
  "insert into product values (1, 1, 'jam', 'Jam', null, 3, 1), (2, 1, 'tea', 'Tea', null, 2, 1)",
  "insert into stock values (1, 1, 4, 0, '2027-03-01 10:00Z')",
  """
    insert into movement values (1, 1, 1, 'delivery', '2027-03-01 09:00Z', 6, 0, null),
      (2, 1, 1, 'count', '2027-03-01 10:00Z', -2, 0, 'stocked')
    """,
]

fn check_of(product_id: Int, hour: Int, shelf: Int, back: Int) -> Sql {
  """
    insert into shelf_check (store_id, product_id, account_id, at, outcome, shelf, back)
    values (1, {product_id}, 1, '2027-03-01Z'::timestamptz + {1h * hour}::interval, 'on_shelf', {shelf}, {back})
    """
}

// Returns why the last of these statements is refused, or "" if it isn't.
fn refusal(statements: [Sql]) -> Text {
  test_db.connect(connection => with db.Pool = db.new_pool(), db.Db = connection {
    last = statements.size - 1
    for statement in jam_was_counted { _ = db.execute(db.unchecked(statement)) }
    for statement in statements[..last] { _ = db.execute(db.unchecked(statement)) }
    _ = db.execute(db.unchecked(statements[last])) catch e { return "{e.detail()}" }
    ""
  })
}

test "a check is saved with the change that its count made" {
  expect refusal([check_of(1, 10, -2, 0)]) == ""
}

test "a check with any other difference, time or product is refused" {
  (product_id, hour, shelf, back) =
    each((1, 10, 2, 0), (1, 10, -2, 1), (1, 11, -2, 0), (1, 9, 6, 0), (2, 10, -2, 0))
  expect refusal([check_of(product_id, hour, shelf, back)]).contains("check_is_the_change_made")
}

test "a check is refused if the product's movements don't add up to its stock" {
  slip: Sql = each("update stock set shelf = 5", "update stock set back = 1", "delete from stock")
  expect refusal([slip, check_of(1, 10, -2, 0)]).contains("checked_stock_adds_up")
}

test "a check of the shelf alone is refused if its count changed the back room's figure" {
  back = each(0, 1)
  why = refusal([
    "update stock set back = {back}",
    "insert into movement values (3, 1, 1, 'count', '2027-03-01 11:00Z', 0, {back}, 'stocked')",
    """
      insert into shelf_check
      values (1, 1, 1, 1, '2027-03-01 11:00Z', 'on_shelf', 0, {back}, null, false)
      """,
  ])
  expect if back == 0 { why == "" } else { why.contains("uncounted_back_is_kept") }
}

test "a sale is in at least one basket, and in no more than its units" {
  (baskets, fits) = each((0, false), (1, true), (6, true), (7, false))
  upload: Sql = "insert into upload values (1, '2027-03-01 11:00Z', 100)"
  sale: Sql = "insert into sale values (1, 1, '2027-03-01 11:00Z', 6, {baskets})"
  why = refusal([upload, sale])
  expect if fits { why == "" } else { why.contains("baskets_fit_units") }
}

test "a movement can't be changed" {
  expect refusal(["update movement set shelf = 7 where id = 1"]).contains("movement_is_final")
}

test "a movement can't be removed" {
  expect refusal(["delete from movement where id = 1"]).contains("movement_is_kept")
}

test "a check's difference can't be changed" {
  expect refusal([check_of(1, 10, -2, 0), "update shelf_check set shelf = 0"])
    .contains("check_is_final")
}
