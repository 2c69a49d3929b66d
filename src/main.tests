// These tests run the real server beside an empty database, on a simulated network and clock.
import json
import keys { FakeKeys }
import server/db { Schema }
import server/scenarios { Reply, TestClient, anonymous, as_user }
import server/test_db

with scenarios

const admin_token: Str = "the admin's token for tests"

// The test database accepts any client, so its password is empty.
with Keys, KeyChecks =
  FakeKeys.with_keys([("DATABASE_URL", "".bytes), ("ADMIN_TOKEN", admin_token.bytes)])

fn with_server(scene: fn()) { test_db.run(main, database.Migrations.steps, scene) }

fn with_token(name: Str, token: Str) -> TestClient {
  as_user(name).with_header("authorization", "Bearer {token}")
}

fn admin() -> TestClient { with_token("admin", admin_token) }

// ## Stores

fn add_store(client: TestClient, name: Str, time_zone: Str = "UTC") -> Reply {
  client.post("/stores", json.object().put("name", name).put("time_zone", time_zone).finish())
}

test "only the admin adds a store, and its time zone has to exist" {
  with_server(() => {
    expect add_store(admin(), "High Street", "Europe/Paris").status() == 201
    expect add_store(admin(), "High Street", "Europe/Atlantis").text_at("field") == "time_zone"
    expect add_store(anonymous(), "High Street").status() == 401
  })
}
