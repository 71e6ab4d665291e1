// These tests run the real server beside an empty database, on a simulated network and clock. The
// clock starts on Monday 2027-03-01, just after 09:00 UTC.
import json
import keys { FakeKeys }
import server/db { Schema }
import server/scenarios { Reply, TestClient, anonymous, as_user }
import server/test_db

with scenarios

const admin_token: Str = "the admin's token for tests"

// The test database accepts any client, so its password is empty.
with Keys, KeyChecks =
  FakeKeys.with_keys([("DATABASE_URL", "".bytes), ("ADMIN_TOKEN", admin_token.bytes)])

fn with_server(scene: fn()) { test_db.run(main, database.Migrations.steps, scene) }

fn with_token(name: Str, token: Str) -> TestClient {
  as_user(name).with_header("authorization", "Bearer {token}")
}

fn admin() -> TestClient { with_token("admin", admin_token) }

fn hire(role: Role) -> TestClient {
  body = json.object().put("name", role.name).put("role", role.name).finish()
  id = admin().post("/accounts", body).int_at("id")
  with_token(role.name, admin().post("/accounts/{id}/token", "").text_at("token"))
}

fn named(name: Str) -> Text { json.object().put("name", name).finish() }

// ## Accounts and segments

test "only the admin hands out tokens, and a new token ends the last one" {
  with_server(() => {
    producer = hire(:producer)
    expect producer.get("/segments").status() == 200
    expect anonymous().get("/segments").status() == 401
    expect producer.post("/accounts/2/token", "").status() == 403
    expect admin().post("/accounts/2/token", "").status() == 201
    expect producer.get("/segments").status() == 401
  })
}

test "a producer adds segments, each with its own name" {
  with_server(() => {
    (producer, feeder) = (hire(:producer), hire(:feeder))
    expect producer.post("/segments", named("Bridge")).status() == 201
    expect producer.post("/segments", named("Bridge")).status() == 409
    expect producer.post("/segments", named("")).status() == 400
    expect feeder.post("/segments", named("Tunnel")).status() == 403
    expect feeder.get("/segments").json_at("items") == `[{"id":1,"name":"Bridge"}]`
  })
}
