// Accounts, and when their tokens end.
import json
import sql
import tasks
import server/scenarios { TestClient, anonymous, wait }
import server/test_db
import ../access { Role }
import ./helpers {
  add_commute, add_holiday, add_incident, add_segment, admin, commute_body, hire, incident_body,
  named, reading_of, saved_seconds, with_server, with_server_in, with_token,
}

with scenarios

test "only the admin hands out tokens, and a new token ends the last one" {
  with_server(() => {
    producer = hire(:producer)
    expect producer.get("/segments").status() == 200
    expect anonymous().get("/segments").status() == 401
    expect producer.post("/accounts/2/token", "").status() == 403
    expect admin().post("/accounts/2/token", "").status() == 201
    expect producer.get("/segments").status() == 401
  })
}

test "the first account is issued no token" {
  with_server(() => {
    (deputy, reporter) = (hire(:admin), hire(:reporter))
    expect [admin(), deputy, reporter].map(client => client.post("/accounts/1/token", "").status())
      == [409, 409, 403]
    expect test_db.rows("select id from account where id = 1 and token_hash is null").size == 1
    expect admin().get("/delays").status() == 200
  })
}

// Leaves the database as an earlier version could have, with a token stored for the first account.
// Each account's token is "the token of" and its name.
fn with_old_tokens(scene: fn()) {
  staff: Sql = """
    insert into account (name, role) values
      ('deputy', 'admin'), ('producer', 'producer'), ('feeder', 'feeder'), ('reporter', 'reporter')
    """
  tokens: Sql =
    "update account set token_hash = sha256(convert_to('the token of ' || name, 'UTF8'))"
  with_server_in("UTC", inserts: [staff, tokens], scene)
}

fn holder_of_old_token(name: Str) -> TestClient { with_token("old {name}", "the token of {name}") }

test "a token that the first account was once issued has ended, and no other has" {
  with_old_tokens(() => {
    names = ["admin", "deputy", "producer", "feeder", "reporter"]
    expect names.map(name => holder_of_old_token(name).get("/delays").status())
      == [401, 200, 200, 200, 200]
    expect holder_of_old_token("admin").post("/accounts/2/token", "").status() == 401
    expect admin().get("/delays").status() == 200
  })
}

// The admin replaces the account's token while this request's body is still arriving.
fn status_if_token_ends(account_id: Int, method: Str, path: Str, body: Str) -> Int {
  token = admin().post("/accounts/{account_id}/token", "").text_at("token")
  leaver = with_token("leaver", token).with_slow_body(2s)
  (late, replaced) = tasks.all(
    () => leaver.call(method, path, body),
    () => {
      wait(1s)
      admin().post("/accounts/{account_id}/token", "")
    },
  )

  expect replaced.status() == 201
  late.status()
}

test "an admin whose token has ended can't take a new one by finishing a request late" {
  with_server(() => {
    _ = hire(:admin)
    expect status_if_token_ends(2, "POST", "/accounts/2/token", `{ }`) == 401
  })
}

test "no write is saved once its token has ended" {
  with_server(() => {
    bridge = add_segment("Bridge")
    _ = add_commute("Inbound", [bridge])
    _ = add_incident(bridge, "2027-03-01 08:00")
    add_holiday("2027-12-25")
    changed = incident_body(bridge, "2027-03-01 08:00", description: "Changed")
    batch = json.object().put("readings", [reading_of(bridge, "2027-03-01 08:00", 60)]).finish()

    for role in [Role.feeder, Role.producer, Role.admin] { _ = hire(role) }
    (feeder, producer, deputy) = (2, 3, 4)
    writes: List<(Int, Text, Text, Text)> = [
      (feeder, "POST", "/readings", batch),
      (producer, "POST", "/segments", named("Tunnel")),
      (producer, "POST", "/commutes", commute_body("New", [bridge])),
      (producer, "PUT", "/commutes/1", commute_body("Changed", [bridge])),
      (producer, "DELETE", "/commutes/1", `{ }`),
      (producer, "PUT", "/holidays/2027-12-25", named("Changed")),
      (producer, "DELETE", "/holidays/2027-12-25", `{ }`),
      (producer, "POST", "/incidents", changed),
      (producer, "PUT", "/incidents/1", changed),
      (producer, "DELETE", "/incidents/1", `{ }`),
      (deputy, "POST", "/accounts", `{"name":"Spare","role":"admin"}`),
      (deputy, "POST", "/accounts/{feeder}/token", `{ }`),
    ]

    lists = ["/segments", "/commutes", "/holidays", "/incidents"]
    before = lists.map(path => admin().get(path).body)
    statuses =
      writes.map(((id, method, path, body)) => status_if_token_ends(id, method, path, body))
    expect statuses == List.filled(writes.size, 401)
    expect lists.map(path => admin().get(path).body) == before and saved_seconds().is_empty()
  })
}
