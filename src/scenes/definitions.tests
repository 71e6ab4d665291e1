// What producers define: segments, commutes, holidays and incidents.
import json
import sql
import tasks
import time
import server/db { Schema }
import server/scenarios
import server/test_db
import ../database
import ../incidents
import ./helpers {
  add_commute, add_holiday, add_incident, add_segment, admin, commute_body, hire, incident_body,
  named, now_page, raw_batch, texts_in, utc, with_server, with_server_in,
}

with scenarios

// ## Segments

test "a producer adds segments, each with its own name" {
  with_server(() => {
    (producer, feeder) = (hire(:producer), hire(:feeder))
    expect producer.post("/segments", named("Bridge")).status() == 201
    expect producer.post("/segments", named("Bridge")).status() == 409
    expect producer.post("/segments", named("")).status() == 400
    expect feeder.post("/segments", named("Tunnel")).status() == 403
    expect feeder.get("/segments").json_at("items") == `[{"id":1,"name":"Bridge"}]`
  })
}

test "segments are listed a page at a time" {
  with_server(() => {
    for name in ["A", "B", "C"] { _ = add_segment(name) }
    first = admin().get("/segments?limit=2")
    expect texts_in(first, "items", "name") == ["A", "B"]

    rest = admin().get("/segments?limit=2&after={first.text_at("next")}")
    expect texts_in(rest, "items", "name") == ["C"]
    expect not json.parse(rest.body).at("next").has_value()
  })
}

// ## Names and descriptions

// Sends this as each kind of name or description, where commute 1 and incident 1 are on segment 1.
fn statuses_for_text(text: Str) -> List<Int> {
  incident = incident_body(1, "2027-03-01 08:00", description: text)
  [
    admin().post("/segments", named(text)),
    admin().post("/accounts", json.object().put("name", text).put("role", "reporter").finish()),
    admin().put("/holidays/2027-12-25", named(text)),
    admin().post("/commutes", commute_body("{text}{text}", [1])),
    admin().put("/commutes/1", commute_body(text, [1])),
    admin().post("/incidents", incident),
    admin().put("/incidents/1", incident),
  ].map(reply => reply.status())
}

fn listed_texts() -> List<Text> {
  ["/segments", "/holidays", "/commutes"].flat_map(
    path => texts_in(admin().get(path), "items", "name")
  ) + texts_in(admin().get("/incidents"), "items", "description")
}

// Leaves one of each thing named with a space, as an earlier version could have.
fn with_blank_names(scene: fn()) {
  saved: List<Sql> = [
    "insert into segment (name) values (' ')",
    "insert into holiday (date, name) values ('2027-12-25', ' ')",
    "insert into commute (name) values (' ')",
    "insert into commute_segment (commute_id, position, segment_id) values (1, 0, 1)",
    "insert into incident (segment_id, description, starts_at) values (1, ' ', '2027-03-01T08:00Z')",
  ]
  with_server_in("UTC", inserts: saved, scene)
}

test "a name or a description that's all whitespace is refused, but a stored one can be read" {
  with_blank_names(() => {
    for blank in ["", " ", " \t\n", "\u{a0}\u{3000}", "\u{200b}"] {
      expect statuses_for_text(blank) == List.filled(7, 400)
    }

    expect listed_texts() == [" ", " ", " ", " "]
    expect test_db.rows("select id from account").size == 1
    expect texts_in(admin().get("/delays"), "unjudged", "name") == [" "]
  })
}

test "whitespace around a name or a description is kept" {
  with_blank_names(() => {
    expect statuses_for_text(" A90 ") == [201, 201, 204, 201, 204, 201, 204]
    expect listed_texts() == [" ", " A90 ", " A90 ", " A90 ", " A90  A90 ", " A90 ", " A90 "]
    expect test_db.rows("select id from account where name = ' A90 '").size == 1
  })
}

test "a name may have 200 characters, and a description 1,000" {
  with_server(() => {
    names = ["é".repeat(200), "é".repeat(201)]
    expect names.map(name => admin().post("/segments", named(name)).status()) == [201, 400]

    bodies = [1_000, 1_001].map(
      size => incident_body(1, "2027-03-01 08:00", description: "é".repeat(size))
    )
    expect bodies.map(body => admin().post("/incidents", body).status()) == [201, 400]
  })
}

// ## Commutes

test "a producer defines, reroutes and removes a commute" {
  with_server(() => {
    (producer, bridge, tunnel) = (hire(:producer), add_segment("Bridge"), add_segment("Tunnel"))
    id = producer.post("/commutes", commute_body("Inbound", [tunnel, bridge])).int_at("id")
    expect producer.get("/commutes/{id}").body == `{"id":1,"name":"Inbound","segment_ids":[2,1]}`

    expect producer.put("/commutes/{id}", commute_body("Inbound", [bridge])).status() == 204
    expect producer.get("/commutes").json_at("items.0.segment_ids") == "[1]"

    expect producer.delete("/commutes/{id}").status() == 204
    expect producer.get("/commutes/{id}").status() == 404
    expect producer.put("/commutes/{id}", commute_body("Inbound", [bridge])).status() == 404
  })
}

test "a commute needs its own name and real segments, and a refusal changes nothing" {
  with_server(() => {
    bridge = add_segment("Bridge")
    (id, _) = (add_commute("Inbound", [bridge]), add_commute("Outbound", [bridge]))
    before = admin().get("/commutes").body

    routes: List<List<Int>> = [[], [bridge, bridge], [bridge, 99]]
    for route in routes {
      expect admin().post("/commutes", commute_body("New", route)).status() == 400
      expect admin().put("/commutes/{id}", commute_body("New", route)).status() == 400
    }

    taken = commute_body("Outbound", [bridge])
    expect admin().post("/commutes", taken).text_at("code") == "name_taken"
    expect admin().put("/commutes/{id}", taken).text_at("code") == "name_taken"
    expect admin().get("/commutes").body == before
  })
}

test "a commute may have 50 segments, and no more" {
  roads: Sql = "insert into segment (name) select 'No. ' || n from generate_series(1, 51) n"
  with_server_in("UTC", inserts: [roads], () => {
    route = List.filled_by(51, i => i + 1)
    expect admin().post("/commutes", commute_body("Long", route)).status() == 400
    expect admin().post("/commutes", commute_body("Long", route[..50])).status() == 201
  })
}

test "when two producers add the last commute at once, only one gets it" {
  nearly_full: Sql = "insert into commute (name) select 'No. ' || n from generate_series(1, 199) n"
  with_server_in("UTC", inserts: [nearly_full], () => {
    (producers, bridge) = ([hire(:producer), hire(:producer)], add_segment("Bridge"))
    statuses = tasks.map_index(
      2,
      i => producers[i].post("/commutes", commute_body("New {i}", [bridge])).status(),
    )
    expect statuses.sorted() == [201, 409]
  })
}

test "changing or removing a commute leaves the others alone" {
  with_server(() => {
    (bridge, tunnel) = (add_segment("Bridge"), add_segment("Tunnel"))
    ids = ["A", "B", "C"].map(name => add_commute(name, [bridge]))
    (first, last) =
      (`{"id":1,"name":"A","segment_ids":[1]}`, `{"id":3,"name":"C","segment_ids":[1]}`)

    expect admin().put("/commutes/{ids[1]}", commute_body("D", [tunnel])).status() == 204
    changed = `{"id":2,"name":"D","segment_ids":[2]}`
    expect admin().get("/commutes").json_at("items") == "[{first},{changed},{last}]"

    expect admin().delete("/commutes/{ids[1]}").status() == 204
    expect admin().get("/commutes").json_at("items") == "[{first},{last}]"
  })
}

// ## Holidays

test "a producer sets, renames and removes holidays" {
  with_server(() => {
    producer = hire(:producer)
    expect producer.put("/holidays/2027-12-25", named("Xmas")).status() == 204
    expect producer.put("/holidays/2027-12-25", named("Christmas")).status() == 204
    expect producer.put("/holidays/2027-01-01", named("New Year")).status() == 204
    expect producer.put("/holidays/2027-02-30", named("Never")).status() == 404
    expect producer.get("/holidays").text_at("items.0.date") == "2027-01-01"

    expect producer.delete("/holidays/2027-01-01").status() == 204
    expect producer.delete("/holidays/2027-01-01").status() == 404
    expect producer.get("/holidays").json_at("items")
      == `[{"date":"2027-12-25","name":"Christmas"}]`
  })
}

test "a holiday may be at either end of the calendar" {
  with_server(() => {
    expect admin().put("/holidays/0000-01-01", named("Odd")).status() == 400  // SQL has no year 0.
    for date in ["0001-01-01", "9999-12-31"] {
      expect admin().put("/holidays/{date}", named("Odd")).status() == 204
    }

    expect admin().get("/holidays").text_at("items.0.date") == "0001-01-01"
    expect admin().get("/holidays").text_at("items.1.date") == "9999-12-31"
  })
}

test "removing a holiday leaves the others alone" {
  with_server(() => {
    dates = ["2027-12-24", "2027-12-25", "2027-12-26"]
    for date in dates { add_holiday(date) }

    expect admin().delete("/holidays/2027-12-25").status() == 204
    expect texts_in(admin().get("/holidays"), "items", "date") == ["2027-12-24", "2027-12-26"]
  })
}

// ## Incidents

// An incident on the first segment, with any JSON in one field. The first value for a name wins.
fn raw_incident(field: Str, value: Str) -> Text {
  json.object()
    .raw(field, value)
    .put("segment_id", 1)
    .put("description", "Crash")
    .put("starts_at", utc("2027-03-01 08:00"))
    .finish()
}

test "a producer opens, ends and removes an incident" {
  with_server(() => {
    (producer, bridge) = (hire(:producer), add_segment("Bridge"))
    id = producer.post("/incidents", incident_body(bridge, "2027-03-01 08:00")).int_at("id")
    expect not producer.get("/incidents").contains("ends_at")

    ended = incident_body(bridge, "2027-03-01 08:00", "2027-03-01 08:30")
    expect producer.put("/incidents/{id}", ended).status() == 204
    expect producer.get("/incidents").text_at("items.0.ends_at") == "2027-03-01T08:30:00.000Z"

    expect producer.delete("/incidents/{id}").status() == 204
    expect producer.put("/incidents/{id}", ended).status() == 404
  })
}

test "an incident's `closed` is true or false, and false if it's left out" {
  with_server(() => {
    crash = incident_body(add_segment("Bridge"), "2027-03-01 08:00")
    for body in [crash, raw_incident("closed", "false"), raw_incident("closed", "true")] {
      expect admin().post("/incidents", body).status() == 201
    }

    for value in [`"yes"`, `"true"`, "1", "null"] {
      expect admin().post("/incidents", raw_incident("closed", value)).status() == 400
      expect admin().put("/incidents/1", raw_incident("closed", value)).status() == 400
    }

    expect texts_in(admin().get("/incidents"), "items", "closed") == ["true", "false", "false"]

    expect admin().put("/incidents/1", raw_incident("closed", "true")).status() == 204
    expect admin().put("/incidents/3", crash).status() == 204
    expect texts_in(admin().get("/incidents"), "items", "closed") == ["false", "false", "true"]
  })
}

// The server finds the tables as they were before an incident could close a road.
fn with_old_incident(scene: fn()) {
  saved: Sql = """
    with added as (insert into segment (name) values ('Bridge') returning id)
    insert into incident (segment_id, description, starts_at)
    select id, 'Crash', '2027-03-01T08:30:00Z' from added
    """
  old_steps = database.Migrations.steps[..8]
  with_server_in("UTC", inserts: [saved], migrations: old_steps, scene)
}

test "an incident that an earlier version saved closes nothing until it's replaced" {
  with_old_incident(() => {
    expect admin().get("/incidents").json_at("items.0.closed") == "false"
    id = add_commute("Inbound", [1])
    expect now_page(id) == "stale at [1]"

    shut = incident_body(1, "2027-03-01 08:30", closed: true)
    expect admin().put("/incidents/1", shut).status() == 204
    expect now_page(id) == "closed at [1]"
  })
}

test "an incident is on a real segment, and ends after it starts" {
  with_server(() => {
    bridge = add_segment("Bridge")
    instant = incident_body(bridge, "2027-03-01 08:00", "2027-03-01 08:00")
    expect admin().post("/incidents", instant).text_at("code") == "ends_too_soon"

    nowhere = incident_body(bridge + 1, "2027-03-01 08:00")
    expect admin().post("/incidents", nowhere).text_at("code") == "unknown_segment"
  })
}

test "an incident is on from the moment that it starts, and over at the moment that it ends" {
  with_server(() => {
    bridge = add_segment("Bridge")
    crash = incident_body(bridge, "2027-03-01 08:00", "2027-03-01 08:30", closed: true)
    expect admin().post("/incidents", crash).status() == 201

    (began, ended) = (utc("2027-03-01 08:00"), utc("2027-03-01 08:30"))
    with db.Pool = db.new_pool(), db.Db = test_db.of_scene() {
      for (at, count) in [(began - 1us, 0), (began, 1), (ended - 1us, 1), (ended, 0)] {
        expect db.snapshot(tx => incidents.between(edit tx, [bridge], at, at)).size == count
        expect db.snapshot(tx => incidents.closing(edit tx, none, at, at)).size == count
        conditions = db.snapshot(tx => incidents.conditions_at(edit tx, at))
        expect conditions.closing().size == count and conditions.is_closed(bridge) == (count == 1)
      }
    }
  })
}

test "correcting an incident changes all of it, and leaves the others alone" {
  with_server(() => {
    (bridge, tunnel) = (add_segment("Bridge"), add_segment("Tunnel"))
    crash = incident_body(bridge, "2027-03-01 08:00", "2027-03-01 08:30")
    for id in 1..=3 { expect admin().post("/incidents", crash).int_at("id") == id }
    before = admin().get("/incidents")
    (newest, oldest) = (before.json_at("items.0"), before.json_at("items.2"))

    backward = incident_body(bridge, "2027-03-01 08:00", "2027-03-01 07:00")
    expect admin().put("/incidents/2", backward).text_at("code") == "ends_too_soon"
    nowhere = incident_body(tunnel + 1, "2027-03-01 08:00")
    expect admin().put("/incidents/2", nowhere).text_at("code") == "unknown_segment"
    expect admin().get("/incidents").body == before.body

    flood = incident_body(tunnel, "2027-03-01 07:00", description: "Flood")
    expect admin().put("/incidents/2", flood).status() == 204
    changed = `{"id":2,"segment_id":2,"description":"Flood",`
      + `"starts_at":"2027-03-01T07:00:00.000Z","closed":false}`
    expect admin().get("/incidents").json_at("items") == "[{newest},{changed},{oldest}]"

    expect admin().delete("/incidents/2").status() == 204
    expect admin().get("/incidents").json_at("items") == "[{newest},{oldest}]"
  })
}

test "a retry doesn't record an incident twice, even if a reply is lost" {
  with_server(() => {
    producer = hire(:producer).with_header("idempotency-key", "k")
    body = incident_body(add_segment("Bridge"), "2027-03-01 08:00")
    _ = simulate(only: [:lost_reply], () => producer.post("/incidents", body))
    expect producer.post("/incidents", body).status() == 201
    expect admin().get("/incidents").int_at("items.size") == 1
  })
}

// ## Times at the ends of the calendar

test "an incident can't end after the year 9999 in UTC" {
  with_server(() => {
    _ = add_segment("Bridge")
    roadworks = raw_incident("ends_at", `"9999-12-31T23:59:59-05:00"`)
    expect admin().post("/incidents", roadworks).status() == 400
  })
}

test "a time is saved just if a reply could give it in RFC 3339" {
  with_server(() => {
    _ = add_incident(add_segment("Bridge"), "2027-03-01 08:00")
    for edge in ["0000-01-01T00:00:00", "9999-12-31T23:59:59.999999"] {
      for offset in ["Z", "+00:01", "-00:01"] {
        sent = json.quote("{edge}{offset}")
        at = json.decode<Moment>(sent)
        fits = time.parse(json.decode<Text>(json.encode(at))) == at
        starting = raw_incident("starts_at", sent)
        expect admin().post("/incidents", starting).status() == if fits { 201 } else { 400 }
        expect admin().put("/incidents/1", starting).status() == if fits { 204 } else { 400 }

        if at > Clock.now() {
          ending = raw_incident("ends_at", sent)
          expect admin().post("/incidents", ending).status() == if fits { 201 } else { 400 }
        } else {
          batch = raw_batch(sent, "60")
          expect admin().post("/readings", batch).status() == if fits { 200 } else { 400 }
        }
      }
    }
  })
}
