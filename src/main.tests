// These tests run the real server beside an empty database, on a simulated network and clock. The
// clock starts on Monday 2027-03-01, just after 09:00 UTC.
import json
import tasks
import time
import server/scenarios { Reply, kill, move_clock, set_peer, start, wait }
import ./model { City }
import ./rules/reading { Reading, Seconds }
import ./scenes/helpers {
  add_coast, add_commute, add_holiday, add_incident, add_road, add_segment, admin, close, closures,
  expect_figures_to_agree, first_trend, hire, ids_in, incident_body, last_week, named, normal_at,
  normal_page, now_page, one_week, places, reading_of, reroute, set_earlier, set_now, set_steady,
  texts_in, thursday, time_in, unjudged, upload, upload_as, utc, with_server, with_server_at,
}

with scenarios

// ## Current journey times

test "a current journey time is withdrawn once any of its readings is stale" {
  with_server(() => {
    (bridge, tunnel) = (add_segment("Bridge"), add_segment("Tunnel"))
    path = "/commutes/{add_commute("Inbound", [bridge, tunnel])}/now"
    expect admin().get(path).json_at("stale_segment_ids") == "[1,2]"

    // The bridge's reading is from a clock that runs ahead, and waits for its time.
    upload([
      reading_of(bridge, "2027-03-01 09:01", 300),
      reading_of(tunnel, "2027-03-01 08:53", 200),
    ])
    expect admin().get(path).json_at("stale_segment_ids") == "[1]"

    wait(2m)
    expect admin().get(path).int_at("seconds") == 500

    // It's when a reading was taken that counts, and not when it arrived.
    wait(1m)
    upload([reading_of(tunnel, "2027-03-01 08:52", 250)])
    now = admin().get(path)
    expect now.text_at("status") == "stale" and now.json_at("stale_segment_ids") == "[2]"
    expect not now.contains("seconds")
  })
}

// ## The reporter's list

test "a commute that can't be judged is named, and a stale jam leaves the list" {
  with_server(() => {
    bypass = add_segment("Bypass")
    upload([reading_of(bypass, "2027-03-01 08:59", 5000)])
    _ = add_commute("New Road", [bypass])
    _ = add_commute("Harbor", [add_road("Bridge", 900, usual: 300, feed: one_week)])
    list = admin().get("/delays")
    expect texts_in(list, "delays", "commute.name") == ["Harbor"]
    expect list.json_at("unjudged") == `[{"id":1,"name":"New Road","reason":"too_little_history"}]`

    wait(10m)
    later = admin().get("/delays")
    expect later.json_at("delays") == "[]"
    expect texts_in(later, "unjudged", "reason") == ["stale", "stale"]
  })
}

test "a list that's made during uploads has all of each batch or none of it" {
  with_server(() => {
    (feeder, reporter) = (hire(:feeder), hire(:reporter))
    roads = ["Bridge", "Tunnel", "Plaza"].map(name => add_road(name, 500, feed: one_week))
    for road in roads { _ = add_commute("Commute {road}", [road]) }

    _ = simulate(only: [], () => tasks.map_index(6, turn => {
      if turn % 2 == 0 {
        batch = roads.map(road => reading_of(road, "2027-03-01 08:59", 600 + turn))
        expect upload_as(feeder, batch).status() == 200
      } else {
        list = reporter.get("/delays")
        times = List.filled_by(3, i => list.int_at("delays.{i}.commute.seconds"))
        expect times.all(seconds => seconds == times[0])
      }
    }))
  })
}

// Makes the database slow enough that a list takes seconds, as the largest does.
fn make_lists_slow() -> Int {
  roads = List.filled_by(8, i => add_road("Road {i}", 500, feed: one_week))
  for number in 0..8 { _ = add_commute("Commute {number}", roads) }
  set_peer("sql", :slow(20ms))
  roads[0]
}

fn time_of(request: fn() -> Reply) -> Duration {
  began = Clock.now()
  expect request().status() < 300
  Clock.now() - began
}

test "an upload doesn't wait for a reporter's lists" {
  with_server(() => {
    (feeder, reporter) = (hire(:feeder), hire(:reporter))
    road = make_lists_slow()
    _ = tasks.all(
      () => tasks.map_index(20, _ => reporter.get("/delays").status()),
      () => {
        wait(500ms)
        expect time_of(() => upload_as(feeder, [reading_of(road, "2027-03-01 09:00", 500)])) < 1s
      },
    )
  })
}

test "a crowd of reporters each get a fresh list, and hold up no other kind of request" {
  with_server(() => {
    reporters = List.filled_by(each(1, 2, 20), _ => hire(:reporter))
    road = make_lists_slow()
    alone = time_of(() => admin().get("/delays"))
    _ = tasks.all(
      () => tasks.map_index(20, i => {
        list = reporters[i % reporters.size].get("/delays")
        at = time.parse(list.text_at("at")) else panic("a list has a time")
        expect Clock.now() - at < alone + 1s
      }),
      () => {
        wait(500ms)
        expect time_of(() => admin().get("/commutes/1/now")) < 1s
        expect time_of(() => admin().post("/incidents", incident_body(road, "2027-03-01 09:00")))
          < 1s
        expect time_of(() => admin().post("/segments", named("Tunnel"))) < 1s
        if reporters.size == 1 { expect time_of(() => admin().get("/delays")) < alone + 1s }
      },
    )
  })
}

// ## Commutes that can't be judged

// Here a list's time is that of its statements. test/largest.py has the real time.
test "commutes that can't be judged don't make a list much slower" {
  with_server(() => {
    roads = List.filled_by(20, i => add_road("Road {i}", 10, usual: 10, feed: one_week))
    ids = List.filled_by(4, number => add_commute("Commute {number}", roads))
    set_peer("sql", :slow(20ms))
    judged = time_of(() => admin().get("/delays"))

    (silent, new_road, closed) =
      (add_segment("Silent"), add_segment("New"), add_road("Shut", 10, usual: 10, feed: one_week))
    set_now(new_road, 10)
    _ = add_incident(closed, "2026-01-01 08:00")
    for last in [silent, new_road, closed] {
      for id in ids { reroute(id, roads[1..] + [last]) }
      expect unjudged().size == ids.size
      expect time_of(() => admin().get("/delays")) < judged + judged / 4
    }
  })
}

// ## A commute's measured part

test "a commute with a silent segment is listed by its measured part" {
  with_server(() => {
    (a, b) = (add_road("A", 100), add_road("B", 1900))
    c = add_road("C", 100)
    d = if each(true, false) { add_road("D", today: none) } else { add_segment("D") }
    if each(true, false) { set_earlier(d, 5000) }
    _ = add_commute("Coast", [a, b, c, d])

    list = admin().get("/delays")
    expect list.json_at("delays.0.commute")
      == `{"id":1,"name":"Coast","measured_seconds":2100,`
        + `"measured_normal":{"low_seconds":300,"typical_seconds":300,"high_seconds":300},`
        + `"delay_seconds":1800,"excess_seconds":1800,"stale_segment_ids":[4]}`
    expect places() == ["Coast 1800 at B: B"] and first_trend() == "steady"
    expect list.json_at("unjudged") == "[]" and list.json_at("closures") == "[]"

    expect now_page(1) == "unusual: 2100 s without [4], 1800 s late, normally [300, 300, 300]"
    expect texts_in(admin().get("/commutes/1/now"), "segments", "segment_id") == ["1", "2", "3"]
  })
}

test "a measured part that isn't unusual doesn't pass for a clear commute" {
  with_server(() => {
    (a, b, _, d) = add_coast([100, 220, 100, none])
    expect places() == ["Coast 120 at B: B"]

    set_steady(b, 219)
    _ = add_commute("Harbor", [a, add_road("Bridge", 600, usual: 400, worst: 600), d])
    expect places().is_empty()
    expect unjudged() == ["Coast usual_where_measured", "Harbor usual_where_measured"]
    expect now_page(1)
      == "usual_where_measured: 419 s without [4], 119 s late, normally [300, 300, 300]"
    expect now_page(2)
      == "usual_where_measured: 700 s without [4], 200 s late, normally [500, 500, 700]"
  })
}

test "half of a commute is enough to judge" {
  with_server(() => {
    _ = add_coast([100, 1900, none, none])
    expect places() == ["Coast 1800 at B: B"]
    expect admin().get("/delays").int_at("delays.0.commute.measured_seconds") == 2000
  })
}

test "a commute is stale if under half is measured, or that part has under five days" {
  with_server(() => {
    (_, b, c, d) = add_coast([none, 1900, none, none])
    expect places().is_empty() and unjudged() == ["Coast stale"]
    expect now_page(1) == "stale at [1, 3, 4]"
    expect not admin().get("/commutes/1/now").contains("seconds")

    new_road = add_segment("New")
    for id in [new_road, c] { set_steady(id, 100) }
    reroute(1, [new_road, b, c, d])
    for date in last_week {
      expect places().is_empty() and unjudged() == ["Coast stale"] and now_page(1) == "stale at [4]"
      expect not admin().get("/commutes/1/now").contains("seconds")
      upload([reading_of(new_road, "{date} 08:59", 100)])
    }

    expect places() == ["Coast 1800 at B: B"]
  })
}

// ## Closed roads

test "a commute that drives a closed segment has no time, whatever its sensors say" {
  with_server(() => {
    h = add_road("H", 100)
    _ = add_commute("Hill", [h])
    (b_now, d_now): (Seconds, Seconds?) = each((100, some(100)), (5000, some(100)), (100, none))
    (a, b, c, d) = add_coast([700, b_now, 100, d_now])
    _ = add_commute("Inner", [c, d])
    _ = add_commute("West", [add_road("W", 100), a])
    for id in [h, c, b] { close(id, "2027-03-01 08:30") }

    expect unjudged() == ["Hill closed", "Coast closed", "Inner closed"]
    expect now_page(2) == "closed at {[b, c]}"
    expect places() == ["West 600 at A: A"]
    driven: List<Text> = ["B C by [2, 3] on Coast Inner", "H by [1] on Hill"]
    expect closures() == driven
    expect admin().get("/delays").json_at("closures.1")
      == `{"segments":[{"id":1,"name":"H"}],`
        + `"incidents":[{"id":1,"segment_id":1,"description":"Crash",`
        + `"starts_at":"2027-03-01T08:30:00.000Z","closed":true}],"commutes":[{"id":1,"name":"Hill"}]}`

    close(add_segment("Lane"), "2027-03-01 08:30")
    expect closures() == driven + ["Lane by [4] on none"]
  })
}

test "a closure runs across commutes, and names just the incidents that close it now" {
  with_server(() => {
    (a, b, c) = (add_segment("A"), add_segment("B"), add_segment("C"))
    (d, e, open) = (add_segment("D"), add_segment("E"), add_segment("Open"))
    _ = add_commute("North", [e, c, open, d])
    _ = add_commute("South", [b, open, c, a])
    for id in [e, d, c, b, a, c] { close(id, "2027-03-01 08:30") }
    close(c, "2027-03-01 08:00", "2027-03-01 08:55")
    close(c, "2027-03-01 10:00")
    for id in [c, open] { _ = add_incident(id, "2027-03-01 08:30") }

    expect closures()
      == ["A C E by [1, 3, 5, 6] on North South", "B by [4] on South", "D by [2] on North"]
    expect now_page(1) == "closed at {[e, c, d]}"
  })
}

// ## Roads that have reopened

test "a segment is silent while its latest reading is from a closure" {
  with_server_at(thursday, () => {
    a = add_road("A", 100)
    _ = add_commute("Coast", [a, add_road("B", 100)])
    set_now(a, 86_400)
    id = add_incident(a, "2026-10-15 07:30", "2026-10-15 08:00:30")
    for starts_at in ["2026-10-15 07:30", "2026-10-15 08:00"] {
      body = incident_body(a, starts_at, "2026-10-15 08:00:30", closed: true)
      expect admin().put("/incidents/{id}", body).status() == 204
      expect places().is_empty() and closures().is_empty()
      expect unjudged() == ["Coast usual_where_measured"]
      expect now_page(1)
        == "usual_where_measured: 100 s without [1], 0 s late, normally [100, 100, 100]"
    }

    for body in [
      incident_body(a, "2026-10-15 07:30", "2026-10-15 08:00", closed: true),
      incident_body(a, "2026-10-15 08:00:01", "2026-10-15 08:00:30", closed: true),
      incident_body(a, "2026-10-15 07:30", "2026-10-15 08:00:30"),
    ] {
      expect admin().put("/incidents/{id}", body).status() == 204
      expect places() == ["Coast 86300 at A: A"]
    }
  })
}

test "a closure's reading joins no jam on an unjudged commute, for as long as it's current" {
  with_server_at(thursday, () => {
    (a, b, c) = (add_road("A", 700), add_road("B", 700), add_road("C", 100))
    _ = add_commute("Through", [a, b, c])
    _ = add_commute("West", [a])
    close(c, "2026-10-15 08:00")
    close(b, "2026-10-15 08:00", "2026-10-15 08:00:01")
    move_clock(8m + 50s)
    expect places() == ["West 600 at A: A"]
  })
}

// ## Against the model

fn model_time(seconds: Int) -> Moment { utc("{time.date(Clock.now())} 00:00") + seconds * 1s }

fn enter_city(city: City) {
  move_clock(city.weekday * 24h)
  for number in 1..=city.last_segment() { expect add_segment("Segment {number}") == number }
  for index, route in city.routes { expect add_commute("Commute {index}", route) == index + 1 }
  for day in city.holidays {
    date = time.date(model_time(day * 86_400))
    add_holiday("{date}")
  }

  for crash in city.crashes {
    body = json.object()
      .put("segment_id", crash.segment)
      .put("description", "Crash")
      .put("starts_at", model_time(crash.start))
      .put("ends_at", model_time(crash.end))
      .put("closed", crash.closes)
    expect admin().post("/incidents", body.finish()).status() == 201
  }

  upload_measurements(city.measurements)
}

fn upload_measurements(batch: [model.Measurement]) {
  upload(batch.map(each => {
    Reading { segment_id: each.segment, observed_at: model_time(each.at), seconds: each.seconds }
  }))
}

// Words the reply as the model does.
fn lines_of(list: json.Doc) -> List<Text> {
  var lines = List<Text>()
  for entry in list.at("delays").items() {
    lead = entry.at("commute")
    var sharing: List<Int> = [lead.at("id").int()]
    for other in entry.at("also_delayed").items() { sharing.push(other.at("id").int()) }
    (taken, delay) = (time_in(lead), lead.at("delay_seconds").int())
    culprit = entry.at("segment").at("id").int()
    jam = entry.at("jam_segment_ids").items().map(id => id.int())
    trend = entry.at("trend").text()
    causes = ids_in(entry.at("incidents"))
    lines.push("{sharing} at {culprit} in {jam} by {causes}: {taken}, {delay} s late, {trend}")
  }

  for each in list.at("unjudged").items() {
    lines.push("{each.at("id").int()} {each.at("reason").text()}")
  }

  lines
}

fn expect_replies_for(city: City) {
  list = json.parse(admin().get("/delays").body)
  expect lines_of(list) == city.expected_lines()
  for entry in list.at("delays").items() {
    expect_figures_to_agree(entry.at("commute"))
    for other in entry.at("also_delayed").items() { expect_figures_to_agree(other) }
  }

  expect city.expected_closures() == list.at("closures").items().map(each => {
    (ids_in(each.at("segments")), ids_in(each.at("incidents")), ids_in(each.at("commutes")))
  })

  nine = "{time.date(Clock.now())} 09:00"
  for index, route in city.routes {
    id = index + 1
    expect now_page(id) == city.expected_now(route)
    (page, days) = city.expected_normal(route)
    expect normal_page(id, nine) == page
    if days is some(seconds) {
      expect texts_in(normal_at(id, nine), "days", "seconds") == seconds.map(each => "{each}")
    }
  }
}

fn expect_as_modeled(city: City) {
  with_server(() => {
    enter_city(city)
    expect_replies_for(city)
  })
}

test "the replies agree with a plain model, in random cities" {
  set_time_limit(5m)
  expect_as_modeled(model.random_city(u64(each(0..40))))
}

test "the replies agree with a plain model, on random corridors with bottlenecks" {
  set_time_limit(5m)
  expect_as_modeled(model.random_corridor(u64(each(0..40))))
}

test "the replies agree with a plain model, as the rush hour comes and goes" {
  set_time_limit(5m)
  expect_as_modeled(model.random_rush_hour(u64(each(0..40))))
}

test "the replies agree with a plain model, where suburbs share a highway" {
  set_time_limit(5m)
  expect_as_modeled(model.random_suburbs(u64(each(0..40))))
}

test "the replies agree with a plain model, where sensors are silent or new" {
  set_time_limit(5m)
  expect_as_modeled(model.random_outage(u64(each(0..40))))
}

test "the replies agree with a plain model, where commutes leave a road and rejoin it" {
  set_time_limit(5m)
  expect_as_modeled(model.random_detours(u64(each(0..40))))
}

test "the replies agree with a plain model, on each day of a week with heavy Fridays" {
  set_time_limit(5m)
  expect_as_modeled(model.random_week(u64(each(0..60))))
}

test "the replies agree with a plain model, where feeds are patchy" {
  set_time_limit(5m)
  expect_as_modeled(model.random_upset(u64(each(0..30))))
}

// This doesn't ask the model, which would share a mistake in the rules.
test "on a day like most others every commute is usual, whatever its feeds are like" {
  set_time_limit(5m)
  city = model.random_routine(u64(each(0..30)))
  with_server(() => {
    enter_city(city)
    expect places().is_empty() and unjudged().is_empty()
  })
}

test "the replies agree with a plain model, where uploads are late" {
  set_time_limit(5m)
  seed = u64(each(30..60))
  expect_as_modeled(model.random_upset(seed).with_late_uploads(seed))
}

test "on a day like most others nothing is listed, whichever uploads are late" {
  set_time_limit(5m)
  seed = u64(each(30..60))
  with_server(() => {
    enter_city(model.random_routine(seed).with_late_uploads(seed))
    expect places().is_empty()
  })
}

test "the replies agree with a plain model, where incidents are in and around the queues" {
  set_time_limit(5m)
  expect_as_modeled(model.random_pileup(u64(each(0..30))))
}

test "the replies agree with a plain model where roads are dark or closed, whatever those report" {
  set_time_limit(5m)
  city = model.random_blackout(u64(each(0..80)))
  with_server(() => {
    enter_city(city)
    expect_replies_for(city)
    before = current_pages(city)
    upload_measurements(city.noise())
    expect current_pages(city) == before
  })
}

test "what was read during a closure changes nothing, wherever roads have reopened" {
  set_time_limit(5m)
  city = model.random_reopening(u64(each(0..30)))
  with_server(() => {
    enter_city(city)
    before = current_pages(city)
    upload_measurements(city.noise_in_closures())
    expect current_pages(city) == before
    expect_replies_for(city)
  })
}

// Returns the list and each commute's /now, from just after the time that they begin with.
fn current_pages(city: City) -> List<Text> {
  paths = List.filled_by(city.routes.size, i => "/commutes/{i + 1}/now") + ["/delays"]
  paths.map(path => {
    page = admin().get(path)
    "{page.body.strip_prefix(`{"at":` + page.json_at("at")) else panic("`at` comes first")}"
  })
}

// ## Every route

test "while the database is down, nobody is told that the roads are clear or their token is bad" {
  with_server(() => {
    reporter = hire(:reporter)
    _ = add_commute("Harbor", [add_road("Bridge", 900, usual: 300, feed: one_week)])
    set_peer("sql", :down)
    expect [reporter, admin()].map(client => client.get("/delays").status()) == [503, 503]

    set_peer("sql", :ok)
    wait(10s)
    expect texts_in(reporter.get("/delays"), "delays", "commute.name") == ["Harbor"]
  })
}

test "the list is the same after the server is killed" {
  with_server(() => {
    _ = add_commute("Harbor", [add_road("Bridge", 900, usual: 300, feed: one_week)])
    before = admin().get("/delays").json_at("delays.0")
    kill()
    start([])
    expect admin().get("/delays").json_at("delays.0") == before
  })
}
