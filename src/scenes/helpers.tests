// What the scenes share. Each runs the real server beside an empty database, on a simulated network
// and clock.
import json
import sql
import time
import server/db { Schema }
import server/scenarios { Reply, TestClient, as_user, move_clock }
import server/test_db
import ../access { Role }
import ../database
import ../main
import ../rules/reading { Reading, Seconds }

const admin_token: Str = "the admin's token for tests"

// ## The server and its clock

pub fn with_server_in(
  time_zone: Str,
  inserts: [Sql] = [],
  migrations: [db.Step] = database.Migrations.steps,
  scene: fn(),
) {
  test_db.run(
    main.main,
    migrations,
    settings: ["TIME_ZONE={time_zone}", "ADMIN_TOKEN={admin_token}"],
    inserts: inserts,
    scene,
  )
}

// Its clock starts on Monday 2027-03-01, just after 09:00 UTC.
pub fn with_server(scene: fn()) { with_server_in("UTC", scene) }

pub fn with_server_at(at: Str, time_zone: Str = "UTC", scene: fn()) {
  with_server_in(time_zone, () => {
    move_clock(utc(at) - Clock.now())
    scene()
  })
}

// Reads a time in UTC, such as "2027-03-01 09:00" or "2027-03-01 09:00:30".
pub fn utc(text: Str) -> Moment {
  time.parse("{text}:00Z") else time.parse("{text}Z") else panic("a test has a bad time")
}

// Scenes that need a particular day start at one of these.
pub const thursday: Str = "2026-10-15 08:01"
pub const friday: Str = "2026-10-16 08:01"

// The working days before the Monday on which the other scenes start.
pub const last_week: List<Text> = [
  "2027-02-22", "2027-02-23", "2027-02-24", "2027-02-25", "2027-02-26",
]

// ## Requests

pub fn with_token(name: Str, token: Str) -> TestClient {
  as_user(name).with_header("authorization", "Bearer {token}")
}

pub fn admin() -> TestClient { with_token("admin", admin_token) }

pub fn hire(role: Role) -> TestClient {
  body = json.object().put("name", role.name).put("role", role.name).finish()
  id = admin().post("/accounts", body).int_at("id")
  with_token(role.name, admin().post("/accounts/{id}/token", "").text_at("token"))
}

pub fn named(name: Str) -> Text { json.object().put("name", name).finish() }

pub fn add_segment(name: Str) -> Int { admin().post("/segments", named(name)).int_at("id") }

pub fn reading_of(segment_id: Int, at: Str, seconds: Seconds) -> Reading {
  Reading { segment_id, observed_at: utc(at), seconds }
}

pub fn upload_as(client: TestClient, batch: [Reading]) -> Reply {
  client.post("/readings", json.object().put("readings", batch).finish())
}

pub fn upload(batch: [Reading]) { expect upload_as(admin(), batch).status() == 200 }

// One reading of the first segment. Both fields are JSON, which needn't be valid for them.
pub fn raw_batch(observed_at: Str, seconds: Str) -> Text {
  only = json.object().put("segment_id", 1).raw("observed_at", observed_at).raw("seconds", seconds)
  json.object().raw_list("readings", [only.finish()]).finish()
}

pub fn commute_body(name: Str, route: [Int]) -> Text {
  json.object().put("name", name).put("segment_ids", route).finish()
}

pub fn add_commute(name: Str, route: [Int]) -> Int {
  admin().post("/commutes", commute_body(name, route)).int_at("id")
}

pub fn reroute(commute_id: Int, route: [Int]) {
  path = "/commutes/{commute_id}"
  expect admin().put(path, commute_body(admin().get(path).text_at("name"), route)).status() == 204
}

// The body has no `closed` unless one is given.
pub fn incident_body(
  segment_id: Int,
  starts_at: Str,
  ends_at: Str? = none,
  closed: Bool? = none,
  description: Str = "Crash",
) -> Text {
  var body = json.object()
    .put("segment_id", segment_id)
    .put("description", description)
    .put("starts_at", utc(starts_at))
    .put("ends_at", ends_at.map(end => utc(end)))
  if closed is some(flag) { body = body.put("closed", flag) }
  body.finish()
}

pub fn add_incident(
  segment_id: Int,
  starts_at: Str,
  ends_at: Str? = none,
  closed: Bool? = none,
) -> Int {
  added = admin().post("/incidents", incident_body(segment_id, starts_at, ends_at, closed))
  expect added.status() == 201
  added.int_at("id")
}

pub fn close(segment_id: Int, starts_at: Str, ends_at: Str? = none) {
  _ = add_incident(segment_id, starts_at, ends_at, closed: true)
}

pub fn add_holiday(date: Str) {
  expect admin().put("/holidays/{date}", named("Fair")).status() == 204
}

// ## Roads
// These go by the scene's clock. "Today" is its date, and the latest readings are a minute old:
// from 08:59 in `with_server`, or 08:00 on `thursday`.

fn latest_report() -> Moment { Clock.now().round_down(1m) - 1m }

// When a sensor is read, today and on each of `days` before. `first` and `last` count from the time
// of day of the latest readings.
pub data Feed { days: Size = 56, first: Duration = -30m, last: Duration = 30m, step: Duration = 5m }

// Just enough for a range, with nothing for the trend to look back at.
pub const one_week = Feed { days: 7, first: 0m, last: 18m, step: 9m }

// Adds a segment, and its readings up to now. `traffic` is given the days ago and the time since
// the latest readings' time of day, and returns none to leave that reading out.
pub fn add_road_with(
  name: Str,
  feed: Feed = Feed {},
  traffic: fn(Int, Duration) -> Seconds?,
) -> Int {
  (segment_id, latest) = (add_segment(name), latest_report())
  var batch = List<Reading>()
  for days_ago in 0..=feed.days {
    for steps in feed.first / feed.step..=feed.last / feed.step {
      observed_at = latest - days_ago * 24h + steps * feed.step
      if observed_at <= latest and traffic(days_ago, steps * feed.step) is some(seconds) {
        batch.push(Reading { segment_id, observed_at, seconds })
      }
    }
  }

  upload(batch)
  segment_id
}

// Adds a segment whose time doesn't change during a day. It's silent if `today` is none. On past
// days it took `usual`, unless it has a time for Fridays, or a `worst` for every fourth day.
pub fn add_road(
  name: Str,
  today: Seconds?,
  usual: Seconds = 100,
  worst: Seconds? = none,
  on_fridays: Seconds? = none,
  feed: Feed = Feed {},
) -> Int {
  weekday = time.date(latest_report()).weekday()
  add_road_with(name, feed, (days_ago, _) => {
    if days_ago == 0 { return today }
    if (weekday - days_ago).floor_mod(7) == 5 and on_fridays is not none { return on_fridays }
    if days_ago % 4 == 0 and worst is not none { worst } else { usual }
  })
}

pub fn set_now(segment_id: Int, seconds: Seconds) {
  upload([Reading { segment_id, observed_at: latest_report(), seconds }])
}

// Sets the reading that the trend looks back at.
pub fn set_earlier(segment_id: Int, seconds: Seconds) {
  upload([Reading { segment_id, observed_at: latest_report() - 15m, seconds }])
}

pub fn set_steady(segment_id: Int, seconds: Seconds) {
  set_earlier(segment_id, seconds)
  set_now(segment_id, seconds)
}

// ## Commutes that several rules' tests share

// Adds Coast, whose segments are at these times or silent, and returns A, B, C and D.
pub fn add_coast(now: [Seconds?]) -> (Int, Int, Int, Int) {
  names = ["A", "B", "C", "D"]
  route = List.filled_by(4, i => add_road(names[i], now[i]))
  _ = add_commute("Coast", route)
  (route[0], route[1], route[2], route[3])
}

// Adds Coast, and returns A and B, which is slow on Fridays. Neither has a reading today.
pub fn add_weekly_coast(days: Size = 56) -> (Int, Int) {
  a = add_road("A", today: none, feed: Feed { days })
  b = add_road("B", today: none, on_fridays: 700, feed: Feed { days })
  _ = add_commute("Coast", [a, b])
  (a, b)
}

// One queue covers all three. Bridge is often this slow, so it's hardly above its own range.
pub fn add_crossing() -> (Int, Int, Int) {
  ramp = add_road("Ramp", 700)
  bridge = add_road("Bridge", 610, usual: 400, worst: 600)
  (ramp, bridge, add_road("Plaza", 610))
}

pub fn add_harbor_and_midtown() -> (Int, Int, Int) {
  (ramp, bridge, plaza) = add_crossing()
  _ = add_commute("Harbor", [ramp, bridge, plaza])
  _ = add_commute("Midtown", [bridge, plaza])
  (ramp, bridge, plaza)
}

// West and East are delayed on A and C. Only Through drives B, which is silent, and then `far`.
// Returns A, B and C.
pub fn add_through_west_and_east(far: Int) -> (Int, Int, Int) {
  (a, b, c) = (add_road("A", 700), add_road("B", today: none), add_road("C", 700))
  _ = add_commute("Through", [a, b, c, far])
  _ = add_commute("West", [add_road("Hill", 100), a])
  _ = add_commute("East", [c, add_road("Dock", 100)])
  (a, b, c)
}

// ## Replies

pub fn texts_in(reply: Reply, list: Str, field: Str) -> List<Text> {
  List.filled_by(reply.int_at("{list}.size"), i => reply.text_at("{list}.{i}.{field}"))
}

pub fn ids_in(list: json.Node) -> List<Int> { list.items().map(each => each.at("id").int()) }

pub fn saved_seconds() -> List<Text> {
  test_db.rows("select seconds from reading order by segment_id, observed_at")
    .map(columns => columns[0] else "null")
}

// Words each place as its commutes with their excesses, the segment responsible, and its jam.
pub fn places() -> List<Text> {
  names = texts_in(admin().get("/segments"), "items", "name")
  list = json.parse(admin().get("/delays").body)
  var lines = List<Text>()
  for entry in list.at("delays").items() {
    var delayed: List<Text> = [excess_of(entry.at("commute"))]
    for other in entry.at("also_delayed").items() { delayed.push(excess_of(other)) }
    var jam = List<Text>()
    for id in entry.at("jam_segment_ids").items() { jam.push(names[id.int() - 1]) }
    lines.push("{delayed.join(", ")} at {entry.at("segment").at("name").text()}: {jam.join(" ")}")
  }

  lines
}

fn excess_of(commute: json.Node) -> Text {
  "{commute.at("name").text()} {commute.at("excess_seconds").int()}"
}

pub fn first_trend() -> Text { admin().get("/delays").text_at("delays.0.trend") }

pub fn named_incidents() -> List<Int> {
  ids_in(json.parse(admin().get("/delays").body).at("delays").item(0).at("incidents"))
}

pub fn unjudged() -> List<Text> {
  list = json.parse(admin().get("/delays").body)
  list.at("unjudged").items().map(each => "{each.at("name").text()} {each.at("reason").text()}")
}

// Words each closure as its segments, its incidents' ids and its commutes.
pub fn closures() -> List<Text> {
  list = json.parse(admin().get("/delays").body)
  list.at("closures").items().map(each => {
    incident_ids = each.at("incidents").items().map(one => one.at("id").int())
    "{names_in(each.at("segments"))} by {incident_ids} on {names_in(each.at("commutes"))}"
  })
}

fn names_in(list: json.Node) -> Text {
  names: List<Text> = list.items().map(each => "{each.at("name").text()}")
  if names.is_empty() { "none" } else { names.join(" ") }
}

// Words a commute's /now.
pub fn now_page(commute_id: Int) -> Text {
  now = admin().get("/commutes/{commute_id}/now")
  status = now.text_at("status")
  if status == "stale" or status == "closed" {
    expect json.parse(now.body).root().entries().count() == 3  // `at`, `status` and the ids
    return "{status} at {json.decode<List<Int>>(now.json_at("{status}_segment_ids"))}"
  }

  page = json.parse(now.body)
  taken = "{status}: {time_in(page.root())}"
  if status == "too_little_history" { return taken }
  usual = range_in(page.root(), label_in(page.root(), "normal"))
  "{taken}, {now.int_at("delay_seconds")} s late, normally {usual}"
}

// A commute with silent segments only has its `seconds` and `normal` by other names.
fn label_in(shown: json.Node, name: Str) -> Text {
  is_whole = not shown.at("stale_segment_ids").has_value()
  expect shown.at(name).has_value() == is_whole
    and shown.at("measured_{name}").has_value() != is_whole
  if is_whole { name } else { "measured_{name}" }
}

pub fn time_in(shown: json.Node) -> Text {
  seconds = shown.at(label_in(shown, "seconds")).int()
  if not shown.at("stale_segment_ids").has_value() { return "{seconds} s" }
  "{seconds} s without {shown.at("stale_segment_ids").items().map(id => id.int())}"
}

fn range_in(shown: json.Node, field: Str) -> List<Int> {
  ["low", "typical", "high"].map(figure => shown.at(field).at("{figure}_seconds").int())
}

// A listed commute's figures add up, and its time and range are those on its own page.
pub fn expect_figures_to_agree(shown: json.Node) {
  seconds = shown.at(label_in(shown, "seconds")).int()
  (usual, delay) = (range_in(shown, label_in(shown, "normal")), shown.at("delay_seconds").int())
  expect seconds - usual[1] == delay and seconds - usual[2] == shown.at("excess_seconds").int()
  expect now_page(shown.at("id").int())
    == "unusual: {time_in(shown)}, {delay} s late, normally {usual}"
}

pub fn journey_at(commute_id: Int, departure: Str) -> Reply {
  admin().get("/commutes/{commute_id}/journey?departure={utc(departure)}")
}

pub fn normal_at(commute_id: Int, departure: Str) -> Reply {
  admin().get("/commutes/{commute_id}/normal?departure={utc(departure)}")
}

// Words a commute's /normal, with the journeys' range and then the snapshots'.
pub fn normal_page(commute_id: Int, departure: Str) -> Text {
  normal = normal_at(commute_id, departure)
  if normal.status() == 409 { return normal.text_at("code") }
  page = json.parse(normal.body)
  ranges = "{range_in(page.root(), "normal")} and {range_in(page.root(), "normal_snapshot")}"
  "{normal.text_at("kind_of_day")}, {normal.int_at("days.size")} days: {ranges}"
}
