// The list beside other requests, and when the database or the server fails.
import tasks
import time
import server/scenarios { Reply, kill, set_peer, start, wait }
import ./helpers {
  add_commute, add_incident, add_road, add_segment, admin, hire, incident_body, named, one_week,
  reading_of, reroute, set_now, texts_in, unjudged, upload_as, with_server,
}

with scenarios

test "a list that's made during uploads has all of each batch or none of it" {
  with_server(() => {
    (feeder, reporter) = (hire(:feeder), hire(:reporter))
    roads = ["Bridge", "Tunnel", "Plaza"].map(name => add_road(name, 500, feed: one_week))
    for road in roads { _ = add_commute("Commute {road}", [road]) }

    _ = simulate(only: [], () => tasks.map_index(6, turn => {
      if turn % 2 == 0 {
        batch = roads.map(road => reading_of(road, "2027-03-01 08:59", 600 + turn))
        expect upload_as(feeder, batch).status() == 200
      } else {
        list = reporter.get("/delays")
        times = List.filled_by(3, i => list.int_at("delays.{i}.commute.seconds"))
        expect times.all(seconds => seconds == times[0])
      }
    }))
  })
}

// Makes the database slow enough that a list takes seconds, as the largest does.
fn make_lists_slow() -> Int {
  roads = List.filled_by(8, i => add_road("Road {i}", 500, feed: one_week))
  for number in 0..8 { _ = add_commute("Commute {number}", roads) }
  set_peer("sql", :slow(20ms))
  roads[0]
}

fn time_of(request: fn() -> Reply) -> Duration {
  began = Clock.now()
  expect request().status() < 300
  Clock.now() - began
}

test "an upload doesn't wait for a reporter's lists" {
  with_server(() => {
    (feeder, reporter) = (hire(:feeder), hire(:reporter))
    road = make_lists_slow()
    _ = tasks.all(
      () => tasks.map_index(20, _ => reporter.get("/delays").status()),
      () => {
        wait(500ms)
        expect time_of(() => upload_as(feeder, [reading_of(road, "2027-03-01 09:00", 500)])) < 1s
      },
    )
  })
}

test "a crowd of reporters each get a fresh list, and hold up no other kind of request" {
  with_server(() => {
    reporters = List.filled_by(each(1, 2, 20), _ => hire(:reporter))
    road = make_lists_slow()
    alone = time_of(() => admin().get("/delays"))
    _ = tasks.all(
      () => tasks.map_index(20, i => {
        list = reporters[i % reporters.size].get("/delays")
        at = time.parse(list.text_at("at")) else panic("a list has a time")
        expect Clock.now() - at < alone + 1s
      }),
      () => {
        wait(500ms)
        expect time_of(() => admin().get("/commutes/1/now")) < 1s
        expect time_of(() => admin().post("/incidents", incident_body(road, "2027-03-01 09:00")))
          < 1s
        expect time_of(() => admin().post("/segments", named("Tunnel"))) < 1s
        if reporters.size == 1 { expect time_of(() => admin().get("/delays")) < alone + 1s }
      },
    )
  })
}

// Here a list's time is that of its statements. test/largest.py has the real time.
test "commutes that can't be judged don't make a list much slower" {
  with_server(() => {
    roads = List.filled_by(20, i => add_road("Road {i}", 10, usual: 10, feed: one_week))
    ids = List.filled_by(4, number => add_commute("Commute {number}", roads))
    set_peer("sql", :slow(20ms))
    judged = time_of(() => admin().get("/delays"))

    (silent, new_road, closed) =
      (add_segment("Silent"), add_segment("New"), add_road("Shut", 10, usual: 10, feed: one_week))
    set_now(new_road, 10)
    _ = add_incident(closed, "2026-01-01 08:00")
    for last in [silent, new_road, closed] {
      for id in ids { reroute(id, roads[1..] + [last]) }
      expect unjudged().size == ids.size
      expect time_of(() => admin().get("/delays")) < judged + judged / 4
    }
  })
}

// ## Failures

test "while the database is down, nobody is told that the roads are clear or their token is bad" {
  with_server(() => {
    reporter = hire(:reporter)
    _ = add_commute("Harbor", [add_road("Bridge", 900, usual: 300, feed: one_week)])
    set_peer("sql", :down)
    expect [reporter, admin()].map(client => client.get("/delays").status()) == [503, 503]

    set_peer("sql", :ok)
    wait(10s)
    expect texts_in(reporter.get("/delays"), "delays", "commute.name") == ["Harbor"]
  })
}

test "the list is the same after the server is killed" {
  with_server(() => {
    _ = add_commute("Harbor", [add_road("Bridge", 900, usual: 300, feed: one_week)])
    before = admin().get("/delays").json_at("delays.0")
    kill()
    start([])
    expect admin().get("/delays").json_at("delays.0") == before
  })
}
