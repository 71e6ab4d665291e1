// These tests run the real server beside an empty database, on a simulated network and clock. The
// clock starts on Monday 2027-03-01, just after 09:00 UTC.
import json
import tasks
import time
import server/scenarios { Reply, kill, move_clock, set_peer, start, wait }
import ./model { City }
import ./rules/reading { Reading, Seconds }
import ./scenes/helpers {
  Feed, add_coast, add_commute, add_crossing, add_harbor_and_midtown, add_holiday, add_incident,
  add_road, add_road_with, add_segment, add_through_west_and_east, add_weekly_coast, admin, close,
  closures, expect_figures_to_agree, first_trend, friday, hire, ids_in, incident_body, last_week,
  named, named_incidents, normal_at, normal_page, now_page, one_week, places, reading_of, reroute,
  set_earlier, set_now, set_steady, texts_in, thursday, time_in, unjudged, upload, upload_as, utc,
  with_server, with_server_at,
}

with scenarios

// ## Current journey times

test "a current journey time is withdrawn once any of its readings is stale" {
  with_server(() => {
    (bridge, tunnel) = (add_segment("Bridge"), add_segment("Tunnel"))
    path = "/commutes/{add_commute("Inbound", [bridge, tunnel])}/now"
    expect admin().get(path).json_at("stale_segment_ids") == "[1,2]"

    // The bridge's reading is from a clock that runs ahead, and waits for its time.
    upload([
      reading_of(bridge, "2027-03-01 09:01", 300),
      reading_of(tunnel, "2027-03-01 08:53", 200),
    ])
    expect admin().get(path).json_at("stale_segment_ids") == "[1]"

    wait(2m)
    expect admin().get(path).int_at("seconds") == 500

    // It's when a reading was taken that counts, and not when it arrived.
    wait(1m)
    upload([reading_of(tunnel, "2027-03-01 08:52", 250)])
    now = admin().get(path)
    expect now.text_at("status") == "stale" and now.json_at("stale_segment_ids") == "[2]"
    expect not now.contains("seconds")
  })
}

// ## The reporter's list

test "the list ranks unusual delays, and leaves out the jam that happens every day" {
  with_server(() => {
    daily = add_road("Daily Jam", 1050, usual: 1000, feed: one_week)
    (bridge, tunnel) = (
      add_road("Bridge", 600, usual: 300, feed: one_week),
      add_road("Tunnel", 900, usual: 200, feed: one_week),
    )
    _ = add_commute("Ring Road", [daily])
    _ = add_commute("Northside", [daily, bridge])
    _ = add_commute("Airport", [tunnel])

    list = hire(:reporter).get("/delays")
    expect texts_in(list, "delays", "commute.name") == ["Airport", "Northside"]
    expect texts_in(list, "delays", "segment.name") == ["Tunnel", "Bridge"]
    expect list.int_at("delays.1.commute.seconds") == 1650
    expect list.int_at("delays.1.commute.delay_seconds") == 350
    expect list.int_at("unjudged.size") == 0
  })
}

test "one jam takes one place, wherever each commute joins it" {
  with_server(() => {
    (ramp, bridge) =
      (add_road("Ramp", 500, feed: one_week), add_road("Bridge", 300, feed: one_week))
    (plaza, clear) =
      (add_road("Toll Plaza", 400, feed: one_week), add_road("Main Street", 100, feed: one_week))
    tunnel = add_road("Tunnel", 250, feed: one_week)
    _ = add_commute("Uptown", [plaza, clear])
    _ = add_commute("Harbor", [ramp, bridge])
    _ = add_commute("Midtown", [bridge, plaza])
    _ = add_commute("Airport", [clear, tunnel])

    list = admin().get("/delays")
    expect texts_in(list, "delays", "commute.name") == ["Harbor", "Airport"]
    expect texts_in(list, "delays.0.also_delayed", "name") == ["Midtown", "Uptown"]
    expect list.json_at("delays.0.jam_segment_ids") == "[{ramp},{bridge},{plaza}]"
    expect list.json_at("delays.1.also_delayed") == "[]"
  })
}

test "a commute that can't be judged is named, and a stale jam leaves the list" {
  with_server(() => {
    bypass = add_segment("Bypass")
    upload([reading_of(bypass, "2027-03-01 08:59", 5000)])
    _ = add_commute("New Road", [bypass])
    _ = add_commute("Harbor", [add_road("Bridge", 900, usual: 300, feed: one_week)])
    list = admin().get("/delays")
    expect texts_in(list, "delays", "commute.name") == ["Harbor"]
    expect list.json_at("unjudged") == `[{"id":1,"name":"New Road","reason":"too_little_history"}]`

    wait(10m)
    later = admin().get("/delays")
    expect later.json_at("delays") == "[]"
    expect texts_in(later, "unjudged", "reason") == ["stale", "stale"]
  })
}

test "a list that's made during uploads has all of each batch or none of it" {
  with_server(() => {
    (feeder, reporter) = (hire(:feeder), hire(:reporter))
    roads = ["Bridge", "Tunnel", "Plaza"].map(name => add_road(name, 500, feed: one_week))
    for road in roads { _ = add_commute("Commute {road}", [road]) }

    _ = simulate(only: [], () => tasks.map_index(6, turn => {
      if turn % 2 == 0 {
        batch = roads.map(road => reading_of(road, "2027-03-01 08:59", 600 + turn))
        expect upload_as(feeder, batch).status() == 200
      } else {
        list = reporter.get("/delays")
        times = List.filled_by(3, i => list.int_at("delays.{i}.commute.seconds"))
        expect times.all(seconds => seconds == times[0])
      }
    }))
  })
}

// Makes the database slow enough that a list takes seconds, as the largest does.
fn make_lists_slow() -> Int {
  roads = List.filled_by(8, i => add_road("Road {i}", 500, feed: one_week))
  for number in 0..8 { _ = add_commute("Commute {number}", roads) }
  set_peer("sql", :slow(20ms))
  roads[0]
}

fn time_of(request: fn() -> Reply) -> Duration {
  began = Clock.now()
  expect request().status() < 300
  Clock.now() - began
}

test "an upload doesn't wait for a reporter's lists" {
  with_server(() => {
    (feeder, reporter) = (hire(:feeder), hire(:reporter))
    road = make_lists_slow()
    _ = tasks.all(
      () => tasks.map_index(20, _ => reporter.get("/delays").status()),
      () => {
        wait(500ms)
        expect time_of(() => upload_as(feeder, [reading_of(road, "2027-03-01 09:00", 500)])) < 1s
      },
    )
  })
}

test "a crowd of reporters each get a fresh list, and hold up no other kind of request" {
  with_server(() => {
    reporters = List.filled_by(each(1, 2, 20), _ => hire(:reporter))
    road = make_lists_slow()
    alone = time_of(() => admin().get("/delays"))
    _ = tasks.all(
      () => tasks.map_index(20, i => {
        list = reporters[i % reporters.size].get("/delays")
        at = time.parse(list.text_at("at")) else panic("a list has a time")
        expect Clock.now() - at < alone + 1s
      }),
      () => {
        wait(500ms)
        expect time_of(() => admin().get("/commutes/1/now")) < 1s
        expect time_of(() => admin().post("/incidents", incident_body(road, "2027-03-01 09:00")))
          < 1s
        expect time_of(() => admin().post("/segments", named("Tunnel"))) < 1s
        if reporters.size == 1 { expect time_of(() => admin().get("/delays")) < alone + 1s }
      },
    )
  })
}

test "a delay names the incidents that are on its jam now, or just beyond it" {
  with_server(() => {
    (bridge, clear) = (
      add_road("Bridge", 900, usual: 300, feed: one_week),
      add_road("Main Street", 100, feed: one_week),
    )
    _ = add_commute("Harbor", [bridge, clear])
    _ = add_incident(bridge, "2027-03-01 08:00", "2027-03-01 08:30")
    _ = add_incident(bridge, "2027-03-01 08:40")
    _ = add_incident(bridge, "2027-03-01 10:00")
    _ = add_incident(clear, "2027-03-01 08:40")
    expect texts_in(admin().get("/delays"), "delays.0.incidents", "starts_at")
      == ["2027-03-01T08:40:00.000Z", "2027-03-01T08:40:00.000Z"]
    expect named_incidents() == [2, 4]
  })
}

test "each delay says whether its own queue is easing" {
  with_server(() => {
    (tail, bridge) =
      (add_road("Tail", 100, feed: one_week), add_road("Bridge", 600, feed: one_week))
    (clear, far) =
      (add_road("Main Street", 100, feed: one_week), add_road("Far Side", 100, feed: one_week))
    route = [tail, bridge, clear, far]
    _ = add_commute("Harbor", route)
    expect admin().get("/delays").text_at("delays.0.trend") == "unknown"

    cases: List<(List<Seconds>, Text)> = [
      ([100, 900, 100, 100], "easing"),
      ([100, 610, 100, 100], "steady"),
      ([100, 100, 100, 100], "worsening"),
      ([500, 600, 100, 100], "easing"),  // The queue is shorter.
      ([100, 600, 100, 900], "steady"),  // It's another jam that has cleared.
    ]
    for (earlier, expected) in cases {
      for i, id in route { set_earlier(id, earlier[i]) }
      expect admin().get("/delays").text_at("delays.0.trend") == expected
    }
  })
}

// ## Queues through the usual bottleneck

// Returns Long's route, on which these slow segments lie between Ramp and Plaza.
fn add_long_and_short(between: [Str]) -> List<Int> {
  var route: List<Int> = [add_road("Ramp", 700)]
  for name in between { route.push(add_road(name, 110)) }
  plaza = add_road("Plaza", 610)
  route.push(plaza)
  _ = add_commute("Long", route)
  _ = add_commute("Short", [plaza])
  route
}

test "a queue through the usual bottleneck takes one place" {
  with_server(() => {
    _ = add_harbor_and_midtown()
    expect places() == ["Harbor 1120, Midtown 520 at Ramp: Ramp Bridge Plaza"]
    expect first_trend() == "steady"
  })
}

test "the bottleneck joins a queue from a tenth above its median" {
  with_server(() => {
    (_, bridge, _) = add_harbor_and_midtown()
    set_steady(bridge, 440)
    expect places() == ["Harbor 950, Midtown 350 at Ramp: Ramp Bridge Plaza"]

    set_steady(bridge, 439)
    expect places() == ["Harbor 949 at Ramp: Ramp", "Midtown 349 at Plaza: Plaza"]
  })
}

test "the trend and the incidents reach across the bottleneck" {
  with_server(() => {
    (_, bridge, plaza) = add_harbor_and_midtown()
    set_earlier(plaza, 900)
    _ = add_incident(bridge, "2027-03-01 08:30")

    list = admin().get("/delays")
    expect texts_in(list, "delays", "trend") == ["easing"]
    expect texts_in(list, "delays.0.incidents", "starts_at") == ["2027-03-01T08:30:00.000Z"]
  })
}

test "the trend's queue has the slow stretches of now, and those of 15 minutes ago" {
  with_server(() => {
    (ramp, bridge, plaza) = add_harbor_and_midtown()

    // Ramp never changes, so the trend is steady unless the queue goes past it.
    cases: List<(List<Seconds>, List<Seconds>, Text)> = [
      ([610, 610], [400, 100], "easing"),
      ([400, 100], [610, 610], "worsening"),
      ([400, 900], [610, 100], "steady"),  // Bridge was never slow between two jammed segments.
    ]
    for (earlier, now, expected) in cases {
      for i, id in [bridge, plaza] {
        set_earlier(id, earlier[i])
        set_now(id, now[i])
      }

      expect admin().get("/delays").int_at("delays.0.segment.id") == ramp
      expect first_trend() == expected
    }
  })
}

test "a new delay isn't easing just because the daily jam beside it has cleared" {
  with_server(() => {
    ramp = add_road_with("Ramp", (_, since) => if since == -15m { 900 } else { 100 })
    bridge = add_road("Bridge", 100)
    _ = add_commute("Harbor", [ramp, bridge])
    set_now(bridge, 700)
    expect places() == ["Harbor 600 at Bridge: Bridge"]
    expect first_trend() == "worsening"
  })
}

test "three slow segments in a row join a queue, but only if each is slow" {
  with_server(() => {
    route = add_long_and_short(["A", "B", "C"])
    expect places() == ["Long 1140, Short 510 at Ramp: Ramp A B C Plaza"]

    set_steady(route[2], 109)
    expect places() == ["Long 1139 at Ramp: Ramp", "Short 510 at Plaza: Plaza"]
  })
}

test "four slow segments in a row join nothing" {
  with_server(() => {
    _ = add_long_and_short(["A", "B", "C", "D"])
    expect places() == ["Long 1150 at Ramp: Ramp", "Short 510 at Plaza: Plaza"]
  })
}

test "slow segments beyond the ends of a queue aren't part of it" {
  with_server(() => {
    (ramp, bridge, plaza) = add_crossing()
    (a, b) = (add_road("A", 110), add_road("B", 110))
    _ = add_commute("Long", [a, ramp, bridge, plaza, b])
    expect places() == ["Long 1140 at Ramp: Ramp Bridge Plaza"]
  })
}

test "a slow stretch only joins a queue if one commute drives both sides of it" {
  with_server(() => {
    (ramp, bridge, plaza) = add_crossing()
    _ = add_commute("Harbor", [ramp, bridge])
    _ = add_commute("Midtown", [bridge, plaza])
    expect places() == ["Harbor 610 at Ramp: Ramp", "Midtown 520 at Plaza: Plaza"]
  })
}

test "both ends of a slow stretch have to be jammed on its own commute" {
  with_server(() => {
    // Tunnel is under a fifth above its range, so it's only jammed as Airport's culprit.
    (ramp, a) = (add_road("Ramp", 700), add_road("A", 110))
    tunnel = add_road("Tunnel", 1150, usual: 1000)
    _ = add_commute("Long", [ramp, a, tunnel])
    _ = add_commute("Airport", [tunnel])
    expect places() == ["Long 760 at Ramp: Ramp", "Airport 150 at Tunnel: Tunnel"]
  })
}

test "a jam is easing if its lead's time through all of it has fallen" {
  with_server(() => {
    (hill, ramp) = (add_road("Hill", 300), add_road("Ramp", 700))
    bridge = add_road("Bridge", 450, usual: 400, worst: 600)
    _ = add_commute("Harbor", [hill, ramp, bridge])
    _ = add_commute("Midtown", [ramp, bridge, add_road("Plaza", 200)])
    set_earlier(ramp, 640)
    set_earlier(bridge, 650)
    expect places() == ["Harbor 650, Midtown 550 at Ramp: Hill Ramp Bridge Plaza"]
    expect first_trend() == "easing"
  })
}

test "the trend counts a slow stretch that's only jammed on another commute" {
  with_server(() => {
    (ramp, bridge, plaza) = add_crossing()
    exit = add_road("Exit", 900)
    _ = add_commute("Harbor", [ramp, bridge, plaza])
    _ = add_commute("Midtown", [bridge, plaza, exit])
    set_earlier(bridge, 440)
    expect places() == ["Midtown 1320, Harbor 1120 at Exit: Ramp Bridge Plaza Exit"]
    expect first_trend() == "worsening"

    set_earlier(bridge, 670)
    set_now(bridge, 440)
    set_earlier(exit, 820)
    expect first_trend() == "easing"
  })
}

test "the trend has each part of a jam that its lead drives, and what joins them, but no more" {
  with_server(() => {
    names = ["Ramp", "Gap", "Plaza", "Exit", "Main Street", "Tunnel"]
    now: List<Seconds> = [700, 100, 600, 100, 100, 300]
    route = List.filled_by(6, i => add_road(names[i], now[i]))
    _ = add_commute("Harbor", route)
    _ = add_commute("Bypass", [route[0], route[2]])
    expect places() == ["Harbor 1300, Bypass 1100 at Ramp: Ramp Plaza"]

    // Each segment in turn was 300 seconds worse. While Exit is clear, it parts the last two from
    // the jam.
    for i, expected in ["easing", "easing", "easing", "easing", "steady", "steady"] {
      set_earlier(route[i], now[i] + 300)
      expect first_trend() == expected
      set_earlier(route[i], now[i])
    }
  })
}

test "the usual bottleneck alone isn't on the list" {
  with_server(() => {
    (ramp, bridge, plaza) = add_harbor_and_midtown()
    set_steady(ramp, 100)
    set_steady(bridge, 600)
    set_steady(plaza, 100)
    list = admin().get("/delays")
    expect list.json_at("delays") == "[]" and list.json_at("unjudged") == "[]"
  })
}

// ## Which queue is to blame

// Each commute drives a segment of its own, then a clear one, and then the queue.
fn add_north_and_south(north: Int, south: Int, queue: [Int]) {
  gap = add_road("Gap", 100)
  _ = add_commute("North", [north, gap] + queue)
  _ = add_commute("South", [south, gap] + queue)
}

test "a shared queue is blamed, unless a commute's own segment weighs as much" {
  with_server(() => {
    (hill, dock) = (add_road("Hill", 210), add_road("Dock", 210))
    queue = ["A", "B", "C", "D", "E"].map(name => add_road(name, 200))
    add_north_and_south(hill, dock, queue)
    expect places() == ["North 610, South 610 at A: A B C D E"]

    set_steady(hill, 599)
    expect places() == ["North 999, South 610 at A: A B C D E"]

    set_steady(hill, 600)
    expect places() == ["North 1000 at Hill: Hill", "South 610 at A: A B C D E"]
  })
}

test "a queue of small delays is blamed, and not each commute's usual bottleneck" {
  with_server(() => {
    bridge = add_road("Bridge", 600, usual: 400, worst: 600)
    tunnel = add_road("Tunnel", 600, usual: 400, worst: 600)
    queue = ["A", "B", "C", "D", "E", "F"].map(name => add_road(name, 125))
    set_steady(queue[2], 126)
    add_north_and_south(bridge, tunnel, queue)
    expect places() == ["North 151, South 151 at C: A B C D E F"]
  })
}

// ## Commutes that can't be judged

test "a queue takes one place, though its middle is only on a commute with a silent or new end" {
  with_server(() => {
    is_silent = each(true, false)
    far = if is_silent {
      add_road("Far", today: none)
    } else {
      add_road("Far", 100, feed: Feed { days: 0 })
    }

    (_, b, _) = add_through_west_and_east(far)
    set_steady(b, 700)

    _ = add_incident(b, "2027-03-01 08:30")
    if is_silent {
      expect places() == ["Through 1800, West 600, East 600 at A: A B C"] and unjudged().is_empty()
    } else {
      expect places() == ["West 600, East 600 at A: A B C"]
      expect unjudged() == ["Through too_little_history"]
    }

    expect first_trend() == "steady"
    expect texts_in(admin().get("/delays"), "delays.0.incidents", "starts_at")
      == ["2027-03-01T08:30:00.000Z"]
  })
}

test "an unjudged commute's slow stretch joins a queue, but its jam alone takes no place" {
  with_server(() => {
    far = add_segment("Far")
    (a, b, c) = add_through_west_and_east(far)
    mostly_silent = [a, b, c, far] + ["X", "Y", "Z"].map(name => add_segment(name))
    reroute(1, mostly_silent)
    cases: List<(Seconds, Seconds, List<Text>)> = [
      (700, 110, ["West 600, East 600 at A: A B C"]),
      (700, 109, ["West 600 at A: A", "East 600 at C: C"]),
      (100, 700, []),
    ]
    for (ends, middle, expected) in cases {
      for (id, seconds) in [(a, ends), (b, middle), (c, ends)] { set_steady(id, seconds) }
      expect places() == expected and unjudged() == ["Through stale"]
    }
  })
}

test "a silent segment joins the queue around it, whatever its stale reading says" {
  with_server(() => {
    (_, b, c) = add_through_west_and_east(add_road("Far", today: none))
    upload([reading_of(b, "2027-03-01 08:49", each(100, 700))])
    expect places() == ["Through 1200, West 600, East 600 at A: A B C"] and unjudged().is_empty()

    set_steady(c, 100)
    expect places() == ["Through 600, West 600 at A: A"]
  })
}

test "on a commute that can't be judged, a queue crosses three silent segments, but no new one" {
  with_server(() => {
    (a, _, c) = add_through_west_and_east(add_segment("Far"))
    dark = ["W", "X", "Y", "Z"].map(name => add_segment(name))
    apart: List<Text> = ["West 600 at A: A", "East 600 at C: C"]
    reroute(1, [a] + dark + [c])
    expect places() == apart and unjudged() == ["Through stale"]

    reroute(1, [a] + dark[..3] + [c])
    expect places() == ["West 600, East 600 at A: A C W X Y"] and unjudged() == ["Through stale"]

    set_now(dark[1], 700)
    expect places() == apart and unjudged() == ["Through stale"]
  })
}

test "wherever a sensor falls silent outside a queue, the queue keeps its one place" {
  with_server(() => {
    far = add_road("Far", 100)
    (a, b, c) = add_through_west_and_east(far)
    middle: Seconds = each(110, 700)
    set_steady(b, middle)
    silent = add_road("Silent", today: none)

    for at in [0, 3, 4] {
      var route: List<Int> = [a, b, c, far]
      route.insert(at, silent)
      reroute(1, route)
      expect places() == ["Through {1100 + middle}, West 600, East 600 at A: A B C"]
    }
  })
}

// Here a list's time is that of its statements. test/largest.py has the real time.
test "commutes that can't be judged don't make a list much slower" {
  with_server(() => {
    roads = List.filled_by(20, i => add_road("Road {i}", 10, usual: 10, feed: one_week))
    ids = List.filled_by(4, number => add_commute("Commute {number}", roads))
    set_peer("sql", :slow(20ms))
    judged = time_of(() => admin().get("/delays"))

    (silent, new_road, closed) =
      (add_segment("Silent"), add_segment("New"), add_road("Shut", 10, usual: 10, feed: one_week))
    set_now(new_road, 10)
    _ = add_incident(closed, "2026-01-01 08:00")
    for last in [silent, new_road, closed] {
      for id in ids { reroute(id, roads[1..] + [last]) }
      expect unjudged().size == ids.size
      expect time_of(() => admin().get("/delays")) < judged + judged / 4
    }
  })
}

// ## A commute's measured part

test "a commute with a silent segment is listed by its measured part" {
  with_server(() => {
    (a, b) = (add_road("A", 100), add_road("B", 1900))
    c = add_road("C", 100)
    d = if each(true, false) { add_road("D", today: none) } else { add_segment("D") }
    if each(true, false) { set_earlier(d, 5000) }
    _ = add_commute("Coast", [a, b, c, d])

    list = admin().get("/delays")
    expect list.json_at("delays.0.commute")
      == `{"id":1,"name":"Coast","measured_seconds":2100,`
        + `"measured_normal":{"low_seconds":300,"typical_seconds":300,"high_seconds":300},`
        + `"delay_seconds":1800,"excess_seconds":1800,"stale_segment_ids":[4]}`
    expect places() == ["Coast 1800 at B: B"] and first_trend() == "steady"
    expect list.json_at("unjudged") == "[]" and list.json_at("closures") == "[]"

    expect now_page(1) == "unusual: 2100 s without [4], 1800 s late, normally [300, 300, 300]"
    expect texts_in(admin().get("/commutes/1/now"), "segments", "segment_id") == ["1", "2", "3"]
  })
}

test "a measured part that isn't unusual doesn't pass for a clear commute" {
  with_server(() => {
    (a, b, _, d) = add_coast([100, 220, 100, none])
    expect places() == ["Coast 120 at B: B"]

    set_steady(b, 219)
    _ = add_commute("Harbor", [a, add_road("Bridge", 600, usual: 400, worst: 600), d])
    expect places().is_empty()
    expect unjudged() == ["Coast usual_where_measured", "Harbor usual_where_measured"]
    expect now_page(1)
      == "usual_where_measured: 419 s without [4], 119 s late, normally [300, 300, 300]"
    expect now_page(2)
      == "usual_where_measured: 700 s without [4], 200 s late, normally [500, 500, 700]"
  })
}

test "half of a commute is enough to judge" {
  with_server(() => {
    _ = add_coast([100, 1900, none, none])
    expect places() == ["Coast 1800 at B: B"]
    expect admin().get("/delays").int_at("delays.0.commute.measured_seconds") == 2000
  })
}

test "a commute is stale if under half is measured, or that part has under five days" {
  with_server(() => {
    (_, b, c, d) = add_coast([none, 1900, none, none])
    expect places().is_empty() and unjudged() == ["Coast stale"]
    expect now_page(1) == "stale at [1, 3, 4]"
    expect not admin().get("/commutes/1/now").contains("seconds")

    new_road = add_segment("New")
    for id in [new_road, c] { set_steady(id, 100) }
    reroute(1, [new_road, b, c, d])
    for date in last_week {
      expect places().is_empty() and unjudged() == ["Coast stale"] and now_page(1) == "stale at [4]"
      expect not admin().get("/commutes/1/now").contains("seconds")
      upload([reading_of(new_road, "{date} 08:59", 100)])
    }

    expect places() == ["Coast 1800 at B: B"]
  })
}

test "a silent segment is in the jam around it, with its incident, but not in one beside it" {
  with_server(() => {
    (a, x, c) = (add_road("A", 700), add_road("X", today: none), add_road("C", 600))
    _ = add_commute("Long", [a, x, c])
    _ = add_commute("Short", [x, c, add_road("D", 100)])
    _ = add_incident(x, "2027-03-01 08:30")
    expect places() == ["Long 1100, Short 500 at A: A X C"]
    list = admin().get("/delays")
    expect texts_in(list, "delays.0.incidents", "closed") == ["false"]
    expect list.int_at("delays.0.also_delayed.0.measured_seconds") == 700

    set_steady(a, 100)
    expect places() == ["Long 500, Short 500 at C: C"]
    expect admin().get("/delays").json_at("delays.0.incidents") == "[]"
  })
}

test "a silent segment counts toward the length of its slow stretch" {
  with_server(() => {
    (a, p, x) = (add_road("A", 700), add_road("P", 110), add_road("X", today: none))
    (q, c) = (add_road("Q", 110), add_road("C", 600))
    _ = add_commute("Long", [a, p, x, q, c])
    _ = add_commute("East", [c])
    expect places() == ["Long 1120, East 500 at A: A P X Q C"]

    reroute(1, [a, p, x, add_road("Y", today: none), q, c])
    expect places() == ["Long 1120 at A: A", "East 500 at C: C"]
  })
}

test "a measured part's trend counts just the segments that are measured now" {
  with_server(() => {
    (a, b, c, d) = add_coast([none, 1900, none, none])
    (measured, silent, last_heard): (Int, Int, Seconds) = each((c, d, 100), (d, c, 3000))
    set_steady(measured, 100)
    set_earlier(silent, last_heard)
    set_now(a, 100)
    expect first_trend() == "unknown"

    set_earlier(a, 100)
    expect first_trend() == "steady"

    set_earlier(b, 2100)
    expect first_trend() == "easing"
  })
}

test "the trend only crosses a silent segment that's in a slow stretch, now or then" {
  with_server(() => {
    (a, _, c, _) = add_coast([700, none, 100, 100])
    set_earlier(c, 900)
    expect places() == ["Coast 600 at A: A"] and first_trend() == "easing"

    set_earlier(a, 100)
    expect first_trend() == "worsening"
  })
}

// ## Closed roads

test "a commute that drives a closed segment has no time, whatever its sensors say" {
  with_server(() => {
    h = add_road("H", 100)
    _ = add_commute("Hill", [h])
    (b_now, d_now): (Seconds, Seconds?) = each((100, some(100)), (5000, some(100)), (100, none))
    (a, b, c, d) = add_coast([700, b_now, 100, d_now])
    _ = add_commute("Inner", [c, d])
    _ = add_commute("West", [add_road("W", 100), a])
    for id in [h, c, b] { close(id, "2027-03-01 08:30") }

    expect unjudged() == ["Hill closed", "Coast closed", "Inner closed"]
    expect now_page(2) == "closed at {[b, c]}"
    expect places() == ["West 600 at A: A"]
    driven: List<Text> = ["B C by [2, 3] on Coast Inner", "H by [1] on Hill"]
    expect closures() == driven
    expect admin().get("/delays").json_at("closures.1")
      == `{"segments":[{"id":1,"name":"H"}],`
        + `"incidents":[{"id":1,"segment_id":1,"description":"Crash",`
        + `"starts_at":"2027-03-01T08:30:00.000Z","closed":true}],"commutes":[{"id":1,"name":"Hill"}]}`

    close(add_segment("Lane"), "2027-03-01 08:30")
    expect closures() == driven + ["Lane by [4] on none"]
  })
}

test "a closure runs across commutes, and names just the incidents that close it now" {
  with_server(() => {
    (a, b, c) = (add_segment("A"), add_segment("B"), add_segment("C"))
    (d, e, open) = (add_segment("D"), add_segment("E"), add_segment("Open"))
    _ = add_commute("North", [e, c, open, d])
    _ = add_commute("South", [b, open, c, a])
    for id in [e, d, c, b, a, c] { close(id, "2027-03-01 08:30") }
    close(c, "2027-03-01 08:00", "2027-03-01 08:55")
    close(c, "2027-03-01 10:00")
    for id in [c, open] { _ = add_incident(id, "2027-03-01 08:30") }

    expect closures()
      == ["A C E by [1, 3, 5, 6] on North South", "B by [4] on South", "D by [2] on North"]
    expect now_page(1) == "closed at {[e, c, d]}"
  })
}

test "a closure only counts while it's going on, and leaves the trend unknown just after" {
  with_server(() => {
    (_, _, c, _) = add_coast([100, 1900, 100, 100])
    close(c, "2027-03-01 10:00")
    for expected in ["steady", "unknown"] {
      expect closures().is_empty()
      expect places() == ["Coast 1800 at B: B"] and first_trend() == expected
      expect admin().get("/delays").int_at("delays.0.commute.seconds") == 2200
      expect admin().get("/commutes/1/now").int_at("seconds") == 2200
      close(c, "2027-03-01 08:30", "2027-03-01 08:55")
    }
  })
}

test "a segment that's still silent after its closure doesn't make the trend unknown" {
  with_server(() => {
    (_, _, _, d) = add_coast([100, 1900, 100, none])
    close(d, "2027-03-01 08:30", "2027-03-01 08:55")
    expect first_trend() == "steady"
  })
}

test "a closed commute's open segments join jams, and its closed one only counts as slow" {
  with_server(() => {
    far = add_segment("Far")
    (_, b, c) = add_through_west_and_east(far)
    set_steady(b, 700)
    close(far, "2027-03-01 08:30")
    expect places() == ["West 600, East 600 at A: A B C"] and unjudged() == ["Through closed"]

    set_steady(b, each(100, 5000))
    close(b, "2027-03-01 08:30")
    expect places() == ["West 600, East 600 at A: A B C"]
    expect texts_in(admin().get("/delays"), "delays.0.incidents", "closed") == ["true"]

    set_steady(c, 100)
    expect places() == ["West 600 at A: A"]
  })
}

// ## The two parts of the working week

test "what was jammed 15 minutes ago goes by its own part of the week" {
  (today, excess, trend): (Str, Int, Str) =
    each((thursday, 1400, "easing"), (friday, 800, "steady"))
  with_server_at(today, () => {
    (a, b) = add_weekly_coast()
    set_steady(a, 1500)
    set_earlier(b, 600)
    set_now(b, 100)
    expect places() == ["Coast {excess} at A: A"] and first_trend() == trend
  })
}

test "the range for 15 minutes ago falls back by itself" {
  with_server_at(friday, () => {
    (a, b) = add_weekly_coast(days: 35)
    upload(List.filled_by(4, i => reading_of(b, "2026-10-{12 + i} 07:45", 900)))
    set_steady(a, 1500)
    set_earlier(b, 900)
    set_now(b, 100)
    expect places() == ["Coast 800 at A: A"] and first_trend() == "easing"

    // That leaves four Fridays at 07:45, and B wasn't jammed by the whole week's range.
    _ = add_incident(b, "2026-10-02 07:40", "2026-10-02 07:50")
    expect places() == ["Coast 800 at A: A"] and first_trend() == "steady"
    expect now_page(1) == "unusual: 1600 s, 800 s late, normally [800, 800, 800]"
  })
}

// ## Readings that arrive late

test "the snapshot of 15 minutes ago is held against readings as old as its own" {
  with_server_at(thursday, () => {
    // A's daily jam clears at 07:45, and today that reading was lost.
    a = add_road_with("A", (days_ago, since) => {
      if since < -15m { 900 } else if days_ago == 0 and since == -15m { none } else { 100 }
    })

    b = add_road("B", 100)
    _ = add_commute("Coast", [a, b])
    set_now(b, 700)
    expect places() == ["Coast 600 at B: B"] and first_trend() == "worsening"
  })
}

// ## Roads that have reopened

test "a segment is silent while its latest reading is from a closure" {
  with_server_at(thursday, () => {
    a = add_road("A", 100)
    _ = add_commute("Coast", [a, add_road("B", 100)])
    set_now(a, 86_400)
    id = add_incident(a, "2026-10-15 07:30", "2026-10-15 08:00:30")
    for starts_at in ["2026-10-15 07:30", "2026-10-15 08:00"] {
      body = incident_body(a, starts_at, "2026-10-15 08:00:30", closed: true)
      expect admin().put("/incidents/{id}", body).status() == 204
      expect places().is_empty() and closures().is_empty()
      expect unjudged() == ["Coast usual_where_measured"]
      expect now_page(1)
        == "usual_where_measured: 100 s without [1], 0 s late, normally [100, 100, 100]"
    }

    for body in [
      incident_body(a, "2026-10-15 07:30", "2026-10-15 08:00", closed: true),
      incident_body(a, "2026-10-15 08:00:01", "2026-10-15 08:00:30", closed: true),
      incident_body(a, "2026-10-15 07:30", "2026-10-15 08:00:30"),
    ] {
      expect admin().put("/incidents/{id}", body).status() == 204
      expect places() == ["Coast 86300 at A: A"]
    }
  })
}

test "a trend isn't taken from a closure's reading" {
  with_server_at(thursday, () => {
    a = add_road("A", 700)
    _ = add_commute("Coast", [a, add_road("B", 100)])
    close(a, "2026-10-15 07:30", "2026-10-15 07:45:30")
    expect places() == ["Coast 600 at A: A"] and first_trend() == "unknown"
  })
}

test "a closure's reading joins no jam on an unjudged commute, for as long as it's current" {
  with_server_at(thursday, () => {
    (a, b, c) = (add_road("A", 700), add_road("B", 700), add_road("C", 100))
    _ = add_commute("Through", [a, b, c])
    _ = add_commute("West", [a])
    close(c, "2026-10-15 08:00")
    close(b, "2026-10-15 08:00", "2026-10-15 08:00:01")
    move_clock(8m + 50s)
    expect places() == ["West 600 at A: A"]
  })
}

// ## The head of a queue

test "a place names the crash just beyond its jam, whether that segment is flowing or silent" {
  with_server_at(thursday, () => {
    (a, b) = (add_road("A", 900), add_road("B", 900))
    c = if each(true, false) { add_road("C", 100) } else { add_road("C", today: none) }
    d = add_road("D", 100)
    _ = add_commute("Coast", [a, b, c, d])
    for id in [c, d, a] { _ = add_incident(id, "2026-10-15 07:30") }
    expect places() == ["Coast 1600 at A: A B"] and named_incidents() == [1, 3]
  })
}

test "a place names a crash beyond its jam on any commute that it delays, and on no other" {
  with_server_at(thursday, () => {
    (a, b) = (add_road("A", 900), add_road("B", 900))
    _ = add_commute("Coast", [a, b, add_road("C", 100), add_road("D", 100)])
    e = add_road("E", 100)
    _ = add_commute("Spur", [b, e])
    id = add_incident(e, "2026-10-15 07:30")
    expect places() == ["Coast 1600, Spur 800 at A: A B"] and named_incidents() == [id]

    _ = add_commute("Bypass", [a, e])
    expect named_incidents() == [id]

    closing = incident_body(e, "2026-10-15 07:30", closed: true)
    expect admin().put("/incidents/{id}", closing).status() == 204
    expect places() == ["Coast 1600 at A: A B"] and named_incidents().is_empty()
    expect unjudged() == ["Spur closed", "Bypass closed"]
  })
}

// ## Holidays and the trend

test "holidays stay out of the range for 15 minutes ago" {
  with_server_at(thursday, () => {
    mondays = [3, 10, 17, 24]
    a = add_road("A", 1500)
    b = add_road_with("B", (days_ago, since) => {
      if mondays.has(days_ago) or (days_ago == 0 and since <= -15m) { 600 } else { 100 }
    })

    var route: List<Int> = [a, b]
    if each(false, true) { route.push(add_segment("Silent")) }
    _ = add_commute("Coast", route)
    dates = mondays.map(days_ago => "{time.date(utc(thursday) - days_ago * 24h)}")
    for date in dates { add_holiday(date) }
    expect places() == ["Coast 1400 at A: A"] and first_trend() == "easing"

    for date in dates { expect admin().delete("/holidays/{date}").status() == 204 }
    expect places() == ["Coast 900 at A: A"] and first_trend() == "steady"
  })
}

// ## Against the model

fn model_time(seconds: Int) -> Moment { utc("{time.date(Clock.now())} 00:00") + seconds * 1s }

fn enter_city(city: City) {
  move_clock(city.weekday * 24h)
  for number in 1..=city.last_segment() { expect add_segment("Segment {number}") == number }
  for index, route in city.routes { expect add_commute("Commute {index}", route) == index + 1 }
  for day in city.holidays {
    date = time.date(model_time(day * 86_400))
    add_holiday("{date}")
  }

  for crash in city.crashes {
    body = json.object()
      .put("segment_id", crash.segment)
      .put("description", "Crash")
      .put("starts_at", model_time(crash.start))
      .put("ends_at", model_time(crash.end))
      .put("closed", crash.closes)
    expect admin().post("/incidents", body.finish()).status() == 201
  }

  upload_measurements(city.measurements)
}

fn upload_measurements(batch: [model.Measurement]) {
  upload(batch.map(each => {
    Reading { segment_id: each.segment, observed_at: model_time(each.at), seconds: each.seconds }
  }))
}

// Words the reply as the model does.
fn lines_of(list: json.Doc) -> List<Text> {
  var lines = List<Text>()
  for entry in list.at("delays").items() {
    lead = entry.at("commute")
    var sharing: List<Int> = [lead.at("id").int()]
    for other in entry.at("also_delayed").items() { sharing.push(other.at("id").int()) }
    (taken, delay) = (time_in(lead), lead.at("delay_seconds").int())
    culprit = entry.at("segment").at("id").int()
    jam = entry.at("jam_segment_ids").items().map(id => id.int())
    trend = entry.at("trend").text()
    causes = ids_in(entry.at("incidents"))
    lines.push("{sharing} at {culprit} in {jam} by {causes}: {taken}, {delay} s late, {trend}")
  }

  for each in list.at("unjudged").items() {
    lines.push("{each.at("id").int()} {each.at("reason").text()}")
  }

  lines
}

fn expect_replies_for(city: City) {
  list = json.parse(admin().get("/delays").body)
  expect lines_of(list) == city.expected_lines()
  for entry in list.at("delays").items() {
    expect_figures_to_agree(entry.at("commute"))
    for other in entry.at("also_delayed").items() { expect_figures_to_agree(other) }
  }

  expect city.expected_closures() == list.at("closures").items().map(each => {
    (ids_in(each.at("segments")), ids_in(each.at("incidents")), ids_in(each.at("commutes")))
  })

  nine = "{time.date(Clock.now())} 09:00"
  for index, route in city.routes {
    id = index + 1
    expect now_page(id) == city.expected_now(route)
    (page, days) = city.expected_normal(route)
    expect normal_page(id, nine) == page
    if days is some(seconds) {
      expect texts_in(normal_at(id, nine), "days", "seconds") == seconds.map(each => "{each}")
    }
  }
}

fn expect_as_modeled(city: City) {
  with_server(() => {
    enter_city(city)
    expect_replies_for(city)
  })
}

test "the replies agree with a plain model, in random cities" {
  set_time_limit(5m)
  expect_as_modeled(model.random_city(u64(each(0..40))))
}

test "the replies agree with a plain model, on random corridors with bottlenecks" {
  set_time_limit(5m)
  expect_as_modeled(model.random_corridor(u64(each(0..40))))
}

test "the replies agree with a plain model, as the rush hour comes and goes" {
  set_time_limit(5m)
  expect_as_modeled(model.random_rush_hour(u64(each(0..40))))
}

test "the replies agree with a plain model, where suburbs share a highway" {
  set_time_limit(5m)
  expect_as_modeled(model.random_suburbs(u64(each(0..40))))
}

test "the replies agree with a plain model, where sensors are silent or new" {
  set_time_limit(5m)
  expect_as_modeled(model.random_outage(u64(each(0..40))))
}

test "the replies agree with a plain model, where commutes leave a road and rejoin it" {
  set_time_limit(5m)
  expect_as_modeled(model.random_detours(u64(each(0..40))))
}

test "the replies agree with a plain model, on each day of a week with heavy Fridays" {
  set_time_limit(5m)
  expect_as_modeled(model.random_week(u64(each(0..60))))
}

test "the replies agree with a plain model, where feeds are patchy" {
  set_time_limit(5m)
  expect_as_modeled(model.random_upset(u64(each(0..30))))
}

// This doesn't ask the model, which would share a mistake in the rules.
test "on a day like most others every commute is usual, whatever its feeds are like" {
  set_time_limit(5m)
  city = model.random_routine(u64(each(0..30)))
  with_server(() => {
    enter_city(city)
    expect places().is_empty() and unjudged().is_empty()
  })
}

test "the replies agree with a plain model, where uploads are late" {
  set_time_limit(5m)
  seed = u64(each(30..60))
  expect_as_modeled(model.random_upset(seed).with_late_uploads(seed))
}

test "on a day like most others nothing is listed, whichever uploads are late" {
  set_time_limit(5m)
  seed = u64(each(30..60))
  with_server(() => {
    enter_city(model.random_routine(seed).with_late_uploads(seed))
    expect places().is_empty()
  })
}

test "the replies agree with a plain model, where incidents are in and around the queues" {
  set_time_limit(5m)
  expect_as_modeled(model.random_pileup(u64(each(0..30))))
}

test "the replies agree with a plain model where roads are dark or closed, whatever those report" {
  set_time_limit(5m)
  city = model.random_blackout(u64(each(0..80)))
  with_server(() => {
    enter_city(city)
    expect_replies_for(city)
    before = current_pages(city)
    upload_measurements(city.noise())
    expect current_pages(city) == before
  })
}

test "what was read during a closure changes nothing, wherever roads have reopened" {
  set_time_limit(5m)
  city = model.random_reopening(u64(each(0..30)))
  with_server(() => {
    enter_city(city)
    before = current_pages(city)
    upload_measurements(city.noise_in_closures())
    expect current_pages(city) == before
    expect_replies_for(city)
  })
}

// Returns the list and each commute's /now, from just after the time that they begin with.
fn current_pages(city: City) -> List<Text> {
  paths = List.filled_by(city.routes.size, i => "/commutes/{i + 1}/now") + ["/delays"]
  paths.map(path => {
    page = admin().get(path)
    "{page.body.strip_prefix(`{"at":` + page.json_at("at")) else panic("`at` comes first")}"
  })
}

// ## Every route

test "while the database is down, nobody is told that the roads are clear or their token is bad" {
  with_server(() => {
    reporter = hire(:reporter)
    _ = add_commute("Harbor", [add_road("Bridge", 900, usual: 300, feed: one_week)])
    set_peer("sql", :down)
    expect [reporter, admin()].map(client => client.get("/delays").status()) == [503, 503]

    set_peer("sql", :ok)
    wait(10s)
    expect texts_in(reporter.get("/delays"), "delays", "commute.name") == ["Harbor"]
  })
}

test "the list is the same after the server is killed" {
  with_server(() => {
    _ = add_commute("Harbor", [add_road("Bridge", 900, usual: 300, feed: one_week)])
    before = admin().get("/delays").json_at("delays.0")
    kill()
    start([])
    expect admin().get("/delays").json_at("delays.0") == before
  })
}
