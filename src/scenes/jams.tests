// The list's places: which segments make one jam, and which of them is blamed.
import server/scenarios
import ../rules/reading { Seconds }
import ./helpers {
  Feed, add_commute, add_crossing, add_harbor_and_midtown, add_incident, add_road, add_segment,
  add_through_west_and_east, admin, close, first_trend, hire, incident_body, named_incidents,
  one_week, places, reading_of, reroute, set_now, set_steady, texts_in, thursday, unjudged, upload,
  with_server, with_server_at,
}

with scenarios

test "the list ranks unusual delays, and leaves out the jam that happens every day" {
  with_server(() => {
    daily = add_road("Daily Jam", 1050, usual: 1000, feed: one_week)
    (bridge, tunnel) = (
      add_road("Bridge", 600, usual: 300, feed: one_week),
      add_road("Tunnel", 900, usual: 200, feed: one_week),
    )
    _ = add_commute("Ring Road", [daily])
    _ = add_commute("Northside", [daily, bridge])
    _ = add_commute("Airport", [tunnel])

    list = hire(:reporter).get("/delays")
    expect texts_in(list, "delays", "commute.name") == ["Airport", "Northside"]
    expect texts_in(list, "delays", "segment.name") == ["Tunnel", "Bridge"]
    expect list.int_at("delays.1.commute.seconds") == 1650
    expect list.int_at("delays.1.commute.delay_seconds") == 350
    expect list.int_at("unjudged.size") == 0
  })
}

test "one jam takes one place, wherever each commute joins it" {
  with_server(() => {
    (ramp, bridge) =
      (add_road("Ramp", 500, feed: one_week), add_road("Bridge", 300, feed: one_week))
    (plaza, clear) =
      (add_road("Toll Plaza", 400, feed: one_week), add_road("Main Street", 100, feed: one_week))
    tunnel = add_road("Tunnel", 250, feed: one_week)
    _ = add_commute("Uptown", [plaza, clear])
    _ = add_commute("Harbor", [ramp, bridge])
    _ = add_commute("Midtown", [bridge, plaza])
    _ = add_commute("Airport", [clear, tunnel])

    list = admin().get("/delays")
    expect texts_in(list, "delays", "commute.name") == ["Harbor", "Airport"]
    expect texts_in(list, "delays.0.also_delayed", "name") == ["Midtown", "Uptown"]
    expect list.json_at("delays.0.jam_segment_ids") == "[{ramp},{bridge},{plaza}]"
    expect list.json_at("delays.1.also_delayed") == "[]"
  })
}

test "the usual bottleneck alone isn't on the list" {
  with_server(() => {
    (ramp, bridge, plaza) = add_harbor_and_midtown()
    set_steady(ramp, 100)
    set_steady(bridge, 600)
    set_steady(plaza, 100)
    list = admin().get("/delays")
    expect list.json_at("delays") == "[]" and list.json_at("unjudged") == "[]"
  })
}

// ## Slow stretches

test "a queue through the usual bottleneck takes one place" {
  with_server(() => {
    _ = add_harbor_and_midtown()
    expect places() == ["Harbor 1120, Midtown 520 at Ramp: Ramp Bridge Plaza"]
    expect first_trend() == "steady"
  })
}

test "the bottleneck joins a queue from a tenth above its median" {
  with_server(() => {
    (_, bridge, _) = add_harbor_and_midtown()
    set_steady(bridge, 440)
    expect places() == ["Harbor 950, Midtown 350 at Ramp: Ramp Bridge Plaza"]

    set_steady(bridge, 439)
    expect places() == ["Harbor 949 at Ramp: Ramp", "Midtown 349 at Plaza: Plaza"]
  })
}

// Returns Long's route, on which these slow segments lie between Ramp and Plaza.
fn add_long_and_short(between: [Str]) -> List<Int> {
  var route: List<Int> = [add_road("Ramp", 700)]
  for name in between { route.push(add_road(name, 110)) }
  plaza = add_road("Plaza", 610)
  route.push(plaza)
  _ = add_commute("Long", route)
  _ = add_commute("Short", [plaza])
  route
}

test "three slow segments in a row join a queue, but only if each is slow" {
  with_server(() => {
    route = add_long_and_short(["A", "B", "C"])
    expect places() == ["Long 1140, Short 510 at Ramp: Ramp A B C Plaza"]

    set_steady(route[2], 109)
    expect places() == ["Long 1139 at Ramp: Ramp", "Short 510 at Plaza: Plaza"]
  })
}

test "four slow segments in a row join nothing" {
  with_server(() => {
    _ = add_long_and_short(["A", "B", "C", "D"])
    expect places() == ["Long 1150 at Ramp: Ramp", "Short 510 at Plaza: Plaza"]
  })
}

test "slow segments beyond the ends of a queue aren't part of it" {
  with_server(() => {
    (ramp, bridge, plaza) = add_crossing()
    (a, b) = (add_road("A", 110), add_road("B", 110))
    _ = add_commute("Long", [a, ramp, bridge, plaza, b])
    expect places() == ["Long 1140 at Ramp: Ramp Bridge Plaza"]
  })
}

test "a slow stretch only joins a queue if one commute drives both sides of it" {
  with_server(() => {
    (ramp, bridge, plaza) = add_crossing()
    _ = add_commute("Harbor", [ramp, bridge])
    _ = add_commute("Midtown", [bridge, plaza])
    expect places() == ["Harbor 610 at Ramp: Ramp", "Midtown 520 at Plaza: Plaza"]
  })
}

test "both ends of a slow stretch have to be jammed on its own commute" {
  with_server(() => {
    // Tunnel is under a fifth above its range, so it's only jammed as Airport's culprit.
    (ramp, a) = (add_road("Ramp", 700), add_road("A", 110))
    tunnel = add_road("Tunnel", 1150, usual: 1000)
    _ = add_commute("Long", [ramp, a, tunnel])
    _ = add_commute("Airport", [tunnel])
    expect places() == ["Long 760 at Ramp: Ramp", "Airport 150 at Tunnel: Tunnel"]
  })
}

// ## Silent segments in a slow stretch

test "a silent segment joins the queue around it, whatever its stale reading says" {
  with_server(() => {
    (_, b, c) = add_through_west_and_east(add_road("Far", today: none))
    upload([reading_of(b, "2027-03-01 08:49", each(100, 700))])
    expect places() == ["Through 1200, West 600, East 600 at A: A B C"] and unjudged().is_empty()

    set_steady(c, 100)
    expect places() == ["Through 600, West 600 at A: A"]
  })
}

test "a silent segment is in the jam around it, with its incident, but not in one beside it" {
  with_server(() => {
    (a, x, c) = (add_road("A", 700), add_road("X", today: none), add_road("C", 600))
    _ = add_commute("Long", [a, x, c])
    _ = add_commute("Short", [x, c, add_road("D", 100)])
    _ = add_incident(x, "2027-03-01 08:30")
    expect places() == ["Long 1100, Short 500 at A: A X C"]
    list = admin().get("/delays")
    expect texts_in(list, "delays.0.incidents", "closed") == ["false"]
    expect list.int_at("delays.0.also_delayed.0.measured_seconds") == 700

    set_steady(a, 100)
    expect places() == ["Long 500, Short 500 at C: C"]
    expect admin().get("/delays").json_at("delays.0.incidents") == "[]"
  })
}

test "a silent segment counts toward the length of its slow stretch" {
  with_server(() => {
    (a, p, x) = (add_road("A", 700), add_road("P", 110), add_road("X", today: none))
    (q, c) = (add_road("Q", 110), add_road("C", 600))
    _ = add_commute("Long", [a, p, x, q, c])
    _ = add_commute("East", [c])
    expect places() == ["Long 1120, East 500 at A: A P X Q C"]

    reroute(1, [a, p, x, add_road("Y", today: none), q, c])
    expect places() == ["Long 1120 at A: A", "East 500 at C: C"]
  })
}

test "wherever a sensor falls silent outside a queue, the queue keeps its one place" {
  with_server(() => {
    far = add_road("Far", 100)
    (a, b, c) = add_through_west_and_east(far)
    middle: Seconds = each(110, 700)
    set_steady(b, middle)
    silent = add_road("Silent", today: none)

    for at in [0, 3, 4] {
      var route: List<Int> = [a, b, c, far]
      route.insert(at, silent)
      reroute(1, route)
      expect places() == ["Through {1100 + middle}, West 600, East 600 at A: A B C"]
    }
  })
}

// ## The segments of commutes that can't be judged

test "a queue takes one place, though its middle is only on a commute with a silent or new end" {
  with_server(() => {
    is_silent = each(true, false)
    far = if is_silent {
      add_road("Far", today: none)
    } else {
      add_road("Far", 100, feed: Feed { days: 0 })
    }

    (_, b, _) = add_through_west_and_east(far)
    set_steady(b, 700)

    _ = add_incident(b, "2027-03-01 08:30")
    if is_silent {
      expect places() == ["Through 1800, West 600, East 600 at A: A B C"] and unjudged().is_empty()
    } else {
      expect places() == ["West 600, East 600 at A: A B C"]
      expect unjudged() == ["Through too_little_history"]
    }

    expect first_trend() == "steady"
    expect texts_in(admin().get("/delays"), "delays.0.incidents", "starts_at")
      == ["2027-03-01T08:30:00.000Z"]
  })
}

test "an unjudged commute's slow stretch joins a queue, but its jam alone takes no place" {
  with_server(() => {
    far = add_segment("Far")
    (a, b, c) = add_through_west_and_east(far)
    mostly_silent = [a, b, c, far] + ["X", "Y", "Z"].map(name => add_segment(name))
    reroute(1, mostly_silent)
    cases: List<(Seconds, Seconds, List<Text>)> = [
      (700, 110, ["West 600, East 600 at A: A B C"]),
      (700, 109, ["West 600 at A: A", "East 600 at C: C"]),
      (100, 700, []),
    ]
    for (ends, middle, expected) in cases {
      for (id, seconds) in [(a, ends), (b, middle), (c, ends)] { set_steady(id, seconds) }
      expect places() == expected and unjudged() == ["Through stale"]
    }
  })
}

test "on a commute that can't be judged, a queue crosses three silent segments, but no new one" {
  with_server(() => {
    (a, _, c) = add_through_west_and_east(add_segment("Far"))
    dark = ["W", "X", "Y", "Z"].map(name => add_segment(name))
    apart: List<Text> = ["West 600 at A: A", "East 600 at C: C"]
    reroute(1, [a] + dark + [c])
    expect places() == apart and unjudged() == ["Through stale"]

    reroute(1, [a] + dark[..3] + [c])
    expect places() == ["West 600, East 600 at A: A C W X Y"] and unjudged() == ["Through stale"]

    set_now(dark[1], 700)
    expect places() == apart and unjudged() == ["Through stale"]
  })
}

test "a closed commute's open segments join jams, and its closed one only counts as slow" {
  with_server(() => {
    far = add_segment("Far")
    (_, b, c) = add_through_west_and_east(far)
    set_steady(b, 700)
    close(far, "2027-03-01 08:30")
    expect places() == ["West 600, East 600 at A: A B C"] and unjudged() == ["Through closed"]

    set_steady(b, each(100, 5000))
    close(b, "2027-03-01 08:30")
    expect places() == ["West 600, East 600 at A: A B C"]
    expect texts_in(admin().get("/delays"), "delays.0.incidents", "closed") == ["true"]

    set_steady(c, 100)
    expect places() == ["West 600 at A: A"]
  })
}

// ## Which queue is to blame

// Each commute drives a segment of its own, then a clear one, and then the queue.
fn add_north_and_south(north: Int, south: Int, queue: [Int]) {
  gap = add_road("Gap", 100)
  _ = add_commute("North", [north, gap] + queue)
  _ = add_commute("South", [south, gap] + queue)
}

test "a shared queue is blamed, unless a commute's own segment weighs as much" {
  with_server(() => {
    (hill, dock) = (add_road("Hill", 210), add_road("Dock", 210))
    queue = ["A", "B", "C", "D", "E"].map(name => add_road(name, 200))
    add_north_and_south(hill, dock, queue)
    expect places() == ["North 610, South 610 at A: A B C D E"]

    set_steady(hill, 599)
    expect places() == ["North 999, South 610 at A: A B C D E"]

    set_steady(hill, 600)
    expect places() == ["North 1000 at Hill: Hill", "South 610 at A: A B C D E"]
  })
}

test "a queue of small delays is blamed, and not each commute's usual bottleneck" {
  with_server(() => {
    bridge = add_road("Bridge", 600, usual: 400, worst: 600)
    tunnel = add_road("Tunnel", 600, usual: 400, worst: 600)
    queue = ["A", "B", "C", "D", "E", "F"].map(name => add_road(name, 125))
    set_steady(queue[2], 126)
    add_north_and_south(bridge, tunnel, queue)
    expect places() == ["North 151, South 151 at C: A B C D E F"]
  })
}

// ## The incidents that a place names

test "a delay names the incidents that are on its jam now, or just beyond it" {
  with_server(() => {
    (bridge, clear) = (
      add_road("Bridge", 900, usual: 300, feed: one_week),
      add_road("Main Street", 100, feed: one_week),
    )
    _ = add_commute("Harbor", [bridge, clear])
    _ = add_incident(bridge, "2027-03-01 08:00", "2027-03-01 08:30")
    _ = add_incident(bridge, "2027-03-01 08:40")
    _ = add_incident(bridge, "2027-03-01 10:00")
    _ = add_incident(clear, "2027-03-01 08:40")
    expect texts_in(admin().get("/delays"), "delays.0.incidents", "starts_at")
      == ["2027-03-01T08:40:00.000Z", "2027-03-01T08:40:00.000Z"]
    expect named_incidents() == [2, 4]
  })
}

test "a place names the crash just beyond its jam, whether that segment is flowing or silent" {
  with_server_at(thursday, () => {
    (a, b) = (add_road("A", 900), add_road("B", 900))
    c = if each(true, false) { add_road("C", 100) } else { add_road("C", today: none) }
    d = add_road("D", 100)
    _ = add_commute("Coast", [a, b, c, d])
    for id in [c, d, a] { _ = add_incident(id, "2026-10-15 07:30") }
    expect places() == ["Coast 1600 at A: A B"] and named_incidents() == [1, 3]
  })
}

test "a place names a crash beyond its jam on any commute that it delays, and on no other" {
  with_server_at(thursday, () => {
    (a, b) = (add_road("A", 900), add_road("B", 900))
    _ = add_commute("Coast", [a, b, add_road("C", 100), add_road("D", 100)])
    e = add_road("E", 100)
    _ = add_commute("Spur", [b, e])
    id = add_incident(e, "2026-10-15 07:30")
    expect places() == ["Coast 1600, Spur 800 at A: A B"] and named_incidents() == [id]

    _ = add_commute("Bypass", [a, e])
    expect named_incidents() == [id]

    closing = incident_body(e, "2026-10-15 07:30", closed: true)
    expect admin().put("/incidents/{id}", closing).status() == 204
    expect places() == ["Coast 1600 at A: A B"] and named_incidents().is_empty()
    expect unjudged() == ["Spur closed", "Bypass closed"]
  })
}
