// What makes a segment silent, and how its commutes are judged without it.
import server/scenarios { move_clock, wait }
import ./helpers {
  add_coast, add_commute, add_incident, add_road, add_segment, admin, close, closures, first_trend,
  incident_body, last_week, now_page, one_week, places, reading_of, reroute, set_earlier, set_now,
  set_steady, texts_in, thursday, unjudged, upload, with_server, with_server_at,
}

with scenarios

// ## Stale readings

test "a current journey time is withdrawn once any of its readings is stale" {
  with_server(() => {
    (bridge, tunnel) = (add_segment("Bridge"), add_segment("Tunnel"))
    path = "/commutes/{add_commute("Inbound", [bridge, tunnel])}/now"
    expect admin().get(path).json_at("stale_segment_ids") == "[1,2]"

    // The bridge's reading is from a clock that runs ahead, and waits for its time.
    upload([
      reading_of(bridge, "2027-03-01 09:01", 300),
      reading_of(tunnel, "2027-03-01 08:53", 200),
    ])
    expect admin().get(path).json_at("stale_segment_ids") == "[1]"

    wait(2m)
    expect admin().get(path).int_at("seconds") == 500

    // It's when a reading was taken that counts, and not when it arrived.
    wait(1m)
    upload([reading_of(tunnel, "2027-03-01 08:52", 250)])
    now = admin().get(path)
    expect now.text_at("status") == "stale" and now.json_at("stale_segment_ids") == "[2]"
    expect not now.contains("seconds")
  })
}

test "a commute that can't be judged is named, and a stale jam leaves the list" {
  with_server(() => {
    bypass = add_segment("Bypass")
    upload([reading_of(bypass, "2027-03-01 08:59", 5000)])
    _ = add_commute("New Road", [bypass])
    _ = add_commute("Harbor", [add_road("Bridge", 900, usual: 300, feed: one_week)])
    list = admin().get("/delays")
    expect texts_in(list, "delays", "commute.name") == ["Harbor"]
    expect list.json_at("unjudged") == `[{"id":1,"name":"New Road","reason":"too_little_history"}]`

    wait(10m)
    later = admin().get("/delays")
    expect later.json_at("delays") == "[]"
    expect texts_in(later, "unjudged", "reason") == ["stale", "stale"]
  })
}

// ## Readings from a closure

test "a segment is silent while its latest reading is from a closure" {
  with_server_at(thursday, () => {
    a = add_road("A", 100)
    _ = add_commute("Coast", [a, add_road("B", 100)])
    set_now(a, 86_400)
    id = add_incident(a, "2026-10-15 07:30", "2026-10-15 08:00:30")
    for starts_at in ["2026-10-15 07:30", "2026-10-15 08:00"] {
      body = incident_body(a, starts_at, "2026-10-15 08:00:30", closed: true)
      expect admin().put("/incidents/{id}", body).status() == 204
      expect places().is_empty() and closures().is_empty()
      expect unjudged() == ["Coast usual_where_measured"]
      expect now_page(1)
        == "usual_where_measured: 100 s without [1], 0 s late, normally [100, 100, 100]"
    }

    for body in [
      incident_body(a, "2026-10-15 07:30", "2026-10-15 08:00", closed: true),
      incident_body(a, "2026-10-15 08:00:01", "2026-10-15 08:00:30", closed: true),
      incident_body(a, "2026-10-15 07:30", "2026-10-15 08:00:30"),
    ] {
      expect admin().put("/incidents/{id}", body).status() == 204
      expect places() == ["Coast 86300 at A: A"]
    }
  })
}

test "a closure's reading joins no jam on an unjudged commute, for as long as it's current" {
  with_server_at(thursday, () => {
    (a, b, c) = (add_road("A", 700), add_road("B", 700), add_road("C", 100))
    _ = add_commute("Through", [a, b, c])
    _ = add_commute("West", [a])
    close(c, "2026-10-15 08:00")
    close(b, "2026-10-15 08:00", "2026-10-15 08:00:01")
    move_clock(8m + 50s)
    expect places() == ["West 600 at A: A"]
  })
}

// ## A commute's measured part

test "a commute with a silent segment is listed by its measured part" {
  with_server(() => {
    (a, b) = (add_road("A", 100), add_road("B", 1900))
    c = add_road("C", 100)
    d = if each(true, false) { add_road("D", today: none) } else { add_segment("D") }
    if each(true, false) { set_earlier(d, 5000) }
    _ = add_commute("Coast", [a, b, c, d])

    list = admin().get("/delays")
    expect list.json_at("delays.0.commute")
      == `{"id":1,"name":"Coast","measured_seconds":2100,`
        + `"measured_normal":{"low_seconds":300,"typical_seconds":300,"high_seconds":300},`
        + `"delay_seconds":1800,"excess_seconds":1800,"stale_segment_ids":[4]}`
    expect places() == ["Coast 1800 at B: B"] and first_trend() == "steady"
    expect list.json_at("unjudged") == "[]" and list.json_at("closures") == "[]"

    expect now_page(1) == "unusual: 2100 s without [4], 1800 s late, normally [300, 300, 300]"
    expect texts_in(admin().get("/commutes/1/now"), "segments", "segment_id") == ["1", "2", "3"]
  })
}

test "a measured part that isn't unusual doesn't pass for a clear commute" {
  with_server(() => {
    (a, b, _, d) = add_coast([100, 220, 100, none])
    expect places() == ["Coast 120 at B: B"]

    set_steady(b, 219)
    _ = add_commute("Harbor", [a, add_road("Bridge", 600, usual: 400, worst: 600), d])
    expect places().is_empty()
    expect unjudged() == ["Coast usual_where_measured", "Harbor usual_where_measured"]
    expect now_page(1)
      == "usual_where_measured: 419 s without [4], 119 s late, normally [300, 300, 300]"
    expect now_page(2)
      == "usual_where_measured: 700 s without [4], 200 s late, normally [500, 500, 700]"
  })
}

test "half of a commute is enough to judge" {
  with_server(() => {
    _ = add_coast([100, 1900, none, none])
    expect places() == ["Coast 1800 at B: B"]
    expect admin().get("/delays").int_at("delays.0.commute.measured_seconds") == 2000
  })
}

test "a commute is stale if under half is measured, or that part has under five days" {
  with_server(() => {
    (_, b, c, d) = add_coast([none, 1900, none, none])
    expect places().is_empty() and unjudged() == ["Coast stale"]
    expect now_page(1) == "stale at [1, 3, 4]"
    expect not admin().get("/commutes/1/now").contains("seconds")

    new_road = add_segment("New")
    for id in [new_road, c] { set_steady(id, 100) }
    reroute(1, [new_road, b, c, d])
    for date in last_week {
      expect places().is_empty() and unjudged() == ["Coast stale"] and now_page(1) == "stale at [4]"
      expect not admin().get("/commutes/1/now").contains("seconds")
      upload([reading_of(new_road, "{date} 08:59", 100)])
    }

    expect places() == ["Coast 1800 at B: B"]
  })
}
