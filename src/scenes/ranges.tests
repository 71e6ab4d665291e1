// The days that a normal range is learned from, and how a current time is held against it.
import time
import server/scenarios { wait }
import ../rules/reading { Reading, Seconds }
import ./helpers {
  Feed, add_coast, add_commute, add_holiday, add_incident, add_road, add_road_with, add_segment,
  add_weekly_coast, admin, close, first_trend, incident_body, journey_at, last_week, normal_at,
  normal_page, now_page, one_week, places, reading_of, texts_in, thursday, unjudged, upload, utc,
  with_server, with_server_at, with_server_in,
}

with scenarios

// Gives a segment the same reading at this time on each working day of last week.
fn upload_last_week(segment_id: Int, at: Str, seconds: Seconds) {
  upload(last_week.map(date => reading_of(segment_id, "{date} {at}", seconds)))
}

test "each departure time has its own normal range, learned from five days or more" {
  with_server(() => {
    (bridge, tunnel) = (add_segment("Bridge"), add_segment("Tunnel"))
    id = add_commute("Inbound", [bridge, tunnel])
    upload_last_week(tunnel, "08:00", 100)
    upload_last_week(tunnel, "08:05", 400)
    for i, date in last_week {
      expect normal_page(id, "2027-03-01 08:00") == "too_little_history"
      upload([reading_of(bridge, "{date} 08:00", 300 + 10 * i)])
    }

    expect normal_page(id, "2027-03-01 08:00")
      == "working, 5 days: [700, 720, 740] and [400, 420, 440]"

    for other in ["2027-03-01 12:00", "2027-03-06 08:00", "0000-01-20 08:00", "9999-12-31 23:59"] {
      expect normal_page(id, other) == "too_little_history"
    }
  })
}

test "a journey that isn't over yet is left out of tomorrow's range" {
  with_server(() => {
    bridge = add_segment("Bridge")
    id = add_commute("Inbound", [bridge])
    upload_last_week(bridge, "08:58", 600)
    upload([reading_of(bridge, "2027-03-01 08:58", 300)])
    expect normal_page(id, "2027-03-02 08:58")
      == "working, 5 days: [600, 600, 600] and [300, 600, 600]"

    wait(3m)
    expect normal_page(id, "2027-03-02 08:58")
      == "monday_to_thursday, 5 days: [300, 600, 600] and [300, 600, 600]"
  })
}

test "a commute's current time is judged against its normal range" {
  with_server(() => {
    bridge = add_segment("Bridge")
    id = add_commute("Inbound", [bridge])
    upload([reading_of(bridge, "2027-03-01 08:58", 650)])
    expect now_page(id) == "too_little_history: 650 s"

    upload_last_week(bridge, "08:59", 600)
    expect now_page(id) == "usual: 650 s, 50 s late, normally [600, 600, 600]"

    upload([reading_of(bridge, "2027-03-01 08:59", 900)])
    expect now_page(id) == "unusual: 900 s, 300 s late, normally [600, 600, 600]"
  })
}

// ## Holidays

test "a holiday leaves the working days' range, even if it's declared afterward" {
  with_server(() => {
    bridge = add_segment("Bridge")
    id = add_commute("Inbound", [bridge])
    upload_last_week(bridge, "08:00", 600)
    upload([reading_of(bridge, "2027-02-15 08:00", 100)])
    expect normal_page(id, "2027-03-01 08:00")
      == "monday_to_thursday, 5 days: [100, 600, 600] and [100, 600, 600]"

    add_holiday("2027-02-15")
    expect normal_page(id, "2027-03-01 08:00")
      == "working, 5 days: [600, 600, 600] and [600, 600, 600]"
  })
}

// Midnight in Chicago is 06:00 UTC.
test "a holiday doesn't reach the working days across local midnight" {
  with_server_in("America/Chicago", () => {
    (bridge, tunnel) = (add_segment("Bridge"), add_segment("Tunnel"))
    id = add_commute("Inbound", [bridge, tunnel])
    for date in last_week + ["2027-02-12", "2027-02-17", "2027-02-18"] {
      for at in ["05:55", "06:04"] {
        upload([reading_of(bridge, "{date} {at}", 400), reading_of(tunnel, "{date} {at}", 400)])
      }
    }

    (before_midnight, after_midnight) = ("2027-03-02 05:58", "2027-03-02 06:02")
    expect normal_at(id, before_midnight).contains("2027-02-17T05:58")
    expect normal_at(id, after_midnight).contains("2027-02-18T06:02")

    // Tuesday's last journey ran into the holiday, and Thursday's first used its last reading.
    add_holiday("2027-02-17")
    expect normal_at(id, before_midnight).int_at("days.size") == 5
    expect not normal_at(id, before_midnight).contains("2027-02-17T")
    expect normal_at(id, after_midnight).int_at("days.size") == 6
    expect not normal_at(id, after_midnight).contains("2027-02-18T")
  })
}

test "weeks of quiet holidays don't put the daily jam on the list" {
  with_server(() => {
    daily = add_road("Daily Jam", 1000, usual: 1000, feed: one_week)
    id = add_commute("Ring Road", [daily])
    for days_ago in 8..=56 {
      observed_at = utc("2027-03-01 08:59") - days_ago * 24h
      upload([Reading { segment_id: daily, observed_at, seconds: 100 }])
      add_holiday("{time.date(observed_at)}")
    }

    list = admin().get("/delays")
    expect list.json_at("delays") == "[]" and list.json_at("unjudged") == "[]"
    expect now_page(id) == "usual: 1000 s, 0 s late, normally [1000, 1000, 1000]"
  })
}

test "a day's snapshot is used, though its journey ran into a holiday" {
  tonight = "2026-10-15 23:59"
  with_server_at(tonight, () => {
    (a, _) = add_weekly_coast(days: 14)
    upload([reading_of(a, "2026-10-08 23:59", 600)])
    add_holiday("2026-10-09")
    expect normal_page(1, tonight)
      == "monday_to_thursday, 7 days: [200, 200, 200] and [200, 200, 700]"
  })
}

test "a measured part's days are lost to holidays and its own incidents, and no others" {
  with_server(() => {
    (_, b, _, d) = add_coast([100, 1900, 100, none])
    fortnight = List.filled_by(5, i => "2027-02-{15 + i}") + last_week
    upload(fortnight.map(date => reading_of(b, "{date} 08:59", 1900)))
    expect unjudged() == ["Coast usual_where_measured"]

    _ = add_incident(d, "2027-02-15 00:00", "2027-02-27 00:00")
    expect unjudged() == ["Coast usual_where_measured"]

    if each("holidays", "incident") == "holidays" {
      for date in fortnight { add_holiday(date) }
    } else {
      _ = add_incident(b, "2027-02-15 00:00", "2027-02-27 00:00")
    }

    expect places() == ["Coast 1800 at B: B"]
      and unjudged().is_empty()
      and first_trend() == "steady"
    expect now_page(1) == "unusual: 2100 s without [4], 1800 s late, normally [300, 300, 300]"
  })
}

// ## Incidents

test "a journey that met a known incident is left out of the range" {
  with_server(() => {
    (bridge, elsewhere) = (add_segment("Bridge"), add_segment("Elsewhere"))
    id = add_commute("Inbound", [bridge])
    upload_last_week(bridge, "08:00", 600)
    upload([reading_of(bridge, "2027-02-19 08:00", 1800)])

    _ = add_incident(elsewhere, "2027-02-19 07:00")
    _ = add_incident(bridge, "2027-02-19 07:00", "2027-02-19 08:00")
    _ = add_incident(bridge, "2027-02-19 08:31", "2027-02-19 09:00")
    expect normal_page(id, "2027-03-01 08:00")
      == "working, 6 days: [600, 600, 1800] and [600, 600, 1800]"

    _ = add_incident(bridge, "2027-02-19 08:20", "2027-02-19 09:00")
    expect normal_page(id, "2027-03-01 08:00")
      == "working, 5 days: [600, 600, 600] and [600, 600, 1800]"
  })
}

test "a journey along a closed road is rebuilt, but left out of the range" {
  with_server_at(thursday, () => {
    a = add_road("A", 100)
    _ = add_commute("Coast", [a, add_road("B", 100)])
    close(a, "2026-10-08 07:30", "2026-10-08 08:30")
    expect journey_at(1, "2026-10-08 08:01").int_at("seconds") == 200

    days = texts_in(normal_at(1, thursday), "days", "departure")
    expect days.has("2026-10-01T08:01:00.000Z") and not days.has("2026-10-08T08:01:00.000Z")
  })
}

test "an incident that ended before the oldest departure still counts if its reading was used" {
  with_server(() => {
    bridge = add_segment("Bridge")
    id = add_commute("Inbound", [bridge])
    upload_last_week(bridge, "08:00", 600)
    upload([reading_of(bridge, "2027-01-04 07:50", 1800)])
    expect normal_page(id, "2027-03-01 08:00")
      == "monday_to_thursday, 5 days: [600, 600, 1800] and [600, 600, 1800]"

    _ = add_incident(bridge, "2027-01-04 07:00", "2027-01-04 07:51")
    expect normal_page(id, "2027-03-01 08:00")
      == "working, 5 days: [600, 600, 600] and [600, 600, 600]"
  })
}

test "an incident that ended before a part's oldest snapshot still counts if its reading was used" {
  with_server(() => {
    bridge = add_road("Bridge", 1800, usual: 600, feed: one_week)
    _ = add_commute("Harbor", [bridge, add_segment("D")])
    upload([reading_of(bridge, "2027-01-04 08:51", 1800)])
    expect unjudged() == ["Harbor usual_where_measured"]

    _ = add_incident(bridge, "2027-01-04 08:00", "2027-01-04 08:52")
    expect places() == ["Harbor 1200 at Bridge: Bridge"]
  })
}

test "an incident with no end leaves its commutes unjudged, however long ago it began" {
  with_server(() => {
    bridge = add_road("Bridge", 900, usual: 300, feed: one_week)
    _ = add_commute("Harbor", [bridge])
    id = add_incident(bridge, "2026-01-01 08:00")
    list = admin().get("/delays")
    expect list.json_at("delays") == "[]"
    expect texts_in(list, "unjudged", "reason") == ["too_little_history"]

    ended = incident_body(bridge, "2026-01-01 08:00", "2027-02-01 08:00")
    expect admin().put("/incidents/{id}", ended).status() == 204
    expect texts_in(admin().get("/delays"), "delays", "commute.name") == ["Harbor"]
  })
}

// ## The journeys' range and the snapshots'

test "while a daily jam clears, the typical time that's shown is the one that the delay is from" {
  with_server(() => {
    ramp = add_road("Ramp", 400, usual: 400)
    plaza = add_road_with("Plaza", (days_ago, since) => {
      if days_ago == 0 { 1400 } else if since == 0m { 1100 } else { 400 }
    })

    id = add_commute("Harbor", [ramp, plaza])
    _ = add_commute("Midtown", [ramp, plaza])
    expect now_page(id) == "unusual: 1800 s, 300 s late, normally [1500, 1500, 1500]"

    list = admin().get("/delays")
    figures = `"seconds":1800,`
      + `"normal":{"low_seconds":1500,"typical_seconds":1500,"high_seconds":1500},`
      + `"delay_seconds":300,"excess_seconds":300}`
    expect list.json_at("delays.0.commute") == `{"id":1,"name":"Harbor",` + figures
    expect list.json_at("delays.0.also_delayed.0") == `{"id":2,"name":"Midtown",` + figures
    expect normal_page(id, "2027-03-01 09:00")
      == "monday_to_thursday, 32 days: [800, 800, 800] and [1500, 1500, 1500]"
  })
}

test "a crash just before the rush is usual, since past drivers took as long" {
  with_server_at(thursday, () => {
    a = add_road("A", 1500, usual: 600)
    b = add_road_with("B", (_, since) => if since <= 0m { 100 } else { 1000 })
    _ = add_commute("Coast", [a, b])
    expect places().is_empty()
    expect now_page(1) == "usual: 1600 s, 0 s late, normally [1600, 1600, 1600]"
  })
}

test "a measured part's range comes from snapshots, and not from journeys" {
  with_server(() => {
    ramp = add_road("Ramp", 400, usual: 400)
    plaza = add_road_with("Plaza", (days_ago, since) => {
      if days_ago == 0 { 700 } else if since == 5m { 1100 } else { 400 }
    })

    _ = add_commute("Harbor", [ramp, plaza, add_road("D", today: none)])
    expect places() == ["Harbor 300 at Plaza: Plaza"]
    expect now_page(1) == "unusual: 1100 s without [3], 300 s late, normally [800, 800, 800]"
  })
}

type Obstacle = sparse_feed | feed_stops | daily_roadworks

test "a daily jam is usual, though only its lightest days' journeys can be used" {
  obstacle = each(Obstacle.all)
  with_server_at(thursday, () => {
    step = if obstacle is :sparse_feed { 15m } else { 5m }
    last = if obstacle is :feed_stops { 0m } else { 30m }
    feed = Feed { step, last }
    a = add_road_with("A", feed, (days_ago, _) => if days_ago % 6 == 1 { 500 } else { 800 })
    b = add_road("B", 100, feed: feed)
    _ = add_commute("Coast", [a, b])
    if obstacle is :daily_roadworks {
      for days_ago in 0..=56 {
        date = time.date(utc(thursday) - days_ago * 24h)
        _ = add_incident(b, "{date} 08:12", "{date} 10:00")
      }
    }

    expect places().is_empty() and unjudged().is_empty()
    expect now_page(1) == "usual: 900 s, 0 s late, normally [600, 900, 900]"
    expect normal_page(1, thursday)
      == "monday_to_thursday, 6 days: [600, 600, 600] and [600, 900, 900]"
  })
}

test "a commute is judged by its snapshots, though none of its journeys can be used" {
  with_server_at(thursday, () => {
    sparse = Feed { step: 15m }
    a = add_road("A", 3000, usual: 700, feed: sparse)
    _ = add_commute("Coast", [a, add_road("B", 100, feed: sparse)])
    expect places() == ["Coast 2300 at A: A"] and first_trend() == "steady"
    expect now_page(1) == "unusual: 3100 s, 2300 s late, normally [800, 800, 800]"
    expect normal_page(1, thursday) == "too_little_history"
  })
}

test "a day's journey is used without its snapshot, and each range falls back by itself" {
  with_server_at(thursday, () => {
    // Drivers reach B after 08:05, and it was only read before that on the last few days.
    a = add_road("A", 300, usual: 300)
    b = add_road_with("B", (days_ago, since) => {
      if since <= 0m and days_ago > 6 { none } else if days_ago % 7 == 6 { 700 } else { 100 }
    })

    _ = add_commute("Coast", [a, b])
    expect normal_page(1, thursday) == "too_little_history"
    expect now_page(1) == "too_little_history: 400 s"

    upload([reading_of(b, "2026-10-08 08:00", 100)])
    expect normal_page(1, thursday)
      == "monday_to_thursday, 32 days: [400, 400, 400] and [400, 400, 1000]"
    expect now_page(1) == "usual: 400 s, 0 s late, normally [400, 400, 1000]"
  })
}
