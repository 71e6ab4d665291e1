// Whether each place on the list is easing.
import time
import server/scenarios
import ../rules/reading { Reading, Seconds }
import ./helpers {
  add_coast, add_commute, add_crossing, add_harbor_and_midtown, add_holiday, add_incident, add_road,
  add_road_with, add_segment, add_weekly_coast, admin, close, closures, first_trend, friday,
  now_page, one_week, places, reading_of, set_earlier, set_now, set_steady, texts_in, thursday,
  upload, utc, with_server, with_server_at,
}

with scenarios

test "each delay says whether its own queue is easing" {
  with_server(() => {
    now: List<(Text, Seconds)> = [
      ("Tail", 100),
      ("Bridge", 600),
      ("Main Street", 100),
      ("Far Side", 100),
    ]
    route = now.map(((name, seconds)) => add_road(name, seconds, feed: one_week))
    _ = add_commute("Harbor", route)
    expect first_trend() == "unknown"

    cases: List<(List<Seconds>, Text)> = [
      ([100, 900, 100, 100], "easing"),
      ([100, 610, 100, 100], "steady"),
      ([100, 100, 100, 100], "worsening"),
      ([500, 600, 100, 100], "easing"),  // The queue is shorter.
      ([100, 600, 100, 900], "steady"),  // It's another jam that has cleared.
    ]
    for (earlier, expected) in cases {
      for i, id in route { set_earlier(id, earlier[i]) }
      expect first_trend() == expected
    }
  })
}

// ## The queue that it watches

test "the trend and the incidents reach across the bottleneck" {
  with_server(() => {
    (_, bridge, plaza) = add_harbor_and_midtown()
    set_earlier(plaza, 900)
    _ = add_incident(bridge, "2027-03-01 08:30")

    list = admin().get("/delays")
    expect texts_in(list, "delays", "trend") == ["easing"]
    expect texts_in(list, "delays.0.incidents", "starts_at") == ["2027-03-01T08:30:00.000Z"]
  })
}

test "the trend's queue has the slow stretches of now, and those of 15 minutes ago" {
  with_server(() => {
    (ramp, bridge, plaza) = add_harbor_and_midtown()

    // Ramp never changes, so the trend is steady unless the queue goes past it.
    cases: List<(List<Seconds>, List<Seconds>, Text)> = [
      ([610, 610], [400, 100], "easing"),
      ([400, 100], [610, 610], "worsening"),
      ([400, 900], [610, 100], "steady"),  // Bridge was never slow between two jammed segments.
    ]
    for (earlier, now, expected) in cases {
      for i, id in [bridge, plaza] {
        set_earlier(id, earlier[i])
        set_now(id, now[i])
      }

      expect admin().get("/delays").int_at("delays.0.segment.id") == ramp
      expect first_trend() == expected
    }
  })
}

test "a jam is easing if its lead's time through all of it has fallen" {
  with_server(() => {
    (hill, ramp) = (add_road("Hill", 300), add_road("Ramp", 700))
    bridge = add_road("Bridge", 450, usual: 400, worst: 600)
    _ = add_commute("Harbor", [hill, ramp, bridge])
    _ = add_commute("Midtown", [ramp, bridge, add_road("Plaza", 200)])
    set_earlier(ramp, 640)
    set_earlier(bridge, 650)
    expect places() == ["Harbor 650, Midtown 550 at Ramp: Hill Ramp Bridge Plaza"]
    expect first_trend() == "easing"
  })
}

test "the trend counts a slow stretch that's only jammed on another commute" {
  with_server(() => {
    (ramp, bridge, plaza) = add_crossing()
    exit = add_road("Exit", 900)
    _ = add_commute("Harbor", [ramp, bridge, plaza])
    _ = add_commute("Midtown", [bridge, plaza, exit])
    set_earlier(bridge, 440)
    expect places() == ["Midtown 1320, Harbor 1120 at Exit: Ramp Bridge Plaza Exit"]
    expect first_trend() == "worsening"

    set_earlier(bridge, 670)
    set_now(bridge, 440)
    set_earlier(exit, 820)
    expect first_trend() == "easing"
  })
}

test "the trend has each part of a jam that its lead drives, and what joins them, but no more" {
  with_server(() => {
    names = ["Ramp", "Gap", "Plaza", "Exit", "Main Street", "Tunnel"]
    now: List<Seconds> = [700, 100, 600, 100, 100, 300]
    route = List.filled_by(6, i => add_road(names[i], now[i]))
    _ = add_commute("Harbor", route)
    _ = add_commute("Bypass", [route[0], route[2]])
    expect places() == ["Harbor 1300, Bypass 1100 at Ramp: Ramp Plaza"]

    // Each segment in turn was 300 seconds worse. While Exit is clear, it parts the last two from
    // the jam.
    for i, expected in ["easing", "easing", "easing", "easing", "steady", "steady"] {
      set_earlier(route[i], now[i] + 300)
      expect first_trend() == expected
      set_earlier(route[i], now[i])
    }
  })
}

// ## The range for 15 minutes ago

test "a new delay isn't easing just because the daily jam beside it has cleared" {
  with_server(() => {
    ramp = add_road_with("Ramp", (_, since) => if since == -15m { 900 } else { 100 })
    bridge = add_road("Bridge", 100)
    _ = add_commute("Harbor", [ramp, bridge])
    set_now(bridge, 700)
    expect places() == ["Harbor 600 at Bridge: Bridge"]
    expect first_trend() == "worsening"
  })
}

test "what was jammed 15 minutes ago goes by its own part of the week" {
  (today, excess, trend): (Str, Int, Str) =
    each((thursday, 1400, "easing"), (friday, 800, "steady"))
  with_server_at(today, () => {
    (a, b) = add_weekly_coast()
    set_steady(a, 1500)
    set_earlier(b, 600)
    set_now(b, 100)
    expect places() == ["Coast {excess} at A: A"] and first_trend() == trend
  })
}

test "the range for 15 minutes ago falls back by itself" {
  with_server_at(friday, () => {
    (a, b) = add_weekly_coast(days: 35)
    upload(List.filled_by(4, i => reading_of(b, "2026-10-{12 + i} 07:45", 900)))
    set_steady(a, 1500)
    set_earlier(b, 900)
    set_now(b, 100)
    expect places() == ["Coast 800 at A: A"] and first_trend() == "easing"

    // That leaves four Fridays at 07:45, and B wasn't jammed by the whole week's range.
    _ = add_incident(b, "2026-10-02 07:40", "2026-10-02 07:50")
    expect places() == ["Coast 800 at A: A"] and first_trend() == "steady"
    expect now_page(1) == "unusual: 1600 s, 800 s late, normally [800, 800, 800]"
  })
}

test "the snapshot of 15 minutes ago is held against readings as old as its own" {
  with_server_at(thursday, () => {
    // A's daily jam clears at 07:45, and today that reading was lost.
    a = add_road_with("A", (days_ago, since) => {
      if since < -15m { 900 } else if days_ago == 0 and since == -15m { none } else { 100 }
    })

    b = add_road("B", 100)
    _ = add_commute("Coast", [a, b])
    set_now(b, 700)
    expect places() == ["Coast 600 at B: B"] and first_trend() == "worsening"
  })
}

test "holidays stay out of the range for 15 minutes ago" {
  with_server_at(thursday, () => {
    mondays = [3, 10, 17, 24]
    a = add_road("A", 1500)
    b = add_road_with("B", (days_ago, since) => {
      if mondays.has(days_ago) or (days_ago == 0 and since <= -15m) { 600 } else { 100 }
    })

    var route: List<Int> = [a, b]
    if each(false, true) { route.push(add_segment("Silent")) }
    _ = add_commute("Coast", route)
    dates = mondays.map(days_ago => "{time.date(utc(thursday) - days_ago * 24h)}")
    for date in dates { add_holiday(date) }
    expect places() == ["Coast 1400 at A: A"] and first_trend() == "easing"

    for date in dates { expect admin().delete("/holidays/{date}").status() == 204 }
    expect places() == ["Coast 900 at A: A"] and first_trend() == "steady"
  })
}

test "just after a holiday begins, its own range stands in if the night before has too few days" {
  with_server_at("2026-10-16 00:06", () => {
    add_holiday("2026-10-16")
    (a, b) = (add_segment("A"), add_segment("B"))
    sundays = List.filled_by(8, weeks => utc("2026-10-11 00:05") - weeks * 7 * 24h)
    for segment_id in [a, b] {
      upload(sundays.map(observed_at => Reading { segment_id, observed_at, seconds: 100 }))
    }

    _ = add_commute("Coast", [a, b])
    set_steady(a, 1500)
    set_earlier(b, 600)
    set_now(b, 100)
    expect places() == ["Coast 1400 at A: A"] and first_trend() == "easing"

    for day in ["01", "02", "05", "06", "07", "08", "09", "12", "13", "14"] {
      upload([reading_of(a, "2026-10-{day} 23:50", 100), reading_of(b, "2026-10-{day} 23:50", 600)])
    }

    expect places() == ["Coast 1400 at A: A"] and first_trend() == "steady"
  })
}

// ## Segments that are silent, or were

test "a measured part's trend counts just the segments that are measured now" {
  with_server(() => {
    (a, b, c, d) = add_coast([none, 1900, none, none])
    (measured, silent, last_heard): (Int, Int, Seconds) = each((c, d, 100), (d, c, 3000))
    set_steady(measured, 100)
    set_earlier(silent, last_heard)
    set_now(a, 100)
    expect first_trend() == "unknown"

    set_earlier(a, 100)
    expect first_trend() == "steady"

    set_earlier(b, 2100)
    expect first_trend() == "easing"
  })
}

test "the trend only crosses a silent segment that's in a slow stretch, now or then" {
  with_server(() => {
    (a, _, c, _) = add_coast([700, none, 100, 100])
    set_earlier(c, 900)
    expect places() == ["Coast 600 at A: A"] and first_trend() == "easing"

    set_earlier(a, 100)
    expect first_trend() == "worsening"
  })
}

test "a closure only counts while it's going on, and leaves the trend unknown just after" {
  with_server(() => {
    (_, _, c, _) = add_coast([100, 1900, 100, 100])
    close(c, "2027-03-01 10:00")
    for expected in ["steady", "unknown"] {
      expect closures().is_empty()
      expect places() == ["Coast 1800 at B: B"] and first_trend() == expected
      expect admin().get("/delays").int_at("delays.0.commute.seconds") == 2200
      expect admin().get("/commutes/1/now").int_at("seconds") == 2200
      close(c, "2027-03-01 08:30", "2027-03-01 08:55")
    }
  })
}

test "a segment that's still silent after its closure doesn't make the trend unknown" {
  with_server(() => {
    (_, _, _, d) = add_coast([100, 1900, 100, none])
    close(d, "2027-03-01 08:30", "2027-03-01 08:55")
    expect first_trend() == "steady"
  })
}

test "a trend isn't taken from a closure's reading" {
  with_server_at(thursday, () => {
    a = add_road("A", 700)
    _ = add_commute("Coast", [a, add_road("B", 100)])
    close(a, "2026-10-15 07:30", "2026-10-15 07:45:30")
    expect places() == ["Coast 600 at A: A"] and first_trend() == "unknown"
  })
}
