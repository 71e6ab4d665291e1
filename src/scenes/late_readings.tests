// Today's reading is held against the past readings that were nearest its age.
import server/scenarios
import ../rules/reading { Reading, Seconds }
import ./helpers {
  Feed, add_commute, add_road, add_road_with, add_segment, close, first_trend, normal_page,
  now_page, places, reading_of, set_now, thursday, upload, utc, with_server_at,
}

with scenarios

// On past days it took 900 seconds up to 07:55, and 600 from 08:00. Today's 08:00 hasn't arrived.
fn clearing(days_ago: Int, since: Duration) -> Seconds? {
  if since < 0m { 900 } else if days_ago > 0 { 600 } else { none }
}

test "a daily jam isn't listed while its latest reading is on its way" {
  with_server_at(thursday, () => {
    a = add_road_with("A", clearing)
    _ = add_commute("Coast", [a, add_road("B", 100)])
    expect places().is_empty()
    expect now_page(1) == "usual: 1000 s, 0 s late, normally [1000, 1000, 1000]"
    expect normal_page(1, thursday)
      == "monday_to_thursday, 32 days: [700, 700, 700] and [700, 700, 700]"

    upload([reading_of(a, "2026-10-15 07:55", 1019)])
    expect places().is_empty()

    upload([reading_of(a, "2026-10-15 07:55", 1020)])
    expect places() == ["Coast 120 at A: A"]

    set_now(a, 900)
    expect places() == ["Coast 300 at A: A"]
  })
}

test "a measured part's late reading is held against readings as old" {
  with_server_at(thursday, () => {
    _ = add_commute("Coast", [add_road_with("A", clearing), add_road("B", today: none)])
    expect now_page(1)
      == "usual_where_measured: 900 s without [2], 0 s late, normally [900, 900, 900]"
  })
}

test "each segment is held against readings as old as its own" {
  with_server_at(thursday, () => {
    (a, b) = (add_road_with("A", clearing), add_road_with("B", clearing))
    _ = add_commute("Coast", [a, b])
    set_now(b, 900)
    expect places() == ["Coast 300 at B: B"]
    expect now_page(1) == "unusual: 1800 s, 300 s late, normally [1500, 1500, 1500]"
  })
}

test "an unjudged commute's late reading is held against readings as old" {
  with_server_at(thursday, () => {
    (a, b, c) = (add_road_with("A", clearing), add_road("B", 700), add_road("C", 100))
    _ = add_commute("Through", [a, b, c])
    _ = add_commute("East", [b])
    close(c, "2026-10-15 08:00")
    expect places() == ["East 600 at B: B"]

    set_now(a, 900)
    expect places() == ["East 600 at B: A B"]
  })
}

test "of two past readings that are equally near in age, the later is used" {
  with_server_at(thursday, () => {
    a = add_road_with("A", clearing)
    _ = add_commute("Coast", [a, add_road("B", 100)])
    cases: List<(Duration, List<Text>)> = [
      (151s, []),
      (150s + 1us, []),
      (150s, ["Coast 300 at A: A"]),
    ]
    for (before_eight, expected) in cases {
      upload([
        Reading {
          segment_id: a,
          observed_at: utc("2026-10-15 08:00") - before_eight,
          seconds: 900,
        },
      ])
      expect places() == expected
    }
  })
}

test "the past reading that's nearest in age is used however far off it is" {
  with_server_at(thursday, () => {
    a = add_road_with("A", Feed { first: -15m, last: 0m, step: 15m }, (days_ago, since) => {
      if days_ago == 0 { none } else if since < 0m { 900 } else { 600 }
    })

    _ = add_commute("Coast", [a])
    upload([reading_of(a, "2026-10-15 07:53", 900)])
    expect places() == ["Coast 300 at A: A"] and first_trend() == "unknown"
    expect now_page(1) == "unusual: 900 s, 300 s late, normally [600, 600, 600]"
  })
}

test "a past reading that's nearer in age isn't used unless it was current" {
  // The only one that was current is eight minutes from today's, and the other is under two.
  (today, current, nearer) = each((-8m, 0m, -9m - 1s), (0m, -8m, 1m + 30s))
  with_server_at(thursday, () => {
    (a, at_eight) = (add_segment("A"), utc("2026-10-15 08:00"))
    _ = add_commute("Coast", [a])
    upload(List.filled_by(56, i => at_eight - (i + 1) * 24h).flat_map(eight => [
      Reading { segment_id: a, observed_at: eight + current, seconds: 600 },
      Reading { segment_id: a, observed_at: eight + nearer, seconds: 900 },
    ]))

    upload([Reading { segment_id: a, observed_at: at_eight + today, seconds: 900 }])
    expect places() == ["Coast 300 at A: A"]
  })
}
