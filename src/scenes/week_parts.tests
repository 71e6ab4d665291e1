// The two parts of the working week, and when a range falls back on all of it.
import json
import time
import server/scenarios
import ../rules/reading { Reading }
import ./helpers {
  Feed, add_commute, add_holiday, add_incident, add_road, add_road_with, add_segment,
  add_weekly_coast, admin, close, expect_figures_to_agree, friday, normal_at, normal_page, now_page,
  places, reading_of, set_steady, texts_in, thursday, upload, utc, with_server_at,
}

with scenarios

test "Friday's rush doesn't hide a Thursday's delay" {
  with_server_at(thursday, () => {
    (a, b) = add_weekly_coast()
    set_steady(a, 100)
    set_steady(b, 600)
    expect admin().get("/delays").json_at("delays.0.commute")
      == `{"id":1,"name":"Coast","seconds":700,`
        + `"normal":{"low_seconds":200,"typical_seconds":200,"high_seconds":200},`
        + `"delay_seconds":500,"excess_seconds":500}`
    expect normal_page(1, thursday)
      == "monday_to_thursday, 32 days: [200, 200, 200] and [200, 200, 200]"
  })
}

test "a Friday is only listed if it's unusual for a Friday" {
  with_server_at(friday, () => {
    (a, b) = add_weekly_coast()
    set_steady(a, 100)
    set_steady(b, 700)
    expect places().is_empty() and now_page(1) == "usual: 800 s, 0 s late, normally [800, 800, 800]"

    set_steady(b, 819)
    expect places().is_empty()

    set_steady(b, 820)
    expect places() == ["Coast 120 at B: B"]
    expect admin().get("/delays").int_at("delays.0.commute.delay_seconds") == 120
  })
}

test "a Friday's range is of the last eight Fridays, less any holiday" {
  with_server_at(friday, () => {
    a = add_road("A", today: none)
    b = add_road_with("B", (days_ago, _) => {
      if days_ago == 0 { none } else if days_ago % 7 == 0 { 600 + 10 * days_ago / 7 } else { 100 }
    })

    _ = add_commute("Coast", [a, b])
    fridays = List.filled_by(8, i => utc(friday) - (i + 1) * 7 * 24h)
    expect normal_page(1, friday) == "friday, 8 days: [710, 740, 780] and [710, 740, 780]"
    expect texts_in(normal_at(1, friday), "days", "departure").filter_map(at => time.parse(at))
      == fridays

    add_holiday("2026-08-21")
    expect normal_page(1, friday) == "friday, 7 days: [710, 740, 770] and [710, 740, 770]"

    add_holiday("2026-10-16")
    expect normal_page(1, friday)
      == "sunday_or_holiday, 9 days: [200, 200, 780] and [200, 200, 780]"
  })
}

test "a measured part is held against its own part of the week" {
  (today, listed, page): (Str, List<Text>, Str) = each(
    (
      thursday,
      ["Coast 600 at B: B"],
      "unusual: 700 s without [1], 600 s late, normally [100, 100, 100]",
    ),
    (friday, [], "usual_where_measured: 700 s without [1], 0 s late, normally [700, 700, 700]"),
  )
  with_server_at(today, () => {
    (_, b) = add_weekly_coast()
    set_steady(b, 700)
    expect places() == listed and now_page(1) == page
    list = json.parse(admin().get("/delays").body)
    for entry in list.at("delays").items() { expect_figures_to_agree(entry.at("commute")) }
  })
}

test "an unjudged commute's segment is held against its own part of the week" {
  (today, jam): (Str, Str) = each((thursday, "A B"), (friday, "A"))
  with_server_at(today, () => {
    (a, b, c) = (add_road("A", 700), add_road("B", 600, on_fridays: 700), add_road("C", 100))
    _ = add_commute("Through", [a, b, c])
    _ = add_commute("West", [a])
    close(c, today)
    expect places() == ["West 600 at A: {jam}"]
  })
}

// ## Falling back

test "a Friday with under five Fridays falls back on the whole working week" {
  with_server_at(friday, () => {
    (_, b) = add_weekly_coast(days: 35)
    expect normal_page(1, friday) == "friday, 5 days: [800, 800, 800] and [800, 800, 800]"

    _ = add_incident(b, "2026-10-02 07:00", "2026-10-02 09:00")
    expect normal_page(1, friday) == "working, 24 days: [200, 200, 800] and [200, 200, 800]"
  })
}

test "a Thursday with under five days of its own falls back on the whole working week" {
  (days, expected): (Size, Str) = each(
    (8, "monday_to_thursday, 5 days: [200, 200, 200] and [200, 200, 200]"),
    (7, "working, 5 days: [200, 200, 800] and [200, 200, 800]"),
    (6, "too_little_history"),
  )
  with_server_at(thursday, () => {
    _ = add_weekly_coast(days)
    expect normal_page(1, thursday) == expected
  })
}

test "a measured part only falls back once it has under five Fridays itself" {
  with_server_at(friday, () => {
    (a, b) = add_weekly_coast(days: 35)
    set_steady(b, 700)
    _ = add_incident(a, "2026-10-02 07:00", "2026-10-02 09:00")
    expect normal_page(1, friday) == "working, 24 days: [200, 200, 800] and [200, 200, 800]"
    expect now_page(1)
      == "usual_where_measured: 700 s without [1], 0 s late, normally [700, 700, 700]"

    _ = add_incident(b, "2026-10-02 07:00", "2026-10-02 09:00")
    expect now_page(1)
      == "usual_where_measured: 700 s without [1], 600 s late, normally [100, 100, 700]"
  })
}

test "a judged commute's segments fall back with it, though they have five Fridays of their own" {
  with_server_at(friday, () => {
    a = add_road("A", 900, feed: Feed { days: 28 })
    (b, c) = (add_road("B", 700, on_fridays: 700), add_road("C", 600))
    _ = add_commute("Through", [a, b, c])
    expect places() == ["Through 1300 at A: A B C"]

    // With a fifth Friday, B is at its median, and so isn't slow.
    upload([reading_of(a, "2026-09-11 08:00", 100)])
    expect places() == ["Through 1300 at A: A"]
  })
}

// ## Which part a moment is in

test "at midnight, a day goes by its departure or its moment, and not by its readings" {
  (today, kind, times): (Str, Str, List<Int>) = each(
    ("2026-10-15 23:59", "monday_to_thursday, 32 days", [201, 202, 204]),
    ("2026-10-16 00:01", "friday, 8 days", [204, 204, 204]),
  )
  with_server_at(today, () => {
    (a, b) = (add_segment("A"), add_segment("B"))
    _ = add_commute("Coast", [a, b])
    _ = add_commute("Long", [a, b, add_segment("Silent")])
    upload(List.filled_by(57, i => utc("2026-10-15 23:58") - i * 24h).flat_map(observed_at => [
      Reading { segment_id: a, observed_at, seconds: 100 },
      Reading { segment_id: b, observed_at, seconds: 100 + time.date(observed_at).weekday() },
    ]))

    expect normal_page(1, today) == "{kind}: {times} and {times}"
    expect now_page(2)
      == "usual_where_measured: 204 s without [3], {204 - times[1]} s late, normally {times}"
  })
}

// 02:00 UTC is 22:00 on the day before in New York.
test "a departure's part of the week goes by the station's clock" {
  with_server_at("2026-10-18 02:00", "America/New_York", () => {
    // Yesterday's readings were a Friday's there.
    feed = Feed { days: 58 }
    a = add_road("A", 100, feed: feed)
    b = add_road_with("B", feed, (days_ago, _) => if days_ago % 7 == 1 { 700 } else { 100 })
    _ = add_commute("Coast", [a, b])
    expect normal_page(1, "2026-10-16 02:00")
      == "monday_to_thursday, 32 days: [200, 200, 200] and [200, 200, 200]"
    expect normal_page(1, "2026-10-17 02:00")
      == "friday, 8 days: [800, 800, 800] and [800, 800, 800]"
    expect normal_page(1, "2026-10-18 02:00")
      == "saturday, 8 days: [200, 200, 200] and [200, 200, 200]"
  })
}
