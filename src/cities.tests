// Draws the random cities in which the server is held against the model. Times are as the model has
// them, in seconds since today began.
import random
import ./model {
  City, Crash, Measurement, day_seconds, ids_up_to, nine_o_clock, quarter_to_nine, segment_count,
}

// Each kind is drawn with `count` seeds, from `first_seed`.
pub table Kind | first_seed: Int | count: Size {
  plain        | 0               | 40
  corridor     | 0               | 40
  rush_hour    | 0               | 40
  suburbs      | 0               | 40
  outage       | 0               | 40
  detours      | 0               | 40
  blackout     | 0               | 80
  week         | 0               | 60
  routine      | 0               | 30
  late_routine | 30              | 30
  upset        | 0               | 30
  late_upset   | 30              | 30
  reopening    | 0               | 30
  pileup       | 0               | 30
}

// Draws one of this kind's cities, which are numbered from 0 to its `count`.
pub fn Kind.city(self, number: Int) -> City {
  seed = u64(@first_seed + number)
  match self {
    :plain => random_city(seed)
    :corridor => random_corridor(seed)
    :rush_hour => random_rush_hour(seed)
    :suburbs => random_suburbs(seed)
    :outage => random_outage(seed)
    :detours => random_detours(seed)
    :blackout => random_blackout(seed)
    :week => random_week(seed)
    :routine => random_routine(seed)
    :late_routine => with_late_uploads(random_routine(seed), seed)
    :upset => random_upset(seed)
    :late_upset => with_late_uploads(random_upset(seed), seed)
    :reopening => random_reopening(seed)
    :pileup => random_pileup(seed)
  }
}

fn Kind.cities(self) -> List<City> { List.filled_by(@count, number => @city(number)) }

// ## Times and random numbers

fn clock(hour: Int, minute: Int, second: Int = 0) -> Int { 3600 * hour + 60 * minute + second }

// Readings are taken a few seconds before the minute, to keep clear of the moment that the scene's
// clock has reached.
const before_nine = clock(8, 56, 55)
const before_quarter_to = clock(8, 41, 55)

// A city that builds on another reads at these times, to take the place of the readings above.
const just_before_nine = clock(8, 58, 55)
const just_before_quarter_to = clock(8, 43, 55)

const stale_by_nine = clock(8, 49, 55)

// A past day has a reading for its snapshot at nine, and two for the drivers who left then.
const around_nine: List<Int> = [before_nine, clock(9, 4, 55), clock(9, 12, 55)]

// A city that builds on another with the same seed would repeat that one's random numbers, so it
// takes them from a stream of its own. Add any new stream at the end, since the order fixes the
// cities.
type Stream = blackout | week | routine | upset | late_uploads | reopening | pileup

fn Stream.rng(self, seed: u64) -> random.Rng {
  more_than_any_seed = 1_000
  random.new(seed + u64((Int(self) + 1) * more_than_any_seed))
}

// The cities that only vary a corridor share a stream.
fn corridor_variation_rng(seed: u64) -> random.Rng { random.new(~seed) }

fn empty_city(take routes: List<List<Int>> = []) -> City {
  City { routes, measurements: [], holidays: [], crashes: [] }
}

// Gives a segment two weeks of 100 seconds around nine, but `worst` on every fourth day.
fn add_history(edit city: City, segment: Int, worst: Int) {
  for day in -14..0 {
    seconds = if day % 4 == 0 { worst } else { 100 }
    for time in around_nine {
      city.measurements.push(Measurement { segment, at: day * day_seconds + time, seconds })
    }
  }
}

// ## Cities

// Has gaps, holidays, crashes and a few slow days in the past, and more slow segments today.
fn random_city(seed: u64) -> City {
  var rng = random.new(seed)
  var city = empty_city()
  for _ in 0..6 {
    var segments = List.filled_by(segment_count, i => i + 1)
    rng.shuffle(edit segments)
    city.routes.push(copy segments[..1 + rng.below(3)])
  }

  for day in -21..=0 {
    midnight = day * day_seconds
    if rng.below(8) == 0 { city.holidays.push(day) }
    for segment in 1..=segment_count {
      if rng.below(20) == 0 {
        start = midnight + quarter_to_nine + 10 * rng.below(180)
        city.crashes.push(Crash { segment, start, end: start + 300 })
      }

      is_slow = rng.below(if day == 0 { 3 } else { 25 }) == 0
      for time in [clock(8, 48, 55)] + around_nine {
        at = midnight + time
        if rng.below(8) == 0 or at > nine_o_clock { continue }
        seconds = 200 + 10 * rng.below(if is_slow { 60 } else { 8 })
        city.measurements.push(Measurement { segment, at, seconds })
      }
    }
  }

  for segment in 1..=segment_count {
    if rng.below(4) == 0 { continue }
    seconds = 200 + 10 * rng.below(if rng.below(2) == 0 { 60 } else { 8 })
    city.measurements.push(Measurement { segment, at: before_quarter_to, seconds })
  }

  if rng.below(6) == 0 {
    new_sensor = 1 + rng.below(segment_count)
    city.measurements.retain(m => m.segment != new_sensor or m.at > -6 * day_seconds)
  }

  city
}

// One road, with bottlenecks that are slow on one day in four. The first commute drives all of it,
// and the others a part. Today each segment is at, or just under, a time where some rule turns.
fn random_corridor(seed: u64) -> City {
  var rng = random.new(seed)
  road = List.filled_by(segment_count, i => i + 1)
  var city = empty_city([road])
  for _ in 0..4 {
    start = rng.below(segment_count)
    city.routes.push(copy road[start..start + 1 + rng.below(segment_count - start)])
  }

  for segment in road {
    worst = if rng.below(2) == 0 { 200 } else { 100 }
    add_history(edit city, segment, worst)
    times = [109, 110, 110, 110, worst + 19, worst + 20, worst + 300, worst + 400]
    seconds = times[rng.below(times.size)]
    city.measurements.push(Measurement { segment, at: before_nine, seconds })
  }

  // Half the segments were much the same a quarter of an hour ago.
  for segment in road {
    now = (city.current(segment, nine_o_clock) else panic("it was just measured")).seconds
    times = [now, now, now - 30, now + 30, 100, 110, 220, 600]
    seconds = times[rng.below(times.size)]
    city.measurements.push(Measurement { segment, at: before_quarter_to, seconds })
  }

  city
}

// A corridor that also has a history for a quarter to nine, when its segments are usually slower or
// faster than at nine. Today about half of them were as usual then.
fn random_rush_hour(seed: u64) -> City {
  var rng = corridor_variation_rng(seed)
  var city = random_corridor(seed)
  for segment in 1..=segment_count {
    seconds = [50, 100, 220, 300][rng.below(4)]
    last_day = -rng.below(2)
    for day in -14..=last_day {
      for time in [clock(8, 42, 55), stale_by_nine] {
        at = day * day_seconds + time
        city.measurements.push(Measurement { segment, at, seconds })
      }
    }
  }

  city
}

// Four suburbs each have a road of their own, which joins one highway at some point. Today's delays
// are mostly small and often equal, so that queues compete with single segments, and tie.
fn random_suburbs(seed: u64) -> City {
  var rng = random.new(seed)
  highway = List.filled_by(segment_count, i => i + 1)
  var city = empty_city()
  for own in segment_count + 1..=segment_count + 4 {
    city.routes.push([own] + highway[rng.below(3)..segment_count - rng.below(3)])
  }

  for segment in 1..=city.last_segment() {
    worst = if rng.below(3) == 0 { 200 } else { 100 }
    add_history(edit city, segment, worst)
    above = if highway.has(segment) { [0, 10, 20, 25, 50, 100] } else { [0, 29, 30, 50, 100, 150] }
    seconds = if rng.below(6) == 0 { 100 } else { worst + above[rng.below(6)] }
    earlier = [seconds, seconds + 40, seconds - 40, 100][rng.below(4)]
    city.measurements.push(Measurement { segment, at: before_nine, seconds })
    city.measurements.push(Measurement { segment, at: before_quarter_to, seconds: earlier })
  }

  city
}

// A corridor whose first commute ends on a silent or new segment, and whose others are short and
// mostly delayed. Another segment may have a stale reading, or past days lost to roadworks. Some of
// the bottlenecks' worst days were holidays, or had a crash somewhere on the road.
fn random_outage(seed: u64) -> City {
  var rng = corridor_variation_rng(seed)
  var city = random_corridor(seed)
  far = segment_count + 1
  city.routes[0].push(far)
  if rng.below(2) == 0 {
    city.measurements.push(Measurement { segment: far, at: before_nine, seconds: 500 })
  }

  city.routes.truncate(2)
  city.routes[1].truncate(2)
  for segment in [1 + rng.below(3), 4 + rng.below(3)] {
    city.routes.push([segment])
    city.measurements.push(Measurement { segment, at: just_before_nine, seconds: 700 })
  }

  broken = 1 + rng.below(segment_count)
  match rng.below(4) {
    0 => {
      for edit m in city.measurements {
        if m.segment == broken and m.at == before_nine { m.at = stale_by_nine }
      }
    }
    1 => {
      end = (-3 - rng.below(6)) * day_seconds
      city.crashes.push(Crash { segment: broken, start: -20 * day_seconds, end })
    }
    else => {}
  }

  for day in [-12, -4] {
    if rng.below(3) == 0 { city.holidays.push(day) }
    start = day * day_seconds + clock(9, 2, 30)
    for segment in 1..=segment_count {
      if rng.below(3) == 0 { city.crashes.push(Crash { segment, start, end: start + 10 }) }
    }
  }

  city
}

// A corridor with a clear segment in its middle, which every commute but the first goes around. So
// one jam reaches the first in two places.
fn random_detours(seed: u64) -> City {
  var rng = corridor_variation_rng(seed)
  var city = random_corridor(seed)
  clear = 2 + rng.below(segment_count - 2)
  for (segment, seconds) in [
    (clear - 1, 600),
    (clear, 100),
    (clear + 1, 220 + 200 * rng.below(3)),
  ] {
    city.measurements.push(Measurement { segment, at: just_before_nine, seconds })
    earlier = max(100, seconds + [-100, 0, 100][rng.below(3)])
    city.measurements.push(Measurement { segment, at: just_before_quarter_to, seconds: earlier })
  }

  city.routes[1] = [clear - 1, clear, clear + 1]
  for edit route in city.routes[1..] {
    if route.size > 1 { route.retain(segment => segment != clear) }
  }

  city
}

// One of the cities above, where some sensors have fallen silent or just come back, and some roads
// are, were or will be closed. Some past days were holidays, or had a gap or a crash.
fn random_blackout(seed: u64) -> City {
  var rng = Stream.blackout.rng(seed)
  var city = match seed % 4 {
    0 => random_suburbs(seed)
    1 => random_detours(seed)
    2 => random_city(seed)
    else => random_rush_hour(seed)
  }

  if rng.below(3) == 0 { city.holidays.push(-4) }
  closed_one_in = [2, 8, 30][rng.below(3)]
  is_steady = rng.below(3) == 0
  for segment in 1..=city.last_segment() {
    if is_steady and city.current(segment, nine_o_clock) is some(now) {
      city.measurements.push(Measurement { ..now, at: clock(8, 44, 35) })
    }

    past_midnight = [-12, -4][rng.below(2)] * day_seconds
    for (at, one_in) in [
      (nine_o_clock, 4),
      (quarter_to_nine, 10),
      (past_midnight + nine_o_clock, 8),
    ] {
      if rng.below(one_in) > 0 { continue }
      city.measurements.retain(m => m.segment != segment or not at - 600 <= m.at <= at)
    }

    if rng.below(4) == 0 {
      start = past_midnight + [clock(8, 56, 40), clock(9, 0, 50)][rng.below(2)]
      city.crashes.push(Crash { segment, start, end: start + 100 })
    }

    if rng.below(closed_one_in) == 0 {
      (start, end) = [
        (clock(8, 30), clock(9, 10)),
        (clock(8, 59), clock(9, 10)),
        (clock(8, 30), clock(8, 55)),
        (clock(9, 5), clock(9, 10)),
      ][rng.below(4)]
      city.crashes.push(Crash { segment, start, end, closes: true })
    }
  }

  city
}

// A corridor on any day of the week, though mostly a Friday, where some segments are slow on
// Fridays. It has barely enough days like today, so a gap, a crash or a holiday can make one range
// fall back and not the next.
fn random_week(seed: u64) -> City {
  var rng = Stream.week.rng(seed)
  weekday = [0, 1, 2, 3, 3, 4, 4, 4, 4, 4, 5, 6][rng.below(12)]
  var city = City { ..empty_city(random_corridor(seed).routes), weekday }
  first_day = if weekday < 4 { -9 - rng.below(5) } else { -35 - rng.below(14) }
  for day in first_day..=0 {
    if rng.below(25) == 0 { city.holidays.push(day) }
  }

  for segment in 1..=segment_count {
    on_fridays = [100, 160, 220][rng.below(3)]
    for day in first_day..0 {
      usual = if city.kind(day) == "friday" { on_fridays } else { 100 }
      for time in [before_quarter_to, stale_by_nine] + around_nine {
        at = day * day_seconds + time
        if rng.below(80) == 0 {
          city.crashes.push(Crash { segment, start: at, end: at + 10 })
        }

        if rng.below(80) == 0 { continue }
        city.measurements.push(Measurement { segment, at, seconds: usual + 10 * rng.below(3) })
      }
    }

    for at in [before_nine, before_quarter_to] {
      if rng.below(8) == 0 { continue }
      seconds = [100, 160, 220, 280, 600][rng.below(5)]
      city.measurements.push(Measurement { segment, at, seconds })
    }

    if rng.below(15) == 0 {
      city.crashes.push(Crash { segment, start: 0, end: day_seconds, closes: true })
    }
  }

  city
}

// A city with daily jams that come and go, and today is like every day but the light sixth ones.
// Feeds may be sparse or stop at nine, and roadworks may begin just after, so slow journeys are
// lost.
fn random_routine(seed: u64) -> City {
  var rng = Stream.routine.rng(seed)
  var city = empty_city(random_city(seed).routes)
  for segment in 1..=segment_count {
    step = [240, 300, 300, 600, 900][rng.below(5)]
    latest = clock(8, 59, 55) - 60 * rng.below(4)
    last = if rng.below(4) == 0 { nine_o_clock } else { clock(9, 25) }
    for at in latest - 1800 / step * step..last by step {
      usual = 100 + 200 * rng.below(5)
      for day in -14..=if at <= nine_o_clock { 0 } else { -1 } {
        seconds = if day % 6 == -5 { usual / 2 } else { usual }
        city.measurements.push(Measurement { segment, at: day * day_seconds + at, seconds })
      }
    }

    if rng.below(4) > 0 { continue }
    for day in -14..0 {
      start = day * day_seconds + clock(9, 12, 5)
      city.crashes.push(Crash { segment, start, end: start + 3600 })
    }
  }

  city
}

// A routine where some segments are worse today, and some past readings were lost or met a crash.
fn random_upset(seed: u64) -> City {
  var rng = Stream.upset.rng(seed)
  var city = random_routine(seed)
  worse = ids_up_to(segment_count).filter(_ => rng.below(2) == 0)
  city.measurements.retain(m => m.at >= 0 or rng.below(12) > 0)
  for edit m in city.measurements {
    if m.at >= 0 and worse.has(m.segment) { m.seconds += 200 * rng.below(5) }
    if m.at < 0 and rng.below(40) == 0 {
      city.crashes.push(Crash { segment: m.segment, start: m.at, end: m.at + 10 })
    }
  }

  city
}

// Each sensor's last few minutes haven't arrived, and some before a quarter to nine never did.
fn with_late_uploads(take on_time: City, seed: u64) -> City {
  var rng = Stream.late_uploads.rng(seed)
  var city = on_time
  for segment in 1..=segment_count {
    for at in [nine_o_clock, quarter_to_nine] {
      lag = 60 * rng.below(6)
      city.measurements.retain(m => m.segment != segment or not at - lag < m.at <= at)
    }
  }

  city
}

// Most roads were closed for a few minutes in the half hour before nine, today or on a past day.
fn random_reopening(seed: u64) -> City {
  var rng = Stream.reopening.rng(seed)
  var city = if seed % 2 == 0 { random_upset(seed) } else { random_outage(seed) }
  for segment in 1..=segment_count {
    for day in [0, -1 - rng.below(14)] {
      if rng.below(3) == 0 { continue }
      end = day * day_seconds + clock(8, 59, 45) - 30 * rng.below(40)
      city.crashes.push(Crash { segment, start: end - 60 * (1 + rng.below(8)), end, closes: true })
    }
  }

  city
}

// Commutes part at or near their queues, and about half of the segments have an incident going on.
fn random_pileup(seed: u64) -> City {
  var rng = Stream.pileup.rng(seed)
  var city = if seed % 3 == 0 { random_upset(seed) } else { random_blackout(seed) }
  for _ in 0..6 {
    segment = 1 + rng.below(city.last_segment())
    (start, end) = (clock(8, 30), clock(9, 10))
    city.crashes.push(Crash { segment, start, end, closes: rng.below(15) == 0 })
  }

  city
}

// ## Readings that should change nothing

// Replaces each reading that was taken during a closure.
pub fn noise_in_closures(city: City) -> List<Measurement> {
  city.measurements.filter(m => city.is_closed(m.segment, m.at)).map(m => garbled(m))
}

fn garbled(m: Measurement) -> Measurement {
  Measurement { ..m, seconds: if m.seconds > 200 { 1 } else { 5000 } }
}

// Readings for the silent segments, which replace all that they have and fill their past gaps.
pub fn noise(city: City) -> List<Measurement> {
  var readings = city.measurements.filter(m => city.is_silent(m.segment))
  for segment in 1..=city.last_segment() {
    if not city.is_silent(segment) { continue }
    for day in -21..=0 {
      for at in [clock(8, 44, 55), clock(8, 59, 55) - day_seconds] {
        readings.push(Measurement { segment, at: day * day_seconds + at, seconds: 100 })
      }
    }
  }

  readings.map(m => garbled(m))
}

// ## What the cities reach

test "the random cities have each kind of outcome" {
  outcomes = Kind.plain.cities().map(city => city.expected_lines())
  for word in ["stale", "too_little_history"] {
    expect outcomes.count(lines => lines.any(line => line.contains(word))) >= 5
  }

  // shared jams
  expect outcomes.count(lines => lines.any(line => line.cut(']').0.contains(","))) >= 5
  expect outcomes.count(lines => lines.count(line => line.contains("late")) >= 2) >= 2
}

test "the random cities and corridors have each trend" {
  cities = Kind.plain.cities() + Kind.corridor.cities()
  lines = cities.flat_map(city => city.expected_lines())
  for trend in ["easing", "steady", "worsening", "unknown"] {
    expect lines.count(line => line.ends_with(trend)) >= 5
  }
}

test "in most random outages, the commute with the silent or new segment changes the places" {
  changed = Kind.outage.cities().count(city => {
    without = City { ..city, routes: [[segment_count + 1]] + city.routes[1..] }
    city.expected_lines().filter(line => line.contains("late"))
      != without.expected_lines().filter(line => line.contains("late"))
  })

  expect changed >= 20
}

test "the random blackouts have each kind of outcome" {
  cities = Kind.blackout.cities()
  lines = cities.flat_map(city => city.expected_lines())
  for reason in ["closed", "stale", "usual_where_measured"] {
    expect lines.count(line => line.ends_with(reason)) >= 20
  }

  for trend in ["easing", "steady", "worsening", "unknown"] {
    expect lines.count(line => line.contains("without") and line.ends_with(trend)) >= 3
  }

  closures = cities.map(city => city.expected_closures())
  expect closures.count(found => found.size > 1) >= 5
  expect closures.count(found => found.any(closure => closure.0.size > 1)) >= 5
}

test "the random weeks have each kind of day, and ranges that fall back beside ones that don't" {
  kinds = Kind.week.cities().map(city => {
    city.routes.map(route => "{city.expected_normal(route).0.cut(',').0}")
  })

  for kind in ["saturday", "sunday_or_holiday"] { expect kinds.any(found => found.has(kind)) }
  for kind in ["monday_to_thursday", "friday"] {
    expect kinds.count(found => found.has(kind) and found.has("working")) >= 5
  }
}
