// A slow, plain version of the reporter's list and of each commute's own pages, written from
// README.md's words. It shares no code with the server. Times are seconds since today began, in
// UTC, and days count from today too.
import random

pub data Measurement { segment: Int, at: Int, seconds: Int }
pub data Crash { segment: Int, start: Int, end: Int, closes: Bool = false }

// Segments and commutes are numbered from 1, as the server numbers them.
pub data City {
  routes: List<List<Int>>,
  measurements: List<Measurement>,
  holidays: List<Int>,
  crashes: List<Crash>,
  weekday: Int = 0,  // today's, where 0 is Monday
}

const segment_count = 6
const day_seconds = 86_400
const nine_o_clock = 9 * 3600
const quarter_to_nine = nine_o_clock - 900

// Has gaps, holidays, crashes and a few slow days in the past, and more slow segments today.
pub fn random_city(seed: u64) -> City {
  var rng = random.new(seed)
  var city = City { routes: [], measurements: [], holidays: [], crashes: [] }
  for _ in 0..6 {
    var segments = List.filled_by(segment_count, i => i + 1)
    rng.shuffle(edit segments)
    city.routes.push(copy segments[..1 + rng.below(3)])
  }

  for day in -21..=0 {
    nine = day * day_seconds + nine_o_clock
    if rng.below(8) == 0 { city.holidays.push(day) }
    for segment in 1..=segment_count {
      if rng.below(20) == 0 {
        start = nine - 900 + 10 * rng.below(180)
        city.crashes.push(Crash { segment, start, end: start + 300 })
      }

      // The odd five seconds keep each reading clear of the moment that the scene's clock has
      // reached.
      is_slow = rng.below(if day == 0 { 3 } else { 25 }) == 0
      for offset in [-665, -185, 295, 775] {
        if rng.below(8) == 0 or nine + offset > nine_o_clock { continue }
        seconds = 200 + 10 * rng.below(if is_slow { 60 } else { 8 })
        city.measurements.push(Measurement { segment, at: nine + offset, seconds })
      }
    }
  }

  for segment in 1..=segment_count {
    if rng.below(4) == 0 { continue }
    seconds = 200 + 10 * rng.below(if rng.below(2) == 0 { 60 } else { 8 })
    city.measurements.push(Measurement { segment, at: quarter_to_nine - 185, seconds })
  }

  if rng.below(6) == 0 {
    new_sensor = 1 + rng.below(segment_count)
    city.measurements.retain(m => m.segment != new_sensor or m.at > -6 * day_seconds)
  }

  city
}

// One road, with bottlenecks that are slow on one day in four. The first commute drives all of it,
// and the others a part. Today each segment is at, or just under, a time where some rule turns.
pub fn random_corridor(seed: u64) -> City {
  var rng = random.new(seed)
  road = List.filled_by(segment_count, i => i + 1)
  var city = City { routes: [road], measurements: [], holidays: [], crashes: [] }
  for _ in 0..4 {
    start = rng.below(segment_count)
    city.routes.push(copy road[start..start + 1 + rng.below(segment_count - start)])
  }

  for segment in road {
    worst = if rng.below(2) == 0 { 200 } else { 100 }
    for day in -14..0 {
      seconds = if day % 4 == 0 { worst } else { 100 }
      for offset in [-185, 295, 775] {
        at = day * day_seconds + nine_o_clock + offset
        city.measurements.push(Measurement { segment, at, seconds })
      }
    }

    times = [109, 110, 110, 110, worst + 19, worst + 20, worst + 300, worst + 400]
    seconds = times[rng.below(times.size)]
    city.measurements.push(Measurement { segment, at: nine_o_clock - 185, seconds })
  }

  // Half the segments were much the same a quarter of an hour ago.
  for segment in road {
    now = (city.current(segment, nine_o_clock) else panic("it was just measured")).seconds
    times = [now, now, now - 30, now + 30, 100, 110, 220, 600]
    seconds = times[rng.below(times.size)]
    city.measurements.push(Measurement { segment, at: quarter_to_nine - 185, seconds })
  }

  city
}

// A corridor that also has a history for a quarter to nine, when its segments are usually slower or
// faster than at nine. Today about half of them were as usual then.
pub fn random_rush_hour(seed: u64) -> City {
  var rng = random.new(~seed)
  var city = random_corridor(seed)
  for segment in 1..=segment_count {
    seconds = [50, 100, 220, 300][rng.below(4)]
    last_day = -rng.below(2)
    for day in -14..=last_day {
      for offset in [-125, 295] {
        at = day * day_seconds + quarter_to_nine + offset
        city.measurements.push(Measurement { segment, at, seconds })
      }
    }
  }

  city
}

// Four suburbs each have a road of their own, which joins one highway at some point. Today's delays
// are mostly small and often equal, so that queues compete with single segments, and tie.
pub fn random_suburbs(seed: u64) -> City {
  var rng = random.new(seed)
  highway = List.filled_by(segment_count, i => i + 1)
  var city = City { routes: [], measurements: [], holidays: [], crashes: [] }
  for own in segment_count + 1..=segment_count + 4 {
    city.routes.push([own] + highway[rng.below(3)..segment_count - rng.below(3)])
  }

  for segment in 1..=city.last_segment() {
    worst = if rng.below(3) == 0 { 200 } else { 100 }
    for day in -14..0 {
      seconds = if day % 4 == 0 { worst } else { 100 }
      for offset in [-185, 295, 775] {
        at = day * day_seconds + nine_o_clock + offset
        city.measurements.push(Measurement { segment, at, seconds })
      }
    }

    above = if highway.has(segment) { [0, 10, 20, 25, 50, 100] } else { [0, 29, 30, 50, 100, 150] }
    seconds = if rng.below(6) == 0 { 100 } else { worst + above[rng.below(6)] }
    earlier = [seconds, seconds + 40, seconds - 40, 100][rng.below(4)]
    city.measurements.push(Measurement { segment, at: nine_o_clock - 185, seconds })
    city.measurements.push(Measurement { segment, at: quarter_to_nine - 185, seconds: earlier })
  }

  city
}

// A corridor whose first commute ends on a silent or new segment, and whose others are short and
// mostly delayed. Another segment may have a stale reading, or past days lost to roadworks. Some of
// the bottlenecks' worst days were holidays, or had a crash somewhere on the road.
pub fn random_outage(seed: u64) -> City {
  var rng = random.new(~seed)
  var city = random_corridor(seed)
  far = segment_count + 1
  city.routes[0].push(far)
  if rng.below(2) == 0 {
    city.measurements.push(Measurement { segment: far, at: nine_o_clock - 185, seconds: 500 })
  }

  city.routes.truncate(2)
  city.routes[1].truncate(2)
  for segment in [1 + rng.below(3), 4 + rng.below(3)] {
    city.routes.push([segment])
    city.measurements.push(Measurement { segment, at: nine_o_clock - 65, seconds: 700 })
  }

  broken = 1 + rng.below(segment_count)
  match rng.below(4) {
    0 => {
      for edit m in city.measurements {
        if m.segment == broken and m.at == nine_o_clock - 185 { m.at = nine_o_clock - 605 }
      }
    }
    1 => {
      end = (-3 - rng.below(6)) * day_seconds
      city.crashes.push(Crash { segment: broken, start: -20 * day_seconds, end })
    }
    else => {}
  }

  for day in [-12, -4] {
    if rng.below(3) == 0 { city.holidays.push(day) }
    start = day * day_seconds + nine_o_clock + 150
    for segment in 1..=segment_count {
      if rng.below(3) == 0 { city.crashes.push(Crash { segment, start, end: start + 10 }) }
    }
  }

  city
}

// A corridor with a clear segment in its middle, which every commute but the first goes around. So
// one jam reaches the first in two places.
pub fn random_detours(seed: u64) -> City {
  var rng = random.new(~seed)
  var city = random_corridor(seed)
  clear = 2 + rng.below(segment_count - 2)
  for (segment, seconds) in [
    (clear - 1, 600),
    (clear, 100),
    (clear + 1, 220 + 200 * rng.below(3)),
  ] {
    city.measurements.push(Measurement { segment, at: nine_o_clock - 65, seconds })
    earlier = max(100, seconds + [-100, 0, 100][rng.below(3)])
    city.measurements.push(Measurement { segment, at: quarter_to_nine - 65, seconds: earlier })
  }

  city.routes[1] = [clear - 1, clear, clear + 1]
  for edit route in city.routes[1..] {
    if route.size > 1 { route.retain(segment => segment != clear) }
  }

  city
}

// One of the cities above, where some sensors have fallen silent or just come back, and some roads
// are, were or will be closed. Some past days were holidays, or had a gap or a crash.
pub fn random_blackout(seed: u64) -> City {
  var rng = random.new(seed + 1_000)
  var city = match seed % 4 {
    0 => random_suburbs(seed)
    1 => random_detours(seed)
    2 => random_city(seed)
    else => random_rush_hour(seed)
  }

  if rng.below(3) == 0 { city.holidays.push(-4) }
  closed_one_in = [2, 8, 30][rng.below(3)]
  is_steady = rng.below(3) == 0
  for segment in 1..=city.last_segment() {
    if is_steady and city.current(segment, nine_o_clock) is some(now) {
      city.measurements.push(Measurement { ..now, at: quarter_to_nine - 25 })
    }

    past = [-12, -4][rng.below(2)] * day_seconds + nine_o_clock
    for (at, one_in) in [(nine_o_clock, 4), (quarter_to_nine, 10), (past, 8)] {
      if rng.below(one_in) > 0 { continue }
      city.measurements.retain(m => m.segment != segment or not at - 600 <= m.at <= at)
    }

    if rng.below(4) == 0 {
      start = past + [-200, 50][rng.below(2)]
      city.crashes.push(Crash { segment, start, end: start + 100 })
    }

    if rng.below(closed_one_in) == 0 {
      (start, end) = [(-1800, 600), (-60, 600), (-1800, -300), (300, 600)][rng.below(4)]
      city.crashes.push(Crash {
        segment,
        start: nine_o_clock + start,
        end: nine_o_clock + end,
        closes: true,
      })
    }
  }

  city
}

// A corridor on any day of the week, though mostly a Friday, where some segments are slow on
// Fridays. It has barely enough days like today, so a gap, a crash or a holiday can make one range
// fall back and not the next.
pub fn random_week(seed: u64) -> City {
  var rng = random.new(seed + 2_000)
  weekday = [0, 1, 2, 3, 3, 4, 4, 4, 4, 4, 5, 6][rng.below(12)]
  routes = random_corridor(seed).routes
  var city = City { routes, measurements: [], holidays: [], crashes: [], weekday }
  first_day = if weekday < 4 { -9 - rng.below(5) } else { -35 - rng.below(14) }
  for day in first_day..=0 {
    if rng.below(25) == 0 { city.holidays.push(day) }
  }

  for segment in 1..=segment_count {
    on_fridays = [100, 160, 220][rng.below(3)]
    for day in first_day..0 {
      usual = if city.kind(day) == "friday" { on_fridays } else { 100 }
      for offset in [-1085, -605, -185, 295, 775] {
        at = day * day_seconds + nine_o_clock + offset
        if rng.below(80) == 0 {
          city.crashes.push(Crash { segment, start: at, end: at + 10 })
        }

        if rng.below(80) == 0 { continue }
        city.measurements.push(Measurement { segment, at, seconds: usual + 10 * rng.below(3) })
      }
    }

    for at in [nine_o_clock - 185, quarter_to_nine - 185] {
      if rng.below(8) == 0 { continue }
      seconds = [100, 160, 220, 280, 600][rng.below(5)]
      city.measurements.push(Measurement { segment, at, seconds })
    }

    if rng.below(15) == 0 {
      city.crashes.push(Crash { segment, start: 0, end: day_seconds, closes: true })
    }
  }

  city
}

// A city with daily jams that come and go, and today is like every day but the light sixth ones.
// Feeds may be sparse or stop at nine, and roadworks may begin just after, so slow journeys are
// lost.
pub fn random_routine(seed: u64) -> City {
  var rng = random.new(seed + 3_000)
  var city = City { routes: random_city(seed).routes, measurements: [], holidays: [], crashes: [] }
  for segment in 1..=segment_count {
    step = [240, 300, 300, 600, 900][rng.below(5)]
    latest = nine_o_clock - 5 - 60 * rng.below(4)
    last = nine_o_clock + if rng.below(4) == 0 { 0 } else { 1500 }
    for at in latest - 1800 / step * step..last by step {
      usual = 100 + 200 * rng.below(5)
      for day in -14..=if at <= nine_o_clock { 0 } else { -1 } {
        seconds = if day % 6 == -5 { usual / 2 } else { usual }
        city.measurements.push(Measurement { segment, at: day * day_seconds + at, seconds })
      }
    }

    if rng.below(4) > 0 { continue }
    for day in -14..0 {
      start = day * day_seconds + nine_o_clock + 725
      city.crashes.push(Crash { segment, start, end: start + 3600 })
    }
  }

  city
}

// A routine where some segments are worse today, and some past readings were lost or met a crash.
pub fn random_upset(seed: u64) -> City {
  var rng = random.new(seed + 4_000)
  var city = random_routine(seed)
  worse = ids_up_to(segment_count).filter(_ => rng.below(2) == 0)
  city.measurements.retain(m => m.at >= 0 or rng.below(12) > 0)
  for edit m in city.measurements {
    if m.at >= 0 and worse.has(m.segment) { m.seconds += 200 * rng.below(5) }
    if m.at < 0 and rng.below(40) == 0 {
      city.crashes.push(Crash { segment: m.segment, start: m.at, end: m.at + 10 })
    }
  }

  city
}

// Each sensor's last few minutes haven't arrived, and some before a quarter to nine never did.
pub fn City.with_late_uploads(self, seed: u64) -> City {
  var rng = random.new(seed + 5_000)
  var city = copy self
  for segment in 1..=segment_count {
    for at in [nine_o_clock, quarter_to_nine] {
      lag = 60 * rng.below(6)
      city.measurements.retain(m => m.segment != segment or not at - lag < m.at <= at)
    }
  }

  city
}

// Most roads were closed for a few minutes in the half hour before nine, today or on a past day.
pub fn random_reopening(seed: u64) -> City {
  var rng = random.new(seed + 6_000)
  var city = if seed % 2 == 0 { random_upset(seed) } else { random_outage(seed) }
  for segment in 1..=segment_count {
    for day in [0, -1 - rng.below(14)] {
      if rng.below(3) == 0 { continue }
      end = day * day_seconds + nine_o_clock - 15 - 30 * rng.below(40)
      city.crashes.push(Crash { segment, start: end - 60 * (1 + rng.below(8)), end, closes: true })
    }
  }

  city
}

// Commutes part at or near their queues, and about half of the segments have an incident going on.
pub fn random_pileup(seed: u64) -> City {
  var rng = random.new(seed + 7_000)
  var city = if seed % 3 == 0 { random_upset(seed) } else { random_blackout(seed) }
  for _ in 0..6 {
    segment = 1 + rng.below(city.last_segment())
    (start, end) = (nine_o_clock - 1800, nine_o_clock + 600)
    city.crashes.push(Crash { segment, start, end, closes: rng.below(15) == 0 })
  }

  city
}

// Replaces each reading that was taken during a closure.
pub fn City.noise_in_closures(self) -> List<Measurement> {
  @measurements.filter(m => @is_closed(m.segment, m.at)).map(m => m.garbled())
}

fn Measurement.garbled(self) -> Measurement {
  Measurement { ..self, seconds: if @seconds > 200 { 1 } else { 5000 } }
}

// Readings for the silent segments, which replace all that they have and fill their past gaps.
pub fn City.noise(self) -> List<Measurement> {
  var noise = @measurements.filter(m => @is_silent(m.segment))
  for segment in 1..=@last_segment() {
    if not @is_silent(segment) { continue }
    for day in -21..=0 {
      for at in [quarter_to_nine, nine_o_clock - day_seconds] {
        noise.push(Measurement { segment, at: day * day_seconds + at - 5, seconds: 100 })
      }
    }
  }

  noise.map(m => m.garbled())
}

pub fn City.last_segment(self) -> Int {
  max(segment_count, @routes.flat_map(route => route).max() else panic("a city has a route"))
}

fn City.all_current(self, segment: Int, at: Int) -> List<Measurement> {
  @measurements.filter(m => m.segment == segment and at - 600 <= m.at <= at)
}

fn City.current(self, segment: Int, at: Int) -> Measurement? {
  @all_current(segment, at).max_by(m => m.at)
}

fn City.kind(self, day: Int) -> Str {
  weekday = (@weekday + day).floor_mod(7)
  if @holidays.has(day) or weekday == 6 {
    "sunday_or_holiday"
  } else if weekday == 5 {
    "saturday"
  } else if weekday == 4 {
    "friday"
  } else {
    "monday_to_thursday"
  }
}

fn City.is_working(self, day: Int) -> Bool { @kind(day) is "friday" | "monday_to_thursday" }

fn City.had_crash(self, segment: Int, start: Int, end: Int) -> Bool {
  @crashes.any(crash => crash.segment == segment and crash.start <= end and crash.end > start)
}

// A journey or a snapshot, with each segment's seconds.
data PastDay { at: Int, times: List<Int> }

fn totals(days: [PastDay]) -> List<Int> { days.map(day => day.times.sum()) }

fn City.past_journey(self, route: [Int], departure: Int) -> PastDay? {
  var times = List<Int>()
  for segment in route {
    met = try @current(segment, departure + times.sum())
    times.push(met.seconds)
    if @had_crash(segment, met.at, departure + times.sum()) { return none }
  }

  PastDay { at: departure, times }
}

// The least value that this share of the values are no greater than.
fn percentile(values: [Int], percent: Int) -> Int {
  values.filter(v => 100 * values.count(other => other <= v) >= percent * values.size).min()
    else panic("there are values")
}

// Returns each segment's seconds, or none if any has no current reading.
fn City.latest_times(self, route: [Int], at: Int) -> List<Int>? {
  var times = List<Int>()
  for segment in route { times.push((try @current(segment, at)).seconds) }
  times
}

// Tries the days of today's own kind first, and then the whole working week.
fn City.usable_days(self, time_of_day: Int, past: fn(Int) -> PastDay?) -> List<PastDay> {
  recent = List.filled_by(56, i => -1 - i)
  own = recent
    .filter(day => @kind(day) == @kind(0))
    .filter_map(day => past(day * day_seconds + time_of_day))
  if own.size >= 5 or not @is_working(0) { return own }
  recent.filter(day => @is_working(day)).filter_map(day => past(day * day_seconds + time_of_day))
}

fn City.journeys(self, route: [Int], time_of_day: Int = nine_o_clock) -> List<PastDay> {
  @usable_days(time_of_day, departure => @past_journey(route, departure))
}

fn City.snapshots(self, part: [Int], time_of_day: Int = nine_o_clock) -> List<PastDay> {
  @usable_days(time_of_day, at => @past_snapshot(part, at, today: time_of_day))
}

fn City.is_silent(self, segment: Int, at: Int = nine_o_clock) -> Bool {
  latest = @current(segment, at) else return true
  @is_closed(segment, at) or @is_closed(segment, latest.at)
}

fn City.is_closed(self, segment: Int, at: Int = nine_o_clock) -> Bool {
  @crashes.any(crash => crash.segment == segment and crash.closes_at(at))
}

fn Crash.closes_at(self, at: Int) -> Bool { @closes and @start <= at < @end }

fn City.measured_part(self, route: [Int]) -> List<Int> {
  route.filter(segment => not @is_silent(segment))
}

// Each segment has the reading that's nearest in age to its one at `today`, or else its latest.
fn City.past_snapshot(self, part: [Int], at: Int, today: Int?) -> PastDay? {
  var times = List<Int>()
  for segment in part {
    var seen = try @current(segment, at)
    if today is some(now) {
      age = now - (@current(segment, now) else panic("it's measured")).at
      seen = try @all_current(segment, at).min_by(m => ((at - m.at - age).abs(), -m.at))
    }

    if @had_crash(segment, seen.at, seen.at) { return none }
    times.push(seen.seconds)
  }

  PastDay { at, times }
}

data Usual { snapshots: List<PastDay>, range: List<Int> }

// What the measured part of this route is held against, if it can be judged.
fn City.usual_for(self, route: [Int], time_of_day: Int = nine_o_clock) -> Usual? {
  part = @measured_part(route)
  if part.size < route.size - part.size { return none }
  snapshots = @snapshots(part, time_of_day)
  if snapshots.size < 5 { return none }

  var range = range_of(totals(snapshots))
  journeys: List<PastDay> = if part == route { @journeys(route, time_of_day) } else { [] }
  if journeys.size >= 5 {
    for i, figure in range_of(totals(journeys)) { range[i] = max(range[i], figure) }
  }

  Usual { snapshots, range }
}

data Finding { is_unusual: Bool, delay: Int, excess: Int, culprit: Int, jammed: Set<Int> }

// `now` and `usual` have the times of the segments in `part`.
fn examine(route: [Int], part: [Int], now: [Int], usual: Usual) -> Finding {
  var above = List<Int>(), lost = List<Int>(), ends = Set<Int>(), slow = Set<Int>()
  for segment in route {
    i = part.find(segment) else {
      above.push(0)
      lost.push(0)
      slow.add(segment)
      continue
    }

    own = usual.snapshots.map(day => day.times[i])
    above.push(now[i] - percentile(own, 90))
    lost.push(now[i] - percentile(own, 50))
    if above[above.size - 1] * 5 >= percentile(own, 50) { ends.add(segment) }
    if lost[lost.size - 1] * 10 >= percentile(own, 50) { slow.add(segment) }
  }

  culprit = route[most_responsible(route, part, with_stretches(route, ends, slow), above, lost)]
  (typical, excess) = (usual.range[1], now.sum() - usual.range[2])
  is_unusual = excess >= 120 and excess * 10 >= typical
  if is_unusual { ends.add(culprit) }

  jammed = with_stretches(route, ends, slow)
  Finding { is_unusual, delay: now.sum() - typical, excess, culprit, jammed }
}

fn with_stretches(route: [Int], ends: Set<Int>, slow: Set<Int>) -> Set<Int> {
  var jammed = copy ends
  for length in 1..=3 {
    for start in 1..route.size - length {
      stretch = route[start..start + length]
      is_enclosed = ends.has(route[start - 1]) and ends.has(route[start + length])
      if is_enclosed and stretch.all(segment => slow.has(segment)) { jammed.extend(stretch) }
    }
  }

  jammed
}

// Returns a position. `above` and `lost` are each segment's seconds over its range and its median.
fn most_responsible(route: [Int], part: [Int], jammed: Set<Int>, above: [Int], lost: [Int]) -> Int {
  var groups = List<List<Int>>()
  for i, segment in route {
    if i == 0 or not (jammed.has(route[i - 1]) and jammed.has(segment)) { groups.push([]) }
    groups[groups.size - 1].push(i)
  }

  weights = groups.map(group => group.map(i => above[i]).filter(seconds => seconds > 0).sum())
  var left = List<Int>()
  for g, group in groups {
    if weights.all(weight => weight < 30) or weights[g] == weights.max() { left.extend(group) }
  }

  left.retain(i => part.has(route[i]))
  if weights.any(weight => weight >= 30) { left = highest(left, above) }
  highest(left, lost)[0]
}

fn highest(positions: [Int], values: [Int]) -> List<Int> {
  positions.filter(i => positions.all(other => values[other] <= values[i]))
}

// What's jammed on a commute that can't be judged.
fn City.jammed_apart(self, route: [Int]) -> Set<Int> {
  var ends = Set<Int>(), slow = Set<Int>()
  for segment in route {
    if @is_silent(segment) {
      slow.add(segment)
      continue
    }

    now = (@current(segment, nine_o_clock) else panic("it isn't silent")).seconds
    own = totals(@snapshots([segment]))
    if own.size < 5 { continue }
    if (now - percentile(own, 90)) * 5 >= percentile(own, 50) { ends.add(segment) }
    if (now - percentile(own, 50)) * 10 >= percentile(own, 50) { slow.add(segment) }
  }

  with_stretches(route, ends, slow)
}

// Walks each way from each of the place's segments, for as long as the road is jammed or was.
fn City.trend(self, route: [Int], place: [Int]) -> Str {
  part = @measured_part(route)
  now = @latest_times(part, nine_o_clock) else panic("it's measured")
  if part.any(segment => @is_silent(segment, quarter_to_nine)) { return "unknown" }
  earlier = @latest_times(part, quarter_to_nine) else panic("it was measured")
  usual = @usual_for(route) else panic("it was judged")
  found_then = examine(route, part, earlier, @usual_for(route, quarter_to_nine) else usual)
  jammed = examine(route, part, now, usual).jammed.union(found_then.jammed).union(Set.of(place))

  var queue = Set<Int>()
  for at, segment in route {
    if not place.has(segment) { continue }
    var start = at, end = at + 1
    while start > 0 and jammed.has(route[start - 1]) { start -= 1 }
    while end < route.size and jammed.has(route[end]) { end += 1 }
    queue.extend(route[start..end].filter_map(each => part.find(each)))
  }

  (before, after) = (queue.keys().sum(i => earlier[i]), queue.keys().sum(i => now[i]))
  enough = max(30, before.ceil_div(20))
  if before - after >= enough { return "easing" }
  if after - before >= enough { "worsening" } else { "steady" }
}

fn City.time_on(self, route: [Int]) -> Text {
  now = @latest_times(@measured_part(route), nine_o_clock) else panic("it's measured")
  silent = route.filter(segment => @is_silent(segment))
  if silent.is_empty() { "{now.sum()} s" } else { "{now.sum()} s without {silent}" }
}

data Late { commute: Int, time: Text, found: Finding }

// Returns a line for each place on the list, and then one for each commute that can't be judged.
pub fn City.expected_lines(self) -> List<Text> {
  var late = List<Late>(), jammed = Set<Int>(), unjudged = List<Text>()
  for index, route in @routes {
    commute = index + 1
    if route.any(segment => @is_closed(segment)) {
      unjudged.push("{commute} closed")
      jammed.add_all(@jammed_apart(route))
      continue
    }

    part = @measured_part(route)
    usual = @usual_for(route) else {
      unjudged.push("{commute} {if part == route { "too_little_history" } else { "stale" }}")
      jammed.add_all(@jammed_apart(route))
      continue
    }

    now = @latest_times(part, nine_o_clock) else panic("it's measured")
    found = examine(route, part, now, usual)
    jammed.add_all(found.jammed)
    if part != route and not found.is_unusual { unjudged.push("{commute} usual_where_measured") }
    if found.is_unusual { late.push(Late { commute, time: @time_on(route), found }) }
  }

  jam_of = @jam_numbers(jammed)
  late.sort_by(each => -each.found.excess)
  var lines = List<Text>()
  for each in late {
    Finding { culprit, delay, .. } = each.found
    sharing =
      late.filter(other => jam_of[other.found.culprit] == jam_of[culprit]).map(o => o.commute)
    if sharing[0] == each.commute {
      jam = jammed.keys().filter(segment => jam_of[segment] == jam_of[culprit]).sorted()
      trend = @trend(@routes[each.commute - 1], jam)
      named = @named_crashes(jam, sharing)
      lines.push("{sharing} at {culprit} in {jam} by {named}: {each.time}, {delay} s late, {trend}")
    }
  }

  lines + unjudged
}

// Those going on in the jam, or where one of these commutes has just left it.
fn City.named_crashes(self, jam: [Int], commutes: [Int]) -> List<Int> {
  ids_up_to(@crashes.size).filter(id => {
    Crash { segment, start, end, .. } = @crashes[id - 1]
    is_ahead = commutes.any(commute => {
      route = @routes[commute - 1]
      route.find(segment) is some(at) and at > 0 and jam.has(route[at - 1])
    })

    start <= nine_o_clock < end and (jam.has(segment) or is_ahead)
  })
}

// Returns the ids of each closure's segments, incidents and commutes.
pub fn City.expected_closures(self) -> List<(List<Int>, List<Int>, List<Int>)> {
  closed = ids_up_to(@last_segment()).filter(segment => @is_closed(segment))
  run_of = @jam_numbers(Set.of(closed))
  closures = closed.filter(first => run_of[first] == first).map(first => {
    run = closed.filter(segment => run_of[segment] == first)
    causes = ids_up_to(@crashes.size).filter(id => {
      run.has(@crashes[id - 1].segment) and @crashes[id - 1].closes_at(nine_o_clock)
    })

    (run, causes, ids_up_to(@routes.size).filter(id => @routes[id - 1].any(each => run.has(each))))
  })

  closures.sorted_by(closure => -closure.2.size)
}

fn ids_up_to(last: Int) -> List<Int> { List.filled_by(last, i => i + 1) }

// Words what /normal says of leaving at nine. If it has ranges, this also returns its days'
// seconds.
pub fn City.expected_normal(self, route: [Int]) -> (Text, List<Int>?) {
  days = @journeys(route)
  journeys = totals(days)
  snapshots = totals(@usable_days(nine_o_clock, at => @past_snapshot(route, at, today: none)))
  if journeys.size < 5 or snapshots.size < 5 { return ("too_little_history", none) }

  is_mixed = days.any(day => @kind(day.at.floor_div(day_seconds)) != @kind(0))
  kind = if is_mixed { "working" } else { @kind(0) }
  ("{kind}, {days.size} days: {range_of(journeys)} and {range_of(snapshots)}", journeys)
}

// Words what /now says of a route.
pub fn City.expected_now(self, route: [Int]) -> Text {
  closed = route.filter(segment => @is_closed(segment))
  if not closed.is_empty() { return "closed at {closed}" }

  part = @measured_part(route)
  silent = route.filter(segment => @is_silent(segment))
  usual = @usual_for(route) else {
    if not silent.is_empty() { return "stale at {silent}" }
    return "too_little_history: {@time_on(route)}"
  }

  found = examine(route, part, @latest_times(part, nine_o_clock) else panic("it's measured"), usual)
  clear = if silent.is_empty() { "usual" } else { "usual_where_measured" }
  status = if found.is_unusual { "unusual" } else { clear }
  "{status}: {@time_on(route)}, {found.delay} s late, normally {usual.range}"
}

fn range_of(values: [Int]) -> List<Int> { [10, 50, 90].map(percent => percentile(values, percent)) }

// Gives each segment the lowest number of any segment in its jam.
fn City.jam_numbers(self, jammed: Set<Int>) -> List<Int> {
  var numbers = List.filled_by(@last_segment() + 1, i => i)
  for _ in 0..@last_segment() {
    for route in @routes {
      for i in 1..route.size {
        (a, b) = (route[i - 1], route[i])
        if not (jammed.has(a) and jammed.has(b)) { continue }
        numbers[a] = min(numbers[a], numbers[b])
        numbers[b] = numbers[a]
      }
    }
  }

  numbers
}

test "the random cities have each kind of outcome" {
  outcomes = List.filled_by(40, seed => random_city(u64(seed)).expected_lines())
  for word in ["stale", "too_little_history"] {
    expect outcomes.count(lines => lines.any(line => line.contains(word))) >= 5
  }

  // shared jams
  expect outcomes.count(lines => lines.any(line => line.cut(']').0.contains(","))) >= 5
  expect outcomes.count(lines => lines.count(line => line.contains("late")) >= 2) >= 2
}

test "the random cities and corridors have each trend" {
  cities = List.filled_by(40, seed => random_city(u64(seed)))
    + List.filled_by(40, seed => random_corridor(u64(seed)))
  lines = cities.flat_map(city => city.expected_lines())
  for trend in ["easing", "steady", "worsening", "unknown"] {
    expect lines.count(line => line.ends_with(trend)) >= 5
  }
}

test "in most random outages, the commute with the silent or new segment changes the places" {
  changed = List.filled_by(40, seed => random_outage(u64(seed))).count(city => {
    without = City { ..city, routes: [[segment_count + 1]] + city.routes[1..] }
    city.expected_lines().filter(line => line.contains("late"))
      != without.expected_lines().filter(line => line.contains("late"))
  })

  expect changed >= 20
}

test "the random blackouts have each kind of outcome" {
  cities = List.filled_by(80, seed => random_blackout(u64(seed)))
  lines = cities.flat_map(city => city.expected_lines())
  for reason in ["closed", "stale", "usual_where_measured"] {
    expect lines.count(line => line.ends_with(reason)) >= 20
  }

  for trend in ["easing", "steady", "worsening", "unknown"] {
    expect lines.count(line => line.contains("without") and line.ends_with(trend)) >= 3
  }

  closures = cities.map(city => city.expected_closures())
  expect closures.count(found => found.size > 1) >= 5
  expect closures.count(found => found.any(closure => closure.0.size > 1)) >= 5
}

test "the random weeks have each kind of day, and ranges that fall back beside ones that don't" {
  kinds = List.filled_by(60, seed => random_week(u64(seed))).map(city => {
    city.routes.map(route => "{city.expected_normal(route).0.cut(',').0}")
  })

  for kind in ["saturday", "sunday_or_holiday"] { expect kinds.any(found => found.has(kind)) }
  for kind in ["monday_to_thursday", "friday"] {
    expect kinds.count(found => found.has(kind) and found.has("working")) >= 5
  }
}
