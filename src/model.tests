// A slow, plain version of the reporter's list and of each commute's own pages, written from
// README.md's words. It shares no code with the server, and src/cities.tests draws its cities.
// Times are seconds since today began, in UTC, and days count from today too.

pub data Measurement { segment: Int, at: Int, seconds: Int }
pub data Crash { segment: Int, start: Int, end: Int, closes: Bool = false }

// Segments and commutes are numbered from 1, as the server numbers them.
pub data City {
  routes: List<List<Int>>,
  measurements: List<Measurement>,
  holidays: List<Int>,
  crashes: List<Crash>,
  weekday: Int = 0,  // today's, where 0 is Monday
}

// Every city has these segments, even if no commute drives some of them.
pub const segment_count = 6
pub const day_seconds = 86_400
pub const nine_o_clock = 9 * 3600
pub const quarter_to_nine = nine_o_clock - 900

pub fn City.last_segment(self) -> Int {
  max(segment_count, @routes.flat_map(route => route).max() else panic("a city has a route"))
}

fn City.all_current(self, segment: Int, at: Int) -> List<Measurement> {
  @measurements.filter(m => m.segment == segment and at - 600 <= m.at <= at)
}

pub fn City.current(self, segment: Int, at: Int) -> Measurement? {
  @all_current(segment, at).max_by(m => m.at)
}

pub fn City.kind(self, day: Int) -> Str {
  weekday = (@weekday + day).floor_mod(7)
  if @holidays.has(day) or weekday == 6 {
    "sunday_or_holiday"
  } else if weekday == 5 {
    "saturday"
  } else if weekday == 4 {
    "friday"
  } else {
    "monday_to_thursday"
  }
}

fn City.is_working(self, day: Int) -> Bool { @kind(day) is "friday" | "monday_to_thursday" }

fn City.had_crash(self, segment: Int, start: Int, end: Int) -> Bool {
  @crashes.any(crash => crash.segment == segment and crash.start <= end and crash.end > start)
}

// A journey or a snapshot, with each segment's seconds.
data PastDay { at: Int, times: List<Int> }

fn totals(days: [PastDay]) -> List<Int> { days.map(day => day.times.sum()) }

fn City.past_journey(self, route: [Int], departure: Int) -> PastDay? {
  var times = List<Int>()
  for segment in route {
    met = try @current(segment, departure + times.sum())
    times.push(met.seconds)
    if @had_crash(segment, met.at, departure + times.sum()) { return none }
  }

  PastDay { at: departure, times }
}

// The least value that this share of the values are no greater than.
fn percentile(values: [Int], percent: Int) -> Int {
  values.filter(v => 100 * values.count(other => other <= v) >= percent * values.size).min()
    else panic("there are values")
}

// Returns each segment's seconds, or none if any has no current reading.
fn City.latest_times(self, route: [Int], at: Int) -> List<Int>? {
  var times = List<Int>()
  for segment in route { times.push((try @current(segment, at)).seconds) }
  times
}

// Tries the days of today's own kind first, and then the whole working week.
fn City.usable_days(self, time_of_day: Int, past: fn(Int) -> PastDay?) -> List<PastDay> {
  recent = List.filled_by(56, i => -1 - i)
  own = recent
    .filter(day => @kind(day) == @kind(0))
    .filter_map(day => past(day * day_seconds + time_of_day))
  if own.size >= 5 or not @is_working(0) { return own }
  recent.filter(day => @is_working(day)).filter_map(day => past(day * day_seconds + time_of_day))
}

fn City.journeys(self, route: [Int], time_of_day: Int = nine_o_clock) -> List<PastDay> {
  @usable_days(time_of_day, departure => @past_journey(route, departure))
}

fn City.snapshots(self, part: [Int], time_of_day: Int = nine_o_clock) -> List<PastDay> {
  @usable_days(time_of_day, at => @past_snapshot(part, at, today: time_of_day))
}

pub fn City.is_silent(self, segment: Int, at: Int = nine_o_clock) -> Bool {
  latest = @current(segment, at) else return true
  @is_closed(segment, at) or @is_closed(segment, latest.at)
}

pub fn City.is_closed(self, segment: Int, at: Int = nine_o_clock) -> Bool {
  @crashes.any(crash => crash.segment == segment and crash.closes_at(at))
}

fn Crash.closes_at(self, at: Int) -> Bool { @closes and @start <= at < @end }

fn City.measured_part(self, route: [Int]) -> List<Int> {
  route.filter(segment => not @is_silent(segment))
}

// Each segment has the reading that's nearest in age to its one at `today`, or else its latest.
fn City.past_snapshot(self, part: [Int], at: Int, today: Int?) -> PastDay? {
  var times = List<Int>()
  for segment in part {
    var seen = try @current(segment, at)
    if today is some(now) {
      age = now - (@current(segment, now) else panic("it's measured")).at
      seen = try @all_current(segment, at).min_by(m => ((at - m.at - age).abs(), -m.at))
    }

    if @had_crash(segment, seen.at, seen.at) { return none }
    times.push(seen.seconds)
  }

  PastDay { at, times }
}

data Usual { snapshots: List<PastDay>, range: List<Int> }

// What the measured part of this route is held against, if it can be judged.
fn City.usual_for(self, route: [Int], time_of_day: Int = nine_o_clock) -> Usual? {
  part = @measured_part(route)
  if part.size < route.size - part.size { return none }
  snapshots = @snapshots(part, time_of_day)
  if snapshots.size < 5 { return none }

  var range = range_of(totals(snapshots))
  journeys: List<PastDay> = if part == route { @journeys(route, time_of_day) } else { [] }
  if journeys.size >= 5 {
    for i, figure in range_of(totals(journeys)) { range[i] = max(range[i], figure) }
  }

  Usual { snapshots, range }
}

data Finding { is_unusual: Bool, delay: Int, excess: Int, culprit: Int, jammed: Set<Int> }

// `now` and `usual` have the times of the segments in `part`.
fn examine(route: [Int], part: [Int], now: [Int], usual: Usual) -> Finding {
  var above = List<Int>(), lost = List<Int>(), ends = Set<Int>(), slow = Set<Int>()
  for segment in route {
    i = part.find(segment) else {
      above.push(0)
      lost.push(0)
      slow.add(segment)
      continue
    }

    own = usual.snapshots.map(day => day.times[i])
    above.push(now[i] - percentile(own, 90))
    lost.push(now[i] - percentile(own, 50))
    if above[above.size - 1] * 5 >= percentile(own, 50) { ends.add(segment) }
    if lost[lost.size - 1] * 10 >= percentile(own, 50) { slow.add(segment) }
  }

  culprit = route[most_responsible(route, part, with_stretches(route, ends, slow), above, lost)]
  (typical, excess) = (usual.range[1], now.sum() - usual.range[2])
  is_unusual = excess >= 120 and excess * 10 >= typical
  if is_unusual { ends.add(culprit) }

  jammed = with_stretches(route, ends, slow)
  Finding { is_unusual, delay: now.sum() - typical, excess, culprit, jammed }
}

fn with_stretches(route: [Int], ends: Set<Int>, slow: Set<Int>) -> Set<Int> {
  var jammed = copy ends
  for length in 1..=3 {
    for start in 1..route.size - length {
      stretch = route[start..start + length]
      is_enclosed = ends.has(route[start - 1]) and ends.has(route[start + length])
      if is_enclosed and stretch.all(segment => slow.has(segment)) { jammed.extend(stretch) }
    }
  }

  jammed
}

// Returns a position. `above` and `lost` are each segment's seconds over its range and its median.
fn most_responsible(route: [Int], part: [Int], jammed: Set<Int>, above: [Int], lost: [Int]) -> Int {
  var groups = List<List<Int>>()
  for i, segment in route {
    if i == 0 or not (jammed.has(route[i - 1]) and jammed.has(segment)) { groups.push([]) }
    groups[groups.size - 1].push(i)
  }

  weights = groups.map(group => group.map(i => above[i]).filter(seconds => seconds > 0).sum())
  var left = List<Int>()
  for g, group in groups {
    if weights.all(weight => weight < 30) or weights[g] == weights.max() { left.extend(group) }
  }

  left.retain(i => part.has(route[i]))
  if weights.any(weight => weight >= 30) { left = highest(left, above) }
  highest(left, lost)[0]
}

fn highest(positions: [Int], values: [Int]) -> List<Int> {
  positions.filter(i => positions.all(other => values[other] <= values[i]))
}

// What's jammed on a commute that can't be judged.
fn City.jammed_apart(self, route: [Int]) -> Set<Int> {
  var ends = Set<Int>(), slow = Set<Int>()
  for segment in route {
    if @is_silent(segment) {
      slow.add(segment)
      continue
    }

    now = (@current(segment, nine_o_clock) else panic("it isn't silent")).seconds
    own = totals(@snapshots([segment]))
    if own.size < 5 { continue }
    if (now - percentile(own, 90)) * 5 >= percentile(own, 50) { ends.add(segment) }
    if (now - percentile(own, 50)) * 10 >= percentile(own, 50) { slow.add(segment) }
  }

  with_stretches(route, ends, slow)
}

// Walks each way from each of the place's segments, for as long as the road is jammed or was.
fn City.trend(self, route: [Int], place: [Int]) -> Str {
  part = @measured_part(route)
  now = @latest_times(part, nine_o_clock) else panic("it's measured")
  if part.any(segment => @is_silent(segment, quarter_to_nine)) { return "unknown" }
  earlier = @latest_times(part, quarter_to_nine) else panic("it was measured")
  usual = @usual_for(route) else panic("it was judged")
  found_then = examine(route, part, earlier, @usual_for(route, quarter_to_nine) else usual)
  jammed = examine(route, part, now, usual).jammed.union(found_then.jammed).union(Set.of(place))

  var queue = Set<Int>()
  for at, segment in route {
    if not place.has(segment) { continue }
    var start = at, end = at + 1
    while start > 0 and jammed.has(route[start - 1]) { start -= 1 }
    while end < route.size and jammed.has(route[end]) { end += 1 }
    queue.extend(route[start..end].filter_map(each => part.find(each)))
  }

  (before, after) = (queue.keys().sum(i => earlier[i]), queue.keys().sum(i => now[i]))
  enough = max(30, before.ceil_div(20))
  if before - after >= enough { return "easing" }
  if after - before >= enough { "worsening" } else { "steady" }
}

fn City.time_on(self, route: [Int]) -> Text {
  now = @latest_times(@measured_part(route), nine_o_clock) else panic("it's measured")
  silent = route.filter(segment => @is_silent(segment))
  if silent.is_empty() { "{now.sum()} s" } else { "{now.sum()} s without {silent}" }
}

data Late { commute: Int, time: Text, found: Finding }

// Returns a line for each place on the list, and then one for each commute that can't be judged.
pub fn City.expected_lines(self) -> List<Text> {
  var late = List<Late>(), jammed = Set<Int>(), unjudged = List<Text>()
  for index, route in @routes {
    commute = index + 1
    if route.any(segment => @is_closed(segment)) {
      unjudged.push("{commute} closed")
      jammed.add_all(@jammed_apart(route))
      continue
    }

    part = @measured_part(route)
    usual = @usual_for(route) else {
      unjudged.push("{commute} {if part == route { "too_little_history" } else { "stale" }}")
      jammed.add_all(@jammed_apart(route))
      continue
    }

    now = @latest_times(part, nine_o_clock) else panic("it's measured")
    found = examine(route, part, now, usual)
    jammed.add_all(found.jammed)
    if part != route and not found.is_unusual { unjudged.push("{commute} usual_where_measured") }
    if found.is_unusual { late.push(Late { commute, time: @time_on(route), found }) }
  }

  jam_of = @jam_numbers(jammed)
  late.sort_by(each => -each.found.excess)
  var lines = List<Text>()
  for each in late {
    Finding { culprit, delay, .. } = each.found
    sharing =
      late.filter(other => jam_of[other.found.culprit] == jam_of[culprit]).map(o => o.commute)
    if sharing[0] == each.commute {
      jam = jammed.keys().filter(segment => jam_of[segment] == jam_of[culprit]).sorted()
      trend = @trend(@routes[each.commute - 1], jam)
      named = @named_crashes(jam, sharing)
      lines.push("{sharing} at {culprit} in {jam} by {named}: {each.time}, {delay} s late, {trend}")
    }
  }

  lines + unjudged
}

// Those going on in the jam, or where one of these commutes has just left it.
fn City.named_crashes(self, jam: [Int], commutes: [Int]) -> List<Int> {
  ids_up_to(@crashes.size).filter(id => {
    Crash { segment, start, end, .. } = @crashes[id - 1]
    is_ahead = commutes.any(commute => {
      route = @routes[commute - 1]
      route.find(segment) is some(at) and at > 0 and jam.has(route[at - 1])
    })

    start <= nine_o_clock < end and (jam.has(segment) or is_ahead)
  })
}

// Returns the ids of each closure's segments, incidents and commutes.
pub fn City.expected_closures(self) -> List<(List<Int>, List<Int>, List<Int>)> {
  closed = ids_up_to(@last_segment()).filter(segment => @is_closed(segment))
  run_of = @jam_numbers(Set.of(closed))
  closures = closed.filter(first => run_of[first] == first).map(first => {
    run = closed.filter(segment => run_of[segment] == first)
    causes = ids_up_to(@crashes.size).filter(id => {
      run.has(@crashes[id - 1].segment) and @crashes[id - 1].closes_at(nine_o_clock)
    })

    (run, causes, ids_up_to(@routes.size).filter(id => @routes[id - 1].any(each => run.has(each))))
  })

  closures.sorted_by(closure => -closure.2.size)
}

pub fn ids_up_to(last: Int) -> List<Int> { List.filled_by(last, i => i + 1) }

// Words what /normal says of leaving at nine. If it has ranges, this also returns its days'
// seconds.
pub fn City.expected_normal(self, route: [Int]) -> (Text, List<Int>?) {
  days = @journeys(route)
  journeys = totals(days)
  snapshots = totals(@usable_days(nine_o_clock, at => @past_snapshot(route, at, today: none)))
  if journeys.size < 5 or snapshots.size < 5 { return ("too_little_history", none) }

  is_mixed = days.any(day => @kind(day.at.floor_div(day_seconds)) != @kind(0))
  kind = if is_mixed { "working" } else { @kind(0) }
  ("{kind}, {days.size} days: {range_of(journeys)} and {range_of(snapshots)}", journeys)
}

// Words what /now says of a route.
pub fn City.expected_now(self, route: [Int]) -> Text {
  closed = route.filter(segment => @is_closed(segment))
  if not closed.is_empty() { return "closed at {closed}" }

  part = @measured_part(route)
  silent = route.filter(segment => @is_silent(segment))
  usual = @usual_for(route) else {
    if not silent.is_empty() { return "stale at {silent}" }
    return "too_little_history: {@time_on(route)}"
  }

  found = examine(route, part, @latest_times(part, nine_o_clock) else panic("it's measured"), usual)
  clear = if silent.is_empty() { "usual" } else { "usual_where_measured" }
  status = if found.is_unusual { "unusual" } else { clear }
  "{status}: {@time_on(route)}, {found.delay} s late, normally {usual.range}"
}

fn range_of(values: [Int]) -> List<Int> { [10, 50, 90].map(percent => percentile(values, percent)) }

// Gives each segment the lowest number of any segment in its jam.
fn City.jam_numbers(self, jammed: Set<Int>) -> List<Int> {
  var numbers = List.filled_by(@last_segment() + 1, i => i)
  for _ in 0..@last_segment() {
    for route in @routes {
      for i in 1..route.size {
        (a, b) = (route[i - 1], route[i])
        if not (jammed.has(a) and jammed.has(b)) { continue }
        numbers[a] = min(numbers[a], numbers[b])
        numbers[b] = numbers[a]
      }
    }
  }

  numbers
}
