// A snapshot is a route's journey time at one moment: the sum of its segments' current readings.
import ./reading { Reading }

pub type Snapshot {
  pub readonly at: Moment,
  pub readonly readings: List<Reading>,
  pub readonly seconds: Int,
}
  claim @seconds == @readings.sum(each => each.seconds)
  claim every each in @readings { 0s <= @at - each.observed_at <= 10m }

pub fn Snapshot.route(self) -> List<Int> { @readings.map(each => each.segment_id) }

pub fn Snapshot.ages(self) -> List<Duration> { @readings.map(each => each.age_at(@at)) }

pub spec fn Snapshot.is_of(self, route: [Int], at: Moment) -> Bool {
  @at == at
    and @readings.size == route.size
    and every i, each in @readings { each.segment_id == route[i] }
}

pub fn Snapshot.has(self, segment_id: Int) -> Bool {
  @readings.any(each => each.segment_id == segment_id)
}

// Returns the segments that this measured part of a route leaves out, in driving order.
pub fn Snapshot.silent_on(self, route: [Int]) -> List<Int> {
  claim every id: Int {
    result.has(id) == (route.has(id) and every each in @readings { each.segment_id != id })
  }

  claim result.is_empty() == every id in route { @has(id) }
  claim if result.is_empty() and @is_part_of(route, @at) { @is_of(route, @at) }

  route.filter(id => not @has(id))
}

// It has some or all of the route's segments, in driving order.
pub spec fn Snapshot.is_part_of(self, route: [Int], at: Moment) -> Bool {
  @is_of(route.filter(id => @has(id)), at)
}

// Returns the snapshot of as much of the route as has a current reading among those found.
pub fn Snapshot.of(route: [Int], at: Moment, found: [Reading]) -> Snapshot {
  claim result.is_part_of(route, at) and every each in result.readings { found.has(each) }
  claim every id in route {
    result.has(id) == any each in found { reading.is_usable(each, id, at) }
  }

  readings = route.filter_map(id => current_among(found, id, at))
  seconds = readings.sum(each => each.seconds)
  Snapshot { at, readings, seconds }
}

fn current_among(found: [Reading], segment_id: Int, at: Moment) -> Reading? {
  found.first_where(each => each.segment_id == segment_id and each.is_current(at))
}

// Returns the whole route's snapshot at each of these moments, unless it has a gap then. `found`
// has the readings for each moment, and may have other routes' too.
pub fn without_gaps(route: [Int], moments: [Moment], found: [List<Reading>]) -> List<Snapshot> {
  require found.size == moments.size
  claim every day in result { moments.has(day.at) and day.is_of(route, day.at) }
  claim every day in result {
    any i, at in moments { day == Snapshot.of(route, at, found[i]) }
  }

  claim every i, at in moments {
    if covers(found[i], route, at) { result.has(Snapshot.of(route, at, found[i])) }
  }

  var days = List<Snapshot>()
  for i, at in moments {
    day = Snapshot.of(route, at, found[i])
    if day.readings.size == route.size { days.push(day) }
  }

  days
}

spec fn covers(found: [Reading], route: [Int], at: Moment) -> Bool {
  every id in route {
    any each in found { reading.is_usable(each, id, at) }
  }
}
