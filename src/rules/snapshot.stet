// A snapshot is a route's journey time at one moment: the sum of its segments' current readings.
import ./reading { Reading }

pub type Snapshot {
  pub readonly at: Moment,
  pub readonly readings: List<Reading>,
  pub readonly seconds: Int,
}
  claim @seconds == @readings.sum(each => each.seconds)
  claim every each in @readings { 0s <= @at - each.observed_at <= 10m }

pub fn Snapshot.route(self) -> List<Int> { @readings.map(each => each.segment_id) }

pub fn Snapshot.ages(self) -> List<Duration> { @readings.map(each => each.age_at(@at)) }

pub spec fn Snapshot.is_of(self, route: [Int], at: Moment) -> Bool {
  @at == at
    and @readings.size == route.size
    and every i, each in @readings { each.segment_id == route[i] }
}

pub fn Snapshot.has(self, segment_id: Int) -> Bool {
  @readings.any(each => each.segment_id == segment_id)
}

// Returns the route's segments that it has no reading for, in driving order.
pub fn Snapshot.gaps_on(self, route: [Int]) -> List<Int> {
  claim every id: Int {
    result.has(id) == (route.has(id) and every each in @readings { each.segment_id != id })
  }

  claim result.is_empty() == every id in route { @has(id) }
  claim if result.is_empty() and @is_part_of(route, @at) { @is_of(route, @at) }

  route.filter(id => not @has(id))
}

// It has some or all of the route's segments, in driving order.
pub spec fn Snapshot.is_part_of(self, route: [Int], at: Moment) -> Bool {
  @is_of(route.filter(id => @has(id)), at)
}

// Returns the snapshot of as much of the route as has a current reading among those found.
pub fn measure_part(route: [Int], at: Moment, found: [Reading]) -> Snapshot {
  claim result.is_part_of(route, at) and every each in result.readings { found.has(each) }
  claim every id in route {
    result.has(id) == any each in found { reading.is_usable(each, id, at) }
  }

  readings = route.filter_map(id => current_among(found, id, at))
  seconds = readings.sum(each => each.seconds)
  Snapshot { at, readings, seconds }
}

fn current_among(found: [Reading], segment_id: Int, at: Moment) -> Reading? {
  found.first_where(each => each.segment_id == segment_id and each.is_current(at))
}

// `stale` has the segments that have no current reading.
pub type Measured = current(Snapshot) | stale(List<Int>)

pub fn Measured.snapshot(self) -> Snapshot? {
  if self is :current(taken) { taken } else { none }
}

// `latest` has the latest reading of each of the route's segments, if it has any.
pub fn measure(route: [Int], at: Moment, latest: [Reading?]) -> Measured {
  require latest.size == route.size
  claim (result is :current(_))
    == every i in 0..route.size { reading.is_usable(latest[i], route[i], at) }
  claim if result is :current(taken) {
    taken.at == at
      and taken.readings.size == route.size
      and every i, each in taken.readings { latest[i] == each and each.segment_id == route[i] }
  }

  claim if result is :stale(ids) {
    (every i, id in route { ids.has(id) or reading.is_usable(latest[i], id, at) })
      and every id in ids {
        any i in 0..route.size { route[i] == id and not reading.is_usable(latest[i], id, at) }
      }
  }

  var readings = List<Reading>(), stale = List<Int>()
  for i, segment_id in route {
    if latest[i] is some(found) and found.segment_id == segment_id and found.is_current(at) {
      readings.push(found)
    } else {
      stale.push(segment_id)
    }
  }

  if not stale.is_empty() { return :stale(stale) }
  seconds = readings.sum(each => each.seconds)
  :current(Snapshot { at, readings, seconds })
}
