// Says whether the jam behind a delay is easing.
import json { Json }
import ./jam
import ./snapshot { Snapshot }
import ./verdict { Verdict }

pub type Trend = easing | steady | worsening | unknown
pub Trend is Json

// This is longer than a reading stays current, so no reading is ever compared with itself.
pub const look_back = 15m

pub proof fn no_reading_is_compared_with_itself(earlier: Snapshot, now: Snapshot) {
  require now.at - earlier.at == look_back
  claim every each in earlier.readings { not now.readings.has(each) }
}

// A route's snapshot a quarter of an hour ago, and what its own verdict had as jammed then.
pub data Earlier { taken: Snapshot, jammed_ids: List<Int> }

// Compares a route's snapshots over the queue that it shares with a place's jam, so that other
// traffic on the route doesn't count. A silent segment is on the route, but in neither snapshot.
pub fn between(
  route: List<Int>,
  earlier: Earlier?,
  now: Snapshot,
  judged: Verdict,
  jam_ids: [Int],
) -> Trend {
  claim if earlier is some(then) {
    watched = queue_of(route, then, judged, jam_ids)
    describes(result, time_through(watched, then.taken), time_through(watched, now))
  } else {
    result is :unknown
  }

  before = earlier else return :unknown
  queue = queue_of(route, before, judged, jam_ids)
  of_change(seconds_in(queue, before.taken), seconds_in(queue, now))
}

// A queue often eases by getting shorter, so it's taken as long as it has been.
fn queue_of(route: List<Int>, earlier: Earlier, judged: Verdict, jam_ids: [Int]) -> Set<Int> {
  spec ever_jammed = jam_ids + judged.jammed_ids + earlier.jammed_ids

  // It's each whole run that has one of the jam's segments, and no more.
  claim covers_jam(result, jam_ids, route, ever_jammed)
  claim every other: Set<Int> {
    if covers_jam(other, jam_ids, route, ever_jammed) {
      every id in result { other.has(id) }
    }
  }

  links = jam.links_on([route], jam_ids + judged.jammed_ids + earlier.jammed_ids)
  var queue = Set<Int>()
  for id in route {
    invariant jam.is_whole(queue, links)

    if jam_ids.has(id) and not queue.has(id) { queue.add_all(jam.around(id, links)) }
  }

  queue
}

fn seconds_in(queue: Set<Int>, taken: Snapshot) -> Int {
  claim result == time_through(queue, taken)

  taken.readings.filter(each => queue.has(each.segment_id)).sum(each => each.seconds)
}

// A change of under 30 seconds, or under a twentieth, is only noise.
fn of_change(before: Int, after: Int) -> Trend {
  claim describes(result, before, after)

  change = (after - before).abs()
  if change < 30 or 20 * change < before { return :steady }
  if after < before { :easing } else { :worsening }
}

spec fn covers_jam(queue: Set<Int>, jam_ids: [Int], route: List<Int>, jammed: [Int]) -> Bool {
  (every id in route {
    if jam_ids.has(id) { queue.has(id) }
  }) and jam.cuts_no_queue(queue, [route], jammed)
}

spec fn time_through(queue: Set<Int>, taken: Snapshot) -> Int {
  taken.readings.sum(each => if queue.has(each.segment_id) { each.seconds } else { 0 })
}

spec fn describes(trend: Trend, before: Int, after: Int) -> Bool {
  has_fallen = after <= before - 30 and 20 * after <= 19 * before
  has_risen = after >= before + 30 and 20 * after >= 21 * before
  match trend {
    :easing => has_fallen
    :worsening => has_risen
    :steady => not has_fallen and not has_risen
    :unknown => false
  }
}

expect of_change(100, 71) == :steady and of_change(100, 70) == :easing
expect of_change(100, 129) == :steady and of_change(100, 130) == :worsening
expect of_change(2000, 1901) == :steady and of_change(2000, 1900) == :easing
