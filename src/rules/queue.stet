// Finds one route's queues, which are its runs of jammed segments. rules/jam joins them across
// routes.
import ./comparison { Comparison, Timing }

// More slow segments in a row than this may just be heavy traffic between two separate queues.
const max_stretch_size = 3

// `blamed_id` is the culprit, if the delay is unusual.
pub fn find_jammed(road: [Comparison], blamed_id: Int?) -> List<Int> {
  claim lists_queues(result, road, blamed_id)

  var ids = List<Int>()
  for at, segment in road {
    if is_jammed(road, blamed_id, at) { ids.push(segment.id) }
  }

  ids
}

// A daily bottleneck's range already reaches queueing speed, so it seldom looks jammed alone. It's
// part of a queue if it's slow, and the queue is on both sides of it.
pub fn is_jammed(road: [Comparison], blamed_id: Int?, at: Int) -> Bool {
  require 0 <= at < road.size
  claim result == is_queued(road, blamed_id, at)

  if is_jammed_alone(road[at], blamed_id) { return true }
  before = road[..at].find_last_where(each => is_jammed_alone(each, blamed_id)) else return false
  ahead = road[at..].find_where(each => is_jammed_alone(each, blamed_id)) else return false
  stretch = road[before + 1..at + ahead]
  stretch.size <= max_stretch_size and stretch.all(each => counts_as_slow(each))
}

// This goes by proportion alone, so that a short segment in the middle of a queue is part of it.
fn is_jammed_alone(segment: Comparison, blamed_id: Int?) -> Bool {
  Timing { seconds, usual } = segment.timing else return false
  5 * (seconds - usual.high) >= usual.typical or blamed_id == segment.id
}

fn counts_as_slow(segment: Comparison) -> Bool {
  Timing { seconds, usual } = segment.timing else return true
  10 * (seconds - usual.typical) >= usual.typical
}

// `ids` has each segment that's in a queue, and no other.
pub spec fn lists_queues(ids: [Int], road: [Comparison], blamed_id: Int?) -> Bool {
  (every i, segment in road {
    if is_queued(road, blamed_id, i) { ids.has(segment.id) }
  })
    and every id in ids {
      any i, segment in road { segment.id == id and is_queued(road, blamed_id, i) }
    }
}

pub spec fn is_queued(road: [Comparison], blamed_id: Int?, at: Int) -> Bool {
  any first in 0..=at {
    any last in at..road.size { is_one_queue(road, blamed_id, first, last) }
  }
}

// Both ends are jammed in their own right, with at most three segments between them, each silent or
// a tenth above its median. The ends may be the same segment.
spec fn is_one_queue(road: [Comparison], blamed_id: Int?, first: Int, last: Int) -> Bool {
  0 <= first <= last < road.size
    and last - first - 1 <= 3
    and is_queue_end(road[first], blamed_id)
    and is_queue_end(road[last], blamed_id)
    and every i in first + 1..last {
      if road[i].timing is some(time) { 10 * time.seconds >= 11 * time.usual.typical }
    }
}

spec fn is_queue_end(segment: Comparison, blamed_id: Int?) -> Bool {
  time = segment.timing else return false
  5 * time.seconds >= 5 * time.usual.high + time.usual.typical or blamed_id == segment.id
}
