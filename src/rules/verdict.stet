// Decides whether a route's current time is unusual enough to mention, and which segment to blame.
import ./normal { Normal }
import ./range { Range }
import ./snapshot { Snapshot }

pub data Verdict {
  is_unusual: Bool,
  delay_seconds: Int,   // beyond the typical time
  excess_seconds: Int,  // beyond the top of the normal range
  culprit_id: Int,
  // The segments that are well above their own ranges, the culprit of an unusual delay, and the
  // short slow stretches between those.
  jammed_ids: List<Int>,
}

// To be worth airtime, a journey has to be above its range by this, and by a tenth of its length.
const min_excess_seconds = 120

// A segment that's above its own range by less than this doesn't stand out from the others.
const min_blamed_seconds = 30

// More slow segments in a row than this may just be heavy traffic between two separate queues.
const max_stretch_size = 3

pub fn judge(now: Snapshot, normal: Normal) -> Verdict {
  require not now.readings.is_empty()
  spec days = normal.samples
  spec road = compare_segments(now, normal)
  spec typical_seconds = max(normal.journeys.typical, normal.snapshots.typical)
  claim result.excess_seconds == now.seconds - max(normal.journeys.high, normal.snapshots.high)
  claim result.is_unusual
    == (result.excess_seconds >= 120 and 10 * result.excess_seconds >= typical_seconds)
  claim result.delay_seconds == now.seconds - typical_seconds
  claim now.readings.any(each => each.segment_id == result.culprit_id)
  claim any at, segment in road { segment.id == result.culprit_id and is_culprit(road, at) }
  claim if result.is_unusual { result.jammed_ids.has(result.culprit_id) }

  // No queue is cut in two, and nothing is jammed that isn't in one.
  claim lists_queues(
    result.jammed_ids,
    road,
    if result.is_unusual { result.culprit_id } else { none },
  )

  // A jam that's this bad on more than one day in ten is never unusual, whether it shows in the
  // past drives or only in the snapshots.
  claim if result.is_unusual {
    10 * days.count(day => day.journey.seconds >= now.seconds) <= days.size
      and 10 * days.count(day => day.snapshot.seconds >= now.seconds) <= days.size
  }

  // As a daily jam clears, every snapshot is longer than the drive turns out to be. Comparing with
  // the past drives alone would put that jam on air each morning.
  typical = max(normal.journeys.typical, normal.snapshots.typical)
  excess_seconds = now.seconds - max(normal.journeys.high, normal.snapshots.high)
  is_unusual = excess_seconds >= min_excess_seconds and 10 * excess_seconds >= typical

  // A day that was this bad was above its range, and few days are.
  prove if is_unusual {
    days.count(day => day.journey.seconds >= now.seconds)
        <= days.count(day => day.journey.seconds > normal.journeys.high)
      and days.count(day => day.snapshot.seconds >= now.seconds)
        <= days.count(day => day.snapshot.seconds > normal.snapshots.high)
  }

  compared = compare_segments(now, normal)
  culprit = compared[find_culprit(compared)]
  jammed_ids = find_jammed(compared, if is_unusual { culprit.id } else { none })

  Verdict {
    is_unusual,
    delay_seconds: now.seconds - typical,
    excess_seconds,
    culprit_id: culprit.id,
    jammed_ids,
  }
}

// A segment's current time, beside its own range for this time of day.
data Comparison { id: Int, seconds: Int, usual: Range }

fn compare_segments(now: Snapshot, normal: Normal) -> List<Comparison> {
  claim result.size == now.readings.size
  claim every i, segment in result {
    segment.id == now.readings[i].segment_id
      and segment.seconds == now.readings[i].seconds
      and segment.usual == Range.of(normal.samples.map(day => day.snapshot.readings[i].seconds))
  }

  List.filled_by(now.readings.size, i => Comparison {
    id: now.readings[i].segment_id,
    seconds: now.readings[i].seconds,
    usual: Range.of(normal.samples.map(sample => sample.snapshot.readings[i].seconds)),
  })
}

// Returns the position of the segment that's most responsible.
fn find_culprit(road: [Comparison]) -> Int {
  require not road.is_empty()
  claim 0 <= result < road.size and is_culprit(road, result)

  road.find_max_by(segment => segment.blame()) else panic("a route has a segment")
}

// The segment that's furthest above its own range is to blame, so one that's often slow isn't. If
// none stands out, it's the one that has lost the most time.
fn Comparison.blame(self) -> (Int, Int) {
  excess = @seconds - @usual.high
  (if excess >= min_blamed_seconds { excess } else { 0 }, @seconds - @usual.typical)
}

// This goes by proportion alone, so that a short segment in the middle of a queue is part of it.
fn Comparison.is_jammed_alone(self, blamed_id: Int?) -> Bool {
  5 * (@seconds - @usual.high) >= @usual.typical or blamed_id == @id
}

fn Comparison.is_slow(self) -> Bool { 10 * (@seconds - @usual.typical) >= @usual.typical }

// `blamed_id` is the culprit, if the delay is unusual.
fn find_jammed(road: [Comparison], blamed_id: Int?) -> List<Int> {
  claim lists_queues(result, road, blamed_id)

  var ids = List<Int>()
  for at, segment in road {
    if is_jammed(road, blamed_id, at) { ids.push(segment.id) }
  }

  ids
}

// A daily bottleneck's range already reaches queueing speed, so it seldom looks jammed alone. It's
// part of a queue if it's slow, and the queue is on both sides of it.
fn is_jammed(road: [Comparison], blamed_id: Int?, at: Int) -> Bool {
  require 0 <= at < road.size
  claim result == is_queued(road, blamed_id, at)

  if road[at].is_jammed_alone(blamed_id) { return true }
  before = road[..at].find_last_where(each => each.is_jammed_alone(blamed_id)) else return false
  ahead = road[at..].find_where(each => each.is_jammed_alone(blamed_id)) else return false
  stretch = road[before + 1..at + ahead]
  stretch.size <= max_stretch_size and stretch.all(each => each.is_slow())
}

// It's more to blame than each segment before it, and none after it is more to blame.
spec fn is_culprit(road: [Comparison], at: Int) -> Bool {
  0 <= at < road.size
    and (every i in 0..at { is_more_to_blame(road[at], road[i]) })
    and every i in at..road.size { not is_more_to_blame(road[i], road[at]) }
}

// Their ranges decide, if either is 30 seconds above its own. Otherwise, or in a tie, their medians
// do.
spec fn is_more_to_blame(one: Comparison, other: Comparison) -> Bool {
  (above, other_above) = (one.seconds - one.usual.high, other.seconds - other.usual.high)
  if max(above, other_above) >= 30 and above != other_above { return above > other_above }
  one.seconds - one.usual.typical > other.seconds - other.usual.typical
}

// `ids` has each segment that's in a queue, and no other.
spec fn lists_queues(ids: [Int], road: [Comparison], blamed_id: Int?) -> Bool {
  (every i, segment in road {
    if is_queued(road, blamed_id, i) { ids.has(segment.id) }
  })
    and every id in ids {
      any i, segment in road { segment.id == id and is_queued(road, blamed_id, i) }
    }
}

spec fn is_queued(road: [Comparison], blamed_id: Int?, at: Int) -> Bool {
  any first in 0..=at {
    any last in at..road.size { is_one_queue(road, blamed_id, first, last) }
  }
}

// Both ends are jammed in their own right, with at most three segments between them, each a tenth
// above its median. The ends may be the same segment.
spec fn is_one_queue(road: [Comparison], blamed_id: Int?, first: Int, last: Int) -> Bool {
  0 <= first <= last < road.size
    and last - first - 1 <= 3
    and is_queue_end(road[first], blamed_id)
    and is_queue_end(road[last], blamed_id)
    and every i in first + 1..last { 10 * road[i].seconds >= 11 * road[i].usual.typical }
}

spec fn is_queue_end(segment: Comparison, blamed_id: Int?) -> Bool {
  5 * segment.seconds >= 5 * segment.usual.high + segment.usual.typical or blamed_id == segment.id
}
