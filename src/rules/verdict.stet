// Decides whether a route's current time is unusual enough to mention, and which segment to blame.
import ./normal { Baseline, JourneyRange, SnapshotRange }
import ./range { Range }
import ./reading { Reading }
import ./snapshot { Snapshot }

pub data Verdict {
  is_unusual: Bool,
  delay_seconds: Int,   // beyond the typical time
  excess_seconds: Int,  // beyond the top of the normal range
  culprit_id: Int,
  // The segments that are well above their own ranges, the culprit of an unusual delay, and the
  // short slow stretches between those.
  jammed_ids: List<Int>,
}

// To be worth airtime, a journey has to be above its range by this, and by a tenth of its length.
const min_excess_seconds = 120

// A queue or a lone segment that weighs less than this doesn't stand out from the others.
const min_blamed_seconds = 30

// More slow segments in a row than this may just be heavy traffic between two separate queues.
const max_stretch_size = 3

// `now` and `usual` are of the route's measured part, which may be all of it.
pub fn judge(route: [Int], now: Snapshot, usual: Baseline) -> Verdict {
  require route.any(id => now.has(id))
  spec days = usual.days
  spec road = compare_segments(route, now, usual)
  claim result.excess_seconds == now.seconds - usual.range.high
  claim result.is_unusual
    == (result.excess_seconds >= 120 and 10 * result.excess_seconds >= usual.range.typical)
  claim result.delay_seconds == now.seconds - usual.range.typical
  claim now.readings.any(each => each.segment_id == result.culprit_id)
  claim any at, segment in road {
    segment.id == result.culprit_id and is_culprit(road, weigh(road), at)
  }

  claim if result.is_unusual { result.jammed_ids.has(result.culprit_id) }

  // No queue is cut in two, and nothing is jammed that isn't in one.
  claim lists_queues(
    result.jammed_ids,
    road,
    if result.is_unusual { result.culprit_id } else { none },
  )

  // A jam that's this bad on more than one day in ten is never unusual.
  claim if result.is_unusual {
    10 * days.count(day => day.seconds >= now.seconds) <= days.size
  }

  Range { typical, high, .. } = usual.range
  excess_seconds = now.seconds - high
  is_unusual = excess_seconds >= min_excess_seconds and 10 * excess_seconds >= typical

  // A day that was this bad was above its range, and few days are.
  prove if is_unusual {
    days.count(day => day.seconds >= now.seconds) <= days.count(day => day.seconds > high)
  }

  compared = compare_segments(route, now, usual)
  culprit = compared[find_culprit(compared)]
  jammed_ids = find_jammed(compared, if is_unusual { culprit.id } else { none })

  Verdict {
    is_unusual,
    delay_seconds: now.seconds - typical,
    excess_seconds,
    culprit_id: culprit.id,
    jammed_ids,
  }
}

// A whole commute's daily jam is never unusual, whether it shows in the past journeys or only in
// the snapshots.
pub proof fn daily_jam_is_never_unusual(
  route: [Int],
  now: Snapshot,
  usual: Baseline,
  snapshots: SnapshotRange,
  journeys: JourneyRange,
) {
  require route.any(id => now.has(id)), usual.is_from(snapshots, journeys)

  claim if judge(route, now, usual) returns _ and judge(route, now, usual).is_unusual {
    10 * journeys.days.count(journey => journey.seconds >= now.seconds) <= journeys.days.size
      and 10 * snapshots.days.count(day => day.seconds >= now.seconds) <= snapshots.days.size
  }

  // A day that was this bad was above its range, and few days are.
  prove if now.seconds > usual.range.high {
    journeys.days.count(journey => journey.seconds >= now.seconds)
      <= journeys.days.count(journey => journey.seconds > journeys.range.high)
  }
}

// A segment's current reading, and the range of its own past snapshots, if it has enough days.
pub data Alone { now: Reading, usual: SnapshotRange? }

// Returns what's jammed on a route that can't be judged, where nothing is blamed. A segment that
// isn't in `known` is silent. One with too few days is neither jammed nor slow, so no queue crosses
// it.
pub fn jammed_apart(route: [Int], known: Map<Int, Alone>) -> List<Int> {
  claim every id: Int { result.has(id) == is_jammed_apart(id, route, known) }

  road = route.map(id => compare_alone(id, known))
  parts = road.split_where(each => has_too_few_days(each.id, known))
  var ids = List<Int>()
  for at, part in parts {
    invariant every id: Int {
      ids.has(id) == any done in parts[..at] { is_jammed_in(id, done) }
    }

    ids.append(find_jammed(part, none))
  }

  ids
}

fn has_too_few_days(id: Int, known: Map<Int, Alone>) -> Bool {
  known.get(id) is some(alone) and alone.usual is none
}

// A segment's current time, beside its own range for this time of day.
data Timing { seconds: Int, usual: Range }

// A silent segment has no timing, but keeps its position on the road.
data Comparison { id: Int, timing: Timing? }

fn compare_segments(route: [Int], now: Snapshot, usual: Baseline) -> List<Comparison> {
  claim result.size == route.size
  claim every i, segment in result {
    segment.id == route[i]
      and segment.timing == timing_of(route[i], now, usual)
      and (segment.timing is not none) == now.has(route[i])
  }

  route.map(id => Comparison { id, timing: timing_of(id, now, usual) })
}

fn timing_of(id: Int, now: Snapshot, usual: Baseline) -> Timing? {
  claim if result is some(time) {
    now.readings.find_where(each => each.segment_id == id) is some(i)
      and time.seconds == now.readings[i].seconds
      and time.usual == Range.of(usual.days.map(day => day.readings[i].seconds))
  } else {
    not now.has(id)
  }

  at = try now.readings.find_where(each => each.segment_id == id)
  Timing {
    seconds: now.readings[at].seconds,
    usual: Range.of(usual.days.map(day => day.readings[at].seconds)),
  }
}

fn compare_alone(id: Int, known: Map<Int, Alone>) -> Comparison {
  claim result.id == id
  claim (result.timing is none) == (not known.has(id) or has_too_few_days(id, known))
  claim if result.timing is some(time) {
    known.get(id) is some(alone)
      and time.seconds == alone.now.seconds
      and alone.usual is some(learned)
      and time.usual == learned.range
  }

  if known.get(id) is some(alone) and alone.usual is some(usual) {
    Comparison { id, timing: Timing { seconds: alone.now.seconds, usual: usual.range } }
  } else {
    Comparison { id, timing: none }
  }
}

// Returns the position of the segment that's most responsible.
fn find_culprit(road: [Comparison]) -> Int {
  require road.any(each => each.timing is not none)
  claim 0 <= result < road.size and is_culprit(road, weigh(road), result)
  claim road[result].timing is not none

  // A bottleneck that's no worse than it often is never takes the blame from what stands out.
  claim if weigh(road).any(weight => weight >= 30) { is_above_range(road[result]) }

  weights = weigh(road)
  prove every at, weight in weights {
    if weight > 0 {
      any i, other in road { weights[i] == weight and is_above_range(other) }
    }
  } by {
    weight_has_a_cause(road, weights, at)
  }

  blames = List.filled_by(road.size, at => road[at].blame(weights[at]))
  blames.find_max_by(blame => blame) else panic("a route has a segment")
}

// The heaviest queue is to blame, and within it the segment that's furthest above its own range, so
// one that's often slow isn't. If none stands out, it's the segment that has lost the most time. A
// silent segment comes below them all.
fn Comparison.blame(self, weight: Int) -> (Int, Int, Int) {
  Timing { seconds, usual } = @timing else return (-1, 0, 0)
  lost = seconds - usual.typical
  if weight >= min_blamed_seconds { (weight, seconds - usual.high, lost) } else { (0, 0, lost) }
}

// Gives each segment the weight of its queue, or its own if it's in none.
fn weigh(road: [Comparison]) -> List<Int> {
  claim result.size == road.size and every at, weight in result { is_weight_at(road, at, weight) }

  List.filled_by(road.size, at => weight_at(road, at))
}

fn weight_at(road: [Comparison], at: Int) -> Int {
  require 0 <= at < road.size
  claim is_weight_at(road, at, result)

  var start = at, end = at + 1
  if is_jammed(road, none, at) {
    while start > 0 and is_jammed(road, none, start - 1) { start -= 1 }
    while end < road.size and is_jammed(road, none, end) { end += 1 }
  }

  prove is_weighed_together(road, start, end)
  road[start..end].sum(each => each.own_weight())
}

fn Comparison.own_weight(self) -> Int {
  Timing { seconds, usual } = @timing else return 0
  max(seconds - usual.high, 0)
}

// This goes by proportion alone, so that a short segment in the middle of a queue is part of it.
fn Comparison.is_jammed_alone(self, blamed_id: Int?) -> Bool {
  Timing { seconds, usual } = @timing else return false
  5 * (seconds - usual.high) >= usual.typical or blamed_id == @id
}

fn Comparison.counts_as_slow(self) -> Bool {
  Timing { seconds, usual } = @timing else return true
  10 * (seconds - usual.typical) >= usual.typical
}

// `blamed_id` is the culprit, if the delay is unusual.
fn find_jammed(road: [Comparison], blamed_id: Int?) -> List<Int> {
  claim lists_queues(result, road, blamed_id)

  var ids = List<Int>()
  for at, segment in road {
    if is_jammed(road, blamed_id, at) { ids.push(segment.id) }
  }

  ids
}

// A daily bottleneck's range already reaches queueing speed, so it seldom looks jammed alone. It's
// part of a queue if it's slow, and the queue is on both sides of it.
fn is_jammed(road: [Comparison], blamed_id: Int?, at: Int) -> Bool {
  require 0 <= at < road.size
  claim result == is_queued(road, blamed_id, at)

  if road[at].is_jammed_alone(blamed_id) { return true }
  before = road[..at].find_last_where(each => each.is_jammed_alone(blamed_id)) else return false
  ahead = road[at..].find_where(each => each.is_jammed_alone(blamed_id)) else return false
  stretch = road[before + 1..at + ahead]
  stretch.size <= max_stretch_size and stretch.all(each => each.counts_as_slow())
}

// It's more to blame than each segment before it, and none after it is more to blame.
spec fn is_culprit(road: [Comparison], weights: [Int], at: Int) -> Bool {
  0 <= at < road.size
    and weights.size == road.size
    and (every i in 0..at { is_more_to_blame(road[at], weights[at], road[i], weights[i]) })
    and every i in at..road.size {
      not is_more_to_blame(road[i], weights[i], road[at], weights[at])
    }
}

// If either weighs 30 seconds, their weights decide, and then their ranges. Otherwise, or in a tie,
// their medians do.
spec fn is_more_to_blame(
  one: Comparison,
  weight: Int,
  other: Comparison,
  other_weight: Int,
) -> Bool {
  here = one.timing else return false
  there = other.timing else return true
  (above, other_above) = (here.seconds - here.usual.high, there.seconds - there.usual.high)
  if max(weight, other_weight) >= 30 {
    if weight != other_weight { return weight > other_weight }
    if above != other_above { return above > other_above }
  }

  here.seconds - here.usual.typical > there.seconds - there.usual.typical
}

spec fn is_weight_at(road: [Comparison], at: Int, weight: Int) -> Bool {
  any start in 0..=at {
    any end in at + 1..=road.size {
      is_weighed_together(road, start, end) and weight == seconds_above(road[start..end])
    }
  }
}

// It's a whole queue, as it is before any segment is blamed, or one segment that's in no queue.
spec fn is_weighed_together(road: [Comparison], start: Int, end: Int) -> Bool {
  if not is_queued(road, none, start) { return end == start + 1 }
  (every i in start..end { is_queued(road, none, i) })
    and (start == 0 or not is_queued(road, none, start - 1))
    and (end == road.size or not is_queued(road, none, end))
}

spec fn seconds_above(segments: [Comparison]) -> Int {
  segments.sum(each => if each.timing is some(time) and time.seconds > time.usual.high {
    time.seconds - time.usual.high
  } else {
    0
  })
}

spec fn is_above_range(segment: Comparison) -> Bool {
  segment.timing is some(time) and time.seconds > time.usual.high
}

proof fn weight_has_a_cause(road: [Comparison], weights: [Int], at: Int) {
  require weights.size == road.size, 0 <= at < road.size
  require every i, weight in weights { is_weight_at(road, i, weight) }
  claim if weights[at] > 0 {
    any i, other in road { weights[i] == weights[at] and is_above_range(other) }
  }

  prove every start in 0..=at {
    every end in at + 1..=road.size {
      if is_weighed_together(road, start, end) {
        every i in start..end { weights[i] == seconds_above(road[start..end]) }
      }
    }
  }
}

pub spec fn is_jammed_apart(id: Int, route: [Int], known: Map<Int, Alone>) -> Bool {
  road = route.map(each => compare_alone(each, known))
  any part in road.split_where(each => has_too_few_days(each.id, known)) { is_jammed_in(id, part) }
}

spec fn is_jammed_in(id: Int, road: [Comparison]) -> Bool {
  any i, segment in road { segment.id == id and is_queued(road, none, i) }
}

// `ids` has each segment that's in a queue, and no other.
spec fn lists_queues(ids: [Int], road: [Comparison], blamed_id: Int?) -> Bool {
  (every i, segment in road {
    if is_queued(road, blamed_id, i) { ids.has(segment.id) }
  })
    and every id in ids {
      any i, segment in road { segment.id == id and is_queued(road, blamed_id, i) }
    }
}

spec fn is_queued(road: [Comparison], blamed_id: Int?, at: Int) -> Bool {
  any first in 0..=at {
    any last in at..road.size { is_one_queue(road, blamed_id, first, last) }
  }
}

// Both ends are jammed in their own right, with at most three segments between them, each silent or
// a tenth above its median. The ends may be the same segment.
spec fn is_one_queue(road: [Comparison], blamed_id: Int?, first: Int, last: Int) -> Bool {
  0 <= first <= last < road.size
    and last - first - 1 <= 3
    and is_queue_end(road[first], blamed_id)
    and is_queue_end(road[last], blamed_id)
    and every i in first + 1..last {
      if road[i].timing is some(time) { 10 * time.seconds >= 11 * time.usual.typical }
    }
}

spec fn is_queue_end(segment: Comparison, blamed_id: Int?) -> Bool {
  time = segment.timing else return false
  5 * time.seconds >= 5 * time.usual.high + time.usual.typical or blamed_id == segment.id
}
