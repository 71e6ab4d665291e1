// Picks the segment that's most responsible for a route's delay.
import ./comparison { Comparison, Timing }
import ./queue { is_jammed, is_queued }

// A queue or a lone segment that weighs less than this doesn't stand out from the others.
const min_blamed_seconds = 30

// Returns the position of the segment that's most responsible.
pub fn find_culprit(road: [Comparison]) -> Int {
  require road.any(each => each.timing is not none)
  claim 0 <= result < road.size and is_culprit(road, weigh(road), result)
  claim road[result].timing is not none

  // A bottleneck that's no worse than it often is never takes the blame from what stands out.
  claim if weigh(road).any(weight => weight >= 30) { is_above_range(road[result]) }

  weights = weigh(road)
  prove every at, weight in weights {
    if weight > 0 {
      any i, other in road { weights[i] == weight and is_above_range(other) }
    }
  } by {
    weight_has_a_cause(road, weights, at)
  }

  blames = List.filled_by(road.size, at => Blame.of(road[at], weights[at]))
  blames.find_max_by(blame => blame) else panic("a route has a segment")
}

// The heaviest queue is to blame, and within it the segment that's furthest above its own range, so
// one that's often slow isn't. If none stands out, it's the segment that has lost the most time. A
// silent segment comes below them all. The fields are compared in order.
data Blame { is_measured: Bool, weight: Int = 0, above_range: Int = 0, above_median: Int = 0 }
Blame is Ordered

fn Blame.of(segment: Comparison, weight: Int) -> Blame {
  Timing { seconds, usual } = segment.timing else return Blame { is_measured: false }
  above_median = seconds - usual.typical
  if weight < min_blamed_seconds { return Blame { is_measured: true, above_median } }
  Blame { is_measured: true, weight, above_range: seconds - usual.high, above_median }
}

// Gives each segment the weight of its queue, or its own if it's in none.
pub fn weigh(road: [Comparison]) -> List<Int> {
  claim result.size == road.size and every at, weight in result { is_weight_at(road, at, weight) }

  List.filled_by(road.size, at => weight_at(road, at))
}

fn weight_at(road: [Comparison], at: Int) -> Int {
  require 0 <= at < road.size
  claim is_weight_at(road, at, result)

  var start = at, end = at + 1
  if is_jammed(road, none, at) {
    while start > 0 and is_jammed(road, none, start - 1) { start -= 1 }
    while end < road.size and is_jammed(road, none, end) { end += 1 }
  }

  prove is_weighed_together(road, start, end)
  road[start..end].sum(each => own_weight(each))
}

fn own_weight(segment: Comparison) -> Int {
  Timing { seconds, usual } = segment.timing else return 0
  max(seconds - usual.high, 0)
}

// It's more to blame than each segment before it, and none after it is more to blame.
pub spec fn is_culprit(road: [Comparison], weights: [Int], at: Int) -> Bool {
  0 <= at < road.size
    and weights.size == road.size
    and (every i in 0..at { is_more_to_blame(road[at], weights[at], road[i], weights[i]) })
    and every i in at..road.size {
      not is_more_to_blame(road[i], weights[i], road[at], weights[at])
    }
}

// If either weighs 30 seconds, their weights decide, and then their ranges. Otherwise, or in a tie,
// their medians do.
spec fn is_more_to_blame(
  one: Comparison,
  weight: Int,
  other: Comparison,
  other_weight: Int,
) -> Bool {
  here = one.timing else return false
  there = other.timing else return true
  (above, other_above) = (here.seconds - here.usual.high, there.seconds - there.usual.high)
  if max(weight, other_weight) >= 30 {
    if weight != other_weight { return weight > other_weight }
    if above != other_above { return above > other_above }
  }

  here.seconds - here.usual.typical > there.seconds - there.usual.typical
}

spec fn is_weight_at(road: [Comparison], at: Int, weight: Int) -> Bool {
  any start in 0..=at {
    any end in at + 1..=road.size {
      is_weighed_together(road, start, end) and weight == seconds_above(road[start..end])
    }
  }
}

// It's a whole queue, as it is before any segment is blamed, or one segment that's in no queue.
spec fn is_weighed_together(road: [Comparison], start: Int, end: Int) -> Bool {
  if not is_queued(road, none, start) { return end == start + 1 }
  (every i in start..end { is_queued(road, none, i) })
    and (start == 0 or not is_queued(road, none, start - 1))
    and (end == road.size or not is_queued(road, none, end))
}

spec fn seconds_above(segments: [Comparison]) -> Int {
  segments.sum(each => if each.timing is some(time) and time.seconds > time.usual.high {
    time.seconds - time.usual.high
  } else {
    0
  })
}

spec fn is_above_range(segment: Comparison) -> Bool {
  segment.timing is some(time) and time.seconds > time.usual.high
}

proof fn weight_has_a_cause(road: [Comparison], weights: [Int], at: Int) {
  require weights.size == road.size, 0 <= at < road.size
  require every i, weight in weights { is_weight_at(road, i, weight) }
  claim if weights[at] > 0 {
    any i, other in road { weights[i] == weights[at] and is_above_range(other) }
  }

  prove every start in 0..=at {
    every end in at + 1..=road.size {
      if is_weighed_together(road, start, end) {
        every i in start..end { weights[i] == seconds_above(road[start..end]) }
      }
    }
  }
}
