// Decides whether a route's current time is unusual enough to mention.
import ./blame { find_culprit, is_culprit, weigh }
import ./comparison { compare_segments }
import ./normal { Baseline, JourneyRange, SnapshotRange }
import ./queue { find_jammed, lists_queues }
import ./range { Range }
import ./snapshot { Snapshot }

pub data Verdict {
  is_unusual: Bool,
  delay_seconds: Int,   // beyond the typical time
  excess_seconds: Int,  // beyond the top of the normal range
  culprit_id: Int,
  // The segments that are well above their own ranges, the culprit of an unusual delay, and the
  // short slow stretches between those.
  jammed_ids: List<Int>,
}

// To be worth airtime, a journey has to be above its range by this, and by a tenth of its length.
const min_excess_seconds = 120

// `now` and `usual` are of the route's measured part, which may be all of it.
pub fn judge(route: [Int], now: Snapshot, usual: Baseline) -> Verdict {
  require route.any(id => now.has(id))
  spec days = usual.days
  spec road = compare_segments(route, now, usual)
  claim result.excess_seconds == now.seconds - usual.range.high
  claim result.is_unusual
    == (result.excess_seconds >= 120 and 10 * result.excess_seconds >= usual.range.typical)
  claim result.delay_seconds == now.seconds - usual.range.typical
  claim now.readings.any(each => each.segment_id == result.culprit_id)
  claim any at, segment in road {
    segment.id == result.culprit_id and is_culprit(road, weigh(road), at)
  }

  claim if result.is_unusual { result.jammed_ids.has(result.culprit_id) }

  // No queue is cut in two, and nothing is jammed that isn't in one.
  claim lists_queues(
    result.jammed_ids,
    road,
    if result.is_unusual { result.culprit_id } else { none },
  )

  // A jam that's this bad on more than one day in ten is never unusual.
  claim if result.is_unusual {
    10 * days.count(day => day.seconds >= now.seconds) <= days.size
  }

  Range { typical, high, .. } = usual.range
  excess_seconds = now.seconds - high
  is_unusual = excess_seconds >= min_excess_seconds and 10 * excess_seconds >= typical

  // A day that was this bad was above its range, and few days are.
  prove if is_unusual {
    days.count(day => day.seconds >= now.seconds) <= days.count(day => day.seconds > high)
  }

  compared = compare_segments(route, now, usual)
  culprit = compared[find_culprit(compared)]
  jammed_ids = find_jammed(compared, if is_unusual { culprit.id } else { none })

  Verdict {
    is_unusual,
    delay_seconds: now.seconds - typical,
    excess_seconds,
    culprit_id: culprit.id,
    jammed_ids,
  }
}

// A whole commute's daily jam is never unusual, whether it shows in the past journeys or only in
// the snapshots.
pub proof fn daily_jam_is_never_unusual(
  route: [Int],
  now: Snapshot,
  usual: Baseline,
  snapshots: SnapshotRange,
  journeys: JourneyRange,
) {
  require route.any(id => now.has(id)), usual.is_from(snapshots, journeys)

  claim if judge(route, now, usual) returns _ and judge(route, now, usual).is_unusual {
    10 * journeys.days.count(journey => journey.seconds >= now.seconds) <= journeys.days.size
      and 10 * snapshots.days.count(day => day.seconds >= now.seconds) <= snapshots.days.size
  }

  // A day that was this bad was above its range, and few days are.
  prove if now.seconds > usual.range.high {
    journeys.days.count(journey => journey.seconds >= now.seconds)
      <= journeys.days.count(journey => journey.seconds > journeys.range.high)
  }
}
