// Sets each segment's current time beside its own range, to find queues and the one to blame.
import ./normal { Baseline }
import ./range { Range }
import ./snapshot { Snapshot }

// A segment's current time, beside its own range for this time of day.
pub data Timing { seconds: Int, usual: Range }

// A silent segment has no timing, but keeps its position on the road.
pub data Comparison { id: Int, timing: Timing? }

pub fn compare_segments(route: [Int], now: Snapshot, usual: Baseline) -> List<Comparison> {
  claim result.size == route.size
  claim every i, segment in result {
    segment.id == route[i]
      and segment.timing == timing_of(route[i], now, usual)
      and (segment.timing is not none) == now.has(route[i])
  }

  route.map(id => Comparison { id, timing: timing_of(id, now, usual) })
}

pub fn timing_of(id: Int, now: Snapshot, usual: Baseline) -> Timing? {
  claim if result is some(time) {
    now.readings.find_where(each => each.segment_id == id) is some(i)
      and time.seconds == now.readings[i].seconds
      and time.usual == Range.of(usual.days.map(day => day.readings[i].seconds))
  } else {
    not now.has(id)
  }

  at = try now.readings.find_where(each => each.segment_id == id)
  Timing {
    seconds: now.readings[at].seconds,
    usual: Range.of(usual.days.map(day => day.readings[at].seconds)),
  }
}
