// Says whether the jam behind a delay is easing.
import json { Json }
import ./jam
import ./normal { Normal }
import ./snapshot { Snapshot }
import ./verdict { Verdict }

pub type Trend = easing | steady | worsening | unknown
pub Trend is Json

// This is longer than a reading stays current, so no reading is ever compared with itself.
pub const look_back = 15m

// Compares a route's snapshots over the queue around its culprit, so that other traffic on the
// route doesn't count. A queue often eases by getting shorter, so it's taken as long as it has
// been.
pub fn between(earlier: Snapshot, now: Snapshot, normal: Normal, judged: Verdict) -> Trend {
  route = now.readings.map(each => each.segment_id)
  jammed = Set.of(judged.jammed_ids + verdict.judge(earlier, normal).jammed_ids)
  queue = jam.around(judged.culprit_id, jam.links_on([route], jammed))
  of_change(seconds_in(queue, earlier), seconds_in(queue, now))
}

fn seconds_in(queue: Set<Int>, taken: Snapshot) -> Int {
  taken.readings.filter(each => queue.has(each.segment_id)).sum(each => each.seconds)
}

// A change of under 30 seconds, or under a twentieth, is only noise.
fn of_change(before: Int, after: Int) -> Trend {
  change = (after - before).abs()
  if change < 30 or 20 * change < before { return :steady }
  if after < before { :easing } else { :worsening }
}

expect of_change(100, 71) == :steady and of_change(100, 70) == :easing
expect of_change(100, 129) == :steady and of_change(100, 130) == :worsening
expect of_change(2000, 1901) == :steady and of_change(2000, 1900) == :easing
