// Says whether the jam behind a delay is easing.
import json { Json }
import ./jam
import ./normal { Normal }
import ./snapshot { Snapshot }
import ./verdict { Verdict }

pub type Trend = easing | steady | worsening | unknown
pub Trend is Json

// This is longer than a reading stays current, so no reading is ever compared with itself.
pub const look_back = 15m

pub proof fn no_reading_is_compared_with_itself(earlier: Snapshot, now: Snapshot) {
  require now.at - earlier.at == look_back
  claim every each in earlier.readings { not now.readings.has(each) }
}

// Compares a route's snapshots over the queue around its culprit, so that other traffic on the
// route doesn't count. What was jammed in the earlier one is judged by `usual_then`.
pub fn between(earlier: Snapshot, now: Snapshot, usual_then: Normal, judged: Verdict) -> Trend {
  spec watched = queue_of(earlier, now, usual_then, judged)
  claim describes(result, time_through(watched, earlier), time_through(watched, now))

  queue = queue_of(earlier, now, usual_then, judged)
  of_change(seconds_in(queue, earlier), seconds_in(queue, now))
}

// A queue often eases by getting shorter, so it's taken as long as it has been.
fn queue_of(earlier: Snapshot, now: Snapshot, usual_then: Normal, judged: Verdict) -> Set<Int> {
  spec ever_jammed = judged.jammed_ids + verdict.judge(earlier, usual_then).jammed_ids
  claim jam.is_jam_on(judged.culprit_id, result, [now.route()], ever_jammed)

  jammed = judged.jammed_ids + verdict.judge(earlier, usual_then).jammed_ids
  jam.around(judged.culprit_id, jam.links_on([now.route()], jammed))
}

fn seconds_in(queue: Set<Int>, taken: Snapshot) -> Int {
  claim result == time_through(queue, taken)

  taken.readings.filter(each => queue.has(each.segment_id)).sum(each => each.seconds)
}

// A change of under 30 seconds, or under a twentieth, is only noise.
fn of_change(before: Int, after: Int) -> Trend {
  claim describes(result, before, after)

  change = (after - before).abs()
  if change < 30 or 20 * change < before { return :steady }
  if after < before { :easing } else { :worsening }
}

spec fn time_through(queue: Set<Int>, taken: Snapshot) -> Int {
  taken.readings.sum(each => if queue.has(each.segment_id) { each.seconds } else { 0 })
}

spec fn describes(trend: Trend, before: Int, after: Int) -> Bool {
  has_fallen = after <= before - 30 and 20 * after <= 19 * before
  has_risen = after >= before + 30 and 20 * after >= 21 * before
  match trend {
    :easing => has_fallen
    :worsening => has_risen
    :steady => not has_fallen and not has_risen
    :unknown => false
  }
}

expect of_change(100, 71) == :steady and of_change(100, 70) == :easing
expect of_change(100, 129) == :steady and of_change(100, 130) == :worsening
expect of_change(2000, 1901) == :steady and of_change(2000, 1900) == :easing
