// Decides whether a route can be judged at one moment, and finds what to judge it by.
import server/db { Tx }
import ./history
import ./readings
import ./rules/calendar { Calendar }
import ./rules/normal { Baseline }
import ./rules/silence { Conditions }
import ./rules/snapshot { Snapshot }

// What's known about a route at one moment. `closed` and `stale` have the segments that make it so.
// `known` is of the route's measured part, which may be all of it.
pub type Standing =
  | closed(List<Int>)
  | stale(List<Int>)
  | too_little_history(Snapshot)
  | known(Snapshot, Baseline)

pub fn Standing.of(
  edit tx: Tx,
  calendar: Calendar,
  conditions: Conditions,
  route: [Int],
) -> Standing {
  claim if succeeds {
    (result is :closed(_)) == any id in route { conditions.is_closed(id) }
  }

  claim if succeeds {
    match result {
      :closed(ids) => ids == route.filter(id => conditions.is_closed(id))
      :stale(ids) => not ids.is_empty()
      :too_little_history(now) => now.is_of(route, conditions.at)
      :known(now, usual) => now.is_part_of(route, conditions.at)
        and 2 * now.readings.size >= route.size
        and history.is_baseline_for(usual, calendar, route, now)
    }
  }

  claim if succeeds and result is :known(now, _) {
    route.is_empty() or route.any(id => now.has(id))
  }

  // Nothing is given up on unless under half was measured, or its range couldn't be found.
  claim if succeeds and result is not :closed(_) {
    any readings.latest_snapshot(_, given, asked) returned now {
      identical(given, conditions) and asked == route and match result {
        :closed(_) => false
        :stale(ids) => ids == now.silent_on(route)
          and (2 * now.readings.size < route.size or has_no_baseline(route, now))
        :too_little_history(taken) => taken == now and has_no_baseline(route, now)
        :known(taken, _) => taken == now
      }
    }
  }

  closed_ids = route.filter(id => conditions.is_closed(id))
  if not closed_ids.is_empty() { return :closed(closed_ids) }

  now = readings.latest_snapshot(edit tx, conditions, route)
  silent_ids = now.silent_on(route)
  if 2 * now.readings.size < route.size { return :stale(silent_ids) }
  if history.baseline_for(edit tx, calendar, route, now) is some(usual) {
    return :known(now, usual)
  }

  if silent_ids.is_empty() { :too_little_history(now) } else { :stale(silent_ids) }
}

spec fn has_no_baseline(route: [Int], now: Snapshot) -> Bool {
  any history.baseline_for(_, _, asked, taken) returned usual {
    asked == route and taken == now and usual is none
  }
}
