// Judges every commute at one moment, and names those that can't be judged.
import server/db { Tx }
import ./commutes { Commute }
import ./history
import ./holidays
import ./incidents
import ./readings
import ./rules/apart
import ./rules/calendar { Calendar }
import ./rules/incident { Incident }
import ./rules/normal { Baseline }
import ./rules/range { Range }
import ./rules/reading
import ./rules/silence { Conditions }
import ./rules/snapshot { Snapshot }
import ./rules/trend { Earlier }
import ./rules/verdict { Verdict }
import ./standing { Standing }

pub type Reason = closed | stale | too_little_history | usual_where_measured

pub data Unjudged { id: Int, name: Text, reason: Reason }

pub data Judged {
  commute: Commute,
  now: Snapshot,  // of its measured part, which may be all of it
  silent_ids: List<Int>,
  normal: Range,
  verdict: Verdict,
  earlier: Earlier?,  // only looked up for an unusual delay
}

// A silent segment may hide a delay, so it takes the whole commute to show that there's none.
fn Judged.is_conclusive(self) -> Bool { @verdict.is_unusual or @silent_ids.is_empty() }

pub type Survey {
  pub readonly at: Moment,
  pub readonly commutes: List<Commute>,
  pub readonly closing: List<Incident>,   // those that close a segment at this moment
  pub readonly judged: Map<Int, Judged>,  // by the commute's id
  pub readonly unjudged: List<Unjudged>,
  pub readonly jammed_apart: List<Int>,  // what's jammed on the commutes that have no verdict
}
  // Each commute is named once as unjudged, unless it's delayed or all of it was judged.
  claim every commute in @commutes {
    @unjudged.count(each => each.id == commute.id)
      == if is_settled(commute.id, @judged) { 0 } else { 1 }
  }
  // One that drives a closed segment is never given a time, and that's the reason.
  claim every commute in @commutes {
    if drives_closed(commute, @closing) {
      not @judged.has(commute.id)
        and @unjudged.has(Unjudged { id: commute.id, name: commute.name, reason: :closed })
    }
  }
  // An unusual delay always has a jam.
  claim every _, each in @judged {
    if each.verdict.is_unusual { each.verdict.jammed_ids.has(each.verdict.culprit_id) }
  }
  // A delay and an excess are measured from the range that's kept beside them.
  claim every _, each in @judged {
    each.now.seconds - each.normal.typical == each.verdict.delay_seconds
      and each.now.seconds - each.normal.high == each.verdict.excess_seconds
  }
  // A commute is only judged on current readings of its own segments, and of at least half.
  claim every id, each in @judged {
    each.commute.id == id and @commutes.has(each.commute) and is_measured_at(each, @at)
  }

pub fn of_all(edit tx: Tx, at: Moment) -> Survey {
  claim if succeeds {
    result.at == at
      and (any commutes.all(_) returned all { all == result.commutes })
      and any incidents.conditions_at(_, moment, only_on) returned found {
        moment == at and only_on is none and found.closing() == result.closing
      }
  }

  claim if succeeds {
    every commute in result.commutes { is_as_found(commute, at, result.judged, result.unjudged) }
  }

  claim if succeeds {
    are_jammed_on(result.jammed_apart, unjudged_routes(result.commutes, result.judged), at)
  }

  // Each range is learned with the holidays that were found, including those for 15 minutes ago.
  claim before normal.learn_snapshots(used, _, _, _) { holidays.station_calendar returned used }
  claim before normal.learn_journeys(used, _, _, _) { holidays.station_calendar returned used }
  claim before Standing.of(_, used, _, _) { holidays.station_calendar returned used }
  claim before history.segments_apart(_, used, _, _) { holidays.station_calendar returned used }

  // Each moment has the closures that were found for it.
  claim before Standing.of(_, _, given, _) { were_found_for(given, at) }
  claim before history.segments_apart(_, _, given, _) { were_found_for(given, at) }
  claim before look_back(_, _, given, _, _, _) { were_found_for(given, at - 15m) }

  all = commutes.all(edit tx)
  calendar = holidays.station_calendar(edit tx)
  conditions = incidents.conditions_at(edit tx, at)
  conditions_earlier = incidents.conditions_at(edit tx, at - trend.look_back)
  closing = conditions.closing()
  var judged = Map<Int, Judged>(), unjudged = List<Unjudged>()
  for i, commute in all {
    // The commutes so far are accounted for, and none of the rest is.
    invariant every done in all[..i] {
      unjudged.count(each => each.id == done.id) == if is_settled(done.id, judged) { 0 } else { 1 }
    }

    // Later commutes have other ids, so they leave these as they were found.
    invariant every done in all[..i] { is_as_found(done, at, judged, unjudged) }
    invariant every done in all[..i] {
      if drives_closed(done, closing) {
        not judged.has(done.id)
          and unjudged.has(Unjudged { id: done.id, name: done.name, reason: :closed })
      }
    }

    invariant every left in all[i..] {
      not judged.has(left.id) and unjudged.count(each => each.id == left.id) == 0
    }

    invariant every id, each in judged {
      each.commute.id == id and all.has(each.commute) and is_measured_at(each, at)
    }

    (id, name) = (commute.id, commute.name)
    prove drives_closed(commute, closing)
      == any each in commute.segment_ids { conditions.is_closed(each) }
    prove every done in all[..i] { done.id != id }
    prove every left in all[i + 1..] { left.id != id }
    match Standing.of(edit tx, calendar, conditions, commute.segment_ids) {
      :closed(_) => unjudged.push(Unjudged { id, name, reason: :closed })
      :stale(_) => unjudged.push(Unjudged { id, name, reason: :stale })
      :too_little_history(_) => unjudged.push(Unjudged { id, name, reason: :too_little_history })
      :known(now, usual) => {
        found = judge_and_look_back(edit tx, calendar, conditions_earlier, commute, now, usual)
        if not found.is_conclusive() {
          unjudged.push(Unjudged { id, name, reason: :usual_where_measured })
        }

        judged[id] = found
      }
    }
  }

  routes = all.filter(commute => not judged.has(commute.id)).map(commute => commute.segment_ids)
  Survey {
    at,
    commutes: all,
    closing,
    judged,
    unjudged,
    jammed_apart: jammed_on(edit tx, calendar, conditions, routes),
  }
}

// A commute that can't be judged may be the only one that drives the middle of a queue.
fn jammed_on(
  edit tx: Tx,
  calendar: Calendar,
  conditions: Conditions,
  routes: [List<Int>],
) -> List<Int> {
  claim if succeeds { are_jammed_on(result, routes, conditions.at) }

  var ids = List<Int>()
  for i, route in routes {
    invariant are_jammed_on(ids, routes[..i], conditions.at)

    ids.append(
      apart.jammed_apart(route, history.segments_apart(edit tx, calendar, conditions, route))
    )
  }

  ids
}

// Gives the commute's verdict, and for an unusual delay also reads what its trend needs.
fn judge_and_look_back(
  edit tx: Tx,
  calendar: Calendar,
  conditions_earlier: Conditions,
  commute: Commute,
  now: Snapshot,
  usual: Baseline,
) -> Judged {
  claim if succeeds { is_verdict_on(result, commute, now, usual) }

  claim if succeeds and result.verdict.is_unusual {
    any look_back(_, days, _, route, taken, usual_now) returned earlier {
      days == calendar
        and route == commute.segment_ids
        and taken == now
        and usual_now == usual
        and earlier == result.earlier
    }
  }

  found = verdict.judge(commute.segment_ids, now, usual)

  // A trend costs a second range, and only an unusual delay's is shown.
  earlier: Earlier? = if found.is_unusual {
    look_back(edit tx, calendar, conditions_earlier, commute.segment_ids, now, usual)
  } else {
    none
  }

  Judged {
    commute,
    now,
    silent_ids: now.silent_on(commute.segment_ids),
    normal: usual.range,
    verdict: found,
    earlier,
  }
}

// Judges the segments that are measured now, as they were a quarter of an hour ago.
fn look_back(
  edit tx: Tx,
  calendar: Calendar,
  conditions_earlier: Conditions,
  route: [Int],
  now: Snapshot,
  usual: Baseline,
) -> Earlier? {
  require conditions_earlier.at == now.at - trend.look_back
  spec was_closed = any each in now.readings { conditions_earlier.is_closed(each.segment_id) }
  claim if succeeds and was_closed { result is none }

  // A trend is unknown just if one of them was silent then. That snapshot is held against
  // what's normal for its own time of day, whenever that's known.
  claim if succeeds {
    any readings.latest_snapshot(_, given, part) returned taken {
      identical(given, conditions_earlier)
        and part == now.route()
        and taken.at == now.at - 15m
        and if taken.silent_on(part).is_empty() {
          any history.baseline_for(_, days, asked, then) returned usual_then {
            days == calendar
              and asked == route
              and then == taken
              and is_earlier(result, route, taken, usual_then else usual)
          }
        } else {
          result is none
        }
    }
  }

  taken = readings.latest_snapshot(edit tx, conditions_earlier, now.route())
  if not taken.silent_on(now.route()).is_empty() { return none }
  usual_then = history.baseline_for(edit tx, calendar, route, taken)
  Earlier { taken, jammed_ids: verdict.judge(route, taken, usual_then else usual).jammed_ids }
}

spec fn is_earlier(found: Earlier?, route: [Int], taken: Snapshot, usual: Baseline) -> Bool {
  found is some(earlier)
    and earlier.taken == taken
    and verdict.judge(route, taken, usual) returns _
    and earlier.jammed_ids == verdict.judge(route, taken, usual).jammed_ids
}

pub spec fn drives_closed(commute: Commute, closing: [Incident]) -> Bool {
  any each in closing { each.closed and commute.segment_ids.has(each.segment_id) }
}

spec fn were_found_for(given: Conditions, at: Moment) -> Bool {
  any incidents.conditions_at(_, moment, only_on) returned found {
    moment == at and only_on is none and identical(found, given)
  }
}

spec fn is_measured_at(found: Judged, at: Moment) -> Bool {
  found.now.is_part_of(found.commute.segment_ids, at)
    and found.silent_ids == found.now.silent_on(found.commute.segment_ids)
    and 2 * found.now.readings.size >= found.commute.segment_ids.size
}

spec fn is_settled(commute_id: Int, judged: Map<Int, Judged>) -> Bool {
  judged.get(commute_id) is some(found)
    and (found.verdict.is_unusual or found.silent_ids.is_empty())
}

spec fn unjudged_routes(all: [Commute], judged: Map<Int, Judged>) -> [List<Int>] {
  all.filter(commute => not judged.has(commute.id)).map(commute => commute.segment_ids)
}

// `ids` has all that's jammed on these routes and no more, and no stale reading counts.
spec fn are_jammed_on(ids: [Int], routes: [List<Int>], at: Moment) -> Bool {
  (every route in routes {
    any history.segments_apart(_, _, given, asked) returned known {
      asked == route and given.at == at and every id: Int {
        if apart.is_jammed_apart(id, route, known) { ids.has(id) }
      }
    }
  })
    and every id in ids {
      any history.segments_apart(_, _, _, asked) returned known {
        routes.has(asked)
          and apart.is_jammed_apart(id, asked, known)
          and if known.get(id) is some(alone) { reading.is_usable(alone.now, id, at) }
      }
    }
}

// A commute is judged whenever it can be, and otherwise the reason is the true one.
spec fn is_as_found(
  commute: Commute,
  at: Moment,
  judged: Map<Int, Judged>,
  unjudged: [Unjudged],
) -> Bool {
  (id, name) = (commute.id, commute.name)
  any Standing.of(_, _, given, route) returned standing {
    route == commute.segment_ids and given.at == at and match standing {
      :closed(_) => unjudged.has(Unjudged { id, name, reason: :closed })
      :stale(_) => unjudged.has(Unjudged { id, name, reason: :stale })
      :too_little_history(_) => unjudged.has(Unjudged { id, name, reason: :too_little_history })
      :known(now, usual) => judged.get(id) is some(found)
        and is_verdict_on(found, commute, now, usual)
        and (is_settled(id, judged)
          or unjudged.has(Unjudged { id, name, reason: :usual_where_measured }))
        and any judge_and_look_back(_, _, _, _, _, held_against) returned made {
          held_against == usual and made == found
        }
    }
  }
}

spec fn is_verdict_on(found: Judged, commute: Commute, now: Snapshot, usual: Baseline) -> Bool {
  found.commute == commute
    and found.now == now
    and found.silent_ids == now.silent_on(commute.segment_ids)
    and found.normal == usual.range
    and commute.segment_ids.any(id => now.has(id))
    and verdict.judge(commute.segment_ids, now, usual) returns _
    and found.verdict == verdict.judge(commute.segment_ids, now, usual)
}
