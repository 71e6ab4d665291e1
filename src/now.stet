// One commute's current time, and whether that's unusual.
import json { Json }
import server/db { Tx }
import server/http { SignedIn }
import server/verbs { Verbs }
import ./access { Bearer }
import ./api { RangeView, TimeView }
import ./commutes { Route }
import ./holidays
import ./incidents
import ./rules/normal { Baseline }
import ./rules/reading { Reading }
import ./rules/snapshot { Snapshot }
import ./rules/verdict
import ./standing { Standing }

pub fn add_routes(edit router: http.Router<Bearer>) {
  router.query("GET /commutes/:id/now", show_now)
}

type Status = unusual | usual | usual_where_measured | too_little_history | stale | closed

data NowView is Json {
  at: Moment,
  status: Status,
  seconds: Int? = none,
  normal: RangeView? = none,
  measured_seconds: Int? = none,
  measured_normal: RangeView? = none,
  delay_seconds: Int? = none,
  segments: List<Reading>? = none,
  stale_segment_ids: List<Int>? = none,
  closed_segment_ids: List<Int>? = none,
}

fn show_now(_: SignedIn<Bearer>, edit tx: Tx, id: Int) -> NowView {
  // A time is only shown with a current reading for each of the commute's segments.
  claim if succeeds and result.seconds is some(seconds) {
    result.segments is some(shown)
      and seconds == shown.sum(each => each.seconds)
      and (every each in shown { 0s <= result.at - each.observed_at <= 10m })
      and any commutes.find(_, asked) returned commute {
        asked == id and shown.map(each => each.segment_id) == commute.segment_ids
      }
  }

  claim if succeeds {
    Clock.now returned result.at
      and any Standing.of(_, _, given, route) returned standing {
        given.at == result.at and any commutes.find(_, asked) returned commute {
          asked == id
            and route == commute.segment_ids
            and is_status_of(result, commute.segment_ids, standing)
        }
      }
  }

  // A commute that drives a closed segment is given no time, and no other is called closed.
  claim if succeeds {
    any incidents.conditions_at(_, at, only_on) returned conditions {
      at == result.at and any commutes.find(_, asked) returned commute {
        asked == id
          and only_on == commute.segment_ids
          and (result.status is :closed)
            == any each in commute.segment_ids { conditions.is_closed(each) }
      }
    }
  }

  claim if succeeds and result.status is :closed {
    result.seconds is none and result.measured_seconds is none
  }

  // A listener can do the sum.
  claim if succeeds and result.delay_seconds is some(delay) {
    (result.seconds else result.measured_seconds) is some(seconds)
      and (result.normal else result.measured_normal) is some(usual)
      and seconds - usual.typical_seconds == delay
  }

  // It goes by the holidays and the closures that were found.
  claim before Standing.of(_, used, _, _) { holidays.station_calendar returned used }
  claim before Standing.of(_, _, given, route) {
    any incidents.conditions_at(_, _, only_on) returned found {
      only_on == route and identical(found, given)
    }
  }

  at = Clock.now()
  route = commutes.find(edit tx, id).segment_ids
  calendar = holidays.station_calendar(edit tx)
  conditions = incidents.conditions_at(edit tx, at, only_on: route)
  view_of(route, at, Standing.of(edit tx, calendar, conditions, route))
}

fn view_of(route: Route, at: Moment, standing: Standing) -> NowView {
  proved require match standing {
    :too_little_history(now) => now.is_of(route, at)
    :known(now, _) => now.is_part_of(route, at)
    else => true
  }

  claim result.at == at and is_status_of(result, route, standing)
  claim (result.status is :closed) == (standing is :closed(_))
  claim if result.seconds is some(seconds) {
    result.segments is some(shown)
      and seconds == shown.sum(each => each.seconds)
      and (every each in shown { 0s <= at - each.observed_at <= 10m })
      and shown.map(each => each.segment_id) == route
  }

  match standing {
    :closed(ids) => NowView { at, status: :closed, closed_segment_ids: ids }
    :stale(ids) => NowView { at, status: :stale, stale_segment_ids: ids }
    :too_little_history(now) => {
      NowView { at, status: :too_little_history, seconds: now.seconds, segments: now.readings }
    }
    :known(now, usual) => judged_view(route, now, usual)
  }
}

fn judged_view(route: Route, now: Snapshot, usual: Baseline) -> NowView {
  claim result.at == now.at and shows_verdict(result, route, now, usual)
  claim if result.seconds is some(seconds) {
    now.silent_on(route).is_empty()
      and result.segments is some(shown)
      and seconds == shown.sum(each => each.seconds)
  }

  judged = verdict.judge(route, now, usual)
  silent_ids = now.silent_on(route)
  time = TimeView.of(now.seconds, usual.range, silent_ids)
  clear: Status = if silent_ids.is_empty() { :usual } else { :usual_where_measured }
  NowView {
    at: now.at,
    status: if judged.is_unusual { :unusual } else { clear },
    seconds: time.seconds,
    normal: time.normal,
    measured_seconds: time.measured_seconds,
    measured_normal: time.measured_normal,
    delay_seconds: judged.delay_seconds,
    segments: now.readings,
    stale_segment_ids: time.stale_segment_ids,
  }
}

// A commute is only called usual once all of it has been judged.
spec fn is_status_of(view: NowView, route: Route, standing: Standing) -> Bool {
  match standing {
    :closed(ids) => view == NowView { at: view.at, status: :closed, closed_segment_ids: ids }
    :stale(ids) => view == NowView { at: view.at, status: :stale, stale_segment_ids: ids }
    :too_little_history(now) => view.status is :too_little_history and view.seconds == now.seconds
    :known(now, usual) => shows_verdict(view, route, now, usual)
  }
}

spec fn shows_verdict(view: NowView, route: Route, now: Snapshot, usual: Baseline) -> Bool {
  if not verdict.judge(route, now, usual) returns _ { return false }
  judged = verdict.judge(route, now, usual)
  if view.delay_seconds != judged.delay_seconds or view.segments != now.readings { return false }
  if every id in route { now.has(id) } {
    view.status == (if judged.is_unusual { :unusual } else { :usual })
      and view.seconds == now.seconds
      and view.normal == RangeView.of(usual.range)
      and view.measured_seconds is none
      and view.measured_normal is none
  } else {
    view.status == (if judged.is_unusual { :unusual } else { :usual_where_measured })
      and view.seconds is none
      and view.normal is none
      and view.measured_seconds == now.seconds
      and view.measured_normal == RangeView.of(usual.range)
      and view.stale_segment_ids == now.silent_on(route)
  }
}
