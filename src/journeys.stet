// The routes that say how long one commute takes.
import error
import json { Json }
import server/db { Tx }
import server/http { SignedIn }
import server/verbs { Verbs }
import ./access { Bearer }
import ./api { RangeView }
import ./commutes { Route }
import ./history { Normal, Standing }
import ./holidays
import ./incidents
import ./readings
import ./rules/calendar { DayKind, WeekPart }
import ./rules/journey { Journey }
import ./rules/normal { Baseline }
import ./rules/reading { Reading }
import ./rules/snapshot { Snapshot }
import ./rules/verdict

pub fn add_routes(edit router: http.Router<Bearer>) {
  router.query("GET /commutes/:id/journey", show_journey)
  router.query("GET /commutes/:id/normal", show_normal)
  router.query("GET /commutes/:id/now", show_now)
}

data Leaving is http.Query { departure: Moment }

data LegView { segment_id: Int, entered_at: Moment, observed_at: Moment, seconds: Int }

data JourneyView is Json {
  departure: Moment,
  arrival: Moment,
  seconds: Int,
  segments: List<LegView>,
}

fn journey_view(journey: Journey) -> JourneyView {
  claim result.seconds == result.segments.sum(segment => segment.seconds)
  claim result.departure == journey.departure
    and result.arrival == journey.departure + journey.seconds * 1s
  claim result.segments.size == journey.legs.size
  claim every i, shown in result.segments {
    leg = journey.legs[i]
    shown.segment_id == leg.reading.segment_id
      and shown.entered_at == leg.entered_at
      and shown.observed_at == leg.reading.observed_at
      and shown.seconds == leg.reading.seconds
  }

  JourneyView {
    departure: journey.departure,
    arrival: journey.arrival(),
    seconds: journey.seconds,
    segments: journey.legs.map(leg => LegView {
      segment_id: leg.reading.segment_id,
      entered_at: leg.entered_at,
      observed_at: leg.reading.observed_at,
      seconds: leg.reading.seconds,
    }),
  }
}

fn show_journey(_: SignedIn<Bearer>, edit tx: Tx, id: Int, leaving: Leaving) -> JourneyView {
  // Part of a journey is never passed off as all of it.
  claim if succeeds {
    result.departure == leaving.departure
      and result.seconds == result.segments.sum(segment => segment.seconds)
      and any commutes.find(_, asked) returned commute {
        asked == id and result.segments.map(segment => segment.segment_id) == commute.segment_ids
      }
  }

  // Once it's rebuilt, it's only refused if it has a gap or isn't over.
  claim if fails {
    readings.rebuild never returned _ or any readings.rebuild(_, route, _) returned journeys {
      journeys[0].legs.size < route.size
        or any Clock.now() returned now { journeys[0].arrival() > now }
    }
  }

  route = commutes.find(edit tx, id).segment_ids
  journey = readings.rebuild(edit tx, route, [leaving.departure])[0]
  if journey.arrival() > Clock.now() {
    fail error.conflict("that journey isn't over yet", code: "not_over")
  }

  if route.get(journey.legs.size) is some(segment_id) {
    fail error.conflict(
      "segment {segment_id} had no current reading when the driver got there",
      code: "no_reading",
    )
  }

  journey_view(journey)
}

data PastDay { departure: Moment, seconds: Int }

type KindOfDay = monday_to_thursday | friday | working | saturday | sunday_or_holiday

table kind_of_day(kind: DayKind, week_part: WeekPart?) -> KindOfDay {
  :working           | some(:monday_to_thursday) => :monday_to_thursday
  :working           | some(:friday)             => :friday
  :working           | none                      => :working
  :saturday          | _                         => :saturday
  :sunday_or_holiday | _                         => :sunday_or_holiday
}

data NormalView is Json {
  departure: Moment,
  kind_of_day: KindOfDay,
  normal: RangeView,
  normal_snapshot: RangeView,
  days: List<PastDay>,
}

fn show_normal(_: SignedIn<Bearer>, edit tx: Tx, id: Int, leaving: Leaving) -> NormalView {
  claim if succeeds {
    any history.normal_for(_, used, route, departure) returned learned {
      holidays.station_calendar returned used
        and departure == leaving.departure
        and result.departure == departure
        and learned is some(usual)
        and result.kind_of_day == kind_of_day(used.kind_at(departure), usual.journeys.week_part)
        and is_view_of(result, usual)
        and any commutes.find(_, asked) returned commute {
          asked == id and route == commute.segment_ids
        }
    }
  }

  route = commutes.find(edit tx, id).segment_ids
  calendar = holidays.station_calendar(edit tx)
  normal = history.normal_for(edit tx, calendar, route, leaving.departure)
    else fail error.conflict("too few similar days have readings", code: "too_little_history")

  NormalView {
    departure: leaving.departure,
    kind_of_day: kind_of_day(calendar.kind_at(leaving.departure), normal.journeys.week_part),
    normal: RangeView.of(normal.journeys.range),
    normal_snapshot: RangeView.of(normal.snapshots.range),
    days: normal.journeys.days.map(journey => PastDay {
      departure: journey.departure,
      seconds: journey.seconds,
    }),
  }
}

spec fn is_view_of(view: NormalView, usual: Normal) -> Bool {
  journeys = usual.journeys.days
  view.normal == RangeView.of(usual.journeys.range)
    and view.normal_snapshot == RangeView.of(usual.snapshots.range)
    and view.days.size == journeys.size
    and every i, day in view.days {
      day.departure == journeys[i].departure and day.seconds == journeys[i].seconds
    }
}

type Status = unusual | usual | usual_where_measured | too_little_history | stale | closed

data NowView is Json {
  at: Moment,
  status: Status,
  seconds: Int? = none,
  normal: RangeView? = none,
  measured_seconds: Int? = none,
  measured_normal: RangeView? = none,
  delay_seconds: Int? = none,
  segments: List<Reading>? = none,
  stale_segment_ids: List<Int>? = none,
  closed_segment_ids: List<Int>? = none,
}

fn show_now(_: SignedIn<Bearer>, edit tx: Tx, id: Int) -> NowView {
  // A time is only shown with a current reading for each of the commute's segments.
  claim if succeeds and result.seconds is some(seconds) {
    result.segments is some(shown)
      and seconds == shown.sum(each => each.seconds)
      and (every each in shown { 0s <= result.at - each.observed_at <= 10m })
      and any commutes.find(_, asked) returned commute {
        asked == id and shown.map(each => each.segment_id) == commute.segment_ids
      }
  }

  claim if succeeds {
    Clock.now returned result.at and any history.standing_of(_, _, given, route) returned standing {
      given.at == result.at and any commutes.find(_, asked) returned commute {
        asked == id
          and route == commute.segment_ids
          and is_status_of(result, commute.segment_ids, standing)
      }
    }
  }

  // A commute that drives a closed segment is given no time, and no other is called closed.
  claim if succeeds {
    any incidents.conditions_at(_, at, only_on) returned conditions {
      at == result.at and any commutes.find(_, asked) returned commute {
        asked == id
          and only_on == commute.segment_ids
          and (result.status is :closed)
            == any each in commute.segment_ids { conditions.is_closed(each) }
      }
    }
  }

  claim if succeeds and result.status is :closed {
    result.seconds is none and result.measured_seconds is none
  }

  // A listener can do the sum.
  claim if succeeds and result.delay_seconds is some(delay) {
    (result.seconds else result.measured_seconds) is some(seconds)
      and (result.normal else result.measured_normal) is some(usual)
      and seconds - usual.typical_seconds == delay
  }

  // It goes by the holidays and the closures that were found.
  claim before history.standing_of(_, used, _, _) { holidays.station_calendar returned used }
  claim before history.standing_of(_, _, given, route) {
    any incidents.conditions_at(_, _, only_on) returned found {
      only_on == route and identical(found, given)
    }
  }

  at = Clock.now()
  route = commutes.find(edit tx, id).segment_ids
  calendar = holidays.station_calendar(edit tx)
  conditions = incidents.conditions_at(edit tx, at, only_on: route)
  match history.standing_of(edit tx, calendar, conditions, route) {
    :closed(ids) => NowView { at, status: :closed, closed_segment_ids: ids }
    :stale(ids) => NowView { at, status: :stale, stale_segment_ids: ids }
    :too_little_history(now) => {
      NowView { at, status: :too_little_history, seconds: now.seconds, segments: now.readings }
    }
    :known(now, usual) => judged_view(route, now, usual)
  }
}

fn judged_view(route: Route, now: Snapshot, usual: Baseline) -> NowView {
  claim result.at == now.at and shows_verdict(result, route, now, usual)
  claim if result.seconds is some(seconds) {
    now.silent_on(route).is_empty()
      and result.segments is some(shown)
      and seconds == shown.sum(each => each.seconds)
  }

  judged = verdict.judge(route, now, usual)
  (seconds, normal) = (now.seconds, RangeView.of(usual.range))
  view = NowView {
    at: now.at,
    status: if judged.is_unusual { :unusual } else { :usual },
    delay_seconds: judged.delay_seconds,
    segments: now.readings,
  }

  stale_segment_ids = now.silent_on(route)
  if stale_segment_ids.is_empty() { return NowView { ..view, seconds, normal } }
  NowView {
    ..view,
    status: if judged.is_unusual { :unusual } else { :usual_where_measured },
    measured_seconds: seconds,
    measured_normal: normal,
    stale_segment_ids,
  }
}

// A commute is only called usual once all of it has been judged.
spec fn is_status_of(view: NowView, route: Route, standing: Standing) -> Bool {
  match standing {
    :closed(ids) => view == NowView { at: view.at, status: :closed, closed_segment_ids: ids }
    :stale(ids) => view == NowView { at: view.at, status: :stale, stale_segment_ids: ids }
    :too_little_history(now) => view.status is :too_little_history and view.seconds == now.seconds
    :known(now, usual) => shows_verdict(view, route, now, usual)
  }
}

spec fn shows_verdict(view: NowView, route: Route, now: Snapshot, usual: Baseline) -> Bool {
  if not verdict.judge(route, now, usual) returns _ { return false }
  judged = verdict.judge(route, now, usual)
  if view.delay_seconds != judged.delay_seconds or view.segments != now.readings { return false }
  if every id in route { now.has(id) } {
    view.status == (if judged.is_unusual { :unusual } else { :usual })
      and view.seconds == now.seconds
      and view.normal == RangeView.of(usual.range)
      and view.measured_seconds is none
      and view.measured_normal is none
  } else {
    view.status == (if judged.is_unusual { :unusual } else { :usual_where_measured })
      and view.seconds is none
      and view.normal is none
      and view.measured_seconds == now.seconds
      and view.measured_normal == RangeView.of(usual.range)
      and view.stale_segment_ids == now.silent_on(route)
  }
}
