// A commute's normal ranges for one departure time, and the days that they came from.
import error
import json { Json }
import server/db { Tx }
import server/http { SignedIn }
import server/verbs { Verbs }
import ./access { Bearer }
import ./api { Leaving, RangeView }
import ./commutes
import ./history { Normal }
import ./holidays
import ./rules/calendar { DayKind, WeekPart }

pub fn add_routes(edit router: http.Router<Bearer>) {
  router.query("GET /commutes/:id/normal", show_normal)
}

data PastDay { departure: Moment, seconds: Int }

type KindOfDay = monday_to_thursday | friday | working | saturday | sunday_or_holiday

table kind_of_day(kind: DayKind, week_part: WeekPart?) -> KindOfDay {
  :working           | some(:monday_to_thursday) => :monday_to_thursday
  :working           | some(:friday)             => :friday
  :working           | none                      => :working
  :saturday          | _                         => :saturday
  :sunday_or_holiday | _                         => :sunday_or_holiday
}

data NormalView is Json {
  departure: Moment,
  kind_of_day: KindOfDay,
  normal: RangeView,
  normal_snapshot: RangeView,
  days: List<PastDay>,
}

fn show_normal(_: SignedIn<Bearer>, edit tx: Tx, id: Int, leaving: Leaving) -> NormalView {
  claim if succeeds {
    any history.normal_for(_, used, route, departure) returned learned {
      holidays.station_calendar returned used
        and departure == leaving.departure
        and result.departure == departure
        and learned is some(usual)
        and result.kind_of_day == kind_of_day(used.kind_at(departure), usual.journeys.week_part)
        and is_view_of(result, usual)
        and any commutes.find(_, asked) returned commute {
          asked == id and route == commute.segment_ids
        }
    }
  }

  route = commutes.find(edit tx, id).segment_ids
  calendar = holidays.station_calendar(edit tx)
  normal = history.normal_for(edit tx, calendar, route, leaving.departure)
    else fail error.conflict("too few similar days have readings", code: "too_little_history")

  NormalView {
    departure: leaving.departure,
    kind_of_day: kind_of_day(calendar.kind_at(leaving.departure), normal.journeys.week_part),
    normal: RangeView.of(normal.journeys.range),
    normal_snapshot: RangeView.of(normal.snapshots.range),
    days: normal.journeys.days.map(journey => PastDay {
      departure: journey.departure,
      seconds: journey.seconds,
    }),
  }
}

spec fn is_view_of(view: NormalView, usual: Normal) -> Bool {
  journeys = usual.journeys.days
  view.normal == RangeView.of(usual.journeys.range)
    and view.normal_snapshot == RangeView.of(usual.snapshots.range)
    and view.days.size == journeys.size
    and every i, day in view.days {
      day.departure == journeys[i].departure and day.seconds == journeys[i].seconds
    }
}
