// Gathers the past days that a normal range is learned from, and sets the present beside them.
import server/db { Tx }
import ./incidents
import ./readings
import ./rules/calendar { Calendar }
import ./rules/journey { Journey }
import ./rules/normal { Normal, Sample }
import ./rules/reading
import ./rules/snapshot { Measured, Snapshot }

// Nothing is stored, so a corrected reading, holiday or incident counts from the next request.
pub fn normal_for(edit tx: Tx, calendar: Calendar, route: [Int], departure: Moment) -> Normal? {
  claim if succeeds and result is some(usual) { is_learned_for(usual, calendar, route, departure) }

  // It's learned from every complete day, and every incident that was found.
  claim if succeeds and not calendar.similar_departures(departure).is_empty() {
    any normal.learn(_, _, offered, given) returned learned {
      learned == result
        and incidents.between(segment_ids: route) returned given
        and has_every_complete_day(offered, route, calendar.similar_departures(departure))
    }
  }

  now = Clock.now()
  departures = calendar.similar_departures(departure)
  earliest = departures.min() else return none
  trips = readings.rebuild(edit tx, route, departures)
  measured = readings.measure(edit tx, route, departures)

  var candidates = List<Sample>()
  for i, trip in trips {
    invariant every day in candidates {
      departures.has(day.journey.departure) and covers(day, route)
    }

    invariant every done in 0..i {
      has_if_complete(candidates, trips[done], measured[done], route, now)
    }

    if trip.legs.size == route.size and trip.arrival() <= now and measured[i] is :current(taken) {
      candidates.push(Sample { journey: trip, snapshot: taken })
    }
  }

  known = incidents.between(edit tx, route, earliest - reading.max_age, now)
  normal.learn(calendar, departure, candidates, known)
}

// What's known about a route at one moment. `stale` has the segments with no current reading.
pub type Standing = stale(List<Int>) | too_little_history(Snapshot) | known(Snapshot, Normal)

pub fn standing_of(edit tx: Tx, calendar: Calendar, route: [Int], at: Moment) -> Standing {
  claim if succeeds {
    match result {
      :stale(_) => true
      :too_little_history(now) => now.is_of(route, at)
      :known(now, usual) => now.is_of(route, at) and is_learned_for(usual, calendar, route, at)
    }
  }

  // Nothing is given up on unless its snapshot or its range couldn't be found.
  claim if succeeds and result is :stale(ids) {
    any readings.measure(_, asked, moments) returned measured {
      asked == route and moments == [at] and measured.size == 1 and measured[0] == :stale(ids)
    }
  }

  claim if succeeds and result is :too_little_history(_) {
    any normal_for(_, _, asked, departure) returned usual {
      asked == route and departure == at and usual is none
    }
  }

  match readings.measure(edit tx, route, [at])[0] {
    :stale(segment_ids) => :stale(segment_ids)
    :current(now) => {
      usual = normal_for(edit tx, calendar, route, at) else return :too_little_history(now)
      :known(now, usual)
    }
  }
}

// Each of its days drove all of this route, and no working day's range has a trace of a holiday.
pub spec fn is_learned_for(
  usual: Normal,
  calendar: Calendar,
  route: [Int],
  departure: Moment,
) -> Bool {
  every day in usual.samples {
    calendar.similar_departures(departure).has(day.journey.departure)
      and covers(day, route)
      and (calendar.kind_at(departure) is not :working or normal.avoids_holidays(day, calendar))
  }
}

spec fn covers(day: Sample, route: [Int]) -> Bool {
  day.journey.legs.size == route.size
    and journey.starts_along(day.journey, route)
    and day.snapshot.is_of(route, day.journey.departure)
}

spec fn has_every_complete_day(days: [Sample], route: [Int], departures: [Moment]) -> Bool {
  any Clock.now() returned now {
    any readings.rebuild(_, driven, leaving) returned trips {
      any readings.measure(_, shown, moments) returned measured {
        driven == route
          and leaving == departures
          and shown == route
          and moments == departures
          and every i, trip in trips { has_if_complete(days, trip, measured[i], route, now) }
      }
    }
  }
}

// A day is complete if it has a snapshot, and its journey has reached the end of the route.
spec fn has_if_complete(
  days: [Sample],
  trip: Journey,
  measured: Measured,
  route: [Int],
  now: Moment,
) -> Bool {
  :current(taken) = measured else return true
  trip.legs.size < route.size
    or trip.departure + trip.seconds * 1s > now
    or days.has(Sample { journey: trip, snapshot: taken })
}
