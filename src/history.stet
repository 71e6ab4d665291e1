// Gathers the past days that a normal range is learned from, and sets the present beside them.
import server/db { Tx }
import ./incidents
import ./readings
import ./rules/calendar { Calendar }
import ./rules/journey { Journey }
import ./rules/normal { Baseline, Normal, Sample }
import ./rules/reading
import ./rules/snapshot { Measured, Snapshot }
import ./rules/verdict { Alone }

// Nothing is stored, so a corrected reading, holiday or incident counts from the next request.
pub fn normal_for(edit tx: Tx, calendar: Calendar, route: [Int], departure: Moment) -> Normal? {
  claim if succeeds and result is some(usual) { is_learned_for(usual, calendar, route, departure) }

  // It's learned from every complete day, and every incident that was found, unless too few days
  // even have a snapshot.
  claim if succeeds and not calendar.similar_departures(departure).is_empty() {
    (result is none and has_too_few_snapshots(route, calendar.similar_departures(departure)))
      or any normal.learn(_, _, offered, given) returned learned {
        learned == result
          and incidents.between(segment_ids: route) returned given
          and has_every_complete_day(offered, route, calendar.similar_departures(departure))
      }
  }

  now = Clock.now()
  departures = calendar.similar_departures(departure)
  earliest = departures.min() else return none
  measured = readings.measure(edit tx, route, departures)

  // Giving up early saves about what a list then spends on `segments_apart`.
  if measured.count(day => day is :current(_)) < normal.min_samples { return none }
  trips = readings.rebuild(edit tx, route, departures)
  known = incidents.between(edit tx, route, earliest - reading.max_age, now)
  normal.learn(calendar, departure, complete_days(route, trips, measured, now), known)
}

fn complete_days(
  route: [Int],
  trips: [Journey],
  measured: [Measured],
  now: Moment,
) -> List<Sample> {
  require measured.size == trips.size, trips.all(trip => trip.legs.size <= route.size)
  claim every i, trip in trips { has_if_complete(result, trip, measured[i], route, now) }
  claim every day in result {
    day.journey.legs.size == route.size and any i, trip in trips {
      trip == day.journey and measured[i] == :current(day.snapshot)
    }
  }

  var days = List<Sample>()
  for i, trip in trips {
    if trip.legs.size == route.size and trip.arrival() <= now and measured[i] is :current(taken) {
      days.push(Sample { journey: trip, snapshot: taken })
    }
  }

  days
}

// Takes each of these segments that has a current reading as a commute on its own. That takes three
// statements, where calling `standing_of` would take four for each segment.
pub fn segments_apart(
  edit tx: Tx,
  calendar: Calendar,
  route: [Int],
  at: Moment,
) -> Map<Int, Alone> {
  claim if succeeds {
    every id, alone in result {
      reading.is_usable(alone.now, id, at)
        and if alone.usual is some(usual) {
          is_learned_for(usual, calendar, [id], at)
        } else {
          has_too_few_ordinary_days(id)
        }
    }
  }

  // A segment with a current reading is never taken for silent.
  claim if succeeds {
    any readings.current(_, asked, moment) returned current {
      asked == route and moment == at and every each in current { result.has(each.segment_id) }
    }
  }

  var found = Map<Int, Alone>()
  current = readings.current(edit tx, route, at)
  if current.is_empty() { return found }

  now = Clock.now()
  departures = calendar.similar_departures(at)
  earliest = departures.min() else at
  ids = current.map(each => each.segment_id)
  pasts = readings.past_apart(edit tx, ids, departures)
  known = incidents.between(edit tx, ids, earliest - reading.max_age, now)
  for i, past in pasts {
    invariant every done in current[..i] { found.has(done.segment_id) }

    days = complete_days([ids[i]], past.trips, past.measured, now)
    usual = normal.learn(calendar, at, days, known)
    found[ids[i]] = Alone { now: current[i], usual }
  }

  found
}

// What's known about a route at one moment. `stale` has the segments with no current reading.
pub type Standing = stale(List<Int>) | too_little_history(Snapshot) | known(Snapshot, Baseline)

pub fn standing_of(edit tx: Tx, calendar: Calendar, route: [Int], at: Moment) -> Standing {
  claim if succeeds {
    match result {
      :stale(_) => true
      :too_little_history(now) => now.is_of(route, at)
      :known(now, usual) => now.is_of(route, at) and is_baseline_for(usual, calendar, route, at)
    }
  }

  // Nothing is given up on unless its snapshot or its range couldn't be found.
  claim if succeeds and result is :stale(ids) {
    any readings.measure(_, asked, moments) returned measured {
      asked == route and moments == [at] and measured.size == 1 and measured[0] == :stale(ids)
    }
  }

  claim if succeeds and result is :too_little_history(_) {
    any normal_for(_, _, asked, departure) returned usual {
      asked == route and departure == at and usual is none
    }
  }

  match readings.measure(edit tx, route, [at])[0] {
    :stale(segment_ids) => :stale(segment_ids)
    :current(now) => {
      usual = normal_for(edit tx, calendar, route, at) else return :too_little_history(now)
      :known(now, usual.baseline())
    }
  }
}

spec fn is_baseline_for(usual: Baseline, calendar: Calendar, route: [Int], at: Moment) -> Bool {
  any normal_for(_, _, _, _) returned found {
    found is some(learned)
      and usual.is_from(learned)
      and is_learned_for(learned, calendar, route, at)
  }
}

// Each of its days drove all of this route, and no working day's range has a trace of a holiday.
pub spec fn is_learned_for(
  usual: Normal,
  calendar: Calendar,
  route: [Int],
  departure: Moment,
) -> Bool {
  every day in usual.samples {
    calendar.similar_departures(departure).has(day.journey.departure)
      and covers(day, route)
      and (calendar.kind_at(departure) is not :working or normal.avoids_holidays(day, calendar))
  }
}

spec fn has_too_few_ordinary_days(segment_id: Int) -> Bool {
  any complete_days(route, _, _, _) returned days {
    route == [segment_id] and any normal.learn(_, _, offered, _) returned learned {
      offered == days and learned is none
    }
  }
}

spec fn covers(day: Sample, route: [Int]) -> Bool {
  day.journey.legs.size == route.size
    and journey.starts_along(day.journey, route)
    and day.snapshot.is_of(route, day.journey.departure)
}

spec fn has_too_few_snapshots(route: [Int], departures: [Moment]) -> Bool {
  any readings.measure(_, shown, moments) returned measured {
    shown == route and moments == departures and measured.count(day => day is :current(_)) < 5
  }
}

spec fn has_every_complete_day(days: [Sample], route: [Int], departures: [Moment]) -> Bool {
  any Clock.now() returned now {
    any readings.rebuild(_, driven, leaving) returned trips {
      any readings.measure(_, shown, moments) returned measured {
        driven == route
          and leaving == departures
          and shown == route
          and moments == departures
          and every i, trip in trips { has_if_complete(days, trip, measured[i], route, now) }
      }
    }
  }
}

// A day is complete if it has a snapshot, and its journey has reached the end of the route.
spec fn has_if_complete(
  days: [Sample],
  trip: Journey,
  measured: Measured,
  route: [Int],
  now: Moment,
) -> Bool {
  :current(taken) = measured else return true
  trip.legs.size < route.size
    or trip.departure + trip.seconds * 1s > now
    or days.has(Sample { journey: trip, snapshot: taken })
}
