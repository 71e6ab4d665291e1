// Gathers the past days that a normal range is learned from, and sets the present beside them.
import server/db { Tx }
import ./incidents
import ./readings
import ./rules/calendar { Calendar }
import ./rules/normal { Normal, Sample }
import ./rules/reading
import ./rules/snapshot { Snapshot }
import ./rules/journey

// Nothing is stored, so a corrected reading, holiday or incident counts from the next request.
pub fn normal_for(edit tx: Tx, calendar: Calendar, route: [Int], departure: Moment) -> Normal? {
  claim if succeeds and result is some(usual) { is_learned_for(usual, calendar, route, departure) }

  now = Clock.now()
  departures = calendar.similar_departures(departure)
  earliest = departures.min() else return none
  trips = readings.rebuild(edit tx, route, departures)
  measured = readings.measure(edit tx, route, departures)

  var candidates = List<Sample>()
  for i, trip in trips {
    invariant every day in candidates {
      departures.has(day.journey.departure) and covers(day, route)
    }

    if trip.legs.size == route.size and trip.arrival() <= now and measured[i] is :current(taken) {
      candidates.push(Sample { journey: trip, snapshot: taken })
    }
  }

  known = incidents.between(edit tx, route, earliest - reading.max_age, now)
  normal.learn(calendar, departure, candidates, known)
}

// What's known about a route at one moment. `stale` has the segments with no current reading.
pub type Standing = stale(List<Int>) | too_little_history(Snapshot) | known(Snapshot, Normal)

pub fn standing_of(edit tx: Tx, calendar: Calendar, route: [Int], at: Moment) -> Standing {
  claim if succeeds {
    match result {
      :stale(_) => true
      :too_little_history(now) => now.is_of(route, at)
      :known(now, usual) => now.is_of(route, at) and is_learned_for(usual, calendar, route, at)
    }
  }

  // Nothing is given up on unless its snapshot or its range couldn't be found.
  claim if succeeds and result is :stale(ids) {
    any readings.measure(_, asked, moments) returned measured {
      asked == route and moments == [at] and measured.size == 1 and measured[0] == :stale(ids)
    }
  }

  claim if succeeds and result is :too_little_history(_) {
    any normal_for(_, _, asked, departure) returned usual {
      asked == route and departure == at and usual is none
    }
  }

  match readings.measure(edit tx, route, [at])[0] {
    :stale(segment_ids) => :stale(segment_ids)
    :current(now) => {
      usual = normal_for(edit tx, calendar, route, at) else return :too_little_history(now)
      :known(now, usual)
    }
  }
}

// Each of its days drove all of this route, and no working day's range has a trace of a holiday.
pub spec fn is_learned_for(
  usual: Normal,
  calendar: Calendar,
  route: [Int],
  departure: Moment,
) -> Bool {
  every day in usual.samples {
    calendar.similar_departures(departure).has(day.journey.departure)
      and covers(day, route)
      and (calendar.kind_at(departure) is not :working or normal.avoids_holidays(day, calendar))
  }
}

spec fn covers(day: Sample, route: [Int]) -> Bool {
  day.journey.legs.size == route.size
    and journey.starts_along(day.journey, route)
    and day.snapshot.is_of(route, day.journey.departure)
}
