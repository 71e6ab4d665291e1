// Gathers the past days that a normal range is learned from, and sets the present beside them.
import server/db { Tx }
import ./incidents
import ./readings
import ./rules/calendar { Calendar }
import ./rules/journey { Journey }
import ./rules/normal { Baseline, Normal, Sample }
import ./rules/range { Range }
import ./rules/reading
import ./rules/snapshot { Measured, Snapshot }
import ./rules/verdict { Alone }

// Nothing is stored, so a corrected reading, holiday or incident counts from the next request.
pub fn normal_for(edit tx: Tx, calendar: Calendar, route: [Int], departure: Moment) -> Normal? {
  claim if succeeds and result is some(usual) { is_learned_for(usual, calendar, route, departure) }

  // It's learned from every complete day, and every incident that was found, unless too few days
  // even have a snapshot.
  claim if succeeds and not calendar.similar_departures(departure).is_empty() {
    (result is none and has_too_few_snapshots(route, calendar.similar_departures(departure)))
      or any normal.learn(used, leaving, offered, given) returned learned {
        learned == result
          and used == calendar
          and leaving == departure
          and incidents.between(segment_ids: route) returned given
          and has_every_complete_day(offered, route, calendar.similar_departures(departure))
      }
  }

  now = Clock.now()
  departures = calendar.similar_departures(departure)
  earliest = departures.min() else return none
  measured = readings.measure(edit tx, route, departures)

  // Giving up early saves about what a list then spends on `segments_apart`.
  if measured.count(day => day is :current(_)) < normal.min_samples { return none }
  trips = readings.rebuild(edit tx, route, departures)
  known = incidents.between(edit tx, route, earliest - reading.max_age, now)
  normal.learn(calendar, departure, complete_days(route, trips, measured, now), known)
}

fn complete_days(
  route: [Int],
  trips: [Journey],
  measured: [Measured],
  now: Moment,
) -> List<Sample> {
  require measured.size == trips.size, trips.all(trip => trip.legs.size <= route.size)
  claim every i, trip in trips { has_if_complete(result, trip, measured[i], route, now) }
  claim every day in result {
    day.journey.legs.size == route.size and any i, trip in trips {
      trip == day.journey and measured[i] == :current(day.snapshot)
    }
  }

  var days = List<Sample>()
  for i, trip in trips {
    if trip.legs.size == route.size and trip.arrival() <= now and measured[i] is :current(taken) {
      days.push(Sample { journey: trip, snapshot: taken })
    }
  }

  days
}

// Takes each of the route's segments that isn't silent as a commute on its own. That takes three
// statements, where calling `standing_of` would take four for each segment.
pub fn segments_apart(
  edit tx: Tx,
  calendar: Calendar,
  closed: Set<Int>,
  route: [Int],
  at: Moment,
) -> Map<Int, Alone> {
  claim if succeeds {
    every id, alone in result {
      reading.is_usable(alone.now, id, at)
        and if alone.usual is some(usual) { is_learned_for(usual, calendar, [id], at) }
    }
  }

  claim if succeeds {
    every id, alone in result { is_learned_alone(alone.usual, calendar, id, at) }
  }

  // It has just the open segments for which a current reading was found.
  claim if succeeds {
    any readings.current(_, asked, moment) returned current {
      asked == route.filter(id => not closed.has(id))
        and moment == at
        and (every each in current { result.has(each.segment_id) })
        and every _, alone in result { current.has(alone.now) }
    }
  }

  var found = Map<Int, Alone>()
  current = readings.current(edit tx, route.filter(id => not closed.has(id)), at)
  if current.is_empty() { return found }

  now = Clock.now()
  departures = calendar.similar_departures(at)
  earliest = departures.min() else at
  ids = current.map(each => each.segment_id)
  pasts = readings.past_apart(edit tx, ids, departures)
  known = incidents.between(edit tx, ids, earliest - reading.max_age, now)
  for i, past in pasts {
    invariant every done in current[..i] { found.has(done.segment_id) }
    invariant every _, alone in found { current.has(alone.now) }
    invariant every id, alone in found { is_learned_alone(alone.usual, calendar, id, at) }
    invariant every id, alone in found {
      reading.is_usable(alone.now, id, at)
        and if alone.usual is some(usual) { is_learned_for(usual, calendar, [id], at) }
    }

    days = complete_days([ids[i]], past.trips, past.measured, now)
    usual = normal.learn(calendar, at, days, known)
    prove if usual is some(learned) { is_learned_for(learned, calendar, [ids[i]], at) }
    found[ids[i]] = Alone { now: current[i], usual }
  }

  found
}

// What's known about a route at one moment. `closed` and `stale` have the segments that make it so.
// `known` is of the route's measured part, which may be all of it.
pub type Standing =
  | closed(List<Int>)
  | stale(List<Int>)
  | too_little_history(Snapshot)
  | known(Snapshot, Baseline)

pub fn standing_of(
  edit tx: Tx,
  calendar: Calendar,
  closed: Set<Int>,
  route: [Int],
  at: Moment,
) -> Standing {
  claim if succeeds {
    (result is :closed(_)) == any id in route { closed.has(id) }
  }

  claim if succeeds {
    match result {
      :closed(ids) => ids == route.filter(id => closed.has(id))
      :stale(ids) => not ids.is_empty()
      :too_little_history(now) => now.is_of(route, at)
      :known(now, usual) => now.is_part_of(route, at)
        and 2 * now.readings.size >= route.size
        and is_baseline_for(usual, calendar, route, now)
    }
  }

  // Nothing is given up on unless under half was measured, or its range couldn't be found.
  claim if succeeds and result is not :closed(_) {
    any readings.measure_part(_, asked, moment) returned now {
      asked == route and moment == at and match result {
        :closed(_) => false
        :stale(ids) => ids == now.gaps_on(route)
          and (2 * now.readings.size < route.size or has_no_baseline(route, now))
        :too_little_history(taken) => taken == now and has_no_baseline(route, now)
        :known(taken, _) => taken == now
      }
    }
  }

  closed_ids = route.filter(id => closed.has(id))
  if not closed_ids.is_empty() { return :closed(closed_ids) }

  now = readings.measure_part(edit tx, route, at)
  stale_ids = now.gaps_on(route)
  if 2 * now.readings.size < route.size { return :stale(stale_ids) }
  if baseline_for(edit tx, calendar, route, now) is some(usual) { return :known(now, usual) }
  if stale_ids.is_empty() { :too_little_history(now) } else { :stale(stale_ids) }
}

// Finds what to hold this snapshot against, which has some or all of the route.
pub fn baseline_for(edit tx: Tx, calendar: Calendar, route: [Int], taken: Snapshot) -> Baseline? {
  claim if succeeds and result is some(usual) { is_baseline_for(usual, calendar, route, taken) }
  claim if succeeds and result is none {
    if taken.gaps_on(route).is_empty() {
      any normal_for(_, _, asked, at) returned usual {
        asked == route and at == taken.at and usual is none
      }
    } else {
      any baseline_of_part(_, _, asked, at) returned usual {
        asked == taken.route() and at == taken.at and usual is none
      }
    }
  }

  if taken.gaps_on(route).is_empty() {
    normal_for(edit tx, calendar, route, taken.at)?.baseline()
  } else {
    baseline_of_part(edit tx, calendar, taken.route(), taken.at)
  }
}

// This isn't given the silent segments, so neither their readings nor their incidents count.
fn baseline_of_part(edit tx: Tx, calendar: Calendar, part: [Int], at: Moment) -> Baseline? {
  claim if succeeds and result is some(usual) { is_learned_for_part(usual, calendar, part, at) }

  // It's learned from every day that has a snapshot, and every incident that was found.
  claim if succeeds and not calendar.similar_departures(at).is_empty() {
    any normal.learn_part(used, moment, offered, given) returned learned {
      learned == result
        and used == calendar
        and moment == at
        and incidents.between(segment_ids: part) returned given
        and has_every_snapshot(offered, part, calendar.similar_departures(at))
    }
  }

  moments = calendar.similar_departures(at)
  earliest = moments.min() else return none
  days = readings.measure(edit tx, part, moments).filter_map(day => day.snapshot())
  known = incidents.between(edit tx, part, earliest - reading.max_age, at)
  normal.learn_part(calendar, at, days, known)
}

spec fn is_baseline_for(usual: Baseline, calendar: Calendar, route: [Int], now: Snapshot) -> Bool {
  if now.gaps_on(route).is_empty() {
    any normal_for(_, _, _, _) returned found {
      found is some(learned)
        and usual.is_from(learned)
        and is_learned_for(learned, calendar, route, now.at)
    }
  } else {
    is_learned_for_part(usual, calendar, now.route(), now.at)
  }
}

spec fn has_no_baseline(route: [Int], now: Snapshot) -> Bool {
  any baseline_for(_, _, asked, taken) returned usual {
    asked == route and taken == now and usual is none
  }
}

// It's the range of just this part's snapshots, and no working day's has a holiday's reading.
spec fn is_learned_for_part(usual: Baseline, calendar: Calendar, part: [Int], at: Moment) -> Bool {
  usual.range == Range.of(usual.days.map(day => day.seconds)) and every day in usual.days {
    calendar.similar_departures(at).has(day.at)
      and day.is_of(part, day.at)
      and (calendar.kind_at(at) is not :working or normal.has_no_holiday_reading(day, calendar))
  }
}

spec fn has_every_snapshot(days: [Snapshot], part: [Int], moments: [Moment]) -> Bool {
  any readings.measure(_, shown, asked) returned measured {
    shown == part and asked == moments and every day in measured {
      if day is :current(taken) { days.has(taken) }
    }
  }
}

// Each of its days drove all of this route, and no working day's range has a trace of a holiday.
pub spec fn is_learned_for(
  usual: Normal,
  calendar: Calendar,
  route: [Int],
  departure: Moment,
) -> Bool {
  every day in usual.samples {
    calendar.similar_departures(departure).has(day.journey.departure)
      and covers(day, route)
      and (calendar.kind_at(departure) is not :working or normal.avoids_holidays(day, calendar))
  }
}

// This segment's own days decide whether it has a range, and whether that falls back.
spec fn is_learned_alone(usual: Normal?, calendar: Calendar, segment_id: Int, at: Moment) -> Bool {
  any complete_days(route, _, _, _) returned days {
    route == [segment_id] and any normal.learn(used, moment, offered, _) returned learned {
      used == calendar and moment == at and offered == days and learned == usual
    }
  }
}

spec fn covers(day: Sample, route: [Int]) -> Bool {
  day.journey.legs.size == route.size
    and journey.starts_along(day.journey, route)
    and day.snapshot.is_of(route, day.journey.departure)
}

spec fn has_too_few_snapshots(route: [Int], departures: [Moment]) -> Bool {
  any readings.measure(_, shown, moments) returned measured {
    shown == route and moments == departures and measured.count(day => day is :current(_)) < 5
  }
}

spec fn has_every_complete_day(days: [Sample], route: [Int], departures: [Moment]) -> Bool {
  any Clock.now() returned now {
    any readings.rebuild(_, driven, leaving) returned trips {
      any readings.measure(_, shown, moments) returned measured {
        driven == route
          and leaving == departures
          and shown == route
          and moments == departures
          and every i, trip in trips { has_if_complete(days, trip, measured[i], route, now) }
      }
    }
  }
}

// A day is complete if it has a snapshot, and its journey has reached the end of the route.
spec fn has_if_complete(
  days: [Sample],
  trip: Journey,
  measured: Measured,
  route: [Int],
  now: Moment,
) -> Bool {
  :current(taken) = measured else return true
  trip.legs.size < route.size
    or trip.departure + trip.seconds * 1s > now
    or days.has(Sample { journey: trip, snapshot: taken })
}
