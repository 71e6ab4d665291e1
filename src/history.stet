// Gathers the past days that a normal range is learned from.
import server/db { Tx }
import ./incidents
import ./readings
import ./rules/apart { Alone }
import ./rules/calendar { Calendar }
import ./rules/incident { Incident }
import ./rules/journey { Journey }
import ./rules/normal { Baseline, JourneyRange, SnapshotRange }
import ./rules/range { Range }
import ./rules/reading
import ./rules/silence { Conditions }
import ./rules/snapshot { Snapshot }

pub data Normal { journeys: JourneyRange, snapshots: SnapshotRange }

// Nothing is stored, so a corrected reading, holiday or incident counts from the next request.
pub fn normal_for(edit tx: Tx, calendar: Calendar, route: [Int], departure: Moment) -> Normal? {
  claim if succeeds and result is some(usual) {
    is_from_journeys(usual.journeys, calendar, route, departure)
      and is_from_snapshots(usual.snapshots, calendar, route, departure)
  }

  // It has both ranges as they were found, and its snapshots ask for the latest readings.
  claim if succeeds {
    any past_snapshots(_, used, asked, ages, at) returned snapshots {
      used == calendar
        and asked == route
        and at == departure
        and ages.all(age => age == 0s)
        and if result is some(usual) {
          snapshots == usual.snapshots
            and were_found_for(usual.journeys, calendar, route, departure)
        } else {
          snapshots is none or were_found_for(none, calendar, route, departure)
        }
    }
  }

  newest = List.filled(route.size, 0s)
  snapshots = try past_snapshots(edit tx, calendar, route, newest, departure)
  Normal { journeys: try past_journeys(edit tx, calendar, route, departure), snapshots }
}

// The same time on each similar day, and the incidents that may rule some of those days out. Each
// range chooses among them for itself.
data SimilarDays { moments: List<Moment>, incidents: List<Incident> }

// It finds these segments' incidents from the oldest reading that could be used, up to `until`.
fn similar_days(
  edit tx: Tx,
  calendar: Calendar,
  segment_ids: [Int],
  at: Moment,
  until: Moment,
) -> SimilarDays {
  claim if succeeds { result.moments == calendar.similar_departures(at) }

  moments = calendar.similar_departures(at)
  earliest = moments.min() else return SimilarDays { moments, incidents: [] }
  known = incidents.between(edit tx, segment_ids, earliest - reading.max_age, until)
  SimilarDays { moments, incidents: known }
}

fn past_journeys(
  edit tx: Tx,
  calendar: Calendar,
  route: [Int],
  departure: Moment,
) -> JourneyRange? {
  claim if succeeds and result is some(usual) {
    is_from_journeys(usual, calendar, route, departure)
  }

  // It's learned from every complete journey, and every incident that was found.
  claim if succeeds and not calendar.similar_departures(departure).is_empty() {
    any normal.learn_journeys(used, leaving, offered, given) returned learned {
      learned == result
        and used == calendar
        and leaving == departure
        and incidents.between(segment_ids: route) returned given
        and has_every_complete_journey(offered, route, calendar.similar_departures(departure))
    }
  }

  now = Clock.now()
  similar = similar_days(edit tx, calendar, route, departure, until: now)
  journeys = readings.rebuild(edit tx, route, similar.moments)
    .filter(journey => journey.legs.size == route.size and journey.arrival() <= now)
  normal.learn_journeys(calendar, departure, journeys, similar.incidents)
}

// This isn't given a route's silent segments, so neither their readings nor their incidents count.
fn past_snapshots(
  edit tx: Tx,
  calendar: Calendar,
  part: [Int],
  ages: [Duration],
  at: Moment,
) -> SnapshotRange? {
  claim if succeeds and result is some(usual) { is_from_snapshots(usual, calendar, part, at) }

  // It's learned from every day that has a snapshot, and every incident that was found.
  claim if succeeds and not calendar.similar_departures(at).is_empty() {
    any normal.learn_snapshots(used, moment, offered, given) returned learned {
      learned == result
        and used == calendar
        and moment == at
        and incidents.between(segment_ids: part) returned given
        and has_every_snapshot(offered, part, ages, calendar.similar_departures(at))
    }
  }

  similar = similar_days(edit tx, calendar, part, at, until: at)
  past = readings.nearest_in_age(edit tx, part, ages, similar.moments)
  days = snapshot.without_gaps(part, similar.moments, past)
  prove every day in days {
    calendar.similar_departures(at).has(day.at) and day.is_of(part, day.at)
  }

  normal.learn_snapshots(calendar, at, days, similar.incidents)
}

// Finds what to hold this snapshot against, which has some or all of the route. Its newest readings
// may not have arrived, so past days are measured with readings as old as its own.
pub fn baseline_for(edit tx: Tx, calendar: Calendar, route: [Int], taken: Snapshot) -> Baseline? {
  claim if succeeds and result is some(usual) { is_baseline_for(usual, calendar, route, taken) }

  // Its snapshots are enough, whatever became of its journeys.
  claim if succeeds and result is none { has_too_few_snapshots(calendar, taken.route(), taken.at) }

  snapshots = try past_snapshots(edit tx, calendar, taken.route(), taken.ages(), taken.at)

  // Nobody can drive just the measured part of a route.
  if not taken.silent_on(route).is_empty() { return Baseline.of(snapshots, none) }
  Baseline.of(snapshots, past_journeys(edit tx, calendar, route, taken.at))
}

// Takes each of the route's segments that isn't silent on its own, with a few statements for them
// all.
pub fn segments_apart(
  edit tx: Tx,
  calendar: Calendar,
  conditions: Conditions,
  route: [Int],
) -> Map<Int, Alone> {
  claim if succeeds {
    every id, alone in result {
      reading.is_usable(alone.now, id, conditions.at)
        and if alone.usual is some(usual) {
          is_from_snapshots(usual, calendar, [id], conditions.at)
        }
    }
  }

  claim if succeeds {
    every _, alone in result { is_learned_alone(alone, calendar, conditions.at) }
  }

  // It has just the segments that were found not to be silent.
  claim if succeeds {
    any readings.latest_snapshot(_, given, asked) returned measured {
      identical(given, conditions)
        and asked == route
        and (every each in measured.readings { result.has(each.segment_id) })
        and every _, alone in result { measured.readings.has(alone.now) }
    }
  }

  var found = Map<Int, Alone>()
  measured = readings.latest_snapshot(edit tx, conditions, route)
  if measured.readings.is_empty() { return found }

  at = conditions.at
  similar = similar_days(edit tx, calendar, measured.route(), at, until: at)
  past = readings.nearest_in_age(edit tx, measured.route(), measured.ages(), similar.moments)
  for i, now in measured.readings {
    invariant every done in measured.readings[..i] { found.has(done.segment_id) }
    invariant every _, alone in found { measured.readings.has(alone.now) }
    invariant every _, alone in found { is_learned_alone(alone, calendar, at) }
    invariant every id, alone in found {
      reading.is_usable(alone.now, id, at)
        and if alone.usual is some(usual) { is_from_snapshots(usual, calendar, [id], at) }
    }

    days = snapshot.without_gaps([now.segment_id], similar.moments, past)
    prove every day in days {
      calendar.similar_departures(at).has(day.at) and day.is_of([now.segment_id], day.at)
    }

    usual = normal.learn_snapshots(calendar, at, days, similar.incidents)
    prove if usual is some(learned) { is_from_snapshots(learned, calendar, [now.segment_id], at) }
    prove reading.is_usable(now, now.segment_id, at)
    found[now.segment_id] = Alone { now, usual }
  }

  found
}

// It's the range of the past snapshots, which only a whole route's journeys may raise.
pub spec fn is_baseline_for(
  usual: Baseline,
  calendar: Calendar,
  route: [Int],
  now: Snapshot,
) -> Bool {
  any past_snapshots(_, _, _, ages, _) returned found {
    ages == now.ages()
      and found is some(snapshots)
      and is_from_snapshots(snapshots, calendar, now.route(), now.at)
      and if now.silent_on(route).is_empty() {
        is_raised_by_journeys(usual, snapshots, calendar, route, now.at)
      } else {
        usual.is_from(snapshots, none)
      }
  }
}

spec fn is_raised_by_journeys(
  usual: Baseline,
  snapshots: SnapshotRange,
  calendar: Calendar,
  route: [Int],
  at: Moment,
) -> Bool {
  any past_journeys(_, used, asked, departure) returned found {
    used == calendar
      and asked == route
      and departure == at
      and usual.is_from(snapshots, found)
      and if found is some(journeys) { is_from_journeys(journeys, calendar, route, at) }
  }
}

spec fn has_too_few_snapshots(calendar: Calendar, part: [Int], at: Moment) -> Bool {
  any past_snapshots(_, used, asked, _, moment) returned found {
    used == calendar and asked == part and moment == at and found is none
  }
}

spec fn were_found_for(
  journeys: JourneyRange?,
  calendar: Calendar,
  route: [Int],
  at: Moment,
) -> Bool {
  any past_journeys(_, used, asked, departure) returned found {
    used == calendar and asked == route and departure == at and found == journeys
  }
}

// It's the range of just this part's snapshots, and no working day's has a holiday's reading.
spec fn is_from_snapshots(
  usual: SnapshotRange,
  calendar: Calendar,
  part: [Int],
  at: Moment,
) -> Bool {
  usual.range == Range.of(usual.days.map(day => day.seconds)) and every day in usual.days {
    calendar.similar_departures(at).has(day.at)
      and day.is_of(part, day.at)
      and (calendar.kind_at(at) is not :working or normal.has_no_holiday_reading(day, calendar))
  }
}

spec fn has_every_snapshot(
  days: [Snapshot],
  part: [Int],
  ages: [Duration],
  moments: [Moment],
) -> Bool {
  any readings.nearest_in_age(_, ids, sought, asked) returned past {
    ids == part
      and sought == ages
      and asked == moments
      and past.size == moments.size
      and days == snapshot.without_gaps(part, moments, past)
  }
}

// Each of its days drove all of this route, and no working day's range has a trace of a holiday.
spec fn is_from_journeys(
  usual: JourneyRange,
  calendar: Calendar,
  route: [Int],
  at: Moment,
) -> Bool {
  every journey in usual.days {
    calendar.similar_departures(at).has(journey.departure)
      and journey.legs.size == route.size
      and journey.starts_along(route)
      and (calendar.kind_at(at) is not :working or normal.avoids_holidays(journey, calendar))
  }
}

// This segment's own snapshots decide whether it has a range, and whether that falls back.
spec fn is_learned_alone(alone: Alone, calendar: Calendar, at: Moment) -> Bool {
  any readings.nearest_in_age(_, ids, ages, moments) returned past {
    past.size == moments.size
      and (any i, id in ids {
        id == alone.now.segment_id and ages.get(i) == alone.now.age_at(at)
      })
      and any normal.learn_snapshots(used, moment, offered, _) returned learned {
        used == calendar
          and moment == at
          and learned == alone.usual
          and offered == snapshot.without_gaps([alone.now.segment_id], moments, past)
      }
  }
}

// A journey is complete once it has reached the end of the route.
spec fn has_every_complete_journey(days: [Journey], route: [Int], departures: [Moment]) -> Bool {
  any Clock.now() returned now {
    any readings.rebuild(_, asked, leaving) returned journeys {
      asked == route and leaving == departures and every journey in journeys {
        journey.legs.size < route.size
          or journey.departure + journey.seconds * 1s > now
          or days.has(journey)
      }
    }
  }
}
