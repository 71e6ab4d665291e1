// Learns what's normal for one route and departure time, from the same time on similar past days.
import ./calendar { Calendar, WeekPart }
import ./incident { Incident }
import ./journey { Journey }
import ./range { Range }
import ./snapshot { Snapshot }
import ./reading { Reading }

// With fewer days than this, nothing is known to be normal.
const min_days = 5

// The range of past journeys, and the days that it was learned from.
pub type JourneyRange {
  pub readonly days: List<Journey>,
  pub readonly week_part: WeekPart?,  // if it keeps to one part of the working week
  pub readonly range: Range,
}
  claim @days.size >= min_days
  claim @range == Range.of(@days.map(journey => journey.seconds))
  // At most one day in ten was above its range.
  claim 10 * @days.count(journey => journey.seconds > @range.high) <= @days.size

// The range of past snapshots, and the days that it was learned from.
pub type SnapshotRange { pub readonly days: List<Snapshot>, pub readonly range: Range }
  claim @days.size >= min_days
  claim @range == Range.of(@days.map(day => day.seconds))
  claim 10 * @days.count(day => day.seconds > @range.high) <= @days.size

// What a current time is held against: the snapshots' range, raised to any journeys' range.
pub type Baseline {
  pub readonly range: Range,
  pub readonly days: List<Snapshot>,  // which give each segment its own range
}
  claim @days.size >= min_days
  claim 10 * @days.count(day => day.seconds > @range.high) <= @days.size

pub fn Baseline.of(take snapshots: SnapshotRange, journeys: JourneyRange?) -> Baseline {
  claim result.is_from(old snapshots, journeys)

  other = journeys?.range else snapshots.range
  range = Range {
    low: max(snapshots.range.low, other.low),
    typical: max(snapshots.range.typical, other.typical),
    high: max(snapshots.range.high, other.high),
  }

  Baseline { range, days: snapshots.days }
}

pub spec fn Baseline.is_from(self, snapshots: SnapshotRange, journeys: JourneyRange?) -> Bool {
  @days == snapshots.days
    and if journeys is some(other) {
      is_higher(@range.low, snapshots.range.low, other.range.low)
        and is_higher(@range.typical, snapshots.range.typical, other.range.typical)
        and is_higher(@range.high, snapshots.range.high, other.range.high)
    } else {
      @range == snapshots.range
    }
}

// Returns none if too few of the candidates were ordinary days.
pub fn learn_journeys(
  calendar: Calendar,
  departure: Moment,
  candidates: [Journey],
  incidents: [Incident],
) -> JourneyRange? {
  spec ordinary =
    candidates.filter(journey => is_ordinary_journey(journey, calendar, departure, incidents))
  spec own = ordinary.filter(journey => shares_week_part(journey.departure, calendar, departure))
  claim if result is some(usual) {
    if own.size >= 5 {
      usual.days == own and usual.week_part == calendar.week_part_at(departure)
    } else {
      usual.days == ordinary and usual.week_part is none
    }
  }

  claim if result is some(usual) {
    every journey in usual.days { candidates.has(journey) }
  }

  // Any five days give a range, whichever parts of the week they're in.
  claim (result is none) == (ordinary.size < 5)

  // While its own part of the week has five days, it has none from the other.
  claim if result is some(usual) and own.size >= 5 {
    every journey in usual.days { shares_week_part(journey.departure, calendar, departure) }
  }

  // Nothing that was measured or driven on a holiday goes into a working day's range.
  claim if result is some(usual) and calendar.kind_at(departure) is :working {
    every journey in usual.days { avoids_holidays(journey, calendar) }
  }

  usable =
    candidates.filter(journey => is_ordinary_journey(journey, calendar, departure, incidents))
  (days, week_part) = try choose_days(calendar, departure, usable, journey => journey.departure)
  JourneyRange { range: Range.of(days.map(journey => journey.seconds)), days, week_part }
}

// This takes no account of those days' journeys. The slow ones are the likeliest to run into a gap
// or an incident, so leaving their days out would leave just the lightest.
pub fn learn_snapshots(
  calendar: Calendar,
  at: Moment,
  candidates: [Snapshot],
  incidents: [Incident],
) -> SnapshotRange? {
  spec ordinary = candidates.filter(day => is_ordinary_snapshot(day, calendar, at, incidents))
  spec own = ordinary.filter(day => shares_week_part(day.at, calendar, at))
  claim if result is some(usual) {
    usual.days == (if own.size >= 5 { own } else { ordinary })
      and usual.range == Range.of(usual.days.map(day => day.seconds))
      and every day in usual.days { candidates.has(day) }
  }

  // Any five days give a range, whichever parts of the week they're in.
  claim (result is none) == (ordinary.size < 5)

  // While its own part of the week has five days, it has none from the other.
  claim if result is some(usual) and own.size >= 5 {
    every day in usual.days { shares_week_part(day.at, calendar, at) }
  }

  // Nothing that was measured on a holiday goes into a working day's range.
  claim if result is some(usual) and calendar.kind_at(at) is :working {
    every day in usual.days { has_no_holiday_reading(day, calendar) }
  }

  usable = candidates.filter(day => is_ordinary_snapshot(day, calendar, at, incidents))
  (days, _) = try choose_days(calendar, at, usable, day => day.at)
  SnapshotRange { range: Range.of(days.map(day => day.seconds)), days }
}

// Picks one range's days from those that it could use, or returns none if there are too few. A
// working day keeps to its own part of the week if enough of them are in that, and this says which.
fn choose_days<Day: Copy>(
  calendar: Calendar,
  at: Moment,
  take usable: List<Day>,
  moment_of: fn(Day) -> Moment,
) -> (List<Day>, WeekPart?)? {
  if usable.size < min_days { return none }
  if calendar.week_part_at(at) is some(week_part) {
    alike = usable.filter(day => calendar.week_part_at(moment_of(day)) == week_part)
    if alike.size >= min_days { return (alike, week_part) }
  }

  (usable, none)
}

fn is_ordinary_snapshot(
  day: Snapshot,
  calendar: Calendar,
  at: Moment,
  incidents: [Incident],
) -> Bool {
  claim result
    == ((calendar.kind_at(at) is not :working or has_no_holiday_reading(day, calendar))
      and every incident in incidents { has_no_reading_during(day, incident) })

  is_working = calendar.kind_at(at) is :working
  not day.readings.any(each => {
    (is_working and calendar.is_holiday_at(each.observed_at))
      or incidents.any(known => known.affects(each.segment_id, each.observed_at, each.observed_at))
  })
}

fn is_ordinary_journey(
  journey: Journey,
  calendar: Calendar,
  departure: Moment,
  incidents: [Incident],
) -> Bool {
  // No day is left out for any other reason.
  claim result
    == ((calendar.kind_at(departure) is not :working or avoids_holidays(journey, calendar))
      and every incident in incidents { avoids_incident(journey, incident) })

  if calendar.kind_at(departure) is :working and touches_holiday(journey, calendar) { return false }
  not incidents.any(incident => has_met(journey, incident))
}

// Near midnight, a working day's journey can run into a holiday, or use the last reading of one.
fn touches_holiday(journey: Journey, calendar: Calendar) -> Bool {
  journey.legs.any(leg => calendar.is_holiday_at(leg.entered_at))
    or journey.legs.any(leg => calendar.is_holiday_at(leg.reading.observed_at))
}

// An incident counts from when a segment was measured until the driver had left it.
fn has_met(journey: Journey, incident: Incident) -> Bool {
  journey.legs.any(leg => {
    left_at = leg.entered_at + leg.reading.seconds * 1s
    incident.affects(leg.reading.segment_id, leg.reading.observed_at, left_at)
  })
}

// Both are working days, and both or neither is a Friday on the station's clock.
spec fn shares_week_part(day: Moment, calendar: Calendar, at: Moment) -> Bool {
  calendar.kind_at(day) is :working
    and calendar.kind_at(at) is :working
    and (calendar.zone.to_local(day).date.weekday() == 5)
      == (calendar.zone.to_local(at).date.weekday() == 5)
}

spec fn is_higher(figure: Int, one: Int, other: Int) -> Bool {
  figure >= one and figure >= other and (figure == one or figure == other)
}

pub spec fn avoids_holidays(journey: Journey, calendar: Calendar) -> Bool {
  every leg in journey.legs {
    not calendar.is_holiday_at(leg.entered_at)
      and not calendar.is_holiday_at(leg.reading.observed_at)
  }
}

pub spec fn has_no_holiday_reading(day: Snapshot, calendar: Calendar) -> Bool {
  every each in day.readings { not calendar.is_holiday_at(each.observed_at) }
}

spec fn avoids_incident(journey: Journey, incident: Incident) -> Bool {
  every leg in journey.legs {
    misses(leg.reading, leg.entered_at + leg.reading.seconds * 1s, incident)
  }
}

spec fn has_no_reading_during(day: Snapshot, incident: Incident) -> Bool {
  every each in day.readings { misses(each, each.observed_at, incident) }
}

// The incident was elsewhere, or over when the reading was taken, or began after its last use.
spec fn misses(used: Reading, until: Moment, incident: Incident) -> Bool {
  incident.segment_id != used.segment_id
    or (incident.ends_at is some(over) and over <= used.observed_at)
    or incident.starts_at > until
}
