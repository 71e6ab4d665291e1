// Learns what's normal for one route and departure time, from the same time on similar past days.
import ./calendar { Calendar, WeekPart }
import ./incident { Incident }
import ./journey { Journey }
import ./range { Range }
import ./snapshot { Snapshot }
import ./reading { Reading }

// One past day: how the drive went, and what the current time would have been as it began.
pub data Sample { journey: Journey, snapshot: Snapshot }

// With fewer days than this, nothing is known to be normal.
pub const min_samples = 5

pub type Normal {
  pub readonly samples: List<Sample>,
  pub readonly week_part: WeekPart?,  // if it keeps to one part of the working week
  pub readonly journeys: Range,
  pub readonly snapshots: Range,
}
  claim @samples.size >= min_samples
  claim @journeys == Range.of(@samples.map(sample => sample.journey.seconds))
  claim @snapshots == Range.of(@samples.map(sample => sample.snapshot.seconds))
  // At most one day in ten was above its range.
  claim 10 * @samples.count(sample => sample.journey.seconds > @journeys.high) <= @samples.size
  claim 10 * @samples.count(sample => sample.snapshot.seconds > @snapshots.high) <= @samples.size

fn Normal.of(take samples: List<Sample>, week_part: WeekPart?) -> Normal {
  require samples.size >= min_samples

  journeys = Range.of(samples.map(sample => sample.journey.seconds))
  snapshots = Range.of(samples.map(sample => sample.snapshot.seconds))
  Normal { samples, week_part, journeys, snapshots }
}

// The range that a current time is held against, and shown beside. As a daily jam clears, every
// snapshot is longer than the drive turns out to be, so the past drives alone would put that jam on
// air each morning.
pub fn Normal.higher(self) -> Range {
  claim is_higher(result.low, @journeys.low, @snapshots.low)
    and is_higher(result.typical, @journeys.typical, @snapshots.typical)
    and is_higher(result.high, @journeys.high, @snapshots.high)

  Range {
    low: max(@journeys.low, @snapshots.low),
    typical: max(@journeys.typical, @snapshots.typical),
    high: max(@journeys.high, @snapshots.high),
  }
}

// What a current time is held against.
pub type Baseline {
  pub readonly range: Range,
  pub readonly days: List<Snapshot>,  // which give each segment its own range
}
  claim @days.size >= min_samples
  claim 10 * @days.count(day => day.seconds > @range.high) <= @days.size

fn Baseline.of(take days: List<Snapshot>) -> Baseline {
  require days.size >= min_samples

  Baseline { range: Range.of(days.map(day => day.seconds)), days }
}

pub fn Normal.baseline(self) -> Baseline {
  claim result.is_from(self)

  (range, days) = (@higher(), @samples.map(sample => sample.snapshot))
  prove days.count(day => day.seconds > range.high)
    == @samples.count(sample => sample.snapshot.seconds > range.high)
  Baseline { range, days }
}

pub spec fn Baseline.is_from(self, usual: Normal) -> Bool {
  @range == usual.higher() and @days == usual.samples.map(sample => sample.snapshot)
}

// Returns none if too few of the candidates were ordinary days. A working day keeps to its own part
// of the week, if enough of them are in that.
pub fn learn(
  calendar: Calendar,
  departure: Moment,
  candidates: [Sample],
  incidents: [Incident],
) -> Normal? {
  spec ordinary = candidates.filter(sample => is_ordinary(sample, calendar, departure, incidents))
  spec own = ordinary.filter(day => shares_week_part(day.journey.departure, calendar, departure))
  claim if result is some(normal) {
    if own.size >= 5 {
      normal.samples == own and normal.week_part == calendar.week_part_at(departure)
    } else {
      normal.samples == ordinary and normal.week_part is none
    }
  }

  claim if result is some(normal) {
    every sample in normal.samples { candidates.has(sample) }
  }

  // Any five days give a range, whichever parts of the week they're in.
  claim (result is none) == (ordinary.size < 5)

  // While its own part of the week has five days, it has none from the other.
  claim if result is some(normal) and own.size >= 5 {
    every day in normal.samples { shares_week_part(day.journey.departure, calendar, departure) }
  }

  // Nothing that was measured or driven on a holiday goes into a working day's range.
  claim if result is some(normal) and calendar.kind_at(departure) is :working {
    every sample in normal.samples { avoids_holidays(sample, calendar) }
  }

  samples = candidates.filter(sample => is_ordinary(sample, calendar, departure, incidents))
  if samples.size < min_samples { return none }
  if calendar.week_part_at(departure) is some(week_part) {
    alike = samples.filter(sample => calendar.week_part_at(sample.journey.departure) == week_part)
    prove alike == own
    if alike.size >= min_samples { return Normal.of(alike, week_part) }
  }

  Normal.of(samples, none)
}

// Nobody can drive just the measured part of a route, so its range comes from snapshots alone.
pub fn learn_part(
  calendar: Calendar,
  at: Moment,
  candidates: [Snapshot],
  incidents: [Incident],
) -> Baseline? {
  spec ordinary = candidates.filter(day => is_ordinary_snapshot(day, calendar, at, incidents))
  spec own = ordinary.filter(day => shares_week_part(day.at, calendar, at))
  claim if result is some(usual) {
    usual.days == (if own.size >= 5 { own } else { ordinary })
      and usual.range == Range.of(usual.days.map(day => day.seconds))
      and every day in usual.days { candidates.has(day) }
  }

  // Any five days give a range, whichever parts of the week they're in.
  claim (result is none) == (ordinary.size < 5)

  // While its own part of the week has five days, it has none from the other.
  claim if result is some(usual) and own.size >= 5 {
    every day in usual.days { shares_week_part(day.at, calendar, at) }
  }

  // Nothing that was measured on a holiday goes into a working day's range.
  claim if result is some(usual) and calendar.kind_at(at) is :working {
    every day in usual.days { has_no_holiday_reading(day, calendar) }
  }

  days = candidates.filter(day => is_ordinary_snapshot(day, calendar, at, incidents))
  if days.size < min_samples { return none }
  if calendar.week_part_at(at) is some(week_part) {
    alike = days.filter(day => calendar.week_part_at(day.at) == week_part)
    prove alike == own
    if alike.size >= min_samples { return Baseline.of(alike) }
  }

  Baseline.of(days)
}

fn is_ordinary_snapshot(
  day: Snapshot,
  calendar: Calendar,
  at: Moment,
  incidents: [Incident],
) -> Bool {
  claim result
    == ((calendar.kind_at(at) is not :working or has_no_holiday_reading(day, calendar))
      and every incident in incidents { has_no_reading_during(day, incident) })

  is_working = calendar.kind_at(at) is :working
  not day.readings.any(each => {
    (is_working and calendar.is_holiday_at(each.observed_at))
      or incidents.any(known => known.affects(each.segment_id, each.observed_at, each.observed_at))
  })
}

fn is_ordinary(
  sample: Sample,
  calendar: Calendar,
  departure: Moment,
  incidents: [Incident],
) -> Bool {
  // No day is left out for any other reason.
  claim result
    == ((calendar.kind_at(departure) is not :working or avoids_holidays(sample, calendar))
      and every incident in incidents { avoids_incident(sample, incident) })

  trip = sample.journey
  if calendar.kind_at(departure) is :working and touches_holiday(trip, calendar) { return false }
  not incidents.any(incident => has_met(trip, incident))
    and is_ordinary_snapshot(sample.snapshot, calendar, departure, incidents)
}

// Near midnight, a working day's journey can run into a holiday, or use the last reading of one.
fn touches_holiday(trip: Journey, calendar: Calendar) -> Bool {
  trip.legs.any(leg => calendar.is_holiday_at(leg.entered_at))
    or trip.legs.any(leg => calendar.is_holiday_at(leg.reading.observed_at))
}

// An incident counts from when a segment was measured until the driver had left it.
fn has_met(trip: Journey, incident: Incident) -> Bool {
  trip.legs.any(leg => {
    left_at = leg.entered_at + leg.reading.seconds * 1s
    incident.affects(leg.reading.segment_id, leg.reading.observed_at, left_at)
  })
}

// Both are working days, and both or neither is a Friday on the station's clock.
spec fn shares_week_part(day: Moment, calendar: Calendar, at: Moment) -> Bool {
  calendar.kind_at(day) is :working
    and calendar.kind_at(at) is :working
    and (calendar.zone.to_local(day).date.weekday() == 5)
      == (calendar.zone.to_local(at).date.weekday() == 5)
}

spec fn is_higher(figure: Int, one: Int, other: Int) -> Bool {
  figure >= one and figure >= other and (figure == one or figure == other)
}

pub spec fn avoids_holidays(sample: Sample, calendar: Calendar) -> Bool {
  (every leg in sample.journey.legs {
    not calendar.is_holiday_at(leg.entered_at)
      and not calendar.is_holiday_at(leg.reading.observed_at)
  }) and has_no_holiday_reading(sample.snapshot, calendar)
}

pub spec fn has_no_holiday_reading(day: Snapshot, calendar: Calendar) -> Bool {
  every each in day.readings { not calendar.is_holiday_at(each.observed_at) }
}

spec fn avoids_incident(sample: Sample, incident: Incident) -> Bool {
  (every leg in sample.journey.legs {
    misses(leg.reading, leg.entered_at + leg.reading.seconds * 1s, incident)
  }) and has_no_reading_during(sample.snapshot, incident)
}

spec fn has_no_reading_during(day: Snapshot, incident: Incident) -> Bool {
  every each in day.readings { misses(each, each.observed_at, incident) }
}

// The incident was elsewhere, or over when the reading was taken, or began after its last use.
spec fn misses(used: Reading, until: Moment, incident: Incident) -> Bool {
  incident.segment_id != used.segment_id
    or (incident.ends_at is some(over) and over <= used.observed_at)
    or incident.starts_at > until
}
