// Which past days are like which, by the station's own clock.
import time { Date }
import zone { LocalTime, Zone }

pub type DayKind = working | saturday | sunday_or_holiday

// Friday's rush isn't like the others, so the working week has two parts.
pub type WeekPart = monday_to_thursday | friday

pub data Calendar { zone: Zone, holidays: Set<Date> }

// The normal range is learned from the last eight weeks.
pub const history_days = 56

pub fn Calendar.date_at(self, moment: Moment) -> Date { @zone.to_local(moment).date }

pub fn Calendar.is_holiday_at(self, moment: Moment) -> Bool {
  claim result == @holidays.has(@zone.to_local(moment).date)

  @holidays.has(@date_at(moment))
}

pub fn Calendar.kind_of(self, date: Date) -> DayKind {
  claim (result is :working) == (date.weekday() <= 5 and not @holidays.has(date))
  claim (result is :saturday) == (date.weekday() == 6 and not @holidays.has(date))

  if @holidays.has(date) { return :sunday_or_holiday }
  match date.weekday() {
    6 => :saturday
    7 => :sunday_or_holiday
    else => :working
  }
}

pub fn Calendar.kind_at(self, moment: Moment) -> DayKind {
  claim result == @kind_of(@zone.to_local(moment).date)

  @kind_of(@date_at(moment))
}

// Returns none if it isn't a working day.
pub fn Calendar.week_part_at(self, moment: Moment) -> WeekPart? {
  spec today = @zone.to_local(moment).date
  claim (result is none) == (@kind_at(moment) is not :working)
  claim (result is some(:friday)) == (today.weekday() == 5 and not @holidays.has(today))

  date = @date_at(moment)
  if @kind_of(date) is not :working { return none }
  if date.weekday() == 5 { :friday } else { :monday_to_thursday }
}

// Returns the same time on the clock, on each recent day of the same kind, latest first.
pub fn Calendar.similar_departures(self, departure: Moment) -> List<Moment> {
  spec today = @zone.to_local(departure)
  claim result == range_list(1, 57).filter_map(days_back => @similar_departure(today, days_back))

  local = @zone.to_local(departure)
  kind = @kind_of(local.date)

  var departures = List<Moment>()
  for days_back in 1..=history_days {
    date = local.date.plus_days(-days_back) else break
    if @kind_of(date) != kind { continue }
    match @zone.to_moment(LocalTime { date, time: local.time }) {
      :unique(moment) | :ambiguous(moment, _) => departures.push(moment)
      :skipped(_, _) => {}  // The clocks jumped over that time, so nobody left at it.
    }
  }

  departures
}

// The same time on the clock, this many days before, if that was the same kind of day. It's the
// first, if the clock showed that time twice.
spec fn Calendar.similar_departure(self, today: LocalTime, days_back: Int) -> Moment? {
  if not 1 <= days_back <= 56 { return none }
  date = try today.date.plus_days(-days_back)
  if @kind_of(date) != @kind_of(today.date) { return none }
  match @zone.to_moment(LocalTime { date, time: today.time }) {
    :unique(moment) | :ambiguous(moment, _) => moment
    :skipped(_, _) => none
  }
}
