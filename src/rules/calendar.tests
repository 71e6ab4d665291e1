import tzdata

fn in_zone(name: Str, holidays: [Str] = []) -> Calendar {
  Calendar {
    zone: tzdata.load(name) else panic("a test has a bad zone"),
    holidays: Set.of(holidays.map(text => Date.parse(text) else panic("a test has a bad date"))),
  }
}

fn moment_of(text: Str) -> Moment { time.parse("{text}:00Z") else panic("a test has a bad time") }

// Both the departure and the results are in UTC.
fn similar(calendar: Calendar, departure: Str) -> List<Text> {
  calendar.similar_departures(moment_of(departure)).map(moment => zone.format("%F %R", moment))
}

test "a working day is like the working days of the last eight weeks" {
  days = similar(in_zone("UTC", ["2027-02-25"]), "2027-03-01 08:00")
  expect days[..2] == ["2027-02-26 08:00", "2027-02-24 08:00"]
  expect days.size == 39 and days.last() == "2027-01-04 08:00"
}

test "a holiday is like Sundays and other holidays, even if it's a Saturday" {
  calendar = in_zone("UTC", ["2027-03-01", "2027-02-25", "2027-02-20"])
  expect similar(calendar, "2027-03-01 08:00")[..4]
    == ["2027-02-28 08:00", "2027-02-25 08:00", "2027-02-21 08:00", "2027-02-20 08:00"]
  expect similar(calendar, "2027-03-06 08:00")[..2] == ["2027-02-27 08:00", "2027-02-13 08:00"]
}

test "a day's kind goes by the local date" {
  monday_morning = moment_of("2027-02-28 21:00")
  expect in_zone("Australia/Sydney").kind_at(monday_morning) == :working
  expect in_zone("Australia/Sydney", ["2027-03-01"]).kind_at(monday_morning) == :sunday_or_holiday
}

test "only a working day is in a part of the week" {
  calendar = in_zone("UTC", ["2027-03-08", "2027-03-12"])
  for day in ["01", "02", "03", "04", "11"] {
    expect calendar.week_part_at(moment_of("2027-03-{day} 08:00")) == :monday_to_thursday
  }

  expect calendar.week_part_at(moment_of("2027-03-05 08:00")) == :friday
  for day in ["06", "07", "08", "12"] {
    expect calendar.week_part_at(moment_of("2027-03-{day} 08:00")) is none
  }
}

test "Friday begins and ends at the station's midnight" {
  new_york = in_zone("America/New_York")
  expect new_york.week_part_at(moment_of("2027-03-05 04:59")) == :monday_to_thursday
  expect new_york.week_part_at(moment_of("2027-03-05 05:00")) == :friday
  expect new_york.week_part_at(moment_of("2027-03-06 04:59")) == :friday
  expect new_york.week_part_at(moment_of("2027-03-06 05:00")) is none
}

test "the rush hour follows the local clock when it changes" {
  new_york = in_zone("America/New_York")
  expect similar(new_york, "2027-03-15 12:00")[0] == "2027-03-12 13:00"

  // There was no 02:30 on March 14, and there were two 01:30s on November 7.
  expect similar(new_york, "2027-03-21 06:30")[0] == "2027-03-07 07:30"
  expect similar(new_york, "2027-11-14 06:30")[0] == "2027-11-07 05:30"
}

expect similar(in_zone("UTC"), "0000-01-01 08:00").is_empty()
