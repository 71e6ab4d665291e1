// Gathers the past days that a normal range is learned from.
import server/db { Tx }
import ./incidents
import ./readings
import ./rules/calendar { Calendar }
import ./rules/normal { Normal, Sample }
import ./rules/reading

// Nothing is stored, so a corrected reading, holiday or incident counts from the next request.
pub fn normal_for(edit tx: Tx, calendar: Calendar, route: [Int], departure: Moment) -> Normal? {
  now = Clock.now()
  departures = calendar.similar_departures(departure)
  earliest = departures.min() else return none
  trips = readings.rebuild(edit tx, route, departures)
  measured = readings.measure(edit tx, route, departures)

  var candidates = List<Sample>()
  for i, trip in trips {
    if trip.legs.size == route.size
        and trip.arrival() <= now
        and measured[i] is :current(snapshot) {
      candidates.push(Sample { journey: trip, snapshot })
    }
  }

  known = incidents.between(edit tx, route, earliest - reading.max_age, now)
  normal.learn(calendar, departure, candidates, known)
}
