// Rebuilds past journeys segment by segment, advancing the clock as a driver would.
import ./reading { Reading }

pub data Leg { entered_at: Moment, reading: Reading }

pub type Journey {
  pub readonly departure: Moment,
  pub readonly legs: List<Leg> = [],
  pub readonly seconds: Int = 0,
}
  claim @seconds == @legs.sum(leg => leg.reading.seconds)
  // The driver enters each segment on leaving the one before, and meets it as it was then.
  claim every i, leg in @legs {
    leg.entered_at == @departure + @legs[..i].sum(before => before.reading.seconds) * 1s
  }
  claim every leg in @legs { 0s <= leg.entered_at - leg.reading.observed_at <= 10m }

pub fn Journey.arrival(self) -> Moment { @departure + @seconds * 1s }

// Drives one more segment, unless its reading wasn't current when the driver got there.
fn Journey.drive(edit self, next: Reading) {
  spec leg = Leg { entered_at: (old @arrival()), reading: next }
  claim @departure == old @departure
  claim @legs == if next.is_current(leg.entered_at) { old @legs + [leg] } else { old @legs }

  entered_at = @arrival()
  if not next.is_current(entered_at) { return }
  @legs.push(Leg { entered_at, reading: next })
  @seconds += next.seconds
}

// Returns a journey for each departure. One that meets a segment with no current reading stops
// there, and so has fewer legs than the route has segments.
//
// `latest` finds a segment's latest reading at each of some moments. The journeys advance together,
// so that it's only called once for each segment.
pub fn rebuild<E>(
  route: [Int],
  departures: [Moment],
  latest: fn(Int, [Moment]) -> List<Reading?> fails E,
) -> List<Journey> fails E {
  claim if succeeds { result.size == departures.size }
  claim if succeeds {
    every i, trip in result {
      trip.departure == departures[i] and starts_along(trip, route)
    }
  }

  var trips = departures.map(departure => Journey { departure })
  for step, segment_id in route {
    found = latest(segment_id, trips.map(trip => trip.arrival()))
    for i in 0..trips.size {
      if trips[i].legs.size == step and found[i] is some(next) and next.segment_id == segment_id {
        trips[i].drive(next)
      }
    }
  }

  trips
}

spec fn starts_along(trip: Journey, route: [Int]) -> Bool {
  trip.legs.size <= route.size and every i, leg in trip.legs { leg.reading.segment_id == route[i] }
}
