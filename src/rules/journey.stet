// Rebuilds past journeys segment by segment, advancing the clock as a driver would.
import ./reading { Reading }

pub data Leg { entered_at: Moment, reading: Reading }

pub type Journey {
  pub readonly departure: Moment,
  pub readonly legs: List<Leg> = [],
  pub readonly seconds: Int = 0,
}
  claim @seconds == @legs.sum(leg => leg.reading.seconds)
  // The driver enters each segment on leaving the one before, and meets it as it was then.
  claim every i, leg in @legs {
    leg.entered_at == @departure + @legs[..i].sum(before => before.reading.seconds) * 1s
  }
  claim every leg in @legs { 0s <= leg.entered_at - leg.reading.observed_at <= 10m }

pub fn Journey.arrival(self) -> Moment { @departure + @seconds * 1s }

// Drives one more segment, unless its reading wasn't current when the driver got there.
fn Journey.drive(edit self, next: Reading) {
  spec leg = Leg { entered_at: (old @arrival()), reading: next }
  claim @departure == old @departure
  claim @legs == if next.is_current(leg.entered_at) { old @legs + [leg] } else { old @legs }

  entered_at = @arrival()
  if not next.is_current(entered_at) { return }
  @legs.push(Leg { entered_at, reading: next })
  @seconds += next.seconds
}

// Returns a journey for each departure. One that meets a segment with no current reading stops
// there, and so has fewer legs than the route has segments.
//
// `latest` finds a segment's latest reading at each of some moments. The journeys advance together,
// so that it's only called once for each segment.
pub fn rebuild<E>(
  route: [Int],
  departures: [Moment],
  latest: fn(Int, [Moment]) -> List<Reading?> fails E,
) -> List<Journey> fails E {
  claim if succeeds { result.size == departures.size }
  claim if succeeds {
    every i, journey in result {
      journey.departure == departures[i] and journey.starts_along(route)
    }
  }

  // Each segment is looked up at the moment when each driver got there. A driver goes on with the
  // reading that was found, and only stops if that isn't current.
  claim if succeeds {
    every i, journey in result { went_as_found(journey, i, route, route.size) }
  }

  var journeys = departures.map(departure => Journey { departure })
  for step, segment_id in route {
    invariant every i, journey in journeys {
      journey.legs.size <= step and went_as_found(journey, i, route, step)
    }

    spec before = journeys
    found = look_up(segment_id, journeys.map(journey => journey.arrival()), latest)
    for i in 0..journeys.size {
      invariant every j in 0..i {
        journeys[j].legs.size <= step + 1 and went_as_found(journeys[j], j, route, step + 1)
      }

      invariant every j in i..journeys.size { journeys[j] == before[j] }

      if journeys[i].legs.size == step
          and found[i] is some(next)
          and next.segment_id == segment_id {
        journeys[i].drive(next)
      }
    }
  }

  journeys
}

// Every lookup goes through here, since a claim can't ask about the calls of a parameter.
fn look_up<E>(
  segment_id: Int,
  moments: [Moment],
  latest: fn(Int, [Moment]) -> List<Reading?> fails E,
) -> List<Reading?> fails E {
  latest(segment_id, moments)
}

// `journey` is the journey for departure `i`, once this many of the route's segments have been
// tried.
spec fn went_as_found(journey: Journey, i: Int, route: [Int], steps: Int) -> Bool {
  (every leg in journey.legs { was_found(leg, i) })
    and (journey.legs.size >= steps or has_met_gap(journey, i, route))
}

spec fn was_found(leg: Leg, i: Int) -> Bool {
  any look_up(segment_id, moments, _) returned found {
    segment_id == leg.reading.segment_id
      and moments.get(i) == leg.entered_at
      and 0 <= i < found.size
      and found[i] == leg.reading
  }
}

spec fn has_met_gap(journey: Journey, i: Int, route: [Int]) -> Bool {
  any look_up(segment_id, moments, _) returned found {
    route.get(journey.legs.size) == segment_id
      and moments.get(i) == journey.arrival()
      and 0 <= i < found.size
      and not reading.is_usable(found[i], segment_id, journey.arrival())
  }
}

pub spec fn Journey.starts_along(self, route: [Int]) -> Bool {
  @legs.size <= route.size and every i, leg in @legs { leg.reading.segment_id == route[i] }
}
