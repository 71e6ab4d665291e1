// A commute's past journey, segment by segment.
import error
import json { Json }
import server/db { Tx }
import server/http { SignedIn }
import server/verbs { Verbs }
import ./access { Bearer }
import ./api { Leaving }
import ./commutes
import ./readings
import ./rules/journey { Journey }

pub fn add_routes(edit router: http.Router<Bearer>) {
  router.query("GET /commutes/:id/journey", show_journey)
}

data LegView { segment_id: Int, entered_at: Moment, observed_at: Moment, seconds: Int }

data JourneyView is Json {
  departure: Moment,
  arrival: Moment,
  seconds: Int,
  segments: List<LegView>,
}

fn journey_view(journey: Journey) -> JourneyView {
  claim result.seconds == result.segments.sum(segment => segment.seconds)
  claim result.departure == journey.departure
    and result.arrival == journey.departure + journey.seconds * 1s
  claim result.segments.size == journey.legs.size
  claim every i, shown in result.segments {
    leg = journey.legs[i]
    shown.segment_id == leg.reading.segment_id
      and shown.entered_at == leg.entered_at
      and shown.observed_at == leg.reading.observed_at
      and shown.seconds == leg.reading.seconds
  }

  JourneyView {
    departure: journey.departure,
    arrival: journey.arrival(),
    seconds: journey.seconds,
    segments: journey.legs.map(leg => LegView {
      segment_id: leg.reading.segment_id,
      entered_at: leg.entered_at,
      observed_at: leg.reading.observed_at,
      seconds: leg.reading.seconds,
    }),
  }
}

fn show_journey(_: SignedIn<Bearer>, edit tx: Tx, id: Int, leaving: Leaving) -> JourneyView {
  // Part of a journey is never passed off as all of it.
  claim if succeeds {
    result.departure == leaving.departure
      and result.seconds == result.segments.sum(segment => segment.seconds)
      and any commutes.find(_, asked) returned commute {
        asked == id and result.segments.map(segment => segment.segment_id) == commute.segment_ids
      }
  }

  // Once it's rebuilt, it's only refused if it has a gap or isn't over.
  claim if fails {
    readings.rebuild never returned _ or any readings.rebuild(_, route, _) returned journeys {
      journeys[0].legs.size < route.size
        or any Clock.now() returned now { journeys[0].arrival() > now }
    }
  }

  route = commutes.find(edit tx, id).segment_ids
  journey = readings.rebuild(edit tx, route, [leaving.departure])[0]
  if journey.arrival() > Clock.now() {
    fail error.conflict("that journey isn't over yet", code: "not_over")
  }

  if route.get(journey.legs.size) is some(segment_id) {
    fail error.conflict(
      "segment {segment_id} had no current reading when the driver got there",
      code: "no_reading",
    )
  }

  journey_view(journey)
}
