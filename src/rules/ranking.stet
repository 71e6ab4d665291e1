// Ranks the unusual delays, with one place for each jam.
import ./jam { Link }

pub data Delay { commute_id: Int, culprit_id: Int, excess_seconds: Int }

// `lead` is the worst of the delays that this jam is to blame for.
pub data Place { lead: Delay, segment_ids: Set<Int> }

pub fn Place.explains(self, delay: Delay) -> Bool { @segment_ids.has(delay.culprit_id) }

// The worst comes first, and of two that are equal, the older commute.
pub fn worst_first(delays: [Delay]) -> List<Delay> {
  delays.sorted_by(delay => (-delay.excess_seconds, delay.commute_id))
}

pub fn rank(delays: [Delay], links: [Link]) -> List<Place> {
  // Each place is just one whole jam, and no segment is in two places.
  claim every place in result {
    delays.has(place.lead) and jam.is_jam_around(place.lead.culprit_id, place.segment_ids, links)
  }

  claim every j, later in result {
    every i in 0..j {
      every id in later.segment_ids { not result[i].segment_ids.has(id) }
    }
  }

  // Two delays never share a place if a line can be drawn between them that no link crosses.
  claim every side: Set<Int> {
    if jam.is_whole(side, links) {
      every place in result {
        every delay in delays {
          if place.explains(delay) {
            side.has(delay.culprit_id) == side.has(place.lead.culprit_id)
          }
        }
      }
    }
  }

  // No delay is lost, or hidden behind a smaller one.
  claim every delay in delays { is_covered(delay, result) }

  claim every i in 1..result.size {
    result[i - 1].lead.excess_seconds >= result[i].lead.excess_seconds
  }

  ordered = worst_first(delays)
  var places = List<Place>()
  for at, delay in ordered {
    invariant every done in ordered[..at] { is_covered(done, places) }
    invariant every place in places {
      every left in ordered[at..] { place.lead.excess_seconds >= left.excess_seconds }
    }

    if places.any(place => place.explains(delay)) { continue }
    places.push(Place { lead: delay, segment_ids: jam.around(delay.culprit_id, links) })
  }

  places
}

spec fn is_covered(delay: Delay, places: [Place]) -> Bool {
  any place in places {
    place.explains(delay) and place.lead.excess_seconds >= delay.excess_seconds
  }
}
