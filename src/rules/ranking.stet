// Ranks the unusual delays, with one place for each jam.
import ./jam { Link }

pub data Delay { commute_id: Int, culprit_id: Int, excess_seconds: Int }

// `lead` is the worst of the delays that this jam is to blame for, and `others` has the rest.
pub data Place { lead: Delay, others: List<Delay>, segment_ids: Set<Int> }

pub fn Place.explains(self, delay: Delay) -> Bool { @segment_ids.has(delay.culprit_id) }

// The worst comes first, and of two that are equal, the older commute.
fn worst_first(delays: [Delay]) -> List<Delay> {
  claim is_permutation(result, delays) and is_in_order(result)

  delays.sorted_by(delay => (-delay.excess_seconds, delay.commute_id))
}

pub fn rank(delays: [Delay], links: [Link]) -> List<Place> {
  // Each place is just one whole jam, and no segment is in two places.
  claim every place in result {
    delays.has(place.lead) and jam.is_jam_around(place.lead.culprit_id, place.segment_ids, links)
  }

  claim every place in result {
    every id in place.segment_ids { id == place.lead.culprit_id or jam.is_linked(id, links) }
  }

  claim every j, later in result {
    every i in 0..j {
      every id in later.segment_ids { not result[i].segment_ids.has(id) }
    }
  }

  // Two delays never share a place if a line can be drawn between them that no link crosses.
  claim every side: Set<Int> {
    if jam.is_whole(side, links) {
      every place in result {
        every delay in delays {
          if place.explains(delay) {
            side.has(delay.culprit_id) == side.has(place.lead.culprit_id)
          }
        }
      }
    }
  }

  // No delay is lost, or hidden behind a smaller one.
  claim every delay in delays { is_covered(delay, result) }

  // A place names each of its jam's delays, in order.
  claim every place in result {
    is_permutation(place.named(), delays.filter(delay => place.explains(delay)))
      and is_in_order(place.named())
  }

  claim every j, later in result {
    every i in 0..j { may_precede(result[i].lead, later.lead) }
  }

  ordered = worst_first(delays)
  var places = List<Place>()
  for at, delay in ordered {
    invariant every place in places {
      jam.is_whole(place.segment_ids, links) and is_in_order(place.named())
    }

    invariant every done in ordered[..at] { is_covered(done, places) }
    invariant every place in places {
      every left in ordered[at..] { may_precede(place.lead, left) }
    }

    invariant every place in places {
      place.named() == ordered.filter(each => place.explains(each))
    }

    if places.any(place => place.explains(delay)) { continue }
    segment_ids = jam.around(delay.culprit_id, links)
    others = ordered[at + 1..].filter(other => segment_ids.has(other.culprit_id))
    prove every place in places {
      every id in segment_ids { not place.segment_ids.has(id) }
    }

    proof first_in_jam_leads(ordered, at, segment_ids)
    places.push(Place { lead: delay, others, segment_ids })
  }

  places
}

pub spec fn Place.named(self) -> [Delay] { [@lead] + @others }

spec fn is_covered(delay: Delay, places: [Place]) -> Bool {
  any place in places {
    place.explains(delay) and place.lead.excess_seconds >= delay.excess_seconds
  }
}

pub spec fn is_in_order(delays: [Delay]) -> Bool {
  every j, later in delays {
    every i in 0..j { may_precede(delays[i], later) }
  }
}

pub spec fn may_precede(first: Delay, second: Delay) -> Bool {
  first.excess_seconds > second.excess_seconds
    or (first.excess_seconds == second.excess_seconds and first.commute_id <= second.commute_id)
}

proof fn first_in_jam_leads(ordered: [Delay], at: Int, segment_ids: Set<Int>) {
  require is_in_order(ordered), 0 <= at < ordered.size, segment_ids.has(ordered[at].culprit_id)
  require every worse in ordered[..at] { not segment_ids.has(worse.culprit_id) }

  spec named = [ordered[at]] + ordered[at + 1..].filter(each => segment_ids.has(each.culprit_id))
  claim named == ordered.filter(each => segment_ids.has(each.culprit_id)) and is_in_order(named)

  // No worse delay is in this jam.
  filter_none(ordered[..at], each => segment_ids.has(each.culprit_id))

  // The rest keep their order.
  prove is_in_order(ordered[at + 1..].filter(each => segment_ids.has(each.culprit_id)))
}
