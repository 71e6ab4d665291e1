// Something that's known to be wrong with a segment for a while.
import json { Json }
import sql { Row }
import ./reading { Reading }

// One that has no end is still going on.
pub data Incident is Json, Row {
  id: Int,
  segment_id: Int,
  description: Text,
  starts_at: Moment,
  ends_at: Moment?,
  closed: Bool,  // whether it closes its segment while it's going on
}

// Says whether it was on this segment at any moment from `start` to `end`.
pub fn Incident.affects(self, segment_id: Int, start: Moment, end: Moment) -> Bool {
  @segment_id == segment_id and @starts_at <= end and not (@ends_at is some(over) and over <= start)
}

// A closed road's sensor says nothing about traffic, even once the road has reopened.
pub fn was_closed_for(taken: Reading, incidents: [Incident]) -> Bool {
  claim result == any each in incidents {
    each.closed
      and each.segment_id == taken.segment_id
      and each.starts_at <= taken.observed_at
      and if each.ends_at is some(reopened) { taken.observed_at < reopened }
  }

  incidents.any(each => {
    each.closed and each.affects(taken.segment_id, taken.observed_at, taken.observed_at)
  })
}

// Returns the segments that are closed while these incidents are going on.
pub fn closed_by(incidents: [Incident]) -> Set<Int> {
  claim every id: Int {
    result.has(id) == any each in incidents { each.closed and each.segment_id == id }
  }

  Set.of(incidents.filter(each => each.closed).map(each => each.segment_id))
}
