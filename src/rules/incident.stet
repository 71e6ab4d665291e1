// Something that's known to be wrong with a segment for a while.
import json { Json }
import sql { Row }

// One that has no end is still going on.
pub data Incident is Json, Row {
  id: Int,
  segment_id: Int,
  description: Text,
  starts_at: Moment,
  ends_at: Moment?,
  closed: Bool,  // whether it closes its segment while it's going on
}

// Says whether it was on this segment at any moment from `start` to `end`.
pub fn Incident.affects(self, segment_id: Int, start: Moment, end: Moment) -> Bool {
  @segment_id == segment_id and @starts_at <= end and not (@ends_at is some(over) and over <= start)
}

// Returns the segments that are closed while these incidents are going on.
pub fn closed_by(incidents: [Incident]) -> Set<Int> {
  claim every id: Int {
    result.has(id) == any each in incidents { each.closed and each.segment_id == id }
  }

  Set.of(incidents.filter(each => each.closed).map(each => each.segment_id))
}
