// Something that's known to be wrong with a segment for a while.
import json { Json }
import sql { Row }

// One that has no end is still going on.
pub data Incident is Json, Row {
  id: Int,
  segment_id: Int,
  description: Text,
  starts_at: Moment,
  ends_at: Moment?,
  closed: Bool,  // whether it closes its segment while it's going on
}

// Says whether it was on this segment at any moment from `start` to `end`.
pub fn Incident.affects(self, segment_id: Int, start: Moment, end: Moment) -> Bool {
  @segment_id == segment_id and @starts_at <= end and not (@ends_at is some(over) and over <= start)
}
