// Something that's known to be wrong with a segment for a while.
import json { Json }
import sql { Row }

// One that has no end is still going on.
pub data Incident is Json, Row {
  id: Int,
  segment_id: Int,
  description: Text,
  starts_at: Moment,
  ends_at: Moment?,
}
