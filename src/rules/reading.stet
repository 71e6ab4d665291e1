// A reading is a segment's travel time, as a feeder measured it at one moment.
import json { Json }
import sql { Row }

// The time to drive one segment, which is at most a day.
pub type Seconds = Int where 1 <= it <= 86_400

pub data Reading is Json, Row { segment_id: Int, observed_at: Moment, seconds: Seconds }
