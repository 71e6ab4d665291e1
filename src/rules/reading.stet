// A reading is a segment's travel time, as a feeder measured it at one moment.
import json { Json }
import sql { Row }

// The time to drive one segment, which is at most a day.
pub type Seconds = Int where 1 <= it <= 86_400

pub data Reading is Json, Row { segment_id: Int, observed_at: Moment, seconds: Seconds }

pub const max_age = 10m

// A reading speaks for its segment from when it was taken until it's `max_age` old.
pub fn Reading.is_current(self, at: Moment) -> Bool {
  claim result == (0s <= at - @observed_at <= 10m)

  @observed_at <= at and at - @observed_at <= max_age
}

// Similar days' moments are only to the millisecond, so this takes `at` in the same way. Otherwise
// today's reading would look a little older than its like on those days, which would settle a tie.
pub fn Reading.age_at(self, at: Moment) -> Duration { at.round_down(1ms) - @observed_at }

// What was found is this segment's reading, and it's current.
pub spec fn is_usable(latest: Reading?, segment_id: Int, at: Moment) -> Bool {
  latest is some(found) and found.segment_id == segment_id and 0s <= at - found.observed_at <= 10m
}
