// What the routes' requests and replies have in common.
import json { Json }
import sql { Row }
import time
import server/http
import server/owned
import ./rules/range { Range }

// A stored row's name is plain Text, since an earlier version saved blank ones.
pub type Name = Text where 1 <= it.char_count() <= 200, not it.is_blank(), "can't be blank"

// Replies give times in UTC, and an offset can carry one outside the years that RFC 3339 has.
pub type Timestamp = Moment
  where time.parse(time.format(it)) == it, "must be in the years 0 to 9999, in UTC"

// The reply to a request that adds a row.
pub data Added is Json, Row { id: Int }

// Reads a list's `after` and `limit` from the query string.
pub type Paging = owned.Wanted<500>

// Reads a journey's `departure` from the query string.
pub data Leaving is http.Query { departure: Moment }

pub data RangeView is Json { low_seconds: Int, typical_seconds: Int, high_seconds: Int }

pub fn RangeView.of(range: Range) -> RangeView {
  RangeView { low_seconds: range.low, typical_seconds: range.typical, high_seconds: range.high }
}

// The fields that give a judged commute's time and range. One with silent segments has the
// `measured_` figures in place of the others, so that part of its time is never shown as the whole.
pub data TimeView {
  seconds: Int? = none,
  normal: RangeView? = none,
  measured_seconds: Int? = none,
  measured_normal: RangeView? = none,
  stale_segment_ids: List<Int>? = none,
}

pub fn TimeView.of(seconds: Int, range: Range, silent_ids: List<Int>) -> TimeView {
  normal = RangeView.of(range)
  if silent_ids.is_empty() { return TimeView { seconds, normal } }
  TimeView { measured_seconds: seconds, measured_normal: normal, stale_segment_ids: silent_ids }
}
