// Feeders upload travel times in batches, and journeys are rebuilt from them.
import error
import json { Json }
import sql { Row }
import server/db { Tx }
import server/http
import server/verbs { Verbs }
import ./access { Bearer, Feeder }
import ./api { Timestamp }
import ./rules/journey { Journey }
import ./rules/reading { Reading }
import ./rules/silence { Conditions }
import ./rules/snapshot { Snapshot }
import ./segments

pub fn add_routes(edit router: http.Router<Bearer>) {
  router.with(http.Options { max_body: 2 << 20 }, group => group.change("POST /readings", upload))
}

// How far a feeder's clock may run ahead of the server's.
const max_clock_skew = 1m

type Batch = List<Reading> where it.size <= 10_000

data Upload is Json { readings: Batch }
data Uploaded is Json { saved: Int }

// A later upload for the same segment and moment is a correction, so a batch is safe to send again.
fn upload(feeder: Feeder, edit tx: Tx, sent: Upload) -> Uploaded {
  latest_allowed = Clock.now() + max_clock_skew
  if sent.readings.find_where(each => each.observed_at > latest_allowed) is some(index) {
    refusal = error.bad_request("a reading is dated in the future", code: "in_the_future")
    fail error.with_field(refusal, "readings[{index}].observed_at")
  }

  if sent.readings.find_where(each => Timestamp.of(each.observed_at) is none) is some(index) {
    refusal = error.bad_request("a reading is dated before the year 0", code: "too_early")
    fail error.with_field(refusal, "readings[{index}].observed_at")
  }

  if segments.find_unknown(edit tx, sent.readings.map(each => each.segment_id)) is some(index) {
    fail segments.unknown("readings[{index}].segment_id")
  }

  // The last of any repeats wins. Writing in key order keeps two uploads from deadlocking.
  batch = Map.of(sent.readings, each => (key(each), each)).values().sorted_by(key)
  Uploaded {
    saved: tx.insert_all(
      access.edit_readings(feeder),
      batch,
      on_conflict: "(segment_id, observed_at) do update set seconds = excluded.seconds",
    ),
  }
}

fn key(of: Reading) -> (Int, Moment) { (of.segment_id, of.observed_at) }

// `position` says which of a statement's moments it's for.
data Found is Row { position: Int, reading: Reading }

// Finds the latest reading of each segment at the moment beside it, however old that reading is.
fn latest(edit tx: Tx, wanted: [(Int, Moment)]) -> List<Reading?> {
  segment_ids = wanted.map(((segment_id, _)) => segment_id)
  moments = wanted.map(((_, moment)) => moment)
  rows = tx.all<Found>("""
    select wanted.number - 1 as position, found.segment_id, found.observed_at, found.seconds
    from unnest({segment_ids}::bigint[], {moments}::timestamptz[])
      with ordinality as wanted (segment_id, moment, number)
    cross join lateral (
      select segment_id, observed_at, seconds from {access.readings()}
      where reading.segment_id = wanted.segment_id and reading.observed_at <= wanted.moment
      order by observed_at desc limit 1) found
    """)

  var answers = List<Reading?>.filled(wanted.size, none)
  for found in rows { answers[found.position] = found.reading }
  answers
}

// Of a segment's readings that were current at a moment, finds the one that was nearest its age in
// `ages`. The later wins a tie. Returns those that were found for each moment.
//
// It only reads the nearest on each side, so a feed that reports often costs no more. `newer` is
// only found if it's as near as `older`, or if there's no `older`, since `least` skips a null.
pub fn nearest_in_age(
  edit tx: Tx,
  segment_ids: [Int],
  ages: [Duration],
  moments: [Moment],
) -> List<List<Reading>> {
  require ages.size == segment_ids.size
  claim if succeeds { result.size == moments.size }

  rows = tx.all<Found>("""
    select wanted.position, wanted.segment_id,
      coalesce(newer.observed_at, older.observed_at) as observed_at,
      coalesce(newer.seconds, older.seconds) as seconds
    from (
      select past.number - 1 as position, road.segment_id, past.moment,
        past.moment - road.age as ideal
      from unnest({segment_ids}::bigint[], {ages}::interval[]) as road (segment_id, age)
      cross join unnest({moments}::timestamptz[]) with ordinality as past (moment, number)) wanted
    left join lateral (
      select observed_at, seconds from {access.readings()}
      where reading.segment_id = wanted.segment_id
        and reading.observed_at >= wanted.moment - {reading.max_age}::interval
        and reading.observed_at <= least(wanted.moment, wanted.ideal)
      order by observed_at desc limit 1) older on true
    left join lateral (
      select observed_at, seconds from {access.readings()}
      where older.observed_at is distinct from wanted.ideal
        and reading.segment_id = wanted.segment_id and reading.observed_at > wanted.ideal
        and reading.observed_at
          <= least(wanted.moment, wanted.ideal + (wanted.ideal - older.observed_at))
      order by observed_at limit 1) newer on true
    where coalesce(newer.seconds, older.seconds) is not null
    """)

  var by_moment = List<List<Reading>>.filled(moments.size, [])
  for found in rows { by_moment[found.position].push(found.reading) }
  by_moment
}

// Returns a journey for each departure, which goes as far along the route as the readings do.
pub fn rebuild(edit tx: Tx, route: [Int], departures: [Moment]) -> List<Journey> {
  claim if succeeds {
    result.size == departures.size and every i, journey in result {
      journey.departure == departures[i] and journey.starts_along(route)
    }
  }

  journey.rebuild(
    route,
    departures,
    (segment_id, moments) => latest(edit tx, moments.map(moment => (segment_id, moment))),
  )
}

// Returns the snapshot of the route's segments that aren't silent in these conditions.
pub fn latest_snapshot(edit tx: Tx, conditions: Conditions, route: [Int]) -> Snapshot {
  claim if succeeds { result.is_part_of(route, conditions.at) }
  claim if succeeds {
    every each in result.readings { conditions.is_from_open_road(each) }
  }

  // A closed segment's reading couldn't count, so looking it up would only slow the list.
  open_ids = route.filter(id => not conditions.is_closed(id))
  found = latest(edit tx, open_ids.map(id => (id, conditions.at)))
  conditions.measured_part(route, found.filter_map(each => each))
}
