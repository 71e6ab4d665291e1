// Feeders upload travel times, in batches.
import error
import json { Json }
import server/db { Tx }
import server/http
import server/verbs { Verbs }
import ./access { Feeder }
import ./rules/reading { Reading }
import ./segments

pub fn add_routes(edit router: http.Router<Text>) {
  router.with(http.Options { max_body: 2 << 20 }, group => group.change("POST /readings", upload))
}

// How far a feeder's clock may run ahead of the server's.
const max_clock_skew = 1m

type Batch = List<Reading> where it.size <= 10_000

data Upload is Json { readings: Batch }
data Uploaded is Json { saved: Int }

// A later upload for the same segment and moment is a correction, so a batch is safe to send again.
fn upload(feeder: Feeder, edit tx: Tx, sent: Upload) -> Uploaded {
  latest_allowed = Clock.now() + max_clock_skew
  if sent.readings.find_where(each => each.observed_at > latest_allowed) is some(index) {
    refusal = error.bad_request("a reading is dated in the future", code: "in_the_future")
    fail error.with_field(refusal, "readings[{index}].observed_at")
  }

  if segments.find_unknown(edit tx, sent.readings.map(each => each.segment_id)) is some(index) {
    fail segments.unknown("readings[{index}].segment_id")
  }

  // The last of any repeats wins. Writing in key order keeps two uploads from deadlocking.
  batch = Map.of(sent.readings, each => (key(each), each)).values().sorted_by(key)
  Uploaded {
    saved: tx.insert_all(
      access.edit_readings(feeder),
      batch,
      on_conflict: "(segment_id, observed_at) do update set seconds = excluded.seconds",
    ),
  }
}

fn key(of: Reading) -> (Int, Moment) { (of.segment_id, of.observed_at) }
