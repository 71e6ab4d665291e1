// Producers record what's known to be wrong with a segment, such as a crash or a closed lane.
import error
import json { Json }
import sql { Fragment }
import server/db { Page, Tx }
import server/http { Created, SignedIn }
import server/row
import server/verbs { Verbs }
import ./access { Bearer, Producer }
import ./api { Added, Paging, Timestamp }
import ./rules/incident { Incident }
import ./rules/reading
import ./rules/silence { Conditions }
import ./segments

pub fn add_routes(edit router: http.Router<Bearer>) {
  router.read("GET /incidents", list_incidents)
  router.change("POST /incidents", add_incident)
  router.change("PUT /incidents/:id", replace_incident)
  router.change("DELETE /incidents/:id", remove_incident)
}

fn list_incidents(_: SignedIn<Bearer>, paging: Paging) -> Page<Incident> {
  db.page<Incident>(access.incidents(), "id desc", paging.page())
}

type Description = Text where 1 <= it.char_count() <= 1_000, not it.is_blank(), "can't be blank"

data Definition is Json {
  segment_id: Int,
  description: Description,
  starts_at: Timestamp,
  ends_at: Timestamp? = none,
  closed: Bool = false,
}

fn add_incident(producer: Producer, edit tx: Tx, new: Definition) -> Created<Added> {
  validate(edit tx, new)
  Created(row.required(tx.execute_one<Added>("""
    insert into {access.edit_incidents(producer)}
      (segment_id, description, starts_at, ends_at, closed)
    values ({new.segment_id}, {new.description}, {new.starts_at}, {new.ends_at}, {new.closed})
    returning id
    """)))
}

fn replace_incident(producer: Producer, edit tx: Tx, id: Int, new: Definition) {
  validate(edit tx, new)
  tx.must_change("""
    update {access.edit_incidents(producer)}
    set segment_id = {new.segment_id}, description = {new.description},
      starts_at = {new.starts_at}, ends_at = {new.ends_at}, closed = {new.closed}
    where id = {id}
    """)
}

fn remove_incident(producer: Producer, edit tx: Tx, id: Int) {
  tx.must_change("delete from {access.edit_incidents(producer)} where id = {id}")
}

fn validate(edit tx: Tx, new: Definition) {
  if new.ends_at is some(end) and end <= new.starts_at {
    refusal = error.bad_request("an incident has to end after it starts", code: "ends_too_soon")
    fail error.with_field(refusal, "ends_at")
  }

  if segments.find_unknown(edit tx, [new.segment_id]) is not none {
    fail segments.unknown("segment_id")
  }
}

// Returns the incidents that were on these segments at any moment from `start` to `end`.
pub fn between(edit tx: Tx, segment_ids: [Int], start: Moment, end: Moment) -> List<Incident> {
  tx.all<Incident>("""
    select * from {access.incidents()}
    where segment_id = any({segment_ids})
      and starts_at <= {end} and (ends_at is null or ends_at > {start})
    order by id
    """)
}

// Finds what decides which segments are silent at this moment, on one route or else everywhere.
pub fn conditions_at(edit tx: Tx, at: Moment, only_on: [Int]? = none) -> Conditions {
  claim if succeeds {
    result.at == at and any closing(_, asked, start, end) returned found {
      asked == only_on and start == at - 10m and end == at and found == result.incidents
    }
  }

  Conditions.of(at, closing(edit tx, only_on, at - reading.max_age, at))
}

// Returns the incidents that closed a segment at any moment from `start` to `end`.
pub fn closing(edit tx: Tx, only_on: [Int]?, start: Moment, end: Moment) -> List<Incident> {
  is_wanted: Fragment<Incident> = if only_on is some(ids) {
    "segment_id = any({ids})"
  } else {
    "true"
  }

  tx.all<Incident>("""
    select * from {access.incidents()}
    where closed and {is_wanted} and starts_at <= {end} and (ends_at is null or ends_at > {start})
    order by id
    """)
}
