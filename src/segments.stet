// A segment is a stretch of road in one direction, whose travel time feeders measure.
import error
import json { Json }
import sql { Row }
import server/db { Page, Tx }
import server/http { Created, SignedIn }
import server/row
import server/verbs { Verbs }
import ./access { Bearer, Producer }
import ./api { Added, Name, Paging }

pub fn add_routes(edit router: http.Router<Bearer>) {
  router.read("GET /segments", list_segments)
  router.change("POST /segments", add_segment)
}

pub data Segment is Json, Row { id: Int, name: Text }

fn list_segments(_: SignedIn<Bearer>, paging: Paging) -> Page<Segment> {
  db.page<Segment>(access.segments(), "id", paging.page())
}

data NewSegment is Json { name: Name }

fn add_segment(producer: Producer, edit tx: Tx, new: NewSegment) -> Created<Added> {
  added = tx.execute_one<Added>("""
    insert into {access.edit_segments(producer)} (name) values ({new.name})
    on conflict (name) do nothing returning id
    """)
  Created(added else fail error.conflict("another segment has that name", code: "name_taken"))
}

// Segments are never removed, so any id from a route or a reading is found.
pub fn find(edit tx: Tx, id: Int) -> Segment {
  row.required(tx.find<Segment>(access.segments(), id))
}

pub fn find_each(edit tx: Tx, ids: [Int]) -> List<Segment> {
  claim if succeeds {
    result.size == ids.size and every i, segment in result { segment.id == ids[i] }
  }

  rows = tx.all<Segment>("select * from {access.segments()} where id = any({ids})")
  names = Map.of(rows, segment => (segment.id, segment.name))
  ids.map(id => Segment { id, name: names.get(id) else panic("segments are never removed") })
}

// Returns the position of the first of these ids that isn't a segment's.
pub fn find_unknown(edit tx: Tx, ids: [Int]) -> Int? {
  known = Set.of(tx.all<Int>("select id from {access.segments()} where id = any({ids})"))
  ids.find_where(id => not known.has(id))
}

// The refusal of a request whose `field` has such an id.
pub fn unknown(field: Str) -> error.Error {
  error.with_field(error.bad_request("there's no such segment", code: "unknown_segment"), field)
}
