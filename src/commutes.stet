// A commute is a familiar journey, with a name that listeners know.
import error
import json { Json }
import sql { Row, Rows }
import server/db { Page, Tx }
import server/http { Created, SignedIn }
import server/row
import server/verbs { Verbs }
import ./access { Bearer, Producer }
import ./api { Added, Name, Paging }
import ./segments

pub fn add_routes(edit router: http.Router<Bearer>) {
  router.read("GET /commutes", list_commutes)
  router.query("GET /commutes/:id", show_commute)
  router.change("POST /commutes", add_commute)
  router.change("PUT /commutes/:id", replace_commute)
  router.change("DELETE /commutes/:id", remove_commute)
}

// The list of delays rebuilds every commute, so this and a Route's size bound its work.
const max_commutes = 200

// Segments' ids, in the order that they're driven.
pub type Route = List<Int> where 1 <= it.size <= 50

pub data Commute is Json, Row { id: Int, name: Text, segment_ids: Route }

fn with_routes() -> Rows<Commute> {
  """
    select id, name, array(
      select segment_id from {access.commute_segments()}
      where commute_segment.commute_id = commute.id order by position) as segment_ids
    from {access.commutes()}
    """
}

// Fails with 404 if there's no such commute.
pub fn find(edit tx: Tx, id: Int) -> Commute { error.found(tx.find<Commute>(with_routes(), id)) }

// Proofs can't see what a statement returns, so this tests that no commute is listed twice.
pub type OldestFirst = List<Commute> where every i in 1..it.size { it[i - 1].id < it[i].id }

pub fn all(edit tx: Tx) -> OldestFirst {
  tx.all<Commute>("select * from {with_routes()} order by id")
}

fn list_commutes(_: SignedIn<Bearer>, paging: Paging) -> Page<Commute> {
  db.page<Commute>(with_routes(), "id", paging.page())
}

fn show_commute(_: SignedIn<Bearer>, edit tx: Tx, id: Int) -> Commute { find(edit tx, id) }

data Definition is Json { name: Name, segment_ids: Route }

fn add_commute(producer: Producer, edit tx: Tx, new: Definition) -> Created<Added> {
  if row.required(tx.one<Int>("select count(*) from {access.commutes()}")) >= max_commutes {
    fail error.conflict("there's no room for another commute", code: "too_many_commutes")
  }

  require_free_name(edit tx, new.name, owner: none)
  added = row.required(
    tx.execute_one<Added>(
      "insert into {access.edit_commutes(producer)} (name) values ({new.name}) returning id"
    )
  )
  save_route(producer, edit tx, added.id, new.segment_ids)
  Created(added)
}

fn replace_commute(producer: Producer, edit tx: Tx, id: Int, new: Definition) {
  _ = find(edit tx, id)
  require_free_name(edit tx, new.name, owner: id)
  tx.must_change("update {access.edit_commutes(producer)} set name = {new.name} where id = {id}")
  tx.execute("delete from {access.edit_commute_segments(producer)} where commute_id = {id}")
  save_route(producer, edit tx, id, new.segment_ids)
}

fn remove_commute(producer: Producer, edit tx: Tx, id: Int) {
  tx.must_change("delete from {access.edit_commutes(producer)} where id = {id}")
}

fn require_free_name(edit tx: Tx, name: Str, owner: Int?) {
  holder = tx.one<Int>("select id from {access.commutes()} where name = {name}")
  if holder is not none and holder != owner {
    fail error.conflict("another commute has that name", code: "name_taken")
  }
}

data Step is Row { commute_id: Int, position: Int, segment_id: Int }

fn save_route(producer: Producer, edit tx: Tx, commute_id: Int, route: Route) {
  if Set.of(route).size < route.size {
    refusal = error.bad_request("a segment is listed twice", code: "repeated_segment")
    fail error.with_field(refusal, "segment_ids")
  }

  if segments.find_unknown(edit tx, route) is some(index) {
    fail segments.unknown("segment_ids[{index}]")
  }

  steps = List.filled_by(route.size, position => Step {
    commute_id,
    position,
    segment_id: route[position],
  })

  _ = tx.insert_all(access.edit_commute_segments(producer), steps)
}
