// The closed roads on the reporter's list. Closed segments that follow one another on any commutes
// make one closure.
part proofs/closures

import server/db { Tx }
import ./commutes { Commute, OldestFirst }
import ./rules/incident { Incident }
import ./rules/jam { Runs }
import ./segments { Segment }

pub data NamedCommute { id: Int, name: Text }

fn NamedCommute.of(commute: Commute) -> NamedCommute {
  NamedCommute { id: commute.id, name: commute.name }
}

pub data Closure {
  segments: List<Segment>,
  incidents: List<Incident>,
  commutes: List<NamedCommute>,
}

// `closing` has the incidents that close a segment now, in order of id.
pub fn list(edit tx: Tx, closing: [Incident], all: OldestFirst) -> List<Closure> {
  claim if succeeds { are_closures_for(result, closing, all) }

  closed = segments.find_each(edit tx, incident.closed_by(closing).keys().sorted())
  prove ids_of(closed) == incident.closed_by(closing).keys().sorted()
  gather(closed, closing, all).sorted_by(each => (-each.commutes.size, each.segments[0].id))
}

fn gather(closed: [Segment], closing: [Incident], all: OldestFirst) -> List<Closure> {
  claim every segment in closed { result.count(closure => closure.has(segment.id)) == 1 }
  claim every closure in result { is_one_closure(closure, ids_of(closed), closing, all) }

  routes = all.map(commute => commute.segment_ids)
  runs = Runs.of(jam.links_on(routes, closed.map(segment => segment.id)))
  prove numbers_runs(runs, ids_of(closed), all)
  causes = closing.group_by(each => runs.number_of(each.segment_id))
  crossings = crossings_of(all, runs)
  prove are_crossings(crossings, all, runs)
  by_number = closed.group_by(segment => runs.number_of(segment.id))

  var found = List<Closure>()
  for number, run in by_number {
    invariant every closure in found { is_one_closure(closure, ids_of(closed), closing, all) }
    invariant every segment in closed {
      found.count(closure => closure.has(segment.id))
        == if _rest.has(runs.number_of(segment.id)) { 0 } else { 1 }
    }

    drivers = all.filter(commute => crossings.has((commute.id, number)))
    next = Closure {
      segments: run,
      incidents: causes.get(number) else panic("only an incident closes a segment"),
      commutes: drivers.map(commute => NamedCommute.of(commute)),
    }

    proof run_has_its_segments(next, number, runs, closed)
    proof run_is_one_closure(next, number, runs, closed, closing, all, crossings)
    found.push(next)
  }

  found
}

// Pairs each commute's id with each run that it drives. There may be thousands of closures, so none
// searches the routes.
fn crossings_of(all: [Commute], runs: Runs) -> Set<(Int, Int)> {
  claim every pair: (Int, Int) {
    result.has(pair) == any commute in all {
      any id in commute.segment_ids { pair == (commute.id, runs.number_of(id)) }
    }
  }

  var pairs = Set<(Int, Int)>()
  for commute in all {
    for id in commute.segment_ids { pairs.add((commute.id, runs.number_of(id))) }
  }

  pairs
}

// ## What the closures have to be

// Each closed segment is in exactly one, and the one with the most commutes comes first.
pub spec fn are_closures_for(found: [Closure], closing: [Incident], all: [Commute]) -> Bool {
  closed_ids = incident.closed_by(closing).keys().sorted()
  (every id in closed_ids { found.count(closure => closure.has(id)) == 1 })
    and (every closure in found { is_one_closure(closure, closed_ids, closing, all) })
    and every j, later in found {
      every i in 0..j { may_precede(found[i], later) }
    }
}

// It's a whole run of closed segments and no more, with just their incidents and commutes.
spec fn is_one_closure(
  closure: Closure,
  closed_ids: [Int],
  closing: [Incident],
  all: [Commute],
) -> Bool {
  is_one_run(closure, closed_ids, routes_of(all))
    and ids_of(closure.segments) == closed_ids.filter(id => closure.has(id))
    and closure.incidents == closing.filter(each => closure.has(each.segment_id))
    and closure.commutes
      == all.filter(commute => drives(commute, closure)).map(commute => NamedCommute.of(commute))
}

spec fn is_one_run(closure: Closure, closed_ids: [Int], routes: [List<Int>]) -> Bool {
  closure.segments.size > 0
    and (every route in routes {
      every i in 1..route.size {
        if closed_ids.has(route[i - 1]) and closed_ids.has(route[i]) {
          closure.has(route[i - 1]) == closure.has(route[i])
        }
      }
    })
    and every side: Set<Int> {
      if jam.cuts_no_queue(side, routes, closed_ids) {
        every segment in closure.segments {
          side.has(segment.id) == side.has(closure.segments[0].id)
        }
      }
    }
}

spec fn may_precede(one: Closure, other: Closure) -> Bool {
  if one.commutes.size != other.commutes.size { return one.commutes.size > other.commutes.size }
  one.segments.size > 0 and other.segments.size > 0 and one.segments[0].id <= other.segments[0].id
}

spec fn drives(commute: Commute, closure: Closure) -> Bool {
  any id in commute.segment_ids { closure.has(id) }
}

spec fn Closure.has(self, segment_id: Int) -> Bool {
  any segment in @segments { segment.id == segment_id }
}

spec fn ids_of(run: [Segment]) -> [Int] { run.map(segment => segment.id) }

spec fn routes_of(all: [Commute]) -> [List<Int>] { all.map(commute => commute.segment_ids) }
