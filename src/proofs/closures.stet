// Carries what's proved of the runs' numbers over to the closures.
part of closures

spec fn numbers_runs(runs: Runs, closed_ids: [Int], all: [Commute]) -> Bool {
  (every id: Int { closed_ids.has(runs.number_of(id)) == closed_ids.has(id) })
    and (every commute in all {
      route = commute.segment_ids
      every i in 1..route.size {
        if closed_ids.has(route[i - 1]) and closed_ids.has(route[i]) {
          runs.number_of(route[i - 1]) == runs.number_of(route[i])
        }
      }
    })
    and every side: Set<Int> {
      if jam.cuts_no_queue(side, routes_of(all), closed_ids) {
        every id: Int { side.has(runs.number_of(id)) == side.has(id) }
      }
    }
}

spec fn are_crossings(pairs: Set<(Int, Int)>, all: [Commute], runs: Runs) -> Bool {
  every commute in all {
    every number: Int {
      pairs.has((commute.id, number))
        == any id in commute.segment_ids { runs.number_of(id) == number }
    }
  }
}

proof fn run_has_its_segments(closure: Closure, number: Int, runs: Runs, closed: [Segment]) {
  require closure.segments == closed.filter(segment => runs.number_of(segment.id) == number)
  claim every id: Int {
    closure.has(id) == (ids_of(closed).has(id) and runs.number_of(id) == number)
  }
}

proof fn run_is_one_closure(
  closure: Closure,
  number: Int,
  runs: Runs,
  closed: [Segment],
  closing: [Incident],
  all: [Commute],
  crossings: Set<(Int, Int)>,
) {
  require numbers_runs(runs, ids_of(closed), all), closure.segments.size > 0
  require closure.segments == closed.filter(segment => runs.number_of(segment.id) == number)
  require closure.incidents == closing.filter(each => runs.number_of(each.segment_id) == number)
  require are_crossings(crossings, all, runs)
  require closure.commutes == all
    .filter(commute => crossings.has((commute.id, number)))
    .map(commute => NamedCommute.of(commute))
  claim is_one_closure(closure, ids_of(closed), closing, all)

  run_has_its_segments(closure, number, runs, closed)
  prove closure.has(closure.segments[0].id)
  prove ids_of(closed).has(number)
  prove every id: Int { closure.has(id) == (runs.number_of(id) == number) }
  prove is_one_run(closure, ids_of(closed), routes_of(all))
  prove every commute in all {
    crossings.has((commute.id, number)) == drives(commute, closure)
  }
}
