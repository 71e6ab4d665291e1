// The closed roads on the reporter's list. Closed segments that follow one another on any commutes
// make one closure.
import server/db { Tx }
import ./commutes { Commute }
import ./rules/incident { Incident }
import ./rules/jam { Runs }
import ./segments { Segment }

pub data NamedCommute { id: Int, name: Text }

pub data Closure {
  segments: List<Segment>,
  incidents: List<Incident>,
  commutes: List<NamedCommute>,
}

// `closing` has the incidents that close a segment now. It and `all` are in order of id.
pub fn list(edit tx: Tx, closing: [Incident], all: [Commute]) -> List<Closure> {
  closed = segments.find_each(edit tx, incident.closed_by(closing).keys().sorted())
  gather(closed, closing, all)
}

fn gather(closed: [Segment], closing: [Incident], all: [Commute]) -> List<Closure> {
  routes = all.map(commute => commute.segment_ids)
  runs = Runs.of(jam.links_on(routes, closed.map(segment => segment.id)))
  causes = closing.group_by(each => runs.number_of(each.segment_id))
  crossings = all.map(commute => Crossing.of(commute, runs))

  closed
    .group_by(segment => runs.number_of(segment.id))
    .map((number, run) => Closure {
      segments: run,
      incidents: causes.get(number) else panic("only an incident closes a segment"),
      commutes: crossings.filter(each => each.run_numbers.has(number)).map(each => each.commute),
    })
    .sorted_by(closure => (-closure.commutes.size, closure.segments[0].id))
}

// The runs that a commute drives. There may be thousands of closures, so none searches the routes.
data Crossing { commute: NamedCommute, run_numbers: Set<Int> }

fn Crossing.of(commute: Commute, runs: Runs) -> Crossing {
  Crossing {
    commute: NamedCommute { id: commute.id, name: commute.name },
    run_numbers: Set.of(commute.segment_ids.map(id => runs.number_of(id))),
  }
}
