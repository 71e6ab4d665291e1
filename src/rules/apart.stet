// On a route that can't be judged, each segment is held against its own range, apart from the rest.
import ./comparison { Comparison, Timing }
import ./normal { SnapshotRange }
import ./queue { find_jammed, is_queued }
import ./reading { Reading }

// A segment's current reading, and the range of its own past snapshots, if it has enough days.
pub data Alone { now: Reading, usual: SnapshotRange? }

// Returns what's jammed on a route that can't be judged, where nothing is blamed. A segment that
// isn't in `known` is silent. One with too few days is neither jammed nor slow, so no queue crosses
// it.
pub fn jammed_apart(route: [Int], known: Map<Int, Alone>) -> List<Int> {
  claim every id: Int { result.has(id) == is_jammed_apart(id, route, known) }

  road = route.map(id => compare_alone(id, known))
  parts = road.split_where(each => has_too_few_days(each.id, known))
  var ids = List<Int>()
  for at, part in parts {
    invariant every id: Int {
      ids.has(id) == any done in parts[..at] { is_jammed_in(id, done) }
    }

    ids.append(find_jammed(part, none))
  }

  ids
}

fn has_too_few_days(id: Int, known: Map<Int, Alone>) -> Bool {
  known.get(id) is some(alone) and alone.usual is none
}

fn compare_alone(id: Int, known: Map<Int, Alone>) -> Comparison {
  claim result.id == id
  claim (result.timing is none) == (not known.has(id) or has_too_few_days(id, known))
  claim if result.timing is some(time) {
    known.get(id) is some(alone)
      and time.seconds == alone.now.seconds
      and alone.usual is some(learned)
      and time.usual == learned.range
  }

  if known.get(id) is some(alone) and alone.usual is some(usual) {
    Comparison { id, timing: Timing { seconds: alone.now.seconds, usual: usual.range } }
  } else {
    Comparison { id, timing: none }
  }
}

pub spec fn is_jammed_apart(id: Int, route: [Int], known: Map<Int, Alone>) -> Bool {
  road = route.map(each => compare_alone(each, known))
  any part in road.split_where(each => has_too_few_days(each.id, known)) { is_jammed_in(id, part) }
}

spec fn is_jammed_in(id: Int, road: [Comparison]) -> Bool {
  any i, segment in road { segment.id == id and is_queued(road, none, i) }
}
