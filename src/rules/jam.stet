// A jam is a run of jammed segments that follow one another on some route. Commutes that join it at
// different points still share it.

// Two jammed segments, one straight after the other. Closed segments are linked in the same way.
pub data Link { before: Int, after: Int }

pub fn links_on(routes: [List<Int>], jammed: [Int]) -> List<Link> {
  claim every route in routes {
    every i in 1..route.size {
      if jammed.has(route[i - 1]) and jammed.has(route[i]) {
        result.has(Link { before: route[i - 1], after: route[i] })
      }
    }
  }

  claim every link in result {
    jammed.has(link.before) and jammed.has(link.after) and is_driven(link, routes)
  }

  // So to cut no link is to cut no queue.
  claim every side: Set<Int> {
    is_whole(side, result) == cuts_no_queue(side, routes, jammed)
  }

  known = Set.of(jammed)
  var links = List<Link>()
  for route in routes {
    for i in 1..route.size {
      if known.has(route[i - 1]) and known.has(route[i]) {
        links.push(Link { before: route[i - 1], after: route[i] })
      }
    }
  }

  links
}

spec fn is_driven(link: Link, routes: [List<Int>]) -> Bool {
  any route in routes {
    any i in 1..route.size { route[i - 1] == link.before and route[i] == link.after }
  }
}

pub spec fn is_linked(segment_id: Int, links: [Link]) -> Bool {
  any link in links { segment_id == link.before or segment_id == link.after }
}

// No link leads in or out.
pub spec fn is_whole(segments: Set<Int>, links: [Link]) -> Bool {
  every link in links { segments.has(link.before) == segments.has(link.after) }
}

// It's all of the jam around this segment, and no more: whatever else is whole and has the segment
// has all of these too.
pub spec fn is_jam_around(segment_id: Int, segments: Set<Int>, links: [Link]) -> Bool {
  segments.has(segment_id) and is_whole(segments, links) and every other: Set<Int> {
    if is_whole(other, links) {
      every id in segments { other.has(id) == other.has(segment_id) }
    }
  }
}

// Returns the segments that links join to this one.
pub fn around(segment_id: Int, links: [Link]) -> Set<Int> {
  claim is_jam_around(segment_id, result, links)
  claim every id in result { id == segment_id or is_linked(id, links) }

  var segments = Set.of([segment_id])
  while links.any(link => segments.has(link.before) != segments.has(link.after)) {
    // Links are in driving order, so a sweep each way covers a whole route's part of the jam.
    for link in links {
      if segments.has(link.before) { segments.add(link.after) }
    }

    for link in reverse links {
      if segments.has(link.after) { segments.add(link.before) }
    }
  }

  segments
}

// Returns a jam's segments, and each that directly follows one of them on these routes. What has
// stopped the traffic is often just beyond the queue.
pub fn with_exits(jam_ids: [Int], routes: [List<Int>]) -> List<Int> {
  claim every id: Int {
    result.has(id) == (jam_ids.has(id) or any route in routes { follows(id, jam_ids, route) })
  }

  jammed = Set.of(jam_ids)
  var ids = copy jam_ids
  for route in routes {
    for i in 1..route.size {
      if jammed.has(route[i - 1]) and not jammed.has(route[i]) { ids.push(route[i]) }
    }
  }

  ids
}

pub spec fn follows(segment_id: Int, jam_ids: [Int], route: [Int]) -> Bool {
  any i in 1..route.size { route[i] == segment_id and jam_ids.has(route[i - 1]) }
}

// Numbers every run of linked segments at once, where `around` would read all the links for each.
pub type Runs { lowest: Map<Int, Int> }

// A segment that has no link is a run by itself.
pub fn Runs.number_of(self, segment_id: Int) -> Int { @lowest.get(segment_id) else segment_id }

pub fn Runs.of(links: [Link]) -> Runs {
  // Linked segments have one number, and segments that nothing joins don't.
  claim every link in links {
    result.number_of(link.before) == result.number_of(link.after)
  }

  claim result.stays_within(links)

  var runs = Runs { lowest: Map() }
  while links.any(link => runs.number_of(link.before) != runs.number_of(link.after)) {
    invariant runs.stays_within(links)

    for link in links {
      invariant runs.stays_within(links)

      // A number is the id of a segment in the run. Going by way of those spreads the lowest along
      // a long run in a few sweeps.
      (one, other) = (runs.number_of(link.before), runs.number_of(link.after))
      least = min(runs.number_of(one), runs.number_of(other))
      for id in [link.before, link.after, one, other] { runs.lowest[id] = least }
    }
  }

  runs
}

// Each segment's number is the id of one that it's joined to.
pub spec fn Runs.stays_within(self, links: [Link]) -> Bool {
  every side: Set<Int> {
    if is_whole(side, links) {
      every id: Int { side.has(@number_of(id)) == side.has(id) }
    }
  }
}

// Says what `is_jam_around` does, but of the routes and their jammed segments, and not of links.
pub spec fn is_jam_on(
  segment_id: Int,
  segments: Set<Int>,
  routes: [List<Int>],
  jammed: [Int],
) -> Bool {
  segments.has(segment_id) and cuts_no_queue(segments, routes, jammed) and every other: Set<Int> {
    if cuts_no_queue(other, routes, jammed) {
      every id in segments { other.has(id) == other.has(segment_id) }
    }
  }
}

// No route goes in or out of these segments from one jammed segment to another.
pub spec fn cuts_no_queue(segments: Set<Int>, routes: [List<Int>], jammed: [Int]) -> Bool {
  every route in routes {
    every i in 1..route.size {
      if jammed.has(route[i - 1]) and jammed.has(route[i]) {
        segments.has(route[i - 1]) == segments.has(route[i])
      }
    }
  }
}
