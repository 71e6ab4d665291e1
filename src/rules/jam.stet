// A jam is a run of jammed segments that follow one another on some route. Commutes that join it at
// different points still share it.

// Two jammed segments, one straight after the other.
pub data Link { before: Int, after: Int }

pub fn links_on(routes: [List<Int>], jammed: Set<Int>) -> List<Link> {
  claim every route in routes {
    every i in 1..route.size {
      if jammed.has(route[i - 1]) and jammed.has(route[i]) {
        result.has(Link { before: route[i - 1], after: route[i] })
      }
    }
  }

  claim every link in result { jammed.has(link.before) and jammed.has(link.after) }

  var links = List<Link>()
  for route in routes {
    for i in 1..route.size {
      if jammed.has(route[i - 1]) and jammed.has(route[i]) {
        links.push(Link { before: route[i - 1], after: route[i] })
      }
    }
  }

  links
}

// No link leads in or out.
pub spec fn is_whole(segments: Set<Int>, links: [Link]) -> Bool {
  every link in links { segments.has(link.before) == segments.has(link.after) }
}

// Returns the segments that links join to this one.
pub fn around(segment_id: Int, links: [Link]) -> Set<Int> {
  claim result.has(segment_id) and is_whole(result, links)

  // It takes in nothing from another jam.
  claim every other: Set<Int> {
    if is_whole(other, links) and not other.has(segment_id) {
      every id in result { not other.has(id) }
    }
  }

  var segments = Set.of([segment_id])
  while links.any(link => segments.has(link.before) != segments.has(link.after)) {
    // Links are in driving order, so a sweep each way covers a whole route's part of the jam.
    for link in links {
      if segments.has(link.before) { segments.add(link.after) }
    }

    for link in reverse links {
      if segments.has(link.after) { segments.add(link.before) }
    }
  }

  segments
}
