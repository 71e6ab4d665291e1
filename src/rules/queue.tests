import ./jam
import ./ranking { Delay }
import ./reading { Seconds }
import ./verdict { route_of, steady, verdict_on }

test "a segment is jammed from a fifth above its range, even if its commute isn't delayed" {
  verdict = verdict_on([120, 12, 119], steady(5, [100, 10, 100]))
  expect not verdict.is_unusual and verdict.jammed_ids == [0, 1]
}

test "a slow segment between two jammed ones is jammed, even if its commute isn't delayed" {
  verdict = verdict_on([120, 119, 12], steady(5, [100, 100, 10]))
  expect not verdict.is_unusual and verdict.jammed_ids == [0, 1, 2]
}

test "the culprit of an unusual delay can be one end of a slow stretch" {
  days = steady(5, [1000, 100, 100])
  expect verdict_on([1150, 110, 120], days).jammed_ids == [0, 1, 2]
  expect verdict_on([1050, 110, 120], days).jammed_ids == [2]
}

// What a segment takes usually, on one day in four, and today. A bottleneck in a queue is no worse
// than it often is.
table Traffic | usual: Seconds | worst: Seconds | today: Seconds {
  queueing    | 100            | 100            | 700
  bottleneck  | 400            | 600            | 600
  crawling    | 100            | 100            | 110
  flowing     | 100            | 100            | 100
}

// Counts the places that a road's list has, if a delay is blamed on each of its ends.
fn places_on(road: [Traffic]) -> Int {
  days = steady(6, road.map(each => each.usual)) + steady(2, road.map(each => each.worst))
  today = road.map(each => each.today)
  jammed = verdict_on(today, days).jammed_ids
  delays =
    [0, road.size - 1].map(id => Delay { commute_id: id, culprit_id: id, excess_seconds: 600 })
  ranking.rank(delays, jam.links_on([route_of(today)], jammed)).size
}

test "two ends of a queue share a place, unless clear road or a long slow stretch parts them" {
  var road: List<Traffic> = [:queueing]
  for _ in 0..each(0..=5) { road.push(each(Traffic.all)) }
  road.push(:queueing)

  is_parted = road.has(:flowing)
    or road.split_where(each => each is :queueing).any(stretch => stretch.size > 3)
  expect places_on(road) == if is_parted { 2 } else { 1 }
}
