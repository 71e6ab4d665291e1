import zone { Zone }
import ./calendar { Calendar }
import ./jam
import ./journey { Journey }
import ./ranking { Delay }
import ./reading { Reading, Seconds }

// In these tests a road is its segments' seconds, and the segments are numbered from 0.
type Road = List<Seconds>

const start = Moment.epoch()

fn route_of(road: Road) -> List<Int> { List.filled_by(road.size, i => i) }

fn snapshot_of(road: Road, silent: [Int] = []) -> Snapshot {
  heard = route_of(road)
    .filter(id => not silent.has(id))
    .map(id => Reading { segment_id: id, observed_at: start, seconds: road[id] })
  Snapshot.of(route_of(road), start, heard)
}

data Sample { journey: Journey, snapshot: Snapshot }

// A past day whose road was like `at_departure` when a driver left, and like `as_met` on the way.
fn day_of(at_departure: Road, as_met: Road) -> Sample {
  journeys = journey.rebuild(route_of(as_met), [start], (id, moments) => {
    moments.map(at => some(Reading { segment_id: id, observed_at: at, seconds: as_met[id] }))
  })

  Sample { journey: journeys[0], snapshot: snapshot_of(at_departure) }
}

fn steady(days: Size, road: Road) -> List<Sample> { List.filled(days, day_of(road, road)) }

fn baseline_of(days: [Sample]) -> Baseline {
  calendar = Calendar { zone: Zone.new_utc(), holidays: Set() }
  snapshots = normal.learn_snapshots(calendar, start, days.map(day => day.snapshot), [])
    else panic("there are enough")
  journeys = normal.learn_journeys(calendar, start, days.map(day => day.journey), [])
    else panic("there are enough")
  Baseline.of(snapshots, journeys)
}

fn verdict_on(road: Road, days: [Sample]) -> Verdict {
  judge(route_of(road), snapshot_of(road), baseline_of(days))
}

test "a delay is unusual from two minutes and a tenth above the range" {
  expect not verdict_on([719], steady(5, [600])).is_unusual
  expect verdict_on([720], steady(5, [600])).is_unusual
  expect not verdict_on([3299], steady(5, [3000])).is_unusual
  expect verdict_on([3300], steady(5, [3000])).is_unusual
}

test "one freak day in ten doesn't hide a delay, but two make it usual" {
  expect verdict_on([1500], steady(9, [600]) + steady(1, [1500])).is_unusual
  expect not verdict_on([1500], steady(8, [600]) + steady(2, [1500])).is_unusual
}

test "a daily jam isn't unusual just because it clears before a driver reaches it" {
  days = List.filled(5, day_of(at_departure: [600, 900], as_met: [600, 200]))
  expect not verdict_on([600, 900], days).is_unusual
  expect verdict_on([600, 1200], days) == Verdict {
    is_unusual: true,
    delay_seconds: 300,
    excess_seconds: 300,
    culprit_id: 1,
    jammed_ids: [1],
  }
}

test "each figure of the range is the higher of the journeys' and the snapshots'" {
  days = [(100, 150), (300, 200), (300, 200), (300, 200), (400, 500)].map(
    ((at_departure, as_met)) => day_of(at_departure: [at_departure], as_met: [as_met])
  )
  expect baseline_of(days).range == Range { low: 150, typical: 300, high: 500 }
}

test "the culprit is the segment that's unusual, and not the one that's often slow" {
  days = steady(6, [300, 100]) + steady(4, [1500, 100])
  expect verdict_on([1540, 500], days) == Verdict {
    is_unusual: true,
    delay_seconds: 1640,
    excess_seconds: 440,
    culprit_id: 1,
    jammed_ids: [1],
  }
}

test "if no segment stands out, the culprit is the one that has lost the most" {
  days = steady(6, [10, 300, 300]) + steady(2, [10, 500, 300]) + steady(2, [10, 300, 600])
  verdict = verdict_on([13, 500, 600], days)
  expect verdict.is_unusual and verdict.culprit_id == 2
}

expect verdict_on([500, 500], steady(5, [100, 100])).culprit_id == 0

test "of two segments equally far above their ranges, the culprit has lost the most" {
  days = steady(6, [200, 100]) + steady(4, [200, 200])
  expect verdict_on([500, 500], days).culprit_id == 1
}

test "a queue stands out once it weighs 30 seconds" {
  days = steady(6, [400, 10, 10, 10]) + steady(2, [600, 10, 10, 10])
  expect verdict_on([600, 10, 24, 25], days).culprit_id == 0
  expect verdict_on([600, 10, 24, 26], days).culprit_id == 3
}

test "a slow stretch joins a queue's weight, and takes nothing from it if it's within its range" {
  days = steady(6, [100, 100, 100, 400, 100]) + steady(2, [100, 100, 100, 600, 100])
  expect verdict_on([299, 100, 200, 440, 200], days).culprit_id == 2
  expect verdict_on([299, 100, 200, 439, 200], days).culprit_id == 0
}

test "of two queues that weigh the same, the one with the worst segment is blamed" {
  days = steady(5, [100, 100, 100, 100, 100])
  expect verdict_on([200, 200, 100, 199, 201], days).culprit_id == 4
  expect verdict_on([200, 200, 100, 200, 200], days).culprit_id == 0
}

test "a segment is jammed from a fifth above its range, even if its commute isn't delayed" {
  verdict = verdict_on([120, 12, 119], steady(5, [100, 10, 100]))
  expect not verdict.is_unusual and verdict.jammed_ids == [0, 1]
}

test "a slow segment between two jammed ones is jammed, even if its commute isn't delayed" {
  verdict = verdict_on([120, 119, 12], steady(5, [100, 100, 10]))
  expect not verdict.is_unusual and verdict.jammed_ids == [0, 1, 2]
}

test "the culprit of an unusual delay can be one end of a slow stretch" {
  days = steady(5, [1000, 100, 100])
  expect verdict_on([1150, 110, 120], days).jammed_ids == [0, 1, 2]
  expect verdict_on([1050, 110, 120], days).jammed_ids == [2]
}

// ## Silent segments

fn verdict_on_part(road: Road, usually: Road, silent: [Int]) -> Verdict {
  calendar = Calendar { zone: Zone.new_utc(), holidays: Set() }
  days = List.filled(5, snapshot_of(usually, silent))
  usual = normal.learn_snapshots(calendar, start, days, []) else panic("there are enough")
  judge(route_of(road), snapshot_of(road, silent), Baseline.of(usual, none))
}

test "a measured part is unusual from a tenth of its own typical time" {
  expect not verdict_on_part([9000, 3299], usually: [9000, 3000], silent: [0]).is_unusual
  expect verdict_on_part([9000, 3300], usually: [9000, 3000], silent: [0]) == Verdict {
    is_unusual: true,
    delay_seconds: 300,
    excess_seconds: 300,
    culprit_id: 1,
    jammed_ids: [1],
  }
}

test "a silent segment isn't blamed, even if every other is faster than usual" {
  expect verdict_on_part([100, 50, 60], usually: [100, 100, 100], silent: [0]).culprit_id == 2
}

test "a queue is weighed across a silent segment, which adds nothing" {
  usually: Road = [100, 100, 100, 100, 100]
  verdict = verdict_on_part([299, 100, 200, 900, 200], usually, silent: [3])
  expect verdict.culprit_id == 2 and verdict.jammed_ids == [0, 2, 3, 4]
  expect verdict_on_part([300, 100, 200, 900, 200], usually, silent: [3]).culprit_id == 0
}

// ## Queues

// What a segment takes usually, on one day in four, and today. A bottleneck in a queue is no worse
// than it often is.
table Traffic | usual: Seconds | worst: Seconds | today: Seconds {
  queueing    | 100            | 100            | 700
  bottleneck  | 400            | 600            | 600
  crawling    | 100            | 100            | 110
  flowing     | 100            | 100            | 100
}

// Counts the places that a road's list has, if a delay is blamed on each of its ends.
fn places_on(road: [Traffic]) -> Int {
  days = steady(6, road.map(each => each.usual)) + steady(2, road.map(each => each.worst))
  today = road.map(each => each.today)
  jammed = verdict_on(today, days).jammed_ids
  delays =
    [0, road.size - 1].map(id => Delay { commute_id: id, culprit_id: id, excess_seconds: 600 })
  ranking.rank(delays, jam.links_on([route_of(today)], jammed)).size
}

test "two ends of a queue share a place, unless clear road or a long slow stretch parts them" {
  var road: List<Traffic> = [:queueing]
  for _ in 0..each(0..=5) { road.push(each(Traffic.all)) }
  road.push(:queueing)

  is_parted = road.has(:flowing)
    or road.split_where(each => each is :queueing).any(stretch => stretch.size > 3)
  expect places_on(road) == if is_parted { 2 } else { 1 }
}

test "a delay is blamed where most of it was lost, however thinly it's spread there" {
  (size, each_lost, lost_alone) = (each(2..=8), each(20, 29, 30, 100), each(0, 21, 30, 110, 500))
  queue: Road = List.filled(size, 100 + each_lost)
  usual_queue: Road = List.filled(size, 100)

  // The lone segment is a bottleneck, which is 200 seconds above its median on a bad day anyway.
  days = steady(6, [400, 100] + usual_queue) + steady(2, [600, 100] + usual_queue)
  culprit_id = verdict_on([600 + lost_alone, 100] + queue, days).culprit_id
  expect (culprit_id >= 2) == (size * each_lost > lost_alone)
}
