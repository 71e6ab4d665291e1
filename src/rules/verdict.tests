import zone { Zone }
import ./calendar { Calendar }
import ./journey { Journey }
import ./reading { Reading, Seconds }

// In these tests a road is its segments' seconds, and the segments are numbered from 0.
pub type Road = List<Seconds>

const start = Moment.epoch()

pub fn route_of(road: Road) -> List<Int> { List.filled_by(road.size, i => i) }

fn snapshot_of(road: Road, silent: [Int] = []) -> Snapshot {
  heard = route_of(road)
    .filter(id => not silent.has(id))
    .map(id => Reading { segment_id: id, observed_at: start, seconds: road[id] })
  Snapshot.of(route_of(road), start, heard)
}

pub data Sample { journey: Journey, snapshot: Snapshot }

// A past day whose road was like `at_departure` when a driver left, and like `as_met` on the way.
fn day_of(at_departure: Road, as_met: Road) -> Sample {
  journeys = journey.rebuild(route_of(as_met), [start], (id, moments) => {
    moments.map(at => some(Reading { segment_id: id, observed_at: at, seconds: as_met[id] }))
  })

  Sample { journey: journeys[0], snapshot: snapshot_of(at_departure) }
}

pub fn steady(days: Size, road: Road) -> List<Sample> { List.filled(days, day_of(road, road)) }

fn baseline_of(days: [Sample]) -> Baseline {
  calendar = Calendar { zone: Zone.new_utc(), holidays: Set() }
  snapshots = normal.learn_snapshots(calendar, start, days.map(day => day.snapshot), [])
    else panic("there are enough")
  journeys = normal.learn_journeys(calendar, start, days.map(day => day.journey), [])
    else panic("there are enough")
  Baseline.of(snapshots, journeys)
}

pub fn verdict_on(road: Road, days: [Sample]) -> Verdict {
  judge(route_of(road), snapshot_of(road), baseline_of(days))
}

pub fn verdict_on_part(road: Road, usually: Road, silent: [Int]) -> Verdict {
  calendar = Calendar { zone: Zone.new_utc(), holidays: Set() }
  days = List.filled(5, snapshot_of(usually, silent))
  usual = normal.learn_snapshots(calendar, start, days, []) else panic("there are enough")
  judge(route_of(road), snapshot_of(road, silent), Baseline.of(usual, none))
}

test "a delay is unusual from two minutes and a tenth above the range" {
  expect not verdict_on([719], steady(5, [600])).is_unusual
  expect verdict_on([720], steady(5, [600])).is_unusual
  expect not verdict_on([3299], steady(5, [3000])).is_unusual
  expect verdict_on([3300], steady(5, [3000])).is_unusual
}

test "one freak day in ten doesn't hide a delay, but two make it usual" {
  expect verdict_on([1500], steady(9, [600]) + steady(1, [1500])).is_unusual
  expect not verdict_on([1500], steady(8, [600]) + steady(2, [1500])).is_unusual
}

test "a daily jam isn't unusual just because it clears before a driver reaches it" {
  days = List.filled(5, day_of(at_departure: [600, 900], as_met: [600, 200]))
  expect not verdict_on([600, 900], days).is_unusual
  expect verdict_on([600, 1200], days) == Verdict {
    is_unusual: true,
    delay_seconds: 300,
    excess_seconds: 300,
    culprit_id: 1,
    jammed_ids: [1],
  }
}

test "each figure of the range is the higher of the journeys' and the snapshots'" {
  days = [(100, 150), (300, 200), (300, 200), (300, 200), (400, 500)].map(
    ((at_departure, as_met)) => day_of(at_departure: [at_departure], as_met: [as_met])
  )
  expect baseline_of(days).range == Range { low: 150, typical: 300, high: 500 }
}

test "a measured part is unusual from a tenth of its own typical time" {
  expect not verdict_on_part([9000, 3299], usually: [9000, 3000], silent: [0]).is_unusual
  expect verdict_on_part([9000, 3300], usually: [9000, 3000], silent: [0]) == Verdict {
    is_unusual: true,
    delay_seconds: 300,
    excess_seconds: 300,
    culprit_id: 1,
    jammed_ids: [1],
  }
}
