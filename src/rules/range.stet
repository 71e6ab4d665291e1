// The range of times that a journey or a segment normally takes.

// The 10th, 50th and 90th percentiles, so that one freak day in ten doesn't stretch it.
pub data Range { low: Int, typical: Int, high: Int } where low <= typical <= high

pub fn Range.of(times: [Int]) -> Range {
  require not times.is_empty()
  claim is_percentile(result.low, times, 10)
  claim is_percentile(result.typical, times, 50)
  claim is_percentile(result.high, times, 90)

  // At most one day in ten is above the range, and more than one in ten reaches its top.
  claim 10 * times.count(time => time > result.high) <= times.size
  claim 10 * times.count(time => time >= result.high) > times.size

  sorted = times.sorted()
  prove every rank in 0..sorted.size { has_rank(sorted[rank], times, rank) } by {
    ranks_follow_order(sorted, times, rank)
  }

  Range {
    low: sorted[nearest_rank(sorted.size, 10)],
    typical: sorted[nearest_rank(sorted.size, 50)],
    high: sorted[nearest_rank(sorted.size, 90)],
  }
}

fn nearest_rank(count: Int, percent: Int) -> Int { (count * percent).ceil_div(100) - 1 }

// It's the least of the times that this share of them are no greater than.
pub spec fn is_percentile(value: Int, times: [Int], percent: Int) -> Bool {
  times.has(value)
    and 100 * times.count(time => time <= value) >= percent * times.size
    and 100 * times.count(time => time < value) < percent * times.size
}

spec fn has_rank(value: Int, times: [Int], rank: Int) -> Bool {
  times.count(time => time < value) <= rank < times.count(time => time <= value)
}

proof fn ranks_follow_order(sorted: [Int], times: [Int], rank: Int) {
  require is_permutation(sorted, times), 0 <= rank < sorted.size
  require every j in 0..sorted.size {
    every i in 0..j { sorted[i] <= sorted[j] }
  }

  claim has_rank(sorted[rank], times, rank)

  value = sorted[rank]

  // Nothing up to this rank is greater.
  prove sorted[..=rank].count(time => time <= value) == rank + 1
}

expect Range.of([7]) == Range { low: 7, typical: 7, high: 7 }
expect Range.of([5, 1, 4, 2, 3]) == Range { low: 1, typical: 3, high: 5 }
expect Range.of(List.filled_by(40, i => 40 - i)) == Range { low: 4, typical: 20, high: 36 }
