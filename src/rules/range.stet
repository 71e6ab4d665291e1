// The range of times that a journey or a segment normally takes.

// The 10th, 50th and 90th percentiles, so that one freak day in ten doesn't stretch it.
pub data Range { low: Int, typical: Int, high: Int } where low <= typical <= high

pub fn Range.of(times: [Int]) -> Range {
  require not times.is_empty()
  claim times.has(result.low) and times.has(result.typical) and times.has(result.high)
  claim 10 * times.count(time => time > result.high) <= times.size
  claim 10 * times.count(time => time >= result.high) > times.size

  sorted = times.sorted()
  Range {
    low: sorted[nearest_rank(sorted.size, 10)],
    typical: sorted[nearest_rank(sorted.size, 50)],
    high: sorted[nearest_rank(sorted.size, 90)],
  }
}

fn nearest_rank(count: Int, percent: Int) -> Int { (count * percent).ceil_div(100) - 1 }

expect Range.of([7]) == Range { low: 7, typical: 7, high: 7 }
expect Range.of([5, 1, 4, 2, 3]) == Range { low: 1, typical: 3, high: 5 }
expect Range.of(List.filled_by(40, i => 40 - i)) == Range { low: 4, typical: 20, high: 36 }
