fn delay_of(commute_id: Int, culprit_id: Int, excess_seconds: Int) -> Delay {
  Delay { commute_id, culprit_id, excess_seconds }
}

fn leads(delays: [Delay], routes: [List<Int>], jammed: [Int]) -> List<Int> {
  rank(delays, jam.links_on(routes, jammed)).map(place => place.lead.commute_id)
}

expect leads([], [], []).is_empty()

test "the worst jam comes first, and the older commute breaks a tie" {
  delays = [delay_of(3, 30, 200), delay_of(2, 20, 500), delay_of(1, 10, 200)]
  expect leads(delays, [[10], [20], [30]], [10, 20, 30]) == [2, 1, 3]
}

test "commutes that blame different ends of one queue share its place" {
  delays = [delay_of(1, 10, 200), delay_of(2, 40, 300)]
  routes: List<List<Int>> = [[10, 20], [30, 40], [20, 30]]
  expect leads(delays, routes, [10, 20, 30, 40]) == [2]
  expect leads(delays, routes, [10, 20, 40]) == [2, 1]
}

type Small = Int where 0 <= it <= 5

// The model gives each segment the lowest id that it's joined to.
test "two segments are in one jam just if a chain of links joins them" (
  pairs: List<(Small, Small)>,
) {
  var lowest: List<Int> = [0, 1, 2, 3, 4, 5]
  for _ in 0..6 {
    for (a, b) in pairs {
      least = min(lowest[a], lowest[b])
      lowest[a] = least
      lowest[b] = least
    }
  }

  links = pairs.map(((before, after)) => Link { before, after })
  runs = jam.Runs.of(links)
  for a in 0..6 {
    expect runs.number_of(a) == lowest[a]
    for b in 0..6 {
      expect jam.around(a, links).has(b) == (lowest[a] == lowest[b])
    }
  }
}
