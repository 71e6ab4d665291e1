import ./verdict { Road, Verdict, steady, verdict_on, verdict_on_part }

test "the culprit is the segment that's unusual, and not the one that's often slow" {
  days = steady(6, [300, 100]) + steady(4, [1500, 100])
  expect verdict_on([1540, 500], days) == Verdict {
    is_unusual: true,
    delay_seconds: 1640,
    excess_seconds: 440,
    culprit_id: 1,
    jammed_ids: [1],
  }
}

test "if no segment stands out, the culprit is the one that has lost the most" {
  days = steady(6, [10, 300, 300]) + steady(2, [10, 500, 300]) + steady(2, [10, 300, 600])
  verdict = verdict_on([13, 500, 600], days)
  expect verdict.is_unusual and verdict.culprit_id == 2
}

expect verdict_on([500, 500], steady(5, [100, 100])).culprit_id == 0

test "of two segments equally far above their ranges, the culprit has lost the most" {
  days = steady(6, [200, 100]) + steady(4, [200, 200])
  expect verdict_on([500, 500], days).culprit_id == 1
}

test "a queue stands out once it weighs 30 seconds" {
  days = steady(6, [400, 10, 10, 10]) + steady(2, [600, 10, 10, 10])
  expect verdict_on([600, 10, 24, 25], days).culprit_id == 0
  expect verdict_on([600, 10, 24, 26], days).culprit_id == 3
}

test "a slow stretch joins a queue's weight, and takes nothing from it if it's within its range" {
  days = steady(6, [100, 100, 100, 400, 100]) + steady(2, [100, 100, 100, 600, 100])
  expect verdict_on([299, 100, 200, 440, 200], days).culprit_id == 2
  expect verdict_on([299, 100, 200, 439, 200], days).culprit_id == 0
}

test "of two queues that weigh the same, the one with the worst segment is blamed" {
  days = steady(5, [100, 100, 100, 100, 100])
  expect verdict_on([200, 200, 100, 199, 201], days).culprit_id == 4
  expect verdict_on([200, 200, 100, 200, 200], days).culprit_id == 0
}

test "a delay is blamed where most of it was lost, however thinly it's spread there" {
  (size, each_lost, lost_alone) = (each(2..=8), each(20, 29, 30, 100), each(0, 21, 30, 110, 500))
  queue: Road = List.filled(size, 100 + each_lost)
  usual_queue: Road = List.filled(size, 100)

  // The lone segment is a bottleneck, which is 200 seconds above its median on a bad day anyway.
  days = steady(6, [400, 100] + usual_queue) + steady(2, [600, 100] + usual_queue)
  culprit_id = verdict_on([600 + lost_alone, 100] + queue, days).culprit_id
  expect (culprit_id >= 2) == (size * each_lost > lost_alone)
}

// ## Silent segments

test "a silent segment isn't blamed, even if every other is faster than usual" {
  expect verdict_on_part([100, 50, 60], usually: [100, 100, 100], silent: [0]).culprit_id == 2
}

test "a queue is weighed across a silent segment, which adds nothing" {
  usually: Road = [100, 100, 100, 100, 100]
  verdict = verdict_on_part([299, 100, 200, 900, 200], usually, silent: [3])
  expect verdict.culprit_id == 2 and verdict.jammed_ids == [0, 2, 3, 4]
  expect verdict_on_part([300, 100, 200, 900, 200], usually, silent: [3]).culprit_id == 0
}
