import ./made_up { steady_run }

test "it opens at the latest step that all have reached, and goes up to the longest run's" {
  runs = [187, 85, 123].map(seconds => steady_run(seconds))
  expect common_step(runs) == 80 and farthest_step(runs) == 180
  expect [80, 90, 120, 130, 180].map(step => rivals_at(runs, step).size) == [3, 2, 2, 1, 1]
}

test "it stops at 60:00" {
  runs = [steady_run(3700), steady_run(3610)]
  expect common_step(runs) == 3600 and farthest_step(runs) == 3600
}

// For each run that has figures at 1:00, whether it has the most arrived, and the least time.
fn highlights(runs: [Run]) -> List<(Bool, Bool)> {
  rivals = rivals_at(runs, 60)
  rivals.map(each => (has_most_arrived(each, rivals), has_least_time(each, rivals)))
}

test "the most arrived and the least time are highlighted, with their ties" {
  (busy, quick) = (steady_run(60, cars: 50), steady_run(60, trip_seconds: 5))
  expect highlights([busy, quick, steady_run(60), busy, quick])
    == [(true, false), (false, true), (false, false), (true, false), (false, true)]
}

test "nothing is highlighted while just one run has figures" {
  expect highlights([steady_run(60), steady_run(59)]) == [(false, false)]
}

test "a dash is never the least time" {
  empty = steady_run(60, cars: 0)
  expect highlights([empty, steady_run(60)]) == [(false, false), (true, true)]
  expect highlights([empty, empty]) == [(true, false), (true, false)]
}
