import ./fixtures { queue_up, route_from }

const here = grid.junction_at(5, 5)
const northbound = route_from(here, :north, [:straight, :straight])
const southbound = route_from(here, :south, [:right, :left])
const eastbound = route_from(here, :east, [:straight, :left])

fn differences(streets: Streets) -> List<Int> {
  Phase.all.map(phase => queue_difference(streets, here, phase))
}

test "a longer queue wins, unless the shorter one has more room ahead" {
  var streets = Streets()
  queue_up(edit streets, northbound, 8)
  queue_up(edit streets, eastbound, 5)
  expect differences(streets) == [8, 0, 5, 0]
  expect best_phase(streets, here, :north_south) == :north_south

  queue_up(edit streets, [northbound[1]], 6)
  expect differences(streets) == [2, 0, 5, 0]
  expect best_phase(streets, here, :north_south) == :east_west
}

test "a blocked lane doesn't count against the other lanes of its phase" {
  var streets = Streets()
  queue_up(edit streets, northbound, 2)
  queue_up(edit streets, [northbound[1]], 10)
  queue_up(edit streets, southbound, 3)
  expect differences(streets) == [3, 0, 0, 3]
}

test "with nothing to choose between them, the phases take turns" {
  phase = each(Phase.all)
  expect best_phase(Streets(), here, phase) == phase.next
}
