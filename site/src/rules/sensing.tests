import ./fixtures { queue_up, route_from }

const here = grid.junction_at(5, 5)
const northbound = route_from(here, :north, [:straight, :straight])
const southbound = route_from(here, :south, [:right, :left])
const eastbound = route_from(here, :east, [:straight, :left])

fn differences(streets: Streets) -> List<Int> {
  Phase.all.map(phase => queue_difference(streets, here, phase))
}

test "each lane counts toward the phases that turn it green, at its own junction alone" {
  (heading, turn, scores) = each(
    (Heading.north, Turn.left, [0, 3, 0, 0]),
    (Heading.north, Turn.straight, [3, 0, 0, 0]),
    (Heading.north, Turn.right, [3, 0, 0, 3]),
    (Heading.south, Turn.left, [0, 3, 0, 0]),
    (Heading.south, Turn.straight, [3, 0, 0, 0]),
    (Heading.south, Turn.right, [3, 0, 0, 3]),
    (Heading.east, Turn.left, [0, 0, 0, 3]),
    (Heading.east, Turn.straight, [0, 0, 3, 0]),
    (Heading.east, Turn.right, [0, 3, 3, 0]),
    (Heading.west, Turn.left, [0, 0, 0, 3]),
    (Heading.west, Turn.straight, [0, 0, 3, 0]),
    (Heading.west, Turn.right, [0, 3, 3, 0]),
  )
  route = route_from(here, heading, [turn, :left])
  var streets = Streets()
  queue_up(edit streets, route, 5)
  queue_up(edit streets, [route[1]], 2)
  expect differences(streets) == scores
  expect Phase.all.all(phase => queue_difference(streets, grid.junction_at(6, 6), phase) == 0)
}

test "a longer queue wins, unless the shorter one has more room ahead" {
  var streets = Streets()
  queue_up(edit streets, northbound, 8)
  queue_up(edit streets, eastbound, 5)
  expect differences(streets) == [8, 0, 5, 0]
  expect best_phase(streets, here, :north_south) == :north_south

  queue_up(edit streets, [northbound[1]], 6)
  expect differences(streets) == [2, 0, 5, 0]
  expect best_phase(streets, here, :north_south) == :east_west
}

test "a blocked lane doesn't count against the other lanes of its phase" {
  var streets = Streets()
  queue_up(edit streets, northbound, 2)
  queue_up(edit streets, [northbound[1]], 10)
  queue_up(edit streets, southbound, 3)
  expect differences(streets) == [3, 0, 0, 3]
}

test "with nothing to choose between them, the phases take turns" {
  phase = each(Phase.all)
  expect best_phase(Streets(), here, phase) == phase.next
}
