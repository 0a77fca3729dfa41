import ./fixtures { queue_up, route_from }

const route = route_from(grid.junction_at(5, 5), :east, [:straight, :right])

fn ids_in(streets: Streets, id: LaneId) -> List<Size> { streets.lanes[id].cars.map(car => car.id) }

test "a car crosses from the front of one lane to the back of the next" {
  var streets = Streets()
  queue_up(edit streets, [route[1]], 1)
  queue_up(edit streets, route, 2)
  expect streets.cross(route[0], :straight)
  expect ids_in(streets, route[0]) == [2] and ids_in(streets, route[1]) == [0, 1]

  // The next car has yet to reach the stop line.
  expect not streets.cross(route[0], :straight)
}

test "a car waits for as long as the lane ahead is full" {
  var streets = Streets()
  queue_up(edit streets, [route[1]], 10)
  queue_up(edit streets, route, 1)
  expect not streets.cross(route[0], :straight) and not streets.set_out([route[1]])
  expect streets.park(route[1])?.id == 0
  expect streets.cross(route[0], :straight)
  expect (streets.started, streets.parked) == (11, 1)
  expect streets.lanes.sum(lane => lane.cars.size) == 10
}

test "a car doesn't park before the end of its route" {
  var streets = Streets()
  queue_up(edit streets, route, 1)
  expect streets.park(route[0]) is none
}
