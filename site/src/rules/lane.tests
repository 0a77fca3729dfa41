fn lane_with(spots: [Spot]) -> Lane {
  Lane { cars: spots.map(spot => Car { id: spot, route: [0], spot }) }
}

fn spots_after(ticks: Int, spots: [Spot]) -> List<Spot> {
  var lane = lane_with(spots)
  for _ in 0..ticks { lane.roll() }
  lane.cars.map(car => car.spot)
}

test "cars roll up to the stop line, and queue there" {
  expect spots_after(2, [3, 7, 12]) == [1, 5, 10]
  expect spots_after(20, [3, 7, 12]) == [0, 1, 2]
}

test "a queue starts from its front, one car at a time" {
  expect spots_after(1, [2, 3, 4]) == [1, 3, 4]
  expect spots_after(2, [2, 3, 4]) == [0, 2, 4]
}

test "a queue closes up at once to let a car out of the junction" {
  expect spots_after(1, [7, 8, 9, 10]) == [6, 7, 8, 9]
}

test "a lane takes a tenth car, but not an eleventh" {
  expect lane_with([0, 1, 2, 3, 4, 5, 6, 7, 8]).can_take(entry_spot(:straight))
  expect not lane_with([0, 1, 2, 3, 4, 5, 6, 7, 8, 9]).can_take(entry_spot(:straight))
}

test "a car on a short passage doesn't cut in ahead of one on a long passage" {
  expect not lane_with([entry_spot(:left)]).can_take(entry_spot(:right))
  expect lane_with([entry_spot(:right)]).can_take(entry_spot(:left))
}
