import ./fixtures { queue_up, route_from }

test "one moving car in four makes an average of 10 km/h" {
  var streets = Streets()
  here = grid.junction_at(5, 5)
  expect approaching(streets, here).speed() is none

  queue_up(edit streets, route_from(here, :north, [:left]), 3)
  expect streets.set_out(route_from(here, :west, [:right]))
  expect approaching(streets, here).speed() == 10.0
}

test "each car is counted in one district, and at one kind of junction" {
  var city = City(1, id => if district.containing(id) == :foundry { :roundabout } else { :timed })
  for _ in 0..30 { city.step(50) }

  census = Census.of(city)
  expect District.all.sum(place => census.in_district(place).cars) == census.figures.out
  expect Kind.all.sum(kind => census.at_kind(kind).cars) == census.figures.out
  expect census.at_kind(:roundabout) == census.in_district(:foundry)
  expect census.at_kind(:roundabout).cars > 100 and census.at_kind(:sensing).cars == 0
}
