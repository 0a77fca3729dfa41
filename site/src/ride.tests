test "a ride avoids the stuck queues, if any car at its junction does" {
  set_time_limit(120s)
  var city = City(1, _ => :timed)
  for _ in 0..700 { city.step(150) }

  var doomed_rides = 0
  for id in 0..grid.junction_count {
    if Ride.from(city, id)?.is_doomed(city) != true { continue }
    doomed_rides += 1
    for way in movement.all {
      expect city.streets.lanes[grid.lane_for(id, way)].cars.all(
        car => Ride { car }.is_doomed(city)
      )
    }
  }

  expect doomed_rides > 0
}
