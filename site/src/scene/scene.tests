test "each car in a jammed city has one sprite, which is red only on a ring" {
  set_time_limit(120s)
  var city = City(1, _ => :timed)
  while city.gridlock.rings.is_empty() { city.step(150) }

  on_rings = city.gridlock.rings.flat_map(ring => ring)
  var expected = List<Sprite>(), plights = Set<Plight>()
  for id, lane in city.streets.lanes {
    plight: Plight = if on_rings.has(id) {
      :on_ring
    } else if city.gridlock.is_stuck[id] {
      :stuck
    } else {
      :free
    }

    plights.add(plight)
    expected.extend(lane.cars.map(car => cars.sprite(car, id, plight: plight)))
  }

  expect plights.size == 3 and expected.size == city.figures.out
  expect sprites_of(city, []).sorted() == expected.sorted()

  arrived = city.just_parked[0]
  fading = cars.sprite(arrived, arrived.route[arrived.route.size - 1], ticks_parked: 2)
  expect sprites_of(city, [[], [arrived]]).sorted() == (expected + [fading]).sorted()
}
