import shading { Vec2, vec2 }
import test_tabs { BrowserTab, TestColor, css, wait }
import ../rules/district { District }
import ../rules/movement
import ../rules/sensing
import ../scene/cars
import ../scene/geometry
import ../scene/paths
import ../world { World }
import ./visits { color_on_map, look, open_city, pause_with_twin, point_on_map }

with test_tabs

const lens = css("#lens")

// The lens is 20 units wide, and `at` is measured from its middle.
fn color_in_lens(tab: BrowserTab, at: Vec2) -> TestColor {
  box = tab.bounding_box(lens)
  scale = box.width / 20
  tab.color_at(lens, box.width / 2 + F64(at.x) * scale, box.height / 2 + F64(at.y) * scale)
}

// The cars within five units of a place, measured from it.
fn cars_near(world: World, middle: Vec2) -> List<Vec2> {
  var found = List<Vec2>()
  for id, lane in world.city.streets.lanes {
    for car in lane.cars {
      figure = cars.figure(cars.sprite(car, id), F32(world.progress))
      roof = figure.at - figure.facing * 0.07 - middle
      if roof.length() < 5 and figure.opacity == 1 { found.push(roof) }
    }
  }

  found
}

fn expect_cars_around(tab: BrowserTab, twin: World, middle: Vec2) {
  roofs = cars_near(twin, middle)
  expect roofs.size >= 3
  for at in roofs { expect color_in_lens(tab, at).g > 110 }
}

test "the close-up shows a junction's lights, scores and cars, or its island" {
  set_time_limit(16m)
  tab = open_city()
  twin = pause_with_twin(tab)
  id = District.old_town.junctions()[30..]
      .first_where(each => (twin.city.junctions[each].signal()?.green_for() else -1) > 1)
    else panic("some light should be green")
  signal = twin.city.junctions[id].signal() else panic("Old Town has lights")

  point_on_map(tab, geometry.center_of(id))
  look(tab)
  expect tab.is_visible("Sensing lights in Old Town")
  expect tab.texts(css(".scores dd"))
    == Phase.all.map(phase => "{sensing.queue_difference(twin.city.streets, id, phase)}")
  expect tab.texts(css(".scores .green dt")) == [title(signal.phase)]
  expect_cars_around(tab, twin, geometry.center_of(id))
  for way in movement.all {
    forward = geometry.forward(way.heading)
    at = geometry.right_of(forward) * geometry.lane_offset(way.turn) - forward * 2.43
    if cars_near(twin, geometry.center_of(id) + at).any(car => car.length() < 0.55) { continue }
    bar = color_in_lens(tab, at)
    expect if signal.light(way) == :green { bar.g > bar.r + 80 } else { bar.r > bar.g + 80 }
  }

  circle = District.corn_market.junction_at(4, 4)
  point_on_map(tab, geometry.center_of(circle))
  look(tab)
  expect tab.is_visible("Roundabouts in Corn Market") and tab.count(css(".scores")) == 0
  expect_cars_around(tab, twin, geometry.center_of(circle))
  island = color_in_lens(tab, vec2(0.7, 0))
  expect island.b > island.g + 20 and island.r > island.g
}

test "riding along keeps a car in the middle of the close-up, and shows its route on the map" {
  set_time_limit(16m)
  tab = open_city()
  var twin = pause_with_twin(tab)
  twin.obey(:ride_from(District.old_town.junction_at(4, 4)))
  ride = twin.ride else panic("the junction should have cars")
  lanes = ride.lanes_left()

  tab.click("Ride along")
  look(tab)
  expect tab.is_visible("{lanes.size} blocks to go")
  expect_cars_around(tab, twin, ride.place(F32(twin.progress)))

  tab.click("Play")
  wait(4s)
  look(tab)
  expect color_in_lens(tab, vec2(0, 0)).g > 110
  route = color_on_map(tab, paths.place(lanes[lanes.size - 1], :straight, 5))
  expect route.b > 230 and route.r < 130

  tab.click("Get out")
  wait(250ms)
  expect tab.is_visible("Ride along")
}
