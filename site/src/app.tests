import random
import shading { Vec2, vec2 }
import test_tabs { BrowserTab, TestColor, becomes_true, css, open_tab, wait }
import ./brush { Reach }
import ./page/visits {
  click_on_map, color_on_map, drag_through, kind_shown, look, map, open_city, pause_with_twin,
  pixel_of, point_on_map,
}
import ./page/words { kind_title }
import ./rules/census { Tally }
import ./rules/district { District }
import ./scene/cars
import ./rules/grid { LaneId }
import ./rules/junction { Kind }
import ./scene/geometry
import ./scene/paths
import ./world { World }

with test_tabs

fn is_red(color: TestColor) -> Bool { color.r > 230 and color.g < 110 and color.b < 110 }

test "the map shows each junction's kind, and a drag repaints those under it" {
  set_time_limit(16m)
  tab = open_city()
  look(tab)
  (sea, street) = (color_on_map(tab, vec2(-8, 100)), color_on_map(tab, vec2(7, -1)))
  expect sea.b > sea.r + 25 and street.b < 40
  expect [kind_shown(tab, 0, 0), kind_shown(tab, 9, 0), kind_shown(tab, 18, 0)]
    == [:timed, :sensing, :roundabout]

  tab.click("Roundabouts")
  drag_through(tab, [pixel_of(vec2(15, 60)), pixel_of(vec2(60, 60))])
  point_on_map(tab, vec2(180, 60))
  look(tab)
  wet = color_on_map(tab, vec2(34, 64))
  wait(1s)
  look(tab)
  expect [kind_shown(tab, 1, 3), kind_shown(tab, 5, 5)] == [:roundabout, :roundabout]
  expect [kind_shown(tab, 0, 2), kind_shown(tab, 6, 5)] == [:timed, :timed]

  expect wet.b > color_on_map(tab, vec2(34, 64)).b + 30

  // Hovering outlines the brush, and paints nothing.
  expect color_on_map(tab, vec2(187, 37.5)).b > 200 and kind_shown(tab, 9, 4) == :sensing

  // An arrow key takes the outline a block farther.
  tab.press_in(map, "down")
  look(tab)
  expect [37.5, 52.5].map(y => color_on_map(tab, vec2(187, F32(y))).b > 200) == [false, true]
}

// The middle of each sidewalk in the city. Every block has two.
fn all_sidewalks() -> List<Vec2> {
  var found = List<Vec2>()
  for id in 0..grid.junction_count {
    at = geometry.center_of(id)
    if grid.column_of(id) > 0 { found.extend([at - vec2(7.5, 2.6), at - vec2(7.5, -2.6)]) }
    if grid.row_of(id) > 0 { found.extend([at - vec2(2.6, 7.5), at - vec2(-2.6, 7.5)]) }
  }

  found
}

fn red_sidewalks(tab: BrowserTab) -> List<Vec2> {
  all_sidewalks().filter(at => is_red(color_on_map(tab, at)))
}

fn sidewalks_beside(lanes: [LaneId]) -> List<Vec2> {
  middles = lanes.map(id => {
    geometry.center_of(grid.junction_of(id)) - geometry.forward(grid.movement_of(id).heading) * 7.5
  })

  all_sidewalks().filter(at => middles.any(middle => (at - middle).length() < 3))
}

test "just the blocks of rings are outlined in red, from when they lock until the city starts over" {
  set_time_limit(64m)  // It plays until districts lock, and reads every sidewalk three times.
  tab = open_city()
  opened = Clock.now()
  look(tab)
  expect red_sidewalks(tab) == []

  expect becomes_true(110s, () => tab.has_text(css("body"), "A ring of gridlock has closed"))
  wait(113s - (Clock.now() - opened))
  twin = pause_with_twin(tab, most_ticks: 960)
  locked = twin.city.gridlock.rings.flat_map(ring => ring)
  sidewalks = sidewalks_beside(locked)
  look(tab)
  expect sidewalks.size >= 8 and red_sidewalks(tab) == sidewalks

  names = twin.census.locked.map(place => {
    time = twin.run.locked_at(place) else panic("it should have a time")
    "{place.title} locked {time / 60}:{(time % 60).zero_pad(2)}"
  })

  expect tab.texts(css(".district.locked")) == names
  expect tab.texts(css(".totals dd"))[2] == "{names.size} of 12"

  // A car is narrower than a pixel here, so this only looks at those that have stuck cars on both
  // sides, where no other can be passing.
  hemmed_in = List
    .filled_by(grid.lane_count / 3, block => block * 3 + 1)
    .filter(id => every side in id - 1..=id + 1 {
      twin.city.gridlock.is_stuck[side] and twin.city.streets.lanes[side].has_car_waiting()
    })
    .map(id => paths.place(id, :straight, 0))
    .filter(car => sidewalks.all(at => (at - car).length() > 15))
  expect hemmed_in.size >= 3
  for car in hemmed_in[..3] {
    stuck = color_on_map(tab, car)
    expect stuck.r > stuck.b + 30 and stuck.b > stuck.g + 15
  }

  on_ring = color_on_map(tab, paths.place(locked[0], :straight, 4))
  expect on_ring.r > 150 and on_ring.r > 2 * on_ring.b

  // It's still paused, so no tick comes along to replace a stale picture.
  tab.click("Start over")
  look(tab)
  expect red_sidewalks(tab) == [] and kind_shown(tab, 0, 0) == :timed
  expect tab.count(css(".district.locked")) == 0 and tab.texts(css(".totals dd"))[2] == "0 of 12"
}

test "the figures and the specks on the map are those of the simulation" {
  set_time_limit(16m)
  tab = open_city()
  twin = pause_with_twin(tab)
  census = twin.census
  expect tab.texts(css(".totals dd"))
    == [census.figures.out.with_commas(), census.figures.arrived.with_commas(), "0 of 12"]
  (started, figures) = (twin.city.streets.started, census.figures)
  expect tab.texts(css(".trips dd"))[1..] == [
    "{(F64(figures.car_ticks) / 6 / F64(started)).to_fixed(1)} s",
    (figures.wanted - started).with_commas(),
  ]
  expect tab.texts(css(".speeds dd")) == Kind.all.map(kind => in_words(census.at_kind(kind)))
  expect tab.texts(css(".district"))
    == District.all.map(place => "{place.title} {in_words(census.in_district(place))}")

  for kind in Kind.all {
    tally = census.at_kind(kind)
    height = (64 - 64 * F64(tally.moving) / F64(tally.cars)).to_fixed(1)
    expect tab.attribute(css("polyline.{kind.name}"), "points")?.ends_with(",{height}") == true
  }

  look(tab)
  for is_moving in [false, true] {
    for at in lone_cars(twin, is_moving)[..8] {
      speck = color_on_map(tab, at)
      expect speck.r > 150 and if is_moving { speck.b > speck.r } else { speck.b < speck.r / 2 }
    }
  }
}

fn in_words(tally: Tally) -> Text { "{(80 * tally.moving / tally.cars + 1) / 2} km/h" }

// The places of cars that have a whole block to themselves, and are moving or standing steadily.
fn lone_cars(world: World, is_moving: Bool) -> List<Vec2> {
  var found = List<Vec2>()
  for id, lane in world.city.streets.lanes {
    block = world.city.streets.lanes[id / 3 * 3..id / 3 * 3 + 3]
    [car] = lane.cars else continue
    if block.sum(each => each.cars.size) > 1 or car.spot > 8 { continue }
    if car.has_moved == is_moving and car.had_moved == is_moving {
      found.push(cars.figure(cars.sprite(car, id), F32(world.progress)).at)
    }
  }

  found
}

test "with the slider at 0 the streets empty, and starting over fills them" {
  set_time_limit(16m)
  tab = open_city()
  expect tab.texts(css("#traffic")) == ["Traffic 100%"] and tab.is_checked("Rising waves")

  tab.type("Traffic", "0")
  expect tab.texts(css("#traffic")) == ["Traffic 0%"] and not tab.is_checked("Rising waves")
  expect becomes_true(3m, () => tab.texts(css(".totals dd"))[0] == "0")
  expect tab.texts(css(".speeds dd")) == ["no cars", "no cars", "no cars"]
  look(tab)

  tab.click("Rising waves")
  tab.click("Start over")
  wait(250ms)
  expect tab.texts(css(".totals dd"))[0] == World().census.figures.out.with_commas()
}

test "the paint and the cars outlast the loss of the GPU" {
  set_time_limit(16m)
  tab = open_city()
  click_on_map(tab, vec2(0, 0))
  point_on_map(tab, vec2(100, 100))
  wait(1s)
  tab.click("Pause")
  totals = tab.texts(css(".totals dd"))
  tab.lose_gpu(missing_for: 1s)
  wait(6s)
  look(tab)
  expect kind_shown(tab, 0, 0) == :sensing and tab.texts(css(".totals dd")) == totals
}

test "the paint outlasts a reload" {
  set_time_limit(16m)
  tab = open_city()
  tab.click("City")
  tab.click(map)
  wait(250ms)
  tab.reload()
  wait(500ms)
  expect tab.texts(css(".speeds dd")).map(text => text == "no cars") == [true, false, true]
}

test "every stroke is kept, whatever happens to the tab between them" {
  set_time_limit(16m)
  tab = open_city()
  var rng = random.new(1), twin = World(), mishaps = List.filled_by(8, i => i % 4)
  rng.shuffle(edit mishaps)
  for mishap in mishaps {
    (id, reach) = (rng.below(grid.junction_count), Reach.all[rng.below(3)])
    kind = Kind.all[(Int(twin.city.junctions[id].kind()) + rng.between(1, 2)) % 3]
    twin.obey(:paint(reach.around(id), kind))
    tab.click(kind_title(kind))
    tab.click(reach.title)
    click_on_map(tab, geometry.center_of(id))
    wait(250ms)

    match mishap {
      0 => tab.reload()
      1 => tab.visit("/?again")
      2 => tab.click("Start over")
      else => tab.lose_gpu(missing_for: 1s)
    }

    wait(3s)
  }

  // A new run's figures depend on every junction's kind.
  twin.obey(:start_over)
  tab.reload()
  wait(500ms)
  expect tab.texts(css(".totals dd"))[..2]
    == [twin.census.figures.out.with_commas(), twin.census.figures.arrived.with_commas()]
}

test "saved paint that doesn't fit is ignored, and full storage doesn't stop the brush" {
  set_time_limit(16m)
  tab = open_city()
  first = tab.texts(css(".totals dd"))
  tab.store(:tab, "painting", `{"kinds":["roundabout"]}`)
  tab.reload()
  wait(500ms)
  expect tab.texts(css(".totals dd")) == first

  tab.set_storage_full(true)
  tab.click("City")
  tab.click(map)
  wait(1s)
  expect tab.texts(css(".speeds dd")).map(text => text == "no cars") == [true, false, true]
}

test "without WebGPU, the page says so, and labels no districts" {
  tab = open_tab("/")
  expect tab.is_visible("This page needs WebGPU.") and tab.count(css(".district")) == 0
}

test "the page fits a phone" {
  set_time_limit(16m)
  tab = open_city()
  tab.resize(360, 740)
  wait(500ms)
  expect not tab.overflows_horizontally(css("html")) and tab.bounding_box(map).width > 330
}
