import shading { Vec2, vec2 }
import test_tabs { BrowserTab, TestColor, becomes_true, css, open_blank_tab, open_tab, wait }
import ./rules/grid
import ./rules/junction { Kind }
import ./scene/layout
import ./scene/paths
import ./world { World }

with test_tabs

const map = css("#map")

// The GPU is slow in a test, so it only draws for `look`.
fn open_city() -> BrowserTab {
  tab = open_blank_tab()
  tab.add_gpu()
  tab.set_frame_rate(4)
  tab.visit("/")
  tab.set_gpu_drawing(false)
  usual = tab.bounding_box(map)
  tab.resize(
    (1280 + 1110 - usual.width).to_int_clamped(),
    (800 + 750 - usual.height).to_int_clamped(),
  )
  wait(500ms)
  tab
}

fn look(tab: BrowserTab) {
  tab.set_gpu_drawing(true)
  wait(250ms)
  tab.set_gpu_drawing(false)
}

// Before any zoom, the whole city fits at two pixels to a unit, with a margin of 15 units.
fn color_on_map(tab: BrowserTab, at: Vec2) -> TestColor {
  tab.color_at(map, F64(at.x + 15) * 2, F64(at.y + 15) * 2)
}

fn point_on_map(tab: BrowserTab, at: Vec2) {
  tab.point_at(map, F64(at.x + 15) * 2, F64(at.y + 15) * 2)
}

fn is_red(color: TestColor) -> Bool { color.r > 230 and color.g < 110 and color.b < 110 }

// Goes by the color of the roof to the junction's southeast.
fn kind_shown(tab: BrowserTab, column: F32, row: F32) -> Kind? {
  roof = color_on_map(tab, vec2(column, row) * 15 + 4)
  if roof.g > roof.r + 20 and roof.g >= roof.b { return :sensing }
  if roof.b > roof.g + 20 and roof.r > roof.g { return :roundabout }
  if roof.r < roof.g < roof.b < roof.r + 30 and roof.b > 40 { :timed } else { none }
}

test "the map shows each junction's kind, and a drag repaints those under it" {
  set_time_limit(240s)
  tab = open_city()
  look(tab)
  (sea, street) = (color_on_map(tab, vec2(-8, 100)), color_on_map(tab, vec2(7, -1)))
  expect sea.b > sea.r + 25 and street.b < 40
  expect [kind_shown(tab, 0, 0), kind_shown(tab, 9, 0), kind_shown(tab, 18, 0)]
    == [:timed, :sensing, :roundabout]

  tab.click("Roundabouts")
  point_on_map(tab, vec2(15, 60))
  tab.pointer_down()
  point_on_map(tab, vec2(60, 60))
  tab.pointer_up()
  point_on_map(tab, vec2(180, 60))
  look(tab)
  expect [kind_shown(tab, 1, 3), kind_shown(tab, 5, 5)] == [:roundabout, :roundabout]
  expect [kind_shown(tab, 0, 2), kind_shown(tab, 6, 5)] == [:timed, :timed]

  // Hovering outlines the brush, and paints nothing.
  expect color_on_map(tab, vec2(187, 37.5)).b > 200 and kind_shown(tab, 9, 4) == :sensing
}

test "each block of a ring is outlined in red once it has locked, and not before" {
  set_time_limit(240s)

  // The page's city has the same seed as this one, and so gets the same rings.
  var twin = World()
  for _ in 0..4 * 110 { twin.advance(0.25) }
  locked = twin.city.gridlock.rings.flat_map(ring => ring)
  sidewalks = locked.map(id => {
    forward = layout.forward(grid.movement_of(id).heading)
    layout.center_of(grid.junction_of(id)) - forward * 7.5 + layout.right_of(forward) * 2.6
  })

  tab = open_city()
  opened = Clock.now()
  look(tab)
  expect sidewalks.size >= 4 and not sidewalks.any(at => is_red(color_on_map(tab, at)))

  expect becomes_true(110s, () => tab.has_text(css("body"), "has locked solid."))
  wait(113s - (Clock.now() - opened))
  look(tab)
  expect sidewalks.all(at => is_red(color_on_map(tab, at)))

  names = twin.census.locked.map(place => "{place.title} locked")
  expect tab.texts(css(".district.locked")) == names
  expect tab.texts(css(".totals dd"))[2] == "{names.size} of 12"

  // A car is narrower than a pixel here, so this only looks at those that have stuck cars on both
  // sides, where no other can be passing.
  hemmed_in = List
    .filled_by(grid.lane_count / 3, block => block * 3 + 1)
    .filter(id => every side in id - 1..=id + 1 {
      twin.city.gridlock.is_stuck[side] and twin.city.streets.lanes[side].has_car_waiting()
    })
    .map(id => paths.place(id, :straight, 0))
    .filter(car => sidewalks.all(at => (at - car).length() > 15))
  expect hemmed_in.size >= 3
  for car in hemmed_in[..3] {
    stuck = color_on_map(tab, car)
    expect stuck.r > stuck.b + 30 and stuck.b > stuck.g + 15
  }

  on_ring = color_on_map(tab, paths.place(locked[0], :straight, 4))
  expect on_ring.r > 150 and on_ring.r > 2 * on_ring.b
}

test "without WebGPU, the page says so" {
  expect open_tab("/").is_visible("This page needs WebGPU.")
}
