import shading { Vec2 }
import test_tabs { BrowserTab, TestColor, css, open_blank_tab, open_tab, wait }
import ./rules/grid
import ./scene/layout
import ./scene/paths

with test_tabs

const map = css("#map")

// In this window the whole city fits at two pixels to a unit, with a margin of 12 units. The GPU
// is slow in a test, so it only draws for `look`.
fn open_city() -> BrowserTab {
  tab = open_blank_tab()
  tab.add_gpu()
  tab.resize(1098, 738)
  tab.set_frame_rate(4)
  tab.visit("/")
  tab.set_gpu_drawing(false)
  wait(250ms)
  tab
}

fn look(tab: BrowserTab) {
  tab.set_gpu_drawing(true)
  wait(250ms)
  tab.set_gpu_drawing(false)
}

fn color_on_map(tab: BrowserTab, at: Vec2) -> TestColor {
  tab.color_at(map, F64(at.x + 12) * 2, F64(at.y + 12) * 2)
}

fn is_red(color: TestColor) -> Bool { color.r > 230 and color.g < 110 and color.b < 110 }

test "the map has water, streets, and roofs in the color of their junction's kind" {
  set_time_limit(120s)
  tab = open_city()
  look(tab)
  (sea, street) = (color_on_map(tab, vec2(-8, 100)), color_on_map(tab, vec2(7, -1)))
  expect sea.b > sea.r + 25 and street.b < 40

  (timed, sensing, roundabout) = (
    color_on_map(tab, vec2(4, 4)),
    color_on_map(tab, vec2(139, 4)),
    color_on_map(tab, vec2(274, 4)),
  )
  expect timed.r < timed.g < timed.b < timed.r + 30
    and sensing.g > sensing.r + 20
    and roundabout.b > roundabout.g + 20
}

test "each block of a ring is outlined in red once it has locked, and not before" {
  set_time_limit(240s)

  // The page's city has the same seed as this one, and so gets the same rings.
  var twin = World()
  for _ in 0..4 * 90 { twin.advance(0.25) }
  locked = twin.city.gridlock.rings.flat_map(ring => ring)
  sidewalks = locked.map(id => {
    forward = layout.forward(grid.movement_of(id).heading)
    layout.center_of(grid.junction_of(id)) - forward * 7.5 + layout.right_of(forward) * 2.6
  })

  tab = open_city()
  look(tab)
  expect sidewalks.size >= 4 and not sidewalks.any(at => is_red(color_on_map(tab, at)))

  wait(93s)
  look(tab)
  expect sidewalks.all(at => is_red(color_on_map(tab, at)))

  // A car is narrower than a pixel here, so these go by hue and not by brightness.
  for id in 0..grid.lane_count by 23 {
    if not twin.city.gridlock.is_stuck[id] or not twin.city.streets.lanes[id].is_full() { continue }
    if sidewalks.any(at => (at - paths.place(id, :straight, 4)).length() < 12) { continue }
    stuck = color_on_map(tab, paths.place(id, :straight, 4))
    expect stuck.r > stuck.b + 30 and stuck.b > stuck.g + 15
  }

  for id in locked {
    on_ring = color_on_map(tab, paths.place(id, :straight, 4))
    expect on_ring.r > 3 * on_ring.b
  }
}

test "without WebGPU, the page says so" {
  expect open_tab("/").is_visible("This page needs WebGPU.")
}
