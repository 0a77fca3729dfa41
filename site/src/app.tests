import shading { Vec2 }
import test_tabs { BrowserTab, TestColor, css, open_blank_tab, open_tab, wait }

with test_tabs

const map = css("#map")

// In this window the whole city fits at two pixels to a unit, with a margin of 12 units.
fn open_city() -> BrowserTab {
  tab = open_blank_tab()
  tab.add_gpu()
  tab.resize(1098, 738)
  tab.set_frame_rate(10)
  tab.visit("/")
  wait(200ms)
  tab
}

fn color_on_map(tab: BrowserTab, at: Vec2) -> TestColor {
  tab.color_at(map, F64(at.x + 12) * 2, F64(at.y + 12) * 2)
}

test "the map has water, streets, and roofs in the color of their junction's kind" {
  tab = open_city()
  (sea, street) = (color_on_map(tab, vec2(-8, 100)), color_on_map(tab, vec2(7, 1)))
  expect sea.b > sea.r + 25 and street.b < 40

  (timed, sensing, roundabout) = (
    color_on_map(tab, vec2(4, 4)),
    color_on_map(tab, vec2(139, 4)),
    color_on_map(tab, vec2(274, 4)),
  )
  expect timed.r > timed.b + 10 and sensing.g > sensing.r + 20 and roundabout.b > roundabout.g + 20
}

test "without WebGPU, the page says so" {
  expect open_tab("/").is_visible("This page needs WebGPU.")
}
