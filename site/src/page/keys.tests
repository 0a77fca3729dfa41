import random
import test_tabs { css, open_tab, wait }
import ../brush { Reach }
import ../rules/district { District }
import ../scene/geometry
import ./visits { click_on_map, map, open_city }

with test_tabs

test "keys choose a paint, and pause" {
  tab = open_tab("/")
  tab.press("r")
  tab.press("p")
  expect tab.texts(css(".paint[aria-pressed=true]")) == ["Roundabouts"]
  expect tab.attribute("Pause", "aria-pressed") == "true"
  tab.press("p")
  expect tab.attribute("Play", "aria-pressed") == "true"
}

test "the keyboard alone can watch a junction, and paint it" {
  set_time_limit(16m)
  tab = open_city()
  for _ in 0..5 { tab.press_in(map, "left") }
  wait(250ms)
  expect tab.texts(css(".lens h2")) == ["Timed lights in Northgate"]

  tab.press("r")
  tab.press("enter")
  wait(250ms)
  expect tab.texts(css(".lens h2")) == ["Roundabouts in Northgate"]
}

test "keys and a mouse paint, watch and ride from any junction alike, with each brush" {
  set_time_limit(64m)  // It plays in two tabs, and walks across the city by its arrows.
  by_mouse = open_city()
  by_mouse.click("Pause")
  by_keys = open_city(browser: "keys")
  by_keys.press("p")

  var rng = random.new(1), at = District.old_town.junction_at(4, 4)
  for size in Reach.all.reversed() {
    for paint_key in ["t", "s", "r", "m"] {
      to = rng.below(grid.junction_count)
      by_mouse.press(paint_key)
      by_mouse.click(size.title)
      click_on_map(by_mouse, geometry.center_of(to))

      by_keys.press(paint_key)
      by_keys.press_in(size.title, "enter")
      (across, down) = (grid.column_of(to) - grid.column_of(at), grid.row_of(to) - grid.row_of(at))
      for _ in 0..across.abs() {
        by_keys.press_in(map, if across > 0 { "right" } else { "left" })
      }

      for _ in 0..down.abs() {
        by_keys.press_in(map, if down > 0 { "down" } else { "up" })
      }

      by_keys.press_in(map, "enter")
      at = to

      wait(250ms)
      expect by_keys.texts(css(".close-up")) == by_mouse.texts(css(".close-up"))
    }
  }

  // A new run's figures depend on every junction's kind.
  for button in ["Ride along", "Start over"] {
    by_mouse.click(button)
    by_keys.press_in(button, "enter")
    wait(250ms)
    expect by_keys.texts(css("aside")) == by_mouse.texts(css("aside"))
  }
}
