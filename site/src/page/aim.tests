import random
import test_tabs { css, wait }
import ../painting { Painting }
import ./visits { map, open_city, painted }

with test_tabs

test "zooming out under a still pointer moves the close-up to the junction that's now there" {
  set_time_limit(16m)
  tab = open_city()
  for _ in 0..3 { tab.press_in(map, "+") }
  tab.point_at(map, 900, 600)
  tab.press("0")
  wait(250ms)
  expect tab.texts(css(".lens h2")) == ["Roundabouts in Salt Quay"]
}

test "the wheel zooms in on the junction under the pointer, and paints nothing" {
  set_time_limit(16m)
  tab = open_city()
  for target in ["Pause", "City"] { tab.click(target) }

  // A test can only turn the wheel at the middle of the map.
  tab.hover(map)
  wait(250ms)
  (labels, close_up) = (tab.bounding_boxes(css(".district")), tab.texts(css(".close-up")))
  expect close_up[0].contains("Timed lights in Lantern Hill") and tab.is_disabled("Zoom out")

  tab.scroll_by(map, 0, -300)
  wait(250ms)
  expect tab.bounding_boxes(css(".district")) != labels and not tab.is_disabled("Zoom out")
  expect tab.texts(css(".close-up")) == close_up

  tab.click("Show all")
  expect painted(tab) == Painting.first() and tab.is_disabled("Undo")
  expect tab.bounding_boxes(css(".district")) == labels
}

test "however the view changes, the close-up is what pointing afresh would give" {
  set_time_limit(16m)
  tab = open_city()
  tab.click("Pause")
  tab.press_in(map, "+")
  tab.point_at(map, 300, 200)

  var rng = random.new(1), seen = Set<List<Text>>()
  for _ in 0..30 {
    match rng.below(4) {
      0 => tab.resize(rng.between(1200, 1500), rng.between(700, 900))
      1 => tab.press(["+", "+", "-", "0"][rng.below(4)])
      else => tab.press(["shift+left", "shift+right", "shift+up", "shift+down"][rng.below(4)])
    }

    wait(500ms)
    shown = tab.texts(css(".close-up"))
    tab.point_at(map, 600, 400)
    tab.point_at(map, 300, 200)
    wait(250ms)
    expect tab.texts(css(".close-up")) == shown
    seen.add(shown)
  }

  expect seen.size >= 10
}
