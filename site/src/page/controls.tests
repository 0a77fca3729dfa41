import random
import test_tabs { css, open_tab, wait }
import ./visits { map, open_city }

with test_tabs

test "keys choose a paint, and pause" {
  tab = open_tab("/")
  tab.press("r")
  tab.press("p")
  expect tab.texts(css(".paint[aria-pressed=true]")) == ["Roundabouts"]
  expect tab.attribute("Pause", "aria-pressed") == "true"
  tab.press("p")
  expect tab.attribute("Play", "aria-pressed") == "true"
}

test "the keyboard alone can watch a junction, and paint it" {
  set_time_limit(8m)
  tab = open_city()
  for _ in 0..5 { tab.press_in(map, "left") }
  wait(250ms)
  expect tab.texts(css(".lens h2")) == ["Timed lights in Northgate"]

  tab.press("r")
  tab.press("enter")
  wait(250ms)
  expect tab.texts(css(".lens h2")) == ["Roundabouts in Northgate"]
}

test "a pinch zooms without painting, and a tap paints" {
  set_time_limit(8m)
  tab = open_city()
  tab.click("City")
  label = css(".district", showing: "Corn Market")
  before = tab.bounding_box(label)

  // The fingers end twice as far apart, on either side of the map's middle.
  tab.finger_down(map, 505, 375)
  tab.finger_down(map, 605, 375, finger: 2)
  tab.finger_move(map, 455, 375)
  tab.finger_move(map, 655, 375, finger: 2)
  tab.finger_up()
  tab.finger_up(finger: 2)
  wait(2s)

  // The label was 120 pixels above the middle.
  expect (before.y - tab.bounding_box(label).y - 120).abs() < 1
  expect not tab.texts(css(".speeds dd")).has("no cars")

  tab.tap(map)
  wait(2s)
  expect tab.texts(css(".speeds dd")).map(text => text == "no cars") == [true, false, true]
}

test "zooming out under a still pointer moves the close-up to the junction that's now there" {
  set_time_limit(8m)
  tab = open_city()
  for _ in 0..3 { tab.press_in(map, "+") }
  tab.point_at(map, 900, 600)
  tab.press("0")
  wait(250ms)
  expect tab.texts(css(".lens h2")) == ["Roundabouts in Salt Quay"]
}

test "however the view changes, the close-up is what pointing afresh would give" {
  set_time_limit(8m)
  tab = open_city()
  tab.click("Pause")
  tab.press_in(map, "+")
  tab.point_at(map, 300, 200)

  var rng = random.new(1), seen = Set<List<Text>>()
  for _ in 0..30 {
    match rng.below(4) {
      0 => tab.resize(rng.between(1200, 1500), rng.between(700, 900))
      1 => tab.press(["+", "+", "-", "0"][rng.below(4)])
      else => tab.press(["shift+left", "shift+right", "shift+up", "shift+down"][rng.below(4)])
    }

    wait(500ms)
    shown = tab.texts(css(".close-up"))
    tab.point_at(map, 600, 400)
    tab.point_at(map, 300, 200)
    wait(250ms)
    expect tab.texts(css(".close-up")) == shown
    seen.add(shown)
  }

  expect seen.size >= 10
}

test "the page fits a phone" {
  set_time_limit(8m)
  tab = open_city()
  tab.resize(360, 740)
  wait(500ms)
  expect not tab.overflows_horizontally(css("html")) and tab.bounding_box(map).width > 330
}
