import random
import test_tabs { css, wait }
import ./visits { map, open_city }

with test_tabs

test "zooming out under a still pointer moves the close-up to the junction that's now there" {
  set_time_limit(8m)
  tab = open_city()
  for _ in 0..3 { tab.press_in(map, "+") }
  tab.point_at(map, 900, 600)
  tab.press("0")
  wait(250ms)
  expect tab.texts(css(".lens h2")) == ["Roundabouts in Salt Quay"]
}

test "however the view changes, the close-up is what pointing afresh would give" {
  set_time_limit(8m)
  tab = open_city()
  tab.click("Pause")
  tab.press_in(map, "+")
  tab.point_at(map, 300, 200)

  var rng = random.new(1), seen = Set<List<Text>>()
  for _ in 0..30 {
    match rng.below(4) {
      0 => tab.resize(rng.between(1200, 1500), rng.between(700, 900))
      1 => tab.press(["+", "+", "-", "0"][rng.below(4)])
      else => tab.press(["shift+left", "shift+right", "shift+up", "shift+down"][rng.below(4)])
    }

    wait(500ms)
    shown = tab.texts(css(".close-up"))
    tab.point_at(map, 600, 400)
    tab.point_at(map, 300, 200)
    wait(250ms)
    expect tab.texts(css(".close-up")) == shown
    seen.add(shown)
  }

  expect seen.size >= 10
}
