import test_tabs { css, wait }
import ./visits { map, open_city }

with test_tabs

test "a pinch zooms without painting, and a tap paints" {
  set_time_limit(16m)
  tab = open_city()
  tab.click("City")
  label = css(".district", showing: "Corn Market")
  before = tab.bounding_box(label)

  // The fingers end twice as far apart, on either side of the map's middle.
  tab.finger_down(map, 505, 375)
  tab.finger_down(map, 605, 375, finger: 2)
  tab.finger_move(map, 455, 375)
  tab.finger_move(map, 655, 375, finger: 2)
  tab.finger_up()
  tab.finger_up(finger: 2)
  wait(2s)

  // The label was 120 pixels above the middle.
  expect (before.y - tab.bounding_box(label).y - 120).abs() < 1
  expect not tab.texts(css(".speeds dd")).has("no cars")

  tab.tap(map)
  wait(2s)
  expect tab.texts(css(".speeds dd")).map(text => text == "no cars") == [true, false, true]
}
