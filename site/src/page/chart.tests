import test_tabs { css, wait }
import ./visits { map, open_city }

with test_tabs

test "the chart goes on when nothing in the city changes" {
  set_time_limit(8m)
  tab = open_city()
  tab.type("Traffic", "0")
  tab.click("Start over")
  wait(250ms)
  before = tab.attribute(css("figure polygon"), "points")
  wait(2s)
  expect tab.attribute(css("figure polygon"), "points") != before
}

test "a kind's line has a gap for the time that it had no cars" {
  set_time_limit(8m)
  tab = open_city()
  tab.click("City")
  for paint in ["Sensing lights", "Timed lights"] {
    tab.click(paint)
    tab.click(map)
    wait(2s)
  }

  expect tab.count(css("polyline.timed")) == 2
}
