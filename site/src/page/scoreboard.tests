import test_tabs { css, open_tab, wait }
import ./visits { open_city, time_shown }

with test_tabs

test "the city appears at 0:40" {
  tab = open_tab("/")
  expect time_shown(tab) == "0:40"
}

test "a run with no traffic waits at 0:40 while it's paused, and then counts nothing but time" {
  set_time_limit(16m)
  tab = open_city()
  wait(2s)
  tab.click("Pause")
  tab.type("Traffic", "0")
  tab.click("Start over")
  wait(3s)
  expect time_shown(tab) == "0:40"

  tab.click("Play")
  wait(19.75s)
  expect time_shown(tab) == "0:59"
  wait(250ms)
  expect tab.texts(css(".trips dd")) == ["1:00", "–", "0"]
  expect tab.texts(css(".totals dd")) == ["0", "0", "0 of 12"]
}
