import json
import test_tabs { wait }
import ../world { World }
import ./visits { open_city, play_until }

with test_tabs

test "starting over saves the run just as it was, once it has reached 0:50" {
  set_time_limit(8m)
  tab = open_city()
  for time in ["0:49", "0:50"] {
    play_until(tab, time)
    tab.click("Start over")
    wait(250ms)
  }

  var twin = World()
  while twin.run.seconds < 50 { twin.advance(0.25) }
  saved = json.decode<Logbook>(tab.stored(:tab, "runs") else "")
  expect saved.runs.map(kept => (kept.number, kept.run)) == [(1, twin.run)]
}
