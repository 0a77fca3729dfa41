import json
import test_tabs { BrowserTab, wait }
import ../made_up { logbook_of, steady_run }
import ../painting { Painting }
import ../rules/grid
import ../rules/junction { Kind }
import ../run { Setup }
import ../world { World }
import ./visits { is_asking, map, open_city, painted, play_until }

with test_tabs

fn saved_book(tab: BrowserTab) -> Logbook { json.decode<Logbook>(tab.stored(:tab, "runs") else "") }

test "starting over saves the run just as it was, once it has reached 0:50" {
  set_time_limit(16m)
  tab = open_city()
  for time in ["0:49", "0:50"] {
    play_until(tab, time)
    tab.click("Start over")
    wait(250ms)
  }

  var twin = World()
  while twin.run.seconds < 50 { twin.advance(0.25) }
  expect saved_book(tab).runs.map(kept => (kept.number, kept.run)) == [(1, twin.run)]
}

// This goes by what's left afterwards, and not by the rule for keeping runs.
test "running again asks exactly when the city's layout would be gone" {
  set_time_limit(64m)  // It warms up some forty cities.
  tab = open_city()
  layout = Painting { kinds: List.filled(grid.junction_count, Kind.sensing) }

  // An x is a kept run that began with the layout that's about to be painted.
  for (kept, number) in [("-----", 3), ("x----", 3), ("x----", 1), ("x---", 3), ("----x", 3)] {
    firsts = kept.bytes.map(mark => if mark == 'x' { layout } else { Painting.first() })
    logbook =
      logbook_of(firsts.map(painting => steady_run(50, setup: Setup { painting, held_traffic: 0 })))
    for is_long_enough in [false, true] {
      for has_frame_since_paint in [false, true] {
        tab.store(:tab, "runs", json.encode(logbook))
        tab.store(:tab, "painting", none)
        tab.reload()
        wait(500ms)
        if is_long_enough { play_until(tab, "0:50") }
        for target in ["Sensing lights", "City", map] { tab.click(target) }
        if has_frame_since_paint { wait(250ms) }

        for target in ["Compare runs", "Run again: run {number}"] { tab.click(target) }
        wait(250ms)
        has_asked = is_asking(tab)
        if has_asked { tab.click("Run again anyway") }

        expect painted(tab) == firsts[number - 1]
        left = saved_book(tab).runs.map(each => each.run.setup.painting) + [painted(tab)]
        expect has_asked == not left.has(layout)
      }
    }
  }
}
