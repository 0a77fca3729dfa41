import random
import test_tabs { BrowserTab, css, wait }
import ../brush { Reach }
import ../world { World }
import ./visits { map, open_city }
import ./words { kind_title }

with test_tabs

test "the chart goes on when nothing in the city changes" {
  set_time_limit(16m)
  tab = open_city()
  tab.type("Traffic", "0")
  tab.click("Start over")
  wait(250ms)
  before = tab.attribute(css("figure polygon"), "points")
  wait(2s)
  expect tab.attribute(css("figure polygon"), "points") != before
}

test "a kind's line has a gap for the time that it had no cars" {
  set_time_limit(16m)
  tab = open_city()
  tab.click("City")
  for paint in ["Sensing lights", "Timed lights"] {
    tab.click(paint)
    tab.click(map)
    wait(2s)
  }

  expect tab.count(css("polyline.timed")) == 2
}

// A line for each stretch of seconds in which this kind had cars, for a history of two minutes at
// most.
fn expected_lines(history: [Sample], kind: Kind) -> List<Text> {
  spots = List.filled_by(history.size, second => {
    speed = history[second].speeds[Int(kind)] else return "|"
    "{(F64(second) * 288 / 119).to_fixed(1)},{(64 * (1 - speed / 40)).to_fixed(1)}"
  })

  spots.join(" ").split('|').list().filter(line => not line.is_blank()).map(line => "{line.trim()}")
}

fn drawn_lines(tab: BrowserTab, kind: Kind) -> List<Text> {
  List.filled_by(tab.count(css("polyline.{kind.name}")), i => {
    tab.attribute(css("polyline:nth-child({i + 1} of .{kind.name})"), "points") else ""
  })
}

test "the chart has each second's speeds and no others, whatever the traffic and the paint" {
  set_time_limit(16m)
  tab = open_city()
  var rng = random.new(1), twin = World()
  for round in 0..16 {
    traffic = [0, 0, 20][rng.below(3)]
    tab.type("Traffic", "{traffic}")
    twin.obey(:hold_traffic(traffic))
    if round % 4 == 0 {
      tab.click("Start over")
      twin.obey(:start_over)
    }

    paint = Kind.all[rng.below(3)]
    for target in [kind_title(paint), "City", map] { tab.click(target) }
    twin.obey(:paint(Reach.city.around(0), paint))
    for _ in 0..rng.between(8, 16) {
      wait(250ms)
      twin.advance(0.25)
    }

    for kind in Kind.all {
      expect drawn_lines(tab, kind) == expected_lines(twin.history, kind)
    }

    shade = tab.attribute(css("figure polygon"), "points") else ""
    expect shade.split(' ').list().size == twin.history.size + 2
  }
}
