import test_tabs { BrowserTab, css, wait }
import ../painting { Painting }
import ../rules/district { District }
import ./visits { counts, kind_shown, look, map, open_city, paint, painted, play_until, point_in }

with test_tabs

fn open_paused() -> BrowserTab {
  tab = open_city()
  tab.click("Pause")
  tab
}

fn paint_city(tab: BrowserTab, kind: Kind) { paint(tab, :city, kind, [:old_town]) }

test "Undo brings back the opening layout, on the roofs too, and is disabled before and after" {
  set_time_limit(16m)
  tab = open_paused()
  figures = tab.texts(css(".trips dd, .totals dd"))
  tab.press("ctrl+z")
  expect painted(tab) == Painting.first() and tab.is_disabled("Undo")

  paint_city(tab, :sensing)
  expect counts(tab) == [0, 864, 0] and not tab.is_disabled("Undo")
  tab.click("Undo")
  look(tab)
  expect [kind_shown(tab, 0, 0), kind_shown(tab, 9, 0), kind_shown(tab, 18, 0)]
    == [:timed, :sensing, :roundabout]
  expect painted(tab) == Painting.first() and tab.is_disabled("Undo")
  expect tab.texts(css(".trips dd, .totals dd")) == figures

  // The focus was on the button as it was disabled, which mustn't deafen the shortcuts.
  tab.press("r")
  expect tab.texts(css(".paint[aria-pressed=true]")) == ["Roundabouts"]
}

test "a whole drag is one stroke, and strokes are undone from the latest back" {
  set_time_limit(16m)
  tab = open_paused()
  paint(tab, :district, :roundabout, [:northgate, :old_town, :clockhouse])
  expect counts(tab) == [216, 216, 432]
  paint_city(tab, :timed)
  tab.click("Undo")
  expect counts(tab) == [216, 216, 432]

  tab.press_in("Traffic", "meta+z")
  expect painted(tab) == Painting.first()
}

test "a stroke that changes nothing doesn't count" {
  set_time_limit(16m)
  tab = open_paused()
  for place in [District.northgate, District.old_town] { paint(tab, :district, :sensing, [place]) }
  expect counts(tab) == [216, 360, 288]
  tab.click("Undo")
  expect painted(tab) == Painting.first() and tab.is_disabled("Undo")
}

test "by keyboard alone, each Enter is a stroke, and the latest twenty can be undone" {
  set_time_limit(16m)
  tab = open_city()
  for key in ["p", "r"] { tab.press(key) }
  tab.press_in("One", "enter")
  for _ in 0..5 { tab.press_in(map, "left") }
  for (arrow, times) in [("left", 8), ("up", 1), ("right", 8), ("up", 1), ("left", 3)] {
    for _ in 0..times {
      tab.press("enter")
      tab.press(arrow)
    }
  }

  expect counts(tab) == [267, 288, 309]
  for _ in 0..21 { tab.press("ctrl+z") }
  expect counts(tab) == [287, 288, 289] and tab.is_disabled("Undo")
  expect painted(tab).kinds[District.northgate.junction_at(8, 4)] == :roundabout
}

test "a run with an undone slip has the figures of one that was left alone, but says it changed" {
  set_time_limit(16m)
  tab = open_city()
  play_until(tab, "1:00")
  paint_city(tab, :roundabout)
  tab.click("Undo")
  play_until(tab, "2:00")
  tab.click("Compare runs")
  row = tab.texts(css(".runs tbody tr"))[0]
  expect row.starts_with("This run waves changed at 1:00 119,956 115 45,515 26,106 48,220 29.9 s")
  expect row.ends_with("Larkfield at 1:46")
}

test "a reload, starting over and running again keep the paint, and leave nothing to undo" {
  set_time_limit(64m)  // It warms up four cities.
  tab = open_paused()
  paint(tab, :district, :sensing, [:northgate])
  paint_city(tab, :roundabout)
  tab.click("Undo")
  wait(250ms)
  tab.reload()
  wait(500ms)
  expect counts(tab) == [216, 360, 288] and tab.is_disabled("Undo")

  play_until(tab, "0:50")
  paint_city(tab, :timed)
  tab.click("Start over")
  tab.press("ctrl+z")
  expect counts(tab) == [864, 0, 0] and tab.is_disabled("Undo")

  kept = tab.stored(:tab, "runs")
  for kind in [Kind.sensing, Kind.roundabout] { paint_city(tab, kind) }
  tab.click("Undo")
  expect counts(tab) == [0, 864, 0] and kept is not none and tab.stored(:tab, "runs") == kept

  for target in ["Compare runs", "Run again: run 1", "Run again anyway", "Close"] {
    tab.click(target)
  }

  expect counts(tab) == [216, 360, 288] and tab.is_disabled("Undo")
}

test "Undo ends a drag, which then neither paints nor moves the map" {
  set_time_limit(16m)
  tab = open_city()
  for target in ["District", "Roundabouts"] { tab.click(target) }
  tab.press_in(map, "+")
  wait(250ms)
  label = tab.bounding_box(css(".district", showing: "Corn Market"))

  // No frame comes between the paint and the shortcut.
  point_in(tab, :corn_market)
  tab.pointer_down()
  point_in(tab, :lantern_hill)
  tab.press("ctrl+z")
  expect painted(tab) == Painting.first()

  point_in(tab, :foundry)
  tab.pointer_up()
  expect painted(tab) == Painting.first() and tab.is_disabled("Undo")
  expect tab.bounding_box(css(".district", showing: "Corn Market")).y == label.y

  paint_city(tab, :timed)
  expect counts(tab) == [864, 0, 0]
}

test "in a drag that has changed nothing yet, Undo takes back the stroke before it" {
  set_time_limit(16m)
  tab = open_paused()
  paint(tab, :district, :roundabout, [:northgate])
  point_in(tab, :clockhouse)
  tab.pointer_down()
  tab.press("ctrl+z")
  point_in(tab, :old_town)
  tab.pointer_up()
  expect painted(tab) == Painting.first() and tab.is_disabled("Undo")
}

test "with nothing to take back a drag goes on, and an Enter that's in it or held is no new stroke" {
  set_time_limit(16m)
  tab = open_paused()
  for target in ["District", "Roundabouts"] { tab.click(target) }
  point_in(tab, :clockhouse)
  tab.pointer_down()
  wait(250ms)
  tab.press("ctrl+z")
  point_in(tab, :old_town)
  tab.press_in(map, "enter")
  point_in(tab, :northgate)
  tab.pointer_up()
  expect counts(tab) == [216, 216, 432]

  point_in(tab, :larkfield)
  tab.key_down("enter")
  point_in(tab, :eastwick)
  tab.key_repeat("enter")
  tab.key_up("enter")
  expect counts(tab) == [144, 144, 576]

  tab.press("ctrl+z")
  expect counts(tab) == [216, 216, 432]
  tab.press("ctrl+z")
  expect painted(tab) == Painting.first()
}

test "the button is in view and covers nothing, and one tap takes back a finger's drag" {
  set_time_limit(16m)
  tab = open_city(has_touch: true)
  for (width, height) in [(1366, 800), (390, 844)] {
    tab.resize(width, height)
    wait(500ms)
    box = tab.bounding_box("Undo")
    expect box.x >= 0 and box.x + box.width <= F64(width)
    expect box.y >= 0 and box.y + box.height <= F64(height)
    others = tab.bounding_boxes(css("button, small, header, aside, .map, .key"))
    expect others.count(other => other.overlaps(box)) == 1
  }

  for target in ["Pause", "District", "Roundabouts"] { tab.tap(target) }
  tab.finger_down(map, 50, 60)
  for x in [100, 150, 240] {
    tab.finger_move(map, F64(x), 60)
    wait(250ms)
  }

  tab.finger_up()
  expect counts(tab) == [216, 216, 432]
  tab.tap("Undo")
  expect painted(tab) == Painting.first() and tab.is_disabled("Undo")
}
