import test_tabs { BoundingBox, BrowserTab, becomes_true, css, wait }
import ../painting { Painting }
import ../rules/junction { Kind }
import ./toolbar
import ./visits { color_on_map, counts, look, map, open_city, painted }

with test_tabs

test "the labels of twelve locked districts are on the map, and clear of each other" {
  set_time_limit(16m)
  tab = open_city()
  tab.type("Traffic", "150")
  for target in ["Timed lights", "City", map, "Start over", "Fast"] { tab.click(target) }
  expect becomes_true(2m, () => tab.count(css(".district.locked")) == 12)
  tab.click("Pause")

  // The last ring's toast mustn't lie over the comparison.
  expect tab.is_visible(css(".toast"))
  tab.click("Compare runs")
  expect not tab.is_visible(css(".toast"))
  tab.click("Close")

  for (width, height) in [
    (1366, 800), (390, 844), (1130, 800), (910, 800), (1366, 620), (1366, 480),
  ] {
    tab.resize(width, height)
    wait(500ms)
    (frame, labels) = (tab.bounding_box(map), tab.bounding_boxes(css(".district.locked")))
    for i, label in labels {
      expect frame.x <= label.x and label.x + label.width <= frame.x + frame.width
      expect label.overlaps(frame)

      // A later time has another digit.
      wider = BoundingBox { ..label, x: label.x - 8, width: label.width + 16 }
      expect not labels[..i].any(other => other.overlaps(wider))
    }
  }
}

// In pixels from the map's top left corner.
fn box_on_map(tab: BrowserTab, target: Str) -> BoundingBox {
  (frame, box) = (tab.bounding_box(map), tab.bounding_box(target))
  BoundingBox { ..box, x: box.x - frame.x, y: box.y - frame.y }
}

fn tap_name(tab: BrowserTab, place: District) {
  name = box_on_map(tab, css(".district b", text: place.title))
  tab.finger_down(map, name.x + name.width / 2, name.y + name.height / 2)
  tab.finger_up()
}

fn repainted(take painting: Painting, place: District, kind: Kind) -> Painting {
  for id in place.junctions() { painting.kinds[id] = kind }
  painting
}

test "on a phone, a tap on a district's name repaints that district and no other" {
  set_time_limit(16m)
  tab = open_city(has_touch: true)
  tab.resize(390, 844)
  wait(500ms)
  for target in ["Pause", "District", "Timed lights"] { tab.tap(target) }
  tap_name(tab, :corn_market)
  expect counts(tab) == [360, 288, 216]

  for place in District.all {
    for kind in Kind.all.filter(kind => Int(kind) != Int(place) % 3) {
      for target in ["Undo", toolbar.title(kind)] { tab.tap(target) }
      tap_name(tab, place)
      expect painted(tab) == repainted(Painting.first(), place, kind)
    }
  }
}

test "at the top edge of a locked district's label, the brush outlines that district and paints it" {
  set_time_limit(16m)
  tab = open_city()
  label = css(".district.locked", showing: "Lantern Hill")
  tab.click("Fast")
  expect becomes_true(2m, () => tab.count(label) == 1)
  for target in ["Pause", "District", "Sensing lights"] { tab.click(target) }
  box = box_on_map(tab, label)
  tab.point_at(map, box.x + box.width / 2, box.y)
  look(tab)

  // These are on the north side of Clockhouse, and the south side of Lantern Hill.
  outlined = [-7.5, 232.5].map(y => color_on_map(tab, vec2(290, F32(y))).g > 170)
  expect outlined == [false, true]
  tab.pointer_down()
  tab.pointer_up()
  expect counts(tab) == [216, 360, 288]
}
