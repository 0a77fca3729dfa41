import test_tabs { BoundingBox, BrowserTab, becomes_true, css, open_tab, wait }
import ../brush { Reach }
import ../painting { Painting }
import ../rules/junction { Kind }
import ./visits { color_on_map, counts, drag_through, look, map, open_city, painted }
import ./words { kind_title }

with test_tabs

// Each label is on the map, and clear of the others, by `margin` pixels at its sides.
fn expect_labels_in_place(tab: BrowserTab, margin: F64 = 0.0) {
  (frame, labels) = (tab.bounding_box(map), tab.bounding_boxes(css(".district")))
  for i, label in labels {
    expect frame.x <= label.x and label.x + label.width <= frame.x + frame.width
    wider = BoundingBox { ..label, x: label.x - margin, width: label.width + 2 * margin }
    expect label.overlaps(frame) and not labels[..i].any(other => other.overlaps(wider))
  }
}

fn lock_every_district(tab: BrowserTab) {
  tab.type("Traffic", "150")
  for target in ["Timed lights", "City", map, "Start over", "Fast"] { tab.click(target) }
  expect becomes_true(2m, () => tab.count(css(".district.locked")) == 12)
}

test "each label that shows is on the map and clear of the others, with a GPU or without" {
  set_time_limit(16m)
  has_gpu = each(true, false)
  tab = if has_gpu { open_city() } else { open_tab("/") }
  for (width, height) in [(1280, 800), (1920, 1080), (1024, 600), (768, 1024), (390, 800)] {
    tab.resize(width, height)
    wait(500ms)
    expect tab.count(css(".district")) == if has_gpu { 12 } else { 0 }
    if has_gpu { expect_labels_in_place(tab) }
  }
}

test "the labels of twelve locked districts are on the map, and clear of each other" {
  set_time_limit(16m)
  tab = open_city()
  lock_every_district(tab)
  tab.click("Pause")

  // The last ring's toast mustn't lie over the comparison.
  expect tab.is_visible(css(".toast"))
  tab.click("Compare runs")
  expect not tab.is_visible(css(".toast"))
  tab.click("Close")

  for (width, height) in [
    (1366, 800), (390, 844), (1130, 800), (910, 800), (1366, 620), (1366, 480),
  ] {
    tab.resize(width, height)
    wait(500ms)

    // A later time has another digit.
    expect_labels_in_place(tab, margin: 8)
  }
}

// In pixels from the map's top left corner.
fn box_on_map(tab: BrowserTab, target: Str) -> BoundingBox {
  (frame, box) = (tab.bounding_box(map), tab.bounding_box(target))
  BoundingBox { ..box, x: box.x - frame.x, y: box.y - frame.y }
}

type Hand = mouse | finger | drag | enter

// A drag goes on sideways, to `drag_to`.
fn paint_at(tab: BrowserTab, hand: Hand, x: F64, y: F64, drag_to: F64 = 0.0) {
  match hand {
    :mouse => drag_through(tab, [(x, y)])
    :drag => drag_through(tab, [(x, y), (drag_to, y)])
    :finger => {
      tab.finger_down(map, x, y)
      tab.finger_up()
    }
    :enter => {
      tab.point_at(map, x, y)
      tab.press_in(map, "enter")
    }
  }
}

fn tap_name(tab: BrowserTab, place: District) {
  name = box_on_map(tab, css(".district b", text: place.title))
  paint_at(tab, :finger, name.x + name.width / 2, name.y + name.height / 2)
}

fn repainted(take painting: Painting, place: District, kind: Kind) -> Painting {
  for id in place.junctions() { painting.kinds[id] = kind }
  painting
}

test "on a phone, a tap on a district's name repaints that district and no other" {
  set_time_limit(16m)
  tab = open_city(has_touch: true)
  tab.resize(390, 844)
  wait(500ms)
  for target in ["Pause", "District", "Timed lights"] { tab.tap(target) }
  tap_name(tab, :corn_market)
  expect counts(tab) == [360, 288, 216]

  for place in District.all {
    for kind in Kind.all.filter(kind => Int(kind) != Int(place) % 3) {
      for target in ["Undo", kind_title(kind)] { tab.tap(target) }
      tap_name(tab, place)
      expect painted(tab) == repainted(Painting.first(), place, kind)
    }
  }
}

test "at the top edge of a locked district's label, the brush outlines that district and paints it" {
  set_time_limit(16m)
  tab = open_city()
  label = css(".district.locked", showing: "Lantern Hill")
  tab.click("Fast")
  expect becomes_true(2m, () => tab.count(label) == 1)
  for target in ["Pause", "District", "Sensing lights"] { tab.click(target) }
  box = box_on_map(tab, label)
  tab.point_at(map, box.x + box.width / 2, box.y)
  look(tab)

  // These are on the north side of Clockhouse, and the south side of Lantern Hill.
  outlined = [-7.5, 232.5].map(y => color_on_map(tab, vec2(290, F32(y))).g > 170)
  expect outlined == [false, true]
  tab.pointer_down()
  tab.pointer_up()
  expect counts(tab) == [216, 360, 288]
}

// Each label that's in view gets the next kind, at a point that goes round its corners and edges.
fn paint_by_labels(tab: BrowserTab, edit turn: Int) {
  (frame, buttons) = (tab.bounding_box(map), tab.bounding_boxes(css(".map button")))
  for hand in Hand.all {
    before = painted(tab)
    var expected = copy before
    for place in District.all {
      label = css(".district", showing: place.title)
      box = box_on_map(tab, label)
      is_in_view = 0 <= box.x < frame.width - box.width and 0 <= box.y < frame.height - box.height
      if not is_in_view or buttons.any(each => each.overlaps(tab.bounding_box(label))) { continue }

      turn += 1
      x = box.x + [0.1, box.width / 2, box.width - 0.1][turn % 3]
      y = box.y + [0.1, 0.1, box.height / 4, box.height / 2, box.height - 0.1][turn % 5]
      kind = Kind.all[(Int(before.kinds[place.junction_at(0, 0)]) + 1) % 3]
      tab.press(kind.name.first_bytes(1))
      paint_at(tab, hand, x, y, drag_to: box.x + box.width / 4)
      expected = repainted(expected, place, kind)
    }

    expect expected != before and painted(tab) == expected
  }
}

// Zooms in three steps, and drags the target back to the middle of the map after each.
fn zoom_in_on(tab: BrowserTab, target: Str) {
  tab.press("m")
  for _ in 0..3 {
    tab.press_in(map, "+")
    (frame, box) = (tab.bounding_box(map), box_on_map(tab, target))
    middle = (frame.width / 2, frame.height / 2)
    drag_through(tab, [middle, (frame.width - box.x, frame.height - box.y)])
  }
}

test "every point of a label counts as its district, by any hand, at any zoom, locked or not" {
  set_time_limit(64m)  // It paints by hundreds of points, and first locks every district.
  tab = open_city(has_touch: true)
  is_locked = each(false, true)
  if is_locked { lock_every_district(tab) }
  for target in ["Pause", "District"] { tab.click(target) }
  expect becomes_true(1m, () => tab.count(css(".toast")) == 0)
  var turn = 0
  for (width, height) in [(1366, 800), (390, 844)] {
    tab.resize(width, height)
    wait(500ms)
    paint_by_labels(tab, edit turn)
    while not tab.is_disabled("Zoom in") {
      zoom_in_on(tab, css(".district", showing: "Corn Market"))
      paint_by_labels(tab, edit turn)
    }

    tab.press_in(map, "0")
  }
}

test "beside a label, or with another brush, it's still the map underneath that counts" {
  set_time_limit(16m)
  tab = open_city()
  for target in ["Pause", "Timed lights"] { tab.click(target) }
  box = box_on_map(tab, css(".district", showing: "Corn Market"))
  (middle, top) = (box.x + box.width / 2, box.y + 1)
  for (reach, x, y) in [
    (Reach.one, middle, top),
    (Reach.nine, middle, top),
    (Reach.district, middle, box.y - 1),
    (Reach.district, box.x - 1, top),
    (Reach.district, box.x + box.width + 1, top),
  ] {
    tab.click(reach.title)
    paint_at(tab, :mouse, x, y)
    var expected = Painting.first()
    for id in reach.around(District.old_town.junction_at(4, 7)).junctions() {
      expected.kinds[id] = :timed
    }

    expect painted(tab) == expected
    tab.click("Undo")
  }
}

test "over the top of a label, the close-up and the District brush go by different districts" {
  set_time_limit(16m)
  tab = open_city()
  for target in ["District", "Timed lights"] { tab.click(target) }
  box = box_on_map(tab, css(".district", showing: "Corn Market"))
  tab.point_at(map, box.x + box.width / 2, box.y + 1)
  wait(250ms)
  expect tab.texts(css(".lens h2")) == ["Sensing lights in Old Town"]

  tab.pointer_down()
  tab.pointer_up()
  expect counts(tab) == [360, 288, 216]
}
