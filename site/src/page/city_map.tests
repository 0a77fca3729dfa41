import test_tabs { BoundingBox, becomes_true, css, wait }
import ./visits { map, open_city }

with test_tabs

test "the labels of twelve locked districts are on the map, and clear of each other" {
  set_time_limit(16m)
  tab = open_city()
  tab.type("Traffic", "150")
  for target in ["Timed lights", "City", map, "Start over", "Fast"] { tab.click(target) }
  expect becomes_true(2m, () => tab.count(css(".district.locked")) == 12)
  tab.click("Pause")

  // The last ring's toast mustn't lie over the comparison.
  expect tab.is_visible(css(".toast"))
  tab.click("Compare runs")
  expect not tab.is_visible(css(".toast"))
  tab.click("Close")

  for (width, height) in [
    (1366, 800), (390, 844), (1130, 800), (910, 800), (1366, 620), (1366, 480),
  ] {
    tab.resize(width, height)
    wait(500ms)
    (frame, labels) = (tab.bounding_box(map), tab.bounding_boxes(css(".district.locked")))
    for i, label in labels {
      expect frame.x <= label.x and label.x + label.width <= frame.x + frame.width
      expect label.overlaps(frame)

      // A later time has another digit.
      wider = BoundingBox { ..label, x: label.x - 8, width: label.width + 16 }
      expect not labels[..i].any(other => other.overlaps(wider))
    }
  }
}
