import test_tabs { css }
import ../made_up { logbook_of, steady_run }
import ./visits { open_with_runs }

with test_tabs

test "each run has a named line, drawn to both scales, and the chosen time is marked" {
  set_time_limit(16m)
  tab = open_with_runs(logbook_of([steady_run(105, cars: 500), steady_run(55, cars: 100)]))
  tab.click("Compare runs")
  tab.type("Clock time", "70")
  expect tab.texts(css(".arrivals figcaption span")) == ["Run 1", "Run 2", "This run"]
  expect tab.texts(css(".plot .count")) == ["0", "10,000", "20,000", "30,000", "40,000"]
  expect tab.texts(css(".plot .time")) == ["0:00", "0:20", "0:40", "1:00", "1:20", "1:40"]

  // A hundred cars arrive in each second after the twentieth.
  expect tab.texts(css("figcaption .line-1")) == ["Run 2"]
  expect tab.attribute(css(".plot .line-1"), "points")
    == "0.00,100.00 10.00,100.00 20.00,100.00 30.00,97.50 40.00,95.00 50.00,92.50"
  expect tab.attribute(css(".plot .line-0"), "points")?.ends_with(" 100.00,0.00") == true

  plot = tab.bounding_box(css(".plot svg"))
  for (mark, share) in [(css(".chosen", text: "1:10"), 0.7), (css(".time", text: "0:20"), 0.2)] {
    expect (tab.bounding_box(mark).x - plot.x - plot.width * share).abs() < 2
  }

  expect (tab.bounding_box(css(".count", text: "30,000")).y - plot.y - plot.height / 4).abs() < 2
}
