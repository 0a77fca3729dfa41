import test_tabs { BrowserTab, css, role, wait }
import ../made_up { crowded_logbook, logbook_of, steady_run }
import ../painting { Painting }
import ../run { Lock, Setup }
import ./visits { counts, is_asking, map, open_city, open_with_runs, paint, play_until, time_shown }

with test_tabs

fn rows(tab: BrowserTab) -> List<Text> { tab.texts(css(".runs tbody tr")) }
fn names(tab: BrowserTab) -> List<Text> { tab.texts(css(".run b")) }
fn title(tab: BrowserTab) -> Text { tab.texts(css(".compare h2"))[0] }

// How many junctions are timed, sensing and roundabouts in a row's picture.
fn pictured(tab: BrowserTab, row: Int) -> List<Int> {
  ["timed", "sensing", "roundabout"].map(kind => {
    path = tab.attribute(css(".runs tbody tr:nth-child({row}) path.{kind}"), "d") else ""
    path.bytes.count(letter => letter == 'M')
  })
}

test "every figure is for the chosen time, and a run that fell short of it says how far it got" {
  set_time_limit(16m)
  locks = [
    Lock { place: :old_town, at: 102 },
    Lock { place: :foundry, at: 102 },
    Lock { place: :northgate, at: 115 },
  ]
  held = Setup { painting: Painting.first(), held_traffic: 0 }
  tab = open_with_runs(logbook_of([
    steady_run(187, locks: locks, changed_at: 135),
    steady_run(85, cars: 4, trip_seconds: 1),
    steady_run(123, cars: 0, setup: held),
  ]))
  tab.click("Compare runs")
  expect title(tab) == "Runs at 0:40" and tab.attribute("Clock time", "max") == "180"

  tab.type("Clock time", "80")
  expect tab.texts(css("mark")) == ["600", "1.0 s"]

  tab.type("Clock time", "120")
  expect rows(tab) == [
    "Run 1 waves 1,800 240 360 200 1,000 (the most) 18.3 s (the least) 3 of 12 Old Town, Foundry at 1:42 Run again Forget",
    "Run 2 waves only got to 1:25 Run again Forget",
    "Run 3 held at 0% 600 240 360 0 0 – 0 of 12 none Run again Forget",
    "This run waves only got to 0:40",
  ]

  for (time, shown) in [
    (100, "0 of 12 none"),
    (110, "2 of 12 Old Town"),
    (130, "waves 1,950"),
    (140, "waves changed at 2:15 2,100"),
  ] {
    tab.type("Clock time", "{time}")
    expect rows(tab)[0].contains(shown)
  }

  tab.type("Clock time", "180")
  tab.click("Ten seconds later")
  expect title(tab) == "Runs at 3:00" and tab.count(css("mark")) == 0
  tab.click("Forget run 1")
  expect title(tab) == "Runs at 2:00"
  for _ in 0..10 { tab.click("Ten seconds earlier") }
  expect title(tab) == "Runs at 0:40"
}

test "it says when a driver gives up, and doesn't call that a jam" {
  set_time_limit(16m)
  tab = open_city()
  tab.click("Compare runs")
  expect tab.texts(css(".runs thead th"))[3] == "Stayed home: gave up at the driveway"
  for words in [
    "is full, or if another car is still on its way into it",
    "a quicker layout can have fewer arrived",
  ] {
    expect tab.texts(css(".compare > p")).any(text => text.contains(words))
  }
}

test "it opens at a step that the current run has reached, and stays there as the city goes on" {
  set_time_limit(16m)
  tab = open_with_runs(logbook_of([187, 65].map(seconds => steady_run(seconds))))
  tab.type("Traffic", "0")
  tab.click("Start over")
  play_until(tab, "0:53")
  tab.click("Play")
  tab.click("Compare runs")
  expect title(tab) == "Runs at 0:50" and tab.value("Clock time") == "50"
  expect rows(tab)[2] == "This run held at 0% 0 0 0 0 0 – 0 of 12 none"

  tab.press("end")
  tab.click("Forget run 1")
  wait(3s)
  expect rows(tab)[1] == "This run held at 0% only got to 0:56"
  wait(15s)
  expect title(tab) == "Runs at 1:00" and tab.attribute("Clock time", "max") == "70"
}

test "running again brings back a run's first layout and traffic, and repeats its figures" {
  set_time_limit(16m)
  tab = open_city()
  play_until(tab, "0:50")
  for target in ["City", map] { tab.click(target) }
  tab.type("Traffic", "50")
  tab.click("Start over")
  wait(250ms)
  tab.click("Compare runs")
  expect tab.texts(css(".run")) == ["Run 1 waves", "This run held at 50%"]
  expect pictured(tab, 1) == [288, 288, 288] and pictured(tab, 2) == [0, 864, 0]

  for target in ["Run again: run 1", "Run again anyway", "Close"] { tab.click(target) }
  play_until(tab, "0:50")
  expect tab.is_checked("Rising waves")
  tab.click("Compare runs")
  expect title(tab) == "Runs at 0:50" and tab.count(css("mark")) == 4
  expect rows(tab)[0] == rows(tab)[1].replace("This run", "Run 1") + " Run again Forget"

  tab.reload()
  wait(500ms)
  tab.click("Compare runs")
  expect pictured(tab, 2) == [288, 288, 288]
}

test "running again asks before it loses paint, and Escape changes nothing" {
  set_time_limit(16m)
  tab = open_city()
  play_until(tab, "0:50")
  tab.click("Start over")
  wait(250ms)
  play_until(tab, "0:50")
  paint(tab, :district, :sensing, [:northgate])
  for target in ["Compare runs", "Run again: run 1"] { tab.click(target) }
  expect is_asking(tab)

  tab.press("escape")
  expect counts(tab) == [216, 360, 288] and not is_asking(tab)
  expect time_shown(tab) == "0:50" and names(tab) == ["Run 1", "This run"]
  expect tab.is_focused("Run again: run 1")
  for target in ["Close", "Undo"] { tab.click(target) }
  expect counts(tab) == [288, 288, 288]

  paint(tab, :district, :sensing, [:northgate])
  tab.click("Compare runs")
  tab.press_in("Run again: run 1", "enter")
  tab_to(tab, "Run again anyway")
  tab.press("enter")
  expect counts(tab) == [288, 288, 288] and not is_asking(tab)
  expect time_shown(tab) == "0:40" and names(tab) == ["Run 1", "Run 2", "This run"]
}

test "running again only asks about a run's first layout while that run is too short to keep" {
  set_time_limit(16m)
  tab = open_city()
  play_until(tab, "0:50")
  tab.click("Start over")
  wait(250ms)
  for target in ["Compare runs", "Run again: run 1"] { tab.click(target) }
  wait(250ms)
  expect not is_asking(tab)

  tab.click("Close")
  paint(tab, :district, :sensing, [:northgate], has_frames: false)
  tab.click("Start over")
  wait(250ms)
  for target in ["Compare runs", "Run again: run 1"] { tab.click(target) }
  expect is_asking(tab)

  for target in ["Cancel", "Close"] { tab.click(target) }
  play_until(tab, "0:50")
  for target in ["Compare runs", "Run again: run 1"] { tab.click(target) }
  expect counts(tab) == [288, 288, 288] and not is_asking(tab)
  expect names(tab) == ["Run 1", "Run 2", "This run"] and pictured(tab, 2) == [216, 360, 288]
}

test "kept runs outlast a reload, and a tab that only saved its paint has none" {
  set_time_limit(64m)  // It warms up six cities, with five hours of runs kept.
  tab = open_with_runs(crowded_logbook())
  tab.type("Traffic", "10")
  for target in ["City", map, "Start over"] { tab.click(target) }
  play_until(tab, "0:50")
  for target in ["Rising waves", "Start over"] { tab.click(target) }
  wait(250ms)
  tab.click("Compare runs")
  tab.click("Forget run 4")
  expect names(tab) == ["Run 2", "Run 3", "Run 5", "Run 6", "This run"]
  before = rows(tab)

  tab.reload()
  wait(500ms)
  tab.click("Compare runs")
  expect rows(tab) == before
  expect [3, 4, 5].map(row => pictured(tab, row)[1]) == [288, 864, 864]

  tab.store(:tab, "runs", none)
  tab.reload()
  wait(500ms)
  tab.click("Compare runs")
  expect names(tab) == ["This run"] and pictured(tab, 1) == [0, 864, 0]
}

test "with full storage, a run is still kept until the reload" {
  set_time_limit(16m)
  tab = open_city()
  tab.set_storage_full(true)
  play_until(tab, "0:50")
  tab.click("Start over")
  wait(250ms)
  tab.click("Compare runs")
  expect names(tab) == ["Run 1", "This run"]
}

fn tab_to(tab: BrowserTab, target: Str) {
  for _ in 0..40 {
    if tab.is_focused(target) { break }
    tab.press("tab")
  }

  expect tab.is_focused(target)
}

test "the keyboard alone opens it, picks a time, forgets a run, runs one again and closes it" {
  set_time_limit(16m)
  tab = open_with_runs(crowded_logbook())
  tab_to(tab, "Compare runs")
  for key in ["enter", "end", "left", "left", "right"] { tab.press(key) }
  expect title(tab) == "Runs at 59:50"

  tab_to(tab, "Forget run 2")
  tab.press("enter")
  expect tab.count(css(".runs:focus-within")) == 1
  tab_to(tab, "Run again: run 3")
  tab.press("enter")
  wait(250ms)
  expect names(tab) == ["Run 1", "Run 3", "Run 4", "Run 5", "This run"]

  tab.press("escape")
  expect not tab.is_visible(role(:dialog)) and tab.is_focused("Compare runs")
  expect tab.texts(css("#traffic")) == ["Traffic 150%"] and time_shown(tab) == "0:40"
}

test "with five long runs, no text is cut off or covered, on a laptop or a phone" {
  set_time_limit(16m)
  tab = open_with_runs(crowded_logbook())
  tab.click("Compare runs")
  tab.press("end")
  for (width, height) in [(1366, 800), (390, 844)] {
    tab.resize(width, height)
    frame = tab.bounding_box(css(".compare"))
    expect frame.x >= 0
      and frame.x + frame.width <= F64(width)
      and frame.y + frame.height <= F64(height)
    expect not tab.overflows_horizontally(css(".compare, .runs div, .runs td"))

    boxes = tab.bounding_boxes(css(".compare :is(h2, p, button, b, small, td:not(:has(div)))"))
    expect boxes.size > 70
    for i, box in boxes { expect not boxes[..i].any(other => other.overlaps(box)) }
  }
}

test "README.md's example sets the opening run beside a city of sensing lights" {
  set_time_limit(64m)  // It plays two runs to 2:00.
  tab = open_city()
  play_until(tab, "2:00")
  for target in ["Sensing lights", "City", map, "Start over"] { tab.click(target) }
  wait(250ms)
  play_until(tab, "2:00")
  tab.click("Compare runs")
  expect title(tab) == "Runs at 2:00"
  expect rows(tab) == [
    "Run 1 waves 119,956 115 45,515 26,106 48,220 29.9 s 3 of 12 Larkfield at 1:46 Run again Forget",
    "This run waves 119,956 0 36,508 23,225 60,223 (the most) 26.1 s (the least) 0 of 12 none",
  ]
}

test "running again only changes the traffic setting once it has had a yes" {
  set_time_limit(16m)
  tab = open_city()
  play_until(tab, "0:50")
  tab.click("Start over")
  wait(250ms)
  play_until(tab, "0:50")
  paint(tab, :district, :sensing, [:northgate], has_frames: false)
  tab.type("Traffic", "60")
  for target in ["Compare runs", "Run again: run 1"] { tab.click(target) }
  wait(250ms)
  expect is_asking(tab)
  tab.press("escape")
  wait(250ms)
  expect tab.texts(css("#traffic")) == ["Traffic 60%"]

  for target in ["Run again: run 1", "Run again anyway", "Close"] { tab.click(target) }
  expect tab.is_checked("Rising waves")
  wait(250ms)
  expect tab.texts(css("#traffic")) == ["Traffic 100%"] and tab.is_checked("Rising waves")
  expect time_shown(tab) == "0:40"
}

test "with the GPU lost, running again waits for the paint before it asks" {
  set_time_limit(16m)
  tab = open_city()
  play_until(tab, "0:50")
  tab.click("Start over")
  wait(250ms)
  tab.lose_gpu(missing_for: 3s)
  wait(250ms)
  paint(tab, :district, :sensing, [:northgate], has_frames: false)
  for target in ["Compare runs", "Run again: run 1"] { tab.click(target) }
  wait(2s)
  expect not is_asking(tab)

  wait(4s)
  expect is_asking(tab)
  tab.click("Cancel")
  expect counts(tab) == [216, 360, 288] and names(tab) == ["Run 1", "This run"]
}
