// Helpers for the tests that open the page.
//
// A test that opens the city plays the whole simulation in a browser, with a GPU that's drawn in
// software. That can take two minutes, and several times as long on a busy machine. So it has a
// limit of 16 minutes, which is only there to catch a hang. The few that do much more have 64, and
// say why. Stet wants the limit written out in each test.
import json
import shading { Vec2, vec2 }
import test_tabs { BrowserTab, TestColor, css, open_blank_tab, wait }
import ../brush { Reach }
import ../logbook { Logbook }
import ../painting { Painting }
import ../rules/district { District }
import ../rules/junction { Kind }
import ../scene/geometry
import ../world { World }
import ./words { kind_title }

pub const map = css("#map")

// The GPU is slow in a test, so it only draws for `look`.
pub fn open_city(browser: Str = "tab", has_touch: Bool = false) -> BrowserTab {
  tab = open_blank_tab(browser: browser)
  if has_touch { tab.add_touch_screen() }
  tab.add_gpu()
  tab.set_frame_rate(4)
  tab.set_gpu_drawing(false)
  tab.visit("/")
  usual = tab.bounding_box(map)
  tab.resize(
    (1280 + 1110 - usual.width).to_int_clamped(),
    (800 + 750 - usual.height).to_int_clamped(),
  )
  wait(500ms)
  tab
}

pub fn open_with_runs(book: Logbook) -> BrowserTab {
  tab = open_city()
  tab.store(:tab, "runs", json.encode(book))
  tab.reload()
  wait(500ms)
  tab
}

pub fn is_asking(tab: BrowserTab) -> Bool {
  tab.texts(css("dialog")).any(text => text.contains("paint will be lost"))
}

pub fn time_shown(tab: BrowserTab) -> Text { tab.texts(css("#clock"))[0] }

// Leaves the page paused at that time.
pub fn play_until(tab: BrowserTab, time: Str) {
  tab.click("Play")
  while time_shown(tab) != time { wait(250ms) }
  tab.click("Pause")
}

pub fn look(tab: BrowserTab) {
  tab.set_gpu_drawing(true)
  wait(250ms)
  tab.set_gpu_drawing(false)
}

// Where a place is on the map's canvas. Before any zoom, the whole city fits at two pixels to a
// unit, with a margin of 15 units.
pub fn pixel_of(at: Vec2) -> (F64, F64) { (F64(at.x + 15) * 2, F64(at.y + 15) * 2) }

pub fn color_on_map(tab: BrowserTab, at: Vec2) -> TestColor {
  (x, y) = pixel_of(at)
  tab.color_at(map, x, y)
}

// Goes by the color of the roof to the junction's southeast.
pub fn kind_shown(tab: BrowserTab, column: F32, row: F32) -> Kind? {
  roof = color_on_map(tab, vec2(column, row) * 15 + 4)
  if roof.g > roof.r + 20 and roof.g >= roof.b { return :sensing }
  if roof.b > roof.g + 20 and roof.r > roof.g { return :roundabout }
  if roof.r < roof.g < roof.b < roof.r + 30 and roof.b > 40 { :timed } else { none }
}

pub fn point_on_map(tab: BrowserTab, at: Vec2) {
  (x, y) = pixel_of(at)
  tab.point_at(map, x, y)
}

// The paint that would outlast a reload, once the next frame has carried out the orders.
pub fn painted(tab: BrowserTab) -> Painting {
  wait(250ms)
  json.decode<Painting>(tab.stored(:tab, "painting") else return Painting.first())
}

// How many junctions are timed, sensing and roundabouts.
pub fn counts(tab: BrowserTab) -> List<Int> {
  kinds = painted(tab).kinds
  Kind.all.map(kind => kinds.count(each => each == kind))
}

fn middle_of(place: District) -> Vec2 { geometry.center_of(place.junction_at(4, 4)) }

pub fn point_in(tab: BrowserTab, place: District) { point_on_map(tab, middle_of(place)) }

// Presses the mouse at the first of these pixels, and lifts it at the last. If it `has_frames`, one
// comes after each pixel.
pub fn drag_through(tab: BrowserTab, pixels: [(F64, F64)], has_frames: Bool = false) {
  for i, (x, y) in pixels {
    tab.point_at(map, x, y)
    if i == 0 { tab.pointer_down() }
    if i == pixels.size - 1 { tab.pointer_up() }
    if has_frames { wait(250ms) }
  }
}

pub fn click_on_map(tab: BrowserTab, at: Vec2) { drag_through(tab, [pixel_of(at)]) }

// Chooses a brush, and draws one stroke through the middles of these districts.
pub fn paint(
  tab: BrowserTab,
  reach: Reach,
  kind: Kind,
  places: [District],
  has_frames: Bool = true,
) {
  for target in [reach.title, kind_title(kind)] { tab.click(target) }
  drag_through(tab, places.map(place => pixel_of(middle_of(place))), has_frames: has_frames)
}

// Pauses the page, and returns a world that's at the same moment. It has the same seed, so the
// figures that the page shows are enough to tell when it has caught up.
pub fn pause_with_twin(tab: BrowserTab, most_ticks: Int = 300) -> World {
  // The figures change each second, which is as a tick begins.
  first = tab.texts(css(".totals dd"))
  while tab.texts(css(".totals dd")) == first { wait(250ms) }
  tab.click("Pause")

  var twin = World()
  while twin.census.figures.arrived.with_commas() != tab.texts(css(".totals dd"))[1] {
    expect twin.city.ticks < most_ticks
    twin.advance(0.25)
  }

  twin
}
