// What the viewer has chosen, and what their pointer and keys are doing on the map.
import page
import shading { Vec2, vec2 }
import extra/gestures { Motion }
import widgets/shortcuts
import ../brush { Label, Patch, Reach }
import ../camera { Camera }
import ../rules/district { District }
import ../rules/grid { JunctionId }
import ../rules/junction { Kind }
import ../rules/movement { Heading }
import ../scene/layout
import ./orders
import ./readings

pub table Pace | title: Str | factor: F64 {
  paused       | "Pause"    | 0
  slow         | "Slow"     | 0.3
  normal       | "Play"     | 1
  fast         | "Fast"     | 4
}

pub var pace = Pace.normal

// With no `paint`, a drag moves the map.
pub var paint: Kind? = :sensing
pub var reach = Reach.nine
pub var camera = Camera {}

// This is a place on the screen, since the map can move under it.
var pointer: Vec2? = none

live hovered = if @pointer is some(at) { brush.junction_under(@camera.to_map(at)) } else { none }

// The close-up shows the junction under the pointer, or else the last that was touched.
var touched = District.old_town.junction_at(4, 4)
pub live watched = @hovered else @touched

// The brush goes with the pointer or the keys, whichever was used last.
var is_using_keys = false

pub fn under_brush() -> JunctionId? {
  if @is_using_keys { return @touched }
  brush.junction_under(@camera.to_map(try @pointer), labels_for_brush())
}

fn aimed_at() -> JunctionId { under_brush() else @touched }

// Only the District brush heeds the labels. They're measured afresh, since their words change.
fn labels_for_brush() -> List<Label> {
  if @paint is none or @reach != :district { return [] }
  map = page.rect("#map") else return []
  District.all.filter_map(place => {
    box = try page.rect("#label-{place.name}")
    (x, y) = (box.x - map.x, box.y - map.y)
    Label { place, from: on_map(x, y), to: on_map(x + box.width, y + box.height) }
  })
}

var pointers = gestures.Pointers()

// What the latest press does until it lifts. One that Undo has ended does nothing more.
type Drag = moves_map | paints | ended
var drag = Drag.moves_map

pub fn choose_pace(chosen: Pace) { @pace = chosen }
pub fn choose_paint(kind: Kind?) { @paint = kind }
pub fn choose_reach(chosen: Reach) { @reach = chosen }
pub fn move_camera(motion: Motion) { @camera.follow(motion) }

pub fn undo() {
  // The readings don't yet know of any paint that's waiting for the next frame.
  if not readings.can_undo and not orders.waiting.any(order => order is :paint(_, _)) { return }
  if @drag == :paints { @drag = :ended }
  orders.send(:undo)
}

pub fn resize_map(size: Vec2) {
  if @camera.screen != size { @camera.screen = size }
}

pub fn press(event: PointerEvent) {
  @pointers.press(event)
  is_painting = @paint is not none and event.button == 0 and @pointers.count() == 1
  @drag = if is_painting { :paints } else { :moves_map }
  if is_painting { orders.send(:begin_stroke) }
  hover(event)
  @touched = aimed_at()

  // A finger may be the first of a pinch, so it doesn't paint until it moves or lifts.
  if not event.touch { stroke(Motion { x: event.x, y: event.y }) }
}

pub fn move(event: PointerEvent) {
  hover(event)
  motion = @pointers.move(event) else return
  if @drag == :moves_map { move_camera(motion) } else { stroke(motion) }
}

pub fn lift(event: PointerEvent) {
  if @pointers.lift(event) { stroke(Motion { x: event.x, y: event.y }) }
}

pub fn cancel(event: PointerEvent) { @pointers.cancel(event) }
pub fn leave() { @pointer = none }

fn hover(event: PointerEvent) {
  (@pointer, @is_using_keys) = (vec2(F32(event.x), F32(event.y)), false)
}

fn stroke(motion: Motion) {
  if @drag != :paints { return }
  kind = @paint else return
  from = on_map(motion.x - motion.dx, motion.y - motion.dy)
  to = on_map(motion.x, motion.y)
  for patch in @reach.along(from, to, labels_for_brush()) { orders.send(:paint(patch, kind)) }
}

fn on_map(x: F64, y: F64) -> Vec2 { @camera.to_map(vec2(F32(x), F32(y))) }

pub fn press_key(event: KeyEvent) {
  match shortcuts.keys_of(event) else "" {
    "up" => step_brush(:north)
    "right" => step_brush(:east)
    "down" => step_brush(:south)
    "left" => step_brush(:west)
    "enter" => dab(event)
    else => {
      size = @camera.screen.to_f64()
      move_camera(gestures.key(event, size.x, size.y) else return)
    }
  }

  event.prevent_default()
}

pub fn lose_focus() { @is_using_keys = false }

fn step_brush(heading: Heading) {
  from = aimed_at()
  put_brush_on(grid.neighbor(from, heading) else from)
}

fn dab(event: KeyEvent) {
  put_brush_on(aimed_at())
  kind = @paint else return
  is_in_drag = @drag == :paints and @pointers.count() == 1
  if not event.repeat and not is_in_drag { orders.send(:begin_stroke) }
  orders.send(:paint(@reach.around(@watched), kind))
}

fn put_brush_on(junction: JunctionId) {
  (@touched, @pointer, @is_using_keys) = (junction, none, true)
  @camera.bring_into_view(layout.center_of(junction))
}
