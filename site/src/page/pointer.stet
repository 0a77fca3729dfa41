// What a mouse, a pen or fingers do on the map, from a press until it lifts.
import extra/gestures { Motion }
import ./aim
import ./choices { on_map }
import ./labels
import ./orders

var pointers = gestures.Pointers()

// What the latest press does until it lifts. One that Undo has ended does nothing more.
type Drag = moves_map | paints | ended
var drag = Drag.moves_map

pub fn is_in_stroke() -> Bool { @drag == :paints and @pointers.count() == 1 }

pub fn end_stroke() {
  if @drag == :paints { @drag = :ended }
}

pub fn press(event: PointerEvent) {
  @pointers.press(event)
  is_painting = choices.paint is not none and event.button == 0 and @pointers.count() == 1
  @drag = if is_painting { :paints } else { :moves_map }
  if is_painting { orders.send(:begin_stroke) }
  aim.follow_pointer(event)
  aim.pick()

  // A finger may be the first of a pinch, so it doesn't paint until it moves or lifts.
  if not event.touch { paint_along(Motion { x: event.x, y: event.y }) }
}

pub fn move(event: PointerEvent) {
  aim.follow_pointer(event)
  motion = @pointers.move(event) else return
  if @drag == :moves_map { choices.move_camera(motion) } else { paint_along(motion) }
}

pub fn lift(event: PointerEvent) {
  if @pointers.lift(event) { paint_along(Motion { x: event.x, y: event.y }) }
}

pub fn cancel(event: PointerEvent) { @pointers.cancel(event) }

// Adds one motion's paint to the stroke.
fn paint_along(motion: Motion) {
  if @drag != :paints { return }
  kind = choices.paint else return
  from = on_map(motion.x - motion.dx, motion.y - motion.dy)
  to = on_map(motion.x, motion.y)
  for patch in choices.reach.along(from, to, labels.heeded_by_brush()) {
    orders.send(:paint(patch, kind))
  }
}
