// What the Undo button and its shortcut do.
import ./orders
import ./pointer
import ./readings

pub fn request() {
  // The readings don't yet know of any paint that's waiting for the next frame.
  if not readings.can_undo and not orders.waiting.any(order => order is :paint(_, _)) { return }
  pointer.end_stroke()
  orders.send(:undo)
}
