// The viewer's orders, which wait here until the next frame hands them to the world.
import ../world { Order }
import ./readings

pub var waiting: List<Order> = []

pub fn send(order: Order) { @waiting.push(order) }
pub fn take_all() -> List<Order> { replace(edit @waiting, []) }

// The world's traffic setting, once it has obeyed. The dials go by this, so that they follow the
// viewer at once, even with no GPU and so no frames.
pub live held_traffic = world.held_traffic_after(@waiting, readings.held_traffic)
