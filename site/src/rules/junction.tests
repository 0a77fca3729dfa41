import ./car { Route }
import ./fixtures { queue_up, route_from }

const here = grid.junction_at(5, 5)

fn through(heading: Heading, turn: Turn) -> Route { route_from(here, heading, [turn, :right]) }

// Queues a car on each route, and returns the tick at which each one gets through.
fn crossing_ticks(kind: Kind, routes: [Route], closed_for: u8 = 0) -> List<Int> {
  var streets = Streets(), junction = Junction(kind, :north_south)
  junction.close_for(closed_for)
  for route in routes { queue_up(edit streets, route, 1) }

  var ticks = List.filled(routes.size, 0)
  for tick in 1..60 {
    streets.roll()
    junction.step(edit streets, here)
    for id, route in routes {
      if ticks[id] == 0 and streets.lanes[route[1]].cars.any(car => car.id == id) {
        ticks[id] = tick
      }
    }
  }

  ticks
}

test "a lone car sits out a timed light's cycle, but hardly waits at the others" {
  expect crossing_ticks(:timed, [through(:east, :left)]) == [46]
  expect crossing_ticks(:sensing, [through(:east, :left)]) == [8]
  expect crossing_ticks(:roundabout, [through(:east, :left)]) == [1]
}

test "a green lets a car through every other tick" {
  route = through(:north, :straight)
  expect crossing_ticks(:timed, [route, route, route]) == [3, 5, 7]
}

test "a junction that's closed lets the first car through at the tick after the closure" {
  expect crossing_ticks(each(Kind.all), [through(:north, :straight)], closed_for: 7) == [8]
}

// The first letter of the light straight ahead to the north, now and after each tick.
fn north_light(take junction: Junction) -> Text {
  var streets = Streets(), letters = ""
  for _ in 0..28 {
    signal = junction.signal() else panic("it should be a light")
    letters.add(signal.light(Movement { heading: :north, turn: :straight }).name.first_bytes(1))
    junction.step(edit streets, here)
  }

  letters
}

test "a fresh light's cycle waits while it's closed, and any other's goes on" {
  var fresh = Junction.rebuilt(:timed, :north_south), other = Junction(:timed, :north_south)
  other.close_for(10)
  expect north_light(fresh) == "rrrrrrrrrrrggggggggggggggaar"
  expect north_light(other) == "rrrrrrrrrrrggggggaarrrrrrrrr"

  // Undo can bring back a light that had yet to open, and close it for less time or for more.
  fresh.close_for(0)
  expect north_light(fresh) == "rrrrrrrrrrrggggggggggggggaar"
  fresh.close_for(13)
  expect north_light(fresh) == "rrrrrrrrrrrrrrgggggggggggaar"
}

test "a car gives way to one on the circle, until that has passed or turned off" {
  expect crossing_ticks(:roundabout, [through(:north, :left), through(:west, :right)]) == [1, 6]
  expect crossing_ticks(:roundabout, [through(:north, :right), through(:west, :right)]) == [1, 3]
}

test "cars on opposite sides of a roundabout can enter together" {
  expect crossing_ticks(:roundabout, [through(:north, :left), through(:south, :left)]) == [1, 1]
}

test "a block's lanes take turns at a roundabout" {
  (straight, right) = (through(:north, :straight), through(:north, :right))
  expect crossing_ticks(:roundabout, [straight, straight, right, right]) == [1, 5, 3, 7]
}
