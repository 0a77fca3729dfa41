// One turning lane of a block, which is a queue of cars.
import ./car { Car, Passage, Spot, is_same_car }

// A lane has this many spots. A car at a higher one is still crossing the junction behind, and
// already counts toward the lane, so there's always a spot for it.
pub const capacity = 10

// The front car comes first.
pub type Lane { pub readonly cars: List<Car> = [] }
  claim @cars.size <= 10
  // No two cars share a spot, and none overtakes.
  claim every i in 1..@cars.size { @cars[i - 1].spot < @cars[i].spot }
  // No car ever stands inside a junction.
  claim every car in @cars { car.has_moved or car.spot < capacity }

pub fn Lane.new() -> Lane { Lane {} }

pub fn Lane.is_full(self) -> Bool { @cars.size == capacity }

// Where a car is after the first step of its passage.
pub fn entry_spot(passage: Passage) -> Spot {
  // It's behind all ten spots, so a car that's standing in the lane is never in its way.
  claim result >= 10

  capacity + passage.steps - 2
}

pub fn Lane.can_take(self, spot: Spot) -> Bool {
  last = @cars.last() else return true
  not @is_full() and last.spot < spot
}

// Whether a car is at the stop line, and hasn't yet used its move for this tick.
pub fn Lane.has_car_waiting(self) -> Bool {
  @cars.first() is some(front) and front.spot == 0 and not front.has_moved
}

pub fn Lane.join(edit self, take car: Car) {
  proved require @can_take(car.spot) and car.has_moved
  claim @cars == old @cars + [car]

  @cars.push(car)
}

pub fn Lane.leave(edit self) -> Car {
  proved require @cars.size > 0
  claim result == (old @cars)[0] and @cars == (old @cars)[1..]

  @cars.remove(0)
}

// Moves each car up a spot, if it can. A driver waits a tick after the car ahead has pulled away,
// which sends a wave back through the queue, but closes up at once if that keeps the junction
// behind clear.
pub fn Lane.roll(edit self) {
  claim has_rolled(old self, self)

  size = @cars.size
  var spot_ahead = -1
  for i in 0..size {
    edit car = @cars[i]
    stays = car.spot == spot_ahead + 1 and car.spot + size - i <= capacity
    spot_ahead = car.spot
    (car.had_moved, car.has_moved) = (car.has_moved, not stays)
    if not stays { car.spot -= 1 }
  }
}

// The same cars are in the same order. Each goes one spot or none, and does go if the next is free.
pub spec fn has_rolled(before: Lane, after: Lane) -> Bool {
  after.cars.size == before.cars.size and every i in 0..after.cars.size {
    (was, now) = (before.cars[i], after.cars[i])
    is_free = was.spot > if i == 0 { 0 } else { before.cars[i - 1].spot + 1 }
    is_same_car(was, now)
      and now.spot == was.spot - Int(now.has_moved)
      and (now.has_moved or not is_free)
  }
}
