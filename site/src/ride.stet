// Following one car along its route. A ride keeps a copy of the car, and finds it again each tick.
import shading { Vec2 }
import ./rules/car { Car }
import ./rules/grid { JunctionId, LaneId }
import ./rules/movement
import ./rules/streets { Streets }
import ./scene/cars

pub type Ride { pub readonly car: Car }

// Of the cars that are heading for a junction, this takes the one that has farthest to go.
pub fn Ride.from(streets: Streets, junction: JunctionId) -> Ride? {
  nearby = movement.all.flat_map(each => streets.lanes[grid.lane_for(junction, each)].cars)
  Ride { car: try nearby.max_by(car => car.route.size - car.leg) }
}

// The same ride a tick later, or none if the car has parked.
pub fn Ride.continued(self, streets: Streets) -> Ride? {
  for id in @lanes_left() {
    if streets.lanes[id].cars.first_where(car => car.id == @car.id) is some(car) {
      return Ride { car }
    }
  }

  none
}

// The first is the one that the car is in.
pub fn Ride.lanes_left(self) -> [LaneId] { @car.route[@car.leg..] }

pub fn Ride.next_junction(self) -> JunctionId { grid.junction_of(@lanes_left()[0]) }

pub fn Ride.place(self, progress: F32) -> Vec2 {
  cars.figure(cars.sprite(@car, @lanes_left()[0]), progress).at
}
