// Following one car along its route. A ride keeps a copy of the car, and finds it again each tick.
import shading { Vec2 }
import ./rules/car { Car }
import ./rules/city { City }
import ./rules/grid { JunctionId, LaneId }
import ./rules/movement
import ./rules/streets { Streets }
import ./scene/cars

pub type Ride { pub readonly car: Car }

// Of the cars that are heading for a junction, this takes the one that has farthest to go. It
// prefers those that aren't bound for a stuck queue, since such a ride would never end.
pub fn Ride.from(city: City, junction: JunctionId) -> Ride? {
  nearby = movement.all.flat_map(each => city.streets.lanes[grid.lane_for(junction, each)].cars)
  rides = nearby.map(car => Ride { car })
  rides.max_by(ride => (not ride.is_doomed(city), ride.lanes_left().size))
}

fn Ride.is_doomed(self, city: City) -> Bool { @lanes_left().any(id => city.gridlock.is_stuck[id]) }

// The same ride a tick later, or none if the car has parked.
pub fn Ride.continued(self, streets: Streets) -> Ride? {
  for id in @lanes_left() {
    if streets.lanes[id].cars.first_where(car => car.id == @car.id) is some(car) {
      return Ride { car }
    }
  }

  none
}

// The first is the one that the car is in.
pub fn Ride.lanes_left(self) -> [LaneId] { @car.route[@car.leg..] }

pub fn Ride.next_junction(self) -> JunctionId { grid.junction_of(@lanes_left()[0]) }

pub fn Ride.place(self, progress: F32) -> Vec2 {
  cars.figure(cars.sprite(@car, @lanes_left()[0]), progress).at
}
