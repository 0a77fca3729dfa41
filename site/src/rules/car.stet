// A car, and the route that it keeps from one driveway to another.
import ./grid { LaneId }

// How a car gets into a lane, and how many ticks that takes. The last three go by a roundabout.
pub table Passage | steps: Int {
  driveway        | 3
  left            | 6
  straight        | 6
  right           | 4
  round_left      | 11
  round_straight  | 8
  round_right     | 5
}

pub fn Passage.is_round(self) -> Bool { self is :round_left | :round_straight | :round_right }

pub type Route = List<LaneId> where it.size >= 1

pub spec fn joins_up(route: [LaneId]) -> Bool {
  every leg in 1..route.size { grid.leads_to(route[leg - 1], route[leg]) }
}

// A distance behind a lane's stop line, in car lengths.
pub type Spot = Int where 0 <= it < 32

// `leg` is the car's place in its route. `has_moved` is for the latest tick, and `had_moved` for
// the one before.
pub data Car {
  id: Size,
  route: Route,
  leg: Size = 0,
  spot: Spot,
  came_by: Passage = :driveway,
  has_moved: Bool = true,
  had_moved: Bool = false,
}

// It's none in the last lane of the route, where the car will park.
pub fn Car.next_lane(self) -> LaneId? { @route.get(@leg + 1) }

// Whether these are one car, at one leg of one route.
pub spec fn is_same_car(a: Car, b: Car) -> Bool {
  a.id == b.id and a.route == b.route and a.leg == b.leg
}
