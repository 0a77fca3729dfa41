// A count of the city's traffic at one moment.
import ./city { City }
import ./district { District }
import ./figures { Figures }
import ./grid { JunctionId }
import ./junction { Kind }
import ./movement
import ./streets { Streets }

// The speed of a car that moves at every tick, in km/h.
pub const top_speed = 40.0

pub data Tally { cars: Int = 0, moving: Int = 0 }

fn Tally.add(edit self, other: Tally) {
  @cars += other.cars
  @moving += other.moving
}

// The average in km/h, or none if there are no cars.
pub fn Tally.speed(self) -> F64? {
  if @cars > 0 { top_speed * F64(@moving) / F64(@cars) } else { none }
}

// A car counts toward the junction that it's heading for. A district is `locked` if a ring passes
// through it.
pub type Census {
  pub readonly figures: Figures = Figures(),
  pub readonly locked: List<District> = [],
  by_district: List<Tally> = District.all.map(_ => Tally {}),
  by_kind: List<Tally> = Kind.all.map(_ => Tally {}),
}

pub fn Census.empty() -> Census { Census {} }

pub fn Census.of(city: City) -> Census {
  var census = Census { figures: city.figures, locked: city.gridlock.locked_districts() }

  for id in 0..grid.junction_count {
    tally = approaching(city.streets, id)
    census.by_district[Int(district.containing(id))].add(tally)
    census.by_kind[Int(city.junctions[id].kind())].add(tally)
  }

  census
}

pub fn Census.in_district(self, place: District) -> Tally { @by_district[Int(place)] }
pub fn Census.at_kind(self, kind: Kind) -> Tally { @by_kind[Int(kind)] }

pub fn approaching(streets: Streets, junction: JunctionId) -> Tally {
  var tally = Tally {}
  for each in movement.all {
    cars = streets.lanes[grid.lane_for(junction, each)].cars
    tally.add(Tally { cars: cars.size, moving: cars.count(car => car.has_moved) })
  }

  tally
}
