// How Undo brings a junction back, and how long that then has to wait. ../strokes.stet decides
// which junctions come back.
part of city

// A junction as it was when it was painted over, and the city's `ticks` then.
pub type Replaced { pub readonly junction: Junction, pub readonly at: Size }

// Brings back a junction that was painted over. It carries on at once, unless those that stood here
// meanwhile have let in cars that it would send its own into.
pub fn City.restore(edit self, id: JunctionId, replaced: Replaced) {
  claim every other: JunctionId { other == id or @junctions[other] == (old @junctions)[other] }
  claim is_as_it_was(@junctions[id], replaced, @ticks)

  // Once time has passed, a light waits for the cars of a roundabout, and after another phase.
  claim if @ticks > replaced.at and @junctions[id].signal() is not none {
    every to: LaneId {
      every car in @streets.lanes[to].cars {
        if is_inside(car, id) and car.came_by is :round_left | :round_straight | :round_right {
          is_closed_for(@junctions[id], car.spot - 9)
        }
      }
    }
  }

  claim if @ticks > replaced.at and @junctions[id].signal() is some(signal) {
    if @last_greens[id] is some(last) and last.phase != signal.phase and @ticks < last.at + 3 {
      is_closed_for(@junctions[id], last.at + 3 - @ticks)
    }
  }

  // A roundabout waits for every car, if the paint has had time to let any in.
  claim if @ticks > replaced.at + 10 and @junctions[id] is :roundabout(_) {
    every to: LaneId {
      every car in @streets.lanes[to].cars {
        if is_inside(car, id) { is_closed_for(@junctions[id], car.spot - 9) }
      }
    }
  }

  ticks_away = @ticks - replaced.at
  var junction = replaced.junction
  match edit junction {
    :timed(signal) | :sensing(signal) => if ticks_away > 0 {
      // The pause between two phases is enough for the cars that a light let in, but no others.
      // Unlike a fresh light's, its cycle goes on while it's closed.
      circling = @cars_inside(id).filter(car => car.came_by.is_round())
      signal.close_for(max(ticks_to_leave(circling), @pause_before(id, signal.phase)))
    }
    :roundabout(circle) => if ticks_away > ticks_to_empty {
      circle.close_for(ticks_to_leave(@cars_inside(id)))
    } else {
      // The paint never opened, so the only cars inside are the circle's own, which have gone on.
      for _ in 0..ticks_away { circle.turn() }
    }
  }

  @junctions[id] = junction
}

// A light is as far through the same phase, and if no tick has passed then nothing at all differs.
pub spec fn is_as_it_was(junction: Junction, replaced: Replaced, now: Size) -> Bool {
  was = replaced.junction
  junction.kind() == was.kind()
    and junction.signal()?.phase == was.signal()?.phase
    and junction.signal()?.green_for() == was.signal()?.green_for()
    and (now != replaced.at or junction == was)
}

// This goes by the car's route, so that it can judge the search of the lanes below.
spec fn is_inside(car: Car, id: JunctionId) -> Bool {
  car.spot > 9
    and car.came_by != :driveway
    and car.route.get(car.leg - 1) is some(from)
    and grid.junction_of(from) == id
}

// A car that's crossing a junction is already in its next lane, behind that lane's last spot.
fn City.cars_inside(self, id: JunctionId) -> List<Car> {
  claim every to: LaneId {
    every car in @streets.lanes[to].cars {
      if is_inside(car, id) { result.has(car) }
    }
  }

  var found = List<Car>()
  for done, way in movement.all {
    invariant every to: LaneId {
      every car in @streets.lanes[to].cars {
        if is_inside(car, id) and movement.all[..done].has(grid.movement_of(to)) { found.has(car) }
      }
    }

    ahead = grid.neighbor(id, way.heading) else continue
    cars = @streets.lanes[grid.lane_for(ahead, way)].cars
    found.append(cars.filter(car => car.spot >= lane.capacity and car.came_by != :driveway))
  }

  found
}

fn ticks_to_leave(cars: [Car]) -> u8 {
  claim every car in cars { result >= car.spot - 9 }

  u8(cars.map(car => car.spot - lane.capacity + 1).max() else 0)
}

// How many more ticks of no green a junction needs, before it may give one to this phase.
fn City.pause_before(self, id: JunctionId, phase: Phase) -> u8 {
  last = @last_greens[id] else return 0
  if last.phase == phase { 0 } else { u8(max(last.at + clearance - @ticks, 0)) }
}

// A junction's latest green, and the city's `ticks` once that tick was over.
data Green { phase: Phase, at: Size }

// Each tick ends with this, since a junction that's painted over takes its history with it.
fn note_greens(edit last_greens: [Green?], junctions: [Junction], now: Size) {
  for id, junction in junctions {
    if junction.signal() is some(signal) and signal.has_green() {
      last_greens[id] = Green { phase: signal.phase, at: now }
    }
  }
}

spec fn has_noted_greens(
  before: [Green?],
  after: [Green?],
  junctions: [Junction],
  now: Size,
) -> Bool {
  every id: JunctionId {
    after[id]
      == if junctions[id].signal() is some(signal) and signal.has_green() {
        some(Green { phase: signal.phase, at: now })
      } else {
        before[id]
      }
  }
}
