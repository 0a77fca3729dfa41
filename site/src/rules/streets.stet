// Every lane of the city, with its cars. Only the four methods here can move a car, so their rules
// hold whatever the junctions ask for.
import ./car { Car, Passage, Route, is_same_car, joins_up }
import ./grid { LaneId }
import ./lane { Lane, entry_spot, has_rolled }

// Cars are numbered in the order that they set out.
pub type Streets {
  pub readonly lanes: List<Lane>,
  pub readonly started: Size = 0,
  pub readonly parked: Size = 0,
} where lanes.size == grid.lane_count
  // Every car that has set out is in a lane, or has parked.
  claim @started == @lanes.sum(lane => lane.cars.size) + @parked
  // Every car is on its route.
  claim every id in 0..grid.lane_count {
    every car in @lanes[id].cars { car.route.get(car.leg) == id }
  }
  // No route jumps, so a car that leaves one block turns up in the next.
  claim every id in 0..grid.lane_count {
    every car in @lanes[id].cars { joins_up(car.route) }
  }
  // Nothing can undo a ring of gridlock.
  claim every method { keeps_rings(old self, self) }

// Every one of these lanes is full, and its front car needs the next, all the way around.
pub spec fn is_ring(streets: Streets, ring: [LaneId]) -> Bool {
  ring.size > 0 and every i in 0..ring.size {
    streets.lanes[ring[i]].cars.size == 10
      and streets.lane_after(ring[i]) == ring[if i + 1 < ring.size { i + 1 } else { 0 }]
  }
}

pub spec fn keeps_rings(before: Streets, after: Streets) -> Bool {
  every ring: List<LaneId> {
    if is_ring(before, ring) { is_ring(after, ring) }
  }
}

pub spec fn only_adds_cars(before: Streets, after: Streets) -> Bool {
  every id: LaneId { before.lanes[id].cars.is_prefix_of(after.lanes[id].cars) }
}

pub fn Streets.new() -> Streets { Streets { lanes: List.filled(grid.lane_count, Lane()) } }

// The lane that this one's front car needs next.
pub fn Streets.lane_after(self, id: LaneId) -> LaneId? {
  claim result == if @lanes[id].cars is [front, ..] { front.route.get(front.leg + 1) } else { none }

  @lanes[id].cars.first()?.next_lane()
}

// Has a new car pull out of a driveway, if there's room for it.
pub fn Streets.set_out(edit self, take route: Route) -> Bool {
  proved require joins_up(route)
  spec first = old route[0]

  // The comparison tells the viewer this. A car that's behind spot 10 is still on its way in.
  spec ahead = (old @lanes)[first].cars
  claim (not result) == (ahead.size == 10 or any car in ahead { car.spot > 10 })
  claim every id in 0..grid.lane_count {
    if result and id == first {
      @lanes[id].cars
        == (old @lanes)[id].cars
          + [Car { id: old @started, route: old route, spot: entry_spot(:driveway) }]
    } else {
      @lanes[id] == (old @lanes)[id]
    }
  }

  (id, spot) = (route[0], entry_spot(:driveway))
  if not @lanes[id].can_take(spot) { return false }
  @lanes[id].join(Car { id: @started, route, spot })
  @started += 1
  true
}

// Whether a car is waiting at this lane's stop line, and has room to go on.
pub fn Streets.can_cross(self, from: LaneId, passage: Passage) -> Bool {
  @lanes[from].has_car_waiting()
    and @lane_after(from) is some(to)
    and to != from
    and @lanes[to].can_take(entry_spot(passage))
}

// Moves a lane's front car to the back of the next lane on its route, if it can go.
pub fn Streets.cross(edit self, from: LaneId, passage: Passage) -> Bool {
  claim result == (old self).can_cross(from, passage)
  claim if result {
    (old self).lane_after(from) is some(to) and grid.leads_to(from, to)
  }

  claim every id in 0..grid.lane_count {
    if result and id == from {
      @lanes[id].cars == (old @lanes)[id].cars[1..]
    } else if result and (old self).lane_after(from) == id {
      @lanes[id].cars == (old @lanes)[id].cars + [moved_on((old @lanes)[from].cars[0], passage)]
    } else {
      @lanes[id] == (old @lanes)[id]
    }
  }

  if not @can_cross(from, passage) { return false }
  to = @lane_after(from) else return false
  car = @lanes[from].leave()
  @lanes[to].join(moved_on(car, passage))
  true
}

fn moved_on(take car: Car, passage: Passage) -> Car {
  claim result.id == old car.id and result.route == old car.route and result.leg == old car.leg + 1

  Car { ..car, leg: car.leg + 1, spot: entry_spot(passage), came_by: passage, has_moved: true }
}

// Takes a lane's front car off the street, if it has come to the end of its route.
pub fn Streets.park(edit self, from: LaneId) -> Car? {
  claim (result is not none)
    == ((old @lanes)[from].has_car_waiting() and (old self).lane_after(from) is none)
  claim if result is some(car) {
    car == (old @lanes)[from].cars[0] and car.leg == car.route.size - 1
  }

  claim every id in 0..grid.lane_count {
    if result is not none and id == from {
      @lanes[id].cars == (old @lanes)[id].cars[1..]
    } else {
      @lanes[id] == (old @lanes)[id]
    }
  }

  if not @lanes[from].has_car_waiting() or @lane_after(from) is not none { return none }
  @parked += 1
  @lanes[from].leave()
}

// Moves the cars along within their lanes.
pub fn Streets.roll(edit self) {
  claim every id in 0..grid.lane_count { has_rolled((old @lanes)[id], @lanes[id]) }

  for edit lane in @lanes { lane.roll() }
}
