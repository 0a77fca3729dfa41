// Which cars get through a junction in one tick. Only claims use this. It doesn't call the tests
// that the junctions make, so that it can judge them.
import ./car { Passage }
import ./grid { JunctionId, LaneId }
import ./lane { entry_spot }
import ./signal { Signal }
import ./streets { Streets }

// Each car that's ready and has a green goes, and no other car in the city leaves its lane.
pub spec fn obeys_lights(before: Streets, after: Streets, id: JunctionId, signal: Signal) -> Bool {
  keeps_cars_elsewhere(before, after, id) and every from: LaneId {
    if grid.junction_of(from) == id { obeys_light(before, after, from, signal) }
  }
}

pub spec fn obeys_light(before: Streets, after: Streets, from: LaneId, signal: Signal) -> Bool {
  way = grid.movement_of(from)
  passage: Passage = match way.turn {
    :left => :left
    :straight => :straight
    :right => :right
  }

  if signal.light(way) == :green and is_ready(before, from, passage) {
    has_crossed(before, after, from, passage)
  } else {
    after.lanes[from] == before.lanes[from]
  }
}

// A car stands at the stop line, and its next lane isn't full. Nor would it cut in ahead of a car
// that's still on its way there.
pub spec fn is_ready(streets: Streets, from: LaneId, passage: Passage) -> Bool {
  front = streets.lanes[from].cars.first() else return false
  to = front.route.get(front.leg + 1) else return false
  ahead = streets.lanes[to].cars
  front.spot == 0
    and not front.has_moved
    and ahead.size < 10
    and if ahead.last() is some(last) { last.spot < entry_spot(passage) } else { true }
}

// The lane has lost just its front car, which is now in the next lane of its route.
pub spec fn has_crossed(before: Streets, after: Streets, from: LaneId, passage: Passage) -> Bool {
  front = before.lanes[from].cars.first() else return false
  to = front.route.get(front.leg + 1) else return false
  after.lanes[from].cars == before.lanes[from].cars[1..]
    and any car in after.lanes[to].cars { car.id == front.id and car.came_by == passage }
}

// The other junctions' lanes only gain cars, at the back.
pub spec fn keeps_cars_elsewhere(before: Streets, after: Streets, id: JunctionId) -> Bool {
  every other: LaneId {
    if grid.junction_of(other) != id {
      before.lanes[other].cars.is_prefix_of(after.lanes[other].cars)
    }
  }
}
