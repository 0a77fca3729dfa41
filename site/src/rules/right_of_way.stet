// Which cars get through a junction in one tick. Only claims use this. It doesn't call the tests
// that the junctions make, so that it can judge them.
import ./car { Passage }
import ./grid { JunctionId, LaneId }
import ./lane { entry_spot }
import ./movement { Heading, Movement, Turn }
import ./roundabout { Circle, Place }
import ./signal { Signal }
import ./streets { Streets }

part proofs/right_of_way

// Each car that's ready and has a green goes, and no other car in the city leaves its lane.
pub spec fn obeys_lights(before: Streets, after: Streets, id: JunctionId, signal: Signal) -> Bool {
  keeps_cars_elsewhere(before, after, id) and every from: LaneId {
    if grid.junction_of(from) == id { obeys_light(before, after, from, signal) }
  }
}

pub spec fn obeys_light(before: Streets, after: Streets, from: LaneId, signal: Signal) -> Bool {
  way = grid.movement_of(from)
  passage: Passage = match way.turn {
    :left => :left
    :straight => :straight
    :right => :right
  }

  if signal.light(way) == :green and is_ready(before, from, passage) {
    has_crossed(before, after, from, passage)
  } else {
    after.lanes[from] == before.lanes[from]
  }
}

// `met` is the circle as the drivers find it, and `left` is the circle once they've entered.
pub spec fn gives_way(
  before: Streets,
  after: Streets,
  id: JunctionId,
  met: Circle,
  left: Circle,
) -> Bool {
  keeps_cars_elsewhere(before, after, id)
    and left.closure == met.closure
    and (every heading: Heading { gives_way_at(before, after, id, met, left, heading) })
    and every place: Place { place % 3 == 1 or left.places[place] == met.places[place] }
}

// A car only goes into a gap, and the circle then has it for as long as it takes to reach its exit.
// Nobody is left waiting who is ready and still has a gap.
spec fn gives_way_at(
  before: Streets,
  after: Streets,
  id: JunctionId,
  met: Circle,
  left: Circle,
  heading: Heading,
) -> Bool {
  place = entrance_for(heading)

  // Each turn takes a different time, so this says which lane's car entered. It's 0 if none did.
  entered = Int(left.places[place]) - Int(met.places[place])
  entered is 0 | 2 | 5 | 8 and every turn: Turn {
    from = grid.lane_for(id, Movement { heading, turn })
    (passage, ticks_on_circle) = way_round(turn)
    if entered == ticks_on_circle {
      has_gap(met, heading)
        and is_ready(before, from, passage)
        and has_crossed(before, after, from, passage)
    } else {
      after.lanes[from] == before.lanes[from]
        and not (has_gap(left, heading) and is_ready(after, from, passage))
    }
  }
}

// It's open, and no car is at the entrance, just past it, or within four places of reaching it.
spec fn has_gap(circle: Circle, heading: Heading) -> Bool {
  circle.closure.opens_in() == 0 and every place: Place {
    circle.places[place] == 0 or 4 < (entrance_for(heading) - place + 12) % 12 < 11
  }
}

// The entrances are a quarter of the circle apart, and the traffic goes counterclockwise.
spec fn entrance_for(heading: Heading) -> Int { (13 - 3 * Int(heading)) % 12 }

spec fn way_round(turn: Turn) -> (Passage, Int) {
  match turn {
    :right => (:round_right, 2)
    :straight => (:round_straight, 5)
    :left => (:round_left, 8)
  }
}

// A car stands at the stop line, and its next lane isn't full. Nor would it cut in ahead of a car
// that's still on its way there.
spec fn is_ready(streets: Streets, from: LaneId, passage: Passage) -> Bool {
  front = streets.lanes[from].cars.first() else return false
  to = front.route.get(front.leg + 1) else return false
  ahead = streets.lanes[to].cars
  front.spot == 0
    and not front.has_moved
    and ahead.size < 10
    and if ahead.last() is some(last) { last.spot < entry_spot(passage) } else { true }
}

// The lane has lost just its front car, which is now in the next lane of its route.
spec fn has_crossed(before: Streets, after: Streets, from: LaneId, passage: Passage) -> Bool {
  front = before.lanes[from].cars.first() else return false
  to = front.route.get(front.leg + 1) else return false
  after.lanes[from].cars == before.lanes[from].cars[1..]
    and any car in after.lanes[to].cars { car.id == front.id and car.came_by == passage }
}

// The other junctions' lanes only gain cars, at the back.
pub spec fn keeps_cars_elsewhere(before: Streets, after: Streets, id: JunctionId) -> Bool {
  every other: LaneId {
    if grid.junction_of(other) != id {
      before.lanes[other].cars.is_prefix_of(after.lanes[other].cars)
    }
  }
}
