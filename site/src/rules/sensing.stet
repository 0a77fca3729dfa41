// How a sensing light chooses its phase. Traffic engineers call this max-pressure control.
import ./grid { JunctionId, LaneId }
import ./movement { Heading, Movement, Turn }
import ./signal { Phase, Signal, keeps_time }
import ./streets { Streets }

const shortest_green = 2
const ticks_between_looks = 11

// The cars in a lane, less those in the lane that its front car needs next. A lane whose queue is
// the shorter one counts as 0, so that it doesn't hold back the others in its phase.
pub fn lane_difference(streets: Streets, id: LaneId) -> Int {
  spec behind = streets.lanes[id].cars.size
  claim result == lane_score(streets, id)

  // An empty or blocked lane never helps to win a green. One whose front car will park does.
  claim if result > 0 {
    behind > 0 and not (streets.lane_after(id) is some(next) and streets.lanes[next].is_full())
  }

  ahead = if streets.lane_after(id) is some(next) { streets.lanes[next].cars.size } else { 0 }
  max(streets.lanes[id].cars.size - ahead, 0)
}

// The total for the lanes that this phase would turn green.
pub fn queue_difference(streets: Streets, junction: JunctionId, phase: Phase) -> Int {
  claim never panics
  claim result == phase_score(streets, junction, phase)

  phase.movements().sum(movement => lane_difference(streets, grid.lane_for(junction, movement)))
}

// A tie goes to the phase that's due soonest after the current one, so they all get a turn when
// there's nothing to choose between them.
pub fn best_phase(streets: Streets, junction: JunctionId, current: Phase) -> Phase {
  claim is_best(streets, junction, result)

  var best = current.next, greatest = queue_difference(streets, junction, current.next)
  for phase in [current.next.next, current.next.next.next, current] {
    difference = queue_difference(streets, junction, phase)
    if difference > greatest { (best, greatest) = (phase, difference) }
  }

  best
}

// This judges a light by the scores below, which share none of the light's own sums.
pub spec fn is_best(streets: Streets, junction: JunctionId, chosen: Phase) -> Bool {
  every phase: Phase {
    phase_score(streets, junction, phase) <= phase_score(streets, junction, chosen)
  }
}

// Each of the junction's twelve lanes counts once if the phase turns it green, and otherwise not.
spec fn phase_score(streets: Streets, junction: JunctionId, phase: Phase) -> Int {
  opaque

  Heading.all.sum(heading => Turn.all.sum(turn => {
    way = Movement { heading, turn }
    if phase.serves(way) { lane_score(streets, grid.lane_for(junction, way)) } else { 0 }
  }))
}

spec fn lane_score(streets: Streets, id: LaneId) -> Int {
  opaque

  behind = streets.lanes[id].cars
  front = behind.first() else return 0
  next = front.route.get(front.leg + 1) else return behind.size
  max(behind.size - streets.lanes[next].cars.size, 0)
}

// One tick of a sensing light. Each change of phase wastes some time, so it only chooses now and
// then, or when its green has run out of cars.
pub fn sense(edit signal: Signal, streets: Streets, junction: JunctionId) {
  claim follows_queues(old signal, signal, streets, junction)

  signal.tick()
  if signal.green_for() < shortest_green { return }
  is_due = signal.green_for() % ticks_between_looks == 0
  if is_due or queue_difference(streets, junction, signal.phase) == 0 {
    signal.switch_to(best_phase(streets, junction, signal.phase))
  }
}

// A light only changes to the best phase, and not before the last one has had two ticks of green.
// It can't cling to a poor one, which has to be the best at every 11th tick, or once it's idle.
pub spec fn follows_queues(
  before: Signal,
  after: Signal,
  streets: Streets,
  id: JunctionId,
) -> Bool {
  green_ticks = before.green_for() + 1
  must_choose = green_ticks % 11 == 0 or phase_score(streets, id, before.phase) == 0
  keeps_time(before, after)
    and if green_ticks >= 2 and must_choose {
      is_best(streets, id, after.phase)
    } else {
      after.phase == before.phase
    }
}
