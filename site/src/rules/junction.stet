// The three kinds of junction, and how each lets cars through.
import ./car { Passage }
import ./closure { Closure }
import ./grid { JunctionId, LaneId }
import ./movement { Heading, Movement, Turn }
import ./right_of_way {
  adds_entrance, gives_way, gives_way_from, keeps_cars_elsewhere, obeys_light, obeys_lights,
}
import ./roundabout { Circle }
import ./sensing
import ./signal { Phase, Signal, keeps_cycle }
import ./streets { Streets, keeps_rings }

// A car takes the first step of its passage as it enters, and then one at each tick.
pub const ticks_to_empty = u8(Passage.round_left.steps - 1)

pub type Kind = timed | sensing | roundabout
pub type Junction = timed(Signal) | sensing(Signal) | roundabout(Circle)

pub fn Junction.new(kind: Kind, first_phase: Phase) -> Junction {
  claim result.kind() == kind

  match kind {
    :timed => :timed(Signal(first_phase))
    :sensing => :sensing(Signal(first_phase))
    :roundabout => :roundabout(Circle())
  }
}

// It replaces another, whose cars may be anywhere inside, so it's closed until they must have left.
pub fn Junction.rebuilt(kind: Kind, first_phase: Phase) -> Junction {
  // A light opens just as its first green begins.
  claim if result.signal() is some(signal) { signal.green_for() == -Int(signal.closure.opens_in()) }

  var junction = Junction(kind, first_phase)
  junction.close_for(ticks_to_empty)

  // A fresh light's cycle waits, where that of one that Undo brings back goes on.
  if edit junction is :timed(signal) | :sensing(signal) { signal.delay_cycle() }
  junction
}

// Lets no car in for this many ticks, in place of any closure that it had.
pub fn Junction.close_for(edit self, ticks: u8) {
  match edit self {
    :timed(signal) | :sensing(signal) => signal.close_for(ticks)
    :roundabout(circle) => circle.close_for(ticks)
  }
}

pub fn Junction.kind(self) -> Kind {
  match self {
    :timed(_) => :timed
    :sensing(_) => :sensing
    :roundabout(_) => :roundabout
  }
}

pub fn Junction.signal(self) -> Signal? {
  // The rules about lights go by this, so it mustn't hide one.
  claim if self is :timed(signal) | :sensing(signal) { result == signal } else { result is none }

  match self {
    :timed(signal) | :sensing(signal) => signal
    :roundabout(_) => none
  }
}

pub spec fn closure_of(junction: Junction) -> Closure {
  match junction {
    :timed(signal) | :sensing(signal) => signal.closure
    :roundabout(circle) => circle.closure
  }
}

// Whether it will let no car in for this many ticks. `step` is held to that.
pub spec fn is_closed_for(junction: Junction, ticks: Int) -> Bool {
  closure_of(junction).opens_in() > ticks
}

pub fn Junction.step(edit self, edit streets: Streets, id: JunctionId) {
  claim keeps_rings(old streets, streets)
  claim streets.started == old streets.started and streets.parked == old streets.parked
  claim @kind() == (old self).kind()
  claim if old self is :timed(before) and self is :timed(after) { keeps_cycle(before, after) }
  claim if old self is :sensing(before) and self is :sensing(after) {
    sensing.follows_queues(before, after, old streets, id)
  }

  claim if @signal() is some(signal) { obeys_lights(old streets, streets, id, signal) }
  claim if @signal() is some(signal) and signal.green_for() < 0 {
    streets.lanes == (old streets).lanes
  }

  claim if old self is :roundabout(before) and self is :roundabout(after) {
    gives_way(old streets, streets, id, before.turned(), after)
  }

  claim every ticks: Size {
    if is_closed_for(old self, ticks + 1) {
      streets.lanes == (old streets).lanes and is_closed_for(self, ticks)
    }
  }

  match edit self {
    :timed(signal) => {
      signal.cycle()
      pass_on_green(edit streets, id, signal)
    }
    :sensing(signal) => {
      sensing.sense(edit signal, streets, id)
      pass_on_green(edit streets, id, signal)
    }
    :roundabout(circle) => {
      circle.turn()
      pass_into_gaps(edit streets, id, edit circle)
    }
  }
}

table passage_for(turn: Turn) -> Passage {
  :left     => :left
  :straight => :straight
  :right    => :right
}

fn pass_on_green(edit streets: Streets, id: JunctionId, signal: Signal) {
  // Nobody runs a red light, or an amber one.
  claim before Streets.cross(_, from, _) {
    grid.junction_of(from) == id and signal.light(grid.movement_of(from)) == :green
  }

  claim keeps_rings(old streets, streets)
  claim obeys_lights(old streets, streets, id, signal)

  if not signal.has_green() { return }
  greens = signal.phase.movements()
  for done, movement in greens {
    invariant keeps_cars_elsewhere(old streets, streets, id)
    invariant every from: LaneId {
      if grid.junction_of(from) == id {
        if greens[..done].has(grid.movement_of(from)) {
          obeys_light(old streets, streets, from, signal)
        } else {
          streets.lanes[from] == (old streets).lanes[from]
        }
      }
    }

    // No two greens lead to one street, so none takes another's room.
    invariant every to: LaneId {
      grid.junction_of(to) == id
        or streets.lanes[to] == (old streets).lanes[to]
        or any way in greens[..done] { way.exit() == grid.movement_of(to).heading }
    }

    _ = streets.cross(grid.lane_for(id, movement), passage_for(movement.turn))
  }
}

fn pass_into_gaps(edit streets: Streets, id: JunctionId, edit circle: Circle) {
  claim keeps_rings(old streets, streets)
  claim gives_way(old streets, streets, id, old circle, circle)

  for done, heading in Heading.all {
    // The rule holds at the entrances that have had their turn, and the rest are untouched.
    invariant gives_way_from(old streets, streets, id, old circle, circle, 0, done)

    spec (between, midway) = (streets, circle)
    pass_into_gap(edit streets, id, edit circle, heading)
    proof adds_entrance(old streets, between, streets, id, old circle, midway, circle, done)
  }
}

// A block's three lanes share one entrance, and take turns at it.
fn pass_into_gap(edit streets: Streets, id: JunctionId, edit circle: Circle, heading: Heading) {
  claim keeps_rings(old streets, streets)
  claim gives_way_from(old streets, streets, id, old circle, circle, Int(heading), Int(heading) + 1)

  if not circle.has_gap(heading) { return }
  turns = circle.lanes_in_order(heading)
  for done, turn in turns {
    invariant streets.lanes == (old streets).lanes and circle == old circle
    invariant every passed in turns[..done] {
      not streets.can_cross(
        grid.lane_for(id, Movement { heading, turn: passed }),
        roundabout.passage_for(passed),
      )
    }

    movement = Movement { heading, turn }
    if streets.cross(grid.lane_for(id, movement), roundabout.passage_for(turn)) {
      circle.enter(movement)
      return
    }
  }
}
