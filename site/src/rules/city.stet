// The whole simulation, which goes forward a tick at a time. The tick comes first, and then how
// junctions are built and painted. undo.stet brings them back.
import random
import ./car { Car, Passage, is_same_car }
import ./figures { Figures }
import ./grid { JunctionId, LaneId }
import ./gridlock { Gridlock }
import ./junction { Junction, Kind, closure_of, is_closed_for, ticks_to_empty }
import ./lane { entry_spot }
import ./movement
import ./sensing
import ./signal { Phase, clearance, cycle_ticks }
import ./streets { Streets, is_ring, keeps_rings, only_adds_cars }
import ./trips { Traffic }

part undo

// A ring never clears, so those that were found a few ticks ago are still real.
const ticks_between_searches = 6

// Nothing in a tick depends on `last_greens`, which only Undo reads.
pub type City {
  pub readonly streets: Streets,
  pub readonly junctions: List<Junction>,
  pub readonly gridlock: Gridlock,
  pub readonly just_parked: List<Car> = [],
  pub readonly figures: Figures = Figures(),
  pub readonly ticks: Size = 0,
  last_greens: List<Green?> = List.filled(grid.junction_count, none),
  seed: Int,
} where junctions.size == grid.junction_count and last_greens.size == grid.junction_count
  claim every ring in @gridlock.rings { is_ring(@streets, ring) }
  // The figures count the cars that are really there.
  claim @figures.out == @streets.lanes.sum(lane => lane.cars.size)
  claim @figures.arrived == @streets.parked
  // Between ticks only junctions change, so once they're back as they were, a slip has left no
  // trace.
  claim every method except [step] { identical(self, City { ..old self, junctions: @junctions }) }
  // Between ticks, a junction only changes by being replaced with one that begins well, or by being
  // brought back, which has its own claims.
  claim every method except [step, restore] {
    every id: JunctionId {
      @junctions[id] == (old @junctions)[id]
        or (waits_until_empty(@junctions[id]) and has_best_phase(@junctions[id], @streets, id))
    }
  }

pub fn City.step(edit self, traffic: Traffic) {
  // Each junction takes one step, under its own id, and the city keeps the outcome.
  claim Junction.step.calls.size == grid.junction_count
  claim before Junction.step(junction, _, id) {
    id == Junction.step.calls.size and junction == (old @junctions)[id]
  }

  claim every Junction.step(junction, _, id) returned _ { @junctions[id] == junction }

  // The cars roll once, and then each junction finds the streets as the one before left them.
  claim Streets.roll.calls.size == 1
  claim before Streets.roll(streets) { streets == old @streets }
  claim before park_arrivals(streets) { last Streets.roll(rolled) returned _ and streets == rolled }
  claim before Junction.step(_, streets, id) {
    if id == 0 {
      last park_arrivals(left) returned _ and streets == left
    } else {
      last Junction.step(_, left, _) returned _ and streets == left
    }
  }

  claim last Junction.step(_, left, _) returned _ and only_adds_cars(left, @streets)

  // Nothing but the tick and the traffic has a say in which trips are wanted.
  claim trips.start.calls.size == 1
  claim before trips.start(_, _, wanted) { wanted == trips.wanted_at(old @ticks, traffic) }
  claim @figures.wanted == old @figures.wanted + trips.wanted_at(old @ticks, traffic).size

  // Each car that was out has spent one more tick on the streets.
  claim @figures.car_ticks == old @figures.car_ticks + old @figures.out

  // However the tick is put together, nobody runs a red light or an amber one.
  claim every from: LaneId { stops_at_light(old @streets, @streets, @junctions, from) }

  // A tick leaves the layout alone.
  claim every id: JunctionId { @junctions[id].kind() == (old @junctions)[id].kind() }

  // Only Undo needs the greens to be noted.
  claim has_noted_greens(old @last_greens, @last_greens, @junctions, @ticks)

  // No ring goes unnoticed for more than six ticks.
  claim @ticks == old @ticks + 1
  claim if @ticks % 6 == 0 {
    gridlock.has_every_ring(@gridlock.rings, @streets)
  } else {
    identical(@gridlock, old @gridlock)
  }

  @streets.roll()
  @just_parked = park_arrivals(edit @streets)
  for id in 0..grid.junction_count {
    invariant every Junction.step(junction, _, done) returned _ {
      done < id and @junctions[done] == junction
    }

    invariant if id == 0 {
      last park_arrivals(left) returned _ and identical(left, @streets)
    } else {
      last Junction.step(_, left, _) returned _ and identical(left, @streets)
    }

    invariant every from: LaneId {
      if grid.junction_of(from) < id {
        stops_at_light(old @streets, @streets, @junctions, from)
      } else {
        has_not_crossed(old @streets, @streets, from)
      }
    }

    @junctions[id].step(edit @streets, id)
  }

  spec crossed = @streets
  prove last Junction.step(_, left, _) returned _ and identical(left, crossed)
  turnout = trips.start(edit @streets, @gridlock, trips.wanted_at(@ticks, traffic))
  @figures.count_tick(turnout, @just_parked.size)
  @ticks += 1
  if @ticks % ticks_between_searches == 0 { @gridlock = gridlock.find(@streets) }
  note_greens(edit @last_greens, @junctions, @ticks)  // This is only for Undo.
}

spec fn stops_at_light(
  before: Streets,
  after: Streets,
  junctions: [Junction],
  from: LaneId,
) -> Bool {
  signal = junctions[grid.junction_of(from)].signal() else return true
  signal.light(grid.movement_of(from)) == :green or has_not_crossed(before, after, from)
}

// A front car that has farther to go is still at the front of its lane.
spec fn has_not_crossed(before: Streets, after: Streets, from: LaneId) -> Bool {
  before.lane_after(from) is none
    or (after.lanes[from].cars.first() is some(front)
      and is_same_car(front, before.lanes[from].cars[0]))
}

fn park_arrivals(edit streets: Streets) -> List<Car> {
  claim keeps_rings(old streets, streets)
  claim streets.started == old streets.started
    and streets.parked == old streets.parked + result.size
  claim every id: LaneId {
    was = (old streets).lanes[id]
    has_arrived = was.has_car_waiting() and (old streets).lane_after(id) is none
    streets.lanes[id].cars == was.cars[Int(has_arrived)..]
  }

  var arrivals = List<Car>()
  for id in 0..grid.lane_count {
    if streets.park(id) is some(car) { arrivals.push(car) }
  }

  arrivals
}

pub fn City.new(seed: Int, kind_at: fn(JunctionId) -> Kind) -> City {
  claim every id: JunctionId { has_best_phase(result.junctions[id], result.streets, id) }
  claim every id: JunctionId { result.junctions[id] == build(seed, id, kind_at(id)) }

  streets = Streets()
  junctions = List.filled_by(grid.junction_count, id => build(seed, id, kind_at(id)))
  City { gridlock: gridlock.find(streets), streets, junctions, seed }
}

// How a junction begins a run doesn't depend on what's painted anywhere else.
pub proof fn begins_alike(seed: Int, one: [Kind], other: [Kind], id: JunctionId) {
  require one.size == grid.junction_count and other.size == grid.junction_count
  claim if City(seed, at => one[at]) returns city and City(seed, at => other[at]) returns twin {
    if one[id] == other[id] { city.junctions[id] == twin.junctions[id] }
  }
}

// A timed light that's there at 0:00 has already run for `head_start` ticks from its first phase.
data Start { phase: Phase, head_start: Int }

// Lights begin at random, so that the timed ones don't all change together. Each junction has its
// own random numbers.
fn draw_start(seed: Int, id: JunctionId) -> Start {
  var rng = random.stream(seed, id)
  phase = Phase.all[rng.below(Phase.all.size)]
  Start { phase, head_start: rng.below(cycle_ticks) }
}

fn build(seed: Int, id: JunctionId, kind: Kind) -> Junction {
  start = draw_start(seed, id)
  var built = Junction(kind, start.phase)
  if edit built is :timed(signal) {
    for _ in 0..start.head_start { signal.cycle() }
  }

  built
}

// Rebuilds a junction, unless it's of that kind already, and returns the one that was there.
pub fn City.paint(edit self, id: JunctionId, kind: Kind) -> ignorable Replaced? {
  claim @junctions[id].kind() == kind and identical(@streets, old @streets)
  claim (result is none) == ((old @junctions)[id].kind() == kind)
  claim if result is some(replaced) {
    replaced.junction == (old @junctions)[id] and replaced.at == @ticks
  }

  claim every other: JunctionId {
    is_rebuilt = other == id and (old @junctions)[id].kind() != kind
    if not is_rebuilt {
      @junctions[other] == (old @junctions)[other]
    } else {
      // It opens at the 11th tick from now, and a light's first green begins then.
      closure_of(@junctions[id]).opens_in() == 11 and match @junctions[id] {
        :timed(signal) | :sensing(signal) => signal.green_for() == -11
        :roundabout(circle) => every place in circle.places { place == 0 }
      }
    }
  }

  if @junctions[id].kind() == kind { return none }
  drawn = draw_start(@seed, id).phase
  first_phase = if kind == :sensing { sensing.best_phase(@streets, id, drawn) } else { drawn }
  Replaced {
    junction: replace(edit @junctions[id], Junction.rebuilt(kind, first_phase)),
    at: @ticks,
  }
}

// A car inside a junction goes a spot at every tick, and is out once it reaches spot 9.
spec fn waits_until_empty(junction: Junction) -> Bool {
  every passage: Passage { is_closed_for(junction, entry_spot(passage) - 9) }
}

spec fn has_best_phase(junction: Junction, streets: Streets, id: JunctionId) -> Bool {
  if junction is :sensing(signal) { sensing.is_best(streets, id, signal.phase) } else { true }
}
