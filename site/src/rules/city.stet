// The whole simulation, which goes forward a tick at a time.
import random { Rng }
import ./car { Car }
import ./district { District }
import ./grid { JunctionId }
import ./gridlock { Gridlock }
import ./junction { Junction, Kind }
import ./signal { Phase, cycle_ticks }
import ./streets { Streets, is_ring, keeps_rings }
import ./trips { Traffic }

// A ring never clears, so those that were found a few ticks ago are still real.
const ticks_between_searches = 6

pub type City {
  pub readonly streets: Streets,
  pub readonly junctions: List<Junction>,
  pub readonly gridlock: Gridlock,
  pub readonly just_parked: List<Car> = [],
  pub readonly ticks: Size = 0,
  rng: Rng,
} where junctions.size == grid.junction_count
  claim every ring in @gridlock.rings { is_ring(@streets, ring) }

pub fn City.new(seed: Int, kind_at: fn(JunctionId) -> Kind) -> City {
  streets = Streets()
  var rng = random.new(seed)
  junctions = List.filled_by(grid.junction_count, id => build(kind_at(id), edit rng))
  City { gridlock: gridlock.find(streets), streets, junctions, rng }
}

// Lights begin at random, so that the timed ones don't all change together.
fn build(kind: Kind, edit rng: Rng) -> Junction {
  var built = Junction(kind, Phase.all[rng.below(Phase.all.size)])
  if edit built is :timed(signal) {
    for _ in 0..rng.below(cycle_ticks) { signal.cycle() }
  }

  built
}

// Rebuilds a junction, unless it's of that kind already.
pub fn City.paint(edit self, id: JunctionId, kind: Kind) {
  claim @junctions[id].kind() == kind and identical(@streets, old @streets)

  if @junctions[id].kind() != kind {
    @junctions[id] = Junction(kind, Phase.all[@rng.below(Phase.all.size)])
  }
}

pub fn City.step(edit self, traffic: Traffic) {
  @streets.roll()
  @just_parked = park_arrivals(edit @streets)
  for id in 0..grid.junction_count { @junctions[id].step(edit @streets, id) }
  for home in District.all {
    trips.start(edit @streets, edit @rng, @gridlock, home, traffic)
  }

  @ticks += 1
  if @ticks % ticks_between_searches == 0 { @gridlock = gridlock.find(@streets) }
}

fn park_arrivals(edit streets: Streets) -> List<Car> {
  claim keeps_rings(old streets, streets)

  var arrivals = List<Car>()
  for id in 0..grid.lane_count {
    if streets.park(id) is some(car) { arrivals.push(car) }
  }

  arrivals
}
