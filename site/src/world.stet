// The city as it's watched. This turns seconds into ticks, and keeps what a picture needs from the
// ticks before.
import ./brush { Patch }
import ./painting { Painting }
import ./ride { Ride }
import ./rules/car { Car }
import ./rules/census { Census }
import ./rules/city { City }
import ./rules/clock { ticks_per_second }
import ./rules/grid { JunctionId }
import ./rules/junction { Kind }
import ./rules/rush_hour
import ./rules/trips { Traffic }
import ./run { Run }
import ./scene/paths { parking_steps }

const seed = 1

// The city runs this long before anyone sees it, so that its streets aren't empty.
const warm_up_ticks = 240

// A slow machine lets the city slow down, and doesn't try to catch up.
const most_ticks_per_frame = 2.0

const most_samples = 360

// One second's traffic, and the average speed at each kind of junction.
pub data Sample { traffic: Traffic, speeds: List<F64?> }

const seconds_to_dry = 0.8

// Fresh paint shines for a moment. Its `wetness` falls from 1 to 0.
pub data Splash { patch: Patch, kind: Kind, wetness: F64 = 1.0 }

// Something that the viewer wants done.
pub type Order = paint(Patch, Kind) | start_over | ride_from(JunctionId) | end_ride

// `parking` has the cars that parked at each of the last few ticks, with the latest first.
// `progress` goes from 0 to 1 during a tick. With no `held_traffic`, it comes in waves.
pub type World {
  pub held_traffic: Traffic? = none,
  pub readonly city: City,
  pub readonly run: Run = Run(),
  pub readonly census: Census = Census.empty(),
  pub readonly history: List<Sample> = [],
  pub readonly ride: Ride? = none,
  pub readonly splashes: List<Splash> = [],
  pub readonly parking: List<List<Car>> = [],
  pub readonly progress: F64 = 0.0,
}
  // Only an order can swap the city for a new one, or an earlier one, and so lose its cars.
  claim every method except [obey] {
    @city.ticks > old @city.ticks or identical(@city.streets, old @city.streets)
  }

pub fn World.new(painting: Painting = Painting.first()) -> World {
  warmed_up(City(seed, id => painting.kinds[id]), none)
}

fn warmed_up(take city: City, held_traffic: Traffic?) -> World {
  var world = World { city, held_traffic }
  for _ in 0..warm_up_ticks { world.tick() }
  world
}

pub fn World.obey(edit self, order: Order) {
  claim order is :start_over or identical(@city.streets, old @city.streets)

  match order {
    :paint(patch, kind) => @paint(patch, kind)
    :start_over => self = warmed_up(City(seed, id => @city.junctions[id].kind()), @held_traffic)
    :ride_from(id) => @ride = Ride.from(@city, id)
    :end_ride => @ride = none
  }
}

fn World.paint(edit self, patch: Patch, kind: Kind) {
  changed = patch.junctions().filter(id => @city.junctions[id].kind() != kind)
  for id in changed { @city.paint(id, kind) }
  if not changed.is_empty() { @splashes.push(Splash { patch, kind }) }
}

// This is apart from `advance`, since paint dries even while the traffic is paused.
pub fn World.dry_paint(edit self, seconds: F64) {
  for edit splash in @splashes { splash.wetness -= seconds / seconds_to_dry }
  @splashes.retain(splash => splash.wetness > 0)
}

pub fn World.advance(edit self, seconds: F64) {
  @progress += min(seconds * F64(ticks_per_second), most_ticks_per_frame)
  while @progress >= 1 {
    @progress -= 1
    @tick()
  }
}

fn World.tick(edit self) {
  traffic = @held_traffic else rush_hour.traffic_at(@city.ticks)
  @city.step(traffic)
  @ride = @ride?.continued(@city.streets)
  @parking.insert(0, @city.just_parked)
  @parking.truncate(parking_steps)
  if @city.ticks % ticks_per_second == 0 { @take_census(traffic) }
}

fn World.take_census(edit self, traffic: Traffic) {
  @census = Census.of(@city)
  @run.add_second(@census.locked)
  @history.push(Sample { traffic, speeds: Kind.all.map(kind => @census.at_kind(kind).speed()) })
  if @history.size > most_samples { _ = @history.remove(0) }
}
