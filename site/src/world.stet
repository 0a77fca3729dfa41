// The city as it's watched. This turns seconds into ticks, and keeps what a picture needs from the
// ticks before.
import ./brush { Patch }
import ./painting { Painting }
import ./ride { Ride }
import ./rules/car { Car }
import ./rules/census { Census }
import ./rules/city { City }
import ./rules/clock { ticks_per_second }
import ./rules/grid { JunctionId }
import ./rules/junction { Kind }
import ./rules/rush_hour
import ./rules/trips { Traffic }
import ./run { Run, Setup, Step, first_step, keeps_past }
import ./scene/paths { parking_steps }
import ./strokes { Strokes, lead_up_to }

const seed = 1

// The city runs this long before anyone sees it, so that its streets aren't empty.
const warm_up_ticks = first_step * ticks_per_second

// A slow machine lets the city slow down, and doesn't try to catch up.
const most_ticks_per_frame = 2.0

const most_samples = 360

// One second's traffic, and the average speed at each kind of junction.
pub data Sample { traffic: Traffic, speeds: List<F64?> }

const seconds_to_dry = 0.8

// Fresh paint shines for a moment. Its `wetness` falls from 1 to 0.
pub data Splash { patch: Patch, kind: Kind, wetness: F64 = 1.0 }

// Something that the viewer wants done. A stroke is all the paint until the next one begins.
pub type Order =
  | begin_stroke
  | paint(Patch, Kind)
  | undo
  | hold_traffic(Traffic?)
  | start_over
  | run_again(Setup)
  | ride_from(JunctionId)
  | end_ride

// The traffic setting that a world would have after these orders, if it had `held` before them.
pub fn held_traffic_after(orders: [Order], take held: Traffic?) -> Traffic? {
  for order in orders {
    if order is :hold_traffic(level) { held = level }
    if order is :run_again(setup) { held = setup.held_traffic }
  }

  held
}

// `parking` has the cars that parked at each of the last few ticks, with the latest first.
// `progress` goes from 0 to 1 during a tick. With no `held_traffic`, it comes in waves.
pub type World {
  pub readonly held_traffic: Traffic?,
  pub readonly city: City,
  pub readonly run: Run,
  pub readonly census: Census = Census.empty(),
  pub readonly history: List<Sample> = [],
  pub readonly ride: Ride? = none,
  pub readonly strokes: Strokes = Strokes(),
  pub readonly splashes: List<Splash> = [],
  pub readonly parking: List<List<Car>> = [],
  pub readonly progress: F64 = 0.0,
}
  // The run's record keeps the city's time, and has the figures that the city has at each step.
  claim @run.seconds == @city.ticks / 6
  claim every step: Step {
    if @city.ticks == step * 6 { @run.at(step)?.figures == @city.figures }
  }
  claim every method except [obey] { keeps_past(old @run, @run) }
  // The strokes account for all the paint since the oldest of them, however many ticks have passed.
  claim lead_up_to(@strokes, @city)
  claim every method except [obey, paint, undo] { identical(@strokes, old @strokes) }
  // Only an order can swap the city for a new one, or an earlier one, and so lose its cars.
  claim every method except [obey] {
    @city.ticks > old @city.ticks or identical(@city.streets, old @city.streets)
  }

pub fn World.new(painting: Painting = Painting.first()) -> World { warmed_up(Setup { painting }) }

fn warmed_up(setup: Setup) -> World {
  city = City(seed, id => setup.painting.kinds[id])
  var world = World { city, run: Run(setup), held_traffic: setup.held_traffic }
  for _ in 0..warm_up_ticks { world.tick() }
  world
}

// Returns the run that the order ends, if it ends one.
pub fn World.obey(edit self, order: Order) -> ignorable Run? {
  claim if order is :start_over | :run_again(_) {
    result == old @run
  } else {
    result is none and identical(@city.streets, old @city.streets) and keeps_past(old @run, @run)
  }

  // Undo brings back exactly the layout from before the stroke, and the run goes on as it was.
  claim if order is :undo and (old @strokes).latest.last() is some(stroke) {
    every id: JunctionId { @city.junctions[id].kind() == stroke.layout.kinds[id] }
  }

  claim if order is :undo {
    @run == old @run and @city.ticks == old @city.ticks and @held_traffic == old @held_traffic
  }

  claim if order is :start_over | :run_again(_) { @strokes.latest.is_empty() }

  // The page shows the traffic setting before its orders have been obeyed.
  claim @held_traffic == held_traffic_after([order], old @held_traffic)

  match order {
    :begin_stroke => @strokes.begin()
    :paint(patch, kind) => @paint(patch, kind)
    :undo => @undo()
    :hold_traffic(level) => @hold_traffic(level)
    :start_over => return replace(edit self, warmed_up(@setup_now())).run
    :run_again(setup) => return replace(edit self, warmed_up(setup)).run
    :ride_from(id) => @ride = Ride.from(@city, id)
    :end_ride => @ride = none
  }

  none
}

fn World.setup_now(self) -> Setup {
  Setup { painting: Painting.of(@city), held_traffic: @held_traffic }
}

fn World.paint(edit self, patch: Patch, kind: Kind) {
  changed = patch.junctions().filter(id => @city.junctions[id].kind() != kind)
  if changed.is_empty() { return }
  for id in changed { @strokes.paint(edit @city, id, kind) }
  @splashes.push(Splash { patch, kind })
  @run.note_change()
}

// Paint that's gone mustn't go on shining.
fn World.undo(edit self) {
  @strokes.undo(edit @city)
  @splashes.clear()
}

fn World.hold_traffic(edit self, level: Traffic?) {
  if level != @held_traffic { @run.note_change() }
  @held_traffic = level
}

// This is apart from `advance`, since paint dries even while the traffic is paused.
pub fn World.dry_paint(edit self, seconds: F64) {
  for edit splash in @splashes { splash.wetness -= seconds / seconds_to_dry }
  @splashes.retain(splash => splash.wetness > 0)
}

pub fn World.advance(edit self, seconds: F64) {
  @progress += min(seconds * F64(ticks_per_second), most_ticks_per_frame)
  while @progress >= 1 {
    @progress -= 1
    @tick()
  }
}

fn World.tick(edit self) {
  traffic = @held_traffic else rush_hour.traffic_at(@city.ticks)
  @city.step(traffic)
  @ride = @ride?.continued(@city.streets)
  @parking.insert(0, @city.just_parked)
  @parking.truncate(parking_steps)
  if @city.ticks % ticks_per_second == 0 {
    @run.add_second(@city.figures, @city.gridlock.locked_districts())
    @take_census(traffic)
  }
}

fn World.take_census(edit self, traffic: Traffic) {
  @census = Census.of(@city)
  @history.push(Sample { traffic, speeds: Kind.all.map(kind => @census.at_kind(kind).speed()) })
  if @history.size > most_samples { _ = @history.remove(0) }
}
