// A junction's traffic lights. Timed and sensing lights are the same hardware, and differ only in
// how the next phase is chosen.
import ./closure { Closure, counts_down }
import ./movement { Heading, Movement, Turn }

// Between two phases, nothing is green for this many ticks, so that the junction can empty.
pub const clearance = 3
const amber_ticks = 2

// A timed light goes through these in order, and gives each one its `green_ticks`.
pub table Phase    | next: Phase       | green_ticks: Int {
  north_south      | :north_south_left | 14
  north_south_left | :east_west        | 6
  east_west        | :east_west_left   | 14
  east_west_left   | :north_south      | 6
}

pub const cycle_ticks = Phase.all.sum(phase => clearance + phase.green_ticks)

// While one street turns left, the other is free to turn right.
table green_in(phase: Phase, heading: Heading, turn: Turn) -> Bool {
  :north_south      | :north or :south | :straight or :right => true
  :north_south_left | :north or :south | :left               => true
  :north_south_left | :east or :west   | :right              => true
  :east_west        | :east or :west   | :straight or :right => true
  :east_west_left   | :east or :west   | :left               => true
  :east_west_left   | :north or :south | :right              => true
  _                 | _                | _                   => false
}

pub fn Phase.serves(self, movement: Movement) -> Bool {
  green_in(self, movement.heading, movement.turn)
}

// No lane is left out of the cycle.
claim every way: Movement {
  any phase: Phase { phase.serves(way) }
}

const served = Phase.all.map(phase => movement.all.filter(each => phase.serves(each)))

pub fn Phase.movements(self) -> [Movement] {
  claim every way: Movement { result.count(each => each == way) == Int(@serves(way)) }
  claim every way: Movement { result.has(way) == @serves(way) }
  claim every later in 0..result.size {
    every earlier in 0..later { result[earlier].exit() != result[later].exit() }
  }

  served[Int(self)]
}

pub type Light = red | amber | green

// `age` is the number of ticks since the phase `before` ended. A new signal has no such phase.
// Nothing is green during a `closure`, but the cycle goes on, unless it still has a `delay` of some
// ticks. Only a freshly painted light is given one.
pub type Signal {
  pub readonly phase: Phase,
  before: Phase? = none,
  age: Size = 0,
  pub readonly closure: Closure = Closure.open(),
  delay: u8 = 0,
}
  claim every method except [close_for] { @closure.opens_in() <= old @closure.opens_in() }

pub fn Signal.new(phase: Phase) -> Signal {
  claim result.green_for() == -3 and result.closure.opens_in() == 0

  Signal { phase }
}

pub fn Signal.light(self, movement: Movement) -> Light {
  claim (result == :green)
    == (@green_for() >= 0 and @closure.opens_in() == 0 and @phase.serves(movement))

  if @has_green() and @phase.serves(movement) { return :green }
  if @age < amber_ticks and @before is some(phase) and phase.serves(movement) { return :amber }
  :red
}

pub proof fn greens_never_cross(signal: Signal, a: Movement, b: Movement) {
  claim if signal.light(a) == :green and signal.light(b) == :green { not a.crosses(b) }

  // This says the same as a driver would, in case `crosses` is wrong. Cars from two sides go to
  // different streets, and either one keeps to its corner or they mirror each other.
  claim if signal.light(a) == :green and signal.light(b) == :green and a.heading != b.heading {
    are_mirrored = a.turn == b.turn and a.heading == b.heading.to_left.to_left
    a.exit() != b.exit() and (a.turn == :right or b.turn == :right or are_mirrored)
  }
}

// How many ticks of green the phase has had. It's negative while the junction is emptying.
pub fn Signal.green_for(self) -> Int { @age - clearance - @delay }

pub fn Signal.has_green(self) -> Bool { @green_for() >= 0 and @closure.is_over() }

pub fn Signal.close_for(edit self, ticks: u8) { @closure = Closure.lasting(ticks) }

// Has the cycle wait until the closure is over, so that the light opens with a whole green.
pub fn Signal.delay_cycle(edit self) { (@age, @delay) = (clearance, @closure.opens_in()) }

pub fn Signal.tick(edit self) {
  @closure = @closure.after_tick()
  if @delay > 0 { @delay -= 1 } else { @age += 1 }
}

// Asking for the phase that's already showing just lets it go on.
pub fn Signal.switch_to(edit self, phase: Phase) {
  claim @phase == phase
  claim if phase != old @phase { @green_for() == -3 }

  if phase != @phase { self = Signal { phase, before: @phase, closure: @closure } }
}

// One tick of a timed light, which takes no notice of the cars.
pub fn Signal.cycle(edit self) {
  claim keeps_cycle(old self, self)

  @tick()
  if @green_for() >= @phase.green_ticks { @switch_to(@phase.next) }
}

// The timetable is written out again here, so that a slip in Phase's table can't change both.
pub spec fn keeps_cycle(before: Signal, after: Signal) -> Bool {
  (green_ticks, next) = match before.phase {
    :north_south => (14, Phase.north_south_left)
    :north_south_left => (6, Phase.east_west)
    :east_west => (14, Phase.east_west_left)
    :east_west_left => (6, Phase.north_south)
  }

  keeps_time(before, after)
    and after.phase == if before.green_for() + 1 < green_ticks { before.phase } else { next }
}

// In a tick, either the phase gets a tick older, or a new one begins with three ticks of no green.
// Any closure gets a tick shorter.
pub spec fn keeps_time(before: Signal, after: Signal) -> Bool {
  after.green_for() == if after.phase == before.phase { before.green_for() + 1 } else { -3 }
    and counts_down(before.closure, after.closure)
}
