// What has become of every trip that was wanted, since the streets were empty.
import json { Json }
import ./clock { ticks_per_second }
import ./trips { Turnout }

// `car_ticks` is all the time that cars have spent on the streets, even those that are still out.
pub type Figures {
  pub readonly wanted: Size = 0,
  pub readonly put_off: Size = 0,
  pub readonly shut_in: Size = 0,
  pub readonly out: Size = 0,
  pub readonly arrived: Size = 0,
  pub readonly car_ticks: Size = 0,
}
  claim @wanted == @put_off + @shut_in + @out + @arrived

pub Figures is Json

pub fn Figures.new() -> Figures { Figures {} }

// Cars set out at the end of a tick, so it counts toward the time of those that park and not
// theirs.
pub fn Figures.count_tick(edit self, turnout: Turnout, parked: Size) {
  @car_ticks += @out
  @wanted += turnout.wanted
  @put_off += turnout.put_off
  @shut_in += turnout.shut_in
  @out += turnout.set_out - parked
  @arrived += parked
}

pub fn Figures.stayed_home(self) -> Int { @put_off + @shut_in }

// The time per trip, to the nearest tenth of a second.
pub fn Figures.tenths_per_trip(self) -> Int? {
  spec cars = @wanted - @put_off - @shut_in
  claim (result is none) == (cars == 0)
  claim if result is some(tenths) { -3 * cars < tenths * 6 * cars - 10 * @car_ticks <= 3 * cars }

  divisor = (@out + @arrived) * ticks_per_second
  if divisor == 0 { none } else { (@car_ticks * 10 + divisor / 2) / divisor }
}
