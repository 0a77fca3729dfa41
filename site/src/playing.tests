// Helpers for the tests that play a world, with no page.
import ./brush { Reach }
import ./rules/figures { Figures }
import ./world { World }

pub const whole_city = Reach.city.around(0)

pub fn play_until(edit world: World, seconds: Int, frame: F64 = 0.125) {
  while world.run.seconds < seconds { world.advance(frame) }
}

// In the comparison's order.
pub fn counts_of(figures: Figures) -> [Int; 5] {
  [figures.wanted, figures.put_off, figures.shut_in, figures.out, figures.arrived]
}
