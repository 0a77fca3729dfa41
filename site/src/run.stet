// The record of one run, which is written a second at a time. Its times are whole seconds from
// 0:00.
import ./rules/district { District }

// When a district's first ring was found.
pub data Lock { place: District, at: Size }

pub type Run { pub readonly seconds: Size = 0, pub readonly locks: List<Lock> = [] }

pub fn Run.new() -> Run { Run {} }

pub fn Run.add_second(edit self, locked: [District]) {
  @seconds += 1
  for place in locked {
    if @locked_at(place) is none { @locks.push(Lock { place, at: @seconds }) }
  }
}

pub fn Run.locked_at(self, place: District) -> Size? {
  @locks.first_where(lock => lock.place == place)?.at
}
