// The record of one run, which is written as it goes. Its times are whole seconds from 0:00.
import json { Json }
import ./painting { Painting }
import ./rules/district { District }
import ./rules/figures { Figures }
import ./rules/trips { Traffic }

// Runs can be compared every ten seconds, from when the city appears until the hour is up.
pub const seconds_per_step = 10
pub const first_step = 40
pub const last_step = 3600
pub type Step = Int where 0 <= it <= last_step and it % seconds_per_step == 0

// All that a run needs to begin. With no `held_traffic`, it comes in waves.
pub data Setup { painting: Painting, held_traffic: Traffic? = none }

// When a district's first ring was found.
pub data Lock { place: District, at: Size }

// How a run stood at one step. Its `locks` are in the order that they happened.
pub data Standing { figures: Figures, locks: List<Lock> }

pub fn Standing.first_locks(self) -> List<Lock> {
  @locks.filter(lock => @locks.all(other => lock.at <= other.at))
}

// It has `figures` for each step, from 0:00. `changed_at` is when it first left its `setup`.
pub type Run {
  pub readonly setup: Setup,
  pub readonly seconds: Size,
  pub readonly figures: List<Figures>,
  pub readonly locks: List<Lock>,
  pub readonly changed_at: Size? = none,
}
  claim @figures.size == min(@seconds, 3600) / 10 + 1
  claim every method { keeps_past(old self, self) }

pub Run is Json

pub spec fn keeps_past(before: Run, after: Run) -> Bool {
  after.setup == before.setup and after.seconds >= before.seconds and every step: Step {
    if step <= before.seconds { after.at(step) == before.at(step) }
  }
}

pub fn Run.new(setup: Setup) -> Run { Run { setup, seconds: 0, figures: [Figures()], locks: [] } }

pub fn Run.add_second(edit self, figures: Figures, locked: [District]) {
  claim @seconds == old @seconds + 1
  claim if Step.of(@seconds) is some(step) { @at(step)?.figures == figures }
  claim every place: District {
    @locked_at(place)
      == ((old self).locked_at(place) else (if locked.has(place) { some(@seconds) } else { none }))
  }

  now = @seconds + 1
  fresh = locked.filter(place => @locked_at(place) is none)
  @locks.extend(fresh.map(place => Lock { place, at: now }))
  if Step.of(now) is not none { @figures.push(figures) }
  @seconds = now
}

pub fn Run.note_change(edit self) { @changed_at = @changed_at else @seconds }

pub fn Run.locked_at(self, place: District) -> Size? {
  @locks.first_where(lock => lock.place == place)?.at
}

pub fn Run.at(self, step: Step) -> Standing? {
  claim (result is none) == (@seconds < step)

  if @seconds < step { return none }
  Standing {
    figures: @figures[step / seconds_per_step],
    locks: @locks.filter(lock => lock.at <= step),
  }
}

// A change that's made while the clock reads 1:00 comes after the figures for 1:00.
pub fn Run.change_before(self, step: Step) -> Size? {
  if @changed_at is some(time) and time < step { time } else { none }
}
