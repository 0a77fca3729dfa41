// Sets runs side by side, at one step of the clock.
import ./rules/figures { Figures }
import ./run { Run, Step, last_step, seconds_per_step }

// The latest step that every run has reached.
pub fn common_step(runs: [Run]) -> Step {
  require runs.size > 0
  claim every step: Step {
    (step <= result) == (every run in runs { step <= run.seconds })
  }

  step_before(runs.map(run => run.seconds).min() else panic("there should be a run"))
}

// The latest step that any run has reached.
pub fn farthest_step(runs: [Run]) -> Step {
  require runs.size > 0
  claim every step: Step {
    (step <= result) == (any run in runs { step <= run.seconds })
  }

  step_before(runs.map(run => run.seconds).max() else panic("there should be a run"))
}

fn step_before(seconds: Size) -> Step {
  min(seconds, last_step) / seconds_per_step * seconds_per_step
}

// The figures of the runs that have reached this step.
pub fn rivals_at(runs: [Run], step: Step) -> List<Figures> {
  runs.filter_map(run => run.at(step)?.figures)
}

// These two judge one of the `rivals`. It can tie, but it can't win alone.
pub fn has_most_arrived(figures: Figures, rivals: [Figures]) -> Bool {
  rivals.size >= 2 and rivals.all(other => other.arrived <= figures.arrived)
}

// Times are compared as they're shown, so that two which read the same are a tie.
pub fn has_least_time(figures: Figures, rivals: [Figures]) -> Bool {
  tenths = figures.tenths_per_trip() else return false
  rivals.size >= 2 and rivals.filter_map(other => other.tenths_per_trip()).min() == tenths
}
