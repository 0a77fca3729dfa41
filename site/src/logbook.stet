// The runs that have been kept.
import json { Json }
import ./painting { Painting }
import ./run { Run }

const most_runs = 5
const fewest_seconds = 50

pub data KeptRun { number: Size, run: Run }

// The oldest run comes first.
pub type Logbook { pub readonly runs: List<KeptRun>, next_number: Size }
  claim @runs.size <= 5
  claim every kept in @runs { kept.run.seconds >= 50 and kept.number < @next_number }
  // allow(slow-guard): there are five runs at most.
  claim every later in 0..@runs.size {
    every earlier in 0..later { @runs[earlier].number < @runs[later].number }
  }
  // Once a number has been given, it stands for the same run until that goes, and then for none.
  claim every method {
    @next_number >= old @next_number
      and every kept in @runs { kept.number >= old @next_number or (old @runs).has(kept) }
  }

pub Logbook is Json

pub fn Logbook.new() -> Logbook { Logbook { runs: [], next_number: 1 } }

pub fn Logbook.keep(edit self, run: Run) {
  claim if run.seconds < 50 {
    self == old self
  } else {
    @runs == (old @runs)[Int(old @runs.size == 5)..] + [KeptRun { number: old @next_number, run }]
  }

  if run.seconds < fewest_seconds { return }
  if @runs.size == most_runs { _ = @runs.remove(0) }
  @runs.push(KeptRun { number: @next_number, run })
  @next_number += 1
}

// Whether this is the first layout of a run that would be kept, once the current one had ended.
pub fn Logbook.would_have(self, layout: Painting, current: Run) -> Bool {
  var after = copy self
  after.keep(current)
  after.runs.any(kept => kept.run.setup.painting == layout)
}

pub fn Logbook.forget(edit self, number: Size) {
  claim @runs == (old @runs).filter(kept => kept.number != number)

  @runs.retain(kept => kept.number != number)
}
