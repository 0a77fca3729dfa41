// Runs with simple figures, for tests that have no need of a city.
import ./logbook { Logbook }
import ./painting { Painting }
import ./rules/district { District }
import ./rules/figures { Figures }
import ./rules/trips { Turnout }
import ./run { Lock, Run, Setup }

// In each second `cars` set out, two drivers are put off and three are shut in. Each trip takes
// `trip_seconds`.
pub fn steady_run(
  seconds: Int,
  cars: Size = 10,
  trip_seconds: Int = 20,
  locks: [Lock] = [],
  changed_at: Int? = none,
  setup: Setup = Setup { painting: Painting.first() },
) -> Run {
  var run = Run(setup), figures = Figures()
  for second in 1..=seconds {
    for _ in 0..5 { figures.count_tick(Turnout {}, 0) }
    turnout = Turnout { wanted: cars + 5, put_off: 2, shut_in: 3, set_out: cars }
    figures.count_tick(turnout, if second > trip_seconds { cars } else { 0 })
    run.add_second(figures, locks.filter(lock => lock.at <= second).map(lock => lock.place))
    if changed_at == second { run.note_change() }
  }

  run
}

pub fn logbook_of(runs: [Run]) -> Logbook {
  var book = Logbook()
  for run in runs { book.keep(run) }
  book
}

// Five runs of over an hour, with long figures, notes and ties.
pub fn crowded_logbook() -> Logbook {
  logbook_of(
    List.filled_by(
      5,
      i => steady_run(
        3600 + i,
        cars: 1500 - 300 * i,
        trip_seconds: 1200 - 250 * i,
        locks: District.all[..[12, 3, 1, 1, 0][i]].map(place => Lock { place, at: 3542 }),
        changed_at: 3000,
        setup: Setup { painting: Painting.first(), held_traffic: 150 },
      ),
    )
  )
}
