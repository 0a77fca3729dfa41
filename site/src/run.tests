import ./playing { counts_of, play_until, whole_city }
import ./rules/junction { Kind }
import ./world { World }

fn all_of(kind: Kind, held_traffic: Traffic?) -> World {
  var world = World()
  world.obey(:paint(whole_city, kind))
  world.obey(:hold_traffic(held_traffic))
  world.obey(:start_over)
  world
}

test "runs at one level want the same trips however they're painted, and account for them all" {
  set_time_limit(120s)
  var worlds = [Kind.timed, :sensing, :roundabout, :timed].map(kind => all_of(kind, 100))
  for step in 40..=120 by 10 {
    var wanted = Set<Int>()
    for edit world in worlds {
      play_until(edit world, step)
      figures = world.run.at(step)?.figures else panic("it should have got here")
      expect figures == world.city.figures
      expect figures.wanted == figures.put_off + figures.shut_in + figures.out + figures.arrived
      wanted.add(figures.wanted)
    }

    expect wanted.size == 1 and not wanted.has(0)
    if step == 60 { worlds[3].obey(:paint(whole_city, :sensing)) }
  }

  expect Set.of(worlds.map(world => world.city.figures.arrived)).size == 4
  expect [60, 70].map(step => worlds[3].run.change_before(step)) == [none, 60]
}

test "in light traffic a quicker layout has fewer arrived, since more of its drivers give up" {
  set_time_limit(4m)
  var round = all_of(:roundabout, 25), timed = all_of(:timed, 25)
  play_until(edit round, 300)
  play_until(edit timed, 300)
  (quick, slow) = (round.city.figures, timed.city.figures)
  expect counts_of(quick) == [76_326, 0, 13_972, 3550, 58_804]
  expect quick.tenths_per_trip() == 166 and slow.tenths_per_trip() is some(tenths) and tenths > 250
  expect slow.arrived > quick.arrived and slow.shut_in < quick.shut_in
  expect round.run.locks.is_empty() and timed.run.locks.is_empty()
}

test "running again repeats a run until it was changed, at any pace" {
  set_time_limit(120s)
  var world = World()
  play_until(edit world, 135)
  world.obey(:paint(whole_city, :sensing))
  play_until(edit world, 150)
  world.obey(:hold_traffic(50))
  ended = world.obey(:start_over) else panic("that should end a run")
  expect ended.setup == Setup { painting: Painting.first() } and ended.seconds == 150
  expect [130, 140].map(step => ended.change_before(step)) == [none, 135]
  expect world.run.setup.held_traffic == 50 and not world.run.setup.painting.kinds.has(:timed)

  expect world.obey(:run_again(ended.setup)) is some(brief) and brief.changed_at is none
  expect Painting.of(world.city) == Painting.first() and world.held_traffic is none
  world.obey(:ride_from(100))
  play_until(edit world, 140, frame: each(0.005, 1.0))
  for step in 40..=130 by 10 { expect world.run.at(step) == ended.at(step) }
  expect world.run.at(140) != ended.at(140) and world.run.changed_at is none
}

test "a stroke or a setting is only a change if it changes something" {
  var world = all_of(:timed, 20)
  world.obey(:paint(whole_city, :timed))
  world.obey(:hold_traffic(20))
  expect world.run.changed_at is none

  play_until(edit world, 43)
  world.obey(:hold_traffic(if each(true, false) { 21 } else { none }))
  expect world.run.changed_at == 43
}

test "a district counts from the step after it locks, and all that tie for first are named" {
  var run = Run(Setup { painting: Painting.first() })
  for _ in 1..=101 { run.add_second(Figures(), []) }
  for _ in 102..=119 { run.add_second(Figures(), [:millpond, :foundry]) }
  run.add_second(Figures(), [:northgate, :millpond, :foundry])
  expect [100, 110, 120, 130].map(step => run.at(step)?.locks.size) == [0, 2, 3, none]
  expect run.at(120)?.first_locks()
    == [Lock { place: :millpond, at: 102 }, Lock { place: :foundry, at: 102 }]
}

test "after an hour the figures stop being recorded, but the clock and the locks go on" {
  var run = Run(Setup { painting: Painting.first() })
  for _ in 0..4000 { run.add_second(Figures(), []) }
  run.add_second(Figures(), [:foundry])
  expect run.figures.size == 361 and run.locked_at(:foundry) == 4001
}

test "held at 150%, timed lights lock first, then sensing lights, and then roundabouts" {
  set_time_limit(120s)
  (kind, first) = each(
    (Kind.timed, Lock { place: :foundry, at: 57 }),
    (Kind.sensing, Lock { place: :clockhouse, at: 73 }),
    (Kind.roundabout, Lock { place: :clockhouse, at: 99 }),
  )
  var world = all_of(kind, 150)
  play_until(edit world, first.at)
  expect world.run.locks == [first]
}
