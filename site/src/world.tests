import ./brush { Reach }
import ./page/choices { Pace }
import ./playing { play_until }
import ./rules/district { District }
import ./rules/signal { Phase }

test "starting over clears the rings, and keeps the paint" {
  set_time_limit(120s)
  var world = World()
  world.obey(:hold_traffic(150))
  while world.census.locked.is_empty() { world.advance(1) }
  world.obey(:paint(Reach.district.around(0), :roundabout))
  kinds = world.city.junctions.map(each => each.kind())

  world.obey(:hold_traffic(none))
  world.obey(:start_over)
  expect world.city.junctions.map(each => each.kind()) == kinds and kinds[0] == :roundabout
  expect world.census.locked.is_empty() and world.city.ticks == warm_up_ticks
}

test "a second is six ticks, and a long gap between frames isn't made up" {
  var world = World()
  for _ in 0..8 { world.advance(0.125) }
  expect world.city.ticks == warm_up_ticks + 6

  world.advance(3600)
  expect world.city.ticks == warm_up_ticks + 8
}

test "the history has a sample for each second, and forgets those over six minutes old" {
  set_time_limit(120s)
  var world = World()
  expect world.history.size == 40 and world.history[39].traffic == 100
  expect world.history[39].speeds == Kind.all.map(kind => world.census.at_kind(kind).speed())

  world.obey(:hold_traffic(0))
  for _ in 0..4 * 361 { world.advance(0.25) }
  expect world.history.size == 360 and world.history.all(sample => sample.traffic == 0)
}

test "a ride stays with one car until that car parks" {
  var world = World()
  world.obey(:ride_from(District.foundry.junction_at(4, 4)))
  first = copy world.ride else panic("the junction should have cars")
  var visited = Set<Int>()
  while world.ride is some(ride) and world.city.ticks < 2000 {
    expect ride.car.id == first.car.id
    visited.add(ride.lanes_left()[0])
    world.tick()
  }

  expect visited.size == first.lanes_left().size and visited.size > 3
  expect world.city.just_parked.any(car => car.id == first.car.id)
}

test "the clock reads 0:59 after 119 ticks and 1:00 after 120, at any pace" {
  pace = each(Pace.slow, Pace.normal, Pace.fast)
  var world = World()
  expect world.run.seconds == 40
  for (ticks, seconds) in [(119, 59), (120, 60)] {
    while world.city.ticks < 240 + ticks { world.advance(pace.factor / 60) }
    expect world.run.seconds == seconds
  }
}

test "a district's time is that of its first ring, and nobody is put off before the city's" {
  set_time_limit(120s)
  var world = World(), first_rings = Map<District, Int>()
  world.obey(:hold_traffic(150))
  for _ in 0..600 {
    world.tick()
    if first_rings.is_empty() { expect world.city.figures.put_off == 0 }
    for id in world.city.gridlock.rings.flat_map(ring => ring) {
      _ = first_rings.get_or_insert(district.of_lane(id), world.city.ticks / 6)
    }

    for place in District.all { expect world.run.locked_at(place) == first_rings.get(place) }
  }

  expect first_rings.size >= 4 and world.city.figures.put_off > 0
}

// Each timed light's phase and how far through it it is, once the city has started over.
fn timings(take world: World) -> List<(Phase, Int)?> {
  world.obey(:start_over)
  world.city.junctions.map(junction => {
    if junction is :timed(signal) { some((signal.phase, signal.green_for())) } else { none }
  })
}

test "paint elsewhere doesn't retime a timed light in the next run" {
  set_time_limit(120s)
  var world = World()
  untouched = timings(world)
  world.obey(:paint(Reach.one.around(0), :sensing))
  repainted = timings(world)
  expect repainted.count(timing => timing is not none) == 287
  expect (every id in 1..grid.junction_count { repainted[id] == untouched[id] })

  for (place, kind) in [(District.northgate, Kind.roundabout), (District.old_town, Kind.timed)] {
    world.obey(:paint(Reach.district.around(place.junction_at(0, 0)), kind))
  }

  far = [District.larkfield, :lantern_hill, :millpond].flat_map(place => place.junctions())
  swapped = timings(world)
  expect far.count(id => swapped[id] == untouched[id]) == 216

  // They don't all change together.
  expect Set.of(far.filter_map(id => swapped[id]?.0)).size == 4
  expect Set.of(far.filter_map(id => swapped[id])).size > 40
}

// The kind of each district that has locked, in the order that they did.
fn kinds_locked(world: World) -> List<Kind> {
  world.run.locks.map(lock => world.city.junctions[lock.place.junction_at(0, 0)].kind())
}

test "left alone, the city does what README.md opens by saying" {
  set_time_limit(4m)
  var world = World()
  speeds =
    Kind.all.map(kind => world.census.at_kind(kind).speed() else panic("it should have cars"))
  expect 17_000 < world.city.figures.out < 19_000
  expect speeds[Int(Kind.roundabout)] == speeds.max()

  play_until(edit world, 150)
  expect kinds_locked(world).count(kind => kind == :timed) == 4
  expect not kinds_locked(world).has(:sensing) and world.city.figures.out > 20_000

  while world.run.locks.size < 8 { world.tick() }
  expect kinds_locked(world) == List.filled(4, Kind.timed) + List.filled(4, Kind.roundabout)
}
