import random
import ./brush { Reach }
import ./painting { Painting }
import ./playing { counts_of, play_until, whole_city }
import ./rules/district { District }
import ./run { Lock, Standing }
import ./world { World }

fn dab(edit world: World, reach: Reach, id: JunctionId, kind: Kind) {
  world.obey(:begin_stroke)
  world.obey(:paint(reach.around(id), kind))
}

test "a slip that's undone in the same pause leaves the figures of a run that was left alone" {
  set_time_limit(120s)
  var world = World()
  play_until(edit world, 60)
  dab(edit world, :city, 0, :roundabout)
  world.obey(:undo)
  expect world.splashes.is_empty()

  play_until(edit world, 120)
  standing = world.run.at(120) else panic("it should have got here")
  figures = standing.figures
  expect counts_of(figures) == [119_956, 115, 45_515, 26_106, 48_220]
  expect figures.tenths_per_trip() == 299
  expect standing.first_locks() == [Lock { place: :larkfield, at: 106 }]
  expect world.run.change_before(120) == 60
}

// The run at 2:00, after Old Town got timed lights at 1:00.
fn old_town_run(slip_at: Int?) -> Standing? {
  var world = World()
  if slip_at is some(seconds) {
    play_until(edit world, seconds)
    dab(edit world, :city, 0, :roundabout)
    world.obey(:undo)
  }

  play_until(edit world, 60)
  dab(edit world, :district, District.old_town.junction_at(0, 0), :timed)
  play_until(edit world, 120)
  world.run.at(120)
}

test "a slip that's undone in the same pause leaves the figures alone, even with paint after it" {
  set_time_limit(4m)
  without = old_town_run(none)
  expect without?.figures.wanted == 119_956
  for seconds in [60, 50] { expect old_town_run(seconds) == without }
}

test "a junction that one stroke paints twice comes back as the stroke first found it" {
  var world = World()
  before = copy world.city.junctions
  world.obey(:begin_stroke)
  for kind in Kind.all { world.obey(:paint(whole_city, kind)) }
  world.obey(:undo)
  expect world.city.junctions == before and world.strokes.latest.is_empty()
}

test "an old stroke is undone without touching anything else" {
  var world = World()
  before = copy world.city.junctions
  dab(edit world, :district, 0, :roundabout)
  world.obey(:hold_traffic(70))
  play_until(edit world, 50)
  played = copy world
  world.obey(:undo)

  expect world.city.streets == played.city.streets and world.run == played.run
  expect world.held_traffic == 70 and world.city.ticks == played.city.ticks
  for id, junction in world.city.junctions {
    if district.containing(id) == District.northgate {
      expect junction is :timed(now)
        and before[id] is :timed(was)
        and (now.phase, now.green_for()) == (was.phase, was.green_for())
    } else {
      expect junction == played.city.junctions[id]
    }
  }
}

test "starting over or running again leaves nothing to undo, and the rest of a drag is a stroke" {
  var world = World()
  dab(edit world, :city, 0, :timed)
  world.obey(if each(true, false) { :start_over } else { :run_again(world.run.setup) })
  layout = Painting.of(world.city)
  expect world.strokes.latest.is_empty()

  world.obey(:paint(whole_city, :sensing))
  for _ in 0..2 { world.obey(:undo) }
  expect Painting.of(world.city) == layout
}

test "Undo agrees with a pile of the last twenty layouts" {
  set_time_limit(120s)
  var rng = random.new(each(1, 2, 3)), world = World(), pile = List<Painting>(), deepest = 0
  for round in 0..240 {
    before = Painting.of(world.city)
    if rng.below(10) < if round % 120 < 70 { 1 } else { 8 } {
      world.obey(:undo)
      expect Painting.of(world.city) == (pile.pop() else before)
    } else {
      world.obey(:begin_stroke)
      var has_changed = false
      for _ in 0..rng.below(4) {
        patch = Reach.all[rng.below(4)].around(rng.below(40))
        world.obey(:paint(patch, Kind.all[rng.below(3)]))
        has_changed = has_changed or Painting.of(world.city) != before
        world.advance(F64(rng.below(2)) / 6)
      }

      if has_changed { pile.push(before) }
      if pile.size > 20 { _ = pile.remove(0) }
    }

    expect world.strokes.latest.size == pile.size
    deepest = max(deepest, pile.size)
  }

  expect deepest == 20
}

// The run at 2:00, after the whole city was painted at 1:00 and that was undone.
fn undone_run(kind: Kind, undo_at: Int) -> Standing {
  var world = World()
  play_until(edit world, 60)
  dab(edit world, :city, 0, kind)
  play_until(edit world, undo_at)
  world.obey(:undo)
  play_until(edit world, 120)
  world.run.at(120) else panic("it should have got here")
}

test "lights that come back after ten seconds as roundabouts give these figures" {
  set_time_limit(120s)
  Standing { figures, locks } = undone_run(:roundabout, 70)
  expect counts_of(figures) == [119_956, 4, 46_338, 25_656, 47_958]
  expect figures.tenths_per_trip() == 300 and locks == [Lock { place: :millpond, at: 119 }]
}

test "junctions that come back before the paint has opened give these figures" {
  set_time_limit(120s)
  standing = undone_run(:timed, 61)
  expect counts_of(standing.figures) == [119_956, 101, 45_509, 26_348, 47_998]
  expect standing.figures.tenths_per_trip() == 301 and standing.locks.size == 3
  expect standing.first_locks() == [Lock { place: :larkfield, at: 106 }]
}
