import random
import ../rules/city { City, Replaced }
import ../rules/fixtures { route_from }
import ../rules/junction { Kind }
import ../rules/movement { Heading }
import ../rules/signal { Phase }

const here = grid.junction_at(2, 1)

test "cars wait on the right of the street, behind the stop line" {
  northbound = route_from(here, :north, [:right])[0]
  eastbound = route_from(here, :east, [:left])[0]
  expect (place(northbound, :straight, 0) - vec2(31.58, 18)).length() < 0.001
  expect (place(eastbound, :straight, 9) - vec2(18, 15.38)).length() < 0.001
}

test "a path goes from one stop line into the next lane without a jump" {
  (turn, passage) = each(
    (Turn.left, Passage.left),
    (Turn.straight, Passage.straight),
    (Turn.right, Passage.right),
    (Turn.left, Passage.round_left),
    (Turn.straight, Passage.round_straight),
    (Turn.right, Passage.round_right),
  )
  route = route_from(here, each(Heading.all), [turn, :right])
  var before = place(route[0], :straight, 0)
  for tenths in reverse 0..=(9 + passage.steps) * 10 {
    at = place(route[1], passage, F32(tenths) / 10)
    expect (at - before).length() < 0.14
    before = at
  }
}

// The cars that are crossing each junction. Those that are leaving a driveway are left out, since
// they fade in over the lanes beside the curb.
fn crossing_cars(city: City) -> List<List<Vec2>> {
  var found = List.filled(grid.junction_count, List<Vec2>())
  for id in 0..grid.lane_count {
    for car in city.streets.lanes[id].cars {
      if car.spot < lane.capacity or car.came_by == :driveway { continue }
      at = place(id, car.came_by, F32(car.spot))
      found[geometry.nearest_junction(at)].push(at)
    }
  }

  found
}

// Runs the city, and returns how close two cars came in a junction.
fn closest_pass(edit city: City, ticks: Int) -> F32 {
  var closest: F32 = 99
  for _ in 0..ticks {
    city.step(100)
    for cars in crossing_cars(city) {
      for i, car in cars {
        for other in cars[..i] { closest = min(closest, (car - other).length()) }
      }
    }
  }

  closest
}

test "cars in a junction keep at least a car's width apart" {
  set_time_limit(120s)
  kind = each(Kind.all)
  var city = City(1, _ => kind)
  closest = closest_pass(edit city, 120)
  expect 0.44 < closest < 2
}

test "cars keep as far apart when their junction is repainted under them" {
  set_time_limit(120s)
  (before, after) = (each(Kind.all), each(Kind.all))
  var city = City(1, _ => before)
  for _ in 0..100 { city.step(100) }

  // The first coat makes sure that the junction is rebuilt, even if it ends up the same kind.
  for id in 0..grid.junction_count {
    city.paint(id, if after == :timed { :sensing } else { :timed })
    city.paint(id, after)
  }

  closest = closest_pass(edit city, 20)
  expect 0.44 < closest < 2
}

test "cars keep as far apart, and phases three ticks, however junctions are painted and brought back" {
  set_time_limit(240s)
  var rng = random.new(each(1, 2)), city = City(1, id => Kind.all[id % 3])
  var coats = List.filled(grid.junction_count, List<Replaced>())
  var greens: List<(Phase, Int)?> = List.filled(grid.junction_count, none)
  for tick in 0..200 {
    // Several of these can fall between two ticks, as they do in a pause.
    for id in 0..grid.junction_count {
      if rng.below(12) > 0 { continue }
      for _ in 0..rng.between(1, 3) {
        if rng.below(2) == 0 {
          coats[id].push(city.paint(id, Kind.all[rng.below(3)]) else continue)
        } else {
          city.restore(id, coats[id].pop() else continue)
        }
      }
    }

    expect closest_pass(edit city, 1) > 0.44
    for id, junction in city.junctions {
      signal = junction.signal() else continue
      if not signal.has_green() { continue }
      if greens[id] is some((phase, at)) { expect phase == signal.phase or tick - at > 3 }
      greens[id] = (signal.phase, tick)
    }
  }
}
