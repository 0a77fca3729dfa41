import ./district { District }
import ./grid { LaneId }

fn mixed_city() -> City { City(1, id => Kind.all[Int(district.containing(id)) % 3]) }

fn run(edit city: City, traffic: Traffic, ticks: Int) {
  for _ in 0..ticks { city.step(traffic) }
}

test "in light traffic every car arrives exactly once, even while junctions are rebuilt" {
  set_time_limit(120s)
  var city = mixed_city(), arrived = List<Size>()
  for tick in 0..800 {
    city.paint(tick, Kind.all[tick % 3])
    city.step(if tick < 40 { 30 } else { 0 })
    arrived.extend(city.just_parked.map(car => car.id))
  }

  expect city.streets.started > 1000
  expect arrived.sorted() == List.filled_by(city.streets.started, id => id)
}

test "a freshly painted sensing light begins with its greatest queue difference" {
  var city = City(1, _ => :timed)
  run(edit city, 100, 30)
  for id in District.foundry.junctions() {
    city.paint(id, :sensing)
    scores = Phase.all.map(phase => sensing.queue_difference(city.streets, id, phase))
    signal = city.junctions[id].signal() else panic("it should be a light")
    expect scores[Int(signal.phase)] == scores.max()
  }
}

test "a freshly painted light has no green in its first ten ticks" {
  var city = City(1, _ => :roundabout)
  city.paint(0, each(Kind.timed, Kind.sensing))
  run(edit city, 0, 10)
  expect city.junctions[0].signal() is some(signal) and signal.green_for() < 0
}

// What each circle should hold, going by the cars that are on their way through it.
fn circles_by_cars(streets: Streets) -> List<[u8; 12]> {
  var circles = List.filled(grid.junction_count, [u8(0); 12])
  for lane in streets.lanes {
    for car in lane.cars {
      // At spot 11 a car takes the ramp, which brings it to spot 9, the last of its next lane.
      ticks_left = car.spot - 11
      if car.came_by == :driveway or ticks_left <= 0 { continue }
      from = car.route[car.leg - 1]
      exit_place = [6, 3, 0, 9][Int(grid.movement_of(from).exit())]
      circles[grid.junction_of(from)][(exit_place - ticks_left).floor_mod(12)] += u8(ticks_left)
    }
  }

  circles
}

test "the circle that drivers give way to has just the cars that are going round it" {
  set_time_limit(120s)
  var city = City(1, _ => :roundabout)
  for _ in 0..60 {
    city.step(150)
    for id, places in circles_by_cars(city.streets) {
      expect city.junctions[id] is :roundabout(circle) and circle.places == places
    }
  }

  expect circles_by_cars(city.streets).any(places => places.count(ticks => ticks > 0) >= 3)
}

// Paints the whole city, runs it, and then brings back each junction that was replaced.
fn slip(edit city: City, kind: Kind, meanwhile: fn(edit City)) {
  var before = List<Replaced?>()
  for id in 0..grid.junction_count { before.push(city.paint(id, kind)) }
  meanwhile(edit city)
  for id, replaced in before { city.restore(id, replaced else continue) }
}

test "junctions that come back before the next tick are exactly as they were" {
  var city = mixed_city()
  run(edit city, 100, 40)
  before = copy city
  slip(edit city, each(Kind.all), (edit _) => {})
  expect city.junctions == before.junctions and city.streets == before.streets
}

test "a painted junction begins the same, whatever was painted or brought back elsewhere" {
  set_time_limit(120s)
  var rng = random.new(each(1, 2, 3)), plain = mixed_city()
  run(edit plain, 100, 20)
  var busy = copy plain
  slip(edit busy, Kind.all[rng.below(3)], (edit _) => {})

  var ids = List.filled_by(grid.junction_count, id => id)
  rng.shuffle(edit ids)
  for pair in ids.chunks(2) {
    (id, other, kind) = (pair[0], pair[1], Kind.all[rng.below(3)])
    if busy.paint(other, Kind.all[rng.below(3)]) is some(replaced) and rng.chance(0.5) {
      busy.restore(other, replaced)
    }

    plain.paint(id, kind)
    busy.paint(id, kind)
    expect busy.junctions[id] == plain.junctions[id]
  }
}

test "timed lights that are painted together don't all change together" {
  var city = City(1, _ => :roundabout)
  block = District.foundry.junctions()
  for id in block { city.paint(id, :timed) }
  expect Set.of(block.map(id => city.junctions[id].signal()?.phase)).size == 4
}

// A slow model of how long each junction's cars will take to leave it, which goes by their routes.
fn ticks_until_empty(streets: Streets) -> List<Int> {
  var waits = List.filled(grid.junction_count, 0)
  for car in streets.lanes.flat_map(lane => lane.cars) {
    if car.leg == 0 or car.spot < 10 { continue }
    edit wait = waits[grid.junction_of(car.route[car.leg - 1])]
    wait = max(wait, car.spot - 9)
  }

  waits
}

test "a light comes back just as far through its phase, and waits only for what's in its way" {
  set_time_limit(120s)
  var city = City(1, _ => :timed)
  run(edit city, 100, 40)
  before = copy city.junctions
  kind = each(Kind.sensing, Kind.roundabout)
  var recent = List<List<Junction>>()
  slip(edit city, kind, (edit painted) => {
    for _ in 0..30 {
      painted.step(100)
      recent.insert(0, painted.junctions)
    }
  })

  // This goes by the cars' routes and by the lights that were seen, which `restore` doesn't.
  var waits = if kind == :roundabout {
    ticks_until_empty(city.streets)
  } else {
    List.filled(grid.junction_count, 0)
  }

  for ago, junctions in recent[..3] {
    for id, junction in junctions {
      seen = junction.signal() else continue
      if seen.green_for() >= 0 and seen.phase != before[id].signal()?.phase {
        waits[id] = max(waits[id], 3 - ago)
      }
    }
  }

  expect waits.has(0) and waits.has(if kind == :sensing { 3 } else { 10 })
  var untouched = before.filter_map(junction => junction.signal())
  for tick in 1..=12 {
    city.step(100)
    for id, junction in city.junctions {
      untouched[id].cycle()
      expect junction is :timed(signal)
        and (signal.phase, signal.green_for()) == (untouched[id].phase, untouched[id].green_for())
        and signal.has_green() == (untouched[id].has_green() and tick > waits[id])
    }
  }
}

test "a roundabout that comes back before the paint has opened knows just where its cars are" {
  set_time_limit(120s)
  var city = City(1, _ => :roundabout)
  run(edit city, 150, 40)
  for ticks in 0..=10 {
    slip(edit city, :timed, (edit painted) => run(edit painted, 150, ticks))
    for id, places in circles_by_cars(city.streets) {
      expect city.junctions[id] is :roundabout(circle) and circle.places == places
    }

    run(edit city, 150, 5)
  }
}

test "a roundabout that comes back later is closed just while there are cars inside" {
  set_time_limit(120s)
  var city = City(1, _ => :roundabout)
  run(edit city, 100, 40)
  ticks = each(11, 30)
  slip(edit city, :sensing, (edit painted) => run(edit painted, 100, ticks))

  waits = ticks_until_empty(city.streets)
  expect waits.has(0) and waits.has(5)
  for id, wait in waits {
    :roundabout(circle) = city.junctions[id] else panic("it should be a roundabout")
    var turning = copy circle, closed_ticks = 0
    turning.turn()
    while not turning.has_gap(:north) {
      turning.turn()
      closed_ticks += 1
    }

    expect closed_ticks == wait
  }
}

// A slow model of the search: the lanes that this one waits for, until it meets one again.
fn circular_wait(streets: Streets, start: LaneId) -> List<LaneId>? {
  var waits = List<LaneId>(), at = start
  loop {
    front = try streets.lanes[at].cars.first()
    at = try front.route.get(front.leg + 1)
    if streets.lanes[at].cars.size < 10 { return none }
    if waits.has(at) { return waits }
    waits.push(at)
  }
}

test "in heavy traffic every ring is found once, and so is every stuck lane" {
  set_time_limit(120s)
  var city = mixed_city()
  for _ in 0..10 {
    run(edit city, 150, 60)
    var on_rings = List<LaneId>()
    for id in 0..grid.lane_count {
      waits = circular_wait(city.streets, id)
      expect city.gridlock.is_stuck[id] == (waits is not none)
      if waits?.has(id) == true { on_rings.push(id) }
    }

    expect city.gridlock.rings.flat_map(ring => ring).sorted() == on_rings
  }

  expect city.gridlock.rings.size >= 3
}

// Takes a step, and returns the routes of the cars that set out in it.
fn new_routes(edit city: City, traffic: Traffic) -> List<List<LaneId>> {
  first_id = city.streets.started
  city.step(traffic)
  city.streets.lanes
    .flat_map(lane => lane.cars.filter(car => car.id >= first_id))
    .map(car => car.route)
}

test "the same cars set out at a tick, whatever paint and traffic came before it" {
  set_time_limit(120s)
  var quiet = City(1, _ => :timed), busy = mixed_city()
  for tick in 0..500 {
    quiet.step(0)
    busy.paint(tick, Kind.all[tick % 3])
    busy.step(if tick < 10 { 30 } else { 0 })
  }

  expect busy.streets.parked > 400 and busy.figures.out == 0
  routes = new_routes(edit quiet, 100)
  expect routes.size > 150 and new_routes(edit busy, 100) == routes
}

test "the figures agree with a stopwatch on each car" {
  var city = mixed_city(), set_out_at = List<Int>(), finished_ticks = 0
  for _ in 0..200 {
    city.step(100)
    set_out_at.grow_by(city.streets.started - set_out_at.size, city.ticks)
    finished_ticks += city.just_parked.sum(car => city.ticks - set_out_at[car.id])

    still_out =
      city.streets.lanes.flat_map(lane => lane.cars.map(car => city.ticks - set_out_at[car.id]))
    expect city.figures.out == still_out.size
    expect city.figures.car_ticks == finished_ticks + still_out.sum()
  }

  expect city.figures.arrived > 1000
}
