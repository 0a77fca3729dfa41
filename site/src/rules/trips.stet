// Where drivers want to go, and the routes that they choose before they leave.
import random { Rng }
import ./car { Route, joins_up }
import ./district { District }
import ./grid { JunctionId, LaneId }
import ./gridlock { Gridlock }
import ./movement { Heading, Movement, Turn }
import ./streets { Streets, keeps_rings, only_adds_cars }

// How many drivers want to set out, as a percentage of the peak of an ordinary rush hour.
pub type Traffic = Int where 0 <= it <= 150

// At 100%, each district tries this many trips in a tick.
const peak_trips = 15

// This share of trips may end anywhere nearby, and the rest stay in their own district.
const roaming_share = 0.15
const roaming_blocks = 9

const drivers_seed = 2

pub type Trip { home: District, route: Route }
  claim joins_up(@route)

// The trips that drivers want at a tick. Each tick has its own random numbers, and this sees
// nothing of the city, so every run has the same drivers.
pub fn wanted_at(tick: Size, traffic: Traffic) -> List<Trip> {
  var rng = random.stream(drivers_seed, tick), wanted = List<Trip>()
  for home in District.all {
    // Rounding at random makes the average come out right.
    for _ in 0..(traffic * peak_trips + rng.below(100)) / 100 {
      if plan(edit rng, home) is some(route) { wanted.push(Trip { home, route }) }
    }
  }

  wanted
}

// What came of one tick's trips. Drivers are `put_off` by the news, or `shut_in` at their driveway
// by a lane that's full or has a car on its way in.
pub data Turnout { wanted: Size = 0, put_off: Size = 0, shut_in: Size = 0, set_out: Size = 0 }
  where wanted == put_off + shut_in + set_out

// Starts one tick's trips. A driver who stays home doesn't try again.
pub fn start(edit streets: Streets, news: Gridlock, wanted: [Trip]) -> Turnout {
  claim keeps_rings(old streets, streets) and only_adds_cars(old streets, streets)
  claim result.wanted == wanted.size and streets.started == old streets.started + result.set_out
  claim streets.parked == old streets.parked

  locked = news.locked_districts()
  var put_off = 0, shut_in = 0, set_out = 0
  for trip in wanted {
    if trip.is_put_off(news, locked) {
      put_off += 1
    } else if streets.set_out(trip.route) {
      set_out += 1
    } else {
      shut_in += 1
    }
  }

  Turnout { wanted: wanted.size, put_off, shut_in, set_out }
}

// Drivers hear the traffic news, and put off a trip into a stuck queue. Otherwise the first ring
// would swallow the whole city. But those who live in a locked district still brave its streets.
fn Trip.is_put_off(self, news: Gridlock, locked: [District]) -> Bool {
  braved = if locked.has(@home) { some(@home) } else { none }
  @route.any(id => news.is_stuck[id] and district.of_lane(id) != braved)
}

// A route that begins in this district. It's none if the trip that was drawn goes nowhere.
fn plan(edit rng: Rng, home: District) -> Route? {
  claim if result is some(route) { joins_up(route) }

  from = somewhere_in(edit rng, home)
  to = if rng.chance(roaming_share) {
    try somewhere_near(edit rng, from)
  } else {
    somewhere_in(edit rng, home)
  }

  Route.of(lanes_along(from, directions(edit rng, from, to)))
}

fn somewhere_in(edit rng: Rng, home: District) -> JunctionId {
  home.junction_at(rng.below(district.columns), rng.below(district.rows))
}

fn somewhere_near(edit rng: Rng, from: JunctionId) -> JunctionId? {
  column = grid.column_of(from) + rng.between(-roaming_blocks, roaming_blocks)
  row = grid.row_of(from) + rng.between(-roaming_blocks, roaming_blocks)
  grid.junction_at(try grid.Column.of(column), try grid.Row.of(row))
}

// A heading for each block. Routes with one turn use all the streets about equally, where zigzags
// would crowd the middle of a district.
fn directions(edit rng: Rng, from: JunctionId, to: JunctionId) -> List<Heading> {
  claim has_no_u_turn(result)

  across = straight_run(grid.column_of(to) - grid.column_of(from), :east, :west)
  down = straight_run(grid.row_of(to) - grid.row_of(from), :south, :north)
  if rng.chance(0.5) { across + down } else { down + across }
}

spec fn has_no_u_turn(headings: [Heading]) -> Bool {
  every i in 1..headings.size { headings[i] != headings[i - 1].to_left.to_left }
}

fn straight_run(blocks: Int, forward: Heading, backward: Heading) -> List<Heading> {
  List.filled(blocks.abs(), if blocks > 0 { forward } else { backward })
}

// In each block a car takes the lane for its next turn, and in the last it keeps to the curb.
fn lanes_along(from: JunctionId, headings: [Heading]) -> List<LaneId> {
  proved require has_no_u_turn(headings)
  claim joins_up(result)

  var lanes = List<LaneId>(), at = from
  for i, heading in headings {
    invariant lanes.size == i and joins_up(lanes)
    invariant if 0 < i < headings.size {
      grid.junction_of(lanes[i - 1]) == at and grid.movement_of(lanes[i - 1]).exit() == headings[i]
    }

    at = grid.neighbor(at, heading) else panic("a shortest path stays in the city")
    turn = if headings.get(i + 1) is some(next) { turn_between(heading, next) } else { :right }
    lanes.push(grid.lane_for(at, Movement { heading, turn }))
  }

  lanes
}

fn turn_between(heading: Heading, next: Heading) -> Turn {
  if next == heading { :straight } else if next == heading.to_left { :left } else { :right }
}
