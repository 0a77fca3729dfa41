// Helpers that put traffic on the streets, for the tests of other modules.
import ./car { Route }
import ./grid { JunctionId, LaneId }
import ./movement { Heading, Movement, Turn }
import ./streets { Streets }

// The route that reaches a junction with this heading, and takes these turns from there on.
pub fn route_from(junction: JunctionId, heading: Heading, turns: [Turn]) -> Route {
  var lanes = List<LaneId>(), at = junction, facing = heading
  for turn in turns {
    movement = Movement { heading: facing, turn }
    lanes.push(grid.lane_for(at, movement))
    facing = movement.exit()
    at = grid.neighbor(at, facing) else panic("the route leaves the city")
  }

  lanes
}

// Adds cars to the route's first lane, and lets them roll up to its stop line.
pub fn queue_up(edit streets: Streets, route: Route, count: Int) {
  for _ in 0..count {
    expect streets.set_out(route)
    streets.roll()
  }

  for _ in 0..12 { streets.roll() }
}

// Four routes that chase each other clockwise, around the plot southeast of this junction.
pub fn routes_around(corner: JunctionId) -> List<Route> {
  lap = route_from(corner, :north, [:right; 5])
  List.filled_by(4, side => [lap[side], lap[side + 1]])
}
