// The line that a car follows. The rules only count spots, and this says where those are.
import math { tau }
import shading { Vec2, direction, vec2 }
import ../rules/car { Passage }
import ../rules/grid { LaneId }
import ../rules/lane
import ../rules/movement { Turn }
import ../rules/roundabout
import ./geometry { circle_radius, lane_offset, pitch, stop_line }

pub const parking_steps = 3

const last_spot = F32(lane.capacity - 1)
const ramp_steps = F32(roundabout.ramp_steps)
const angle_per_step: F32 = tau / F32(roundabout.place_count)

// From the middle of a junction to the middle of a car that's just outside it.
const outside: F32 = stop_line + 0.5

// These are measured from a junction, with y along the car's lane and x to its right.
data Pose { at: Vec2, facing: Vec2 }

const ahead = vec2(0, 1)
const home_driveway = Pose { at: vec2(3.6, 2.3), facing: vec2(-1, 0) }
const last_driveway = Pose { at: vec2(3.6, -2.3), facing: vec2(1, 0) }

// Where a car is on the map. Beyond the lane's last spot it's still on its passage, and below 0
// it's parking.
pub fn place(id: LaneId, passage: Passage, spot: F32) -> Vec2 {
  movement = grid.movement_of(id)
  offset = lane_offset(movement.turn)
  local = if spot < 0 {
    curve(
      Pose { at: vec2(offset, -outside), facing: ahead },
      last_driveway,
      -spot / F32(parking_steps),
    )
  } else if spot <= last_spot {
    vec2(offset, -outside - spot)
  } else {
    end = Pose { at: vec2(offset, outside), facing: ahead }
    on_passage(passage, end, F32(passage.steps) + last_spot - spot) - ahead * pitch
  }

  forward = geometry.forward(movement.heading)
  geometry.center_of(grid.junction_of(id))
    + geometry.right_of(forward) * local.x
    + forward * local.y
}

fn on_passage(passage: Passage, end: Pose, taken: F32) -> Vec2 {
  (start, steps) = (start_of(passage), F32(passage.steps))
  if taken < 0 { return start.at + start.facing * taken }
  if not passage.is_round() { return curve(start, end, taken / steps) }

  // A car leaves the circle one place before its own street.
  to_go = steps - ramp_steps - taken
  if to_go < 0 { return curve(on_circle(1), end, -to_go / ramp_steps) }
  if taken > ramp_steps { return on_circle(1 + to_go).at }
  curve(start, on_circle(1 + steps - 2 * ramp_steps), taken / ramp_steps)
}

fn start_of(passage: Passage) -> Pose {
  match passage {
    :driveway => home_driveway
    :left | :round_left => at_stop_line(vec2(1, 0), :left)
    :straight | :round_straight => at_stop_line(ahead, :straight)
    :right | :round_right => at_stop_line(vec2(-1, 0), :right)
  }
}

fn at_stop_line(facing: Vec2, turn: Turn) -> Pose {
  Pose { at: vec2(facing.y, -facing.x) * lane_offset(turn) - facing * outside, facing }
}

fn on_circle(places_before_exit: F32) -> Pose {
  outward = direction(tau / 4 - places_before_exit * angle_per_step)
  Pose { at: outward * circle_radius, facing: vec2(-outward.y, outward.x) }
}

// A cubic Bézier curve. Its handles are kept short, so that two cars can turn left past each other.
fn curve(from: Pose, to: Pose, t: F32) -> Vec2 {
  reach = min((to.at - from.at).length() / 3, 1.25 + 0.75 * from.facing.dot(to.facing))
  (first, second) = (from.at + from.facing * reach, to.at - to.facing * reach)
  middle = first.mix(second, t)
  from.at.mix(first, t).mix(middle, t).mix(middle.mix(second.mix(to.at, t), t), t)
}
