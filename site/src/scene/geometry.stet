// Where things are on the map. A unit is one spot of a lane, and y runs south.
import shading { Vec2, vec2 }
import ../rules/grid { JunctionId }
import ../rules/lane
import ../rules/movement { Heading, Turn }

// These are measured from the middle of a junction, or of a street.
pub const stop_line: F32 = 2.5
pub const curb: F32 = 1.98
pub const building_line: F32 = 2.6
pub const circle_radius: F32 = 1.75

pub const lane_width: F32 = 0.6
pub const median: F32 = 0.08

// The distance from one junction to the next.
pub const pitch: F32 = F32(lane.capacity) + 2 * stop_line

// The distance from the first junction, which is at the origin, to the last.
pub const city_size = vec2(F32(grid.columns - 1), F32(grid.rows - 1)) * pitch

pub fn center_of(junction: JunctionId) -> Vec2 {
  vec2(F32(grid.column_of(junction)), F32(grid.row_of(junction))) * pitch
}

pub fn nearest_junction(at: Vec2) -> JunctionId {
  grid.junction_at(
    (at.x / pitch + 0.5).to_int_clamped(0, grid.columns - 1),
    (at.y / pitch + 0.5).to_int_clamped(0, grid.rows - 1),
  )
}

pub fn forward(heading: Heading) -> Vec2 { vec2(F32(heading.columns), F32(heading.rows)) }

pub fn right_of(direction: Vec2) -> Vec2 { vec2(-direction.y, direction.x) }

// How far a lane's middle is to the right of the street's.
pub fn lane_offset(turn: Turn) -> F32 { median + (F32(Int(turn)) + 0.5) * lane_width }
