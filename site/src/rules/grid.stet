// The street plan, which numbers the city's junctions and lanes.
import ./movement { Heading, Movement, Turn }

pub const columns = 36
pub const rows = 24
pub const junction_count = columns * rows
pub const lanes_per_junction = 12
pub const lane_count = junction_count * lanes_per_junction

pub type Column = Int where 0 <= it < columns
pub type Row = Int where 0 <= it < rows
pub type JunctionId = Int where 0 <= it < junction_count

// A lane belongs to the junction at its front, and is for just one movement there.
pub type LaneId = Int where 0 <= it < lane_count

pub fn junction_at(column: Column, row: Row) -> JunctionId {
  claim column_of(result) == column and row_of(result) == row

  row * columns + column
}

pub fn column_of(junction: JunctionId) -> Column { junction % columns }
pub fn row_of(junction: JunctionId) -> Row { junction / columns }

// The next junction in this direction, or none at the edge of the city.
pub fn neighbor(junction: JunctionId, heading: Heading) -> JunctionId? {
  column = try Column.of(column_of(junction) + heading.columns)
  junction_at(column, try Row.of(row_of(junction) + heading.rows))
}

pub fn lane_for(junction: JunctionId, movement: Movement) -> LaneId {
  claim junction_of(result) == junction and movement_of(result) == movement

  junction * lanes_per_junction + Int(movement.heading) * 3 + Int(movement.turn)
}

pub fn junction_of(lane: LaneId) -> JunctionId { lane / lanes_per_junction }

pub fn movement_of(lane: LaneId) -> Movement {
  Movement { heading: Heading.all[lane / 3 % 4], turn: Turn.all[lane % 3] }
}

// Whether a car that makes the turn of the lane `from` comes out in the block that has the lane
// `to`. This doesn't call `neighbor`, so that it can judge the routes that are planned with that.
pub spec fn leads_to(from: LaneId, to: LaneId) -> Bool {
  exit = movement_of(from).exit()
  movement_of(to).heading == exit
    and column_of(junction_of(to)) == column_of(junction_of(from)) + exit.columns
    and row_of(junction_of(to)) == row_of(junction_of(from)) + exit.rows
}
