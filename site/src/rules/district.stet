// The city's twelve districts. They're all one size and have as many drivers, so they can be
// compared.
import ./grid { JunctionId, LaneId }

pub const across = 4
pub const down = 3

// A district's size, in junctions.
pub const columns = grid.columns / across
pub const rows = grid.rows / down

// They come in rows from the northwest.
pub table District | title: Str {
  northgate        | "Northgate"
  old_town         | "Old Town"
  clockhouse       | "Clockhouse"
  larkfield        | "Larkfield"
  ropewalk         | "Ropewalk"
  corn_market      | "Corn Market"
  lantern_hill     | "Lantern Hill"
  eastwick         | "Eastwick"
  tanneries        | "The Tanneries"
  millpond         | "Millpond"
  foundry          | "Foundry"
  salt_quay        | "Salt Quay"
}

pub fn containing(junction: JunctionId) -> District {
  District.all[grid.row_of(junction) / rows * across + grid.column_of(junction) / columns]
}

pub fn of_lane(id: LaneId) -> District { containing(grid.junction_of(id)) }

// The column and the row count from the district's own northwest corner.
pub fn District.junction_at(self, column: Int, row: Int) -> JunctionId {
  require 0 <= column < columns and 0 <= row < rows
  claim containing(result) == self

  grid.junction_at(Int(self) % across * columns + column, Int(self) / across * rows + row)
}

pub fn District.junctions(self) -> List<JunctionId> {
  List.filled_by(columns * rows, k => @junction_at(k % columns, k / columns))
}
