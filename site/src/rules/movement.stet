// The twelve ways through a junction, and which of them cross. Cars drive on the right.

// The headings go clockwise. Columns count toward the east, and rows toward the south.
pub table Heading | columns: Int | rows: Int | to_left: Heading | to_right: Heading {
  north           | 0            | -1        | :west            | :east
  east            | 1            | 0         | :north           | :south
  south           | 0            | 1         | :east            | :west
  west            | -1           | 0         | :south           | :north
}

// North is up, and each turn is a quarter of a circle.
claim (Heading.north.columns, Heading.north.rows) == (0, -1)

claim every heading: Heading {
  right = heading.to_right
  (right.columns, right.rows) == (-heading.rows, heading.columns) and right.to_left == heading
}

// A block has a lane for each turn, in this order from the middle of the street to the curb.
pub type Turn = left | straight | right

// `heading` is the way that a car faces as it reaches the junction.
pub data Movement { heading: Heading, turn: Turn }

pub const all = Heading.all.flat_map(heading => Turn.all.map(turn => Movement { heading, turn }))

// The way that a car faces as it leaves the junction.
pub fn Movement.exit(self) -> Heading {
  match @turn {
    :left => @heading.to_left
    :straight => @heading
    :right => @heading.to_right
  }
}

// Whether two paths cut across each other, or merge into the same street. This goes by geometry
// alone and knows nothing of signals, so that it can judge them.
pub fn Movement.crosses(self, other: Movement) -> Bool {
  if @heading == other.heading { return false }
  if @exit() == other.exit() { return true }
  @has_on_left(entrance_gate(other.heading)) != @has_on_left(exit_gate(other.exit()))
}

// A junction's rim has eight gates, which are numbered clockwise from its northwest corner. A path
// is a chord from one gate to another.
type Gate = Int where 0 <= it < 8

table entrance_gate(heading: Heading) -> Gate {
  :south => 0
  :west  => 2
  :north => 4
  :east  => 6
}

table exit_gate(heading: Heading) -> Gate {
  :north => 1
  :east  => 3
  :south => 5
  :west  => 7
}

fn Movement.has_on_left(self, gate: Gate) -> Bool {
  start = entrance_gate(@heading)
  (gate - start + 8) % 8 < (exit_gate(@exit()) - start + 8) % 8
}
