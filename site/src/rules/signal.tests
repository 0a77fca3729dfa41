// The first letter of the movement's light, at each tick of one cycle.
fn one_cycle(heading: Heading, turn: Turn) -> Text {
  var signal = Signal(:north_south), letters = ""
  for _ in 0..52 {
    letters.add(signal.light(Movement { heading, turn }).name.first_bytes(1))
    signal.cycle()
  }

  letters
}

test "a timed light goes from green to amber to red, with a pause between phases" {
  expect one_cycle(:north, :straight) == "rrrggggggggggggggaarrrrrrrrrrrrrrrrrrrrrrrrrrrrrrrrr"
  expect one_cycle(:south, :left) == "rrrrrrrrrrrrrrrrrrrrggggggaarrrrrrrrrrrrrrrrrrrrrrrr"
  expect one_cycle(:east, :straight) == "rrrrrrrrrrrrrrrrrrrrrrrrrrrrrggggggggggggggaarrrrrrr"
  expect one_cycle(:west, :left) == "rrrrrrrrrrrrrrrrrrrrrrrrrrrrrrrrrrrrrrrrrrrrrrgggggg"
}

test "every movement gets a green in each cycle" {
  expect one_cycle(each(Heading.all), each(Turn.all)).has('g')
}

test "asking for the same phase doesn't interrupt its green" {
  var signal = Signal(:east_west)
  for _ in 0..5 { signal.tick() }
  signal.switch_to(:east_west)
  expect signal.light(Movement { heading: :west, turn: :straight }) == :green
}

test "a light that's closed gives no green, even in its next phase, but keeps its place in the cycle" {
  var signal = Signal(:north_south), letters = ""
  for _ in 0..14 { signal.cycle() }
  signal.close_for(8)
  for _ in 0..15 {
    letters.add(signal.light(Movement { heading: :north, turn: :right }).name.first_bytes(1))
    letters.add(signal.light(Movement { heading: :north, turn: :left }).name.first_bytes(1) + " ")
    signal.cycle()
  }

  expect letters == "rr rr rr ar ar rr rr rr rr rg rg rg ra ra rr "
}
