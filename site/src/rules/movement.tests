fn going(heading: Heading, turn: Turn) -> Movement { Movement { heading, turn } }

test "a left turn crosses oncoming traffic, but not the oncoming left turn" {
  expect going(:north, :left).crosses(going(:south, :straight))
  expect not going(:north, :left).crosses(going(:south, :left))
}

test "a right turn meets only the cars that are bound for the same street" {
  expect going(:north, :right).crosses(going(:east, :straight))
  expect going(:north, :right).crosses(going(:south, :left))
  expect not going(:north, :right).crosses(going(:west, :straight))
}

test "a junction has the textbook's 16 crossings and 12 pairs that merge" {
  crossings = all.sum(a => all.count(b => a.crosses(b) and a.exit() != b.exit()))
  merges = all.sum(a => all.count(b => a.crosses(b) and a.exit() == b.exit()))

  // Each pair has been counted from both of its sides.
  expect (crossings, merges) == (2 * 16, 2 * 12)
}
