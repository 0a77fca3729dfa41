test "a sprite keeps its car's lane, spot and passage" (id: LaneId, passage: Passage, number: u16) {
  spot = each(0, 9, lane.entry_spot(passage))
  standing = Car { id: number, route: [id], spot, came_by: passage, has_moved: false }
  drawn = figure(sprite(standing, id), 0.5)
  expect (drawn.at - paths.place(id, passage, F32(spot))).length() < 0.1
  expect drawn.speed == 0 and drawn.paint == paints[number % 8]
}

test "a car doesn't jump from one tick to the next" (first: Bool, second: Bool, third: Bool) {
  before = Car { id: 0, route: [500], spot: 5, had_moved: first, has_moved: second }
  after = Car { ..before, spot: 5 - Int(third), had_moved: second, has_moved: third }
  expect figure(sprite(before, 500), 1) == figure(sprite(after, 500), 0)
}

test "a car fades in as it sets out, and out as it parks" {
  starting = Car { id: 0, route: [500], spot: lane.entry_spot(:driveway) }
  expect figure(sprite(starting, 500), 0).opacity == 0

  parked = Car { ..starting, spot: 0, has_moved: false }
  expect figure(sprite(parked, 500, ticks_parked: 1), 0).opacity == 1
  expect figure(sprite(parked, 500, ticks_parked: parking_steps), 1).opacity == 0
}
