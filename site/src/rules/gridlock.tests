import ./fixtures { queue_up, route_from, routes_around }

const corner = grid.junction_at(5, 5)
const sides = routes_around(corner)

fn streets_with(counts: [Int]) -> Streets {
  var streets = Streets()
  for side, count in counts { queue_up(edit streets, sides[side], count) }
  streets
}

test "four full lanes that wait on each other are a ring" {
  [ring] = find(streets_with([10, 10, 10, 10])).rings else panic("there should be one ring")
  expect ring.sorted() == sides.map(route => route[0]).sorted()
}

test "one free spot anywhere means that there's no ring" {
  var counts = [10, 10, 10, 10]
  counts[each(0..4)] = 9
  found = find(streets_with(counts))
  expect found.rings.is_empty() and not found.is_stuck.has(true)
}

test "four full lanes aren't a ring if a front car is leaving it" {
  var streets = streets_with([0, 10, 10, 10])
  queue_up(edit streets, route_from(corner, :north, [:right, :straight]), 1)
  queue_up(edit streets, sides[0], 9)
  expect find(streets).rings.is_empty()
}

test "a car that waits for a ring is stuck, but isn't part of it" {
  var streets = streets_with([10, 10, 10, 10])
  joining = route_from(corner, :east, [:straight, :right])
  passing = route_from(corner, :south, [:left, :straight])
  queue_up(edit streets, joining, 1)
  queue_up(edit streets, passing, 1)

  found = find(streets)
  expect found.rings.map(ring => ring.size) == [4]
  expect found.is_stuck[joining[0]] and not found.is_stuck[passing[0]]
}
