import shading { vec2 }

fn painted(reach: Reach, from: Vec2, to: Vec2) -> List<JunctionId> {
  reach.along(from, to).flat_map(patch => patch.junctions())
}

test "each brush covers as many junctions as it says" {
  expect Reach.all.map(reach => painted(reach, vec2(200, 140), vec2(200, 140)).size)
    == [1, 9, 72, 864]
}

test "a brush stops at the city's edge, and does nothing at sea" {
  expect painted(:nine, vec2(-3, 2), vec2(-3, 2)) == [0, 1, 36, 37]
  expect painted(:city, vec2(-20, 2), vec2(-9, 200)).is_empty()
}

test "a quick stroke leaves no gaps" {
  expect painted(:one, vec2(16, 14), vec2(88, 17)) == [37, 38, 39, 40, 41, 42]
}
