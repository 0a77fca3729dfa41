import shading { Camera2d }
import ../rules/fixtures { route_from }

const corner = grid.junction_at(2, 2)

// These go clockwise around one plot, counterclockwise around three in an L, and in a figure of 8.
const square = route_from(corner, :north, [:right; 4])

const elbow =
  route_from(corner, :west, [:left, :straight, :left, :straight, :left, :left, :right, :left])

const eight =
  route_from(corner, :north, [:straight, :left, :left, :left, :straight, :right, :right, :right])

test "a square ring has a link for each side, which knows the corners before and after" {
  (a, b, c, d) = (vec2(30, 30), vec2(45, 30), vec2(45, 45), vec2(30, 45))
  expect links(square).map(link => [link.before, link.from, link.to, link.after])
    == [[a, b, c, d], [b, c, d, a], [c, d, a, b], [d, a, b, c]]
}

test "each lane of a ring has one link, which runs along its block the way that its cars face" {
  ring = each(square, elbow, eight)
  expect links(ring).size == ring.size
  for id in ring {
    to = geometry.center_of(grid.junction_of(id))
    from = to - geometry.forward(grid.movement_of(id).heading) * 15
    expect links(ring).count(link => link.from == from and link.to == to) == 1
  }
}

// The plots around `corner`, as the shader colors them.
fn sketch(ring: Ring, shot: Shot) -> Text {
  List.filled_by(7, y => List.filled_by(7, x => symbol(ring, x, y, shot)).join("")).join("\n")
}

// A junction is a +. A block is a # if both its sidewalks are outlined, and a dot if neither is.
fn symbol(ring: Ring, x: Int, y: Int, shot: Shot) -> Text {
  if x % 2 == y % 2 { return ["+", " "][x % 2] }
  middle = vec2(F32(x), F32(y)) * 7.5 + 15
  across = if x % 2 == 0 { vec2(2.6, 0) } else { vec2(0, 2.6) }
  [".", "?", "#"][[middle - across, middle + across].count(at => is_outlined(ring, at, shot))]
}

fn is_outlined(ring: Ring, at: Vec2, shot: Shot) -> Bool {
  links(ring).any(link => link.color(at, shot) is some(color) and color.a > 0.9)
}

test "the outline follows a ring's own blocks and no others, from near and far" {
  camera = Camera2d { top_left: Vec2.zero(), size: vec2(100, 100) }
  shot = Shot { camera, pixel: each(0.02, 0.5, 1.5), time: each(0.0, 0.7) }
  expect sketch(elbow, shot) == """
    +.+.+.+
    . . . .
    +.+#+.+
    . # # .
    +.+.+#+
    . # . #
    +.+#+#+
    """
  expect sketch(eight, shot) == """
    +#+.+.+
    # # . .
    +#+#+.+
    . # # .
    +.+#+.+
    . . . .
    +.+.+.+
    """
}
