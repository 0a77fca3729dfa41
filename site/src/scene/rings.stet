// The red outline around a ring of gridlock.
import shading { Quad, Rgba, Vec2, exp, fract, smoothstep, vec2 }
import ../rules/grid
import ../rules/gridlock { Ring }
import ./colors
import ./geometry { pitch }
import ./shapes { Shot, segment }

// The outline runs along both sidewalks, this far from the middle of the street.
const half_width: F32 = 2.6
const glow_reach: F32 = 7

// One block of a ring, with the junctions before and after it. Its cars face from `from` to `to`.
pub data Link { before: Vec2, from: Vec2, to: Vec2, after: Vec2 }

pub fn links(ring: Ring) -> List<Link> {
  corners = ring.map(id => geometry.center_of(grid.junction_of(id)))
  size = corners.size
  List.filled_by(size, i => Link {
    before: corners[i],
    from: corners[(i + 1) % size],
    to: corners[(i + 2) % size],
    after: corners[(i + 3) % size],
  })
}

pub fn Link.quad(self) -> Quad { Quad.stroke(@from, @to, glow_reach) }

// The color is premultiplied.
pub fn Link.color(self, at: Vec2, shot: Shot) -> Rgba? {
  // Where two links overlap, only the nearer one draws. They're compared by their middles, since
  // around the outside of a corner their ends are equally near.
  from_middle = (at - @from.mix(@to, 0.5)).length()
  if (at - @before.mix(@from, 0.5)).length() < from_middle { return none }
  if (at - @to.mix(@after, 0.5)).length() < from_middle { return none }

  from_edge = segment(at, @from, @to) - half_width
  line = shot.line(from_edge, max(0.22, shot.pixel * 2.2))

  // A pulse runs around the ring, the way that its cars are trying to go.
  along = (at - @from).dot(@to - @from) / (pitch * pitch)
  pulse = smoothstep(0.5, 0, (fract(along - shot.time * 0.7) - 0.5).abs())
  falloff = if from_edge > 0 { exp(from_edge * -0.7) } else { exp(from_edge * 3) }
  glow = falloff * smoothstep(glow_reach - half_width, 0, from_edge) * (0.2 + pulse * 0.3)
  (colors.ring * glow).with_alpha(glow).mix((colors.ring * (1 + pulse * 1.5)).opaque(), line)
}
