// The shapes that shaders cut out. Each gives a point's distance from its edge, which is negative
// inside.
import shading { Camera2d, Vec2, random, saturate }

// What one picture shows. `pixel` is a pixel's width on the map, and `time` is in seconds.
pub data Shot { camera: Camera2d, pixel: F32, time: F32 }

// How much of a pixel a shape covers.
pub fn Shot.fill(self, distance: F32) -> F32 { saturate(0.5 - distance / @pixel) }

// The same for a line, which grows fainter once it's thinner than a pixel.
pub fn Shot.line(self, distance: F32, width: F32) -> F32 {
  @fill(distance.abs() - max(width, @pixel) / 2) * min(width / @pixel, 1)
}

// 0 when the whole city is in view, and 1 when a car is large enough to have a shape.
pub fn Shot.closeness(self) -> F32 { shading.smoothstep(0.2, 0.09, @pixel) }

pub fn box(at: Vec2, half_size: Vec2, rounding: F32) -> F32 {
  outside = at.abs() - half_size + rounding
  outside.max(Vec2.zero()).length() + min(max(outside.x, outside.y), 0) - rounding
}

pub fn segment(at: Vec2, from: Vec2, to: Vec2) -> F32 {
  span = to - from
  (at - from - span * saturate((at - from).dot(span) / max(span.length_squared(), 1e-6))).length()
}

// A number from 0 to 1 that's the same each time for this cell and salt.
pub fn chance(cell: Vec2, salt: F32) -> F32 {
  random((cell.x + cell.y * 1009 + salt * 70001 + 50000).to_int_clamped(0, 16_000_000))
}
