// Cars as the GPU draws them. From far away each is a speck in the color of its progress, and close
// up it has a body and lamps.
import shading { Quad, Rgb, Rgba, Vec2, exp, saturate, smoothstep, srgb, vec2 }
import ../rules/car { Car, Passage }
import ../rules/grid { LaneId }
import ../rules/lane
import ./colors
import ./paths { parking_steps }
import ./shapes { Shot, box }

const half_body = vec2(0.41, 0.21)
const glass = srgb(0x141c2b)
const headlamp = srgb(0xfff0cf)
const tail_lamp = srgb(0xff2a1a)

const paints = [
  srgb(0xe9ecf2), srgb(0xaab3c2), srgb(0x5f9be8), srgb(0xf2c94c),
  srgb(0xf0e2c4), srgb(0x6fc7a8), srgb(0xe88a5c), srgb(0x8796b8),
]

// What gridlock has done to a car's lane. `stain` is how much of the car's own paint that hides.
pub table Plight | stain: F32 {
  free           | 0
  stuck          | 0.9
  on_ring        | 1
}

table standing_color(plight: Plight) -> Rgb {
  :free    => colors.waiting
  :stuck   => colors.stuck
  :on_ring => colors.ring
}

// Tens of thousands of these go to the GPU at each tick, so each is packed in one word. From the
// low end it has 14 bits of lane, 6 of spot, 3 of passage, 2 of moves, 3 of paint and 2 of plight.
pub type Sprite = u32

// A car that has parked goes on past spot 0, by `ticks_parked`.
pub fn sprite(car: Car, id: LaneId, plight: Plight = :free, ticks_parked: Int = 0) -> Sprite {
  u32(id)
    | (u32(car.spot + parking_steps - ticks_parked) << 14)
    | (u32(Int(car.came_by)) << 20)
    | (u32(car.has_moved or ticks_parked > 0) << 23)
    | (u32(car.had_moved or ticks_parked > 1) << 24)
    | (u32(car.id % 8) << 25)
    | (u32(Int(plight)) << 28)
}

fn bits(packed: Sprite, from: u32, count: u32) -> u32 { (packed >> from) & ((1 << count) - 1) }

// A car at one moment. Its `speed` and its `opacity` go from 0 to 1. `paint` is its body's color,
// and `tint` is its speck's.
pub data Figure { at: Vec2, facing: Vec2, speed: F32, opacity: F32, paint: Rgb, tint: Rgb }

// `progress` goes from 0 to 1 during a tick. Blending a car's last two moves makes it pull away and
// brake smoothly.
pub fn figure(packed: Sprite, progress: F32) -> Figure {
  (id, passage) = (LaneId(bits(packed, 0, 14)), Passage.all[bits(packed, 20, 3)])
  (has_moved, had_moved) = (F32(bits(packed, 23, 1)), F32(bits(packed, 24, 1)))
  lag = has_moved * (1 - progress.powi(2) / 2) + had_moved * (1 - progress).powi(2) / 2
  spot = F32(bits(packed, 14, 6)) - F32(parking_steps) + lag
  speed = shading.mix(had_moved, has_moved, progress)
  plight = Plight.all[bits(packed, 28, 2)]

  // The two axles follow the path, and the body lies between them.
  (front, back) = (paths.place(id, passage, spot - 0.22), paths.place(id, passage, spot + 0.22))
  Figure {
    at: (front + back) / 2,
    facing: (front - back).normalize_or_zero(),
    speed,
    opacity: opacity_at(spot, passage),
    paint: paints[bits(packed, 25, 3)].mix(standing_color(plight), plight.stain),
    tint: standing_color(plight).mix(colors.moving, speed),
  }
}

// A car fades in as it leaves its first driveway, and out as it enters its last.
fn opacity_at(spot: F32, passage: Passage) -> F32 {
  if spot < 0 { return smoothstep(0.5 - F32(parking_steps), -1, spot) }
  if passage == :driveway { saturate((F32(lane.entry_spot(passage)) + 1 - spot) / 2) } else { 1 }
}

// Half the size of a car's quad, which has room for its headlamps' beam or its speck's glow.
pub fn reach(shot: Shot) -> Vec2 { vec2(1.5, 0.6).max(half_body + shot.pixel * 2) }

// `at` is measured from the car's middle, with x toward its front. The color is premultiplied.
pub fn Figure.color(self, at: Vec2, shot: Shot) -> Rgba {
  closeness = shot.closeness()
  speck = @speck(at, shot)
  (if closeness > 0 { speck.mix(@body(at, shot), closeness) } else { speck }) * @opacity
}

fn Figure.speck(self, at: Vec2, shot: Shot) -> Rgba {
  distance = box(at, half_body, 0.15)
  cover = shot.fill(distance)
  glow = smoothstep(shot.pixel * 2, 0, distance) * 0.035
  (@tint * (cover + glow)).with_alpha(cover)
}

fn Figure.body(self, at: Vec2, shot: Shot) -> Rgba {
  edge = box(at, half_body, 0.11)
  mirrored = vec2(at.x, at.y.abs())
  braking = 1 - @speed * 0.75

  var color = @paint * (0.62 - at.y * at.y * 6)
  color = color.mix(glass, shot.fill(box(at + vec2(0.04, 0), vec2(0.25, 0.17), 0.08)))
  color = color.mix(@paint * 0.8, shot.fill(box(at + vec2(0.07, 0), vec2(0.14, 0.15), 0.04)))
  color = color.mix(headlamp, shot.fill((mirrored - vec2(0.39, 0.13)).length() - 0.06))
  color = color.mix(tail_lamp * braking, shot.fill((mirrored - vec2(-0.4, 0.13)).length() - 0.075))

  beam = smoothstep(1.5, 0.4, at.x) * smoothstep(0.3, 0.45, at.x)
    * smoothstep(0.16 + at.x * 0.22, 0.05, mirrored.y)
  red_glow = exp((at + vec2(0.45, 0)).length_squared() * -22)
  light = headlamp * (beam * (0.02 + @speed * 0.13)) + tail_lamp * (red_glow * braking * 0.2)
  light.with_alpha(smoothstep(0.12, 0, edge) * 0.5).mix(color.opaque(), shot.fill(edge))
}
