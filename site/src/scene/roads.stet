// The streets, with their markings, lights and roundabouts.
import math { tau }
import shading { Rgb, Vec2, exp, fract, modulo, noise, smoothstep, srgb, step, vec2 }
import ../rules/junction { Junction, Kind }
import ../rules/movement { Heading, Movement, Turn }
import ../rules/signal { Light }
import ./colors
import ./land
import ./geometry { building_line, city_size, curb, lane_width, median, pitch, stop_line }
import ./shapes { Shot, box, segment }

const asphalt = srgb(0x161a23)
const paving = srgb(0x2a2f3c)
const road_paint = srgb(0x8d94a3)
const center_line = srgb(0x8a7640)
const lamplight = srgb(0xffd9a8)

// What the shader knows of a junction. `lights` has two bits for each movement.
pub data Crossing { kind: Kind, lights: u32 }

pub fn Crossing.of(junction: Junction) -> Crossing {
  // The shader reads back the very lights that the cars obey.
  claim if junction.signal() is some(signal) {
    every way: Movement { result.light(way) == signal.light(way) }
  }

  var lights: u32 = 0
  if junction.signal() is some(signal) {
    for each in movement.all { lights |= u32(Int(signal.light(each))) << first_bit(each) }
  }

  Crossing { kind: junction.kind(), lights }
}

fn first_bit(movement: Movement) -> Int { (Int(movement.heading) * 3 + Int(movement.turn)) * 2 }

fn Crossing.light(self, movement: Movement) -> Light {
  Light.all[((@lights >> first_bit(movement)) & 3) % 3]
}

// The color of the ground at a place, where `local` is measured from the nearest junction.
pub fn Crossing.ground(self, at: Vec2, local: Vec2, shot: Shot) -> Rgb {
  from_curb = distance_to_curb(at, local)
  from_shore = land.distance_to_shore(at)
  sidewalk = building_line - curb
  lit_paving = paving * (0.35 + shot.closeness() * 0.65 + shot.line(from_curb - 0.05, 0.1) * 0.8)

  var color = lit_paving
  if from_curb < shot.pixel {
    color = color.mix(@road(at, local, shot), shot.fill(from_curb))
  }

  color += color * lamplight * (street_lamps(local) * shot.closeness())
  if from_curb > sidewalk - shot.pixel {
    beyond = if from_shore > -building_line {
      // A bridge casts a shadow on the water beside it.
      water = land.water(at, shot) * (0.6 + smoothstep(0.5, 1.8, from_curb) * 0.4)
      water.mix(lit_paving, shot.fill(from_shore))
    } else {
      land.plot(at, colors.of_kind(@kind), shot)
    }

    color = beyond.mix(color, shot.fill(from_curb - sidewalk))
  }

  color
}

fn distance_to_curb(at: Vec2, local: Vec2) -> F32 {
  half_plot = pitch / 2 - curb
  from_plot = box(local.abs() - pitch / 2, vec2(half_plot, half_plot), 0.7)
  max(-from_plot, box(at - city_size / 2, city_size / 2 + curb, curb))
}

// There's a lamp on each corner, and a pair in the middle of each block.
fn street_lamps(local: Vec2) -> F32 {
  folded = vec2(min(local.x.abs(), local.y.abs()), max(local.x.abs(), local.y.abs()))
  exp((folded - 2.3).length_squared() * -0.5) * 1.2
    + exp((folded - vec2(2.2, pitch / 2)).length_squared() * -0.45) * 1.8
}

fn Crossing.road(self, at: Vec2, local: Vec2, shot: Shot) -> Rgb {
  heading = arriving_heading(local)
  ahead = geometry.forward(heading)

  // x is to an arriving driver's right, and y is back from the stop line.
  on_arm = vec2(local.dot(geometry.right_of(ahead)), -local.dot(ahead) - stop_line)
  has_arm = box(at - local - ahead * pitch - city_size / 2, city_size / 2, 0) < 1

  var color = asphalt * (0.55 + shot.closeness() * (0.35 + noise(at * 1.7) * 0.2))
  if has_arm { color = @arm(color, on_arm, heading, shot) }
  @emblem(color, local, shot)
}

fn arriving_heading(local: Vec2) -> Heading {
  if local.y.abs() > local.x.abs() {
    return if local.y > 0 { :north } else { :south }
  }

  if local.x > 0 { :west } else { :east }
}

fn Crossing.arm(self, surface: Rgb, at: Vec2, heading: Heading, shot: Shot) -> Rgb {
  turn = Turn.all[((at.x - median) / lane_width).to_int_clamped(0, 2)]
  in_lane = vec2(at.x - geometry.lane_offset(turn), at.y)
  markings = max(lane_lines(at, shot), shot.line(arrow(in_lane - vec2(0, 1.5), turn), 0.05))
  var color = surface.mix(road_paint, markings * (0.1 + shot.closeness() * 0.4))
  color = color.mix(center_line, shot.line(at.x, 0.06) * step(0, at.y) * 0.6)
  if @kind == :roundabout { return color.mix(road_paint, yield_teeth(in_lane, shot)) }

  if @kind == :sensing {
    color += colors.of_kind(@kind) * detector_loops(in_lane, shot)
  }

  light = @light(Movement { heading, turn })
  bar = box(in_lane + vec2(0, 0.07), vec2(0.24, 0.08), 0.06)

  // From far away, only gridlock is red.
  strength = if light == :red { shot.closeness() } else { 0.4 + shot.closeness() * 0.6 }
  glow = exp(max(bar, 0) * -6) * 0.22
  color.mix(colors.of_light(light), max(shot.fill(bar), glow) * strength)
}

fn lane_lines(at: Vec2, shot: Shot) -> F32 {
  from_line = (at.x.abs() - median - 1.5 * lane_width).abs() - lane_width / 2
  is_solid = at.x > 0 and at.y < 2.25
  dashes: F32 = if is_solid { 1 } else { shot.fill(0.25 - (fract(at.y) - 0.5).abs()) }
  shot.line(from_line, 0.03) * dashes * step(0, at.y)
}

fn arrow(at: Vec2, turn: Turn) -> F32 {
  side = F32(Int(turn)) - 1
  pointing = if turn == :straight { vec2(0, -1) } else { vec2(side, 0) }
  bend = vec2(side * -0.1, -0.12)
  tip = bend + pointing * 0.26
  from_tip = vec2((at - tip).cross(pointing).abs(), (at - tip).dot(pointing))
  shaft = min(segment(at, vec2(bend.x, 0.36), bend), segment(at, bend, tip))
  min(shaft, segment(from_tip, Vec2.zero(), vec2(0.11, -0.13)))
}

fn yield_teeth(at: Vec2, shot: Shot) -> F32 {
  tooth = max((modulo(at.x, 0.3) - 0.15).abs() - 0.06 + at.y * 0.45, -0.15 - at.y)
  shot.fill(max(tooth, at.x.abs() - lane_width / 2)) * shot.closeness()
}

// The wires in the road that count cars. A pulse runs along them toward the light.
fn detector_loops(at: Vec2, shot: Shot) -> F32 {
  wire = box(vec2(at.x, fract(at.y) - 0.5), vec2(0.23, 0.42), 0.1)
  pulse = fract(at.y * -0.12 - shot.time * 0.5).powi(5)
  shot.line(wire, 0.025) * step(0, at.y) * shot.closeness() * (0.04 + pulse * 0.3)
}

// In the middle, a timed light has a clock, a sensing one has an eye, and a roundabout its island.
fn Crossing.emblem(self, surface: Rgb, at: Vec2, shot: Shot) -> Rgb {
  (tint, radius) = (colors.of_kind(@kind), at.length())
  match @kind {
    :timed => {
      hand = segment(at, Vec2.zero(), shading.direction(fract(shot.time / 10) * tau) * 0.4)
      surface.mix(tint, max(shot.line(radius - 0.6, 0.07), shot.line(hand, 0.07)) * 0.55)
    }
    :sensing => {
      lids = vec2(at.x, at.y.abs() + 0.5).length() - 0.9
      surface.mix(tint, max(shot.line(lids, 0.07), shot.fill(radius - 0.2)) * 0.5)
    }
    :roundabout => {
      garden = 0.06 + smoothstep(0.4, 0.7, noise(at * 5)) * shot.fill(radius - 0.9) * 0.1
      trim = max(shot.line(radius - 1.14, 0.1), shot.fill(radius - 0.25))
      surface.mix(tint * (garden + trim * 0.45), shot.fill(radius - 1.2))
    }
  }
}
