// Everything that isn't a street. Each district is an island of roofs and parks.
import shading { Rgb, Vec2, exp, floor, modulo, noise, smoothstep, srgb, vec2 }
import ../rules/district
import ./geometry { building_line, pitch }
import ./shapes { Shot, box, chance }

const deep_water = srgb(0x06101f)
const shallows = srgb(0x0e2c4a)
const alley = srgb(0x0b0e16)
const slate = srgb(0x1c2130)
const lawn = srgb(0x13261f)
const leaves = srgb(0x24503a)
const skylight = srgb(0xffd9a0)

const district_size = vec2(F32(district.columns), F32(district.rows)) * pitch
const last_district = vec2(F32(district.across - 1), F32(district.down - 1))
const quay: F32 = 3.1
const half_plot: F32 = pitch / 2 - building_line

// It's negative on land.
pub fn distance_to_shore(at: Vec2) -> F32 {
  island = ((at + pitch / 2) / district_size).map(floor).max(Vec2.zero()).min(last_district)
  half_size = (district_size - pitch) / 2
  box(at - island * district_size - half_size, half_size + quay, quay)
}

pub fn water(at: Vec2, shot: Shot) -> Rgb {
  nearness = exp(max(distance_to_shore(at), 0) * -0.09)
  swell = noise(at * vec2(0.25, 0.7) + shot.time * 0.15)
  ripples = noise(at * vec2(0.5, 2.2) + vec2(swell * 2, shot.time * -0.4))
  deep_water.mix(shallows, nearness * (0.55 + swell * 0.3 + smoothstep(0.6, 0.9, ripples) * 0.5))
}

// The plot between four junctions. `tint` is the color of the nearest one's kind.
pub fn plot(at: Vec2, tint: Rgb, shot: Shot) -> Rgb {
  cell = (at / pitch).map(floor)
  local = at - (cell + 0.5) * pitch
  if chance(cell, 1) < 0.07 { return park(local, cell, shot) }

  // Each corner of the plot is a lot, which may be halved either way.
  corner = local.map(x => shading.step(0, x))
  lot = cell * 2 + corner
  splits = vec2(floor(1.55 + chance(lot, 2)), floor(1.55 + chance(lot, 3)))
  size = vec2(half_plot, half_plot) / splits
  in_lot = local.map(x => modulo(x, half_plot))
  part = (in_lot / size).map(floor)
  building(in_lot - (part + 0.5) * size, size / 2 - 0.14, lot * 2 + part, tint, shot)
}

fn building(at: Vec2, half_size: Vec2, id: Vec2, tint: Rgb, shot: Shot) -> Rgb {
  paint = (slate * 0.6 + tint * 0.1) * (0.5 + chance(id, 4) * 0.9)
  roof = if chance(id, 5) < 0.55 {
    hipped_roof(at, half_size, paint, shot)
  } else {
    flat_roof(at, half_size, id, paint, shot)
  }

  alley.mix(roof, shot.fill(box(at, half_size, 0.06)))
}

// The moon is in the northwest.
fn hipped_roof(at: Vec2, half_size: Vec2, paint: Rgb, shot: Shot) -> Rgb {
  inset = half_size - at.abs()
  moonlight = shading.mix(
    0.6 + shot.fill(at.y) * 0.75,
    0.78 + shot.fill(at.x) * 0.32,
    shot.fill(inset.x - inset.y),
  )
  tiles = shot.line(modulo(min(inset.x, inset.y), 0.24) - 0.12, 0.03) * shot.closeness()
  paint * (moonlight * (1 - tiles * 0.25))
}

fn flat_roof(at: Vec2, half_size: Vec2, id: Vec2, paint: Rgb, shot: Shot) -> Rgb {
  parapet = shot.line(box(at, half_size - 0.07, 0), 0.14)
  from_hut = at - (vec2(chance(id, 6), chance(id, 7)) - 0.5) * (half_size - 0.7) * 2
  shadow = shot.fill(box(from_hut - 0.1, vec2(0.36, 0.26), 0.05))
  hut = if chance(id, 8) < 0.3 { skylight * (0.08 + shot.closeness() * 0.3) } else { paint * 1.6 }
  (paint * (0.85 + parapet * 0.7 - shadow * 0.4)).mix(
    hut,
    shot.fill(box(from_hut, vec2(0.34, 0.24), 0.03)),
  )
}

fn park(at: Vec2, id: Vec2, shot: Shot) -> Rgb {
  spacing = half_plot / 2.5
  cell = (at / spacing + 0.5).map(floor)
  tree = id * 8 + cell
  from_trunk = at - cell * spacing - (vec2(chance(tree, 1), chance(tree, 2)) - 0.5) * 0.4
  radius = 0.45 + chance(tree, 3) * 0.25 + noise(at * 4) * 0.12
  grass = lawn * (0.8 + noise(at * 0.7 + id) * 0.5)
  if chance(tree, 4) < 0.3 { return grass }

  shaded = grass * (1 - shot.fill((from_trunk - 0.1).length() - radius) * 0.5)
  crown = leaves * (0.75 - (from_trunk.x + from_trunk.y) * 0.45)
  shaded.mix(crown, shot.fill(from_trunk.length() - radius))
}
