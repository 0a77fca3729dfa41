// Chooses the marks that go over the city.
import shading { Vec2, white }
import ../brush { Patch }
import ../rules/junction { Kind }
import ../scene/colors
import ../scene/geometry { center_of, pitch }
import ../scene/marks { Mark }
import ../world { World }
import ./aim
import ./choices

pub fn lens_center(world: World) -> Vec2 {
  world.ride?.place(F32(world.progress)) else center_of(aim.for_close_up)
}

pub fn for_map(world: World) -> List<Mark> {
  wet_paint(world) + brush_outline() + route(world) + [circle(lens_center(world), 4)]
}

pub fn for_lens(world: World) -> List<Mark> {
  if world.ride is none { [] } else { route(world) + [circle(lens_center(world), 0.8)] }
}

fn circle(middle: Vec2, radius: F32) -> Mark {
  Mark { from: middle, to: middle, margin: radius, color: white }
}

fn route(world: World) -> List<Mark> {
  ride = world.ride else return []
  ride.lanes_left().map(marks.around_lane)
}

fn brush_outline() -> List<Mark> {
  (some(kind), some(junction)) = (choices.paint, aim.for_brush()) else return []
  [Mark { ..around(choices.reach.around(junction), kind), wash: 0.03 }]
}

fn wet_paint(world: World) -> List<Mark> {
  world.splashes.map(splash => Mark {
    ..around(splash.patch, splash.kind),
    outline: 0,
    wash: F32(splash.wetness).powi(2) * 0.25,
  })
}

fn around(patch: Patch, kind: Kind) -> Mark {
  (from, to) = (center_of(patch.first), center_of(patch.last))
  Mark { from, to, margin: pitch / 2, color: colors.of_kind(kind) }
}
