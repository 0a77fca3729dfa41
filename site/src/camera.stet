// Which part of the map a canvas shows.
import shading { Camera2d, Vec2, vec2 }
import extra/gestures { Motion }
import ./scene/geometry { city_size }

pub const most_zoom: F32 = 24

// The city, with some sea around it.
const whole_map = city_size + 30

// At a `zoom` of 1, the whole city just fits. `screen` is the canvas's size in CSS pixels.
pub data Camera { center: Vec2 = city_size / 2, zoom: F32 = 1, screen: Vec2 = vec2(1, 1) }

// How many CSS pixels a unit of the map takes.
pub fn Camera.scale(self) -> F32 {
  min(@screen.x / whole_map.x, @screen.y / whole_map.y) * @zoom
}

pub fn Camera.to_map(self, on_screen: Vec2) -> Vec2 {
  @center + (on_screen - @screen / 2) / @scale()
}

pub fn Camera.to_screen(self, on_map: Vec2) -> Vec2 { (on_map - @center) * @scale() + @screen / 2 }

pub fn Camera.area(self) -> Camera2d {
  Camera2d { top_left: @to_map(Vec2.zero()), size: @screen / @scale() }
}

// Keeps what was under a gesture under it, as far as that can be done without losing the city.
pub fn Camera.follow(edit self, motion: Motion) {
  now = vec2(F32(motion.x), F32(motion.y))
  held = @to_map(now - vec2(F32(motion.dx), F32(motion.dy)))
  @zoom = shading.clamp(@zoom * F32(motion.scale), 1, most_zoom)

  // The farther out it is, the less it can stray from the middle.
  reach = city_size / 2 * min(@zoom - 1, 1)
  @center = (@center + held - @to_map(now)).max(city_size / 2 - reach).min(city_size / 2 + reach)
}

// Pans until a place is well clear of the screen's edges, or the map can go no farther.
pub fn Camera.bring_into_view(edit self, on_map: Vec2) {
  at = @to_screen(on_map)
  shift = (at.max(@screen * 0.2).min(@screen * 0.8) - at).to_f64()
  @follow(Motion { x: 0, y: 0, dx: shift.x, dy: shift.y })
}
