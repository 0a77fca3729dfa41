// What the viewer has chosen: the pace, the brush, and the part of the map to look at.
import shading { Vec2, vec2 }
import extra/gestures { Motion }
import ../brush { Reach }
import ../camera { Camera }
import ../rules/junction { Kind }

pub table Pace | title: Str | factor: F64 {
  paused       | "Pause"    | 0
  slow         | "Slow"     | 0.3
  normal       | "Play"     | 1
  fast         | "Fast"     | 4
}

pub var pace = Pace.normal

// With no `paint`, a drag moves the map.
pub var paint: Kind? = :sensing
pub var reach = Reach.nine
pub var camera = Camera {}

pub fn choose_pace(chosen: Pace) { @pace = chosen }
pub fn choose_paint(kind: Kind?) { @paint = kind }
pub fn choose_reach(chosen: Reach) { @reach = chosen }
pub fn move_camera(motion: Motion) { @camera.follow(motion) }
pub fn bring_into_view(place: Vec2) { @camera.bring_into_view(place) }

pub fn resize_map(size: Vec2) {
  if @camera.screen != size { @camera.screen = size }
}

// The place on the map that's this many pixels from the top left corner of its canvas.
pub fn on_map(x: F64, y: F64) -> Vec2 { @camera.to_map(vec2(F32(x), F32(y))) }
