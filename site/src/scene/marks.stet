// What's drawn over the city for the viewer's sake, such as the outline of the brush.
import shading { Quad, Rgb, Rgba, Vec2 }
import ../rules/grid { LaneId }
import ../rules/lane
import ./colors
import ./geometry { lane_width }
import ./paths
import ./shapes { Shot, box }

// A rounded box that reaches `margin` beyond two opposite corners. `outline` is the opacity of its
// edge, and `wash` that of its inside.
pub data Mark { from: Vec2, to: Vec2, margin: F32, color: Rgb, outline: F32 = 1, wash: F32 = 0 }

pub fn around_lane(id: LaneId) -> Mark {
  (from, to) = (paths.place(id, :straight, F32(lane.capacity - 1)), paths.place(id, :straight, 0))
  Mark { from, to, margin: lane_width / 2, color: colors.route, wash: 0.04 }
}

pub fn Mark.quad(self, shot: Shot) -> Quad {
  Quad.rectangle(@from.mix(@to, 0.5), (@to - @from).abs() + (@margin + shot.pixel * 2) * 2, 0)
}

pub fn Mark.color_at(self, at: Vec2, shot: Shot) -> Rgba {
  edge = box(at - @from.mix(@to, 0.5), (@to - @from).abs() / 2 + @margin, min(@margin, 4))
  @color.with_alpha(max(shot.line(edge, shot.pixel * 1.6) * @outline, shot.fill(edge) * @wash))
}
