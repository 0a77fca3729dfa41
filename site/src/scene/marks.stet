// What's drawn over the city for the viewer's sake, such as the outline of the brush.
import shading { Quad, Rgb, Rgba, Vec2 }
import ./shapes { Shot, box }

// A rounded box that reaches `margin` beyond two opposite corners. `wash` is the opacity of its
// inside.
pub data Mark { from: Vec2, to: Vec2, margin: F32, color: Rgb, wash: F32 = 0 }

pub fn Mark.quad(self, shot: Shot) -> Quad {
  Quad.rectangle(@from.mix(@to, 0.5), (@to - @from).abs() + (@margin + shot.pixel * 2) * 2, 0)
}

pub fn Mark.color_at(self, at: Vec2, shot: Shot) -> Rgba {
  edge = box(at - @from.mix(@to, 0.5), (@to - @from).abs() / 2 + @margin, min(@margin, 4))
  @color.with_alpha(max(shot.line(edge, shot.pixel * 1.6), shot.fill(edge) * @wash))
}
