// One tick of the city, copied to the GPU so that any number of pictures can be drawn from it.
import browser
import gpu
import graphics { Frame, RenderPass }
import shading { black, vec2 }
import ../rules/city { City }
import ../rules/car { Car }
import ../rules/grid
import ../rules/streets { is_ring }
import ./cars { Plight, Sprite }
import ./geometry
import ./marks { Mark }
import ./rings { Link }
import ./roads { Crossing }
import ./shapes { Shot }

pub type Scene {
  crossings: gpu.Buffer<Crossing>,
  sprites: gpu.Buffer<Sprite>,
  links: gpu.Buffer<Link>,
}

// `parking` has the cars that parked at each of the last few ticks, with the latest first.
pub fn Scene.of(city: City, parking: [List<Car>]) -> Scene {
  claim before rings.links(ring) { is_ring(city.streets, ring) }

  Scene {
    crossings: gpu.Buffer.of(city.junctions.map(Crossing.of)),
    sprites: gpu.Buffer.of(sprites_of(city, parking)),
    links: gpu.Buffer.of(city.gridlock.rings.flat_map(rings.links)),
  }
}

fn sprites_of(city: City, parking: [List<Car>]) -> List<Sprite> {
  var plights = city.gridlock.is_stuck.map(is_stuck => if is_stuck { Plight.stuck } else { :free })
  for ring in city.gridlock.rings {
    for id in ring { plights[id] = :on_ring }
  }

  var sprites = List<Sprite>()
  for id in 0..grid.lane_count {
    for car in city.streets.lanes[id].cars {
      sprites.push(cars.sprite(car, id, plight: plights[id]))
    }
  }

  for age, arrivals in parking {
    for car in arrivals {
      sprites.push(cars.sprite(car, car.route[car.leg], ticks_parked: age + 1))
    }
  }

  sprites
}

// `progress` goes from 0 to 1 during the tick.
pub fn Scene.draw(self, canvas: HTMLCanvasElement, shot: Shot, progress: F32, marks: [Mark]) {
  Frame(canvas).render_to_screen(black, (edit pass) => {
    pass.camera = shot.camera
    @draw_ground(edit pass, shot)
    @draw_cars(edit pass, shot, progress)
    pass.draw_quads(
      @links,
      :premultiplied,
      link => link.quad(),
      (pixel, link) => link.color(pixel.position_2d(), shot),
    )
    pass.draw_quads(
      gpu.Buffer.of(marks),
      :alpha,
      mark => mark.quad(shot),
      (pixel, mark) => mark.color_at(pixel.position_2d(), shot),
    )
  })
}

fn Scene.draw_ground(self, edit pass: RenderPass, shot: Shot) {
  pass.fill(pixel => {
    at = pixel.position_2d()
    junction = geometry.nearest_junction(at)
    @crossings.items()[junction].ground(at, at - geometry.center_of(junction), shot)
  })
}

// This isn't draw_quads, since that would have to find a car's place again for each of its pixels.
fn Scene.draw_cars(self, edit pass: RenderPass, shot: Shot, progress: F32) {
  pass.draw(
    :triangle_strip,
    4,
    @sprites.size,
    :premultiplied,
    (corner, instance) => {
      figure = cars.figure(@sprites.items()[instance], progress)
      local = (vec2(F32(corner % 2), F32(corner / 2)) * 2 - 1) * cars.reach(shot)
      (shot.camera.project(figure.at + local.rotate(figure.facing)), (figure, local))
    },
    (_, (figure, local), _) => figure.color(local, shot),
  )
}
