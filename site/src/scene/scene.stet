// One tick of the city, copied to the GPU so that any number of pictures can be drawn from it.
import browser
import gpu
import graphics { Frame }
import shading { black }
import ../rules/city { City }
import ./layout
import ./roads { Crossing }
import ./shapes { Shot }

pub type Scene { crossings: gpu.Buffer<Crossing> }

pub fn Scene.of(city: City) -> Scene {
  Scene { crossings: gpu.Buffer.of(city.junctions.map(Crossing.of)) }
}

pub fn Scene.draw(self, canvas: HTMLCanvasElement, shot: Shot) {
  Frame(canvas).render_to_screen(black, (edit pass) => {
    pass.camera = shot.camera
    pass.fill(pixel => {
      at = pixel.position_2d()
      junction = layout.nearest_junction(at)
      @crossings.items()[junction].ground(at, at - layout.center_of(junction), shot)
    })
  })
}
