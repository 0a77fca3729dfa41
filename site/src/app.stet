// The page.
import browser
import gpu
import graphics
import shading { vec2 }
import extra/gestures
import ./camera { Camera }
import ./world { World }
import ./scene/scene { Scene }
import ./scene/shapes { Shot }

var screen: HTMLCanvasElement? = none
var has_gpu: Bool? = none
var camera = Camera {}
var pointers = gestures.Pointers()

// A browser may take its GPU away, as after a long sleep, and then have none for a while.
task find_gpu {
  loop {
    @has_gpu = await gpu.start()
    if @has_gpu == true {
      await gpu.lost()
      @has_gpu = none
    }

    await sleep(2s)
  }
}

task play {
  run while @has_gpu == true and @screen is some(canvas)

  var world = World(), last_frame = await Window.next_frame()
  var scene = Scene.of(world.city, world.parking)
  loop {
    now = await Window.next_frame()
    ticks = world.city.ticks
    world.advance((now - replace(edit last_frame, now)) / 1000)
    if world.city.ticks != ticks { scene = Scene.of(world.city, world.parking) }

    graphics.resize_to_display(canvas)
    @camera.screen = vec2(F32(max(canvas.client_width, 1)), F32(max(canvas.client_height, 1)))
    area = @camera.area()
    shot = Shot { camera: area, pixel: area.size.x / F32(canvas.width), time: F32(now / 1000) }
    scene.draw(canvas, shot, F32(world.progress))
  }
}

view Page() {
  <main>
    <canvas
      id="map"
      role="img"
      aria-label="A map of the city"
      on.mount={@screen = element}
      on.pointerdown={@pointers.press(event)}
      on.pointermove={if @pointers.move(event) is some(motion) { @camera.follow(motion) }}
      on.pointerup={@pointers.lift(event)}
      on.pointercancel={@pointers.cancel(event)}
      on.wheel.prevent={@camera.follow(gestures.wheel(event, always_zooms: true))}
    ></canvas>
    if @has_gpu == false { <p>"This page needs WebGPU."</p> }
  </main>
}
