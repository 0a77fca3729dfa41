// Runs the world, and draws it on each frame.
import browser
import gpu
import graphics
import shading { Camera2d, Vec2, vec2 }
import storage
import ../painting { Painting }
import ../scene/scene { Scene }
import ../scene/shapes { Shot }
import ../world { World }
import ./aim
import ./choices
import ./kept_runs
import ./orders
import ./overlay
import ./readings

// How much of the map the close-up shows.
const lens_width: F32 = 20

pub var has_gpu: Bool? = none
var map: HTMLCanvasElement? = none
var lens: HTMLCanvasElement? = none
var is_scene_stale = true

// Each tab has its own, so that two cities can be compared, and neither overwrites the other.
live painting = storage.slot("painting", Painting.first(), area: :tab)

pub fn show_map_on(canvas: HTMLCanvasElement) { @map = canvas }
pub fn show_lens_on(canvas: HTMLCanvasElement) { @lens = canvas }

// A browser may take its GPU away, as after a long sleep, and then have none for a while.
task find_gpu {
  loop {
    @has_gpu = await gpu.start()
    if @has_gpu == true {
      await gpu.lost()
      @has_gpu = none
      @is_scene_stale = true
    }

    await sleep(2s)
  }
}

// The world is kept on the CPU, so it just waits while there's no GPU.
task play {
  var world = World(@painting.value), scene: Scene? = none
  readings.read(world)
  var last_frame = await Window.next_frame()
  loop {
    now = await Window.next_frame()
    seconds = (now - replace(edit last_frame, now)) / 1000
    if @has_gpu != true { continue }

    update(edit world, seconds)
    readings.inspect(world, aim.for_close_up)
    if replace(edit @is_scene_stale, false) { scene = Scene.of(world.city, world.parking) }
    if scene is some(current) {
      draw_map(current, world, F32(now / 1000))
      draw_lens(current, world, F32(now / 1000))
    }
  }
}

fn update(edit world: World, seconds: F64) {
  (given, ticks) = (orders.take_all(), world.city.ticks)
  world.dry_paint(seconds)
  for order in given {
    if world.obey(order) is some(ended) { kept_runs.keep(ended) }
  }

  if not given.is_empty() { @painting.set(Painting.of(world.city)) }
  world.advance(seconds * choices.pace.factor)
  if given.is_empty() and world.city.ticks == ticks { return }

  @is_scene_stale = true
  readings.read(world)
}

fn draw_map(scene: Scene, world: World, time: F32) {
  canvas = @map else return
  choices.resize_map(fit(canvas))
  shot = shot_of(choices.camera.area(), canvas, time)
  scene.draw(canvas, shot, F32(world.progress), overlay.for_map(world))
}

fn draw_lens(scene: Scene, world: World, time: F32) {
  canvas = @lens else return
  on_page = fit(canvas)
  size = on_page * (lens_width / on_page.x)
  area = Camera2d { top_left: overlay.lens_center(world) - size / 2, size }
  scene.draw(canvas, shot_of(area, canvas, time), F32(world.progress), overlay.for_lens(world))
}

// Gives a canvas as many pixels as it covers, and returns its size on the page.
fn fit(canvas: HTMLCanvasElement) -> Vec2 {
  graphics.resize_to_display(canvas)
  vec2(F32(max(canvas.client_width, 1)), F32(max(canvas.client_height, 1)))
}

fn shot_of(area: Camera2d, canvas: HTMLCanvasElement, time: F32) -> Shot {
  Shot { camera: area, pixel: area.size.x / F32(canvas.width), time }
}
