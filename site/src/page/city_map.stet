// The map, and what lies over it.
import browser
import extra/gestures { Motion }
import extra/zoomable/buttons
import ../camera { most_zoom }
import ./controls
import ./player

pub view CityMap() {
  live size = controls.camera.screen.to_f64()

  <div class="map">
    <canvas
      id="map"
      role="img"
      aria-label="A map of the city's traffic. Drag to repaint its junctions, and scroll to zoom."
      tabindex="0"
      on.mount={player.show_map_on(element)}
      on.pointerdown={controls.press(event)}
      on.pointermove={controls.move(event)}
      on.pointerup={controls.lift(event)}
      on.pointercancel={controls.cancel(event)}
      on.pointerleave={controls.leave()}
      on.contextmenu={event.prevent_default()}
      on.wheel.prevent={controls.move_camera(gestures.wheel(event, always_zooms: true))}
      on.keydown={
        if gestures.key(event, @size.x, @size.y) is some(motion) { controls.move_camera(motion) }
      }
    ></canvas>
    <buttons.Buttons
      can_zoom_in={controls.camera.zoom < most_zoom}
      can_zoom_out={controls.camera.zoom > 1}
      on.zoom={controls.move_camera(Motion { x: @size.x / 2, y: @size.y / 2, scale: value })}
    />
    if player.has_gpu == false { <p class="no-gpu">"This page needs WebGPU."</p> }
  </div>
}
