// The map, and what lies over it.
import browser
import extra/gestures { Motion }
import extra/zoomable/buttons
import ../camera { most_zoom }
import ../rules/district { District }
import ./aim
import ./choices
import ./keys
import ./labels { DistrictLabel }
import ./player
import ./pointer

pub view CityMap() {
  live size = choices.camera.screen.to_f64()

  <div class="map">
    <canvas
      id="map"
      role="img"
      aria-label="A map of the city's traffic. Drag to repaint its junctions, and scroll to zoom."
      aria-describedby="map-help"
      tabindex="0"
      on.mount={player.show_map_on(element)}
      on.pointerdown={pointer.press(event)}
      on.pointermove={pointer.move(event)}
      on.pointerup={pointer.lift(event)}
      on.pointercancel={pointer.cancel(event)}
      on.pointerleave={aim.lose_pointer()}
      on.contextmenu={event.prevent_default()}
      on.wheel.prevent={choices.move_camera(gestures.wheel(event, always_zooms: true))}
      on.keydown={keys.press_on_map(event)}
      on.blur={aim.lose_keys()}
    ></canvas>
    if player.has_gpu == true {
      for place in District.all { <DistrictLabel place={place}/> }
    }
    <p id="map-help">
      "Arrows move the brush, and Enter paints. + and − zoom, and Shift+arrows pan."
    </p>
    <buttons.Buttons
      can_zoom_in={choices.camera.zoom < most_zoom}
      can_zoom_out={choices.camera.zoom > 1}
      on.zoom={choices.move_camera(Motion { x: @size.x / 2, y: @size.y / 2, scale: value })}
    />
    if player.has_gpu == false { <p class="no-gpu">"This page needs WebGPU."</p> }
  </div>
}

pub view MapKey() {
  <ul class="key" aria-label="Key to the map">
    <li class="moving">"Moving"</li>
    <li class="waiting">"Waiting"</li>
    <li class="stuck">"Stuck behind a ring"</li>
    <li class="ring">"A ring of full blocks, each waiting for the next"</li>
  </ul>
}
