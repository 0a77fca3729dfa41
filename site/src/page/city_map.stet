// The map, and what lies over it.
import browser
import shading { vec2 }
import extra/gestures { Motion }
import extra/zoomable/buttons
import ../camera { most_zoom }
import ../rules/clock
import ../rules/district { District }
import ../scene/layout { center_of, pitch }
import ./controls
import ./player
import ./readings
import ./scoreboard { speed_text }

pub view CityMap() {
  live size = controls.camera.screen.to_f64()

  <div class="map">
    <canvas
      id="map"
      role="img"
      aria-label="A map of the city's traffic. Drag to repaint its junctions, and scroll to zoom."
      aria-describedby="map-help"
      tabindex="0"
      on.mount={player.show_map_on(element)}
      on.pointerdown={controls.press(event)}
      on.pointermove={controls.move(event)}
      on.pointerup={controls.lift(event)}
      on.pointercancel={controls.cancel(event)}
      on.pointerleave={controls.leave()}
      on.contextmenu={event.prevent_default()}
      on.wheel.prevent={controls.move_camera(gestures.wheel(event, always_zooms: true))}
      on.keydown={controls.press_key(event)}
      on.blur={controls.lose_focus()}
    ></canvas>
    if player.has_gpu == true {
      for place in District.all { <DistrictLabel place={place}/> }
    }
    <p id="map-help">
      "Arrows move the brush, and Enter paints. + and − zoom, and Shift+arrows pan."
    </p>
    <buttons.Buttons
      can_zoom_in={controls.camera.zoom < most_zoom}
      can_zoom_out={controls.camera.zoom > 1}
      on.zoom={controls.move_camera(Motion { x: @size.x / 2, y: @size.y / 2, scale: value })}
    />
    if player.has_gpu == false { <p class="no-gpu">"This page needs WebGPU."</p> }
  </div>
}

// It lies on the water along the district's north side.
view DistrictLabel(place: District) {
  live middle = center_of(place.junction_at(district.columns / 2, 0))
  live at = controls.camera.to_screen(@middle - vec2(0, pitch / 2)).to_f64()
  live locked_at = readings.run.locked_at(place)

  <div
    id="label-{place.name}"
    class="district"
    class.locked={@locked_at is not none}
    style.left="{@at.x}px"
    style.top="{@at.y}px"
  >
    <b>{place.title}</b>
    " "
    <span>
      if @locked_at is some(time) {
        "locked {clock.text(time)}"
      } else {
        {speed_text(readings.census.in_district(place))}
      }
    </span>
  </div>
}

pub view MapKey() {
  <ul class="key" aria-label="Key to the map">
    <li class="moving">"Moving"</li>
    <li class="waiting">"Waiting"</li>
    <li class="stuck">"Stuck behind a ring"</li>
    <li class="ring">"A ring of full blocks, each waiting for the next"</li>
  </ul>
}
