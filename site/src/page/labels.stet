// The districts' labels, and the parts of the map that they cover.
import page
import shading { vec2 }
import ../brush { Label }
import ../rules/clock
import ../rules/district { District }
import ../scene/geometry { center_of, pitch }
import ./choices { on_map }
import ./readings
import ./words { speed_text }

// It lies on the water along the district's north side.
pub view DistrictLabel(place: District) {
  live middle = center_of(place.junction_at(district.columns / 2, 0))
  live at = choices.camera.to_screen(@middle - vec2(0, pitch / 2)).to_f64()
  live locked_at = readings.run.locked_at(place)

  <div
    id="label-{place.name}"
    class="district"
    class.locked={@locked_at is not none}
    style.left="{@at.x}px"
    style.top="{@at.y}px"
  >
    <b>{place.title}</b>
    " "
    <span>
      if @locked_at is some(time) {
        "locked {clock.text(time)}"
      } else {
        {speed_text(readings.census.in_district(place))}
      }
    </span>
  </div>
}

// Only the District brush heeds any, since whoever touches a name with it means that district.
// They're measured afresh, since their words change.
pub fn heeded_by_brush() -> List<Label> {
  if choices.paint is none or choices.reach != :district { return [] }
  map = page.rect("#map") else return []
  District.all.filter_map(place => {
    box = try page.rect("#label-{place.name}")
    (x, y) = (box.x - map.x, box.y - map.y)
    Label { place, from: on_map(x, y), to: on_map(x + box.width, y + box.height) }
  })
}
