import ./rules/grid { JunctionId }

const screen = vec2(800, 600)

test "zooming keeps the place under the pointer where it is" {
  var camera = Camera { screen }
  place = camera.to_map(vec2(300, 200))
  camera.follow(Motion { x: 300, y: 200, scale: 3 })
  expect camera.zoom == 3 and (camera.to_screen(place) - vec2(300, 200)).length() < 0.01
}

test "the city can't be dragged out of sight, and zooming all the way out centers it" {
  var camera = Camera { screen, zoom: 4 }
  camera.follow(Motion { x: 0, y: 0, dx: 9000, dy: 9000 })
  expect camera.center == Vec2.zero()

  camera.follow(Motion { x: 0, y: 0, scale: 0 })
  expect camera == Camera { screen }
}

test "any junction can be brought into view, at any zoom" (first: JunctionId, second: JunctionId) {
  zoom: F32 = each(1, 1.2, 2, 7, most_zoom)
  var camera = Camera { screen, zoom }
  for place in [first, second].map(geometry.center_of) {
    camera.bring_into_view(place)
    at = camera.to_screen(place)
    expect 20 < at.x < 780 and 20 < at.y < 580 and camera.zoom == zoom
  }
}
