// Which junctions a touch of the brush repaints.
import shading { Vec2 }
import ./rules/district { District }
import ./rules/grid { JunctionId }
import ./scene/geometry { center_of, city_size, pitch }
import ./scene/shapes

pub table Reach | title: Str {
  one           | "One"
  nine          | "Nine"
  district      | "District"
  city          | "City"
}

// A rectangle of junctions, from its northwest corner to its southeast one.
pub data Patch { first: JunctionId, last: JunctionId }

pub fn Patch.junctions(self) -> List<JunctionId> {
  var found = List<JunctionId>()
  for row in grid.row_of(@first)..=grid.row_of(@last) {
    for column in grid.column_of(@first)..=grid.column_of(@last) {
      found.push(grid.junction_at(column, row))
    }
  }

  found
}

// The part of the map that a district's label covers. It reaches over the district's north border.
pub data Label { place: District, from: Vec2, to: Vec2 }

fn Label.covers(self, at: Vec2) -> Bool { @from.x <= at.x <= @to.x and @from.y <= at.y <= @to.y }

// It's none out at sea. On one of the `labels`, it's the nearest junction of that label's district.
pub fn junction_under(at: Vec2, labels: [Label] = []) -> JunctionId? {
  if labels.last_where(each => each.covers(at)) is some(label) {
    patch = Reach.district.around(label.place.junction_at(0, 0))
    return geometry.nearest_junction(at.max(center_of(patch.first)).min(center_of(patch.last)))
  }

  if shapes.box(at - city_size / 2, city_size / 2, 0) > pitch / 2 { return none }
  geometry.nearest_junction(at)
}

pub fn Reach.around(self, middle: JunctionId) -> Patch {
  match self {
    :one => Patch { first: middle, last: middle }
    :nine => Patch { first: diagonal_from(middle, -1), last: diagonal_from(middle, 1) }
    :district => {
      place = district.containing(middle)
      last = place.junction_at(district.columns - 1, district.rows - 1)
      Patch { first: place.junction_at(0, 0), last }
    }
    :city => Patch { first: 0, last: grid.junction_count - 1 }
  }
}

fn diagonal_from(junction: JunctionId, blocks: F32) -> JunctionId {
  geometry.nearest_junction(center_of(junction) + blocks * pitch)
}

// Every patch along a stroke, so that a quick one leaves no gaps.
pub fn Reach.along(self, from: Vec2, to: Vec2, labels: [Label] = []) -> List<Patch> {
  steps = 1 + ((to - from).length() / pitch * 2).to_int_clamped(0, 1000)
  var patches = List<Patch>()
  for step in 0..=steps {
    patch = @around(junction_under(from.mix(to, F32(step) / F32(steps)), labels) else continue)
    if patches.last() != patch { patches.push(patch) }
  }

  patches
}
