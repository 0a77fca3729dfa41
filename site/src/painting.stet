// The city's layout: the kind of every junction, which is all that the viewer makes.
import json { Json }
import ./rules/city { City }
import ./rules/district
import ./rules/grid
import ./rules/junction { Kind }

pub data Painting { kinds: List<Kind> } where kinds.size == grid.junction_count
Painting is Json

// The districts take the three kinds in turn.
pub fn Painting.first() -> Painting {
  Painting {
    kinds: List.filled_by(
      grid.junction_count,
      id => Kind.all[Int(district.containing(id)) % Kind.all.size],
    ),
  }
}

pub fn Painting.of(city: City) -> Painting {
  Painting { kinds: city.junctions.map(each => each.kind()) }
}
