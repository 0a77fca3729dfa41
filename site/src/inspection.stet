// What the close-up says about one junction.
import ./rules/census
import ./rules/city { City }
import ./rules/district { District }
import ./rules/grid { JunctionId }
import ./rules/junction { Kind }
import ./rules/sensing
import ./rules/signal { Phase }

// A phase is `coming` while the junction empties for it.
pub type Showing = red | coming | green
pub data Score { key phase: Phase, difference: Int, showing: Showing }

// A roundabout has no `scores`.
pub data Inspection { kind: Kind, place: District, cars: Int, scores: List<Score> }

pub fn Inspection.of(city: City, id: JunctionId) -> Inspection {
  Inspection {
    kind: city.junctions[id].kind(),
    place: district.containing(id),
    cars: census.approaching(city.streets, id).cars,
    scores: scores_at(city, id),
  }
}

fn scores_at(city: City, id: JunctionId) -> List<Score> {
  signal = city.junctions[id].signal() else return []
  current: Showing = if signal.has_green() { :green } else { :coming }
  Phase.all.map(phase => Score {
    phase,
    difference: sensing.queue_difference(city.streets, id, phase),
    showing: if phase == signal.phase { current } else { :red },
  })
}
