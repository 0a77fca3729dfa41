// The latest strokes of the brush, so that they can be taken back.
import ./painting { Painting }
import ./rules/city { City, Replaced, is_as_it_was }
import ./rules/grid { JunctionId }
import ./rules/junction { Kind }

const most_strokes = 20

// It has each junction that it changed, as it first found it. Only claims use `layout`, which is
// the whole city's before the stroke.
pub data Stroke { layout: ProofOnly<Painting>, replaced: Map<JunctionId, Replaced> = Map() }

// The oldest comes first. A stroke is only listed once it has changed something, and `is_open` says
// that more paint belongs to the last.
pub type Strokes { pub readonly latest: List<Stroke> = [], pub readonly is_open: Bool = false }
  claim @latest.size <= 20
  claim if @is_open { @latest.size > 0 }

// Each stroke has kept all that it takes to get back to its layout, from the next one's.
pub spec fn lead_up_to(strokes: Strokes, city: City) -> Bool {
  every i, stroke in strokes.latest {
    every id: JunctionId {
      stroke.layout.kinds[id]
        == if stroke.replaced.get(id) is some(replaced) {
          replaced.junction.kind()
        } else if strokes.latest.get(i + 1) is some(next) {
          next.layout.kinds[id]
        } else {
          city.junctions[id].kind()
        }
    }
  }
}

pub fn Strokes.new() -> Strokes { Strokes {} }

pub fn Strokes.begin(edit self) { @is_open = false }

pub fn Strokes.paint(edit self, edit city: City, id: JunctionId, kind: Kind) {
  claim if lead_up_to(old self, old city) { lead_up_to(self, city) }

  // A stroke's first change lists it, with the layout as it was, and only then pushes out the
  // oldest.
  claim if (old city).junctions[id].kind() == kind {
    identical(self, old self)
  } else if old @is_open {
    @is_open
      and @latest[..@latest.size - 1] == (old @latest)[..old @latest.size - 1]
      and @latest[@latest.size - 1].layout == (old @latest)[old @latest.size - 1].layout
  } else {
    @is_open
      and @latest[..@latest.size - 1] == (old @latest)[Int(old @latest.size == 20)..]
      and @latest[@latest.size - 1].layout == Painting.of(old city)
  }

  // It keeps a junction as it is now, unless it has that one already, and no other record changes.
  claim if (old city).junctions[id].kind() != kind {
    every other: JunctionId {
      kept = @latest[@latest.size - 1].replaced.get(other)
      had = if old @is_open { (old @latest)[@latest.size - 1].replaced.get(other) } else { none }
      if other == id and had is none {
        kept?.junction == (old city).junctions[id] and kept?.at == city.ticks
      } else {
        kept == had
      }
    }
  }

  spec before = Painting.of(city)
  replaced = city.paint(id, kind) else return
  if not @is_open {
    if @latest.size == most_strokes { _ = @latest.remove(0) }
    @latest.push(Stroke { layout: proof_only(before) })
    @is_open = true
  }

  edit stroke = @latest[@latest.size - 1]
  if not stroke.replaced.has(id) { stroke.replaced[id] = replaced }
}

pub fn Strokes.undo(edit self, edit city: City) {
  claim if lead_up_to(old self, old city) { lead_up_to(self, city) }
  claim if (old @latest).last() is some(stroke) {
    @latest == (old @latest)[..old @latest.size - 1] and every id: JunctionId {
      if stroke.replaced.get(id) is some(replaced) {
        is_as_it_was(city.junctions[id], replaced, city.ticks)
      } else {
        city.junctions[id] == (old city).junctions[id]
      }
    }
  } else {
    identical(self, old self) and identical(city, old city)
  }

  stroke = @latest.pop() else return
  @is_open = false
  for id, replaced in stroke.replaced {
    invariant every other: JunctionId {
      if stroke.replaced.get(other) is some(was) and not _rest.has(other) {
        is_as_it_was(city.junctions[other], was, city.ticks)
      } else {
        city.junctions[other] == (old city).junctions[other]
      }
    }

    city.restore(id, replaced)
  }
}
