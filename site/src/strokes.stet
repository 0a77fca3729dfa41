// The latest strokes of the brush, so that they can be taken back.
import ./rules/city { City, Replaced }
import ./rules/grid { JunctionId }
import ./rules/junction { Kind }

const most_strokes = 20

// Each junction that a stroke changed, as the stroke first found it.
pub data Stroke { replaced: Map<JunctionId, Replaced> = Map() }

// The oldest comes first. A stroke is only listed once it has changed something, and `is_open` says
// that more paint belongs to the last.
pub type Strokes { pub readonly latest: List<Stroke> = [], pub readonly is_open: Bool = false }

pub fn Strokes.new() -> Strokes { Strokes {} }

pub fn Strokes.begin(edit self) { @is_open = false }

pub fn Strokes.paint(edit self, edit city: City, id: JunctionId, kind: Kind) {
  replaced = city.paint(id, kind) else return
  if not @is_open {
    if @latest.size == most_strokes { _ = @latest.remove(0) }
    @latest.push(Stroke {})
    @is_open = true
  }

  edit stroke = @latest[@latest.size - 1]
  if not stroke.replaced.has(id) { stroke.replaced[id] = replaced }
}

pub fn Strokes.undo(edit self, edit city: City) {
  stroke = @latest.pop() else return
  @is_open = false
  for id, replaced in stroke.replaced { city.restore(id, replaced) }
}
