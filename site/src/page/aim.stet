// Which junction the viewer is pointing at. The close-up and the brush each have their own answer,
// and only the brush's heeds the labels.
import ../brush { Label }
import ../rules/district { District }
import ../rules/grid { JunctionId }
import ../scene/geometry
import ./choices
import ./labels

// The viewer aims with whichever they used last, until the pointer or the focus leaves the map. The
// pointer's place is on the screen, since the map can move under it.
type Hand = pointer(x: F64, y: F64) | keys | away
var hand = Hand.away

// The junction that was last pressed, or reached with the keys.
var picked = District.old_town.junction_at(4, 4)

// The close-up looks through any label, at the junction that's really there.
pub live for_close_up = under_pointer([]) else @picked

// There's no brush out at sea, or when neither the pointer nor the keys are on the map.
pub fn for_brush() -> JunctionId? {
  match @hand {
    :pointer(_, _) => under_pointer(labels.heeded_by_brush())
    :keys => @picked
    :away => none
  }
}

fn under_pointer(heeded: [Label]) -> JunctionId? {
  :pointer(x, y) = @hand else return none
  brush.junction_under(choices.on_map(x, y), heeded)
}

// Picks the junction under the brush, or else keeps to the one that was picked before.
pub fn pick() -> ignorable JunctionId {
  @picked = for_brush() else @picked
  @picked
}

pub fn follow_pointer(event: PointerEvent) { @hand = :pointer(event.x, event.y) }

pub fn follow_keys(to: JunctionId) {
  (@hand, @picked) = (:keys, to)
  choices.bring_into_view(geometry.center_of(to))
}

pub fn lose_pointer() {
  if @hand is :pointer(_, _) { @hand = :away }
}

pub fn lose_keys() {
  if @hand is :keys { @hand = :away }
}
