// The keyboard. Its shortcuts let the pointer stay on the map, and the map's own keys can stand in
// for a pointer.
import extra/gestures
import widgets/shortcuts { Command }
import ../rules/grid
import ../rules/junction { Kind }
import ../rules/movement { Heading }
import ./aim
import ./choices
import ./orders
import ./pointer
import ./undo

pub type Action = choose(Kind?) | undo | pause_or_play

const commands: List<Command<Action>> = [
  Command { id: :choose(Kind.timed), label: "Paint timed lights", keys: "t" },
  Command { id: :choose(Kind.sensing), label: "Paint sensing lights", keys: "s" },
  Command { id: :choose(Kind.roundabout), label: "Paint roundabouts", keys: "r" },
  Command { id: :choose(none), label: "Move the map", keys: "m" },
  Command { id: :undo, label: "Undo", keys: "mod+z" },
  Command { id: :pause_or_play, label: "Pause or play", keys: "p" },
]

var listener = shortcuts.Listener()

pub fn press_anywhere(event: KeyEvent) {
  pressed = @listener.press(event, commands) else return
  match pressed {
    :choose(kind) => choices.choose_paint(kind)
    :undo => undo.request()
    :pause_or_play => choices.choose_pace(if choices.pace == :paused { :normal } else { :paused })
  }
}

// The key to show in a tooltip.
pub fn hint(wanted: Action) -> Text? {
  commands.first_where(command => command.id == wanted)?.keys.upper_ascii().replace("MOD", "Ctrl/⌘")
}

pub fn press_on_map(event: KeyEvent) {
  match shortcuts.keys_of(event) else "" {
    "up" => step_brush(:north)
    "right" => step_brush(:east)
    "down" => step_brush(:south)
    "left" => step_brush(:west)
    "enter" => dab(event)
    else => {
      size = choices.camera.screen.to_f64()
      choices.move_camera(gestures.key(event, size.x, size.y) else return)
    }
  }

  event.prevent_default()
}

fn step_brush(heading: Heading) {
  from = aim.pick()
  aim.follow_keys(grid.neighbor(from, heading) else from)
}

fn dab(event: KeyEvent) {
  junction = aim.pick()
  aim.follow_keys(junction)
  kind = choices.paint else return
  if not event.repeat and not pointer.is_in_stroke() { orders.send(:begin_stroke) }
  orders.send(:paint(choices.reach.around(junction), kind))
}
