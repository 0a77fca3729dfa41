// The keyboard's shortcuts, which let the pointer stay on the map.
import widgets/shortcuts { Command }
import ../rules/junction { Kind }
import ./controls

pub type Action = choose(Kind?) | undo | pause_or_play

const commands: List<Command<Action>> = [
  Command { id: :choose(Kind.timed), label: "Paint timed lights", keys: "t" },
  Command { id: :choose(Kind.sensing), label: "Paint sensing lights", keys: "s" },
  Command { id: :choose(Kind.roundabout), label: "Paint roundabouts", keys: "r" },
  Command { id: :choose(none), label: "Move the map", keys: "m" },
  Command { id: :undo, label: "Undo", keys: "mod+z" },
  Command { id: :pause_or_play, label: "Pause or play", keys: "p" },
]

var listener = shortcuts.Listener()

pub fn press(event: KeyEvent) {
  pressed = @listener.press(event, commands) else return
  match pressed {
    :choose(kind) => controls.choose_paint(kind)
    :undo => controls.undo()
    :pause_or_play => controls.choose_pace(if controls.pace == :paused { :normal } else { :paused })
  }
}

// The key to show in a tooltip.
pub fn hint(wanted: Action) -> Text? {
  commands.first_where(command => command.id == wanted)?.keys.upper_ascii().replace("MOD", "Ctrl/⌘")
}
