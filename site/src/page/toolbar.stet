// The brushes, above the map.
import icons { Icon }
import ../brush { Reach }
import ../rules/junction { Kind }
import ./choices
import ./keys
import ./readings
import ./undo
import ./words { kind_title }

table explanation(kind: Kind) -> Str {
  :timed      => "They go through a fixed cycle, whoever is waiting."
  :sensing    => "They favor the longest queues that have the most room ahead."
  :roundabout => "Drivers wait for a gap in the circle."
}

table icon(kind: Kind) -> icons.Drawing {
  :timed      => icons.clock
  :sensing    => icons.eye
  :roundabout => icons.refresh_ccw
}

pub view Toolbar() {
  <div class="toolbar">
    <div class="paints" role="group" aria-label="Paint">
      for kind in Kind.all {
        <button
          class="paint {kind.name}"
          aria-pressed={choices.paint == kind}
          data-tip={explanation(kind)}
          data-tip-keys={keys.hint(:choose(kind))}
          on.click={choices.choose_paint(kind)}
        >
          <Icon name={icon(kind)}/>
          {kind_title(kind)}
        </button>
      }
      <button
        class="paint"
        aria-pressed={choices.paint is none}
        data-tip="Drag the map. The right button or two fingers can always do that."
        data-tip-keys={keys.hint(:choose(none))}
        on.click={choices.choose_paint(none)}
      >
        <Icon name={icons.hand}/>
        "Move"
      </button>
    </div>
    <div class="row">
      <small class="muted">"Brush"</small>
      <div class="segmented" role="group" aria-label="Brush size">
        for reach in Reach.all {
          <button aria-pressed={choices.reach == reach} on.click={choices.choose_reach(reach)}>
            {reach.title}
          </button>
        }
      </div>
      <button
        disabled={not readings.can_undo}
        data-tip="Take back the latest stroke."
        data-tip-keys={keys.hint(:undo)}
        on.click={undo.request()}
      >
        <Icon name={icons.undo_2}/>
        "Undo"
      </button>
    </div>
  </div>
}
