// The controls for traffic and time.
import icons { Icon }
import ./compare { CompareButton }
import ./choices { Pace }
import ./keys
import ./orders
import ./readings

table icon(pace: Pace) -> icons.Drawing {
  :paused => icons.pause
  :slow   => icons.snail
  :normal => icons.play
  :fast   => icons.fast_forward
}

pub view Dials() {
  live traffic = orders.held_traffic else readings.wave

  <section aria-label="Traffic and time">
    <div class="spread">
      <b id="traffic">"Traffic {@traffic}%"</b>
      <label>
        <input
          type="checkbox"
          role="switch"
          checked={orders.held_traffic is none}
          on.change={orders.send(:hold_traffic(if checked { none } else { @traffic }))}
        />
        "Rising waves"
      </label>
    </div>
    <input
      type="range"
      aria-label="Traffic"
      min="0"
      max="150"
      value={@traffic}
      on.input={orders.send(:hold_traffic(value))}
    />
    <div class="spread">
      <div class="segmented" role="group" aria-label="Pace">
        for pace in Pace.all {
          <button
            aria-label={pace.title}
            aria-pressed={choices.pace == pace}
            data-tip={pace.title}
            data-tip-keys={if pace == :paused { keys.hint(:pause_or_play) } else { none }}
            on.click={choices.choose_pace(pace)}
          >
            <Icon name={icon(pace)}/>
          </button>
        }
      </div>
      <button
        class.primary={not readings.census.locked.is_empty()}
        data-tip="Begin again, with the junctions as you've painted them. A run that reached 0:50 is kept."
        on.click={orders.send(:start_over)}
      >
        "Start over"
      </button>
    </div>
    if not readings.census.locked.is_empty() {
      <small class="muted">"No light can undo a ring. Repaint, then start over."</small>
    }
    <CompareButton/>
  </section>
}
