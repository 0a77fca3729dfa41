// The kept runs and the current one, side by side. The city goes on behind them.
import icons { Icon }
import widgets/dialog
import ../comparison
import ../rules/clock
import ../run { Step, first_step, seconds_per_step }
import ./arrivals_chart { ArrivalsChart }
import ./kept_runs
import ./run_table { RunTable }

pub view CompareButton() {
  var is_open = false

  <button on.click={@is_open = true}><Icon name={icons.chart_line}/>"Compare runs"</button>
  if @is_open { <Comparison on.close={@is_open = false}/> }
}

view Comparison(on.close) {
  live entries = kept_runs.with_current()
  live runs = @entries.map(entry => entry.run)
  live farthest = comparison.farthest_step(@runs)
  var picked = comparison.common_step(@runs)
  live step: Step = min(@picked, @farthest)

  // Once the longest run has gone, the time mustn't creep back up as the current one grows.
  task settle {
    restart on @farthest

    @picked = @step
  }

  <dialog.Dialog class="compare" aria-label="Compare runs" on.close={on.close()}>
    <header>
      <h2>"Runs at {clock.text(@step)}"</h2>
      <TimePicker step={@step} farthest={@farthest} on.pick={@picked = value}/>
      <button class="icon ghost" aria-label="Close" on.click={on.close()}>
        <Icon name={icons.x}/>
      </button>
    </header>
    <RunTable entries={@entries} step={@step}/>
    if @entries.size == 1 {
      <p>"No runs are kept yet. Let this one reach 0:50, then repaint and start over."</p>
    }
    <p class="muted">
      "Runs with the same traffic have the same drivers. The most arrived and the least time per "
      "trip are highlighted. The pictures show each run's first "
      <span class="timed">"timed lights"</span> ", "
      <span class="sensing">"sensing lights"</span>
      " and "
      <span class="roundabout">"roundabouts"</span> "."
    </p>
    <p class="muted">
      "A driver gives up at the driveway if the lane that they need is full, or if another car is "
      "still on its way into it, which happens even in light traffic. They don't wait or try again, "
      "so a quicker layout can have fewer arrived."
    </p>
    <ArrivalsChart entries={@entries} chosen={@step} end={@farthest}/>
  </dialog.Dialog>
}

// The buttons are for fingers, since an hour has more steps than a phone's slider has pixels.
view TimePicker(step: Step, farthest: Step, on.pick: Step) {
  <div class="time-picker">
    <button
      class="icon"
      aria-label="Ten seconds earlier"
      on.click={on.pick(max(step - seconds_per_step, first_step))}
    >
      <Icon name={icons.chevron_left}/>
    </button>
    <input
      type="range"
      autofocus
      aria-label="Clock time"
      aria-valuetext={clock.text(step)}
      min={first_step}
      max={farthest}
      step={seconds_per_step}
      value={step}
      on.input={on.pick(value)}
    />
    <button
      class="icon"
      aria-label="Ten seconds later"
      on.click={on.pick(min(step + seconds_per_step, farthest))}
    >
      <Icon name={icons.chevron_right}/>
    </button>
  </div>
}
