// How the city is doing.
import ../rules/census { Tally }
import ../rules/clock
import ../rules/district { District }
import ../rules/figures { Figures }
import ../rules/junction { Kind }
import ./chart { Chart }
import ./readings
import ./toolbar

pub fn speed_text(tally: Tally) -> Text {
  if tally.speed() is some(speed) { "{speed.to_fixed(0)} km/h" } else { "no cars" }
}

pub fn trip_time_text(figures: Figures) -> Text {
  if figures.tenths_per_trip() is some(tenths) { "{tenths / 10}.{tenths % 10} s" } else { "–" }
}

pub view Scoreboard() {
  live figures = readings.census.figures

  <section aria-label="How the city is doing">
    <dl class="figures trips">
      <div><dt>"Clock"</dt><dd id="clock">{clock.text(readings.run.seconds)}</dd></div>
      <div><dt>"Time per trip"</dt><dd>{trip_time_text(@figures)}</dd></div>
      <div><dt>"Stayed home"</dt><dd>{@figures.stayed_home().with_commas()}</dd></div>
    </dl>
    <dl class="figures totals">
      <div><dt>"Cars out"</dt><dd>{@figures.out.with_commas()}</dd></div>
      <div><dt>"Arrived"</dt><dd>{@figures.arrived.with_commas()}</dd></div>
      <div class.alarm={not readings.census.locked.is_empty()}>
        <dt>"Districts locked"</dt>
        <dd>"{readings.census.locked.size} of {District.all.size}"</dd>
      </div>
    </dl>
    <dl class="figures speeds">
      for kind in Kind.all {
        <div class="{kind.name}">
          <dt>{toolbar.title(kind)}</dt>
          <dd>{speed_text(readings.census.at_kind(kind))}</dd>
        </div>
      }
    </dl>
    <Chart/>
  </section>
}
