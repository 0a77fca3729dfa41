// How the city is doing.
import ../rules/clock
import ../rules/district { District }
import ../rules/junction { Kind }
import ./chart { Chart }
import ./readings
import ./words { kind_title, speed_text, trip_time_text }

pub view Scoreboard() {
  live figures = readings.census.figures

  <section aria-label="How the city is doing">
    <dl class="figures trips">
      <div><dt>"Clock"</dt><dd id="clock">{clock.text(readings.run.seconds)}</dd></div>
      <div><dt>"Time per trip"</dt><dd>{trip_time_text(@figures)}</dd></div>
      <div><dt>"Stayed home"</dt><dd>{@figures.stayed_home().with_commas()}</dd></div>
    </dl>
    <dl class="figures totals">
      <div><dt>"Cars out"</dt><dd>{@figures.out.with_commas()}</dd></div>
      <div><dt>"Arrived"</dt><dd>{@figures.arrived.with_commas()}</dd></div>
      <div class.alarm={not readings.census.locked.is_empty()}>
        <dt>"Districts locked"</dt>
        <dd>"{readings.census.locked.size} of {District.all.size}"</dd>
      </div>
    </dl>
    <dl class="figures speeds">
      for kind in Kind.all {
        <div class="{kind.name}">
          <dt>{kind_title(kind)}</dt>
          <dd>{speed_text(readings.census.at_kind(kind))}</dd>
        </div>
      }
    </dl>
    <Chart/>
  </section>
}
