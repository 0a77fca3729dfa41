// Each run's cars arrived, against the clock. Places are percentages of the plot, and the words are
// outside its picture, so that they keep their size on a phone.
import ../rules/clock
import ../run { Run, Step, seconds_per_step }
import ./kept_runs { Entry }

const most_gaps = 5

// Round numbers from 0, of which the last is at least `most`.
fn car_marks(most: Int) -> List<Int> {
  var power = 1
  while 5 * power * most_gaps < most { power *= 10 }
  gap = [power, 2 * power].first_where(each => each * most_gaps >= most) else (5 * power)
  List.filled_by(max(most, 1).ceil_div(gap) + 1, i => i * gap)
}

expect car_marks(0) == [0, 1] and car_marks(25) == [0, 5, 10, 15, 20, 25]
expect car_marks(26) == [0, 10, 20, 30] and car_marks(501) == [0, 200, 400, 600]

// Round times from 0:00, up to `end`.
fn time_marks(end: Step) -> List<Int> {
  gap = [10, 20, 30, 60, 120, 300, 600].first_where(each => each * most_gaps >= end) else 900
  List.filled_by(end / gap + 1, i => i * gap)
}

expect time_marks(40) == [0, 10, 20, 30, 40] and time_marks(3600) == [0, 900, 1800, 2700, 3600]

fn percent(part: Int, whole: Int) -> F64 { (10_000 * F64(part) / F64(whole)).round() / 100 }

fn line(run: Run, end: Step, top: Int) -> Text {
  points = List.filled_by(run.figures.size, i => {
    (x, y) = (percent(i * seconds_per_step, end), percent(top - run.figures[i].arrived, top))
    "{x.to_fixed(2)},{y.to_fixed(2)}"
  })

  points.join(" ")
}

// `end` is the latest step that any run has reached.
pub view ArrivalsChart(entries: [Entry], chosen: Step, end: Step) {
  live counts =
    car_marks(entries.flat_map(entry => entry.run.figures.map(each => each.arrived)).max() else 0)
  live top = @counts[@counts.size - 1]

  <figure class="arrivals">
    <figcaption>
      <b>"Cars arrived, against the clock"</b>
      for i, entry in entries key i {
        <span class="line-{i}">
          <svg viewBox="0 0 28 4" aria-hidden="true"><polyline points="0,2 28,2"/></svg>
          {entry.name()}
        </span>
      }
    </figcaption>
    <div class="plot">
      for count in @counts {
        <div class="count" style.bottom="{percent(count, @top)}%">
          <small>{count.with_commas()}</small>
        </div>
      }
      for time in time_marks(end) {
        <div class="time" style.left="{percent(time, end)}%"><small>{clock.text(time)}</small></div>
      }
      <div class="chosen" style.left="{percent(chosen, end)}%">
        <small>{clock.text(chosen)}</small>
      </div>
      <svg
        viewBox="0 0 100 100"
        preserveAspectRatio="none"
        role="img"
        aria-label="A line of cars arrived for each run. The table has their figures."
      >
        for i, entry in entries key i {
          <polyline class="line-{i}" points={line(entry.run, end, @top)}>
            <title>{entry.name()}</title>
          </polyline>
        }
      </svg>
    </div>
  </figure>
}
