// Each run's layout and figures, at one step of the clock.
import fields
import extra/data_table { column }
import ../comparison
import ../painting { Painting }
import ../rules/clock
import ../rules/district { District }
import ../rules/figures { Figures }
import ../rules/grid
import ../rules/junction { Kind }
import ../run { Setup, Standing, Step }
import ./kept_runs { Entry }
import ./run_again
import ./words { kind_title, trip_time_text }

// Its figures are blank if the run hasn't reached the step.
data Row {
  name: Text,
  number: Size?,
  setup: Setup,
  notes: List<Text>,
  wanted: Text = "",
  put_off: Text = "",
  shut_in: Text = "",
  out: Text = "",
  arrived: Text = "",
  trip_time: Text = "",
  locked: Text = "",
  first_locked: Text = "",
  has_most_arrived: Bool = false,
  has_least_time: Bool = false,
}

Row is fields.Fields

const columns = [
  column("name", "Run", sortable: false),
  figure_column("wanted", "Trips wanted"),
  figure_column("put_off", "Stayed home: heard the news"),
  figure_column("shut_in", "Stayed home: gave up at the driveway"),
  figure_column("out", "Cars out"),
  figure_column("arrived", "Arrived"),
  figure_column("trip_time", "Time per trip"),
  figure_column("locked", "Districts locked"),
  column("first_locked", "Locked first", sortable: false, cell_class: "wrap"),
  data_table.actions_column("Actions", width: 104),
]

fn figure_column(field: Str, label: Str) -> data_table.Column {
  column(field, label, sortable: false, numeric: true)
}

fn row_of(entry: Entry, step: Step, rivals: [Figures]) -> Row {
  run = entry.run
  var notes = List<Text>()
  if run.change_before(step) is some(time) { notes.push("changed at {clock.text(time)}") }
  if run.at(step) is none { notes.push("only got to {clock.text(run.seconds)}") }

  blank = Row { name: entry.name(), number: entry.number, setup: run.setup, notes }
  standing = run.at(step) else return blank
  figures = standing.figures
  Row {
    ..blank,
    wanted: figures.wanted.with_commas(),
    put_off: figures.put_off.with_commas(),
    shut_in: figures.shut_in.with_commas(),
    out: figures.out.with_commas(),
    arrived: figures.arrived.with_commas(),
    trip_time: trip_time_text(figures),
    locked: "{standing.locks.size} of {District.all.size}",
    first_locked: first_locked_text(standing),
    has_most_arrived: comparison.has_most_arrived(figures, rivals),
    has_least_time: comparison.has_least_time(figures, rivals),
  }
}

fn first_locked_text(standing: Standing) -> Text {
  tied = standing.first_locks()
  time = tied.first()?.at else return "none"
  "{tied.map(lock => lock.place.title).join(", ")} at {clock.text(time)}"
}

pub view RunTable(entries: [Entry], step: Step) {
  live rivals = comparison.rivals_at(entries.map(entry => entry.run), step)
  live rows = entries.map(entry => row_of(entry, step, @rivals))
  live table = data_table.table(@rows, row => row.name, columns)

  <data_table.Table table={@table} label="The runs at {clock.text(step)}" class="runs in-pane">
    view cell(row, field) {
      match field {
        "name" => <Heading row={row}/>
        "arrived" if row.has_most_arrived => <Best text={row.arrived} reason="the most"/>
        "trip_time" if row.has_least_time => <Best text={row.trip_time} reason="the least"/>
        "actions" => <Actions row={row}/>
        else => "{@table.cell_text(row, field)}"
      }
    }
  </data_table.Table>
}

view Heading(row: Row) {
  <div class="run">
    <Thumbnail painting={row.setup.painting}/>
    <div>
      <b>{row.name}</b>
      <small>
        if row.setup.held_traffic is some(level) { "held at {level}%" } else { "waves" }
      </small>
      for note in row.notes { <small class="warning">{note}</small> }
    </div>
  </div>
}

view Best(text: Str, reason: Str) {
  <mark>{text}</mark>
  <span class="sr-only">"({reason})"</span>
}

view Actions(row: Row) {
  number = row.number else return

  <div class="run-actions">
    <button
      class="small"
      aria-label="Run again: run {number}"
      on.click={run_again.request(row.setup)}
    >
      "Run again"
    </button>
    <button
      class="small ghost"
      aria-label="Forget run {number}"
      on.click={kept_runs.forget(number)}
    >
      "Forget"
    </button>
  </div>
}

view Thumbnail(painting: Painting) {
  live counts =
    Kind.all.map(kind => "{kind_title(kind)}: {painting.kinds.count(each => each == kind)}")

  <svg
    viewBox="0 0 {grid.columns} {grid.rows}"
    role="img"
    aria-label="Its first layout. {@counts.join(". ")}."
  >
    for kind in Kind.all { <path class="{kind.name}" d={squares(painting, kind)}/> }
  </svg>
}

// A square for each junction of this kind.
fn squares(painting: Painting, kind: Kind) -> Text {
  var path = ""
  for id in 0..grid.junction_count {
    if painting.kinds[id] == kind { path.add("M{grid.column_of(id)} {grid.row_of(id)}h1v1h-1z") }
  }

  path
}
