// The runs that this tab has kept.
import storage
import ../logbook { Logbook }
import ../painting { Painting }
import ../run { Run }
import ./readings

live book = storage.slot("runs", Logbook(), area: :tab)

pub fn keep(ended: Run) { @book.change(it => it.keep(ended)) }
pub fn forget(number: Size) { @book.change(it => it.forget(number)) }

// Whether the city's present layout could still be had, if it started over with this one.
pub fn is_layout_safe(next: Painting) -> Bool {
  readings.layout == next or @book.value.would_have(readings.layout, readings.run)
}

// A run to compare. The current one has no number until it's kept.
pub data Entry { number: Size?, run: Run }

pub fn Entry.name(self) -> Text {
  if @number is some(number) { "Run {number}" } else { "This run" }
}

pub fn with_current() -> List<Entry> {
  @book.value.runs.map(kept => Entry { number: kept.number, run: kept.run })
    + [Entry { number: none, run: readings.run }]
}
