// The runs that this tab has kept.
import storage
import ../logbook { Logbook }
import ../run { Run }
import ./readings

live book = storage.slot("runs", Logbook(), area: :tab)

pub fn keep(ended: Run) { @book.change(it => it.keep(ended)) }
pub fn forget(number: Size) { @book.change(it => it.forget(number)) }

// A run to compare. The current one has no number until it's kept.
pub data Entry { number: Size?, run: Run }

pub fn Entry.name(self) -> Text {
  if @number is some(number) { "Run {number}" } else { "This run" }
}

pub fn with_current() -> List<Entry> {
  @book.value.runs.map(kept => Entry { number: kept.number, run: kept.run })
    + [Entry { number: none, run: readings.run }]
}
