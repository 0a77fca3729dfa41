// The runs that this tab has kept.
import storage
import ../logbook { Logbook }
import ../run { Run }

live book = storage.slot("runs", Logbook(), area: :tab)
pub live all = @book.value.runs

pub fn keep(ended: Run) { @book.change(it => it.keep(ended)) }
