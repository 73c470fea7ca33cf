// The state of the interface, and what the user can do to it.
import ./book { Book }
import ./survey { Survey }

// This is copied at every key, so the parts that grow are Frozen.
pub type App { pub readonly survey: Frozen<Survey>, pub readonly selected: Size }

// The last reading is selected, since that's where the work carries on.
pub fn App.new(take book: Book) -> App {
  selected = max(book.readings.size - 1, 0)
  App { survey: Frozen.of(Survey.new(book)), selected }
}

pub fn App.select(edit self, row: Size) { @selected = row }
