// The state of the interface, and what the user can do to it.
import ./book { Book, Change, Name, Reading, Sight }
import ./channel
import ./forms { Complaint, Form, ReadingForm }
import ./lengths { meters }
import ./pegs
import ./survey { Survey }

pub data Dialog { form: Form, complaint: Complaint? = none }

pub type SaveState = saved | pending | failed(reason: Text)

// This is copied at every key, so the parts that grow are Frozen.
pub type App {
  pub readonly survey: Frozen<Survey>,
  pub readonly selected: Size,
  pub dialog: Dialog? = none,
  pub shows_help: Bool = false,
  pub notice: Text = "",             // what the last key did
  pub escaped_at: Duration? = none,  // when the last key came, if that was Esc
  pub readonly save_state: SaveState = :saved,
  pub readonly is_changed: Bool = false,  // in this run, even if that's been undone
  undos: Frozen<List<Change>>,
}
  // No change goes unnoticed, or is forgotten.
  claim every method {
    if not @is_changed {
      not old @is_changed and identical(@survey.book, old @survey.book)
    }
  }

  // A book that has changed in any way, even by an undo, doesn't count as saved until it's marked.
  claim every method except [mark_saved] {
    if @save_state is :saved {
      old @save_state is :saved and identical(@survey.book, old @survey.book)
    }
  }

  // Nor does the warning about a failed save go away until then.
  claim every method except [mark_saved] {
    if old @save_state is :failed(_) { @save_state is :failed(_) }
  }

  // Only these four change the book, and each has a claim that says how.
  claim every pub method except [submit, delete_selected, toggle_peg, undo] {
    identical(@survey.book, old @survey.book)
  }

  // Nothing leaves a mark where it may not be. An undo only goes back to an earlier book.
  claim every pub method except [undo] {
    if pegs.are_sound(old @survey.book) { pegs.are_sound(@survey.book) }
  }

  // Whatever changes the book also adds one undo, which puts the book back as it was.
  claim every pub method except [undo] {
    if @undos.size == (old @undos).size {
      @undos.value == (old @undos).value and identical(@survey.book, old @survey.book)
    } else {
      @undos.last() is some(undo)
        and @undos.value == (old @undos).value + [undo]
        and @survey.book.can_apply(undo)
        and book.is_same(@survey.book.after(undo), old @survey.book)
    }
  }

// The last reading is selected, since that's where the work carries on.
pub fn App.new(take book: Book) -> App {
  selected = max(book.readings.size - 1, 0)
  App { survey: Frozen.of(Survey.new(book)), selected, undos: Frozen.of([]) }
}

pub fn App.mark_saved(edit self) { @save_state = :saved }

pub fn App.mark_save_failed(edit self, take reason: Text) { @save_state = :failed(reason) }

pub fn App.select(edit self, row: Size) { @selected = row }

// The selected reading's channel, or else that of the nearest reading above that has one, or else
// the first.
pub fn App.shown_channel(self) -> Name? {
  readings = @survey.book.readings
  nearest = readings.first_items(@selected + 1).last_where(reading => reading.station is not none)
    else readings.first_where(reading => reading.station is not none)
  nearest?.station?.channel
}

pub fn App.select_next_channel(edit self) {
  shown = @shown_channel() else return
  names = channel.names(@survey.book)
  at = names.find(shown) else panic("the channel that's shown is in the book")
  next = names[(at + 1) % names.size]
  @selected = @survey.book.readings.find_where(reading => reading.station?.channel == next)
    else panic("every channel has a reading")
}

pub fn App.open(edit self, take form: Form) { @dialog = Dialog { form } }

pub fn App.add_reading(edit self, sight: Sight) {
  @open(:reading(ReadingForm { row: @survey.book.readings.size, is_new: true, sight }))
}

pub fn App.insert_above_selected(edit self, sight: Sight) {
  @open(:reading(ReadingForm { row: @selected, is_new: true, sight }))
}

pub fn App.edit_selected(edit self) {
  reading = @survey.book.readings.get(@selected) else return
  @open(:reading(ReadingForm.to_edit(@selected, reading)))
}

pub fn App.delete_selected(edit self) {
  claim if (old @survey.book).readings.is_empty() {
    identical(@survey.book, old @survey.book)
  } else {
    book.is_same(@survey.book, (old @survey.book).after(:remove(old @selected)))
  }

  if not @survey.book.readings.is_empty() { @make_change(:remove(@selected)) }
}

// Marks the selected row as a peg or takes its mark off, or else says why it can't be one.
pub fn App.toggle_peg(edit self) {
  claim if (old @survey.book).readings.get(old @selected) is some(before) {
    asked = (old @survey.book).after(:replace(old @selected, Reading {
      ..before,
      is_peg: not before.is_peg,
    }))

    if pegs.are_sound(old @survey.book) {
      if pegs.are_sound(asked) {
        book.is_same(@survey.book, asked)
      } else {
        identical(@survey.book, old @survey.book) and @undos.size == (old @undos).size
      }
    }
  } else {
    identical(@survey.book, old @survey.book)
  }

  reading = @survey.book.readings.get(@selected) else return
  change = Change.replace(@selected, Reading { ..reading, is_peg: not reading.is_peg })
  pegs.check_change(@survey.book, change) catch e {
    @notice = e.reason()
    return
  }

  @make_change(change)
}

// Makes the dialog's change and closes it, or else leaves it open with a complaint.
pub fn App.submit(edit self) {
  claim if old @dialog is some(typed) and typed.form.to_change(old @survey.book) returns asked {
    @dialog is none and book.is_same(@survey.book, (old @survey.book).after(asked))
  } else {
    @dialog?.form == (old @dialog)?.form and identical(@survey.book, old @survey.book)
  }

  edit open = @dialog else return
  change = open.form.to_change(@survey.book) catch complaint {
    open.complaint = complaint
    return
  }

  @dialog = none
  @make_change(change)
}

pub fn App.undo(edit self) {
  claim if (old @undos).last() is some(latest) {
    book.is_same(@survey.book, (old @survey.book).after(latest))
      and @undos.value + [latest] == (old @undos).value
  } else {
    identical(@survey.book, old @survey.book) and @undos.is_empty()
  }

  change = copy @undos.last() else {
    @notice = "There's nothing to undo."
    return
  }

  @undos.edit_value(undos => _ = undos.pop())
  _ = @apply(change)
  @notice = "Undone. {@notice}"
}

fn App.make_change(edit self, change: Change) {
  undo = @apply(change)
  @undos.edit_value(undos => undos.push(undo))
}

// Every change to the book comes through here. Returns the change that undoes it.
fn App.apply(edit self, change: Change) -> Change {
  var book = @survey.book
  undo = book.apply(change)
  match change {
    :insert(row, _) | :replace(row, _) => @selected = row
    :remove(row) => @selected = if row > 0 and row == book.readings.size { row - 1 } else { row }
    :set_known_height(_, _) | :set_tolerance(_) => {}
  }

  @survey = Frozen.of(Survey.new(book))
  @is_changed = true
  if @save_state is :saved { @save_state = :pending }
  @notice = describe(change, undo)
  undo
}

fn describe(change: Change, undo: Change) -> Text {
  match change {
    :insert(row, reading) => "Row {row + 1} added: {reading.sight} on {reading.point}."
    :replace(row, reading) if undo is :replace(_, before) and before.is_peg != reading.is_peg =>
      "Row {row + 1} is {if reading.is_peg { "now" } else { "no longer" }} a peg."
    :replace(row, _) => "Row {row + 1} changed."
    :remove(row) => "Row {row + 1} deleted."
    :set_known_height(point, none) => "{point} is no longer a known point."
    :set_known_height(point, some(height)) if undo is :set_known_height(_, some(before)) =>
      "{point} changed from {meters(before)} m to {meters(height)} m."
    :set_known_height(point, some(height)) => "{point} is known at {meters(height)} m."
    :set_tolerance(tolerance) => "The tolerance is {tolerance} mm."
  }
}
