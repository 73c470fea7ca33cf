// Saves the book in a task of its own, so that a slow disk doesn't hold the screen up.
import tasks
import ./app { App, SaveState }
import ./book_file { BookFile }
import ./survey { Survey }

const retry_delay = 3s

const offered = tasks.Notify.new()

// The screen is drawn again whenever a save has ended.
pub const save_ended = tasks.Notify.new()

// The screen leaves its latest book here, and the saving task says what became of it.
pub shared port Tray = TrayState {
  offer,
  close,
  is_closed,
  has_work,
  take_next,
  report_saved,
  report_failed,
}

pub type TrayState {
  latest: Frozen<Survey>? = none,
  in_file: Frozen<Survey>? = none,  // none from the start of a save until one has succeeded
  failure: Text? = none,
  has_last_book: Bool = false,
}
  // Nothing but the report of a save puts a book down as being in the file.
  claim every method except [report_saved] { @in_file is none or @in_file == old @in_file }

  // The book that was offered stays there to be saved, and only the screen closes the tray.
  claim every method except [offer] { @latest == old @latest }
  claim every method except [close] { @has_last_book == old @has_last_book }

pub fn TrayState.new() -> TrayState {
  claim result.in_file is none and not result.has_last_book

  TrayState {}
}

fn TrayState.is_up_to_date(self) -> Bool {
  @latest is some(wanted) and @in_file is some(saved) and saved.book == wanted.book
}

// Returns how the saving of this book stands.
fn TrayState.offer(edit self, take survey: Frozen<Survey>) -> SaveState {
  claim (result is :saved) == (@in_file is some(saved) and saved.book == (old survey).book)
  claim @latest == old survey

  @latest = survey
  if @is_up_to_date() { return :saved }
  offered.wake_all()
  if @failure is some(reason) { :failed(reason) } else { :pending }
}

// Says that no more books will be offered.
fn TrayState.close(edit self) {
  claim @has_last_book

  @has_last_book = true
  offered.wake_all()
}

fn TrayState.is_closed(self) -> Bool {
  claim result == @has_last_book

  @has_last_book
}

fn TrayState.has_work(self) -> Bool { @latest is not none and not @is_up_to_date() }

fn TrayState.take_next(edit self) -> Frozen<Survey>? {
  // A book that's being saved over no longer counts as saved, even if an undo brings it back.
  claim if result is not none { result == @latest and @in_file is none }

  // No book is passed over unless it's in the file.
  claim if result is none and @latest is some(wanted) {
    @in_file is some(saved) and saved.book == wanted.book
  }

  if not @has_work() { return none }
  @in_file = none
  @latest
}

fn TrayState.report_saved(edit self, take survey: Frozen<Survey>) {
  claim @in_file == old survey

  @in_file = survey
  @failure = none
  save_ended.wake_all()
}

fn TrayState.report_failed(edit self, take reason: Text) {
  @failure = reason
  save_ended.wake_all()
}

// The screen's side, which never waits. Running it again changes nothing, so each pass may.
pub fn keep_up(edit app: App) {
  claim identical(app.survey.book, old app.survey.book)
  claim if app.save_state is :saved and old app.save_state is not :saved {
    last Tray.offer(shown) returned :saved and identical(shown.book, app.survey.book)
  }

  if app.save_state is :saved { return }
  match Tray.offer(app.survey) {
    :saved => app.mark_saved()
    :failed(reason) => app.mark_save_failed(reason)
    :pending => {}
  }
}

// The screen's last word. `keep_saving` then ends, after one more try if the file lacks this book.
pub fn hand_in(edit app: App) {
  claim identical(app.survey.book, old app.survey.book)
  claim Tray.close called
  claim before Tray.close {
    old app.save_state is :saved
      or (last Tray.offer(shown) returned _ and identical(shown.book, old app.survey.book))
  }

  keep_up(edit app)
  Tray.close()
}

// Saves the latest book whenever the file lacks it. A full disk doesn't stop the survey: the screen
// says so, and the save is tried again.
pub fn keep_saving(path: Path, edit file: BookFile) {
  claim before Tray.report_saved(survey) {
    last BookFile.save(_, _, saved) returned _ and identical(saved, survey.book)
  }

  // Unless it's canceled, it only ends once it has seen the tray closed, and has then gone back for
  // the book. A save that began any earlier may have been of an older one.
  claim last tasks.Tasks.canceled returned true
    or (Tray.is_closed returned true
      and after Tray.is_closed returned true { Tray.take_next called })

  // It tries to save each book that it takes.
  claim after Tray.take_next returned some(survey) { BookFile.save(book: survey.book) called }

  while not tasks.is_canceled() {
    _ = offered.wait_until(() => Tray.has_work() or Tray.is_closed())
    is_last_try = Tray.is_closed()
    if Tray.take_next() is some(survey) {
      file.save(path, survey.book) catch e {
        Tray.report_failed("{e}")
        if is_last_try or tasks.is_canceled() { return }
        _ = offered.wait_until(retry_delay, () => Tray.is_closed())
        continue
      }

      Tray.report_saved(survey)
    }

    if is_last_try { return }
  }
}
