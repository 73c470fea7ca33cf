// levelbook FILE
//
// Opens the level book in FILE on the terminal, until the user quits, and saves it as it changes.
import cli
import io
import json
import screen_io { ScreenIo }
import sockets { SignalQueue }
import system
import tasks
import terminal
import unix { SignalKind }
import extra/term_ui as ui
import ./app { App }
import ./autosave { Tray, TrayState }
import ./book { Book }
import ./book_file { BookFile }
import ./pegs
import ./rescue
import ./view
import ./waiting { Outcome }

// Turns staff readings into heights, checks that each circuit closes and shows a channel's slope.
// The book is kept in FILE, which is created if it's missing.
data Options { file: cli.File }

Options is cli.Cli { file as "FILE" }

// How long the screen has to close after a signal such as SIGTERM. A save's rename holds it up, and
// with any limit, a slow one would have the program killed with its book unsaved.
const time_to_stop = forever

type State { app: App, file: BookFile }

// How the program ends if the book is saved.
data Exit { code: u8, signal: SignalKind? = none }

// Nothing else says that the book is saved, or touches a file.
claim never uses App.new except [load]
claim never uses App.mark_saved except [autosave.keep_up]
claim never uses Tray.report_saved except [autosave.keep_saving]
claim never uses BookFile.save except [autosave.keep_saving, BookFile.confirm]
claim never uses BookFile.confirm except [look_once_more]
claim never uses files except [book_file.open, BookFile.save, BookFile.confirm, rescue.save_copy]
claim never uses rescue.save_copy except [finish]

// Nothing else gives the saving task a book, takes one from it or tells it to stop.
claim never uses Tray.offer except [autosave.keep_up]
claim never uses Tray.take_next except [autosave.keep_saving]
claim never uses Tray.close except [autosave.hand_in]

fn load(path: Path) -> State {
  claim if succeeds { pegs.are_sound(result.app.survey.book) }

  (file, book) = book_file.open(path)
  State { app: App.new(book), file }
}

// How the screen closed, and whether the user then waited for the last save.
data Closing { exit: Exit, last_save: Outcome }

// Runs the screen, and saves beside it. The saving goes on after the screen has closed.
fn work_on(path: Path, edit state: State, signals: SignalQueue) -> Closing {
  // However the screen ends, its last book is handed in, and the saving is given time to finish.
  claim autosave.keep_saving called
  claim any autosave.hand_in(handed) returned _ {
    identical(handed.survey.book, state.app.survey.book)
  }

  claim before run_on_screen(_) { autosave.hand_in never called }
  claim after autosave.hand_in(_) returned _ { waiting.wait called }
  claim every waiting.wait(_) returned outcome { result.last_save == outcome }

  tasks.cancel_when_with(
    edit state.file,
    () => {
      exit = run_on_screen(edit state.app) catch e {
        Exit { code: io.report(1, "levelbook: can't use the terminal: {e}") }
      }

      autosave.hand_in(edit state.app)
      Closing { exit, last_save: waiting.wait(signals) }
    },
    (edit file) => autosave.keep_saving(path, edit file),
  )
}

// Takes over the terminal, runs the view until it ends, and then puts the terminal back.
fn run_on_screen(edit app: App) -> Exit {
  (ending, signal) = terminal.full_screen(time_to_stop, screen => {
    with ScreenIo = screen.io() { run_view(edit app) }
  })

  Exit { code: exit_code_for(ending), signal }
}

fn run_view(edit app: App) -> ui.Ending {
  options = ui.Options { uses_alt: false, redraw_on: autosave.save_ended }
  ui.run(edit app, options, (edit draft, edit provider) => with ui.View = edit provider {
    autosave.keep_up(edit draft)
    view.show(edit draft)
  })
}

table exit_code_for(ending: ui.Ending) -> u8 {
  :quit        => 0
  :interrupted => 130  // as a shell reports Ctrl-C
}

// Nothing watches the file between saves, so a changed book only stays saved if it's found there
// now.
fn look_once_more(path: Path, edit state: State, signals: SignalQueue) -> Outcome {
  claim identical(state.app.survey.book, old state.app.survey.book)
  claim (result is :given_up) == waiting.wait returned :given_up
  claim if not old state.app.is_changed { BookFile.confirm never called }

  autosave.keep_up(edit state.app)
  if not state.app.is_changed or state.app.save_state is not :saved { return :finished }

  tasks.cancel_when_with(
    edit state,
    () => waiting.wait(signals),
    (edit last) => last.file.confirm(path, last.app.survey.book) catch e {
      last.app.mark_save_failed("{e}")
    },
  )
}

// However it ended, the readings are either in the file or in front of the user. `waits` is the
// outcome of the last save and the last look.
fn finish(path: Path, app: App, exit: Exit, waits: Outcome, signals: SignalQueue) -> u8 {
  claim if app.save_state is :saved {
    result == exit.code
  } else {
    result == 1
      and Signals.exit_with_signal never called
      and any Console.print(line) returned _ { line == json.encode(app.survey.book) }
  }

  // A last save that has failed leads to a copy, and nothing else does.
  claim if app.save_state is :saved or waits is :given_up {
    rescue.save_copy never called
  } else {
    rescue.save_copy(book: app.survey.book) called
  }

  // The copy comes first, since printing may fail or hang on a terminal that's gone.
  claim before rescue.save_copy(_, _) { Console.print never called }

  reason: Text = match app.save_state {
    :saved => {
      // If a signal stopped the program, it exits by that signal once main has returned.
      if exit.signal is some(signal) { Signals.exit_with_signal(signal) }
      return exit.code
    }
    :failed(why) => why
    :pending => "the save was called off"
  }

  copy_report = if waits is :given_up { none } else { try_to_copy(path, app.survey.book, signals) }
  Console.print(json.encode(app.survey.book))
  Log.line("levelbook: the book isn't saved, so it's printed above: {system.unquoted_line(reason)}")
  if copy_report is some(line) { Log.line(line) }
  1
}

// Returns what to tell the user.
fn try_to_copy(path: Path, book: Book, signals: SignalQueue) -> LogLine {
  rescued = tasks.cancel_when(
    () => rescue.save_copy(path, book),
    () => _ = waiting.wait(signals),
  ) catch e {
    return "levelbook: no copy could be made: {e}"
  }

  "levelbook: there's a copy in {rescued}"
}

fn main() -> u8 {
  claim after run_on_screen(_) returned _ { finish called }
  claim after run_on_screen(_) failed _ { finish called }
  claim every finish(_, _, _, _, _) returned code { result == code }
  claim before finish(_, _, _, waits, _) {
    last work_on returned closing
      and (waits is :given_up)
        == (closing.last_save is :given_up or look_once_more returned :given_up)
  }

  // A changed book only ends as saved if it's been found in the file, or put back there, after all
  // the other saves.
  claim before BookFile.confirm(_, _, _) { work_on returned _ }
  claim before finish(_, app, _, _, _) {
    if app.is_changed and app.save_state is :saved {
      last BookFile.confirm(_, _, found) returned _ and identical(found, app.survey.book)
    }
  }

  options = cli.read<Options>("levelbook") catch e { return cli.report(e) }
  path = options.file.path()
  var state = load(path) catch e { return io.report(1, "levelbook: can't open the book: {e}") }

  // From here on, these signals can't end the program before the book is saved or printed.
  sockets.receive_signals([:term, :int, :hup, :quit], signals => with Tray = TrayState.new() {
    closing = work_on(path, edit state, signals)
    last_look = look_once_more(path, edit state, signals)
    finish(path, state.app, closing.exit, closing.last_save.and_then(last_look), signals)
  })
}
