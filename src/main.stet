// levelbook FILE
//
// Opens the level book in FILE on the terminal, until the user quits, and saves it as it changes.
import cli
import io
import json
import screen_io { ScreenIo }
import system
import tasks
import terminal
import unix { SignalKind }
import extra/term_ui as ui
import ./app { App }
import ./autosave { Tray, TrayState }
import ./book_file { BookFile }
import ./view

// Turns staff readings into heights, checks that each circuit closes and shows a channel's slope.
// The book is kept in FILE, which is created if it's missing.
data Options { file: cli.File }

Options is cli.Cli { file as "FILE" }

// How long the program has to finish after a signal such as SIGTERM.
const time_to_stop = 5s

type State { app: App, file: BookFile }

// How the program ends if the book is saved.
data Exit { code: u8, signal: SignalKind? = none }

// Nothing else says that the book is saved, or touches its file.
claim never uses App.new except [load]
claim never uses App.mark_saved except [save_changes, autosave.keep_up]
claim never uses Tray.report_saved except [autosave.keep_saving]
claim never uses files except [book_file.open, BookFile.save]

fn load(path: Path) -> State {
  var (file, book) = book_file.open(path)
  book.trim_names()
  State { app: App.new(book), file }
}

fn save_changes(path: Path, edit state: State) {
  claim identical(state.app.survey.book, old state.app.survey.book)
  claim state.app.save_state is not :pending

  // The book is only marked as saved once this very book has been.
  claim if state.app.save_state is :saved and old state.app.save_state is not :saved {
    last BookFile.save(_, _, saved) returned _ and identical(saved, state.app.survey.book)
  }

  if state.app.save_state is :saved { return }
  state.file.save(path, state.app.survey.book) catch e {
    state.app.mark_save_failed("{e}")
    return
  }

  state.app.mark_saved()
}

// Takes over the terminal, runs the view until it ends, and then puts the terminal back.
fn run_on_screen(path: Path, edit state: State) -> Exit {
  (ending, signal) = terminal.full_screen(time_to_stop, screen => {
    with ScreenIo = screen.io(), Tray = TrayState.new() {
      tasks.cancel_when_with(
        edit state.file,
        () => run_view(edit state.app),
        (edit file) => autosave.keep_saving(path, edit file),
      )
    }
  })

  Exit { code: exit_code_for(ending), signal }
}

fn run_view(edit app: App) -> ui.Ending {
  options = ui.Options { redraw_on: autosave.save_ended }
  ui.run(edit app, options, (edit draft, edit provider) => with ui.View = edit provider {
    autosave.keep_up(edit draft)
    view.show(edit draft)
  })
}

table exit_code_for(ending: ui.Ending) -> u8 {
  :quit        => 0
  :interrupted => 130  // as a shell reports Ctrl-C
}

// However it ended, the readings are either in the file or in front of the user.
fn finish(path: Path, edit state: State, exit: Exit) -> u8 {
  claim identical(state.app.survey.book, old state.app.survey.book)
  claim if state.app.save_state is :saved {
    result == exit.code
  } else {
    result == 1
      and Signals.exit_with_signal never called
      and any Console.print(line) returned _ { line == json.encode(state.app.survey.book) }
  }

  save_changes(path, edit state)
  :failed(reason) = state.app.save_state else {
    // If a signal stopped the program, it exits by that signal once main has returned.
    if exit.signal is some(signal) { Signals.exit_with_signal(signal) }
    return exit.code
  }

  Console.print(json.encode(state.app.survey.book))
  io.report(
    1,
    "levelbook: the book isn't saved, so it's printed above: {system.unquoted_line(reason)}",
  )
}

fn main() -> u8 {
  claim after run_on_screen(_, _) returned _ { finish called }
  claim after run_on_screen(_, _) failed _ { finish called }
  claim every finish(_, _, _) returned code { result == code }

  options = cli.read<Options>("levelbook") catch e { return cli.report(e) }
  path = options.file.path()
  var state = load(path) catch e { return io.report(1, "levelbook: can't open the book: {e}") }

  exit = run_on_screen(path, edit state) catch e {
    Exit { code: io.report(1, "levelbook: can't use the terminal: {e}") }
  }

  finish(path, edit state, exit)
}
