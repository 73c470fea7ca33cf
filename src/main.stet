// levelbook FILE
//
// Opens the level book in FILE on the terminal, until the user quits, and saves it as it changes.
import cli
import io
import json
import screen_io { ScreenIo }
import sockets { SignalQueue }
import system
import tasks
import terminal
import unix { SignalKind }
import extra/term_ui as ui
import ./app { App }
import ./autosave { Tray, TrayState }
import ./book_file { BookFile }
import ./view

// Turns staff readings into heights, checks that each circuit closes and shows a channel's slope.
// The book is kept in FILE, which is created if it's missing.
data Options { file: cli.File }

Options is cli.Cli { file as "FILE" }

// How long the screen has to close after a signal such as SIGTERM. A save's rename holds it up, and
// with any limit, a slow one would have the program killed with its book unsaved.
const time_to_stop = forever

// A last save that takes longer than this is announced, and can be called off.
const patience = 1s

type State { app: App, file: BookFile }

// How the program ends if the book is saved.
data Exit { code: u8, signal: SignalKind? = none }

// Nothing else says that the book is saved, or touches its file.
claim never uses App.new except [load]
claim never uses App.mark_saved except [autosave.keep_up]
claim never uses Tray.report_saved except [autosave.keep_saving]
claim never uses BookFile.save except [autosave.keep_saving]
claim never uses files except [book_file.open, BookFile.save]

// Nothing else gives the saving task a book, takes one from it or tells it to stop.
claim never uses Tray.offer except [autosave.keep_up]
claim never uses Tray.take_next except [autosave.keep_saving]
claim never uses Tray.close except [autosave.hand_in]

fn load(path: Path) -> State {
  var (file, book) = book_file.open(path)
  book.clean_names()
  State { app: App.new(book), file }
}

// Runs the screen, and saves beside it. The saving goes on after the screen has closed.
fn work_on(path: Path, edit state: State, signals: SignalQueue) -> Exit {
  // However the screen ends, its last book is handed in, and the saving is given time to finish.
  claim autosave.keep_saving called
  claim any autosave.hand_in(handed) returned _ {
    identical(handed.survey.book, state.app.survey.book)
  }

  claim before run_on_screen(_) { autosave.hand_in never called }
  claim after autosave.hand_in(_) returned _ { wait_for_ctrl_c called }

  tasks.cancel_when_with(
    edit state.file,
    () => {
      exit = run_on_screen(edit state.app) catch e {
        Exit { code: io.report(1, "levelbook: can't use the terminal: {e}") }
      }

      autosave.hand_in(edit state.app)
      wait_for_ctrl_c(signals)
      exit
    },
    (edit file) => autosave.keep_saving(path, edit file),
  )
}

// This is canceled when the last save ends. Other signals wait for that too, since there may be
// nobody left to read a printed book.
fn wait_for_ctrl_c(signals: SignalQueue) {
  claim last SignalQueue.next returned some(:int) or last tasks.Tasks.canceled returned true

  if tasks.sleep(patience) is :woke {
    io.print_error("levelbook: still saving. Ctrl-C gives up, and prints the book instead.")
  }

  while not tasks.is_canceled() and signals.next() is not some(:int) {}
}

// Takes over the terminal, runs the view until it ends, and then puts the terminal back.
fn run_on_screen(edit app: App) -> Exit {
  (ending, signal) = terminal.full_screen(time_to_stop, screen => {
    with ScreenIo = screen.io() { run_view(edit app) }
  })

  Exit { code: exit_code_for(ending), signal }
}

fn run_view(edit app: App) -> ui.Ending {
  options = ui.Options { uses_alt: false, redraw_on: autosave.save_ended }
  ui.run(edit app, options, (edit draft, edit provider) => with ui.View = edit provider {
    autosave.keep_up(edit draft)
    view.show(edit draft)
  })
}

table exit_code_for(ending: ui.Ending) -> u8 {
  :quit        => 0
  :interrupted => 130  // as a shell reports Ctrl-C
}

// However it ended, the readings are either in the file or in front of the user.
fn finish(edit app: App, exit: Exit) -> u8 {
  claim identical(app.survey.book, old app.survey.book)
  claim if app.save_state is :saved {
    result == exit.code
  } else {
    result == 1
      and Signals.exit_with_signal never called
      and any Console.print(line) returned _ { line == json.encode(app.survey.book) }
  }

  autosave.keep_up(edit app)
  reason: Text = match app.save_state {
    :saved => {
      // If a signal stopped the program, it exits by that signal once main has returned.
      if exit.signal is some(signal) { Signals.exit_with_signal(signal) }
      return exit.code
    }
    :failed(why) => why
    :pending => "the save was called off"
  }

  Console.print(json.encode(app.survey.book))
  io.report(
    1,
    "levelbook: the book isn't saved, so it's printed above: {system.unquoted_line(reason)}",
  )
}

fn main() -> u8 {
  claim after run_on_screen(_) returned _ { finish called }
  claim after run_on_screen(_) failed _ { finish called }
  claim every finish(_, _) returned code { result == code }

  options = cli.read<Options>("levelbook") catch e { return cli.report(e) }
  path = options.file.path()
  var state = load(path) catch e { return io.report(1, "levelbook: can't open the book: {e}") }

  // From here on, these signals can't end the program before the book is saved or printed.
  sockets.receive_signals([:term, :int, :hup, :quit], signals => with Tray = TrayState.new() {
    exit = work_on(path, edit state, signals)
    finish(edit state.app, exit)
  })
}
