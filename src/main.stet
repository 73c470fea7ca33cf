// levelbook FILE
//
// Opens the level book in FILE on the terminal, until the user quits.
import cli
import io
import screen_io { ScreenIo }
import terminal
import extra/term_ui as ui
import ./app { App }
import ./book_file
import ./view

// Turns staff readings into heights, checks that each circuit closes and shows a channel's slope.
// The book is kept in FILE, which is created if it's missing.
data Options { file: cli.File }

Options is cli.Cli { file as "FILE" }

// How long the program has to finish after a signal such as SIGTERM.
const time_to_stop = 5s

// Takes over the terminal, runs the view until it ends, and then puts the terminal back.
fn run_on_screen(edit app: App) -> ui.Ending {
  (ending, received) = terminal.full_screen(time_to_stop, screen => with ScreenIo = screen.io() {
    ui.run(edit app, (edit draft, edit provider) => with ui.View = edit provider {
      view.show(edit draft)
    })
  })

  // If a signal stopped the program, it exits by that signal once main has returned.
  if received is some(signal) { Signals.exit_with_signal(signal) }
  ending
}

fn main() -> u8 {
  options = cli.read<Options>("levelbook") catch e { return cli.report(e) }
  (_, book) = book_file.open(options.file.path()) catch e {
    return io.report(1, "levelbook: can't open the book: {e}")
  }

  var app = App.new(book)
  ending = run_on_screen(edit app) catch e {
    return io.report(1, "levelbook: can't use the terminal: {e}")
  }

  match ending {
    :quit => 0
    :interrupted => 130  // as a shell reports Ctrl-C
  }
}
