// Runs the view on the terminal, until the user quits or a signal stops it.
import screen_io { ScreenIo }
import terminal
import unix { SignalKind }
import extra/term_ui as ui
import ./app { App }
import ./autosave
import ./view

// How long the screen has to close after a signal such as SIGTERM. A save's rename holds it up, and
// with any limit, a slow one would have the program killed with its book unsaved.
const time_to_stop = forever

// How the program ends if the book is saved.
pub data Exit { code: u8, signal: SignalKind? = none }

// Takes over the terminal, runs the view until it ends, and then puts the terminal back.
pub fn run(edit app: App) -> Exit {
  (ending, signal) = terminal.full_screen(time_to_stop, screen => {
    with ScreenIo = screen.io() { run_view(edit app) }
  })

  Exit { code: exit_code_for(ending), signal }
}

fn run_view(edit app: App) -> ui.Ending {
  options = ui.Options { uses_alt: false, redraw_on: autosave.save_ended }
  ui.run(edit app, options, (edit draft, edit provider) => with ui.View = edit provider {
    autosave.keep_up(edit draft)
    view.show(edit draft)
  })
}

table exit_code_for(ending: ui.Ending) -> u8 {
  :quit        => 0
  :interrupted => 130  // as a shell reports Ctrl-C
}
