// Runs the view with no terminal, for the tests of each part of the screen.
import extra/term_ui as ui
import extra/tui { Frame }
import ./app { App }
import ./book { Book }
import ./view

pub data Screen { app: App, session: ui.Session }

pub fn open(book: Book, size: (Int, Int) = (80, 24)) -> Screen {
  Screen { app: App.new(book), session: ui.Session.new(size) }
}

pub fn Screen.frame(edit self) -> Frame {
  @session.render((edit provider) => with ui.View = edit provider { view.show(edit @app) })
}

// Returns the text on the screen after these keys arrive together, a moment after the last ones.
pub fn Screen.press(edit self, keys: Str) -> Text {
  @session.advance(1ms)
  @session.send_keys(keys, uses_alt: false)
  @frame().text()
}

// Selects the row that has this number in the table.
pub fn Screen.go_to(edit self, number: Size) { _ = @press("\x1b[H" + "\x1b[B".repeat(number - 1)) }

pub fn text_of(book: Book, size: (Int, Int) = (80, 24)) -> Text {
  var screen = open(book, size)
  screen.press("")
}
