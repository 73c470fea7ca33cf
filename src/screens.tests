// Runs the view with no terminal, for the tests of each part of the screen.
import extra/term_ui as ui
import extra/tui { Frame }
import ./app { App }
import ./book { Book }
import ./keyboard { down, home }
import ./view

pub data Screen { app: App, session: ui.Session }

pub fn open(book: Book, size: (Int, Int) = (80, 24)) -> Screen {
  Screen { app: App.new(book), session: ui.Session.new(size) }
}

pub fn Screen.frame(edit self) -> Frame {
  @session.render((edit provider) => with ui.View = edit provider { view.show(edit @app) })
}

// Returns the text on the screen after these keys arrive together, a moment after the last ones.
pub fn Screen.press(edit self, keys: Str) -> Text {
  @session.advance(1ms)
  @session.send_keys(keys, uses_alt: false)
  @frame().text()
}

// Selects the row that has this number in the table.
pub fn Screen.go_to(edit self, number: Size) { _ = @press(home + down.repeat(number - 1)) }

// Presses and releases the left button. Columns and rows count from 0.
pub fn Screen.click(edit self, column: Int, row: Int) {
  place = "\x1b[<0;{column + 1};{row + 1}"
  _ = @press("{place}M{place}m")
}

// Returns the column and the row of this text's first letter.
pub fn place_of(page: Str, text: Str) -> (Int, Int) {
  row = page.lines().find_where(line => line.contains(text)) else panic("no {text}: {page}")
  (page.lines()[row].cut_text(text).0.char_count(), row)
}

pub fn text_of(book: Book, size: (Int, Int) = (80, 24)) -> Text {
  var screen = open(book, size)
  screen.press("")
}

pub fn panel_top(page: Str) -> Size {
  page.lines().find_where(line => line.contains("(c for the next)")) else panic("no panel: {page}")
}

// The lines of a narrow screen's panel, from its top down to the plot, which has to be there.
pub fn said_on(page: Str) -> List<Text> {
  lines = page.lines()
  plot = lines.find_where(line => line.contains("┤")) else panic("no plot: {page}")
  lines[panel_top(page) + 1..plot].map(inside_borders)
}

pub fn inside_borders(line: Str) -> Text { "{line.trim_prefix("│").trim_suffix("│").trim()}" }
