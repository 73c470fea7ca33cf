// Runs the view with no terminal, for the tests of each part of the screen.
import extra/term_ui as ui
import extra/tui { Frame }
import ./app { App }
import ./book { Book }
import ./keyboard { down, home }
import ./view

pub data Screen { app: App, session: ui.Session }

pub fn open(book: Book, size: (Int, Int) = (80, 24)) -> Screen {
  Screen { app: App.new(book), session: ui.Session.new(size) }
}

pub fn Screen.frame(edit self) -> Frame {
  @session.render((edit provider) => with ui.View = edit provider { view.show(edit @app) })
}

// Returns the text on the screen after these keys arrive together, a moment after the last ones.
pub fn Screen.press(edit self, keys: Str) -> Text {
  @session.advance(1ms)
  @session.send_keys(keys, uses_alt: false)
  @frame().text()
}

// Selects the row that has this number in the table.
pub fn Screen.go_to(edit self, number: Size) { _ = @press(home + down.repeat(number - 1)) }

// Presses and releases the left button. Columns and rows count from 0.
pub fn Screen.click(edit self, column: Int, row: Int) {
  place = "\x1b[<0;{column + 1};{row + 1}"
  _ = @press("{place}M{place}m")
}

// Returns the column and the row of this text's first letter.
pub fn place_of(page: Str, text: Str) -> (Int, Int) {
  row = page.lines().find_where(line => line.contains(text)) else panic("no {text}: {page}")
  (page.lines()[row].cut_text(text).0.char_count(), row)
}

pub fn text_of(book: Book, size: (Int, Int) = (80, 24)) -> Text {
  var screen = open(book, size)
  screen.press("")
}

pub fn panel_top(page: Str) -> Size {
  page.lines().find_where(line => line.contains("(c for the next)")) else panic("no panel: {page}")
}

// What a box's line has between its borders, with its indent and without any scroll bar.
pub fn inside_borders(line: Str) -> Text {
  copy line.trim_prefix("│").trim_suffix("│").trim_suffix("┃").trim_end()
}

// The lines of the box whose top is this line of the page, with any box that's beside it.
fn lines_below(page: Str, top: Size) -> List<Str> {
  lines = page.lines()[top + 1..]
  bottom = lines.find_where(line => line.starts_with("╰")) else panic("no bottom: {page}")
  copy lines[..bottom]
}

// The table's lines, starting with its titles.
pub fn table_on(page: Str) -> List<Text> {
  lines_below(page, 1).map(line => inside_borders(line.cut_text("││").0))
}

// The numbers of the rows that are in the table.
pub fn rows_in_view(page: Str) -> List<Int> {
  table_on(page).filter_map(line => line.words().first()?.to_int())
}

// The panel's lines, whether it's below the table or beside it.
pub fn panel_on(page: Str) -> List<Text> {
  lines_below(page, panel_top(page)).map(line => inside_borders(line.cut_text("││").1 else line))
}

// The panel's lines above its plot, which has to be there.
pub fn said_on(page: Str) -> List<Text> {
  lines = panel_on(page)
  plot = lines.find_where(line => line.contains("┤")) else panic("no plot: {page}")
  copy lines[..plot]
}

// However many lines NOT SAVED takes, up to four, the screen has these sentences, the whole plot
// and this text of the selected row.
pub fn Screen.expect_room_for(edit self, sentences: [Text], row: Str) {
  warning_rows = each(0..=4)
  if warning_rows > 0 { @app.mark_save_failed("long ".repeat(15 * warning_rows - 5)) }

  page = @press("")
  expect said_on(page) == sentences
  expect page.contains("└ 0 m ─") and page.contains(row)
  expect page.contains("NOT SAVED") == (warning_rows > 0)
}
