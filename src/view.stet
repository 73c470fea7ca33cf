// What the screen shows, and what each key does.
import extra/term_ui as ui
import extra/tui { Event }
import ./app { App }
import ./book { Sight }
import ./form_view
import ./forms { KnownPointForm }
import ./help_view
import ./profile_view { Position, borders }
import ./styles
import ./survey { Survey }
import ./table_view

// A narrower screen has the profile below the table, and not beside it.
const wide_screen = 116
const table_width = 78

// This runs again after every key or timer, so change the state only inside a handler, such as
// `if ui.is_pressed(…)` or `if ui.every(…)`.
pub fn show(edit app: App) {
  // A notice lasts until the next key.
  ui.intercept_keys(event => {
    app.notice.clear()
    intercept_alt(edit app, event)
  })

  heading(app.survey)
  ui.with_size((columns, rows) => {
    page_keys(edit app, columns, rows)
    ui.with_size(
      (_, rows_left) => table_and_profile(edit app, profile_position(columns, rows_left))
    )
    if app.save_state is :failed(reason) { ui.text("NOT SAVED: {reason}", style: styles.alarm) }
  })

  ui.row(gap: 1, () => {
    ui.label(app.notice, width: :fill)
    if app.save_state is :pending { ui.label("Saving…", style: styles.muted) }
  })

  keys(edit app)
  ui.key_help()
  form_view.show(edit app)
  if app.shows_help { app.shows_help = help_view.show() }
}

// A terminal sends Alt and a letter as Esc and that letter, and they're read as those two keys.
// This deals with the exceptions, and returns true if nothing else should get the key.
fn intercept_alt(edit app: App, event: Event) -> Bool {
  // Keys that arrive together are all handled at one reading of the clock.
  came_with_escape = app.escaped_at == ui.elapsed()
  app.escaped_at = if event is :key(:escape, _) { ui.elapsed() } else { none }

  match event {
    // These change the book with no dialog, and may have been meant as Alt-D, Alt-P or Alt-U.
    :key(:char('d' | 'p' | 'u'), :plain) => came_with_escape

    // These two could have begun an arrow's code, so they still come as Alt. After the Esc, neither
    // has anything to do.
    :key(:char('O' | '['), :alt) => {
      (app.dialog, app.shows_help) = (none, false)
      true
    }
    :key(_, mods) => mods.has_alt
    else => false
  }
}

// The list's own page keys go by the rows in view, so they would select another row once NOT SAVED
// took some. These go by all the room that there is, and an overlay's shortcuts come first.
fn page_keys(edit app: App, columns: Size, rows: Size) {
  ui.overlay(:top_left, () => {
    if ui.is_pressed(:page_up) { turn_page(edit app, -1, columns, rows) }
    if ui.is_pressed(:page_down) { turn_page(edit app, 1, columns, rows) }
  })
}

fn turn_page(edit app: App, step: Int, columns: Size, rows: Size) {
  position = profile_position(columns, rows)
  taken = profile_view.rows_taken(app.survey, app.shown_channel(), app.selected, position)
  width = (if position is :beside_table { table_width } else { columns }) - borders
  height = rows - taken - borders
  app.select(table_view.row_a_page_away(app.survey, app.selected, step, width, height))
}

fn profile_position(columns: Size, rows: Size) -> Position {
  if columns >= wide_screen { :beside_table } else { :below_table(columns, rows) }
}

fn table_and_profile(edit app: App, position: Position) {
  if position is :beside_table {
    ui.row(height: :fill, () => {
      readings(edit app, width: :fixed(table_width))
      profile_view.show(app.survey, app.shown_channel(), app.selected, position)
    })
  } else {
    readings(edit app, width: :fill)
    profile_view.show(app.survey, app.shown_channel(), app.selected, position)
  }
}

fn readings(edit app: App, width: ui.Length) {
  ui.panel("Readings, in meters", width: width, height: :fill, () => {
    if app.survey.book.readings.is_empty() { return ui.text(first_steps(app.survey)) }
    app.select(table_view.show(app.survey, app.selected))
  })
}

table keys_for(sight: Sight) -> (Char, Char, Str) {
  :backsight    => ('b', 'B', "back")
  :intermediate => ('i', 'I', "inter")
  :foresight    => ('f', 'F', "fore")
}

fn keys(edit app: App) {
  for sight in Sight.all {
    (small, capital, help) = keys_for(sight)
    if ui.is_pressed(:char(small), help: help) { app.add_reading(sight) }
    if ui.is_pressed(:char(capital)) { app.insert_above_selected(sight) }
  }

  if ui.is_pressed(:char('e'), help: "edit") { app.edit_selected() }
  if ui.is_pressed(:char('d'), help: "delete") { app.delete_selected() }
  if ui.is_pressed(:char('k'), help: "known") { app.open(:known_point(KnownPointForm {})) }
  if ui.is_pressed(:char('p')) { app.toggle_peg() }
  if ui.is_pressed(:char('t')) { app.open(:tolerance("")) }
  if ui.is_pressed(:char('c')) { app.select_next_channel() }
  if ui.is_pressed(:char('u'), help: "undo") { app.undo() }
  if ui.is_pressed(:char('?'), help: "more") { app.shows_help = true }
  if ui.is_pressed(:char('q'), help: "quit") { ui.quit() }
}

fn first_steps(survey: Survey) -> Str {
  if survey.book.known_heights.is_empty() {
    "Press k to enter a point whose height is known, and t to set the tolerance."
  } else {
    "Press b to enter a backsight: the staff reading on a known point."
  }
}

fn heading(survey: Survey) {
  ui.row(gap: 2, () => {
    ui.label("Level book", style: styles.strong)
    ui.label("Tolerance {survey.book.tolerance} mm")
    flagged = survey.flagged_circuits()
    if flagged > 0 {
      ui.label("{flagged.with_noun("circuit", "circuits")} flagged", style: styles.alarm)
    }

    known = form_view.known_points(survey.book)
    ui.label("Known: {if known.is_empty() { "none" } else { known.join(", ") }}", width: :fill)
  })
}
