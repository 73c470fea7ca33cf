// What the screen shows, and what each key does.
import extra/term_ui as ui
import extra/tui { Event }
import ./app { App }
import ./book { Sight }
import ./form_view
import ./forms { KnownPointForm }
import ./help_view
import ./layout { Area }
import ./profile_view { Panel }
import ./styles
import ./survey { Survey }
import ./table_view

// This runs again after every key or timer, so change the state only inside a handler, such as
// `if ui.is_pressed(…)` or `if ui.every(…)`.
pub fn show(edit app: App) {
  // A notice lasts until the next key.
  ui.intercept_keys(event => {
    app.notice.clear()
    intercept_alt(edit app, event)
  })

  heading(app.survey)

  // The outer size is all the room that there is, and the inner one is what NOT SAVED leaves of it.
  // The page keys go by the outer one, so that a failed save can't change which row they select.
  ui.with_size((columns, rows) => {
    panel = Panel.new(app.survey, app.shown_channel(), app.selected)
    page_keys(edit app, panel, Area { columns, rows })
    ui.with_size((_, rows_left) => table_and_panel(edit app, panel, Area {
      columns,
      rows: rows_left,
    }))

    if app.save_state is :failed(reason) { ui.text("NOT SAVED: {reason}", style: styles.alarm) }
  })

  ui.row(gap: 1, () => {
    ui.label(app.notice, width: :fill)
    if app.save_state is :pending { ui.label("Saving…", style: styles.muted) }
  })

  keys(edit app)
  ui.key_help()
  form_view.show(edit app)
  if app.shows_help { app.shows_help = help_view.show() }
}

// A terminal sends Alt and a letter as Esc and that letter, and they're read as those two keys.
// This deals with the exceptions, and returns true if nothing else should get the key.
fn intercept_alt(edit app: App, event: Event) -> Bool {
  // Keys that arrive together are all handled at one reading of the clock.
  came_with_escape = app.escaped_at == ui.elapsed()
  app.escaped_at = if event is :key(:escape, _) { ui.elapsed() } else { none }

  match event {
    // These change the book with no dialog, and may have been meant as Alt-D, Alt-P or Alt-U.
    :key(:char('d' | 'p' | 'u'), :plain) => came_with_escape

    // These two could have begun an arrow's code, so they still come as Alt. After the Esc, neither
    // has anything to do.
    :key(:char('O' | '['), :alt) => {
      (app.dialog, app.shows_help) = (none, false)
      true
    }
    :key(_, mods) => mods.has_alt
    else => false
  }
}

// The list's own page keys go by the rows in view. An overlay's shortcuts come before them.
fn page_keys(edit app: App, panel: Panel, room: Area) {
  ui.overlay(:top_left, () => {
    if ui.is_pressed(:page_up) { turn_page(edit app, -1, panel, room) }
    if ui.is_pressed(:page_down) { turn_page(edit app, 1, panel, room) }
  })
}

fn turn_page(edit app: App, step: Int, panel: Panel, room: Area) {
  page = layout.share(room, panel).table.inside_borders()
  app.select(table_view.row_a_page_away(app.survey, app.selected, step, page))
}

fn table_and_panel(edit app: App, panel: Panel, room: Area) {
  places = layout.share(room, panel)
  row_or_column(places.is_side_by_side, () => {
    readings(edit app, places.table)
    panel.show(places.panel_height, app.survey.book.tolerance, app.selected)
  })
}

fn row_or_column(is_row: Bool, children: fn()) {
  if is_row { ui.row(height: :fill, children) } else { ui.column(height: :fill, children) }
}

fn readings(edit app: App, area: Area) {
  ui.panel("Readings, in meters", width: :fixed(area.columns), height: :fill, () => {
    if app.survey.book.readings.is_empty() { return ui.text(first_steps(app.survey)) }
    app.select(table_view.show(app.survey, app.selected))
  })
}

table keys_for(sight: Sight) -> (Char, Char, Str) {
  :backsight    => ('b', 'B', "back")
  :intermediate => ('i', 'I', "inter")
  :foresight    => ('f', 'F', "fore")
}

fn keys(edit app: App) {
  for sight in Sight.all {
    (small, capital, help) = keys_for(sight)
    if ui.is_pressed(:char(small), help: help) { app.add_reading(sight) }
    if ui.is_pressed(:char(capital)) { app.insert_above_selected(sight) }
  }

  if ui.is_pressed(:char('e'), help: "edit") { app.edit_selected() }
  if ui.is_pressed(:char('d'), help: "delete") { app.delete_selected() }
  if ui.is_pressed(:char('k'), help: "known") { app.open(:known_point(KnownPointForm {})) }
  if ui.is_pressed(:char('p')) { app.toggle_peg() }
  if ui.is_pressed(:char('t')) { app.open(:tolerance("")) }
  if ui.is_pressed(:char('c')) { app.select_next_channel() }
  if ui.is_pressed(:char('u'), help: "undo") { app.undo() }
  if ui.is_pressed(:char('?'), help: "more") { app.shows_help = true }
  if ui.is_pressed(:char('q'), help: "quit") { ui.quit() }
}

fn first_steps(survey: Survey) -> Str {
  if survey.book.known_heights.is_empty() {
    "Press k to enter a point whose height is known, and t to set the tolerance."
  } else {
    "Press b to enter a backsight: the staff reading on a known point."
  }
}

fn heading(survey: Survey) {
  ui.row(gap: 2, () => {
    ui.label("Level book", style: styles.strong)
    ui.label("Tolerance {survey.book.tolerance} mm")
    flagged = survey.flagged_circuits()
    if flagged > 0 {
      ui.label("{flagged.with_noun("circuit", "circuits")} flagged", style: styles.alarm)
    }

    known = form_view.known_points(survey.book)
    ui.label("Known: {if known.is_empty() { "none" } else { known.join(", ") }}", width: :fill)
  })
}
