// What the screen shows, and what each key does.
import extra/term_ui as ui
import ./app { App }
import ./form_view
import ./forms { KnownPointForm }
import ./styles
import ./survey { Survey }
import ./table_view

// This runs again after every key or timer, so change the state only inside a handler, such as
// `if ui.is_pressed(…)` or `if ui.every(…)`.
pub fn show(edit app: App) {
  // A notice lasts until the next key.
  ui.intercept_keys(_ => {
    app.notice.clear()
    false
  })

  heading(app.survey)
  ui.panel("Readings, in meters", height: :fill, () => {
    app.select(table_view.show(app.survey, app.selected))
  })

  ui.label(app.notice)
  keys(edit app)
  ui.key_help()
  form_view.show(edit app)
}

fn keys(edit app: App) {
  if ui.is_pressed(:char('k'), help: "known") { app.open(:known_point(KnownPointForm {})) }
  if ui.is_pressed(:char('t'), help: "tolerance") { app.open(:tolerance("")) }
  if ui.is_pressed(:char('u'), help: "undo") { app.undo() }
  if ui.is_pressed(:char('q'), help: "quit") { ui.quit() }
}

fn heading(survey: Survey) {
  ui.row(gap: 2, () => {
    ui.label("Level book", style: styles.strong)
    ui.label("Tolerance {survey.book.tolerance} mm")
    flagged = survey.flagged_circuits()
    if flagged > 0 {
      ui.label("{flagged.with_noun("circuit", "circuits")} flagged", style: styles.alarm)
    }

    known = form_view.known_points(survey.book)
    ui.label("Known: {if known.is_empty() { "none" } else { known.join(", ") }}", width: :fill)
  })
}
