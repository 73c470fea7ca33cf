// What the screen shows, and what each key does.
import extra/term_ui as ui
import ./app { App }
import ./book { Book }
import ./lengths { meters }
import ./styles
import ./survey { Survey }
import ./table_view

// This runs again after every key or timer, so change the state only inside a handler, such as
// `if ui.is_pressed(…)` or `if ui.every(…)`.
pub fn show(edit app: App) {
  heading(app.survey)
  ui.panel("Readings, in meters", height: :fill, () => {
    app.select(table_view.show(app.survey, app.selected))
  })

  if ui.is_pressed(:char('q'), help: "quit") { ui.quit() }
  ui.key_help()
}

fn heading(survey: Survey) {
  ui.row(gap: 2, () => {
    ui.label("Level book", style: styles.strong)
    ui.label("Tolerance {survey.book.tolerance} mm")
    flagged = survey.flagged_circuits()
    if flagged > 0 {
      ui.label("{flagged.with_noun("circuit", "circuits")} flagged", style: styles.alarm)
    }

    known = known_points(survey.book)
    ui.label("Known: {if known.is_empty() { "none" } else { known.join(", ") }}", width: :fill)
  })
}

fn known_points(book: Book) -> List<Text> {
  book.known_heights.map((point, height) => "{point} {meters(height)}").sorted()
}
