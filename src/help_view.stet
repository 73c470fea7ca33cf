// The dialog that explains the keys and the table's columns.
import extra/term_ui as ui
import ./styles

// One more line would hide NOT SAVED on a screen of 24 rows.
const entries = [
  ("k", "Add, change or remove a point whose height is known."),
  (
    "b",
    "Backsight: the first reading from an instrument position, on a known point or on the last foresight's.",
  ),
  ("i", "Intermediate: any other point that's read from there."),
  (
    "f",
    "Foresight: the last reading before the instrument moves. On a known point, it closes the circuit.",
  ),
  ("p", "Mark or unmark a foresight as a peg that later circuits can use."),
  ("B I F", "Like b, i and f, but above the selected row and not at the end."),
  ("↑ ↓", "Select a row. So do Page Up, Page Down, Home and End."),
  ("e d u", "Edit the row, delete it, or undo the last change."),
  ("t", "Set the team's tolerance."),
  ("c", "Show the next channel."),
  ("q", "Quit. The book is saved as you go."),
  ("Scope", "The telescope's height at this position."),
  (
    "mm",
    "This position's share of the correction. A corrected height takes its own position's share and all the earlier ones.",
  ),
]

// Returns false once the user closes it.
pub fn show() -> Bool {
  var stays_open = true
  ui.dialog("help", "Keys and columns", width: :fixed(76), () => {
    for (key, meaning) in entries {
      ui.row(() => {
        ui.label(key, style: styles.strong, width: :fixed(7))
        ui.text(meaning, width: :fill)
      })
    }

    ui.label("Esc close", style: styles.muted)
    if ui.is_pressed(:escape) or ui.is_pressed(:char('?')) { stays_open = false }
  })

  stays_open
}
