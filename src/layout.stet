// Shares a room between the table and the channel's panel. Both the drawing and the page keys go by
// these sizes.
import extra/term_ui as ui
import ./profile_view { Panel }

// A narrower screen has the panel below the table, and not beside it.
const wide_screen = 116
const table_width = 78

// What a panel with a plot takes of the rows, when it's below the table.
const usual_percent = 45

// A box has these across and down.
const borders = 2

// Its borders, its titles, and the selected row with a remark.
const least_table_rows = borders + 3

pub data Area { columns: Size, rows: Size }

pub fn Area.inside_borders(self) -> Area {
  Area { columns: max(@columns - borders, 0), rows: max(@rows - borders, 0) }
}

// The panel has what the table leaves.
pub data Layout { is_side_by_side: Bool, table: Area, panel_height: ui.Length }

pub fn share(room: Area, panel: Panel) -> Layout {
  if room.columns >= wide_screen {
    table = Area { ..room, columns: table_width }
    return Layout { is_side_by_side: true, table, panel_height: :fill }
  }

  rows = rows_below_table(room, panel)
  Layout {
    is_side_by_side: false,
    table: Area { ..room, rows: room.rows - rows },

    // With no plot, it gives way if the table would have no room at all.
    panel_height: if panel.has_plot() { :fixed(rows) } else { :at_most(rows) },
  }
}

// A panel takes more from the table, if the usual share is too few for its sentences and a plot.
fn rows_below_table(room: Area, panel: Panel) -> Size {
  needed = borders + panel.rows_needed(room.inside_borders().columns)
  if not panel.has_plot() { return min(needed, room.rows) }
  max(room.rows * usual_percent / 100, min(needed, room.rows - least_table_rows))
}
