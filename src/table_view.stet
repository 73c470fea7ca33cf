// The table of readings, laid out like a page of a level book.
import extra/term_ui as ui
import extra/tui { Run, Style }
import ./book { Sight }
import ./layout { Area }
import ./lengths { meters, short_meters, signed }
import ./remarks
import ./styles
import ./survey { Survey }

table Column | title: Str  | align: ui.Align {
  number     | "#"         | :right
  point      | "Point"     | :left
  back       | "Back"      | :right
  inter      | "Inter"     | :right
  fore       | "Fore"      | :right
  telescope  | "Scope"     | :right
  share      | "mm"        | :right
  height     | "Height"    | :right
  corrected  | "Corrected" | :right
  station    | "Channel"   | :left
}

// Where there's too little room, `text` is cut short and `ending` is kept.
data Cell { text: Text = "", ending: Text = "", style: Style = styles.plain }

const widest_point_name = 12
const column_gap = 1
const scroll_bar = 1
const title_rows = 1

// Returns the row that's selected now.
pub fn show(survey: Survey, selected: Size) -> Size {
  // Columns are as wide as the rows within a screen of the selection need.
  count = survey.book.readings.size
  nearby = (max(selected - 200, 0), min(selected + 200, count))
  needs = Column.all.map(column => width_of(survey, column, nearby.0, nearby.1))

  var now_selected = selected
  ui.with_size((columns, _) => {
    widths = fit(needs, columns)
    indent = needs[Int(Column.number)]
    draw_row(widths, column => Cell { text: column.title, style: styles.strong })
    now_selected = ui.list("readings", count, selected, row => {
      draw_row(widths, column => cell(survey, row, column))
      for remark in wrapped_remarks(survey, row, columns, indent) { draw_remark(indent, remark) }
    })
  })

  now_selected
}

// The furthest row that fits with the selected one in a table of this size, or else the next.
// `step` is -1 to go up, and 1 to go down.
pub fn row_a_page_away(survey: Survey, selected: Size, step: Int, page: Area) -> Size {
  var row = selected, rows_left = page.rows - title_rows
  while 0 <= row + step < survey.book.readings.size {
    rows_left -= height_of(survey, row, page.columns)
    if row != selected and height_of(survey, row + step, page.columns) > rows_left { break }
    row += step
  }

  row
}

// This leaves room for the book's widest number, so a row is the same height whichever is selected.
fn height_of(survey: Survey, row: Size, columns: Size) -> Size {
  indent = "{survey.book.readings.size}".size
  1 + wrapped_remarks(survey, row, columns, indent).sum(remark => remark.text.lines().size)
}

// Each is broken into the lines that it takes in a table of this width, after the indent.
fn wrapped_remarks(survey: Survey, row: Size, columns: Size, indent: Size) -> List<Run> {
  room = max(columns - scroll_bar - indent, 0)
  remarks.under(survey, row).map(remark => {
    wrapped = tui.wrap([Run { text: " └ {remark.text}", style: remark.style }], room)
    lines = wrapped.map(runs => runs.map(run => copy run.text).join(""))
    Run { text: lines.map(line => line.trim_end()).join("\n"), style: remark.style }
  })
}

// The Channel column only needs room for its distances.
fn width_of(survey: Survey, column: Column, from: Size, to: Size) -> Int {
  var widest = column.title.size
  for row in from..to {
    shown = cell(survey, row, column)
    widest =
      max(widest, tui.display_width(if column is :station { shown.ending } else { shown.text }))
  }

  widest
}

// Names give way to numbers: the points get what those leave, and the channels get the rest.
fn fit(needs: [Int], columns: Size) -> List<ui.Length> {
  spare = columns - scroll_bar - column_gap * (needs.size - 1) - needs.sum()
  Column.all.map(column => {
    need = needs[Int(column)]
    match column {
      :point => :fixed(min(need, (need + spare).clamp(column.title.size, widest_point_name)))
      :station => :fill
      else => :fixed(need)
    }
  })
}

fn draw_row(widths: [ui.Length], cell_in: fn(Column) -> Cell) {
  ui.row(
    gap: column_gap,
    () => for column in Column.all {
      draw_cell(cell_in(column), column.align, widths[Int(column)])
    },
  )
}

fn draw_cell(shown: Cell, align: ui.Align, width: ui.Length) {
  if shown.ending.is_empty() {
    return ui.label(shown.text, style: shown.style, align: align, width: width)
  }

  ui.with_size(width: width, height: :fixed(1), (columns, _) => {
    room = max(columns - tui.display_width(shown.ending), 0)
    ui.label(tui.truncate(shown.text, room) + shown.ending, style: shown.style, align: align)
  })
}

fn draw_remark(indent: Size, remark: Run) {
  ui.row(() => {
    ui.label("", width: :fixed(indent))
    ui.text(remark.text, style: remark.style, width: :fill)
  })
}

fn cell(survey: Survey, row: Size, column: Column) -> Cell {
  reading = survey.book.readings[row]
  worked = survey.lines[row]
  match column {
    :number => Cell { text: "{row + 1}", style: styles.muted }
    :point => Cell {
      text: reading.point,
      style: Style { bold: survey.known_height(row) is not none },
    }
    :back | :inter | :fore if column == column_for(reading.sight) => Cell {
      text: meters(reading.staff),
    }
    :telescope if reading.sight is :backsight and worked is some(line) => Cell {
      text: meters(line.level.telescope),
    }
    :share
      if reading.sight is :backsight
        and worked is some(line)
        and line.closure is :adjusted(adjustment) => Cell {
          text: signed(adjustment.share_of(line.level.position)),
          style: styles.good,
        }
    :height if worked is some(line) => Cell { text: meters(line.level.ground) }
    :height => Cell { text: "?", style: styles.alarm }
    :corrected if worked?.corrected is some(height) => Cell {
      text: meters(height),
      style: styles.good,
    }
    :corrected if worked?.closure is some(:flagged(_)) => Cell {
      text: "flagged",
      style: styles.alarm,
    }
    :corrected if worked is not none => Cell { text: "open", style: styles.pending }
    :station if reading.station is some(station) => Cell {
      text: station.channel,
      ending: " {short_meters(station.distance)} m",
    }
    :back | :inter | :fore | :telescope | :share | :corrected | :station => Cell {}
  }
}

table column_for(sight: Sight) -> Column {
  :backsight    => :back
  :intermediate => :inter
  :foresight    => :fore
}
