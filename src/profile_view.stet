// The panel that shows a channel's profile, and which way it drained.
import extra/term_ui as ui
import extra/tui { Run }
import ./book { Name }
import ./channel { Fall, Flow, Profile }
import ./lengths { Tolerance, short_meters }
import ./plot
import ./styles
import ./survey { Survey }

// Below the table, the panel shares this many columns and rows with it.
pub type Position = beside_table | below_table(columns: Size, rows: Size)

const usual_percent = 45

// A panel has these across and down.
pub const borders = 2

// Its borders, its titles, and the selected row with a remark.
const least_table_rows = borders + 3

const no_channel = Run {
  text: "Give readings a distance along a channel, and its profile appears here.",
  style: styles.muted,
}

pub fn show(survey: Survey, shown: Name?, selected_row: Size, position: Position) {
  name = shown else return ui.panel(
    "Channel",
    width: :fill,
    () => ui.text(no_channel.text, style: no_channel.style),
  )
  whole = channel.profile(survey, name)
  sentences = sentences_for(survey, name, whole, selected_row)
  height: ui.Length = match position {
    :beside_table => :fill
    :below_table(columns, rows) => :fixed(height_to_fit(sentences, columns, rows))
  }

  ui.panel("Channel {name} (c for the next)", width: :fill, height: height, () => {
    for sentence in sentences { ui.text(sentence.text, style: sentence.style) }
    ui.canvas(
      (edit frame) => plot.draw(edit frame, whole.points, survey.book.tolerance, selected_row)
    )
  })
}

// How many rows `show` would take from the table.
pub fn rows_taken(survey: Survey, shown: Name?, selected_row: Size, position: Position) -> Size {
  :below_table(columns, rows) = position else return 0
  name = shown else return height_of([no_channel], columns)
  height_to_fit(
    sentences_for(survey, name, channel.profile(survey, name), selected_row),
    columns,
    rows,
  )
}

// Takes rows from the table, if the usual share is too few for these sentences and a plot.
fn height_to_fit(sentences: [Run], columns: Size, rows: Size) -> Size {
  needed = height_of(sentences, columns) + plot.least_rows
  max(rows * usual_percent / 100, min(needed, rows - least_table_rows))
}

fn height_of(sentences: [Run], columns: Size) -> Size {
  borders + sentences.sum(sentence => tui.wrap([sentence], max(columns - borders, 0)).size)
}

fn sentences_for(survey: Survey, name: Name, whole: Profile, selected_row: Size) -> List<Run> {
  var sentences = about_whole(whole, survey.book.tolerance)
  without_height = channel.count_without_height(survey, name)
  if without_height > 0 { sentences.push(about_no_height(without_height)) }
  if channel.sides(survey, selected_row) is some(found) {
    sentences.push(about_side("Up to", found.distance, found.up_to))
    sentences.push(about_side("Beyond", found.distance, found.beyond))
  }

  sentences
}

fn about_whole(whole: Profile, tolerance: Tolerance) -> List<Run> {
  var sentences: List<Run> = [
    Run {
      text: verdict(whole.flow, tolerance),
      style: if whole.flow is :drains(_) { styles.strong } else { styles.plain },
    },
  ]
  if whole.crest is some(top) {
    sentences.push(Run {
      text: "But at {place(top.distance)} the bed is above its upper end.",
      style: styles.pending,
    })
  }

  uncorrected = whole.points.count(point => not point.is_corrected)
  if uncorrected > 0 {
    sentences.push(Run {
      text: "○ {uncorrected.with_noun("height", "heights")} not corrected, and left out of the flow.",
      style: styles.pending,
    })
  }

  sentences
}

fn about_no_height(count: Size) -> Run {
  subject = count.with_noun("reading has no height, and is", "readings have no height, and are")
  Run { text: "{subject} left out of the flow.", style: styles.alarm }
}

fn about_side(opening: Str, distance: Int, side: Profile) -> Run {
  Run {
    text: "{opening} {place(distance)} it {course(side)}.",
    style: if side.crest is none { styles.plain } else { styles.pending },
  }
}

fn verdict(flow: Flow, tolerance: Tolerance) -> Text {
  match flow {
    :too_few_points => "No flow direction: it takes corrected heights at two distances."
    :too_level(fall) if fall.drop <= 0 => "No flow direction: neither end is clearly lower."
    :too_level(fall) =>
      "No flow direction: the ends differ by {fall.drop} mm, under the {tolerance} mm tolerance."
    :drains(fall) => "Drains {arrow(fall)} from {place(fall.from)} to {place(fall.to)}, falling {fall.drop} mm ({gradient(fall)})."
  }
}

fn course(side: Profile) -> Text {
  :drains(fall) = side.flow else return "has no direction"
  warning = if side.crest is none { "" } else { ", but a high point is in the way" }
  "drains {arrow(fall)}, falling {fall.drop} mm{warning}"
}

fn arrow(fall: Fall) -> Str {
  if fall.to > fall.from { "→" } else { "←" }
}

fn place(distance: Int) -> Text { "{short_meters(distance)} m" }

// A gentle slope is given as engineers give it, such as 1 in 400, and a steep one as a percentage.
fn gradient(fall: Fall) -> Text {
  require fall.drop > 0 and fall.from != fall.to

  run = (fall.to - fall.from).abs()
  if run >= 10 * fall.drop {
    "1 in {nearest(run, fall.drop).with_commas()}"
  } else {
    "{nearest(100 * fall.drop, run)}%"
  }
}

fn nearest(dividend: Int, divisor: Int) -> Int { (2 * dividend + divisor) / (2 * divisor) }
