// The panel that shows a channel's profile, and which way it drained.
import extra/term_ui as ui
import ./book { Name }
import ./channel { Fall, Flow, Profile }
import ./lengths { Tolerance, short_meters }
import ./plot
import ./styles
import ./survey { Survey }

pub fn show(survey: Survey, name: Name, selected_row: Size, height: ui.Length) {
  tolerance = survey.book.tolerance
  Profile { points, flow, crest } = channel.profile(survey, name)
  ui.panel("Channel {name} (c for the next)", width: :fill, height: height, () => {
    ui.text(
      verdict(flow, tolerance),
      style: if flow is :drains(_) { styles.strong } else { styles.plain },
    )
    if crest is some(top) {
      ui.text("But at {place(top.distance)} the bed is above its upper end.", style: styles.pending)
    }

    uncorrected = points.count(point => not point.is_corrected)
    if uncorrected > 0 {
      ui.text(
        "○ {uncorrected.with_noun("height", "heights")} not corrected, and left out of the flow.",
        style: styles.pending,
      )
    }

    if channel.sides(survey, selected_row) is some(sides) {
      for (opening, side) in [("Up to", sides.up_to), ("Beyond", sides.beyond)] {
        ui.text(
          "{opening} {place(sides.distance)} it {course(side)}.",
          style: if side.crest is none { styles.plain } else { styles.pending },
        )
      }
    }

    ui.canvas((edit frame) => plot.draw(edit frame, points, tolerance, selected_row))
  })
}

fn verdict(flow: Flow, tolerance: Tolerance) -> Text {
  match flow {
    :too_few_points => "No flow direction: it takes corrected heights at two distances."
    :too_level(fall) if fall.drop <= 0 => "No flow direction: neither end is clearly lower."
    :too_level(fall) =>
      "No flow direction: the ends differ by {fall.drop} mm, under the {tolerance} mm tolerance."
    :drains(fall) => "Drains {arrow(fall)} from {place(fall.from)} to {place(fall.to)}, falling {fall.drop} mm ({gradient(fall)})."
  }
}

fn course(side: Profile) -> Text {
  :drains(fall) = side.flow else return "has no direction"
  warning = if side.crest is none { "" } else { ", but a high point is in the way" }
  "drains {arrow(fall)}, falling {fall.drop} mm{warning}"
}

fn arrow(fall: Fall) -> Str {
  if fall.to > fall.from { "→" } else { "←" }
}

fn place(distance: Int) -> Text { "{short_meters(distance)} m" }

// A gentle slope is given as engineers give it, such as 1 in 400, and a steep one as a percentage.
fn gradient(fall: Fall) -> Text {
  require fall.drop > 0 and fall.from != fall.to

  run = (fall.to - fall.from).abs()
  if run >= 10 * fall.drop {
    "1 in {nearest(run, fall.drop).with_commas()}"
  } else {
    "{nearest(100 * fall.drop, run)}%"
  }
}

fn nearest(dividend: Int, divisor: Int) -> Int { (2 * dividend + divisor) / (2 * divisor) }
