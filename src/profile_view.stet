// The panel that shows a channel's profile, and which way it drained.
import extra/term_ui as ui
import extra/tui { Run }
import ./book { Name }
import ./channel { BedPoint, Fall, Flow, Profile }
import ./lengths { Tolerance, short_meters }
import ./plot
import ./styles
import ./survey { Survey }

const no_channel = Run {
  text: "Give readings a distance along a channel, and its profile appears here.",
  style: styles.muted,
}

// What the panel has to show, which its size depends on. With no channel, there's no plot.
pub type Panel { title: Text, sentences: List<Run>, plotted: List<BedPoint>? }

pub fn Panel.new(survey: Survey, shown: Name?, selected_row: Size) -> Panel {
  name = shown else return Panel { title: "Channel", sentences: [no_channel], plotted: none }
  whole = channel.profile(survey, name)
  sentences = sentences_for(survey, name, whole, selected_row)
  Panel { title: "Channel {name} (c for the next)", sentences, plotted: take whole.points }
}

pub fn Panel.has_plot(self) -> Bool { @plotted is not none }

// Inside its borders, for all the sentences and the smallest plot.
pub fn Panel.rows_needed(self, columns: Size) -> Size {
  plot_rows = if @has_plot() { plot.least_rows } else { 0 }
  @sentences.sum(sentence => tui.wrap([sentence], columns).size) + plot_rows
}

pub fn Panel.show(self, height: ui.Length, tolerance: Tolerance, selected_row: Size) {
  ui.panel(@title, width: :fill, height: height, () => {
    for sentence in @sentences { ui.text(sentence.text, style: sentence.style) }
    if @plotted is some(points) {
      ui.canvas((edit frame) => plot.draw(edit frame, points, tolerance, selected_row))
    }
  })
}

// In the order that they're shown.
fn sentences_for(survey: Survey, name: Name, whole: Profile, selected_row: Size) -> List<Run> {
  about_flow(whole, survey.book.tolerance)
    + about_left_out(survey, name, whole)
    + about_sides(survey, selected_row)
}

fn about_flow(whole: Profile, tolerance: Tolerance) -> List<Run> {
  direction = Run {
    text: verdict(whole.flow, tolerance),
    style: if whole.flow is :drains(_) { styles.strong } else { styles.plain },
  }

  top = whole.crest else return [direction]
  warning = "But at {place(top.distance)} the bed is above its upper end."
  [direction, Run { text: warning, style: styles.pending }]
}

// The channel's readings that don't count for its flow.
fn about_left_out(survey: Survey, name: Name, whole: Profile) -> List<Run> {
  var sentences = List<Run>()
  uncorrected = whole.points.count(point => not point.is_corrected)
  if uncorrected > 0 {
    subject = uncorrected.with_noun("height", "heights")
    text = "○ {subject} not corrected, and left out of the flow."
    sentences.push(Run { text, style: styles.pending })
  }

  without_height = channel.count_without_height(survey, name)
  if without_height > 0 {
    subject =
      without_height.with_noun("reading has no height, and is", "readings have no height, and are")
    sentences.push(Run { text: "{subject} left out of the flow.", style: styles.alarm })
  }

  sentences
}

fn about_sides(survey: Survey, selected_row: Size) -> List<Run> {
  sides = channel.sides(survey, selected_row) else return []
  [
    about_side("Up to", sides.distance, sides.up_to),
    about_side("Beyond", sides.distance, sides.beyond),
  ]
}

fn about_side(opening: Str, distance: Int, side: Profile) -> Run {
  Run {
    text: "{opening} {place(distance)} it {course(side)}.",
    style: if side.crest is none { styles.plain } else { styles.pending },
  }
}

fn verdict(flow: Flow, tolerance: Tolerance) -> Text {
  match flow {
    :too_few_points => "No flow direction: it takes corrected heights at two distances."
    :too_level(fall) if fall.drop <= 0 => "No flow direction: neither end is clearly lower."
    :too_level(fall) =>
      "No flow direction: the ends differ by {fall.drop} mm, under the {tolerance} mm tolerance."
    :drains(fall) => "Drains {arrow(fall)} from {place(fall.from)} to {place(fall.to)}, falling {fall.drop} mm ({gradient(fall)})."
  }
}

fn course(side: Profile) -> Text {
  :drains(fall) = side.flow else return "has no direction"
  warning = if side.crest is none { "" } else { ", but a high point is in the way" }
  "drains {arrow(fall)}, falling {fall.drop} mm{warning}"
}

fn arrow(fall: Fall) -> Str {
  if fall.to > fall.from { "→" } else { "←" }
}

fn place(distance: Int) -> Text { "{short_meters(distance)} m" }

// A gentle slope is given as engineers give it, such as 1 in 400, and a steep one as a percentage.
fn gradient(fall: Fall) -> Text {
  require fall.drop > 0 and fall.from != fall.to

  run = (fall.to - fall.from).abs()
  if run >= 10 * fall.drop {
    "1 in {nearest(run, fall.drop).with_commas()}"
  } else {
    "{nearest(100 * fall.drop, run)}%"
  }
}

fn nearest(dividend: Int, divisor: Int) -> Int { (2 * dividend + divisor) / (2 * divisor) }
