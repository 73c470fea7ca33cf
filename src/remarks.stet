// What the table says under a row.
import extra/tui { Run }
import ./closure { Closure }
import ./lengths { meters, signed }
import ./levels
import ./styles
import ./survey { Survey }

// From the top down.
pub fn under(survey: Survey, row: Size) -> List<Run> {
  [
    about_peg(survey, row),
    about_check(survey, row),
    about_gap(survey, row),
    about_closure(survey, row),
  ].filter_map(remark => remark)
}

// For a marked row, or a backsight that starts a circuit from one.
fn about_peg(survey: Survey, row: Size) -> Run? {
  reading = survey.book.readings[row]
  if reading.is_peg {
    height = survey.lines[row]?.corrected
      else return Run { text: "Peg, with no height until it's corrected.", style: styles.pending }
    return Run { text: "Peg at {meters(height)}.", style: styles.good }
  }

  if not levels.starts_circuit(reading, survey.known_height(row)) { return none }
  peg_row = try survey.peg_above(row)
  Run { text: "From the peg in row {peg_row + 1}.", style: styles.plain }
}

fn about_check(survey: Survey, row: Size) -> Run? {
  miss = try survey.failed_check(row)
  side = if miss > 0 { "above" } else { "below" }
  Run { text: "Check: {miss.abs()} mm {side} the known height.", style: styles.alarm }
}

// For a reading that doesn't follow on from the one above it.
fn about_gap(survey: Survey, row: Size) -> Run? {
  gap = try levels.gap_at(survey.book, row, survey.known_height(row))
  reason: Text = match gap {
    :unknown_point if survey.peg_above(row) is some(peg_row) =>
      "the peg in row {peg_row + 1} isn't corrected"
    :unknown_point => "a backsight must be on a known point or the last foresight's"
    :no_backsight => "this instrument position needs a backsight first"
  }

  Run { text: "No height: {reason}.", style: styles.alarm }
}

// For the last reading of a circuit.
fn about_closure(survey: Survey, row: Size) -> Run? {
  line = try survey.lines[row]
  if line.last_row == row { verdict(line.closure) } else { none }
}

fn verdict(outcome: Closure) -> Run {
  match outcome {
    :open => Run { text: "Open until there's a foresight on a known point.", style: styles.pending }
    :flagged(error) => Run {
      text: "OUTSIDE TOLERANCE: closing error {signed(error)} mm. Left unadjusted.",
      style: styles.alarm,
    }
    :adjusted(adjustment) if adjustment.error == 0 => Run {
      text: "Closes exactly.",
      style: styles.good,
    }
    :adjusted(adjustment) => Run {
      text: "Closing error {signed(adjustment.error)} mm, spread over {adjustment.positions.with_noun("position", "positions")}.",
      style: styles.good,
    }
  }
}
