// Draws a channel's bed from the side: distance across, and height up.
import extra/tui { Frame, Style }
import ./channel { BedPoint }
import ./lengths { Tolerance, meters, short_meters }
import ./styles

// A Braille character is a grid of dots, so lines are drawn finer than cells.
const dots_across = 2
const dots_down = 4
const braille_blank = 0x2800
const braille_bits = [[0x01, 0x08], [0x02, 0x10], [0x04, 0x20], [0x40, 0x80]]

// The plot is at least this many tolerances tall, so that noise doesn't look like a steep slope.
const least_tolerances = 5

// With less room than two rows of heights and the distance axis, nothing is drawn.
pub const least_rows = 3

data Span { low: Int, high: Int }

// Where a value falls among `steps` places, from 0.
fn Span.place(self, value: Int, steps: Int) -> Int {
  size = @high - @low
  if size == 0 { steps / 2 } else { (2 * (value - @low) * (steps - 1) + size) / (2 * size) }
}

fn span_of(values: [Int], least_size: Int) -> Span {
  low = values.min() else panic("a plot has a point")
  high = values.max() else panic("a plot has a point")
  margin = max(least_size - (high - low), 0).ceil_div(2)
  Span { low: low - margin, high: high + margin }
}

// The cells to the right of the height axis and above the distance axis.
data Area { left: Int, columns: Int, rows: Int, distances: Span, heights: Span }

fn Area.dot_of(self, point: BedPoint) -> (Int, Int) {
  down = @rows * dots_down
  (
    @distances.place(point.distance, @columns * dots_across),
    down - 1 - @heights.place(point.height, down),
  )
}

pub fn draw(edit frame: Frame, points: [BedPoint], tolerance: Tolerance, selected_row: Size) {
  if points.is_empty() { return }
  heights = span_of(points.map(point => point.height), least_tolerances * tolerance)
  left = max(meters(heights.low).size, meters(heights.high).size) + 1
  area = Area {
    left,
    columns: frame.columns - left,
    rows: frame.rows - 1,
    distances: span_of(points.map(point => point.distance), 0),
    heights,
  }

  if area.columns < 2 or frame.rows < least_rows { return }

  draw_axes(edit frame, area)
  in_order = points.sorted_by(point => point.distance)
  draw_line(edit frame, area, in_order.filter(point => not point.is_corrected), styles.pending)
  draw_line(edit frame, area, in_order.filter(point => point.is_corrected), styles.good)

  // Where marks share a cell, the selected one is drawn last, and corrected ones before that.
  for point in points.sorted_by(point => (point.row == selected_row, point.is_corrected)) {
    (x, y) = area.dot_of(point)
    (mark, style) = if point.is_corrected { ("●", styles.good) } else { ("○", styles.pending) }
    frame.put(left + x / dots_across, y / dots_down, mark, Style {
      ..style,
      reverse: point.row == selected_row,
    })
  }
}

fn draw_axes(edit frame: Frame, area: Area) {
  for row in 0..area.rows { frame.put(area.left - 1, row, "│", styles.muted) }
  for (row, height) in [(0, area.heights.high), (area.rows - 1, area.heights.low)] {
    frame.put(0, row, meters(height).pad_start(area.left - 1) + "┤", styles.muted)
  }

  frame.put(area.left - 1, area.rows, "└" + "─".repeat(area.columns), styles.muted)
  frame.put(area.left, area.rows, " {short_meters(area.distances.low)} m ", styles.muted)
  if area.distances.high > area.distances.low {
    far = " {short_meters(area.distances.high)} m"
    frame.put(frame.columns - far.size, area.rows, far, styles.muted)
  }
}

fn draw_line(edit frame: Frame, area: Area, points: [BedPoint], style: Style) {
  var cells = Map<(Int, Int), Int>()
  for index in 1..points.size {
    (from_x, from_y) = area.dot_of(points[index - 1])
    (to_x, to_y) = area.dot_of(points[index])
    steps = max(to_x - from_x, (to_y - from_y).abs())
    for step in 0..steps {
      x = from_x + (2 * (to_x - from_x) * step + steps).floor_div(2 * steps)
      y = from_y + (2 * (to_y - from_y) * step + steps).floor_div(2 * steps)
      cells.get_or_insert((x / dots_across, y / dots_down), 0) |= braille_bits[y % dots_down][x
        % dots_across]
    }
  }

  for (column, row), bits in cells {
    dots = Char.of(u32(braille_blank + bits)) else panic("every set of dots is a character")
    frame.put(area.left + column, row, "{dots}", style)
  }
}
