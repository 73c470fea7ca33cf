fn bed_point(distance: lengths.Millimeters, height: Int, is_corrected: Bool = true) -> BedPoint {
  BedPoint { row: 0, distance, height, is_corrected }
}

fn drawn(points: [BedPoint]) -> Text {
  var frame = Frame.new((30, 5))
  draw(edit frame, points, 10, 0)
  frame.text()
}

test "a bed is drawn in order of distance, between its highest and lowest points" {
  points = [bed_point(40_000, 19_000), bed_point(0, 19_300), bed_point(20_000, 19_250)]
  expect drawn(points) == """
    19.300┤●⠉⠉⠒⠒⠒⠒⠒⠒⠤⠤●⣀
          │             ⠉⠢⢄⡀
          │                ⠈⠒⠤⣀
    19.000┤                    ⠑⠢●
          └ 0 m ───────────── 40 m
    """
}

test "a difference within the tolerance looks nearly level, and an uncorrected point is hollow" {
  points = [bed_point(0, 19_004), bed_point(40_000, 19_000), bed_point(10_000, 19_020, false)]
  expect drawn(points) == """
    19.035┤
          │     ○
          │●⠒⠒⠒⠒⠒⠒⠒⠒⠒⠒⠢⠤⠤⠤⠤⠤⠤⠤⠤⠤⠤●
    18.985┤
          └ 0 m ───────────── 40 m
    """
}

test "an axis covers every point, and is at least as long as was asked" (
  heights: List<i16>,
  least_size: u8,
) {
  if heights.is_empty() { return }
  span = span_of(heights.map(height => Int(height)), least_size)
  expect span.high - span.low >= least_size
  expect heights.all(height => span.low <= height <= span.high)
}

test "a corrected point isn't hidden by an uncorrected one in its cell" {
  var frame = Frame.new((30, 5))
  draw(edit frame, [bed_point(0, 19_000), bed_point(0, 19_000, false)], 10, 1)
  expect frame.text().contains("●")
}

test "the line and its marks stay inside the axes" (
  readings: List<(lengths.Millimeters, i32)>,
  tolerance: Tolerance,
  columns: u8,
  rows: u8,
) {
  var frame = Frame.new((40 + Int(columns), 3 + rows % 20))
  draw(edit frame, readings.map(((distance, height)) => bed_point(distance, height)), tolerance, 0)
  expect frame.text().contains("●") == not readings.is_empty()
  expect not frame.text().lines().any(line => line.contains("└") and line.contains("●"))
}
