import ./book { Reading }
import ./samples { back, book_of, fore, on_bed }

// Each pair is a distance and a corrected height.
fn flow_of(pairs: [(Millimeters, Int)], tolerance: Tolerance = 10) -> Flow {
  flow(
    pairs.map(((distance, height)) => BedPoint { row: 0, distance, height, is_corrected: true }),
    tolerance,
  )
}

fn east_flow(readings: List<Reading>) -> Flow {
  survey = book_of(readings)
  flow(bed(survey, sheet.work_out(survey), "East"), survey.tolerance)
}

test "a channel drains toward its lower end, in whatever order it was read" {
  expect flow_of([(50, 90), (100, 60), (0, 100)]) == :drains(Fall { from: 0, to: 100, drop: 40 })
  expect flow_of([(0, 60), (100, 100)]) == :drains(Fall { from: 100, to: 0, drop: 40 })
}

test "a difference of exactly the tolerance has a direction, and a smaller one has none" {
  expect flow_of([(0, 100), (100, 90)]) is :drains(_)
  expect flow_of([(0, 100), (100, each(91, 100, 109))]) is :too_level(_)
}

test "a difference that has no direction is measured from the higher end" {
  expect flow_of([(0, 100), (100, 93)]) == :too_level(Fall { from: 0, to: 100, drop: 7 })
  expect flow_of([(0, 93), (100, 100)]) == :too_level(Fall { from: 100, to: 0, drop: 7 })
}

test "a level bed has no direction, even with a tolerance of 0" {
  expect flow_of([(0, 100), (100, 100)], tolerance: 0) is :too_level(_)
}

test "it takes two distances" {
  expect flow_of([]) == :too_few_points and flow_of([(5, 100), (5, 0)]) == :too_few_points
}

test "where an end was read twice, both readings have to bear the direction out" {
  expect flow_of([(0, 100), (100, 70), (100, 80)]) == :drains(Fall { from: 0, to: 100, drop: 20 })
  expect flow_of([(0, 100), (100, 70), (100, each(95, 130))]) is :too_level(_)
}

test "the corrected heights decide, and not the measured ones" {
  // As measured, the bed falls 12 mm. The second position's share of the error takes 4 mm off that.
  readings: List<Reading> = [
    back("BM1", 1500),
    on_bed("East", 0, 2000),
    fore("T1", 1000),
    back("T1", 1000),
    on_bed("East", 40_000, 2012),
    fore("BM1", 1508),
  ]
  expect east_flow(readings) == :too_level(Fall { from: 0, to: 40_000, drop: 8 })
}

test "a circuit that's open or flagged gives no direction" {
  readings: List<Reading> = [back("BM1", 1500), on_bed("East", 0, 2000), on_bed("East", 9000, 2900)]
  expect east_flow(readings + [fore("BM1", 1500)]) is :drains(_)
  expect east_flow(readings + [fore(each("BM1", "T1"), 1511)]) == :too_few_points
}

test "each channel has its own points" {
  survey = book_of([
    back("BM1", 1500),
    on_bed("West", 0, 2000),
    on_bed("East", 0, 2100),
    on_bed("West", 5000, 2200),
  ])
  expect names(survey) == ["West", "East"]
  expect bed(survey, sheet.work_out(survey), "West").map(point => (point.row, point.height))
    == [(1, 19_500), (3, 19_300)]
}
