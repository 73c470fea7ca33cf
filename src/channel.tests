import ./book { Reading }
import ./samples { back, book_of, fore, on_bed }

// Each pair is a distance and a corrected height.
fn corrected(pairs: [(Millimeters, Int)]) -> List<BedPoint> {
  pairs.map(((distance, height)) => BedPoint { row: 0, distance, height, is_corrected: true })
}

fn flow_of(pairs: [(Millimeters, Int)], tolerance: Tolerance = 10) -> Flow {
  flow(corrected(pairs), tolerance)
}

// The distance of the crest, on a bed that drains.
fn crest_at(points: [BedPoint], tolerance: Tolerance = 10) -> Millimeters? {
  :drains(fall) = flow(points, tolerance) else panic("the bed drains")
  crest(points, fall, tolerance)?.distance
}

fn east_flow(readings: List<Reading>) -> Flow {
  survey = book_of(readings)
  flow(bed(survey, Survey.new(survey).lines, "East"), survey.tolerance)
}

test "a channel drains toward its lower end, in whatever order it was read" {
  expect flow_of([(50, 90), (100, 60), (0, 100)]) == :drains(Fall { from: 0, to: 100, drop: 40 })
  expect flow_of([(0, 60), (100, 100)]) == :drains(Fall { from: 100, to: 0, drop: 40 })
}

test "a difference of exactly the tolerance has a direction, and a smaller one has none" {
  expect flow_of([(0, 100), (100, 90)]) is :drains(_)
  expect flow_of([(0, 100), (100, each(91, 100, 109))]) is :too_level(_)
}

test "a difference that has no direction is measured from the higher end" {
  expect flow_of([(0, 100), (100, 93)]) == :too_level(Fall { from: 0, to: 100, drop: 7 })
  expect flow_of([(0, 93), (100, 100)]) == :too_level(Fall { from: 100, to: 0, drop: 7 })
}

test "a level bed has no direction, even with a tolerance of 0" {
  expect flow_of([(0, 100), (100, 100)], tolerance: 0) is :too_level(_)
}

test "it takes two distances" {
  expect flow_of([]) == :too_few_points and flow_of([(5, 100), (5, 0)]) == :too_few_points
}

test "where an end was read twice, both readings have to bear the direction out" {
  expect flow_of([(0, 100), (100, 70), (100, 80)]) == :drains(Fall { from: 0, to: 100, drop: 20 })
  expect flow_of([(0, 100), (100, 70), (100, each(95, 130))]) is :too_level(_)
}

test "the corrected heights decide, and not the measured ones" {
  // As measured, the bed falls 12 mm. The second position's share of the error takes 4 mm off that.
  readings: List<Reading> = [
    back("BM1", 1500),
    on_bed("East", 0, 2000),
    fore("T1", 1000),
    back("T1", 1000),
    on_bed("East", 40_000, 2012),
    fore("BM1", 1508),
  ]
  expect east_flow(readings) == :too_level(Fall { from: 0, to: 40_000, drop: 8 })
}

test "a circuit that's open or flagged gives no direction" {
  readings: List<Reading> = [back("BM1", 1500), on_bed("East", 0, 2000), on_bed("East", 9000, 2900)]
  expect east_flow(readings + [fore("BM1", 1500)]) is :drains(_)
  expect east_flow(readings + [fore(each("BM1", "T1"), 1511)]) == :too_few_points
}

test "the crest is the highest point, whichever way the bed drains" {
  expect crest_at(corrected([(0, 100), (30, 110), (60, 120), (100, 50)])) == 60
  expect crest_at(corrected([(0, 50), (30, 110), (60, 109), (100, 100)])) == 30
  expect crest_at(corrected([(0, 50), (60, 109), (100, 100)])) is none
}

test "with a tolerance of 0, a crest still has to be above the upper end" {
  expect crest_at(corrected([(0, 100), (50, 100), (100, 50)]), tolerance: 0) is none
  expect crest_at(corrected([(0, 100), (50, 101), (100, 50)]), tolerance: 0) == 50
}

test "a crest has to stand above every reading of the upper end" {
  expect crest_at(corrected([(0, 100), (0, 120), (50, 129), (100, 50)])) is none
  expect crest_at(corrected([(0, 100), (0, 120), (50, 130), (100, 50)])) == 50
}

test "an uncorrected height neither makes a crest nor hides one" {
  stray = BedPoint { row: 0, distance: each(0, 70), height: 900, is_corrected: false }
  expect crest_at(corrected([(0, 100), (100, 50)]) + [stray]) is none
  expect crest_at(corrected([(0, 100), (50, 110), (100, 50)]) + [stray]) == 50
}

test "each channel has its own points" {
  survey = book_of([
    back("BM1", 1500),
    on_bed("West", 0, 2000),
    on_bed("East", 0, 2100),
    on_bed("West", 5000, 2200),
  ])
  expect names(survey) == ["West", "East"]
  expect bed(survey, Survey.new(survey).lines, "West").map(point => (point.row, point.height))
    == [(1, 19_500), (3, 19_300)]
}

fn sides_of(points: [BedPoint], distance: Millimeters) -> Sides {
  split(points, distance, 10) else panic("the distance is between the ends")
}

test "each side of a distance has its own flow, in whatever order it was read" {
  dip = sides_of(corrected([(100, 120), (0, 100), (60, 70), (30, 90)]), 60)
  expect dip.up_to.flow == :drains(Fall { from: 0, to: 60, drop: 30 })
  expect dip.beyond.flow == :drains(Fall { from: 100, to: 60, drop: 50 })
}

test "every reading at the distance counts for both sides" {
  twice = sides_of(corrected([(0, 100), (60, 70), (60, 90), (100, 61)]), 60)
  expect twice.up_to.flow == :drains(Fall { from: 0, to: 60, drop: 10 })
  expect twice.beyond.flow == :too_level(Fall { from: 60, to: 100, drop: 9 })
}

test "a side's crest is on that side, and above that side's upper end" {
  // The point at 80 is lower than the whole channel's upper end.
  steps = sides_of(corrected([(0, 200), (60, 100), (80, 110), (100, 50)]), 60)
  expect steps.up_to.crest is none and steps.beyond.crest?.distance == 80
}

test "a row has sides only if it's corrected, and between its own channel's corrected ends" {
  survey = Survey.new(book_of([
    back("BM1", 1500),
    on_bed("East", 0, 2000),
    on_bed("East", 0, 2001),
    on_bed("East", 5000, 2100),
    on_bed("West", 7000, 2100),
    on_bed("East", 9000, 2200),
    fore("BM1", 1500),
    back("BM1", 1500),
    on_bed("East", 5000, 2100),
    on_bed("East", 12_000, 2300),
    on_bed("East", -1000, 2300),
    back("Lost", 1500),
    on_bed("East", 5000, 2100),
  ]))
  row = each(0..=13)
  expect (sides(survey, row) is not none) == (row == 3)
}
