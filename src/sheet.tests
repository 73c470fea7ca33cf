import ./book { Name, Reading }
import ./closure { Adjustment }
import ./samples { back, book_of, fore, inter }

// Three positions from BM1 and back to it, which close `error` millimeters high.
fn circuit(error: Int) -> List<Reading> {
  [
    back("BM1", 1500),
    inter("A", 2100),
    fore("T1", 900),
    back("T1", 1200),
    inter("B", 2500),
    fore("T2", 1700),
    back("T2", 1400),
    fore("BM1", 1500 - error),
  ]
}

fn corrected(readings: List<Reading>) -> List<Int?> {
  work_out(book_of(readings)).map(line => line?.corrected)
}

fn verdicts(readings: List<Reading>) -> List<Closure> {
  work_out(book_of(readings)).filter_map(worked => {
    line = try worked
    if line.ends_circuit { line.closure } else { none }
  })
}

test "a circuit that closes within the tolerance is corrected, and ends on the known height" {
  expect corrected(circuit(7)) == [20_000, 19_398, 20_598, 20_598, 19_295, 20_095, 20_095, 20_000]
}

test "a circuit outside the tolerance is flagged and left unadjusted" {
  error = each(11, -11)
  expect verdicts(circuit(error)) == [:flagged(error)]
  expect corrected(circuit(error)).all(height => height is none)
}

test "a circuit may close on another known point" {
  expect corrected([back("BM1", 1500), inter("A", 2000), fore("BM2", 2504)])
    == [20_000, 19_504, 19_000]
}

test "only a foresight on a known point closes a circuit" {
  expect verdicts([back("BM1", 1500), each(inter("BM2", 2500), fore("T1", 2500))]) == [:open]
}

test "each circuit is judged by itself" {
  expect verdicts(circuit(30) + circuit(0)[..4] + circuit(-4))
    == [:flagged(30), :open, :adjusted(Adjustment { error: -4, positions: 3 })]
}

test "a circuit that's broken in the middle is open, though the book ends on a known point" {
  var readings = circuit(0)
  readings[3].point = "T9"
  expect verdicts(readings) == [:open] and corrected(readings).all(height => height is none)
}

// A survey of made-up ground, in which the closing reading alone is off.
data Setup { telescope: i16, grounds: List<i16>, turning_point: i16 }

test "a survey finds the true ground, to within its error" (setups: List<Setup>, error: i8) {
  var readings = List<Reading>(), truth = List<Int>(), point: Name = "BM1", ground = 20_000
  for index, setup in setups {
    telescope = 20_000 + Int(setup.telescope)
    readings.push(back(point, telescope - ground))
    truth.push(ground)
    for height in setup.grounds {
      readings.push(inter("A", telescope - height))
      truth.push(height)
    }

    is_last = index == setups.size - 1
    point = if is_last { "BM2" } else { "T{index}" }
    ground = if is_last { 19_000 } else { setup.turning_point }
    readings.push(fore(point, telescope - ground - if is_last { Int(error) } else { 0 }))
    truth.push(ground)
  }

  for row, height in corrected(readings) {
    expect (height is some(found) and (found - truth[row]).abs() <= Int(error).abs())
      == (Int(error).abs() <= 10)
  }
}
