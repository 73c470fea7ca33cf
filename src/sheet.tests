import ./book { Name, Reading }
import ./closure { Adjustment }
import ./samples { back, book_of, fore, inter, peg }
import ./survey { Survey }

// Three positions from BM1 and back to it, which close `error` millimeters high.
fn circuit(error: Int) -> List<Reading> {
  [
    back("BM1", 1500),
    inter("A", 2100),
    fore("T1", 900),
    back("T1", 1200),
    inter("B", 2500),
    fore("T2", 1700),
    back("T2", 1400),
    fore("BM1", 1500 - error),
  ]
}

fn corrected(readings: List<Reading>) -> List<Int?> {
  Survey.new(book_of(readings)).lines.map(line => line?.corrected)
}

fn verdicts(readings: List<Reading>) -> List<Closure> {
  var found = List<Closure>()
  for row, worked in Survey.new(book_of(readings)).lines {
    if worked is some(line) and line.last_row == row { found.push(line.closure) }
  }

  found
}

test "a circuit that closes within the tolerance is corrected, and ends on the known height" {
  expect corrected(circuit(7)) == [20_000, 19_398, 20_598, 20_598, 19_295, 20_095, 20_095, 20_000]
}

test "a circuit outside the tolerance is flagged and left unadjusted" {
  error = each(11, -11)
  expect verdicts(circuit(error)) == [:flagged(error)]
  expect corrected(circuit(error)).all(height => height is none)
}

test "a circuit may close on another known point" {
  expect corrected([back("BM1", 1500), inter("A", 2000), fore("BM2", 2504)])
    == [20_000, 19_504, 19_000]
}

test "only a foresight on a known point closes a circuit" {
  expect verdicts([back("BM1", 1500), each(inter("BM2", 2500), fore("T1", 2500))]) == [:open]
}

test "each circuit is judged by itself" {
  expect verdicts(circuit(30) + circuit(0)[..4] + circuit(-4))
    == [:flagged(30), :open, :adjusted(Adjustment { error: -4, positions: 3 })]
}

test "a circuit that's broken in the middle is open, though the book ends on a known point" {
  var readings = circuit(0)
  readings[3].point = "T9"
  expect verdicts(readings) == [:open] and corrected(readings).all(height => height is none)
}

// Two positions from BM1 and back to it, by way of the peg P, which is measured at 19.600.
fn fixing(error: Int) -> List<Reading> {
  [back("BM1", 1500), peg("P", 1900), back("P", 1900), fore("BM1", 1500 - error)]
}

test "a later circuit starts from a peg's corrected height, and closes on it" {
  expect corrected(fixing(6) + [back("P", 1000), inter("A", 1200), fore("P", 998)])
    == [20_000, 19_597, 19_597, 20_000, 19_597, 19_395, 19_597]
}

test "a circuit can't close on a peg of its own" {
  readings: List<Reading> = [back("BM1", 1500), peg("P", 1900), back("P", 1000), fore("P", 1000)]
  expect verdicts(readings) == [:open]
  expect verdicts(readings + fixing(3)[2..]) == [:adjusted(Adjustment { error: 3, positions: 3 })]
}

test "a peg is an ordinary point above its row" {
  expect corrected([back("P", 1000), fore("BM1", 600)] + fixing(0))[..2] == [none, none]
  expect verdicts([back("BM1", 1500), fore("P", 1900)] + fixing(0))[0] == :open
}

test "nothing rests on a peg whose circuit is open, flagged or without heights" {
  above = each(fixing(11), copy fixing(0)[..3], copy fixing(0)[1..])
  readings = above + [back("P", 1000), fore("BM1", 600), back("BM1", 1500), fore("P", 1900)]
  expect corrected(readings).all(height => height is none) and verdicts(readings).last() == :open
}

test "a peg may be higher than a height that can be typed" {
  far = 1_000_000_000
  readings: List<Reading> = [back("BM1", far), peg("P", -far), back("P", -far), fore("BM1", far)]
  expect corrected(readings + [back("P", 1), fore("P", 1)]).last() == 2 * far + 20_000
}

// A survey of made-up ground, in which the closing reading alone is off.
data Setup { telescope: i16, grounds: List<i16>, turning_point: i16 }

test "a survey finds the true ground, to within its error" (setups: List<Setup>, error: i8) {
  var readings = List<Reading>(), truth = List<Int>(), point: Name = "BM1", ground = 20_000
  for index, setup in setups {
    telescope = 20_000 + Int(setup.telescope)
    readings.push(back(point, telescope - ground))
    truth.push(ground)
    for height in setup.grounds {
      readings.push(inter("A", telescope - height))
      truth.push(height)
    }

    is_last = index == setups.size - 1
    point = if is_last { "BM2" } else { "T{index}" }
    ground = if is_last { 19_000 } else { setup.turning_point }
    readings.push(fore(point, telescope - ground - if is_last { Int(error) } else { 0 }))
    truth.push(ground)
  }

  for row, height in corrected(readings) {
    expect (height is some(found) and (found - truth[row]).abs() <= Int(error).abs())
      == (Int(error).abs() <= 10)
  }
}
