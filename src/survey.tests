// Generated surveys with pegs, against a plain model and the rules that compare two books.
import random
import ./book { Name, Reading, Sight, Station }
import ./channel
import ./samples { book_of }

const ground: List<(Name, Int)> = [
  ("BM1", 20_000),
  ("BM2", 19_000),
  ("P", 19_600),
  ("Q", 19_610),
  ("R", 21_000),
  ("S", 18_250),
  ("T", 20_000),
  ("U", 17_900),
]

// Wanders among a few points, with small errors and the odd slip. It's made from a seed, since
// lists that are generated seldom get as far as one peg that rests on another.
fn wander(seed: u64) -> Book {
  var rng = random.new(seed), book = book_of([]), at: Size = 0, sight = Sight.backsight
  var fixed: List<Size> = [0, 1]  // the points that are known or marked
  book.tolerance = rng.below(16)
  for _ in 0..rng.below(60) {
    if sight is not :backsight or rng.below(10) == 0 { at = rng.below(ground.size) }
    may_have_closed = fixed.has(at) and book.readings.last()?.is_peg == false
    if sight is :backsight and may_have_closed { at = fixed[rng.below(fixed.size)] }
    (point, height) = ground[at]
    is_peg = sight is :foresight and not fixed.has(at) and rng.below(2) == 0
    if is_peg { fixed.push(at) }
    book.readings.push(Reading {
      sight,
      point,
      staff: 22_000 - height + rng.below(7) - 3,
      station: Station { channel: "East", distance: 1000 * at },
      is_peg,
    })

    sight = match rng.below(30) {
      0 => Sight.all[rng.below(3)]
      _ if sight is :foresight => :backsight
      1..=8 => :intermediate
      else => :foresight
    }
  }

  book
}

// `error` is only in the row that closes a circuit, and `miss` only in that of a check that fails.
data Worked { height: Int? = none, corrected: Int? = none, error: Int? = none, miss: Int? = none }

fn worked_out(book: Book) -> List<Worked> {
  survey = Survey.new(book)
  List.filled_by(book.readings.size, row => {
    line = survey.lines[row] else return Worked {}
    error: Int? = match line.closure {
      :flagged(error) if line.last_row == row => error
      :adjusted(adjustment) if line.last_row == row => adjustment.error
      else => none
    }

    Worked {
      height: line.level.ground,
      corrected: line.corrected,
      error,
      miss: survey.failed_check(row),
    }
  })
}

// Goes down the page as a surveyor would, who adds each peg to a list once it's corrected.
fn by_hand(book: Book) -> List<Worked> {
  var known = Map<Name, Int>(), rows = List<Worked>(), checks = List<(Size, Int)>()
  for point, height in book.known_heights { known[point] = height }

  // Each row of the circuit so far has the number of positions that it was measured through.
  var circuit = List<(Size, Int)>(), positions = 0, telescope: Int? = none
  var turning: (Name, Int)? = none
  for row, reading in book.readings {
    given = copy known.get(reading.point)
    var height: Int? = none
    if reading.sight is :backsight {
      if given is not none { (circuit, positions, height) = ([], 0, given) }
      if given is none and turning is some((point, at)) and point == reading.point { height = at }
      telescope = height.map(at => at + reading.staff)
      circuit.push((row, positions))
      positions += 1
    } else {
      height = telescope.map(at => at - reading.staff)
      circuit.push((row, positions))
    }

    rows.push(Worked { height })
    turning = none
    measured = height else continue
    if reading.sight is :intermediate and given is some(wanted) { checks.push((row, wanted)) }
    if reading.sight is not :foresight { continue }
    (telescope, turning) = (none, (reading.point, measured))

    error = measured - (given else continue)
    rows[row].error = error
    if error.abs() > book.tolerance { continue }
    for (at, through) in circuit {
      share = (F64(error * through) / F64(positions)).round().to_int() else panic("it's small")
      corrected = (rows[at].height else panic("a circuit has heights")) - share
      rows[at].corrected = corrected
      if book.readings[at].is_peg { known[book.readings[at].point] = corrected }
    }
  }

  for (row, wanted) in checks {
    miss = (rows[row].corrected else rows[row].height else panic("a check has a height")) - wanted
    if miss.abs() > book.tolerance { rows[row].miss = miss }
  }

  rows
}

test "a book with pegs works out as it would by hand" (seed: u64) {
  book = wander(seed)
  expect worked_out(book) == by_hand(book)
}

test "many of these books have a peg that rests on another" {
  deep = List.filled_by(100, seed => wander(u64(seed))).count(book => {
    survey = Survey.new(book)
    var is_from_peg = false
    for row, reading in book.readings {
      line = survey.lines[row] else continue
      if reading.sight is :backsight and line.level.position == 1 {
        is_from_peg = not book.known_heights.has(reading.point)
      }

      if is_from_peg and reading.is_peg and line.corrected is not none { return true }
    }

    false
  })

  expect deep >= 10
}

test "a mark changes nothing in its own circuit, or above it" (seed: u64) {
  marked = wander(seed)
  lines = Survey.new(marked).lines
  for row, reading in marked.readings {
    if not reading.is_peg { continue }
    var unmarked = marked
    unmarked.readings[row].is_peg = false
    end = (lines[row]?.last_row else row) + 1
    expect Survey.new(unmarked).lines[..end] == lines[..end]
  }
}

test "raising the known points raises every height, and changes no error, flag or flow" (
  seed: u64,
  rise: i16,
) {
  low = wander(seed)
  var high = low
  for point, height in low.known_heights { high.known_heights[point] = height + rise }
  expect worked_out(high) == worked_out(low).map(row => Worked {
    ..row,
    height: row.height.map(height => height + rise),
    corrected: row.corrected.map(height => height + rise),
  })

  (before, after) = (Survey.new(low), Survey.new(high))
  expect after.lines.map(line => line?.closure) == before.lines.map(line => line?.closure)
  expect channel.profile(after, "East").flow == channel.profile(before, "East").flow
  for row in 0..low.readings.size {
    expect channel.sides(after, row).map(sides => (sides.up_to.flow, sides.beyond.flow))
      == channel.sides(before, row).map(sides => (sides.up_to.flow, sides.beyond.flow))
  }
}
