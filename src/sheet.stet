// Works out the whole table: each reading's height, how its circuit closed, and its corrected
// height.
part proofs/sheet

import ./book { Book, Sight }
import ./closure { Closure }
import ./levels { Level }
import ./pegs { PegRows }

pub data Line {
  level: Level,
  closure: Closure,  // of the circuit that the reading belongs to
  last_row: Size,    // of that circuit
  corrected: Int?,   // none unless the circuit was adjusted
}

// The height that this row's point is known to have there. A peg only has one below the end of its
// own circuit, so `lines` needn't go any further than the circuits above this row.
pub fn known_height(book: Book, peg_rows: PegRows, lines: [Line?], row: Size) -> Int? {
  require row < book.readings.size

  point = book.readings[row].point
  if book.known_heights.get(point) is some(height) { return height }
  some(some(peg)) = lines.get(try peg_rows.get(point)) else return none
  if peg.last_row < row { peg.corrected } else { none }
}

// Gives each reading its line, or none if it has no height.
pub fn work_out(book: Book, peg_rows: PegRows) -> List<Line?> {
  claim result.size == book.readings.size
  claim every row in 0..result.size {
    levels.is_leveled(
      book,
      row,
      known_height(book, peg_rows, result, row),
      level_in(result, row - 1),
      level_in(result, row),
    )
  }

  claim every row in 0..result.size { is_worked_out(book, peg_rows, result, row) }
  claim every row in 0..result.size {
    does_no_harm(book, row, known_height(book, peg_rows, result, row), result[row])
  }

  // The table says what's wrong wherever the heights stop, and never under a row that has one.
  claim every row, line in result {
    gap = levels.gap_at(book, row, known_height(book, peg_rows, result, row))
    if line is not none {
      gap is none
    } else {
      gap is not none or (row > 0 and result[row - 1] is none)
    }
  }

  // Each circuit is finished before the next is begun, since that may rest on its pegs.
  var lines = List<Line?>()
  while lines.size < book.readings.size {
    // A circuit that's added changes nothing above it.
    invariant is_finished(book, peg_rows, lines)

    spec above = lines
    circuit = next_circuit(book, peg_rows, lines)
    if circuit.is_empty() {
      lines.push(none)
      proof gap_is_finished(book, peg_rows, above, lines)
    } else {
      add_circuit(book, peg_rows, circuit, edit lines)
      proof circuit_is_finished(book, peg_rows, above, circuit, lines)
    }
  }

  lines
}

// The levels of the circuit that starts just below these lines. It's empty if none starts there.
fn next_circuit(book: Book, peg_rows: PegRows, lines: [Line?]) -> List<Level> {
  require lines.size <= book.readings.size
  claim follows_on(book, peg_rows, lines, result)
  claim goes_no_further(book, peg_rows, lines, lines.size + result.size, result.last())
  claim if result.is_empty() and book.readings.get(lines.size) is some(reading) {
    not levels.starts_circuit(reading, known_height(book, peg_rows, lines, lines.size))
  }

  var circuit = List<Level>()
  for row in lines.size..book.readings.size {
    known = known_height(book, peg_rows, lines, row)
    if row > lines.size and levels.starts_circuit(book.readings[row], known) { break }
    circuit.push(levels.level_at(book, row, known, circuit.last()) else break)
  }

  circuit
}

// A circuit is judged at its last reading, and all its lines share the verdict.
fn add_circuit(book: Book, peg_rows: PegRows, circuit: [Level], edit lines: List<Line?>) {
  require not circuit.is_empty()
  claim is_added(book, peg_rows, old lines, circuit, lines)

  last_row = lines.size + circuit.size - 1
  known = known_height(book, peg_rows, lines, last_row)
  verdict = closure_at(book, last_row, known, circuit[circuit.size - 1])
  for at, level in circuit {
    invariant lines.size == (old lines).size + at and (old lines).is_prefix_of(lines)
    invariant every row in (old lines).size..lines.size {
      is_line(book, row, circuit[row - (old lines).size], verdict, last_row, lines[row])
    }

    corrected = corrected_height(book.readings[lines.size].sight, level, verdict)
    lines.push(Line { level, closure: verdict, last_row, corrected })
  }
}

fn closure_at(book: Book, row: Size, known: Int?, level: Level) -> Closure {
  if book.readings[row].sight is not :foresight { return :open }
  closure.judge(level.ground - (known else return :open), level.position, book.tolerance)
}

fn corrected_height(sight: Sight, level: Level, verdict: Closure) -> Int? {
  :adjusted(adjustment) = verdict else return none

  // A backsight's point was measured from the position before, and takes that one's correction.
  measured_from = if sight is :backsight { level.position - 1 } else { level.position }
  level.ground + adjustment.correction_at(measured_from)
}

spec fn level_in(lines: [Line?], row: Int) -> Level? {
  if lines.get(row) is some(some(line)) { line.level } else { none }
}

// The rules for one row. All of a circuit's readings share the verdict on its last one.
spec fn is_worked_out(book: Book, peg_rows: PegRows, lines: [Line?], row: Int) -> Bool {
  some(some(line)) = lines.get(row) else return true
  reading = book.readings.get(row) else return false
  position = line.level.position
  has_right_closure = if lines.get(row + 1) is some(some(next))
      and book.readings.get(row + 1) is some(later)
      and not (later.sight is :backsight
        and known_height(book, peg_rows, lines, row + 1) is not none) {
    line.last_row > row and line.last_row == next.last_row and line.closure == next.closure
  } else if reading.sight is :foresight and known_height(book, peg_rows, lines, row) is not none {
    line.last_row == row and line.closure is not :open
  } else {
    line.last_row == row and line.closure is :open
  }

  has_right_closure and match line.closure {
    :open | :flagged(_) => line.corrected is none
    :adjusted(adjustment) => position <= adjustment.positions
      and line.corrected is some(height)
      and height
        == line.level.ground + closure.exact_correction(
          adjustment,
          if reading.sight is :backsight { position - 1 } else { position },
        )
  }
}

// What a surveyor would check on the finished page, however it was worked out.
spec fn does_no_harm(book: Book, row: Int, known_there: Int?, worked: Line?) -> Bool {
  line = worked else return true
  reading = book.readings.get(row) else return false
  if line.closure is :adjusted(adjustment) and adjustment.error.abs() > book.tolerance {
    return false
  }

  if line.corrected is some(height) and (height - line.level.ground).abs() > book.tolerance {
    return false
  }

  known = known_there else return true
  error = line.level.ground - known
  match reading.sight {
    :backsight => line.corrected is none or line.corrected == known
    :intermediate => true
    :foresight if error.abs() > book.tolerance =>
      line.closure is :flagged(shown) and shown == error and line.corrected is none
    :foresight => line.corrected == known
      and line.closure is :adjusted(adjustment)
      and adjustment.error == error
      and adjustment.positions == line.level.position
  }
}
