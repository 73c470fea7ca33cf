// Works out the whole table: each reading's height, how its circuit closed, and its corrected
// height.
import ./book { Book }
import ./closure { Closure }
import ./levels { Level }

pub data Line {
  level: Level,
  closure: Closure,  // of the circuit that the reading belongs to
  ends_circuit: Bool,
  corrected: Int?,  // none unless the circuit was adjusted
}

// Gives each reading its line, or none if it has no height.
pub fn work_out(book: Book) -> List<Line?> {
  claim result.size == book.readings.size
  claim every row, line in result { line?.level == levels.levels(book)[row] }
  claim every row in 0..result.size { is_worked_out(book, result, row) }
  claim every row in 0..result.size { does_no_harm(book, row, result[row]) }

  found = levels.levels(book)
  var lines = List<Line?>.filled(found.size, none)

  // A circuit is judged at its last reading, so the verdict is passed from there up to its first.
  for row in reverse 0..found.size {
    invariant every at in 0..row { lines[at] is none }
    invariant every at in row..found.size { lines[at]?.level == found[at] }

    // A row's rules only look at the row below it, so the rows that are done stay right.
    invariant every at in row..found.size { is_worked_out(book, lines, at) }

    level = found[row] else continue
    below = if row + 1 < lines.size { lines[row + 1] } else { none }
    lines[row] = line_at(book, row, level, below)
  }

  lines
}

fn line_at(book: Book, row: Size, level: Level, below: Line?) -> Line {
  next = if below is not none and levels.starts_circuit(book, book.readings[row + 1]) {
    none
  } else {
    below
  }

  verdict = next?.closure else closure_at(book, row, level)

  // A backsight's point was measured from the position before, and takes that one's correction.
  measured_from = if book.readings[row].sight is :backsight {
    level.position - 1
  } else {
    level.position
  }

  corrected: Int? = match verdict {
    :adjusted(adjustment) => level.ground + adjustment.correction_at(measured_from)
    :open | :flagged(_) => none
  }

  Line { level, closure: verdict, ends_circuit: next is none, corrected }
}

// Judges the circuit whose last reading is in this row.
fn closure_at(book: Book, row: Size, level: Level) -> Closure {
  reading = book.readings[row]
  if reading.sight is not :foresight { return :open }
  known = book.known_heights.get(reading.point) else return :open
  closure.judge(level.ground - known, level.position, book.tolerance)
}

// The rules for one row. All of a circuit's readings share the verdict on its last one.
spec fn is_worked_out(book: Book, lines: [Line?], row: Int) -> Bool {
  some(some(line)) = lines.get(row) else return true
  reading = book.readings.get(row) else return false
  position = line.level.position
  has_right_closure = if lines.get(row + 1) is some(some(next))
      and book.readings.get(row + 1) is some(later)
      and not (later.sight is :backsight and book.known_heights.has(later.point)) {
    not line.ends_circuit and line.closure == next.closure
  } else if reading.sight is :foresight and book.known_heights.has(reading.point) {
    line.ends_circuit and line.closure is not :open
  } else {
    line.ends_circuit and line.closure is :open
  }

  has_right_closure and match line.closure {
    :open | :flagged(_) => line.corrected is none
    :adjusted(adjustment) => position <= adjustment.positions
      and line.corrected is some(height)
      and height
        == line.level.ground + closure.exact_correction(
          adjustment,
          if reading.sight is :backsight { position - 1 } else { position },
        )
  }
}

// What a surveyor would check on the finished page, however it was worked out.
spec fn does_no_harm(book: Book, row: Int, worked: Line?) -> Bool {
  line = worked else return true
  reading = book.readings.get(row) else return false
  if line.closure is :adjusted(adjustment) and adjustment.error.abs() > book.tolerance {
    return false
  }

  if line.corrected is some(height) and (height - line.level.ground).abs() > book.tolerance {
    return false
  }

  known = book.known_heights.get(reading.point) else return true
  error = line.level.ground - known
  match reading.sight {
    :backsight => line.corrected is none or line.corrected == known
    :intermediate => true
    :foresight if error.abs() > book.tolerance =>
      line.closure is :flagged(shown) and shown == error and line.corrected is none
    :foresight => line.corrected == known
      and line.closure is :adjusted(adjustment)
      and adjustment.error == error
      and adjustment.positions == line.level.position
  }
}
