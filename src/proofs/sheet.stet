// Why `work_out` keeps its rules. What it adds never changes what was known in a row above.
part of sheet

// These lines are right, and nothing below belongs to their last circuit.
spec fn is_finished(book: Book, peg_rows: PegRows, lines: [Line?]) -> Bool {
  lines.size <= book.readings.size
    and (every row in 0..lines.size { is_right(book, peg_rows, lines, row) })
    and goes_no_further(book, peg_rows, lines, lines.size, level_in(lines, lines.size - 1))
}

spec fn is_right(book: Book, peg_rows: PegRows, lines: [Line?], row: Int) -> Bool {
  if not (0 <= row < lines.size <= book.readings.size) { return false }
  known = known_height(book, peg_rows, lines, row)
  levels.is_leveled(book, row, known, level_in(lines, row - 1), level_in(lines, row))
    and is_worked_out(book, peg_rows, lines, row)
    and does_no_harm(book, row, known, lines[row])
}

// These levels are the start of one circuit, just below those lines.
spec fn follows_on(book: Book, peg_rows: PegRows, lines: [Line?], circuit: [Level]) -> Bool {
  lines.size + circuit.size <= book.readings.size and every at, level in circuit {
    row = lines.size + at
    known = known_height(book, peg_rows, lines, row)
    levels.is_leveled(book, row, known, if at > 0 { circuit[at - 1] } else { none }, level)
      and (at == 0 or not levels.starts_circuit(book.readings[row], known))
      and 1 <= level.position <= circuit[circuit.size - 1].position
  }
}

// The row doesn't carry on from the level above it.
spec fn goes_no_further(
  book: Book,
  peg_rows: PegRows,
  lines: [Line?],
  row: Int,
  above: Level?,
) -> Bool {
  reading = book.readings.get(row) else return true
  known = known_height(book, peg_rows, lines, row)
  levels.starts_circuit(reading, known) or levels.is_leveled(book, row, known, above, none)
}

spec fn is_added(
  book: Book,
  peg_rows: PegRows,
  above: [Line?],
  circuit: [Level],
  lines: [Line?],
) -> Bool {
  last = circuit.last() else return false
  if lines.size != above.size + circuit.size or lines.size > book.readings.size { return false }
  last_row = lines.size - 1
  some(end) = lines[last_row] else return false
  above.is_prefix_of(lines)
    and is_verdict(book, last_row, known_height(book, peg_rows, above, last_row), last, end.closure)
    and every row in above.size..lines.size {
      is_line(book, row, circuit[row - above.size], end.closure, last_row, lines[row])
    }
}

spec fn is_verdict(book: Book, row: Int, known: Int?, level: Level, verdict: Closure) -> Bool {
  if book.readings.get(row)?.sight != :foresight { return verdict is :open }
  height = known else return verdict is :open
  error = level.ground - height
  if error.abs() > book.tolerance { return verdict is :flagged(shown) and shown == error }
  verdict is :adjusted(adjustment)
    and adjustment.error == error
    and adjustment.positions == level.position
}

spec fn is_line(
  book: Book,
  row: Int,
  level: Level,
  verdict: Closure,
  last_row: Int,
  worked: Line?,
) -> Bool {
  line = worked else return false
  reading = book.readings.get(row) else return false
  if line.level != level or line.closure != verdict or line.last_row != last_row { return false }
  :adjusted(adjustment) = verdict else return line.corrected is none
  height = line.corrected else return false
  from = if reading.sight is :backsight { level.position - 1 } else { level.position }
  height == level.ground + closure.exact_correction(adjustment, from)
    and (height - level.ground).abs() <= adjustment.error.abs()
    and (from != 0 or height == level.ground)
    and (from != adjustment.positions or height == level.ground - adjustment.error)
}

proof fn gap_is_finished(book: Book, peg_rows: PegRows, above: [Line?], lines: [Line?]) {
  require is_finished(book, peg_rows, above) and above.size < book.readings.size
  require known_height(book, peg_rows, above, above.size) is none
    or book.readings[above.size].sight is not :backsight
  require lines == above + [none]
  claim is_finished(book, peg_rows, lines)
}

proof fn circuit_is_finished(
  book: Book,
  peg_rows: PegRows,
  above: [Line?],
  circuit: [Level],
  lines: [Line?],
) {
  require is_finished(book, peg_rows, above) and follows_on(book, peg_rows, above, circuit)
  require goes_no_further(book, peg_rows, above, lines.size, circuit.last())
  require is_added(book, peg_rows, above, circuit, lines)
  claim is_finished(book, peg_rows, lines)

  // The circuit's own pegs only count below its end.
  prove every row in 0..lines.size {
    known_height(book, peg_rows, lines, row) == known_height(book, peg_rows, above, row)
  }

  prove every row in above.size..lines.size { is_right(book, peg_rows, lines, row) } by {
    spec at = row - above.size
    spec known = known_height(book, peg_rows, lines, row)

    // A foresight on a known point ends its circuit, since a backsight on it would start another.
    prove if row + 1 < lines.size {
      level_in(lines, row + 1) == circuit[at + 1]
        and not levels.starts_circuit(
          book.readings[row + 1],
          known_height(book, peg_rows, above, row + 1),
        )
        and not (book.readings[row].sight is :foresight and known is not none)
    }
  }
}
