// A book together with its worked-out lines, so that drawing the screen doesn't work them out
// again.
import ./book { Book }
import ./pegs { PegRows }
import ./sheet { Line }

pub type Survey { pub readonly book: Book, peg_rows: PegRows, pub readonly lines: List<Line?> }
  // The heights are never stale.
  claim pegs.are_rows_of(@book, @peg_rows)
  claim @lines == sheet.work_out(@book, @peg_rows)
  claim @lines.size == @book.readings.size

  // No circuit vouches for itself, or rests on one that's open or flagged.
  claim every row in 0..@lines.size { rests_on_firm_ground(@book, @lines, row) }

pub fn Survey.new(take book: Book) -> Survey {
  peg_rows = pegs.rows_in(book)
  lines = sheet.work_out(book, peg_rows)
  Survey { book, peg_rows, lines }
}

// The height of this row's point, if it counts as known there.
pub fn Survey.known_height(self, row: Size) -> Int? {
  require row < @book.readings.size
  claim if not @book.readings.any(
    other => other.is_peg and other.point == @book.readings[row].point
  ) {
    result == @book.known_heights.get(@book.readings[row].point)
  }

  // A peg has its row's corrected height below the end of that row's circuit, and otherwise none.
  claim every marked_row, marked in @book.readings {
    if pegs.are_sound(@book) and marked.is_peg and marked.point == @book.readings[row].point {
      result
        == if @lines[marked_row] is some(peg) and peg.last_row < row { peg.corrected } else { none }
    }
  }

  sheet.known_height(@book, @peg_rows, @lines, row)
}

// The earlier row in which this row's point is marked as a peg.
pub fn Survey.peg_above(self, row: Size) -> Size? {
  require row < @book.readings.size

  peg_row = try @peg_rows.get(@book.readings[row].point)
  if peg_row < row { peg_row } else { none }
}

pub fn Survey.flagged_circuits(self) -> Size {
  var count = 0
  for row, worked in @lines {
    if worked is some(line) and line.last_row == row and line.closure is :flagged(_) { count += 1 }
  }

  count
}

// An intermediate sight on a known point is a check. Returns how far above the known height it has
// come out, if that's beyond the tolerance either way.
pub fn Survey.failed_check(self, row: Size) -> Int? {
  require row < @book.readings.size
  claim if @book.readings[row].sight is :intermediate
      and @known_height(row) is some(known)
      and @lines[row] is some(line) {
    height = line.corrected else line.level.ground
    if known - @book.tolerance <= height <= known + @book.tolerance {
      result is none
    } else {
      result is some(miss) and known + miss == height
    }
  } else {
    result is none
  }

  // No correction hides a blunder, or casts doubt on a sight that was measured exactly.
  claim if @book.readings[row].sight is :intermediate
      and @known_height(row) is some(known)
      and @lines[row] is some(line) {
    if result is none {
      (line.level.ground - known).abs() <= 2 * @book.tolerance
    } else {
      line.level.ground != known
    }
  }

  if @book.readings[row].sight is not :intermediate { return none }
  known = try @known_height(row)
  line = try @lines[row]
  miss = (line.corrected else line.level.ground) - known
  if miss.abs() > @book.tolerance { miss } else { none }
}

// Whoever asks what a circuit starts or closes on finds a known point, or else a peg in an earlier
// circuit that was adjusted.
spec fn rests_on_firm_ground(book: Book, lines: [Line?], row: Int) -> Bool {
  some(some(line)) = lines.get(row) else return true
  is_first = not (lines.get(row - 1) is some(some(above)) and above.last_row == line.last_row)
  if is_first and not is_firm(book, lines, row, line.level.ground) { return false }
  line.last_row != row or match line.closure {
    :adjusted(adjustment) => is_firm(book, lines, row, line.level.ground - adjustment.error)
    :flagged(error) => is_firm(book, lines, row, line.level.ground - error)
    :open => true
  }
}

spec fn is_firm(book: Book, lines: [Line?], row: Int, height: Int) -> Bool {
  reading = book.readings.get(row) else return false
  if book.known_heights.get(reading.point) is some(known) { return height == known }
  any marked_row, marked in book.readings {
    marked.is_peg
      and marked.point == reading.point
      and lines.get(marked_row) is some(some(peg))
      and peg.closure is :adjusted(_)
      and marked_row <= peg.last_row < row
      and peg.corrected is some(corrected)
      and corrected == height
  }
}
