// A book together with its worked-out lines, so that drawing the screen doesn't work them out
// again.
import ./book { Book }
import ./pegs { PegRows }
import ./sheet { Line }

pub type Survey { pub readonly book: Book, peg_rows: PegRows, pub readonly lines: List<Line?> }
  // The heights are never stale.
  claim pegs.are_rows_of(@book, @peg_rows)
  claim @lines == sheet.work_out(@book, @peg_rows)

pub fn Survey.new(take book: Book) -> Survey {
  peg_rows = pegs.rows_in(book)
  lines = sheet.work_out(book, peg_rows)
  Survey { book, peg_rows, lines }
}

// The height of this row's point, if it counts as known there.
pub fn Survey.known_height(self, row: Size) -> Int? {
  require row < @book.readings.size

  sheet.known_height(@book, @peg_rows, @lines, row)
}

// The earlier row in which this row's point is marked as a peg.
pub fn Survey.peg_above(self, row: Size) -> Size? {
  require row < @book.readings.size

  peg_row = try @peg_rows.get(@book.readings[row].point)
  if peg_row < row { peg_row } else { none }
}

pub fn Survey.flagged_circuits(self) -> Size {
  var count = 0
  for row, worked in @lines {
    if worked is some(line) and line.last_row == row and line.closure is :flagged(_) { count += 1 }
  }

  count
}

// An intermediate sight on a known point is a check. Returns how far above the known height it has
// come out, if that's beyond the tolerance either way.
pub fn Survey.failed_check(self, row: Size) -> Int? {
  require row < @book.readings.size
  claim if @book.readings[row].sight is :intermediate
      and @known_height(row) is some(known)
      and @lines[row] is some(line) {
    height = line.corrected else line.level.ground
    if known - @book.tolerance <= height <= known + @book.tolerance {
      result is none
    } else {
      result is some(miss) and known + miss == height
    }
  } else {
    result is none
  }

  // No correction hides a blunder, or casts doubt on a sight that was measured exactly.
  claim if @book.readings[row].sight is :intermediate
      and @known_height(row) is some(known)
      and @lines[row] is some(line) {
    if result is none {
      (line.level.ground - known).abs() <= 2 * @book.tolerance
    } else {
      line.level.ground != known
    }
  }

  if @book.readings[row].sight is not :intermediate { return none }
  known = try @known_height(row)
  line = try @lines[row]
  miss = (line.corrected else line.level.ground) - known
  if miss.abs() > @book.tolerance { miss } else { none }
}
