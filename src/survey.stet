// A book together with its worked-out lines, so that drawing the screen doesn't work them out
// again.
import ./book { Book }
import ./sheet { Line }

pub type Survey { pub readonly book: Book, pub readonly lines: List<Line?> }
  // The heights are never stale.
  claim @lines == sheet.work_out(@book)

pub fn Survey.new(take book: Book) -> Survey {
  lines = sheet.work_out(book)
  Survey { book, lines }
}

pub fn Survey.flagged_circuits(self) -> Size {
  @lines.count(worked => worked is some(line) and line.ends_circuit and line.closure is :flagged(_))
}

// An intermediate sight on a known point is a check. Returns how far above the known height it has
// come out, if that's beyond the tolerance either way.
pub fn Survey.failed_check(self, row: Size) -> Int? {
  require row < @book.readings.size
  claim if @book.readings[row].sight is :intermediate
      and @book.known_heights.get(@book.readings[row].point) is some(known)
      and @lines[row] is some(line) {
    height = line.corrected else line.level.ground
    if known - @book.tolerance <= height <= known + @book.tolerance {
      result is none
    } else {
      result is some(miss) and known + miss == height
    }
  } else {
    result is none
  }

  // No correction hides a blunder, or casts doubt on a sight that was measured exactly.
  claim if @book.readings[row].sight is :intermediate
      and @book.known_heights.get(@book.readings[row].point) is some(known)
      and @lines[row] is some(line) {
    if result is none {
      (line.level.ground - known).abs() <= 2 * @book.tolerance
    } else {
      line.level.ground != known
    }
  }

  reading = @book.readings[row]
  if reading.sight is not :intermediate { return none }
  known = try @book.known_heights.get(reading.point)
  line = try @lines[row]
  miss = (line.corrected else line.level.ground) - known
  if miss.abs() > @book.tolerance { miss } else { none }
}
