// A book together with its worked-out lines, so that drawing the screen doesn't work them out
// again.
import ./book { Book }
import ./sheet { Line }

pub type Survey { pub readonly book: Book, pub readonly lines: List<Line?> }
  // The heights are never stale.
  claim @lines == sheet.work_out(@book)

pub fn Survey.new(take book: Book) -> Survey {
  lines = sheet.work_out(book)
  Survey { book, lines }
}

pub fn Survey.flagged_circuits(self) -> Size {
  @lines.count(worked => worked is some(line) and line.ends_circuit and line.closure is :flagged(_))
}
