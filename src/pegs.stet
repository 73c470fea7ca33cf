// Which rows are marked as pegs, and which may be. A peg's height is worked out in sheet.
import system
import ./book { Book, Change, Name, Reading }

pub type BadPeg =
  | not_foresight(point: Name, row: Size)
  | also_known(point: Name)
  | marked_twice(point: Name, first_row: Size)

pub fn BadPeg.reason(self) -> Text {
  match self {
    :not_foresight(point, row) => "{point} can't be a peg in row {row + 1}: only a foresight can."
    :also_known(point) => "{point} can't be both a known point and a peg."
    :marked_twice(point, row) => "{point} can't be a peg twice: it's marked in row {row + 1}."
  }
}

BadPeg is Shown {
  fn text(self) -> LogLine { system.unquoted_line(@reason()) }
}

// Only a foresight is marked, and no name is both known and marked, or is marked in two rows.
pub spec fn are_sound(book: Book) -> Bool {
  every row, reading in book.readings {
    if reading.is_peg {
      reading.sight is :foresight
        and not book.known_heights.has(reading.point)
        and every other_row, other in book.readings {
          if other.is_peg and other.point == reading.point { other_row == row }
        }
    }
  }
}

// The row that each peg is marked in.
pub type PegRows = Map<Name, Size>

pub fn rows_in(book: Book) -> PegRows {
  claim are_rows_of(book, result)

  var found = PegRows()
  for row, reading in book.readings {
    if reading.is_peg and not found.has(reading.point) { found[reading.point] = row }
  }

  found
}

pub spec fn are_rows_of(book: Book, rows: PegRows) -> Bool {
  (every reading in book.readings {
    if reading.is_peg { rows.has(reading.point) }
  })
    and every point, row in rows {
      book.readings.get(row) is some(reading) and reading.is_peg and reading.point == point
    }
}

// For a book from a file, which may have been written by hand.
pub fn check_book(book: Book) {
  claim succeeds == are_sound(book)

  rows = rows_in(book)
  for row, reading in book.readings {
    if reading.is_peg { check_mark(book, row, reading, rows[reading.point]) }
  }
}

// Refuses a change that would leave the marks unsound.
pub fn check_change(book: Book, change: Change) {
  require book.can_apply(change)
  claim if are_sound(book) { succeeds == are_sound(book.after(change)) }

  match change {
    :insert(row, reading) if reading.is_peg => {
      if row_of(book, reading.point) is some(other) {
        fail BadPeg.marked_twice(reading.point, other)
      }

      check_mark(book, row, reading, row)
    }
    :replace(row, reading) if reading.is_peg =>
      check_mark(book, row, reading, row_of(book, reading.point) else row)
    :set_known_height(point, some(_)) if row_of(book, point) is not none =>
      fail BadPeg.also_known(point)
    :insert(_, _) | :replace(_, _) | :remove(_) | :set_known_height(_, _) | :set_tolerance(_) => {}
  }
}

fn row_of(book: Book, point: Name) -> Size? {
  book.readings.find_where(reading => reading.is_peg and reading.point == point)
}

// `first_row` is where the point is marked already, or else `row` itself.
fn check_mark(book: Book, row: Size, reading: Reading, first_row: Size) {
  if reading.sight is not :foresight { fail BadPeg.not_foresight(reading.point, row) }
  if book.known_heights.has(reading.point) { fail BadPeg.also_known(reading.point) }
  if first_row != row { fail BadPeg.marked_twice(reading.point, first_row) }
}
