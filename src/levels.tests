import ./samples { back, book_of, fore, inter }
import ./survey { Survey }

fn levels(book: Book) -> List<Level?> { Survey.new(book).lines.map(line => line?.level) }

fn gap_in(book: Book, row: Size) -> Gap? { gap_at(book, row, Survey.new(book).known_height(row)) }

fn grounds(readings: List<Reading>) -> List<Int?> {
  levels(book_of(readings)).map(level => level?.ground)
}

test "a backsight gives the telescope's height, and later readings give the ground's" {
  book = book_of([back("BM1", 1500), inter("A", 2100), fore("T1", 900), back("T1", 1200)])
  expect levels(book) == [
    Level { position: 1, telescope: 21_500, ground: 20_000 },
    Level { position: 1, telescope: 21_500, ground: 19_400 },
    Level { position: 1, telescope: 21_500, ground: 20_600 },
    Level { position: 2, telescope: 21_800, ground: 20_600 },
  ]
}

test "a staff that's held upside down reads negative, and its point is above the telescope" {
  expect grounds([back("BM1", 1500), inter("Lintel", -800)]) == [20_000, 22_300]
}

test "a new circuit starts from the known height, and not from the last one's error" {
  expect grounds([back("BM1", 1500), fore("BM2", 2493), back("BM2", 1000)])
    == [20_000, 19_007, 19_000]
}

test "there are no heights from a backsight on the wrong point until the next known one" {
  readings: List<Reading> = [
    back("BM1", 1500),
    fore("T1", 900),
    back("T2", 1200),
    fore("T3", 1000),
    back("BM2", 700),
  ]
  expect grounds(readings) == [20_000, 20_600, none, none, 19_000]
  expect gap_in(book_of(readings), 2) == :unknown_point and gap_in(book_of(readings), 3) is none
}

test "a reading with no backsight before it has no height" {
  expect grounds([inter("BM1", 900)]) == [none]
  readings: List<Reading> = [back("BM1", 1500), fore("T1", 900), fore("T2", 800)]
  expect grounds(readings) == [20_000, 20_600, none]
  expect gap_in(book_of(readings), 2) == :no_backsight
}
