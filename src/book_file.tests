import system { FakeDisk }
import ./samples { back, book_of, fore, on_bed, peg }

with Fs, Disk, FileInfo, FileControl = FakeDisk.new()

const path: Path = "book.json"

test "a missing file is an empty book, and opening it writes nothing" {
  expect open(path).1 == Book {} and Fs.files.is_empty()
}

fn is_well_formed(book: Book) -> Bool {
  var cleaned = copy book
  cleaned.clean_names() catch _ { return false }
  pegs.check_book(book) catch _ { return false }
  cleaned == book
}

test "a book reads back as it was saved" (first: Book, second: Book) {
  run_as_written()
  var file = open(path).0
  for saved in [first, second] {
    file.save(path, saved)
    expect json.decode_saved<Book>(Fs.files["book.json"]) == saved

    // A generated book may have names or marks that the program would never have saved.
    if is_well_formed(saved) { expect open(path).1 == saved }
  }
}

test "the file names its units" {
  expect json.encode(book_of([on_bed("East", 5000, 2100)]))
    == `{"tolerance_mm":10,"known_heights_mm":{"BM1":20000,"BM2":19000},"readings":[`
      + `{"sight":"intermediate","point":"Bed","staff_mm":2100,`
      + `"station":{"channel":"East","distance_mm":5000}}]}`
}

test "only a marked reading has anything in the file about pegs" {
  expect json.encode([peg("P1", 0), fore("P2", 0)])
    == `[{"sight":"foresight","point":"P1","staff_mm":0,"peg":true},`
      + `{"sight":"foresight","point":"P2","staff_mm":0}]`
}

test "a file that isn't a valid book is refused" {
  contents = each(
    "",
    "shopping list",
    `{"name":"another program's"}`,
    `{"tolerance_mm":-1}`,
    `{"known_heights_mm":{"BM1":1,"BM1":2}}`,
    `{"readings":[{"sight":"backsight","point":"","staff_mm":1}]}`,
    `{"readings":[{"sight":"backsight","point":"A","staff_mm":1.5}]}`,
  )
  Fs.files["book.json"] = copy contents.bytes
  expect open(path) fails json.Error { .. }
}

test "a file that can't be read isn't taken for an empty book" {
  Fs.files["book.json"] = encode(book_of([])).into_bytes()
  Fs.denied.push("book.json")
  expect open(path) fails io.Error { reason: :denied, .. }
}

test "a length in the file stops at 1,000 km too" {
  contents = each(
    `{"known_heights_mm":{"BM1":1000000001}}`,
    `{"readings":[{"sight":"backsight","point":"A","staff_mm":-1000000001}]}`,
  )
  Fs.files["book.json"] = copy contents.bytes
  expect open(path) fails json.Error { .. }
}

test "a save doesn't replace an earlier version that someone has put back" {
  var file = open(path).0
  file.save(path, book_of([]))
  file.save(path, book_of([back("BM1", 1)]))
  Fs.files["book.json"] = encode(book_of([])).into_bytes()
  expect file.save(path, book_of([back("BM1", 2)])) fails ChangedElsewhere {}
}

test "a save doesn't replace what another copy has saved" {
  var ours = open(path).0, theirs = open(path).0
  theirs.save(path, book_of([back("BM1", 1)]))
  expect ours.save(path, book_of([])) fails ChangedElsewhere {}
  expect open(path).1 == book_of([back("BM1", 1)])
}

test "a failing disk leaves a whole book, and saving works again afterward" {
  var file = open(path).0
  books = [
    book_of([]),
    book_of([back("BM1", 1)]),
    book_of([back("BM1", 2)]),
    book_of([back("BM1", 3)]),
  ]
  file.save(path, books[0])
  simulate(
    () => for changed in books[1..3] {
      file.save(path, changed) catch io.Error(_) {}
    }
  )
  expect books[..3].has(open(path).1)

  file.save(path, books[3])
  expect open(path).1 == books[3]
}
