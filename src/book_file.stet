// Loads and saves a book as JSON.
import io
import json
import ./book { Book }

pub type BookFile {
  // What the file may hold if nobody else has touched it. A save that fails may still have
  // replaced it, so then there are two.
  expected: Frozen<List<List<u8>>>,
}

pub type ChangedElsewhere {}

ChangedElsewhere is Shown {
  fn text(self) -> LogLine { "another program has changed the file" }
}

pub fn encode(book: Book) -> Text { json.pretty(json.encode(book)) + "\n" }

// A missing file is an empty book. A damaged one is a failure, so that it's never saved over.
pub fn open(path: Path) -> (BookFile, Book) {
  claim never uses files except [files.read]

  contents = io.read(path) catch io.Error { reason: :missing, .. } {
    return (BookFile { expected: Frozen.of([]) }, Book {})
  }

  book = json.decode_saved<Book>(contents)
  (BookFile { expected: Frozen.of([contents]) }, book)
}

// Refuses to replace what someone else has saved since, such as a second copy of this program.
pub fn BookFile.save(edit self, path: Path, book: Book) {
  contents = encode(book).into_bytes()
  io.update(path, wait: 2s, found => {
    var possible: List<List<u8>> = [contents]
    if found is some(current) {
      if not @expected.any(ours => ours == current) { fail ChangedElsewhere {} }
      possible.push(current)
    }

    @expected = Frozen.of(possible)
    contents
  })

  @expected = Frozen.of([contents])
}
