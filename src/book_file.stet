// Loads and saves a book as JSON.
import cores
import io
import json
import sha256 { sha256 }
import ./book { Book }

pub type BookFile {
  // The hashes of what the file may hold if nobody else has touched it. A save that fails may still
  // have replaced it, so then there are several.
  expected: Set<[u8; 32]>,
}

pub type ChangedElsewhere {}

ChangedElsewhere is Shown {
  fn text(self) -> LogLine { "another program has changed the file" }
}

pub fn encode(book: Book) -> Text { json.pretty(json.encode(book)) + "\n" }

// A missing file is an empty book. A damaged one is a failure, so that it's never saved over.
pub fn open(path: Path) -> (BookFile, Book) {
  claim never uses files except [files.read]

  contents = io.read(path) catch io.Error { reason: :missing, .. } {
    return (BookFile { expected: Set() }, Book {})
  }

  book = json.decode_saved<Book>(contents)
  (BookFile { expected: Set.of([sha256(contents)]) }, book)
}

// Refuses to replace what someone else has saved since, such as a second copy of this program.
pub fn BookFile.save(edit self, path: Path, book: Book) {
  contents = encode(book).into_bytes()
  hash = sha256(contents)
  @expected.add(hash)

  // Other threads wait for the disk, or else the screen would have to.
  cores.without_blocking(() => io.update(path, wait: 2s, found => {
    if found is some(current) and not @expected.has(sha256(current)) { fail ChangedElsewhere {} }
    contents
  }))

  @expected = Set.of([hash])
}
