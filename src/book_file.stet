// Loads and saves a book as JSON.
import cores
import file_details
import io
import json
import sha256 { sha256 }
import ./book { Book }
import ./pegs

pub type BookFile {
  // The hashes of what the file may hold if nobody else has touched it. A save that fails may still
  // have replaced it, so then there are several.
  expected: Set<[u8; 32]>,
}

pub type ChangedElsewhere {}

ChangedElsewhere is Shown {
  fn text(self) -> LogLine { "another program has changed the file" }
}

pub fn encode(book: Book) -> Text { json.pretty(json.encode(book)) + "\n" }

// A file may have been written by hand, so its names are cleaned.
fn decode(contents: [u8]) -> Book {
  var book = json.decode_saved<Book>(contents)
  book.clean_names()
  book
}

// A missing file is an empty book. A damaged one is a failure, so that it's never saved over.
pub fn open(path: Path) -> (BookFile, Book) {
  claim never uses files except [files.read]
  claim if succeeds { pegs.are_sound(result.1) }

  contents = io.read(path) catch io.Error { reason: :missing, .. } {
    return (BookFile { expected: Set() }, Book {})
  }

  book = decode(contents)
  pegs.check_book(book)
  (BookFile { expected: Set.of([sha256(contents)]) }, book)
}

// Refuses to replace what someone else has saved since, such as a second copy of this program.
pub fn BookFile.save(edit self, path: Path, book: Book) {
  contents = encode(book).into_bytes()
  hash = sha256(contents)
  @expected.add(hash)

  // Other threads wait for the disk, or else the screen would have to.
  cores.without_blocking(() => io.update(path, wait: 2s, found => {
    if found is some(current) and not @expected.has(sha256(current)) { fail ChangedElsewhere {} }
    contents
  }))

  @expected = Set.of([hash])
}

// For a book that's been saved, in case the file has been removed or replaced since. It's saved
// again if the file is missing, and a file that has anything else is a failure.
pub fn BookFile.confirm(edit self, path: Path, book: Book) {
  claim if succeeds {
    (any BookFile.save(_, to, saved) returned _ { to.bytes == path.bytes and saved == book })
      or any read_patiently(from) returned contents {
        from.bytes == path.bytes and opens_as(contents, book)
      }
  }

  // Only a missing file is written.
  claim never uses files except [files.read, BookFile.save]
  claim before BookFile.save(_, _, _) { read_patiently failed io.Error { reason: :missing, .. } }

  contents = read_patiently(path) catch io.Error { reason: :missing, .. } {
    return @save(path, book)
  }

  if not opens_as(contents, book) { fail ChangedElsewhere {} }
}

// Waits for a disk that hangs, as a save does and `io.read` doesn't, but not for a pipe's writer.
fn read_patiently(path: Path) -> List<u8> {
  cores.without_blocking(() => file_details.open_regular_file(path).read_all())
}

// The same book can be written in other ways, as by an editor that indents it afresh.
fn opens_as(contents: [u8], book: Book) -> Bool {
  found = decode(contents) catch _ { return false }
  found == book
}
