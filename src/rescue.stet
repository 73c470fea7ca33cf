// Keeps a book that couldn't be saved in its own file, as a new file in the user's home folder.
import cores
import file_details
import io
import settings
import system
import ./book { Book }
import ./book_file

// The most that the usual disks allow in a file's name.
const max_name_bytes = 255

// Returns the copy's path, which for card/site.json ends in 1-site.json or the next free number.
pub fn save_copy(original: Path, book: Book) -> Path {
  // Neither of these replaces a file.
  claim never uses files except [file_details.make_folder, io.save_new]
  claim if succeeds {
    last io.save_new(path, contents) returned _
      and path.bytes == result.bytes
      and contents == book_file.encode(book).bytes
  }

  folder = settings.path("HOME/levelbook-rescue") else fail settings.invalid("HOME", "it isn't set")
  name = original.name().map(found => system.decode_file_name(found.bytes)) else "book.json"
  text = book_file.encode(book)

  // Other threads wait for the disk, so that Ctrl-C is still heard.
  cores.without_blocking(() => {
    // A home folder that's missing isn't ours to make.
    file_details.make_folder(folder, 0o777) catch io.Error { reason: :exists, .. } {}

    var number = 1
    loop {
      prefix = "{number}-"
      numbered = prefix + name.last_bytes(max_name_bytes - prefix.size)
      candidate: Path = "{folder}/{numbered}"
      io.save_new(candidate, text) catch io.Error { reason: :exists, .. } {
        number += 1
        continue
      }

      return candidate
    }
  })
}
