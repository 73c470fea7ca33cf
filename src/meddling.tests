// What someone else may do to the book's file, on the simulated machine.
import io
import json
import server/scenarios { main_host, write_file }
import ./book { Book }
import ./machine { book_path, write_book }
import ./samples { site }

// Each leaves the home folder working.
pub type Meddling =
  | put_back  // the book of `samples.site`
  | add_readings
  | respell
  | scribble
  | empty
  | deny
  | make_folder
  | remove_file
  | remove_folder
  | pull_card

// `shown` is the book that's on the screen. This takes the place of any earlier meddling.
pub fn Meddling.cause(self, shown: Book) {
  main_host().edit_disk(disk => disk.denied.clear())
  if self is not :deny | :pull_card { remove(book_path) }
  match self {
    :put_back => write_book(site())
    :add_readings => write_book(Book { ..shown, readings: shown.readings + site().readings })
    :respell => write_file(book_path, json.encode(shown).replace("BM1", " BM1"))
    :scribble => write_file(book_path, "Theirs.")
    :empty => write_file(book_path, "")
    :deny => main_host().edit_disk(disk => disk.denied.push(book_path))
    :make_folder => write_file("{book_path}/inside", "Theirs.")
    :remove_file => {}
    :remove_folder => remove("card")
    :pull_card => if has_card() { pull_card() }
  }
}

pub fn remove(path: Path) { main_host().run_function(() => io.remove_tree(path)) }

pub fn has_card() -> Bool { main_host().run_function(() => io.exists("card")) }

// The card's files are then in the folder "pulled".
pub fn pull_card() {
  remove("pulled")
  main_host().run_function(() => io.rename("card", "pulled"))
}

pub fn put_card_back() { main_host().run_function(() => io.rename("pulled", "card")) }
