// Runs whole copies of the program on a simulated machine, which has a card and a home folder.
import io
import json
import tasks
import unix { SignalKind }
import extra/tui
import server/scenarios {
  HostProcess, becomes_true, main_host, read_file, start_command, write_file,
}
import ./book { Book }
import ./book_file
import ./keyboard
import ./main

pub const book_path = "card/site.json"
pub const rescue_folder = "/home/ann/levelbook-rescue"

// The card has no book yet.
pub fn with_card(scene: fn()) {
  scenarios.run(main.main, autostart: false, settings: ["HOME=/home/ann"], () => {
    write_file("/home/ann/diary.txt", "Rain.")
    write_file("card/sketch.txt", "The east gate.")
    scene()
  })
}

pub fn with_book(book: Book, scene: fn()) {
  with_card(() => {
    write_book(book)
    scene()
  })
}

// Returns once the program has drawn its screen.
pub fn start(arguments: Str = book_path) -> HostProcess {
  program = start_command(arguments, has_terminal: true)
  press(program, "", "Level book")
  program
}

pub fn screen(program: HostProcess) -> Text {
  var pane = tui.Pane.new(80, 24, 0)
  _ = pane.push(program.terminal_output().bytes)
  pane.frame(0).text()
}

// Types the keys, and waits for the screen to show the text.
pub fn press(program: HostProcess, keys: Str, expected: Str) {
  program.type_text(keys)
  expect becomes_true(5s, () => screen(program).contains(expected))
}

// Types each group of keys by itself, at a person's pace.
pub fn type_slowly(program: HostProcess, groups: [Str]) {
  for keys in groups {
    program.type_text(keys)
    _ = tasks.sleep(300ms)
  }
}

// The exit code is for a book that's been saved.
pub table Stop | keys: Str       | signal: SignalKind? | exit_code: Int {
  quit         | "q"             | none                | 0
  ctrl_c       | keyboard.ctrl_c | none                | 130
  terminate    | ""              | :term               | 143
  interrupt    | ""              | :int                | 130
  hang_up      | ""              | :hup                | 129
  abort        | ""              | :quit               | 131
}

pub fn Stop.send_to(self, program: HostProcess) {
  if @signal is some(signal) { program.signal(signal) } else { program.type_text(@keys) }
}

pub fn has_printed(program: HostProcess, book: Book) -> Bool {
  program.terminal_output().contains(json.encode(book))
}

pub fn write_book(book: Book) { write_file(book_path, book_file.encode(book)) }

pub fn saved_book(path: Str = book_path) -> Book {
  json.decode<Book>(read_file(path) else panic("there's no {path}"))
}

// Where the copy of the card's book that has this number goes.
pub fn copy_path(number: Int) -> Text { "{rescue_folder}/{number}-site.json" }

pub fn all_files() -> Map<Text, List<u8>> { main_host().edit_disk(disk => copy disk.files) }

pub fn is_home_untouched() -> Bool {
  main_host().run_function(() => io.list_names("/home/ann")) == ["diary.txt"]
}

// How long each of the disk's operations takes.
pub type DiskDelay = Int where 0 <= it <= 2000

pub fn slow_disk(delay: DiskDelay) {
  scenarios.set_disk_fault(:slow(Duration.from_ms(delay)), optional: true)
}
