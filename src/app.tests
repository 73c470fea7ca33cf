// Types whole commands into the screen, and follows them in a plain model of the book.
import ./book { Reading, Station }
import ./keyboard { clear, down, escape, up }
import ./lengths { Millimeters, short_meters }
import ./samples { book_of, channel_circuit, fore, peg }
import ./screens

// With so few names, commands often meet.
table Place | title: Str {
  benchmark | "BM1"
  lowercase | "bm1"
  spaced    | "Gate 2"
}

table Letter   | at_end: Str | above: Str | sight: Sight {
  backsight    | "b"         | "B"        | :backsight
  intermediate | "i"         | "I"        | :intermediate
  foresight    | "f"         | "F"        | :foresight
}

data Entry { point: Place, staff: Millimeters, station: (Place, Millimeters)? }

type Command =
  | add(Letter, Entry)
  | insert(Letter, Entry)
  | retype(Entry)
  | abandon(Entry)
  | delete
  | toggle_peg
  | set_known(Place, Millimeters)
  | forget_known(Place)
  | set_tolerance(u8)
  | undo
  | up
  | down

type Commands = List<Command> where it.size <= 12

// All of a reading's fields but for the last Enter, with stray spaces.
fn Entry.keys(self) -> Text {
  start = "{clear} {@point.title} \r{clear}{meters(@staff)} \r{clear}"
  (name, distance) = @station else return start
  "{start}{short_meters(distance)}\r{clear} {name.title}"
}

fn Entry.reading(self, sight: Sight) -> Reading {
  station = @station.map(((name, distance)) => Station { channel: name.title, distance })
  Reading { sight, point: @point.title, staff: @staff, station }
}

fn breaks_a_rule(book: Book) -> Bool {
  marked = book.readings.filter(reading => reading.is_peg)
  names = book.known_heights.keys() + marked.map(reading => reading.point)
  Set.of(names).size < names.size or marked.any(reading => reading.sight is not :foresight)
}

// An undo goes back to a whole copy of the book.
type Model { book: Book, earlier: List<Book> = [] }

// Carries the command out with this row selected, and returns the keys that ask for it.
fn Model.follow(edit self, command: Command, row: Size) -> Text {
  has_rows = not @book.readings.is_empty()
  var next = @book
  keys: Text = match command {
    :add(letter, entry) => {
      next.readings.push(entry.reading(letter.sight))
      "{letter.at_end}{entry.keys()}\r"
    }
    :insert(letter, entry) => {
      next.readings.insert(row, entry.reading(letter.sight))
      "{letter.above}{entry.keys()}\r"
    }
    :retype(entry) => {
      if not has_rows { return "e" }
      before = @book.readings[row]
      next.readings[row] = Reading { ..entry.reading(before.sight), is_peg: before.is_peg }
      "e{entry.keys()}\r"
    }
    :abandon(entry) => return "{if has_rows { "e" } else { "i" }}{entry.keys()}{escape}"
    :delete => {
      if not has_rows { return "d" }
      _ = next.readings.remove(row)
      "d"
    }
    :toggle_peg => {
      if not has_rows { return "p" }
      next.readings[row].is_peg = not next.readings[row].is_peg
      "p"
    }
    :set_known(point, height) => {
      next.known_heights[point.title] = height
      "k{point.title}\r{meters(height)}\r"
    }
    :forget_known(point) => {
      if next.known_heights.swap_remove(point.title) is none { return "k{point.title}\r\r{escape}" }
      "k{point.title}\r\r"
    }
    :set_tolerance(tolerance) => {
      next.tolerance = tolerance
      "t{tolerance}\r"
    }
    :undo => {
      if @earlier.pop() is some(before) { @book = before }
      return "u"
    }
    :up => return up
    :down => return down
  }

  // A dialog that's refused stays open.
  if breaks_a_rule(next) {
    return if command is :toggle_peg { keys } else { keys + escape }
  }

  @earlier.push(replace(edit @book, next))
  keys
}

test "the book is what was typed, and each undo goes back one step" (
  starts_empty: Bool,
  commands: Commands,
) {
  set_time_limit(120s)
  check_commands(if starts_empty { Book {} } else { book_of(channel_circuit(7)[..3]) }, commands)
}

// Few generated commands get as far as two marks that could clash.
test "that holds for a book that has pegs too" (commands: Commands) {
  set_time_limit(120s)
  check_commands(book_of([fore("bm1", 1), peg("bm1", 2), peg("Gate 2", 3)]), commands)
}

fn check_commands(start: Book, commands: Commands) {
  var model = Model { book: start }
  var screen = screens.open(model.book, (60, 12))
  for command in commands {
    _ = screen.press(model.follow(command, screen.app.selected))
    expect screen.app.survey.book == model.book and screen.app.dialog is none
  }

  for before in reverse model.earlier {
    _ = screen.press("u")
    expect screen.app.survey.book == before
  }

  expect screen.press("u").contains("nothing to undo")
}

test "undo goes back to the start of a long run" {
  var app = App.new(Book { tolerance: 0 })
  for tolerance in 1..=2000 {
    app.open(:tolerance("{tolerance}"))
    app.submit()
  }

  for tolerance in reverse 0..2000 {
    app.undo()
    expect app.survey.book.tolerance == tolerance
  }
}
