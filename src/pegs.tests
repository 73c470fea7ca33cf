import server/scenarios { read_file, start_command, write_file }
import ./keyboard { clear, escape, left, right, shift_tab, up }
import ./machine { book_path, press, saved_book, start, with_book }
import ./samples { back, book_of, fore, inter, peg, two_days }
import ./screens

test "p marks a foresight and takes the mark off again, and each is one change" {
  var unmarked = two_days()
  unmarked.readings[3].is_peg = false
  var screen = screens.open(unmarked)
  screen.go_to(4)
  expect screen.press("p").contains("Row 4 is now a peg.") and screen.app.survey.book == two_days()
  expect screen.press("p").contains("no longer a peg.") and screen.app.survey.book == unmarked
  expect screen.press("u").contains("Undone.") and screen.app.survey.book == two_days()
  expect screen.press("u").contains("Undone.") and screen.app.survey.book == unmarked
  expect screen.press("u").contains("nothing to undo")
}

test "a mark stays with its row through an edit, even to another name" {
  var screen = screens.open(two_days())
  screen.go_to(4)
  name: Name = each("P2", "P9", "T1")
  expect screen.press("e{clear}{name}\r{clear}1.595\r\r").contains("Row 4 changed.")
  expect screen.app.survey.book.readings[3] == peg(name, 1595)
}

test "a row that's inserted above a peg doesn't take its mark" {
  var screen = screens.open(book_of([peg("P1", 1000)]))
  _ = screen.press("FP1\r1.2\r\r")
  expect screen.app.survey.book.readings == [fore("P1", 1200), peg("P1", 1000)]
}

test "a p that would break a rule is refused with the reason, and adds nothing to undo" {
  (row, reason) = each(
    (3, "P1 can't be a peg in row 3: only a foresight can."),
    (6, "BM1 can't be both a known point and a peg."),
    (8, "A can't be a peg in row 8: only a foresight can."),
    (14, "P2 can't be a peg twice: it's marked in row 4."),
  )
  var screen = screens.open(two_days())
  screen.go_to(row)
  expect screen.press("p").contains(reason) and screen.app.save_state is :saved
  expect screen.press("u").contains("nothing to undo") and screen.app.survey.book == two_days()
}

test "so is a k or an edit, whose dialog stays open with what was typed" {
  (keys, typed, reason) = each(
    ("kP2\r19.502\r", "Height (m)     19.502", "P2 can't be both a known point and a peg."),
    ("kP\u{200b}2 \r19.5\r", "Height (m)     19.5", "P2 can't be both a known point and a peg."),
    ("e{shift_tab}{left}\t\r{clear}1.6\r\r", "Reading (m)    1.6", "P2 can't be a peg in row 4"),
    ("e{clear}BM1\r\r\r", "Point          BM1", "BM1 can't be both a known point and a peg."),
    ("e{clear}P3\r\r\r", "Point          P3", "P3 can't be a peg twice: it's marked in row 15."),
  )
  book = Book { ..two_days(), readings: two_days().readings + [peg("P3", 1000)] }
  var screen = screens.open(book)
  screen.go_to(4)
  shown = screen.press(keys)
  expect shown.contains(reason) and shown.contains("{typed} ")
  expect screen.app.dialog is not none
  _ = screen.press(escape)
  expect screen.press("u").contains("nothing to undo") and screen.app.survey.book == book
}

test "an edit that's refused for its sight can be put right at once" {
  var screen = screens.open(book_of([peg("P1", 1000)]))
  expect screen.press("e{shift_tab}{left}\t\r{clear}1.1\r\r").contains("only a foresight")
  _ = screen.press("{right}\t\r\r\r")
  expect screen.app.survey.book.readings == [peg("P1", 1100)]
}

test "p does nothing in an empty book, or together with Esc" {
  book = each(Book {}, book_of([fore("P1", 1000)]), book_of([peg("P1", 1000)]))
  var screen = screens.open(book)
  _ = screen.press(if book.readings.is_empty() { "p" } else { each("", "e", "?") + "{escape}p" })
  expect screen.press("u").contains("nothing to undo") and screen.app.survey.book == book
}

test "a peg isn't counted when a blank Point is filled in" {
  var screen = screens.open(Book { ..two_days(), readings: two_days().readings + [inter("A", 1)] })
  _ = screen.press("b\r1.5\r\r")
  expect screen.app.survey.book.readings.last() == back("BM1", 1500)
}

test "a peg is saved with the book, and a file that also knows its name is refused" with scenarios {
  var unmarked = two_days()
  unmarked.readings[3].is_peg = false
  with_book(unmarked, () => {
    first = start()
    press(first, up.repeat(10) + "p", "Peg at 19.502.")
    first.type_text("q")
    expect first.wait_for_exit(5s) == 0 and saved_book() == two_days()

    second = start()
    press(second, "", "Drains → from 0 m to 400 m, falling 100 mm (1 in 4,000).")
    expect machine.screen(second).contains("From the peg in row 4.")
    second.type_text("q")
    expect second.wait_for_exit(5s) == 0

    saved = read_file(book_path) else panic("the book's file is gone")
    by_hand = saved.replace(`"BM1": 20000`, `"BM1": 20000, "P2": 19502`)
    write_file(book_path, by_hand)
    third = start_command(book_path, has_terminal: true)
    expect third.wait_for_exit(5s) == 1 and read_file(book_path) == by_hand
    expect third.terminal_output().contains("P2 can't be both a known point and a peg.")
  })
}
