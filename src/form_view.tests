import ./book { Book }
import ./samples { book_of, channel_circuit }
import ./screens

const escape = "\x1b"

test "a known point is added, changed and removed, and each step can be undone" {
  var screen = screens.open(Book {})
  expect screen.press("k BM1 \r20\r").contains("Known: BM1 20.000")
  expect screen.press("kBM1\r20.5\r").contains("BM1 changed from 20.000 m to 20.500 m.")
  expect screen.press("kBM1\r\r").contains("Known: none")
  expect screen.press("u").contains("Known: BM1 20.500")
  expect screen.press("uuu").contains("nothing to undo") and screen.app.survey.book == Book {}
}

test "the dialog lists the points that are known" {
  var screen = screens.open(book_of([]))
  expect screen.press("k").lines().count(line => line.contains("BM2 19.000")) == 2
}

test "a mistake keeps the dialog open, with the cursor in its field" {
  var screen = screens.open(Book {})
  expect screen.press("k\r20\r").contains("Point can't be blank.")
  expect screen.press("BM1\rx\r").contains("Height isn't a number")
  expect screen.press("\x7f\r").contains("Known: BM1 20.000")
}

test "Esc cancels, and q in a field doesn't quit" {
  var screen = screens.open(Book {})
  _ = screen.press("kq\r1")
  _ = screen.press(escape)
  expect screen.app.dialog is none and screen.app.survey.book == Book {}
  expect not screen.session.has_quit()
}

test "a new tolerance or known height judges every circuit again" {
  var screen = screens.open(book_of(channel_circuit(7)))
  expect screen.press("t6\r").contains("OUTSIDE TOLERANCE")
  expect screen.press("t7\r").contains("Closing error +7 mm, spread")
  expect screen.press("kBM1\r30\r").contains("30.007    30.000")
}
