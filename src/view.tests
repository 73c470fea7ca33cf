import ./samples { book_of, channel_circuit }
import ./screens { text_of }

const home = "\x1b[H"

test "the heading has the tolerance, the known points and a count of flagged circuits" {
  expect text_of(book_of(channel_circuit(11) + channel_circuit(10))).lines()[0]
    == "Level book  Tolerance 10 mm  1 circuit flagged  Known: BM1 20.000, BM2 19.000"
}

test "a long book opens at its end, and scrolls" {
  var screen = screens.open(book_of(List.filled(10, channel_circuit(0)).flat_map(rows => rows)))
  expect screen.press("").contains("80 BM1") and screen.app.selected == 79
  expect screen.press(home).contains(" 1 BM1") and screen.app.selected == 0
}

test "the keys fit on one line, and ? explains the rest" {
  var screen = screens.open(book_of([]))
  expect screen.press("").lines().last()
    == "b back  i inter  f fore  e edit  d delete  k known  u undo  ? more  q quit"
  help = screen.press("?")
  expect help.contains("Backsight: the first reading") and help.contains("Esc close")
  expect not screen.press("\x1b").contains("Esc close")
}
