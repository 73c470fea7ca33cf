import ./keyboard { escape, home }
import ./samples { back, book_of, channel_circuit, mistyped }
import ./screens { text_of }

test "the heading has the tolerance, the known points and a count of flagged circuits" {
  expect text_of(book_of(channel_circuit(11) + channel_circuit(10))).lines()[0]
    == "Level book  Tolerance 10 mm  1 circuit flagged  Known: BM1 20.000, BM2 19.000"
}

test "the heading follows the tolerance, and counts each flagged circuit but no open one" {
  var screen = screens.open(book_of(channel_circuit(-12) + channel_circuit(13) + [back("BM1", 1)]))
  expect screen.press("").starts_with("Level book  Tolerance 10 mm  2 circuits flagged  Known")
  expect screen.press("t12\r").starts_with("Level book  Tolerance 12 mm  1 circuit flagged  Known")
  expect screen.press("t13\r").starts_with("Level book  Tolerance 13 mm  Known")
}

test "a long book opens at its end, and scrolls" {
  var screen = screens.open(book_of(List.filled(10, channel_circuit(0)).flat_map(rows => rows)))
  expect screen.press("").contains("80 BM1") and screen.app.selected == 79
  expect screen.press(home).contains(" 1 BM1") and screen.app.selected == 0
}

test "the keys fit on one line, and ? explains the rest" {
  var screen = screens.open(book_of([]))
  expect screen.press("").lines().last()
    == "b back  i inter  f fore  e edit  d delete  k known  u undo  ? more  q quit"
  help = screen.press("?")
  expect help.contains("Backsight: the first reading") and help.contains("Esc close")
  expect help.contains("p      Mark or unmark a foresight as a peg")
  expect not screen.press(escape).contains("Esc close")
}

// Whole entries as well as single keys, since random letters seldom fill in a dialog.
table Step      | keys: Str {
  back_on_known | "bBM1\r1.5\r\r"
  back_on_last  | "b\r1.5\r\r"
  near_bed      | "iA\r2.0\r0\rEast\r"
  far_bed       | "IB\r2.4\r30\rEast\r"
  other_bed     | "iC\r-1000000.0\r1000000\rWest\r"
  turn          | "fT1\r1.5\r\r"
  close         | "fBM1\r1.504\r\r"
  forget_known  | "kBM1\r\r"
  set_known     | "kBM1\r20\r"
  tighten       | "t0\r"
  change        | "e"
  mark          | "p"
  delete        | "d"
  undo          | "u"
  next_channel  | "c"
  help          | "?"
  up            | keyboard.up
  down          | keyboard.down
  page_up       | keyboard.page_up
  page_down     | keyboard.page_down
  home          | keyboard.home
  end           | keyboard.end
  right         | keyboard.right
  tab           | "\t"
  enter         | "\r"
  escape        | keyboard.escape
}

test "whatever is pressed, on any screen, a row is selected and it can all be undone" (
  steps: List<Step>,
  columns: u8,
  rows: u8,
) {
  set_time_limit(120s)
  book = book_of(channel_circuit(7))
  var screen = screens.open(book, (1 + Int(columns), 1 + rows % 40))
  for step in steps {
    _ = screen.press(step.keys)
    expect screen.app.selected < max(screen.app.survey.book.readings.size, 1)
  }

  while screen.app.notice != "There's nothing to undo." { screen.app.undo() }
  expect screen.app.survey.book == book
}

test "a name may be in Khmer, and can't send commands to the terminal" {
  var screen = screens.open(book_of([back("\x1b[2J", 1500)]))
  text = screen.press("kប្រឡាយ\r20\r")
  expect screen.app.survey.book.known_heights.has("ប្រឡាយ") and not text.has('\x1b')
}

// What the screen hears of the save just before a key. A failure's reason has this many words.
type SaveNews = nothing | saved | failed(words: u8)

type StepsWithNews = List<(SaveNews, Step)> where it.size <= 8

test "on any screen, the same keys select the same row and make the same book, whatever the saves do" (
  steps: StepsWithNews,
  columns: u8,
  rows: u8,
) {
  set_time_limit(120s)
  book = book_of(List.filled(6, mistyped().readings + channel_circuit(7)).join([]))
  size = (20 + columns % 120, 40 - rows % 40)
  var undisturbed = screens.open(book, size), screen = screens.open(book, size)
  for (news, step) in steps + [(:nothing, :escape), (:nothing, :page_up), (:nothing, :delete)] {
    match news {
      :nothing => {}
      :saved => screen.app.mark_saved()
      :failed(words) => screen.app.mark_save_failed("long ".repeat(words))
    }

    _ = (undisturbed.press(step.keys), screen.press(step.keys))
    expect screen.app.selected == undisturbed.app.selected
    expect screen.app.survey.book == undisturbed.app.survey.book
  }
}
