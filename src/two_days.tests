// Carries a survey on from the first day's peg, and reads the results off the screen.
import ./book { Book }
import ./keyboard { clear, escape }
import ./samples { back, book_of, fore, inter, peg, two_days }
import ./screens { Screen, inside_borders, table_on }

const no_height = "Peg, with no height until it's corrected."
const not_known = "No height: a backsight must be on a known point or the last foresight's."
const first_flow = "Drains → from 0 m to 400 m, falling 100 mm (1 in 4,000)."

// It's tall enough for the whole table.
fn open(book: Book = two_days()) -> Screen { screens.open(book, (80, 70)) }

// A row of the table. `corrected` is "?" if it has no height.
data Row { corrected: Text, remarks: List<Text> = [] }

// The table's rows, by their numbers.
fn rows_on(page: Str) -> Map<Int, Row> {
  var rows = Map<Int, Row>()
  for line in table_on(page)[1..] {
    if line.trim().strip_prefix("└ ") is some(remark) {
      rows[rows.size].remarks.push(remark)
    } else if line.cut_text("East").0.words().list().last() is some(corrected) {
      rows[rows.size + 1] = Row { corrected }
    }
  }

  rows
}

fn adjusted(error: Str, positions: Int) -> Text {
  "Closing error {error} mm, spread over {positions.with_noun("position", "positions")}."
}

test "the second day starts from the peg, and the first day's circuit stays whole" {
  page = screens.text_of(two_days(), (80, 70))
  rows = rows_on(page)
  expect rows[4] == Row { corrected: "19.502", remarks: ["Peg at 19.502."] }
  expect rows[5].remarks.is_empty() and rows[6].remarks == [adjusted("+6", 3)]
  expect rows[10].remarks == ["From the peg in row 4."] and rows[14].remarks == [adjusted("+4", 2)]
  expect rows[8].corrected == "19.300" and rows[11].corrected == "19.200"
  expect page.contains(first_flow)
  expect page.lines()[0] == "Level book  Tolerance 10 mm  Known: BM1 20.000"
}

test "a peg follows the known height and the readings that fixed it" {
  var screen = open()
  lowered = screen.press("kBM1\r19.700\r")
  expect rows_on(lowered)[4].remarks == ["Peg at 19.202."]
  expect rows_on(lowered)[11].corrected == "18.900"
  expect not lowered.contains("flagged") and lowered.contains(first_flow)

  _ = screen.press("u")
  screen.go_to(3)
  page = screen.press("e\r{clear}1.403\r\r")
  rows = rows_on(page)
  expect rows[6].remarks == [adjusted("+9", 3)] and rows[4].remarks == ["Peg at 19.503."]
  expect rows[11].corrected == "19.201" and page.contains("falling 99 mm (1 in 4,040).")
}

fn third_day() -> Screen {
  var screen = open()
  screen.go_to(12)
  expect rows_on(screen.press("p"))[12].remarks == ["Peg at 19.400."]
  _ = screen.press("bT1\r1.100\r\r" + "iP2\r0.950\r\r" + "iC\r1.420\r600\r\r" + "fBM1\r0.503\r\r")
  screen
}

test "a circuit that rests on a peg fixes another, and a sight on the first is a check" {
  var screen = third_day()
  page = screen.press("")
  rows = rows_on(page)
  expect rows[15].remarks == ["From the peg in row 12."]
  expect rows[16].remarks == ["Check: 51 mm above the known height."]
  expect rows[18].remarks == [adjusted("-3", 1)] and rows[17].corrected == "19.083"
  expect page.contains("falling 217 mm (1 in 2,765).")
}

test "a flagged circuit takes the heights from all that rested on it, until it's undone" {
  var screen = third_day()
  before = rows_on(screen.press(""))
  page = screen.press("t5\r")
  rows = rows_on(page)
  expect page.contains("1 circuit flagged") and page.contains("No flow direction")
  expect rows[4].remarks == [no_height] and rows[12].remarks == [no_height]
  for number in 10..=18 { expect rows[number].corrected == "?" }
  expect rows[10].remarks == ["No height: the peg in row 4 isn't corrected."]
  expect rows[15].remarks == ["No height: the peg in row 12 isn't corrected."]
  expect rows[13].remarks.is_empty() and rows[16].remarks.is_empty()

  undone = screen.press("u")
  expect rows_on(undone) == before and undone.contains("falling 217 mm (1 in 2,765).")
}

test "a foresight on a peg closes a circuit, but only while the peg has a height" {
  var screen = open()
  two = rows_on(
    screen.press("bBM1\r1.000\r\r" + "fP2\r1.495\r\r" + "b\r1.600\r\r" + "fBM1\r1.104\r\r")
  )
  expect two[16].remarks == [adjusted("+3", 1)] and two[18].remarks == [adjusted("-2", 1)]

  one = rows_on(screen.press("t5\r"))
  expect one[16] == Row { corrected: "19.504" } and one[17].remarks.is_empty()
  expect one[18].remarks == [adjusted("+1", 2)]
}

test "a peg moves with its row, and goes and comes back with it" {
  var screen = open()
  screen.go_to(2)
  before = rows_on(screen.press(""))
  expect rows_on(screen.press("IX\r1.000\r\r"))[11].remarks == ["From the peg in row 5."]
  _ = screen.press("u")
  screen.go_to(4)
  expect rows_on(screen.press("d"))[9].remarks == [not_known]
  expect rows_on(screen.press("u")) == before and screen.app.survey.book == two_days()
}

test "without its mark a peg is an ordinary point, and a later mark doesn't reach up" {
  var screen = open()
  screen.go_to(4)
  before = rows_on(screen.press(""))
  expect rows_on(screen.press("{escape}p")) == before

  unmarked = rows_on(screen.press("p"))
  for number in 1..=9 {
    expect unmarked[number].corrected == before[number].corrected
  }

  for number in 10..=14 { expect unmarked[number].corrected == "?" }

  screen.go_to(14)
  rows = rows_on(screen.press("p"))
  expect rows[14].remarks == [no_height] and rows[10].remarks == [not_known]
}

test "a peg's remarks go above the others, which stay" {
  still_open = "Open until there's a foresight on a known point."
  needs_backsight = "No height: this instrument position needs a backsight first."
  readings =
    two_days().readings + [back("P2", 1), back("BM1", 1), peg("X", 1), peg("Y", 1), inter("X", 1)]
  rows = rows_on(screens.text_of(book_of(readings), (80, 70)))
  expect rows[15].remarks == ["From the peg in row 4.", still_open]
  expect rows[17].remarks == [no_height, still_open]
  expect rows[18].remarks == [no_height, needs_backsight] and rows[19].remarks == [needs_backsight]
}

test "a peg's name is bold just where it counts as known" {
  var screen = open()
  bold = screen.frame().runs().filter_map(runs => {
    if not runs.any(run => run.style.bold and run.text.contains("P2")) { return none }
    try inside_borders(runs.map(run => copy run.text).join("")).words().first()?.to_int()
  })

  expect bold == [10, 14]
}

test "README.md's second day comes out as it's shown there" {
  var screen = screens.open(Book {})
  fixing = screen.press("kBM1\r20\r" + "b\r1.500\r\r" + "fP1\r1.800\r\r" + "p")
  expect fixing.contains(no_height) and fixing.contains("Open until")
  _ = screen.press("b\r1.400\r\r" + "fBM1\r1.096\r\r")
  _ = screen.press("bP1\r1.200\r\r" + "iC\r1.700\r80\rEast\r" + "fP1\r1.203\r\r")
  page = screens.text_of(screen.app.survey.book, (80, 40))
  expect table_on(page)[1..12].join("\n") == """
    1 BM1   1.500             21.500 -2 20.000    20.000
    2 P1                1.800           19.700    19.698
      └ Peg at 19.698.
    3 P1    1.400             21.100 -2 19.700    19.698
    4 BM1               1.096           20.004    20.000
      └ Closing error +4 mm, spread over 2 positions.
    5 P1    1.200             20.898 +3 19.698    19.698
      └ From the peg in row 2.
    6 C           1.700                 19.198    19.201 East 80 m
    7 P1                1.203           19.695    19.698
      └ Closing error -3 mm, spread over 1 position.
    """
}
