// Selects points on a channel's bed, and reads what the panel says of each side off the screen.
import random
import ./book { Book, Name, Reading }
import ./keyboard { clear }
import ./lengths { Millimeters }
import ./samples { back, fore, on_bed }
import ./screens { Screen, panel_top, said_on }

const whole = "Drains ← from 200 m to 0 m, falling 20 mm (1 in 10,000)."
const crest = "But at 120 m the bed is above its upper end."
const left_out = "○ 1 height not corrected, and left out of the flow."
const up_to_60 = "Up to 60 m it drains →, falling 60 mm."
const beyond_60 = "Beyond 60 m it drains ←, falling 80 mm."
const up_to_180 = "Up to 180 m it drains →, falling 180 mm."
const blocked_up_to_180 = "Up to 180 m it drains →, falling 180 mm, but a high point is in the way."
const beyond_180 = "Beyond 180 m it drains ←, falling 200 mm."

fn east(point: Name, meters: Int, staff: Millimeters) -> Reading {
  on_bed("East", 1000 * meters, staff, point)
}

// A bed that falls steadily for 180 m, and has its last point on silt.
fn silted() -> Book {
  Book {
    known_heights: Map.of_pairs([("BM1", 20_000)]),
    readings: [
      back("BM1", 1500),
      east("A", 0, 2000),
      east("B", 60, 2060),
      east("C", 120, 2120),
      east("D", 180, 2180),
      east("E", 200, 1980),
      fore("BM1", 1500),
    ],
  }
}

// Rows 8 to 11, which read East at 180 m again.
const second_circuit =
  "bBM1\r1.000\r\r" + "iF\r1.654\r180\rEast\r" + "iG\r1.200\r90\rWest\r" + "fBM1\r0.996\r\r"

fn set_staff(edit screen: Screen, number: Size, staff: Str) {
  screen.go_to(number)
  last_fields = if screen.app.survey.book.readings[number - 1].station is none {
    "\r"
  } else {
    "\r\r"
  }

  _ = screen.press("e\r{clear}{staff}\r{last_fields}")
}

fn said_at(edit screen: Screen, number: Size) -> List<Text> {
  screen.go_to(number)
  said_on(screen.press(""))
}

test "a point between the ends has a sentence for each side, and no other row does" {
  var screen = screens.open(silted())
  expect said_at(edit screen, 5) == [whole, up_to_180, beyond_180]
  expect said_at(edit screen, 3) == [whole, up_to_60, beyond_60]
  expect said_at(edit screen, 4).first() == whole
  for number in [1, 2, 6, 7] { expect said_at(edit screen, number) == [whole] }
}

test "a level side has no direction, and the sides follow an edit and its undo" {
  var screen = screens.open(silted())
  set_staff(edit screen, 3, "2.000")
  expect said_on(screen.press(""))
    == [whole, "Up to 60 m it has no direction.", "Beyond 60 m it drains ←, falling 20 mm."]
  expect said_on(screen.press("u")) == [whole, up_to_60, beyond_60]
}

test "the book's own tolerance decides a side's direction" {
  var screen = screens.open(silted())
  screen.go_to(3)
  expect said_on(screen.press("t80\r"))[1..] == ["Up to 60 m it has no direction.", beyond_60]
  expect said_on(screen.press("t81\r"))[2] == "Beyond 60 m it has no direction."
}

test "a side says if a high point is in its way" {
  var screen = screens.open(silted())
  set_staff(edit screen, 4, "1.900")
  expect said_at(edit screen, 4) == [
    whole,
    crest,
    "Up to 120 m it drains ←, falling 100 mm.",
    "Beyond 120 m it drains →, falling 80 mm.",
  ]
  expect said_at(edit screen, 5) == [whole, crest, blocked_up_to_180, beyond_180]
  expect said_at(edit screen, 3) == [
    whole,
    crest,
    up_to_60,
    "Beyond 60 m it drains ←, falling 80 mm, but a high point is in the way.",
  ]
}

test "a distance that was read twice has the least falls, whichever reading is selected" {
  var screen = screens.open(silted())
  expect screen.press(second_circuit).contains("19.342 East 180 m")
  expect said_at(edit screen, each(5, 9)) == [
    whole,
    "Up to 180 m it drains →, falling 158 mm.",
    "Beyond 180 m it drains ←, falling 178 mm.",
  ]
  expect said_at(edit screen, 10)
    == ["No flow direction: it takes corrected heights at two distances."]
  expect screen.press("").contains("Channel West")
}

test "a reading in a flagged circuit has no sides, and is left out of the others'" {
  var screen = screens.open(silted())
  _ = screen.press(second_circuit)
  set_staff(edit screen, 11, "0.950")
  expect said_at(edit screen, 9) == [whole, left_out]
  expect said_at(edit screen, 5) == [whole, left_out, up_to_180, beyond_180]
}

// Has all five sentences in row 5, which is selected.
fn crowded(size: (Int, Int)) -> Screen {
  var screen = screens.open(silted(), size)
  _ = screen.press(second_circuit)
  set_staff(edit screen, 11, "0.950")
  set_staff(edit screen, 4, "1.900")
  screen.go_to(5)
  screen
}

const row_5 = " 5 D           2.180                 19.320    19.320 East 180 m"

test "at 80 by 24 there's room for all five sentences, the plot and the selected row" {
  var screen = crowded((80, 24))
  screen.expect_room_for([whole, crest, left_out, blocked_up_to_180, beyond_180], row_5)
}

test "sentences that take two lines are shown whole too" {
  var screen = screens.open(Book {
    ..silted(),
    readings: [
      back("BM1", 1500),
      on_bed("East", -999_999_999, 2000),
      on_bed("East", -888_888_888, 1000),
      on_bed("East", -777_777_777, 3000),
      on_bed("East", -666_666_666, 1500),
      on_bed("East", 999_999_999, 3999),
      fore("BM1", 1500),
      back("BM1", 1500),
      on_bed("East", 0, 2000),
    ],
  })

  said = said_at(edit screen, 4)
  expect said.size == 7
    and said.join(" ")
      == [
        "Drains → from -999999.999 m to 999999.999 m, falling 1999 mm (1 in 1,000,500).",
        "But at -888888.888 m the bed is above its upper end.",
        left_out,
        "Up to -777777.777 m it drains →, falling 1000 mm, but a high point is in the way.",
        "Beyond -777777.777 m it drains →, falling 999 mm, but a high point is in the way.",
      ].join(" ")
}

test "the table only gives up room that the sides need" {
  var screen = screens.open(silted(), (80, each(24, 25, 40)))
  usual = panel_top(screen.press(""))
  screen.go_to(5)
  expect panel_top(screen.press("")) == usual
}

test "a shorter screen still shows the selected row, and a wide one shows everything" {
  var short = crowded((80, each(12..24)))
  expect short.press("").contains(row_5)

  var wide = crowded((116, 24))
  page = wide.press("")
  expect said_on(page).join(" ")
    == [whole, crest, left_out, blocked_up_to_180, beyond_180].join(" ")
  expect page.contains(row_5)
}

table Move  | keys: Str {
  up        | keyboard.up
  down      | keyboard.down
  page_up   | keyboard.page_up
  page_down | keyboard.page_down
  home      | keyboard.home
  end       | keyboard.end
  next      | "c"
}

// A page is as long as the table, which is shorter at some rows than at others.
test "moving about keeps the row in view and the book as it was, however the keys are bunched" (
  moves: List<Move>,
) {
  set_time_limit(120s)
  var book = copy crowded((80, 24)).app.survey.book
  book.readings += book.readings + book.readings
  var bunched = screens.open(book), one_by_one = screens.open(book)
  for move in moves {
    page = one_by_one.press(move.keys)
    expect page.contains("│{"{one_by_one.app.selected + 1}".pad_start(2)} ")
  }

  _ = bunched.press(moves.map(move => move.keys).join(""))
  expect bunched.app.selected == one_by_one.app.selected
  expect one_by_one.app.survey.book == book and one_by_one.app.save_state is :saved
}

// Readings at a few distances and depths, so that there are many repeats and ties. Those in the
// first circuit are corrected, and those in the second aren't.
fn rough_bed(seed: u64) -> Book {
  var rng = random.new(seed), readings = List<Reading>()
  for (count, closing_staff) in [(3 + rng.below(8), 1500), (rng.below(3), 1400)] {
    readings.push(back("BM1", 1500))
    for _ in 0..count {
      channel: Name = if rng.below(6) == 0 { "West" } else { "East" }
      readings.push(on_bed(channel, 1000 * (rng.below(7) - 2), 2000 + 5 * rng.below(9)))
    }

    readings.push(fore("BM1", closing_staff))
  }

  Book { ..silted(), tolerance: 5 * rng.below(3), readings }
}

// Each pair is a distance and a height.
fn course_by_hand(bed: [(Int, Int)], left: Int, right: Int, tolerance: Int) -> Text {
  for (arrow, upper, lower) in [("→", left, right), ("←", right, left)] {
    var falls = List<Int>(), is_blocked = false
    tops = bed.filter(point => point.0 == upper)
    for (distance, height) in bed {
      if distance == lower { falls += tops.map(top => top.1 - height) }
      if left <= distance <= right and tops.all(top => height - top.1 >= max(tolerance, 1)) {
        is_blocked = true
      }
    }

    fall = falls.min() else panic("both ends were read")
    if fall < max(tolerance, 1) { continue }
    ending = if is_blocked { ", but a high point is in the way." } else { "." }
    return "drains {arrow}, falling {fall} mm{ending}"
  }

  "has no direction."
}

// The sentences on the two sides of a row of a `rough_bed`, worked out by README.md's rules.
fn sides_by_hand(book: Book, row: Size) -> List<Text> {
  closing_row =
    book.readings.find_where(reading => reading.sight is :foresight) else panic("it closes")
  here = book.readings[row].station else return []
  if row > closing_row { return [] }
  var bed = List<(Int, Int)>()
  for reading in book.readings[..closing_row] {
    if reading.station is some(station) and station.channel == here.channel {
      bed.push((station.distance / 1000, 21_500 - reading.staff))
    }
  }

  distances = bed.map(point => point.0).sorted()
  (least, at, greatest) = (distances[0], here.distance / 1000, distances[distances.size - 1])
  if not (least < at < greatest) { return [] }
  [
    "Up to {at} m it {course_by_hand(bed, least, at, book.tolerance)}",
    "Beyond {at} m it {course_by_hand(bed, at, greatest, book.tolerance)}",
  ]
}

fn is_about_side(sentence: Str) -> Bool {
  sentence.starts_with("Up to ") or sentence.starts_with("Beyond ")
}

test "each row adds what it would by hand, and changes nothing that's said of its whole channel" (
  seed: u64,
) {
  book = rough_bed(seed)
  var screen = screens.open(book), first_said = Map<Name, List<Text>>()
  for row, reading in book.readings {
    said = said_at(edit screen, row + 1)
    of_whole = said.filter(sentence => not is_about_side(sentence))
    expect said == of_whole + sides_by_hand(book, row)
    if reading.station is some(station) {
      expect first_said.get_or_insert(station.channel, of_whole) == of_whole
    }
  }
}

test "many of these beds have each kind of side" {
  ending = each("no direction.", "mm.", "in the way.")
  books = List.filled_by(100, seed => rough_bed(u64(seed)))
  expect books.count(
    book => List
      .filled_by(book.readings.size, row => sides_by_hand(book, row))
      .any(sides => sides.any(side => side.ends_with(ending)))
  ) >= 10
}

// What follows "Up to 60 m" and "Beyond 60 m".
fn courses_at(edit screen: Screen, number: Size) -> List<Text> {
  said_at(edit screen, number)
    .filter_map(sentence => sentence.cut_text(" m it ").1.map(rest => "{rest}"))
}

test "measuring from the other end swaps the sides, turns their arrows and changes no fall" (
  seed: u64,
) {
  book = rough_bed(seed)
  var mirrored = copy book
  for edit reading in mirrored.readings {
    if edit reading.station is some(station) { station.distance = 4000 - station.distance }
  }

  var screen = screens.open(book), mirror = screens.open(mirrored)
  for number in 1..=book.readings.size {
    turned = courses_at(edit screen, number).map(course => if course.contains("→") {
      course.replace("→", "←")
    } else {
      course.replace("←", "→")
    })

    expect courses_at(edit mirror, number) == turned.reversed()
  }
}
