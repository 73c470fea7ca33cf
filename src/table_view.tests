import ./book { Book, Reading, Sight }
import ./keyboard { clear, home, up }
import ./lengths { Millimeters, Tolerance }
import ./samples { back, book_of, channel_circuit, closing_keys, fore, inter, on_bed, site }
import ./screens { table_on, text_of }

fn table_of(book: Book, size: (Int, Int) = (80, 40)) -> List<Text> { table_on(text_of(book, size)) }

fn rows_of(book: Book) -> Text { table_of(book).join("\n") }

test "an adjusted circuit shows each position's share and the corrected heights" {
  expect rows_of(book_of(channel_circuit(7))).starts_with("""
    # Point  Back Inter  Fore  Scope mm Height Corrected Channel
    1 BM1   1.500             21.500 -2 20.000    20.000
    2 Bed         2.100                 19.400    19.398 East 0 m
    3 T1                0.900           20.600    20.598
    4 T1    1.200             21.800 -3 20.600    20.598
    5 Bed         2.500                 19.300    19.295 East 42.5 m
    6 T2                1.700           20.100    20.095
    7 T2    1.400             21.500 -2 20.100    20.095
    8 BM1               1.493           20.007    20.000
      └ Closing error +7 mm, spread over 3 positions.
    """)
}

test "a circuit that's flagged, broken or open has no corrections, and says why" {
  book = book_of([
    back("BM1", 1500),
    fore("BM1", 1511),
    back("T1", 1000),
    inter("A", 1000),
    back("BM2", 900),
  ])
  expect rows_of(book).starts_with("""
    # Point  Back Inter  Fore  Scope mm Height Corrected Channel
    1 BM1   1.500             21.500    20.000   flagged
    2 BM1               1.511           19.989   flagged
      └ OUTSIDE TOLERANCE: closing error -11 mm. Left unadjusted.
    3 T1    1.000                            ?
      └ No height: a backsight must be on a known point or the last foresight's.
    4 A           1.000                      ?
    5 BM2   0.900             19.900    19.000      open
      └ Open until there's a foresight on a known point.
    """)
}

test "a column grows to fit its numbers" {
  book = Book {
    known_heights: Map.of_pairs([("Peak", 1_813_250)]),
    readings: [back("Peak", -12_000)],
  }

  expect rows_of(book).contains("1 Peak  -12.000            1801.250    1813.250")
}

test "a reading with no backsight says so, even in the first row" {
  expect rows_of(book_of([inter("A", 1000), back("BM1", 1500), fore("BM1", 1500), fore("T1", 900)]))
    .starts_with("""
      # Point  Back Inter  Fore  Scope mm Height Corrected Channel
      1 A           1.000                      ?
        └ No height: this instrument position needs a backsight first.
      2 BM1   1.500             21.500  0 20.000    20.000
      3 BM1               1.500           20.000    20.000
        └ Closes exactly.
      4 T1                0.900                ?
        └ No height: this instrument position needs a backsight first.
      """)
}

test "no number is cut short in a row that's far from the selected one" {
  var readings = List.filled(30, inter("A", 1000))
  readings[0] = back("BM1", 1500)
  readings[each(1, 28)] = inter("A", -1_000_000)
  var screen = screens.open(book_of(readings), (80, 50))
  expect screen.press(each("", home)).contains("-1000.000")
}

// A circuit as it's walked. Each position has a backsight, a point on the bed and a foresight.
data Position { back: i16, bed: i16, distance: Millimeters }
type Positions = List<Position> where 1 <= it.size <= 7
type SmallError = Int where -30 <= it <= 30

fn check_page(positions: Positions, error: Int, tolerance: Tolerance) {
  var readings = List<Reading>()
  for index, position in positions {
    is_last = index == positions.size - 1
    readings.push(back(if index == 0 { "BM1" } else { "T{index}" }, position.back))
    readings.push(on_bed("East", position.distance, position.bed))
    readings.push(
      if is_last {
        fore("BM1", Int(position.back) - error)
      } else {
        fore("T{index + 1}", position.back)
      }
    )
  }

  is_adjusted = error.abs() <= tolerance
  book = Book { ..book_of(readings), tolerance }
  page = table_of(book, (100, 50)).map(line => line.words().map(word => copy word))

  // Each corrected height is the measured one, and the shares that are shown down to its row.
  var shares = 0
  for row, reading in readings {
    cells = page[row + 1]
    position = positions[row / 3]
    telescope = 20_000 + Int(position.back)
    height = if reading.sight is :backsight { 20_000 } else { telescope - reading.staff }
    corrected: Text = if is_adjusted { meters(height + shares) } else { "flagged" }
    var expected: List<Text> = ["{row + 1}", reading.point, meters(reading.staff)]
    if reading.sight is :backsight {
      expected.push(meters(telescope))
      if is_adjusted {
        share = cells[4].to_int() else panic("a share is a whole number")
        expect (share * positions.size + error).abs() < positions.size
        expected.push(signed(share))
        shares += share
      }
    }

    expected += [meters(height), corrected]
    if reading.station is not none { expected += ["East", short_meters(position.distance), "m"] }
    expect cells == expected
  }

  expect shares == if is_adjusted { -error } else { 0 }
  remark = page[readings.size + 1].join(" ")
  if not is_adjusted {
    expect remark == "└ OUTSIDE TOLERANCE: closing error {signed(error)} mm. Left unadjusted."
  } else if error == 0 {
    expect remark == "└ Closes exactly."
  } else {
    expect remark.starts_with("└ Closing error {signed(error)} mm, spread over {positions.size} ")
  }
}

test "a circuit's page adds up, as a surveyor would check it" (
  positions: Positions,
  error: SmallError,
  tolerance: SmallError,
) {
  check_page(positions, error, tolerance.abs())
}

// Few generated circuits are both long and adjusted.
test "a long circuit's page adds up, for every error up to the tolerance and just beyond" {
  check_page(List.filled(7, Position { back: 1500, bed: 2100, distance: 0 }), each(-11..=11), 10)
}

test "a long channel name doesn't hide the distance" {
  book = book_of([back("BM1", 1500), on_bed("North outlet canal", 120_500, 2100)])
  expect table_of(book, (200, 24))[2].contains(" 120.5 m")
}

type NameLength = Int where 1 <= it <= 40

test "every number in a row is whole, whatever its names, from 80 columns up" (
  point_length: NameLength,
  channel_length: NameLength,
  distance: Millimeters,
  extra_columns: u8,
) {
  // The second letter takes two columns.
  letter = each("x", "東")
  reading = on_bed(letter.repeat(channel_length), distance, 2100, letter.repeat(point_length))
  book = book_of([back("BM1", 1500), reading, fore("BM1", 1497)])
  row = table_of(book, (80 + Int(extra_columns), 24))[2]
  numbers = row.words().filter(word => not word.starts_with(letter) and word != "…").join(" ")
  expect numbers == "2 2.100 19.400 19.397 {short_meters(distance)} m"
}

test "a long point name doesn't cut the distance short on a site whose datum is 1,000 m" {
  reading = on_bed("East", 1_234_567, -2100, point: "Gopura lintel")
  book = Book {
    known_heights: Map.of_pairs([("BM1", 1_000_000)]),
    readings: [back("BM1", 1500), reading, fore("BM1", 1490)],
  }

  expect table_of(book, (116, 24))[2].contains(" 1234.567 m")
}

// With a large enough number in every column, some won't fit whatever the names are.
test "a row with long names shows the numbers that it would with short ones" (
  datum: Millimeters,
  staff: i16,
  distance: Millimeters,
  is_beside_profile: Bool,
  scrolls: Bool,
) {
  set_time_limit(120s)
  numbers = ["x", "x".repeat(20)].map(name => {
    reading = on_bed(name, distance, staff, point: name)
    book = Book {
      known_heights: Map.of_pairs([("BM1", datum)]),
      readings: [back("BM1", 1500), reading, fore("BM1", 1490)]
        + List.filled(if scrolls { 7 } else { 0 }, back("BM1", 1500)),
    }

    var screen = screens.open(book, (if is_beside_profile { 116 } else { 80 }, 16))
    row = table_on(screen.press(home))[2]
    row.words().filter(word => word.bytes.any(byte => byte.is_digit())).map(word => copy word)
  })

  expect numbers[0] == numbers[1]
}

test "an intermediate sight on a known point is checked against the known height" {
  var screen = screens.open(site())
  _ = screen.press("kBM2\r19.500\r" + "iBM2\r1.600\r\r")
  expect rows_of(screen.app.survey.book).contains("""
    4 BM2         1.600                19.900      open
      └ Check: 400 mm above the known height.
      └ Open until there's a foresight on a known point.
    """)

  closed = screen.press(closing_keys)
  expect closed.contains("19.900    19.897") and closed.contains("Check: 397 mm above the known")
  expect not closed.contains("flagged") and closed.contains("falling 100 mm")

  _ = screen.press(up)
  expect not screen.press("e\r{clear}1.987\r\r").contains("Check")
  expect screen.press("e\r{clear}1.986\r\r").contains("Check: 11 mm above the known height.")
  expect screen.press("e\r{clear}2.008\r\r").contains("Check: 11 mm below the known height.")

  flagged = screen.press("t2\r")
  expect flagged.contains("1 circuit flagged")
  expect flagged.contains("Check: 8 mm below the known height.")
}

// `miss` is how far above its known height BM2 is measured, and with no error the circuit is open.
test "a check warns exactly when the best height that it has is beyond the tolerance" (
  miss: SmallError,
  error: SmallError?,
  tolerance: SmallError,
) {
  var book = book_of([back("BM1", 1500), inter("BM2", 2500 - miss)]), off: Int = miss
  book.tolerance = tolerance.abs()
  if error is some(closing) {
    book.readings.push(fore("BM1", 1500 - closing))
    if closing.abs() <= book.tolerance { off -= closing }
  }

  page = text_of(book, (80, 40))
  expect page.count("Check") == if off.abs() > book.tolerance { 1 } else { 0 }
  if off.abs() > book.tolerance {
    side = if off > 0 { "above" } else { "below" }
    expect table_on(page)[3] == "  └ Check: {off.abs()} mm {side} the known height."
    expect table_on(page)[4].starts_with(if error is none { "  └ Open until" } else { "3 BM1" })
  }
}

test "only an intermediate sight that has a height and is on a known point is checked" {
  (start, point, sight) = (each("BM1", "T1"), each("BM2", "A"), each(Sight.all))
  page = text_of(book_of([back(start, 1500), Reading { sight, point, staff: 1000 }]), (80, 40))
  expect page.contains("Check") == (start == "BM1" and point == "BM2" and sight is :intermediate)
}
