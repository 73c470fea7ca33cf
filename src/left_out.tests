// Reads what the panel says of the readings that don't count for a channel's flow.
import random
import ./book { Name, Reading }
import ./keyboard { clear, up }
import ./samples { back, book_of, fore, mistyped, on_bed, two_days }
import ./screens { panel_on, rows_in_view, said_on }

const one_has_no_height = "1 reading has no height, and is left out of the flow."

test "a reading with no height is counted in the panel, until its backsight is mended" {
  var screen = screens.open(mistyped())
  expect said_on(screen.press(""))
    == ["Drains ← from 20 m to 0 m, falling 20 mm (1 in 1,000).", one_has_no_height]

  screen.go_to(5)
  expect said_on(screen.press("e{clear}BM1\r\r\r")) == [
    "Drains → from 0 m to 200 m, falling 300 mm (1 in 667).",
    "But at 20 m the bed is above its upper end.",
  ]

  _ = screen.press("u")
  screen.go_to(1)
  page = screen.press("e{clear}bm1\r\r\r")
  expect panel_on(page)[..2] == [
    "No flow direction: it takes corrected heights at two distances.",
    "3 readings have no height, and are left out of the flow.",
  ]
}

test "so is one whose peg has been unmarked" {
  var screen = screens.open(two_days())
  screen.go_to(4)
  expect said_on(screen.press("p"))
    == ["No flow direction: it takes corrected heights at two distances.", one_has_no_height]
}

test "a click selects a row, and deleting it leaves a bed with one corrected height" {
  var screen = screens.open(mistyped())
  (column, row) = screens.place_of(screen.press(""), "3 B")
  screen.click(column, row)
  page = screen.press("d")
  expect page.contains("Row 3 deleted.") and page.contains("Channel East")
  expect said_on(page)
    == ["No flow direction: it takes corrected heights at two distances.", one_has_no_height]
}

test "at 80 by 24 there's room for all six sentences, the plot and the selected row" {
  var screen = screens.open(mistyped())
  screen.go_to(4)
  _ = screen.press("ID\r2.100\r100\rEast\r")
  _ = screen.press("iW\r2.000\r10\rWest\r" + "bBM1\r1.000\r\r" + "iF\r1.700\r150\rEast\r")
  screen.go_to(3)
  sentences: List<Text> = [
    "Drains → from 0 m to 100 m, falling 100 mm (1 in 1,000).",
    "But at 20 m the bed is above its upper end.",
    "○ 1 height not corrected, and left out of the flow.",
    one_has_no_height,
    "Up to 20 m it drains ←, falling 20 mm.",
    "Beyond 20 m it drains →, falling 120 mm.",
  ]
  screen.expect_room_for(sentences, "19.520 East 20 m")
}

type Fate = counts | uncorrected | no_height

// Each kind has these readings before and after those on the beds, and can follow any other.
table Circuit  | opening: List<Reading>               | closing: List<Reading> | fate: Fate {
  closed       | [back("BM1", 1500)]                  | [fore("BM1", 1500)]    | :counts
  flagged      | [back("BM1", 1500)]                  | [fore("BM1", 1400)]    | :uncorrected
  open         | [back("BM1", 1500)]                  | []                     | :uncorrected
  misnamed     | [back("bm1", 1500)]                  | [fore("BM1", 1500)]    | :no_height
  no_backsight | [back("BM1", 1500), fore("T1", 900)] | []                     | :no_height
}

type Circuits = List<Circuit> where it.size <= 3

// The number in the sentence that has these words, or 0 if the panel has none.
fn count_said(page: Str, words: Str) -> Int {
  line = panel_on(page).first_where(line => line.contains(words)) else return 0
  count = line.words().filter_map(word => word.to_int())[0]
  expect count > 0 and line.contains("left out of the flow.")
  count
}

test "every reading on a bed counts for its flow or is counted as left out, and the plot still fits" (
  circuits: Circuits,
  seed: u64,
) {
  set_time_limit(120s)
  var rng = random.new(seed), readings = List<Reading>(), fates = List<(Name, Fate)>()
  for circuit in [Circuit.closed] + circuits {
    readings += circuit.opening
    for _ in 0..1 + rng.below(4) {
      name: Name = if rng.below(4) == 0 { "West" } else { "East" }
      readings.push(on_bed(name, 1000 * rng.below(9), 2000 + 20 * rng.below(5)))
      fates.push((name, circuit.fate))
    }

    readings += circuit.closing
  }

  var screen = screens.open(book_of(readings))
  if rng.below(2) == 0 { screen.app.mark_save_failed("long ".repeat(rng.below(55))) }
  for number in reverse 1..=readings.size {
    page = screen.press("")
    own = fates.filter(((name, _)) => page.contains("Channel {name} (")).map(found => found.1)
    expect count_said(page, "not corrected") == own.count(fate => fate is :uncorrected)
    expect count_said(page, "no height, and") == own.count(fate => fate is :no_height)
    expect page.contains("┤") == own.any(fate => fate is not :no_height)
    expect rows_in_view(page).has(number)
    _ = screen.press(up)
  }
}
