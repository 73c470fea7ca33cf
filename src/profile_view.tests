import ./book { Book, Reading }
import ./keyboard { home, up }
import ./samples { back, book_of, channel_circuit, fore, on_bed }
import ./screens { text_of }

// One position that closes exactly. Each pair is a distance in meters and a depth in millimeters.
fn east_bed(depths: [(Int, Int)], tolerance: Tolerance = 10) -> Book {
  bed = depths.map(((distance, depth)) => on_bed("East", 1000 * distance, 2000 + depth))
  Book { ..book_of([back("BM1", 1500)] + bed + [fore("BM1", 1500)]), tolerance }
}

test "the panel says which way the channel drains, and how steeply" {
  expect text_of(book_of(channel_circuit(7)))
    .contains("Drains → from 0 m to 42.5 m, falling 103 mm (1 in 413).")
  expect text_of(east_bed([(0, 500), (2, 0)]))
    .contains("Drains ← from 2 m to 0 m, falling 500 mm (25%).")
}

test "the arrow points along the plot, also where distances are negative" {
  expect text_of(east_bed([(-60, 0), (-10, 100)])).contains("Drains → from -60 m to -10 m,")
  expect text_of(east_bed([(-60, 100), (10, 0)])).contains("Drains ← from 10 m to -60 m,")
}

test "a gradient steeper than 1 in 10 is a percentage, and either is rounded to the nearest" {
  (drop, shown) = each((153, "1 in 20"), (300, "1 in 10"), (301, "10%"), (500, "17%"))
  expect gradient(Fall { from: 0, to: 3000, drop }) == shown
}

test "it gives no direction for a difference under the tolerance" {
  screen = text_of(east_bed([(0, 0), (50, 9)]))
  expect screen.contains("the ends differ by 9 mm, under the 10 mm tolerance")
  expect not screen.contains("Drains")
  expect text_of(east_bed([(0, 0), (50, 0)])).contains("neither end is clearly lower")
}

test "ends whose readings overlap aren't said to differ, and 1 mm is a difference" {
  expect text_of(east_bed([(0, 0), (50, 30), (50, -30)])).contains("neither end is clearly lower")
  expect text_of(east_bed([(0, 1), (50, 0)])).contains("the ends differ by 1 mm")
}

test "the book's own tolerance decides the direction, from the moment that it's set" {
  var screen = screens.open(east_bed([(0, 0), (30, 15)], tolerance: 25))
  shown = screen.press("")
  expect shown.contains("the ends differ by 15 mm, under the 25 mm tolerance")
  expect not shown.contains("Drains")
  expect screen.press("t15\r").contains("Drains → from 0 m to 30 m, falling 15 mm (1 in 2,000).")
  expect not screen.press("u").contains("Drains")
  expect text_of(east_bed([(0, 0), (30, 3)], tolerance: 3)).contains("falling 3 mm")
}

test "the book's own tolerance decides the crest" {
  depths = [(0, 0), (20, -15), (50, 90)]
  expect text_of(east_bed(depths, tolerance: 15)).contains("But at 20 m")
  expect not text_of(east_bed(depths, tolerance: 16)).contains("But at")
}

test "the plot is five of the book's tolerances tall" {
  screen = text_of(east_bed([(0, 0), (50, 0)], tolerance: 40))
  expect screen.contains("19.600┤") and screen.contains("19.400┤")
}

test "a flagged circuit's points are drawn hollow, and give no direction" {
  screen = text_of(book_of(channel_circuit(11)))
  expect screen.contains("No flow direction") and screen.contains("○ 2 heights not corrected")
  expect not screen.contains("●")
}

// If its last point counted, that would turn the flow around.
fn bed_with_open_end() -> Book {
  var book = east_bed([(0, 0), (50, 100)])
  book.readings += [back("BM1", 1500), on_bed("East", 90_000, 1000)]
  book
}

test "even one height that's left out of the flow is mentioned" {
  screen = text_of(bed_with_open_end())
  expect screen.contains("○ 1 height not corrected") and not screen.contains("But at")
  expect screen.contains("Drains → from 0 m to 50 m, falling 100 mm")
  expect not text_of(east_bed([(0, 0), (50, 100)])).contains("not corrected")
}

test "the selected row's point is marked on the plot" {
  var screen = screens.open(bed_with_open_end())
  (rows_up, marks) = each((0, "○"), (1, ""), (3, "●"))
  _ = screen.press(up.repeat(rows_up))
  highlighted = ui.highlighted_text(screen.frame())
  expect highlighted.lines().filter(line => line == "○" or line == "●").join("") == marks
}

test "it warns of a crest that's above the upper end by the tolerance" {
  expect text_of(east_bed([(0, 0), (20, -10), (50, 90)])).contains("But at 20 m the bed is above")
  expect not text_of(east_bed([(0, 0), (20, -9), (50, 90)])).contains("But at")
}

test "the profile follows the selection, and c goes on to the next channel" {
  west: List<Reading> = [back("BM2", 1000), on_bed("West", 0, 1200)]
  var screen = screens.open(book_of(channel_circuit(0) + west))
  expect screen.press("").contains("Channel West")
  expect screen.press(up).contains("Channel East")
  expect screen.press("c").contains("Channel West") and screen.app.selected == 9
  expect screen.press("c").contains("Channel East") and screen.app.selected == 1
  expect screen.press(home).contains("Channel East")
}

test "the profile is beside the table on a wide screen, and below it on a narrow one" {
  columns = each(80, 115, 116, 120)
  titles = text_of(book_of(channel_circuit(0)), (columns, 24)).lines()[1]
  expect titles.contains("Channel East") == (columns >= 116)
}
