import ./book { Book, Reading, Sight, Station }
import ./channel
import ./keyboard { alt_left, backspace, clear, escape, left, right, shift_tab, up }
import ./lengths { Millimeters }
import ./samples {
  Padding, Slips, Word, with_slips, back, book_of, channel_circuit, closing_keys, fore, inter,
  mistyped, on_bed, site,
}
import ./screens

test "a known point is added, changed and removed, and each step can be undone" {
  var screen = screens.open(Book {})
  expect screen.press("k BM1 \r20\r").contains("Known: BM1 20.000")
  expect screen.press("kBM1\r20.5\r").contains("BM1 changed from 20.000 m to 20.500 m.")
  expect screen.press("kBM1\r\r").contains("Known: none")
  expect screen.press("u").contains("Known: BM1 20.500")
  expect screen.press("uuu").contains("nothing to undo") and screen.app.survey.book == Book {}
}

test "the dialog lists the points that are known" {
  var screen = screens.open(book_of([]))
  expect screen.press("k").lines().count(line => line.contains("BM2 19.000")) == 2
}

test "a mistake keeps the dialog open, with the cursor in its field" {
  var screen = screens.open(Book {})
  expect screen.press("k\r20\r").contains("Point can't be blank.")
  expect screen.press("BM1\rx\r").contains("Height isn't a number")
  expect screen.press("{backspace}\r").contains("Known: BM1 20.000")
}

test "Esc cancels, and q in a field doesn't quit" {
  var screen = screens.open(Book {})
  _ = screen.press("kq\r1")
  _ = screen.press(escape)
  expect screen.app.dialog is none and screen.app.survey.book == Book {}
  expect not screen.session.has_quit()
}

test "a new tolerance or known height judges every circuit again" {
  var screen = screens.open(book_of(channel_circuit(7)))
  expect screen.press("t6\r").contains("OUTSIDE TOLERANCE")
  expect screen.press("t7\r").contains("Closing error +7 mm, spread")
  expect screen.press("kBM1\r30\r").contains("30.007    30.000")
}

test "a circuit is typed in, and Enter accepts the suggested point and channel" {
  var screen = screens.open(book_of([]))
  _ = screen.press("bBM1\r1.5\r\r" + "iBed\r2.1\r0\rEast\r" + "fT1\r.9\r\r" + "b\r1.2\r\r")
  _ = screen.press("iBed\r2.5\r42.5\r\r" + "fT2\r1.7\r\r" + "b\r1.4\r\r" + "fBM1\r1.493\r\r")
  expect screen.app.survey.book == book_of(channel_circuit(7)) and screen.app.selected == 7
}

test "an empty book says how to start, and has nothing to edit or delete" {
  var screen = screens.open(Book {})
  expect screen.press("ed").contains("Press k") and screen.app.dialog is none
  expect screen.press("kBM1\r20\r").contains("Press b")
  _ = screen.press("b\r1.5\r\r")
  expect screen.app.survey.book.readings == [back("BM1", 1500)]
}

test "a reading without its decimal point, or a distance without a channel, is refused" {
  var screen = screens.open(book_of([]))
  expect screen.press("iA\r1250\r\r").contains("Reading needs a decimal point")
  expect screen.press("{clear}1.250\r5\r\r").contains("Channel can't be blank.")
  expect screen.app.survey.book.readings.is_empty()
}

test "a small letter adds at the end, and a capital inserts above the selected row" {
  var screen = screens.open(book_of([back("BM1", 1500), fore("T1", 900)]))
  _ = screen.press("IA\r2.0\r\r{up}b\r1.0\r\r")
  expect screen.app.survey.book.readings
    == [back("BM1", 1500), inter("A", 2000), fore("T1", 900), back("T1", 1000)]
}

test "a reading's value and its kind of sight can be corrected" {
  var screen = screens.open(book_of([back("BM1", 1500), inter("BM1", 1053)]))
  expect screen.press("e{shift_tab}{right}\t\r{clear}1.503\r\r").contains("Closing error -3 mm")
  expect screen.app.survey.book.readings[1] == fore("BM1", 1503)
}

test "a row that's opened and entered again is as it was" {
  book = book_of(channel_circuit(7))
  var screen = screens.open(book)
  _ = screen.press(up.repeat(each(0..8)) + "e\r\r\r\r")
  expect screen.app.dialog is none and screen.app.survey.book == book
}

test "any row survives being entered again, whatever its numbers or the suggestions" (
  sight: Sight,
  staff: Millimeters,
  distance: Millimeters?,
) {
  station = distance.map(along => Station { channel: "West", distance: along })
  book = book_of([
    on_bed("East", 0, 2000),
    fore("T1", 900),
    Reading { sight, point: "Lintel", staff, station },
  ])
  var screen = screens.open(book, (60, 12))
  expect screen.press("e").contains("Change row 3")
  fields = if station is none { 3 } else { 4 }
  expect screen.press("\r".repeat(fields)).contains("Row 3 changed.")
  expect screen.app.survey.book == book
}

test "an inserted row is offered the point and the channel above it, and gets what's offered" {
  readings: List<Reading> = [
    on_bed("North", 0, 2000),
    on_bed("South", 0, 2000),
    fore("T1", 900),
    on_bed("West", 0, 2000),
    fore("T2", 900),
  ]
  var screen = screens.open(book_of(readings))
  dialog = screen.press("{up}B\r1.2\r5\r")
  expect dialog.contains("Point          T1") and dialog.contains("Channel        South")
  _ = screen.press("\r")
  expect screen.app.survey.book.readings[3]
    == Reading { ..back("T1", 1200), station: Station { channel: "South", distance: 5000 } }
}

// A guess at either would give heights that look right.
test "no point is guessed among several known ones, or for a sight that isn't a backsight" {
  (above, key) = each((inter("A", 900), "b"), (fore("BM1", 900), "f"), (fore("T1", 900), "i"))
  var screen = screens.open(book_of([above]))
  expect screen.press("{key}\r1.5\r\r").contains("Point can't be blank.")
  expect screen.app.survey.book.readings == [above]
}

test "a blank reading, tolerance or new height is refused, and isn't taken for 0" {
  var screen = screens.open(book_of([]))
  (keys, field) = each(("iA\r \r\r", "Reading"), ("t\r", "Tolerance"), ("kBM3\r\r", "Height"))
  expect screen.press(keys).contains("{field} can't be blank.")
  expect screen.app.survey.book == book_of([])
}

test "a no-break space around a name is dropped too" {
  var screen = screens.open(book_of([]))
  _ = screen.press("b\u{a0}BM1\u{a0}\r1.5\r\r")
  expect screen.app.survey.book.readings == [back("BM1", 1500)]
}

test "the tolerance's dialog shows the one in force" {
  var screen = screens.open(Book { tolerance: 25 })
  expect screen.press("t").contains("now 25")
}

test "a notice lasts until the next key" {
  var screen = screens.open(book_of(channel_circuit(7)))
  expect screen.press("d").contains("deleted") and not screen.press(up).contains("deleted")
}

test "a deleted row comes back with u" {
  book = book_of(channel_circuit(7))
  var screen = screens.open(book)
  expect screen.press("d").contains("Row 8 deleted") and screen.app.selected == 6
  _ = screen.press("{up}{up}d")
  expect screen.app.survey.book.readings == book.readings[..4] + book.readings[5..7]
  _ = screen.press("uu")
  expect screen.app.survey.book == book and screen.app.selected == 7
}

test "an undo says what it has done" {
  var screen = screens.open(mistyped())
  expect screen.press("du").contains("Undone. Row 7 added: foresight on BM1.")
  expect screen.press("kBM2\r19.5\r").contains("BM2 is known at 19.500 m.")
  expect screen.press("u").contains("Undone. BM2 is no longer a known point.")
}

// A Khmer keyboard's space bar types this.
test "a zero-width space after a name doesn't make a second channel or point" {
  var screen = screens.open(book_of([back("BM1", 1500), on_bed("East", 0, 2100)]))
  _ = screen.press("iBed\r2.2\r40\rEast\u{200b}\r" + "iBed\r2.0\r90\r\r")
  expect screen.press("fBM1\u{200b}\r1.5\r\r").contains("Drains ← from 90 m to 0 m")
}

test "nothing unseen around a field changes what's entered" (before: Padding, after: Padding) {
  (start, end) = (samples.unseen(before), samples.unseen(after))
  var screen = screens.open(Book {}, (60, 12))
  for (key, fields) in [("k", "BM1,20"), ("b", "BM1,1.5,"), ("i", "Bed,2.1,5,East"), ("t", "7")] {
    _ = screen.press(key + fields.split(',').map(field => "{start}{field}{end}\r").join(""))
  }

  expect screen.app.survey.book == Book {
    tolerance: 7,
    known_heights: Map.of_pairs([("BM1", 20_000)]),
    readings: [back("BM1", 1500), on_bed("East", 5000, 2100)],
  }

  expect screen.press("i{start}{end}\r1.5\r\r").contains("Point can't be blank.")
}

test "a zero-width space inside a name doesn't split a channel, but case and spaces do" {
  (name, channels) = each(("Ea\u{200b}st", 1), ("east", 2), ("Ea st", 2))
  var screen = screens.open(site())
  shown = screen.press("iC\r2.300\r80\r{name}\r" + "iD\r2.250\r120\r\r" + closing_keys)
  expect channel.names(screen.app.survey.book).size == channels
  expect shown.contains("Drains → from 0 m to 120 m, falling 150 mm (1 in 800).") == (channels == 1)
}

test "a name that's typed is what can be seen of it" (
  word: Word,
  known: Slips,
  point: Slips,
  bed: Slips,
) {
  name = word.spelling
  var screen = screens.open(Book {}, (60, 12))
  _ = screen.press("k{with_slips(name, known)}\r20\r")
  _ = screen.press("b{with_slips(name, point)}\r1.5\r5\r{with_slips(name, bed)}\r")
  expect screen.app.survey.book == Book {
    known_heights: Map.of_pairs([(name, 20_000)]),
    readings: [Reading { ..back(name, 1500), station: Station { channel: name, distance: 5000 } }],
  }
}

test "Alt and an arrow doesn't go by words in a field" {
  var screen = screens.open(Book {})
  expect screen.press("kGate two{alt_left}s\r20\r").contains("Known: Gate twos 20.000")
}

test "Enter on the row of sights keeps the kind that's picked, and goes on to Point" {
  var screen = screens.open(mistyped())
  _ = screen.press("e{shift_tab}{left}\r")
  expect screen.session.focused_name() == "point"
  _ = screen.press("\r\r\r")
  expect screen.app.survey.book.readings[6] == inter("BM1", 1200) and screen.app.dialog is none
}

test "a click on a kind picks it and puts the cursor in Point, and what's typed stays" {
  var screen = screens.open(mistyped())
  sight = each(Sight.all)
  (before, after) = each(("", "BM1\r1.500\r\r"), ("BM\r1.5", "1\r00\r\r"))
  page = screen.press("i" + before)
  (_, row) = screens.place_of(page, "backsight  ")
  screen.click(screens.place_of(page.lines()[row], sight.name).0, row)
  _ = screen.press(after)
  expect screen.app.survey.book.readings.get(7) == Reading { sight, point: "BM1", staff: 1500 }
}

test "wherever the cursor is in any dialog, Enter goes on, finishes or says why it can't" {
  var screen = screens.open(site(), (60, 12))
  _ = screen.press(each("I", "e", "k", "t") + "\t".repeat(each(0..5)))
  before = screen.session.focused_name()
  _ = screen.press("\r")
  if screen.app.dialog is some(dialog) and dialog.complaint is none {
    expect screen.session.focused_name() != before
  }
}

test "wherever I click in any dialog, what I type next goes into a field" {
  set_time_limit(120s)
  var screen = screens.open(site(), (60, 12))
  _ = screen.press(each("I", "e", "k", "t"))
  for row in 0..12 {
    for column in 0..60 {
      screen.click(column, row)
      expect screen.press("§").contains("§")
      _ = screen.press(backspace)
    }
  }
}

test "the arrows pick a kind and stop at the ends, and a click beside the kinds picks none" {
  var screen = screens.open(site())
  _ = screen.press("i{shift_tab}")
  for (key, kind) in [
    (left, "backsight"),
    (left, "backsight"),
    (right, "intermediate"),
    (right, "foresight"),
    (right, "foresight"),
  ] {
    expect screen.press(key).contains("New {kind}")
    expect ui.highlighted_text(screen.frame()).lines() == [kind, "○"]
  }

  screen.click(60, screens.place_of(screen.press(""), "backsight  ").1)
  expect screen.press("").contains("New foresight") and screen.session.focused_name() == "point"
}
