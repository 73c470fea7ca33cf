// Presses Page Up and Page Down, and sees which row they select.
import server/scenarios { set_disk_fault, write_file }
import ./book_file
import ./keyboard { home, page_down, page_up }
import ./machine { book_path, press, start, type_slowly, with_book }
import ./samples { back, book_of, fore, inter, long_bed, mistyped, two_days }
import ./screens { rows_in_view }

test "a page key goes to the furthest row that fits in the table with the selected one" {
  book = each(
    long_bed(),
    book_of(List.filled(10, mistyped().readings).join([])),
    book_of(
      List.filled(25, [back("BM1", 1500), inter("BM2", 0), fore("BM1", 1500)])
        .flat_map(rows => rows)
    ),
  )
  var screen = screens.open(book, each((80, 24), (80, 35), (116, 24)))
  (start, key) = each((home, page_down), ("", page_up))
  _ = screen.press(start)
  for _ in 0..2 {
    from = screen.app.selected + 1
    in_view = rows_in_view(screen.press(key))
    to = screen.app.selected + 1
    expect in_view.has(from) and in_view.has(to)
    expect not in_view.has(from - 2 * (to - from).sign())
      and not in_view.has(to + 2 * (to - from).sign())
  }
}

test "a page key moves a row however short the table is, and stops at the ends" {
  var screen = screens.open(two_days(), (80, each(4, 10)))
  for (keys, row) in [(page_down, 13), (page_up, 12), (home + page_up, 0), (page_down, 1)] {
    _ = screen.press(keys)
    expect screen.app.selected == row
  }
}

test "a page is shorter once the two sides take rows from the table, but not beside it" {
  (size, first, second) = each(((80, 16), 4, 5), ((116, 24), 18, 35))
  var screen = screens.open(long_bed(), size)
  _ = screen.press(home)
  for number in [first, second] {
    _ = screen.press(page_down)
    expect screen.app.selected + 1 == number
  }
}

test "with no channel, the panel says how to get one and leaves the table a longer page" {
  var book = long_bed()
  for edit reading in book.readings { reading.station = none }
  var screen = screens.open(book)
  page = screen.press("")
  expect page.contains("Give readings a distance along a channel, and its profile appears here.")
  expect screen.press("c") == page and screen.app.selected == 61

  _ = screen.press(home + page_down)
  expect screen.app.selected + 1 == 15
}

test "a page key leaves the table alone behind a dialog or the help" {
  var screen = screens.open(long_bed())
  _ = screen.press(each("e", "?") + page_up)
  expect screen.app.selected == 61
}

test "a page key and d delete the same row, together or apart, whatever becomes of the save"
    with scenarios {
  (first, page_key, deleted) = each(("", page_up, 55), (home, page_down, 9))
  with_book(long_bed(), () => {
    program = start()
    match each("works", "slow", "fails") {
      "slow" => set_disk_fault(:slow(200ms))
      "fails" => write_file(book_path, book_file.encode(long_bed()) + " ")
      else => {}
    }

    groups: List<Str> = [first, "t", "5", "\r", page_key, "d"]
    if each(true, false) {
      type_slowly(program, [groups.join("")])
    } else {
      type_slowly(program, groups)
    }

    press(program, "", "Row {deleted} deleted.")
  })
}
