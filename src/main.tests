// These tests run the real main on a fake terminal. Time is simulated, so waiting takes no time.
import json
import sockets { FakeSignals }
import system { FakeDisk, FakeEnv, FakeLog, FakeStdin, FakeStdout }
import unix { FakeTerminal }
import ./book { Book, Reading }
import ./keyboard { ctrl_c }
import ./samples { back, book_of, closed_site, on_bed, peg, site, two_days }
import ./screens

with Env = FakeEnv { vars: Map(), arguments: ["book.json"] },
  Fs, Disk, FileInfo, FileControl = FakeDisk.new(),
  Log = FakeLog.new(),
  Signals = FakeSignals.new(),
  Stdin = FakeStdin { input: [], stays_open: true },
  Stdout, Console = FakeStdout.new(),
  Terminal = FakeTerminal.new()

test "q quits, and the terminal is put back" {
  // If the q were lost, the program would rightly keep running.
  run_as_written()
  Stdin.after(2s, "q")
  expect main() == 0 and Terminal.mode is :normal
  expect Stdout.out.contains("Level book")
}

test "Ctrl-C isn't a success" {
  run_as_written()
  Stdin.after(1s, ctrl_c)
  expect main() == 130
}

test "the terminal is put back after SIGTERM" {
  run_as_written()  // If the signal were lost, the program would rightly keep running.
  Signals.after(1s, :term)
  _ = main()
  expect Terminal.mode is :normal and Signals.exit_signal == :term
}

test "it says so if there's no terminal" {
  Terminal.attached = false
  expect main() == 1 and Log.lines.any(line => line.contains("can't use the terminal"))
}

test "a file that isn't a book is left alone" {
  run_as_written()
  Fs.files["book.json"] = copy "shopping list".bytes
  expect main() == 1 and Fs.files["book.json"] == "shopping list"
  expect Log.lines.any(line => line.contains("can't open the book"))
}

test "the spaces around a name in the file are dropped, as they are when it's typed" {
  run_as_written()
  by_hand = book_file.encode(Book {
    known_heights: Map.of_pairs([("BM1 ", 20_000), ("BM2", 19_000)]),
    readings: [back(" BM1", 1500), on_bed("East\t", 0, 2100)],
  })

  Fs.files["book.json"] = copy by_hand.bytes
  expect load("book.json").app.survey.book == book_of([back("BM1", 1500), on_bed("East", 0, 2100)])

  // Just looking at a book doesn't write it.
  Stdin.after(2s, "q")
  expect main() == 0 and Fs.files["book.json"] == by_hand
}

test "a name in the file that's only spaces, or has two heights without them, is refused" {
  run_as_written()
  (contents, reason) = each(
    (`{"known_heights_mm":{"BM1":1,"BM1 ":2}}`, "BM1 is known twice"),
    (`{"known_heights_mm":{" ":1}}`, "a name has only spaces"),
    (`{"readings":[{"sight":"backsight","point":" ","staff_mm":1}]}`, "a name has only spaces"),
  )
  Fs.files["book.json"] = copy contents.bytes
  expect main() == 1 and Fs.files["book.json"] == contents
  expect Log.lines.any(line => line.contains(reason))
}

test "a zero-width space inside a name in the file doesn't split a channel" {
  run_as_written()
  var book = closed_site()
  book.readings.insert(3, on_bed("Ea\u{200b}st", 80_000, 2300))
  book.readings.insert(4, on_bed("Ea\u{200b}st", 120_000, 2250))
  Fs.files["book.json"] = book_file.encode(book).into_bytes()
  expect screens.text_of(load("book.json").app.survey.book)
    .contains("Drains → from 0 m to 120 m, falling 150 mm (1 in 800).")
}

test "a file that knows a point twice opens if the heights agree, and is otherwise refused" {
  run_as_written()
  var book = site()
  height = each(20_000, 20_001)
  book.known_heights[each("B\u{200b}M1", "BM1 ")] = height
  contents = book_file.encode(book)
  Fs.files["book.json"] = copy contents.bytes
  if height == 20_000 {
    expect load("book.json").app.survey.book == site()
  } else {
    Stdin.after(2s, "q")
    expect main() == 1 and Log.lines.any(line => line.contains("BM1"))
  }

  expect Fs.files["book.json"] == contents
}

test "a file that spells a known point the same way twice is refused, even at one height" {
  run_as_written()
  contents = `{"known_heights_mm": {"BM1": 20000, "BM1": 20000}}`
  Fs.files["book.json"] = copy contents.bytes
  expect main() == 1 and Fs.files["book.json"] == contents
  expect Log.lines.any(line => line.contains("appears twice"))
}

test "a file that breaks a rule of pegs is refused and left alone, and the point is named" {
  run_as_written()
  var book = two_days()
  reason = match each(0..6) {
    0 => {
      book.known_heights[each("P2", "P\u{200b}2 ")] = 19_502
      "P2 can't be both a known point and a peg."
    }
    1 => {
      book.readings[5].is_peg = true
      "BM1 can't be both a known point and a peg."
    }
    2 => {
      book.readings[13] = peg(each("P2", " P\u{200b}2"), 1346)
      "P2 can't be a peg twice: it's marked in row 4."
    }
    3 => {
      book.readings[2].is_peg = true
      "P1 can't be a peg in row 3: only a foresight can."
    }
    4 => {
      book.readings[7].is_peg = true
      "A can't be a peg in row 8: only a foresight can."
    }
    else => {
      book.readings += [peg("ប្រឡាយ 2", 1000), peg("ប្រឡាយ 2", 1000)]
      "ប្រឡាយ 2 can't be a peg twice: it's marked in row 15."
    }
  }

  contents = book_file.encode(book)
  Fs.files["book.json"] = copy contents.bytes
  expect main() == 1 and Fs.files["book.json"] == contents
  expect Log.lines == ["levelbook: can't open the book: {reason}"]
}

test "a file's pegs are kept when it's opened" {
  run_as_written()
  Fs.files["book.json"] = book_file.encode(two_days()).into_bytes()
  expect load("book.json").app.survey.book == two_days()
}

test "the last change is saved, however soon and however the program ends" {
  run_as_written()
  Stdin.after(1s, "kBM1\r20\r")
  match each("q", ctrl_c, "hang up") {
    "hang up" => Signals.after(1010ms, :hup)
    key => Stdin.after(1010ms, key)
  }

  _ = main()
  expect book_file.open("book.json").1.known_heights.get("BM1") == 20_000
}

test "a book that can't be saved is printed at the end" {
  run_as_written()
  Fs.free_bytes = 0
  Stdin.after(1s, "t7\r")
  Stdin.after(2s, "q")
  expect main() == 1 and Stdout.out.contains("NOT SAVED")
  expect Stdout.out.contains(json.encode(Book { tolerance: 7 }))
}
