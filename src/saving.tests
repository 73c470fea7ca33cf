// Runs the whole program, and sees that it saves as it goes or else says that it hasn't.
import tasks
import server/scenarios {
  becomes_true, consistently, main_host, power_loss, read_file, set_disk_fault,
}
import ./keyboard { escape }
import ./machine {
  DiskDelay, book_path, has_printed, press, saved_book, screen, slow_disk, start, type_slowly,
  with_book, with_card, write_book,
}
import ./samples { back, book_of }

fn is_saved(text: Str) -> Bool {
  becomes_true(5s, () => read_file(book_path) is some(saved) and saved.contains(text))
}

test "readings outlive a program that's killed" with scenarios {
  with_card(() => {
    first = start()
    press(first, "kBM1\r20\rb\r1.5\r\r", "21.500")
    _ = tasks.sleep(1s)
    first.signal(:kill)
    press(start(), "fBM1\r1.497\r\r", "Closing error +3 mm")
  })
}

test "an undo is saved like any other change" with scenarios {
  with_card(() => {
    first = start()
    press(first, "kBM1\r20\rb\r1.5\r\r", "21.500")
    expect is_saved("backsight")
    press(first, "d", "Row 1 deleted")
    expect is_saved(`"readings": []`)

    press(first, "u", "Undone")
    if each(true, false) {
      first.type_text("q")
      expect first.wait_for_exit(5s) == 0
    } else {
      _ = tasks.sleep(1s)
      first.signal(:kill)
    }

    press(start(), "", "21.500")
  })
}

test "of two copies that change one book at once, one saves and the other says that it hasn't"
    with scenarios {
  with_card(() => {
    programs = [start(), start()]
    for index, program in programs { program.type_text("kBM{index}\r20\r") }
    expect becomes_true(5s, () => programs.any(program => screen(program).contains("NOT SAVED")))

    for index, program in programs {
      is_refused = screen(program).contains("another program has changed the file")
      program.type_text("q")
      expect program.wait_for_exit(5s) == if is_refused { 1 } else { 0 }
      expect is_saved("BM{index}") == not is_refused
    }

    expect is_saved("BM")
  })
}

test "a save that failed is tried again" with scenarios {
  with_card(() => {
    program = start()
    main_host().edit_disk(disk => disk.free_bytes = 0)
    press(program, "kBM1\r20\r", "NOT SAVED")
    main_host().edit_disk(disk => disk.free_bytes = 1 << 30)
    expect is_saved("BM1") and becomes_true(1s, () => not screen(program).contains("NOT SAVED"))
  })
}

test "the book is saved while the next dialog is open" with scenarios {
  with_book(book_of([]), () => {
    press(start(), "bBM1\r1.5\r\r" + each("i", "?"), "Esc")
    expect is_saved("backsight")
  })
}

test "steady typing doesn't put the save off" with scenarios {
  with_book(book_of([]), () => {
    program = start()
    for _ in 0..10 {
      program.type_text("bBM1\r1.5\r\r")
      _ = tasks.sleep(100ms)
    }

    expect saved_book().readings.size >= 7
  })
}

test "NOT SAVED stays on the screen, and what's entered meanwhile is in the next try"
    with scenarios {
  with_book(book_of([]), () => {
    program = start()
    main_host().edit_disk(disk => disk.free_bytes = 0)
    press(program, "bBM1\r1.5\r\r", "NOT SAVED")
    for keys in ["bBM2\r1.2\r\r", "d", "u", "?", escape, "k"] {
      program.type_text(keys)
      expect consistently(2s, () => screen(program).contains("NOT SAVED"))
    }

    expect saved_book() == book_of([])
    main_host().edit_disk(disk => disk.free_bytes = 1 << 30)
    _ = tasks.sleep(3100ms)
    expect saved_book() == book_of([back("BM1", 1500), back("BM2", 1200)])
  })
}

test "a book that's been changed by hand isn't saved over, even by later tries" with scenarios {
  with_book(book_of([]), () => {
    program = start()
    theirs = book_of([back("BM2", 900)])
    write_book(theirs)
    press(program, "bBM1\r1.5\r\r", "NOT SAVED")
    _ = tasks.sleep(10s)
    program.type_text("q")
    expect program.wait_for_exit(5s) == 1 and saved_book() == theirs
    expect has_printed(program, book_of([back("BM1", 1500)]))
  })
}

test "a copy that's stuck in its save doesn't freeze another" with scenarios {
  with_book(book_of([]), () => {
    (stuck, other) = (start(), start())
    set_disk_fault(:slow(1m))
    press(stuck, "t5\r", "Tolerance 5 mm")
    _ = tasks.sleep(1s)
    press(other, "t7\r", "NOT SAVED")
  })
}

test "whatever fails, the file has a whole book, and the latest one if the exit code is 0"
    with scenarios {
  books = [
    book_of([]),
    book_of([back("BM1", 1500)]),
    book_of([back("BM1", 1500), back("BM2", 1200)]),
  ]
  with_book(books[0], () => {
    program = start()
    simulate(() => {
      program.type_text("bBM1\r1.5\r\r")
      _ = tasks.sleep(1s)
      program.type_text("bBM2\r1.2\r\rq")
      _ = program.wait_for_exit(1m)
    })

    exit_code = program.wait_for_exit(1m)
    power_loss()
    expect books.has(saved_book())
    if exit_code == 0 { expect saved_book() == books[2] }
    if exit_code == 1 { expect has_printed(program, books[2]) }

    // Whatever the failure left behind, the work can go on.
    next = start()
    next.type_text("t7\rq")
    expect next.wait_for_exit(5s) == 0 and saved_book().tolerance == 7
  })
}

test "a reading outlives a kill a tenth of a second later" with scenarios {
  with_book(book_of([]), () => {
    program = start()
    program.type_text("bBM1\r1.5\r\r")
    _ = tasks.sleep(100ms)
    program.signal(:kill)
    expect saved_book() == book_of([back("BM1", 1500)])
  })
}

// With so few tolerances, a change often goes back to a book that was saved before.
table Setting | keys: Str {
  five        | "t5\r"
  seven       | "t7\r"
  undo        | "u"
}

// Each comes with the pause that follows it, in hundredths of a second.
type Settings = List<(Setting, u8)> where it.size <= 5

fn shows_saved_book(shown: Str) -> Bool { shown.contains("Tolerance {saved_book().tolerance} mm") }

test "what's on the screen is in the file, unless the screen says otherwise" (
  settings: Settings,
  delay: DiskDelay,
) with scenarios {
  with_book(book_of([]), () => {
    program = start()
    slow_disk(delay)
    for (setting, pause) in settings {
      program.type_text(setting.keys)
      _ = tasks.sleep(20ms + 10ms * Int(pause))
      shown = screen(program)
      expect shown.contains("Saving…") or shows_saved_book(shown)
    }

    _ = tasks.sleep(2m)
    shown = screen(program)
    expect not shown.contains("Saving…") and shows_saved_book(shown)
  })
}

test "an undo back to the saved book is saved, wherever the slow save of its change has got to"
    with scenarios {
  with_book(book_of([]), () => {
    program = start()
    press(program, "t5\r", "Tolerance 5 mm")
    _ = tasks.sleep(1s)
    set_disk_fault(:slow(1s))
    press(program, "t7\r", "Saving…")
    _ = tasks.sleep(1s * each(0..8))
    type_slowly(program, ["u", "q"])
    expect program.wait_for_exit(5m) == 0 and saved_book().tolerance == 5
  })
}
