// Tells the whole program to stop, by a key or a signal, and sees what becomes of its last save.
import tasks
import server/scenarios { main_host, set_disk_fault }
import ./book { Book }
import ./keyboard { ctrl_c }
import ./machine { Stop, book_path, has_printed, press, saved_book, start, type_slowly, with_book }
import ./samples { back, book_of, fore, site }

test "a book that can't be saved is printed after a signal too, with exit code 1" with scenarios {
  with_book(book_of([]), () => {
    program = start()
    set_disk_fault(:full)
    press(program, "bBM1\r1.5\r\r", "21.500")
    program.signal(:term)
    expect program.wait_for_exit(10s) == 1
    expect has_printed(program, book_of([back("BM1", 1500)]))
  })
}

test "the last save after a signal may take as long as the disk needs" with scenarios {
  with_book(book_of([]), () => {
    program = start()
    set_disk_fault(:slow(10s))
    program.type_text("bBM1\r1.5\r\r")
    _ = tasks.sleep(50ms)
    program.signal(:hup)
    expect program.wait_for_exit(5m) == 129 and saved_book() == book_of([back("BM1", 1500)])
  })
}

test "a signal in the middle of a slow save loses nothing" with scenarios {
  with_book(book_of([]), () => {
    program = start()
    set_disk_fault(:slow(500ms))
    press(program, "bBM1\r1.5\r\r", "21.500")
    _ = tasks.sleep(100ms * each(0..14))
    program.signal(:term)
    expect program.wait_for_exit(10s) == 143
    expect saved_book() == book_of([back("BM1", 1500)])
    expect not program.terminal_output().contains("isn't saved")
  })
}

test "a signal loses nothing, however long the disk holds the save up" with scenarios {
  with_book(book_of([]), () => {
    program = start()
    set_disk_fault(:slow(10s))
    program.type_text("bBM1\r1.5\r\r")
    _ = tasks.sleep(1s + 5s * each(0..16))
    program.signal(:term)
    expect program.wait_for_exit(10m) == 143
    expect saved_book() == book_of([back("BM1", 1500)])
  })
}

test "a second Ctrl-C doesn't lose a reading that's still being saved" with scenarios {
  with_book(book_of([]), () => {
    program = start()
    set_disk_fault(:slow(2s))
    type_slowly(program, ["bBM1\r1.5\r\r", "fBM1\r1.497\r\r", ctrl_c])
    program.signal(:int)
    _ = program.wait_for_exit(1m)
    entered = book_of([back("BM1", 1500), fore("BM1", 1497)])
    expect saved_book() == entered or has_printed(program, entered)
  })
}

test "however it's told to stop, and then told again, the book is saved or else printed"
    with scenarios {
  with_book(book_of([]), () => {
    program = start()
    set_disk_fault(:slow(2s))
    type_slowly(program, ["bBM1\r1.5\r\r", "fBM1\r1.497\r\r"])
    (first, second) = (each(Stop.all), each(Stop.all))
    first.send_to(program)
    _ = tasks.sleep(each(10ms, 300ms, 3s))
    second.send_to(program)

    entered = book_of([back("BM1", 1500), fore("BM1", 1497)])
    exit_code = program.wait_for_exit(5m)
    expect exit_code is not none
    if exit_code == 1 {
      expect has_printed(program, entered)

      // The disk works, so only the user can have called the save off.
      expect second is :ctrl_c | :interrupt
    } else {
      expect saved_book() == entered
    }
  })
}

test "a slow last save is announced, and Ctrl-C gives it up and prints the book" with scenarios {
  with_book(book_of([]), () => {
    program = start()
    set_disk_fault(:slow(1h))
    press(program, "t7\rq", "still saving")
    program.signal(:int)
    expect program.wait_for_exit(1s) == 1 and saved_book() == book_of([])
    expect has_printed(program, Book { ..book_of([]), tolerance: 7 })
  })
}

test "a save that failed is tried once more at the end, with no wait" with scenarios {
  with_book(book_of([]), () => {
    program = start()
    main_host().edit_disk(disk => disk.free_bytes = 0)
    press(program, "t7\r", "NOT SAVED")
    main_host().edit_disk(disk => disk.free_bytes = 1 << 30)
    program.type_text("q")
    expect program.wait_for_exit(500ms) == 0 and saved_book().tolerance == 7
    expect not program.terminal_output().contains("still saving")
  })
}

test "however it's stopped, it waits for a disk that doesn't answer, unless Ctrl-C says not to"
    with scenarios {
  with_book(book_of([]), () => {
    program = start()
    set_disk_fault(:stalled(book_path))
    type_slowly(program, ["bBM1\r1.5\r\r", "fBM1\r1.497\r\r"])
    each(Stop.all).send_to(program)
    expect program.wait_for_exit(1h) is none

    entered = book_of([back("BM1", 1500), fore("BM1", 1497)])
    if each(true, false) {
      program.signal(:int)
      expect program.wait_for_exit(1s) == 1
      expect has_printed(program, entered)
    } else {
      set_disk_fault(:ok)
      expect program.wait_for_exit(5s) is some(code) and code != 1 and saved_book() == entered
    }
  })
}

test "a save that's under way at the end, and then fails, isn't the last" with scenarios {
  with_book(site(), () => {
    program = start()
    set_disk_fault(:stalled(book_path))
    press(program, "t7\r", "Saving…")
    stop = each(Stop.all)
    stop.send_to(program)
    _ = tasks.sleep(300ms)

    // One of the save's changes to the disk fails, and all the later ones work.
    passing = each(0..4)
    main_host().edit_disk(disk => disk.failing_changes = [passing])
    set_disk_fault(:ok)
    expect program.wait_for_exit(1s) == stop.exit_code and saved_book().tolerance == 7
    expect main_host().edit_disk(disk => disk.failing_changes.is_empty())
    expect not program.terminal_output().contains("tolerance_mm")
  })
}
