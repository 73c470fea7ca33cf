// These tests run whole copies of the program on a simulated machine.
import tasks
import server/scenarios {
  becomes_true, consistently, main_host, power_loss, read_file, set_disk_fault, start_command,
  write_file,
}
import ./book { Book }
import ./book_file
import ./machine {
  DiskDelay, Stop, book_path, has_printed, press, saved_book, screen, slow_disk, start, type_slowly,
  with_book, with_card, write_book,
}
import ./samples { back, book_of, closed_site, closing_keys, fore, long_bed, site, two_days }
import ./screens

fn is_saved(text: Str) -> Bool {
  becomes_true(5s, () => read_file(book_path) is some(saved) and saved.contains(text))
}

test "readings outlive a program that's killed" with scenarios {
  with_card(() => {
    first = start()
    press(first, "kBM1\r20\rb\r1.5\r\r", "21.500")
    _ = tasks.sleep(1s)
    first.signal(:kill)
    press(start(), "fBM1\r1.497\r\r", "Closing error +3 mm")
  })
}

test "an undo is saved like any other change" with scenarios {
  with_card(() => {
    first = start()
    press(first, "kBM1\r20\rb\r1.5\r\r", "21.500")
    expect is_saved("backsight")
    press(first, "d", "Row 1 deleted")
    expect is_saved(`"readings": []`)

    press(first, "u", "Undone")
    if each(true, false) {
      first.type_text("q")
      expect first.wait_for_exit(5s) == 0
    } else {
      _ = tasks.sleep(1s)
      first.signal(:kill)
    }

    press(start(), "", "21.500")
  })
}

test "of two copies that change one book at once, one saves and the other says that it hasn't"
    with scenarios {
  with_card(() => {
    programs = [start(), start()]
    for index, program in programs { program.type_text("kBM{index}\r20\r") }
    expect becomes_true(5s, () => programs.any(program => screen(program).contains("NOT SAVED")))

    for index, program in programs {
      is_refused = screen(program).contains("another program has changed the file")
      program.type_text("q")
      expect program.wait_for_exit(5s) == if is_refused { 1 } else { 0 }
      expect is_saved("BM{index}") == not is_refused
    }

    expect is_saved("BM")
  })
}

test "a save that failed is tried again" with scenarios {
  with_card(() => {
    program = start()
    main_host().edit_disk(disk => disk.free_bytes = 0)
    press(program, "kBM1\r20\r", "NOT SAVED")
    main_host().edit_disk(disk => disk.free_bytes = 1 << 30)
    expect is_saved("BM1") and becomes_true(1s, () => not screen(program).contains("NOT SAVED"))
  })
}

test "the book is saved while the next dialog is open" with scenarios {
  with_book(book_of([]), () => {
    press(start(), "bBM1\r1.5\r\r" + each("i", "?"), "Esc")
    expect is_saved("backsight")
  })
}

test "steady typing doesn't put the save off" with scenarios {
  with_book(book_of([]), () => {
    program = start()
    for _ in 0..10 {
      program.type_text("bBM1\r1.5\r\r")
      _ = tasks.sleep(100ms)
    }

    expect saved_book().readings.size >= 7
  })
}

test "NOT SAVED stays on the screen, and what's entered meanwhile is in the next try"
    with scenarios {
  with_book(book_of([]), () => {
    program = start()
    main_host().edit_disk(disk => disk.free_bytes = 0)
    press(program, "bBM1\r1.5\r\r", "NOT SAVED")
    for keys in ["bBM2\r1.2\r\r", "d", "u", "?", "\x1b", "k"] {
      program.type_text(keys)
      expect consistently(2s, () => screen(program).contains("NOT SAVED"))
    }

    expect saved_book() == book_of([])
    main_host().edit_disk(disk => disk.free_bytes = 1 << 30)
    _ = tasks.sleep(3100ms)
    expect saved_book() == book_of([back("BM1", 1500), back("BM2", 1200)])
  })
}

test "a book that's been changed by hand isn't saved over, even by later tries" with scenarios {
  with_book(book_of([]), () => {
    program = start()
    theirs = book_of([back("BM2", 900)])
    write_book(theirs)
    press(program, "bBM1\r1.5\r\r", "NOT SAVED")
    _ = tasks.sleep(10s)
    program.type_text("q")
    expect program.wait_for_exit(5s) == 1 and saved_book() == theirs
    expect has_printed(program, book_of([back("BM1", 1500)]))
  })
}

test "a copy that's stuck in its save doesn't freeze another" with scenarios {
  with_book(book_of([]), () => {
    (stuck, other) = (start(), start())
    set_disk_fault(:slow(1m))
    press(stuck, "t5\r", "Tolerance 5 mm")
    _ = tasks.sleep(1s)
    press(other, "t7\r", "NOT SAVED")
  })
}

test "a book that can't be saved is printed after a signal too, with exit code 1" with scenarios {
  with_book(book_of([]), () => {
    program = start()
    set_disk_fault(:full)
    press(program, "bBM1\r1.5\r\r", "21.500")
    program.signal(:term)
    expect program.wait_for_exit(10s) == 1
    expect has_printed(program, book_of([back("BM1", 1500)]))
  })
}

test "the last save after a signal may take as long as the disk needs" with scenarios {
  with_book(book_of([]), () => {
    program = start()
    set_disk_fault(:slow(10s))
    program.type_text("bBM1\r1.5\r\r")
    _ = tasks.sleep(50ms)
    program.signal(:hup)
    expect program.wait_for_exit(5m) == 129 and saved_book() == book_of([back("BM1", 1500)])
  })
}

test "a signal in the middle of a slow save loses nothing" with scenarios {
  with_book(book_of([]), () => {
    program = start()
    set_disk_fault(:slow(500ms))
    press(program, "bBM1\r1.5\r\r", "21.500")
    _ = tasks.sleep(100ms * each(0..14))
    program.signal(:term)
    expect program.wait_for_exit(10s) == 143
    expect saved_book() == book_of([back("BM1", 1500)])
    expect not program.terminal_output().contains("isn't saved")
  })
}

test "whatever fails, the file has a whole book, and the latest one if the exit code is 0"
    with scenarios {
  books = [
    book_of([]),
    book_of([back("BM1", 1500)]),
    book_of([back("BM1", 1500), back("BM2", 1200)]),
  ]
  with_book(books[0], () => {
    program = start()
    simulate(() => {
      program.type_text("bBM1\r1.5\r\r")
      _ = tasks.sleep(1s)
      program.type_text("bBM2\r1.2\r\rq")
      _ = program.wait_for_exit(1m)
    })

    exit_code = program.wait_for_exit(1m)
    power_loss()
    expect books.has(saved_book())
    if exit_code == 0 { expect saved_book() == books[2] }
    if exit_code == 1 { expect has_printed(program, books[2]) }

    // Whatever the failure left behind, the work can go on.
    next = start()
    next.type_text("t7\rq")
    expect next.wait_for_exit(5s) == 0 and saved_book().tolerance == 7
  })
}

test "Esc cancels a dialog during a slow save" with scenarios {
  with_book(book_of([]), () => {
    program = start()
    set_disk_fault(:slow(1s))
    type_slowly(program, ["bBM1\r1.5\r\r", "i", "\x1b", "f", "BM1\r1.497\r\r", "q"])
    expect program.wait_for_exit(5m) == 0
    expect saved_book() == book_of([back("BM1", 1500), fore("BM1", 1497)])
  })
}

table Step  | groups: List<Str> {
  add       | ["b", "BM1\r1.5\r\r"]
  close     | ["f", "BM1\r1.497\r\r"]
  wrong_key | ["i", "\x1b"]
  look_at   | ["e", "\x1b"]
  help      | ["?", "\x1b"]
  turn      | ["f", "T1\r1.2\r\r"]
  mark      | ["p"]
  delete    | ["d"]
  undo      | ["u"]
}

type Steps = List<Step> where it.size <= 5

test "the same keys make the same book, however slow the disk" (steps: Steps, delay: DiskDelay)
    with scenarios {
  groups = ([Step.add] + steps).flat_map(step => step.groups)
  var with_no_disk = screens.open(book_of([]), (60, 12))
  for keys in groups { _ = with_no_disk.press(keys) }

  with_book(book_of([]), () => {
    program = start()
    slow_disk(delay)
    type_slowly(program, groups + ["q"])
    expect program.wait_for_exit(5m) == 0 and saved_book() == with_no_disk.app.survey.book
  })
}

test "a reading outlives a kill a tenth of a second later" with scenarios {
  with_book(book_of([]), () => {
    program = start()
    program.type_text("bBM1\r1.5\r\r")
    _ = tasks.sleep(100ms)
    program.signal(:kill)
    expect saved_book() == book_of([back("BM1", 1500)])
  })
}

// With so few tolerances, a change often goes back to a book that was saved before.
table Setting | keys: Str {
  five        | "t5\r"
  seven       | "t7\r"
  undo        | "u"
}

// Each comes with the pause that follows it, in hundredths of a second.
type Settings = List<(Setting, u8)> where it.size <= 5

fn shows_saved_book(shown: Str) -> Bool { shown.contains("Tolerance {saved_book().tolerance} mm") }

test "what's on the screen is in the file, unless the screen says otherwise" (
  settings: Settings,
  delay: DiskDelay,
) with scenarios {
  with_book(book_of([]), () => {
    program = start()
    slow_disk(delay)
    for (setting, pause) in settings {
      program.type_text(setting.keys)
      _ = tasks.sleep(20ms + 10ms * Int(pause))
      shown = screen(program)
      expect shown.contains("Saving…") or shows_saved_book(shown)
    }

    _ = tasks.sleep(2m)
    shown = screen(program)
    expect not shown.contains("Saving…") and shows_saved_book(shown)
  })
}

test "a signal loses nothing, however long the disk holds the save up" with scenarios {
  with_book(book_of([]), () => {
    program = start()
    set_disk_fault(:slow(10s))
    program.type_text("bBM1\r1.5\r\r")
    _ = tasks.sleep(1s + 5s * each(0..16))
    program.signal(:term)
    expect program.wait_for_exit(10m) == 143
    expect saved_book() == book_of([back("BM1", 1500)])
  })
}

test "an undo back to the saved book is saved, wherever the slow save of its change has got to"
    with scenarios {
  with_book(book_of([]), () => {
    program = start()
    press(program, "t5\r", "Tolerance 5 mm")
    _ = tasks.sleep(1s)
    set_disk_fault(:slow(1s))
    press(program, "t7\r", "Saving…")
    _ = tasks.sleep(1s * each(0..8))
    type_slowly(program, ["u", "q"])
    expect program.wait_for_exit(5m) == 0 and saved_book().tolerance == 5
  })
}

test "a second Ctrl-C doesn't lose a reading that's still being saved" with scenarios {
  with_book(book_of([]), () => {
    program = start()
    set_disk_fault(:slow(2s))
    type_slowly(program, ["bBM1\r1.5\r\r", "fBM1\r1.497\r\r", "\x03"])
    program.signal(:int)
    _ = program.wait_for_exit(1m)
    entered = book_of([back("BM1", 1500), fore("BM1", 1497)])
    expect saved_book() == entered or has_printed(program, entered)
  })
}

test "however it's told to stop, and then told again, the book is saved or else printed"
    with scenarios {
  with_book(book_of([]), () => {
    program = start()
    set_disk_fault(:slow(2s))
    type_slowly(program, ["bBM1\r1.5\r\r", "fBM1\r1.497\r\r"])
    (first, second) = (each(Stop.all), each(Stop.all))
    first.send_to(program)
    _ = tasks.sleep(each(10ms, 300ms, 3s))
    second.send_to(program)

    entered = book_of([back("BM1", 1500), fore("BM1", 1497)])
    exit_code = program.wait_for_exit(5m)
    expect exit_code is not none
    if exit_code == 1 {
      expect has_printed(program, entered)

      // The disk works, so only the user can have called the save off.
      expect second is :ctrl_c | :interrupt
    } else {
      expect saved_book() == entered
    }
  })
}

test "a slow last save is announced, and Ctrl-C gives it up and prints the book" with scenarios {
  with_book(book_of([]), () => {
    program = start()
    set_disk_fault(:slow(1h))
    press(program, "t7\rq", "still saving")
    program.signal(:int)
    expect program.wait_for_exit(1s) == 1 and saved_book() == book_of([])
    expect has_printed(program, Book { ..book_of([]), tolerance: 7 })
  })
}

test "a save that failed is tried once more at the end, with no wait" with scenarios {
  with_book(book_of([]), () => {
    program = start()
    main_host().edit_disk(disk => disk.free_bytes = 0)
    press(program, "t7\r", "NOT SAVED")
    main_host().edit_disk(disk => disk.free_bytes = 1 << 30)
    program.type_text("q")
    expect program.wait_for_exit(500ms) == 0 and saved_book().tolerance == 7
    expect not program.terminal_output().contains("still saving")
  })
}

test "Esc cancels a dialog while the disk doesn't answer" with scenarios {
  with_book(book_of([]), () => {
    program = start()
    set_disk_fault(:stalled(book_path))
    type_slowly(program, ["bBM1\r1.5\r\r", "i", "\x1b", "f", "BM1\r1.497\r\r", "q"])
    set_disk_fault(:ok)
    expect program.wait_for_exit(5m) == 0
    expect saved_book() == book_of([back("BM1", 1500), fore("BM1", 1497)])
  })
}

test "the screen answers every key while the disk doesn't" (steps: Steps) with scenarios {
  var with_no_disk = screens.open(book_of([]))
  with_book(book_of([]), () => {
    program = start()
    set_disk_fault(:stalled(book_path))
    for keys in ([Step.add] + steps).flat_map(step => step.groups) {
      type_slowly(program, [keys])
      expect screen(program) == with_no_disk.press(keys)
    }

    set_disk_fault(:ok)
    program.type_text("q")
    expect program.wait_for_exit(5m) == 0 and saved_book() == with_no_disk.app.survey.book
  })
}

test "however it's stopped, it waits for a disk that doesn't answer, unless Ctrl-C says not to"
    with scenarios {
  with_book(book_of([]), () => {
    program = start()
    set_disk_fault(:stalled(book_path))
    type_slowly(program, ["bBM1\r1.5\r\r", "fBM1\r1.497\r\r"])
    each(Stop.all).send_to(program)
    expect program.wait_for_exit(1h) is none

    entered = book_of([back("BM1", 1500), fore("BM1", 1497)])
    if each(true, false) {
      program.signal(:int)
      expect program.wait_for_exit(1s) == 1
      expect has_printed(program, entered)
    } else {
      set_disk_fault(:ok)
      expect program.wait_for_exit(5s) is some(code) and code != 1 and saved_book() == entered
    }
  })
}

test "Esc and f that arrive together start a foresight, whatever was open" with scenarios {
  with_book(site(), () => {
    program = start()
    type_slowly(program, [each("i", "e", "?", ""), "\x1bf", "BM1\r1.497\r\r"])
    expect saved_book() == closed_site() and screen(program).contains("Closing error +3 mm")
  })
}

test "of Esc and a d, a p or a u that arrive together, only the Esc counts" with scenarios {
  with_book(site(), () => {
    program = start()
    type_slowly(program, [closing_keys, each("e", "?", ""), "\x1b" + each("d", "p", "u")])
    expect saved_book() == closed_site() and not screen(program).contains("Esc")

    type_slowly(program, ["d"])
    expect saved_book() == site()
  })
}

test "any key that arrives with Esc does what it would after a pause, except d, p and u"
    with scenarios {
  set_time_limit(120s)
  key = each(List.filled_by(96, at => "{Char(u8(0x20 + at))}") + ["\r", "\x1b[A", "ក"])
  with_book(site(), () => {
    program = start()
    var one_by_one = screens.open(site())
    for opening in [closing_keys, "e", "?"] {
      type_slowly(program, [opening, "\x1b" + key])
      for keys in [opening, "\x1b", if key is "d" | "p" | "u" { "" } else { key }] {
        _ = one_by_one.press(keys)
      }

      if one_by_one.session.has_quit() {
        expect program.wait_for_exit(1s) == 0
        return
      }

      // Nothing saves the book on that screen.
      one_by_one.app.mark_saved()
      expect screen(program) == one_by_one.press("")
      type_slowly(program, ["\x1b"])
      _ = one_by_one.press("\x1b")
    }
  })
}

// How long after one group of keys the next one arrives.
table Gap  | time: Duration {
  together | 0s
  hurried  | 10ms
  paused   | 300ms
}

// A step has two groups at most, and this has the gap before each.
type TimedSteps = List<(Step, Gap, Gap)> where it.size <= 6

test "the same keys make the same book, however they're bunched in time" (steps: TimedSteps)
    with scenarios {
  with_book(site(), () => {
    program = start()
    var one_by_one = screens.open(site(), (60, 12)), bunch = "", follows_escape = false
    for (step, first_gap, second_gap) in steps {
      for index, keys in step.groups {
        gap = if index == 0 { first_gap } else { second_gap }
        if gap is not :together { program.type_text(replace(edit bunch, "")) }
        _ = tasks.sleep(gap.time)
        bunch.add(keys)

        is_dropped = follows_escape and gap is not :paused and step is :delete | :mark | :undo
        if not is_dropped { _ = one_by_one.press(keys) }
        follows_escape = keys == "\x1b"
      }
    }

    program.type_text(bunch + "q")
    expect program.wait_for_exit(5s) == 0 and saved_book() == one_by_one.app.survey.book
  })
}

test "a save that's under way at the end, and then fails, isn't the last" with scenarios {
  with_book(site(), () => {
    program = start()
    set_disk_fault(:stalled(book_path))
    press(program, "t7\r", "Saving…")
    stop = each(Stop.all)
    stop.send_to(program)
    _ = tasks.sleep(300ms)

    // One of the save's changes to the disk fails, and all the later ones work.
    passing = each(0..4)
    main_host().edit_disk(disk => disk.failing_changes = [passing])
    set_disk_fault(:ok)
    expect program.wait_for_exit(1s) == stop.exit_code and saved_book().tolerance == 7
    expect main_host().edit_disk(disk => disk.failing_changes.is_empty())
    expect not program.terminal_output().contains("tolerance_mm")
  })
}

test "a peg is saved with the book, and a file that also knows its name is refused" with scenarios {
  var unmarked = two_days()
  unmarked.readings[3].is_peg = false
  with_book(unmarked, () => {
    first = start()
    press(first, "\x1b[A".repeat(10) + "p", "Peg at 19.502.")
    first.type_text("q")
    expect first.wait_for_exit(5s) == 0 and saved_book() == two_days()

    second = start()
    press(second, "", "Drains → from 0 m to 400 m, falling 100 mm (1 in 4,000).")
    expect screen(second).contains("From the peg in row 4.")
    second.type_text("q")
    expect second.wait_for_exit(5s) == 0

    saved = read_file(book_path) else panic("the book's file is gone")
    by_hand = saved.replace(`"BM1": 20000`, `"BM1": 20000, "P2": 19502`)
    write_file(book_path, by_hand)
    third = start_command(book_path, has_terminal: true)
    expect third.wait_for_exit(5s) == 1 and read_file(book_path) == by_hand
    expect third.terminal_output().contains("P2 can't be both a known point and a peg.")
  })
}

test "a page key and d delete the same row, together or apart, whatever becomes of the save"
    with scenarios {
  (first, page_key, deleted) = each(("", "\x1b[5~", 55), ("\x1b[H", "\x1b[6~", 9))
  with_book(long_bed(), () => {
    program = start()
    match each("works", "slow", "fails") {
      "slow" => set_disk_fault(:slow(200ms))
      "fails" => write_file(book_path, book_file.encode(long_bed()) + " ")
      else => {}
    }

    groups: List<Str> = [first, "t", "5", "\r", page_key, "d"]
    if each(true, false) {
      type_slowly(program, [groups.join("")])
    } else {
      type_slowly(program, groups)
    }

    press(program, "", "Row {deleted} deleted.")
  })
}
