// Meddles with a book that's been saved, and sees what the program's last look at the file does.
import json
import tasks
import unix { SignalKind }
import server/scenarios { HostProcess, read_file, set_disk_fault }
import ./book { Book }
import ./book_file
import ./keyboard { up }
import ./machine {
  Stop, all_files, book_path, copy_path, has_printed, is_home_untouched, press, saved_book, start,
  with_book, write_book,
}
import ./meddling { Meddling, has_card, remove }
import ./samples { closing_keys, mistyped, site, six_rows }
import ./screens

// Opens `mistyped`, deletes the last of its seven rows and lets that be saved.
fn delete_a_row() -> HostProcess {
  program = start()
  press(program, "d", "Row 7 deleted.")
  _ = tasks.sleep(1s)
  expect saved_book() == six_rows()
  program
}

test "if an older file is put back after the last save, it's left alone and the book is copied"
    with scenarios {
  with_book(mistyped(), () => {
    program = delete_a_row()
    write_book(mistyped())
    each(Stop.quit, Stop.terminate).send_to(program)
    expect program.wait_for_exit(5s) == 1 and has_printed(program, six_rows())
    expect program.terminal_output().contains(copy_path(1))
    expect saved_book(copy_path(1)) == six_rows() and saved_book() == mistyped()
  })
}

test "a file that's removed after the last save is saved again" with scenarios {
  with_book(mistyped(), () => {
    program = delete_a_row()
    remove(book_path)
    program.type_text("q")
    expect program.wait_for_exit(5s) == 0 and is_home_untouched()
    expect read_file(book_path) == book_file.encode(six_rows())
  })
}

test "a folder that's removed after the last save isn't made again, and the book is copied"
    with scenarios {
  with_book(mistyped(), () => {
    program = delete_a_row()
    remove("card")
    program.type_text("q")
    expect program.wait_for_exit(5s) == 1 and has_printed(program, six_rows())
    expect program.terminal_output().contains(copy_path(1))
    expect saved_book(copy_path(1)) == six_rows()
    expect not has_card()
  })
}

test "a run that changed nothing doesn't bring a removed file back" with scenarios {
  with_book(mistyped(), () => {
    program = start()
    remove(book_path)
    program.type_text("q")
    expect program.wait_for_exit(5s) == 0
    expect read_file(book_path) is none and is_home_untouched()
  })
}

table Entry | keys: Str {
  tolerance | "t5\r"
  reading   | closing_keys
  undo      | "u"
  look      | up
}

type Happening = enter(Entry) | meddle(Meddling) | rest
type Happenings = List<Happening> where it.size <= 5

// The book that the next run would open.
fn book_on_card() -> Book? {
  var found = try json.try_decode<Book>(try read_file(book_path))
  found.clean_names()
  found
}

test "whatever befalls the file and whenever, a changed book ends up in it, or else I'm told" (
  happenings: Happenings,
  stop: Stop,
) with scenarios {
  with_book(site(), () => {
    program = start()
    var with_no_disk = screens.open(site(), (60, 12)), is_changed = false
    for happening in happenings {
      match happening {
        :enter(entry) => {
          program.type_text(entry.keys)
          _ = with_no_disk.press(entry.keys)
          if entry is :tolerance | :reading { is_changed = true }
        }
        :meddle(kind) => kind.cause(with_no_disk.app.survey.book)
        :rest => _ = tasks.sleep(4s)
      }

      _ = tasks.sleep(100ms)
    }

    shown = with_no_disk.app.survey.book
    before = all_files()
    stop.send_to(program)
    exit_code = program.wait_for_exit(5s)
    if not is_changed {
      expect exit_code == stop.exit_code and all_files() == before
    } else if exit_code == 1 {
      expect has_printed(program, shown) and saved_book(copy_path(1)) == shown
      expect all_files().get(book_path) == before.get(book_path)
    } else {
      expect exit_code == stop.exit_code and book_on_card() == shown and is_home_untouched()
    }
  })
}

test "however it's stopped, the file that it finds after the last save decides how it ends"
    with scenarios {
  with_book(mistyped(), () => {
    program = delete_a_row()
    (kind, stop) = (each(Meddling.all), each(Stop.all))
    kind.cause(six_rows())
    var expected = all_files()
    stop.send_to(program)

    contents = book_file.encode(six_rows()).into_bytes()
    if kind is :respell | :remove_file {
      if kind is :remove_file { expected[book_path] = contents }
      expect program.wait_for_exit(5s) == stop.exit_code and not has_printed(program, six_rows())
    } else {
      expected[copy_path(1)] = contents
      expect program.wait_for_exit(5s) == 1 and has_printed(program, six_rows())
      expect program.terminal_output().contains(copy_path(1))
    }

    expect all_files() == expected
  })
}

test "a slow look at the file is announced and waited for, and only Ctrl-C gives it up"
    with scenarios {
  with_book(mistyped(), () => {
    program = delete_a_row()
    if each(false, true) { remove(book_path) }
    set_disk_fault(:stalled("card"))
    press(program, "q", "still saving")
    signal: SignalKind = each(:int, :term, :hup, :quit)
    program.signal(signal)
    if signal is :int {
      expect program.wait_for_exit(1s) == 1 and has_printed(program, six_rows())
    } else {
      expect program.wait_for_exit(1h) is none
      set_disk_fault(:ok)
      expect program.wait_for_exit(1s) == 0 and saved_book() == six_rows()
    }

    expect is_home_untouched()
  })
}

test "a change that's been undone still counts as one" with scenarios {
  with_book(mistyped(), () => {
    program = delete_a_row()
    press(program, "u", "Undone.")
    _ = tasks.sleep(1s)
    remove(book_path)
    program.type_text("q")
    expect program.wait_for_exit(5s) == 0 and saved_book() == mistyped()
  })
}

test "a full disk doesn't matter at the end, unless the book has to be saved again" with scenarios {
  with_book(mistyped(), () => {
    program = delete_a_row()
    is_removed = each(false, true)
    if is_removed { remove(book_path) }
    set_disk_fault(:full, optional: not is_removed)
    program.type_text("q")
    expect program.wait_for_exit(5s) == if is_removed { 1 } else { 0 }
    expect has_printed(program, six_rows()) == is_removed
  })
}

test "of two programs that find the file gone at once, one saves its book and the other copies it"
    with scenarios {
  with_book(site(), () => {
    var programs = List<HostProcess>()
    for tolerance in 0..2 {
      programs.push(start())
      press(programs[tolerance], "t{tolerance}\r", "Tolerance {tolerance} mm")
      _ = tasks.sleep(1s)
    }

    remove(book_path)
    set_disk_fault(:slow(10ms))
    for program in programs { program.type_text("q") }
    expect programs.map(program => program.wait_for_exit(1m) else -1).sorted() == [0, 1]
    for tolerance, program in programs {
      path = if program.wait_for_exit(1s) == 0 { book_path } else { copy_path(1) }
      expect saved_book(path) == Book { ..site(), tolerance }
    }
  })
}
