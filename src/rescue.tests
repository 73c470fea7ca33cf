// These tests run the whole program on a simulated machine, which has a card and a home folder.
import file_details
import io
import json
import system
import tasks
import unix { SignalKind }
import server/scenarios {
  HostProcess, main_host, power_loss, read_file, set_disk_fault, write_file,
}
import ./book { Book }
import ./book_file
import ./machine {
  Stop, all_files, book_path, copy_path, has_printed, is_home_untouched, press, rescue_folder,
  saved_book, start, with_book, write_book,
}
import ./samples { book_of, closed_site, closing_keys, mistyped, site, two_days }
import ./screens

fn rename(from: Path, to: Path) { main_host().run_function(() => io.rename(from, to)) }

test "a book whose folder has gone is copied to the home folder, under the next free number"
    with scenarios {
  with_book(site(), () => {
    first = start()
    rename("card", "pulled")
    press(first, closing_keys, "NOT SAVED")
    first.signal(:hup)
    expect first.wait_for_exit(5s) == 1 and saved_book("pulled/site.json") == site()
    expect saved_book(copy_path(1)) == closed_site()
    press(start(copy_path(1)), "", "Closing error +3 mm")

    rename("pulled", "card")
    second = start()
    rename("card", "pulled")
    press(second, "t7\r" + closing_keys, "NOT SAVED")
    second.type_text("q")
    entered = Book { ..closed_site(), tolerance: 7 }
    expect second.wait_for_exit(5s) == 1 and has_printed(second, entered)
    expect second.terminal_output().contains(copy_path(2))
    expect saved_book(copy_path(2)) == entered
    expect saved_book(copy_path(1)) == closed_site()
  })
}

test "a copy and a printed book keep the pegs" with scenarios {
  with_book(two_days(), () => {
    program = start()
    rename("card", "pulled")
    press(program, "t7\r", "NOT SAVED")
    program.type_text("q")
    entered = Book { ..two_days(), tolerance: 7 }
    expect program.wait_for_exit(5s) == 1 and has_printed(program, entered)
    expect saved_book(copy_path(1)) == entered
  })
}

test "a book that another program has changed is copied, unless a file has the folder's name"
    with scenarios {
  with_book(site(), () => {
    is_blocked = each(false, true)
    if is_blocked { write_file(rescue_folder, "Mine.") }
    program = start()
    write_book(book_of([]))
    program.type_text(closing_keys + "q")
    expect program.wait_for_exit(5s) == 1 and has_printed(program, closed_site())
    expect saved_book() == book_of([])
    expect program.terminal_output().contains("no copy could be made") == is_blocked
    if is_blocked {
      expect read_file(rescue_folder) == "Mine."
    } else {
      expect saved_book(copy_path(1)) == closed_site()
    }
  })
}

test "a run that saves its book, even at a second try, makes nothing in the home folder"
    with scenarios {
  with_book(site(), () => {
    program = start()
    if each(false, true) { main_host().edit_disk(disk => disk.failing_changes = [0]) }
    program.type_text(closing_keys + "q")
    expect program.wait_for_exit(5s) == 0 and saved_book() == closed_site()
    expect is_home_untouched()
  })
}

// Each of these keeps the book from being saved, and leaves the home folder working.
type Mishap = card_pulled | changed_elsewhere | file_denied | file_is_folder

fn Mishap.cause(self) {
  match self {
    :card_pulled => rename("card", "pulled")
    :changed_elsewhere => write_file(book_path, "Theirs.")
    :file_denied => main_host().edit_disk(disk => disk.denied.push(book_path))
    :file_is_folder => {
      rename(book_path, "card/old.json")
      write_file("card/site.json/inside", "Theirs.")
    }
  }
}

// What already has a copy's name.
type Occupant = nothing | file | empty_file | subfolder | broken_link | link_to_diary

fn Occupant.take_number(self, number: Int) {
  if self is :nothing { return }
  path = system.any_path(copy_path(number))
  main_host().run_function(() => {
    io.make_folders(system.any_path(rescue_folder))
    match self {
      :nothing => {}
      :file => io.save(path, "Earlier.")
      :empty_file => io.save(path, "")
      :subfolder => io.make_folders(path)
      :broken_link => file_details.make_symlink("gone.json", path)
      :link_to_diary => file_details.make_symlink("../diary.txt", path)
    }
  })
}

type Occupants = List<Occupant> where it.size <= 3

test "however the last save fails and the program is stopped, one new file has the whole book" (
  mishap: Mishap,
  stop: Stop,
  waits_for_warning: Bool,
  occupants: Occupants,
) with scenarios {
  with_book(site(), () => {
    for index, occupant in occupants { occupant.take_number(index + 1) }
    free = occupants.find(:nothing) else occupants.size
    path = copy_path(free + 1)

    program = start()
    mishap.cause()
    var expected = all_files()
    expected[path] = book_file.encode(closed_site()).into_bytes()

    program.type_text(closing_keys)
    _ = tasks.sleep(if waits_for_warning { 4s } else { 1ms })
    stop.send_to(program)
    expect program.wait_for_exit(5s) == 1 and all_files() == expected
    expect has_printed(program, closed_site()) and program.terminal_output().contains(path)

    power_loss()
    expect saved_book(path) == closed_site()
  })
}

test "a save that's under way at q and fails makes no copy, if the last try works" with scenarios {
  with_book(site(), () => {
    program = start()
    set_disk_fault(:stalled(book_path))
    press(program, "t7\r", "Saving…")
    program.type_text("q")
    _ = tasks.sleep(300ms)
    main_host().edit_disk(disk => disk.failing_changes = [0])
    set_disk_fault(:ok)
    expect program.wait_for_exit(1s) == 0 and saved_book().tolerance == 7
    expect is_home_untouched()
  })
}

test "a save that was given up makes no copy, even if an earlier one had failed" with scenarios {
  with_book(site(), () => {
    program = start()
    if each(false, true) {
      main_host().edit_disk(disk => disk.failing_changes = [0])
      press(program, closing_keys, "NOT SAVED")
      set_disk_fault(:stalled(book_path))
    } else {
      set_disk_fault(:stalled(book_path))
      program.type_text(closing_keys)
    }

    press(program, "q", "still saving")
    program.signal(:int)
    expect program.wait_for_exit(1s) == 1 and has_printed(program, closed_site())
    expect is_home_untouched()
  })
}

test "a slow copy is announced and waited for, and only Ctrl-C gives it up" with scenarios {
  with_book(site(), () => {
    program = start()
    rename("card", "pulled")
    before = all_files()
    set_disk_fault(:stalled("/home/ann"))
    press(program, closing_keys + "q", "still saving")
    signal: SignalKind = each(:int, :term, :hup, :quit)
    program.signal(signal)
    if signal is :int {
      expect program.wait_for_exit(1s) == 1
      expect program.terminal_output().contains("no copy could be made")
      set_disk_fault(:ok)
      expect all_files() == before
    } else {
      expect program.wait_for_exit(1h) is none
      set_disk_fault(:ok)
      expect program.wait_for_exit(1s) == 1 and saved_book(copy_path(1)) == closed_site()
    }

    expect has_printed(program, closed_site())
  })
}

test "programs that all fail at once each get a copy of their own" with scenarios {
  with_book(site(), () => {
    programs = List.filled_by(3, _ => start())
    rename("card", "pulled")
    for index, program in programs { press(program, "t{index}\r", "NOT SAVED") }
    set_disk_fault(:slow(100ms))
    for program in programs { program.signal(:hup) }
    for program in programs { expect program.wait_for_exit(1m) == 1 }

    for index, program in programs {
      own = List
        .filled_by(3, at => copy_path(at + 1))
        .first_where(path => program.terminal_output().contains(path))
      expect own is some(path) and saved_book(path) == Book { ..site(), tolerance: index }
    }
  })
}

test "whatever fails during a copy, it's whole or absent, and it's there if it's named"
    with scenarios {
  with_book(site(), () => {
    write_file(copy_path(1), "Earlier.")
    program = start()
    rename("card", "pulled")
    press(program, closing_keys, "NOT SAVED")
    simulate(() => {
      program.type_text("q")
      _ = program.wait_for_exit(1m)
    })

    power_loss()
    path = copy_path(2)
    expect read_file(copy_path(1)) == "Earlier."
    if read_file(path) is not none or program.terminal_output().contains("there's a copy") {
      expect saved_book(path) == closed_site()
    }
  })
}

test "a name with no room for the number loses its start" with scenarios {
  with_book(site(), () => {
    program = start("card/{"ក".repeat(83)}.json")
    rename("card", "pulled")
    program.type_text("t7\rq")
    expect program.wait_for_exit(5s) == 1
    expect saved_book("{rescue_folder}/1-{"ក".repeat(82)}.json") == Book { tolerance: 7 }
  })
}

test "with no home folder, nothing is written and the book is still printed" with scenarios {
  with_book(site(), () => {
    program = start("HOME={each("", "/home/bob")} card/site.json")
    rename("card", "pulled")
    before = all_files()
    program.type_text(closing_keys + "q")
    expect program.wait_for_exit(5s) == 1 and has_printed(program, closed_site())
    expect program.terminal_output().contains("no copy could be made") and all_files() == before
  })
}

fn remove(path: Path) { main_host().run_function(() => io.remove_tree(path)) }

fn six_rows() -> Book { Book { ..mistyped(), readings: mistyped().readings[..6] } }

// Opens `mistyped`, deletes the last of its seven rows and lets that be saved.
fn delete_a_row() -> HostProcess {
  program = start()
  press(program, "d", "Row 7 deleted.")
  _ = tasks.sleep(1s)
  expect saved_book() == six_rows()
  program
}

test "if an older file is put back after the last save, it's left alone and the book is copied"
    with scenarios {
  with_book(mistyped(), () => {
    program = delete_a_row()
    write_book(mistyped())
    each(Stop.quit, Stop.terminate).send_to(program)
    expect program.wait_for_exit(5s) == 1 and has_printed(program, six_rows())
    expect program.terminal_output().contains(copy_path(1))
    expect saved_book(copy_path(1)) == six_rows() and saved_book() == mistyped()
  })
}

test "a file that's removed after the last save is saved again" with scenarios {
  with_book(mistyped(), () => {
    program = delete_a_row()
    remove(book_path)
    program.type_text("q")
    expect program.wait_for_exit(5s) == 0 and is_home_untouched()
    expect read_file(book_path) == book_file.encode(six_rows())
  })
}

test "a folder that's removed after the last save isn't made again, and the book is copied"
    with scenarios {
  with_book(mistyped(), () => {
    program = delete_a_row()
    remove("card")
    program.type_text("q")
    expect program.wait_for_exit(5s) == 1 and has_printed(program, six_rows())
    expect program.terminal_output().contains(copy_path(1))
    expect saved_book(copy_path(1)) == six_rows()
    expect not main_host().run_function(() => io.exists("card"))
  })
}

test "a run that changed nothing doesn't bring a removed file back" with scenarios {
  with_book(mistyped(), () => {
    program = start()
    remove(book_path)
    program.type_text("q")
    expect program.wait_for_exit(5s) == 0
    expect read_file(book_path) is none and is_home_untouched()
  })
}

// What someone else may do to the book's file.
type Meddling =
  | put_back
  | add_reading
  | respell
  | scribble
  | empty
  | deny
  | make_folder
  | remove_file
  | remove_folder

fn Meddling.cause(self, shown: Book) {
  main_host().edit_disk(disk => disk.denied.clear())
  if self is not :deny { remove(book_path) }
  match self {
    :put_back => write_book(site())
    :add_reading => write_file(book_path, book_file.encode(Book {
      ..shown,
      readings: shown.readings + site().readings,
    }))
    :respell => write_file(book_path, json.encode(shown).replace("BM1", " BM1"))
    :scribble => write_file(book_path, "Theirs.")
    :empty => write_file(book_path, "")
    :deny => main_host().edit_disk(disk => disk.denied.push(book_path))
    :make_folder => write_file("card/site.json/inside", "Theirs.")
    :remove_file => {}
    :remove_folder => remove("card")
  }
}

table Entry | keys: Str {
  tolerance | "t5\r"
  reading   | closing_keys
  undo      | "u"
  look      | "\x1b[A"
}

type Happening = enter(Entry) | meddle(Meddling) | rest
type Happenings = List<Happening> where it.size <= 5

// The book that the next run would open.
fn book_on_card() -> Book? {
  var found = try json.try_decode<Book>(try read_file(book_path))
  found.clean_names()
  found
}

test "whatever befalls the file and whenever, a changed book ends up in it, or else I'm told" (
  happenings: Happenings,
  stop: Stop,
) with scenarios {
  with_book(site(), () => {
    program = start()
    var with_no_disk = screens.open(site(), (60, 12)), is_changed = false
    for happening in happenings {
      match happening {
        :enter(entry) => {
          program.type_text(entry.keys)
          _ = with_no_disk.press(entry.keys)
          if entry is :tolerance | :reading { is_changed = true }
        }
        :meddle(meddling) => meddling.cause(with_no_disk.app.survey.book)
        :rest => _ = tasks.sleep(4s)
      }

      _ = tasks.sleep(100ms)
    }

    shown = with_no_disk.app.survey.book
    before = all_files()
    stop.send_to(program)
    exit_code = program.wait_for_exit(5s)
    if not is_changed {
      expect exit_code == stop.exit_code and all_files() == before
    } else if exit_code == 1 {
      expect has_printed(program, shown) and saved_book(copy_path(1)) == shown
      expect all_files().get(book_path) == before.get(book_path)
    } else {
      expect exit_code == stop.exit_code and book_on_card() == shown and is_home_untouched()
    }
  })
}

test "however it's stopped, the file that it finds after the last save decides how it ends"
    with scenarios {
  with_book(mistyped(), () => {
    program = delete_a_row()
    (meddling, stop) = (each(Meddling.all), each(Stop.all))
    meddling.cause(six_rows())
    var expected = all_files()
    stop.send_to(program)

    contents = book_file.encode(six_rows()).into_bytes()
    if meddling is :respell | :remove_file {
      if meddling is :remove_file { expected[book_path] = contents }
      expect program.wait_for_exit(5s) == stop.exit_code and not has_printed(program, six_rows())
    } else {
      expected[copy_path(1)] = contents
      expect program.wait_for_exit(5s) == 1 and has_printed(program, six_rows())
      expect program.terminal_output().contains(copy_path(1))
    }

    expect all_files() == expected
  })
}

test "a slow look at the file is announced and waited for, and only Ctrl-C gives it up"
    with scenarios {
  with_book(mistyped(), () => {
    program = delete_a_row()
    if each(false, true) { remove(book_path) }
    set_disk_fault(:stalled("card"))
    press(program, "q", "still saving")
    signal: SignalKind = each(:int, :term, :hup, :quit)
    program.signal(signal)
    if signal is :int {
      expect program.wait_for_exit(1s) == 1 and has_printed(program, six_rows())
    } else {
      expect program.wait_for_exit(1h) is none
      set_disk_fault(:ok)
      expect program.wait_for_exit(1s) == 0 and saved_book() == six_rows()
    }

    expect is_home_untouched()
  })
}

test "a change that's been undone still counts as one" with scenarios {
  with_book(mistyped(), () => {
    program = delete_a_row()
    press(program, "u", "Undone.")
    _ = tasks.sleep(1s)
    remove(book_path)
    program.type_text("q")
    expect program.wait_for_exit(5s) == 0 and saved_book() == mistyped()
  })
}

test "a full disk doesn't matter at the end, unless the book has to be saved again" with scenarios {
  with_book(mistyped(), () => {
    program = delete_a_row()
    is_removed = each(false, true)
    if is_removed { remove(book_path) }
    set_disk_fault(:full, optional: not is_removed)
    program.type_text("q")
    expect program.wait_for_exit(5s) == if is_removed { 1 } else { 0 }
    expect has_printed(program, six_rows()) == is_removed
  })
}

test "of two programs that find the file gone at once, one saves its book and the other copies it"
    with scenarios {
  with_book(site(), () => {
    var programs = List<HostProcess>()
    for tolerance in 0..2 {
      programs.push(start())
      press(programs[tolerance], "t{tolerance}\r", "Tolerance {tolerance} mm")
      _ = tasks.sleep(1s)
    }

    remove(book_path)
    set_disk_fault(:slow(10ms))
    for program in programs { program.type_text("q") }
    expect programs.map(program => program.wait_for_exit(1m) else -1).sorted() == [0, 1]
    for tolerance, program in programs {
      path = if program.wait_for_exit(1s) == 0 { book_path } else { copy_path(1) }
      expect saved_book(path) == Book { ..site(), tolerance }
    }
  })
}
