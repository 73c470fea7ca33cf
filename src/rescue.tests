// Makes the whole program's last save fail, and looks for the copy in the home folder.
import file_details
import io
import json
import system
import tasks
import unix { SignalKind }
import server/scenarios { main_host, power_loss, read_file, set_disk_fault, write_file }
import ./book { Book }
import ./book_file
import ./machine {
  Stop, all_files, book_path, copy_path, has_printed, is_home_untouched, press, rescue_folder,
  saved_book, start, with_book, write_book,
}
import ./meddling { Meddling, pull_card, put_card_back }
import ./samples { book_of, closed_site, closing_keys, mistyped, six_rows, site, two_days }

test "a book whose folder has gone is copied to the home folder, under the next free number"
    with scenarios {
  with_book(site(), () => {
    first = start()
    pull_card()
    press(first, closing_keys, "NOT SAVED")
    first.signal(:hup)
    expect first.wait_for_exit(5s) == 1 and saved_book("pulled/site.json") == site()
    expect saved_book(copy_path(1)) == closed_site()
    press(start(copy_path(1)), "", "Closing error +3 mm")

    put_card_back()
    second = start()
    pull_card()
    press(second, "t7\r" + closing_keys, "NOT SAVED")
    second.type_text("q")
    entered = Book { ..closed_site(), tolerance: 7 }
    expect second.wait_for_exit(5s) == 1 and has_printed(second, entered)
    expect second.terminal_output().contains(copy_path(2))
    expect saved_book(copy_path(2)) == entered
    expect saved_book(copy_path(1)) == closed_site()
  })
}

test "a copy and a printed book keep the pegs" with scenarios {
  with_book(two_days(), () => {
    program = start()
    pull_card()
    press(program, "t7\r", "NOT SAVED")
    program.type_text("q")
    entered = Book { ..two_days(), tolerance: 7 }
    expect program.wait_for_exit(5s) == 1 and has_printed(program, entered)
    expect saved_book(copy_path(1)) == entered
  })
}

test "a book that another program has changed is copied, unless a file has the folder's name"
    with scenarios {
  with_book(site(), () => {
    is_blocked = each(false, true)
    if is_blocked { write_file(rescue_folder, "Mine.") }
    program = start()
    write_book(book_of([]))
    program.type_text(closing_keys + "q")
    expect program.wait_for_exit(5s) == 1 and has_printed(program, closed_site())
    expect saved_book() == book_of([])
    expect program.terminal_output().contains("no copy could be made") == is_blocked
    if is_blocked {
      expect read_file(rescue_folder) == "Mine."
    } else {
      expect saved_book(copy_path(1)) == closed_site()
    }
  })
}

test "a save is refused even if another program has written an equal book, laid out its own way"
    with scenarios {
  with_book(mistyped(), () => {
    program = start()
    theirs = json.encode(six_rows())
    write_file(book_path, theirs)
    press(program, "d", "NOT SAVED: another program has changed the file")
    program.type_text("q")
    expect program.wait_for_exit(5s) == 1 and has_printed(program, six_rows())
    expect saved_book(copy_path(1)) == six_rows() and read_file(book_path) == theirs
  })
}

test "a run that saves its book, even at a second try, makes nothing in the home folder"
    with scenarios {
  with_book(site(), () => {
    program = start()
    if each(false, true) { main_host().edit_disk(disk => disk.failing_changes = [0]) }
    program.type_text(closing_keys + "q")
    expect program.wait_for_exit(5s) == 0 and saved_book() == closed_site()
    expect is_home_untouched()
  })
}

// What already has a copy's name.
type Occupant = nothing | file | empty_file | subfolder | broken_link | link_to_diary

fn Occupant.take_number(self, number: Int) {
  if self is :nothing { return }
  path = system.any_path(copy_path(number))
  main_host().run_function(() => {
    io.make_folders(system.any_path(rescue_folder))
    match self {
      :nothing => {}
      :file => io.save(path, "Earlier.")
      :empty_file => io.save(path, "")
      :subfolder => io.make_folders(path)
      :broken_link => file_details.make_symlink("gone.json", path)
      :link_to_diary => file_details.make_symlink("../diary.txt", path)
    }
  })
}

type Occupants = List<Occupant> where it.size <= 3

test "however the last save fails and the program is stopped, one new file has the whole book" (
  stop: Stop,
  waits_for_warning: Bool,
  occupants: Occupants,
) with scenarios {
  with_book(site(), () => {
    for index, occupant in occupants { occupant.take_number(index + 1) }
    free = occupants.find(:nothing) else occupants.size
    path = copy_path(free + 1)

    program = start()

    // Neither of these two would stand in the way of a save.
    each(Meddling.all.filter(kind => kind is not :put_back | :remove_file)).cause(site())
    var expected = all_files()
    expected[path] = book_file.encode(closed_site()).into_bytes()

    program.type_text(closing_keys)
    _ = tasks.sleep(if waits_for_warning { 4s } else { 1ms })
    stop.send_to(program)
    expect program.wait_for_exit(5s) == 1 and all_files() == expected
    expect has_printed(program, closed_site()) and program.terminal_output().contains(path)

    power_loss()
    expect saved_book(path) == closed_site()
  })
}

test "a save that's under way at q and fails makes no copy, if the last try works" with scenarios {
  with_book(site(), () => {
    program = start()
    set_disk_fault(:stalled(book_path))
    press(program, "t7\r", "Saving…")
    program.type_text("q")
    _ = tasks.sleep(300ms)
    main_host().edit_disk(disk => disk.failing_changes = [0])
    set_disk_fault(:ok)
    expect program.wait_for_exit(1s) == 0 and saved_book().tolerance == 7
    expect is_home_untouched()
  })
}

test "a save that was given up makes no copy, even if an earlier one had failed" with scenarios {
  with_book(site(), () => {
    program = start()
    if each(false, true) {
      main_host().edit_disk(disk => disk.failing_changes = [0])
      press(program, closing_keys, "NOT SAVED")
      set_disk_fault(:stalled(book_path))
    } else {
      set_disk_fault(:stalled(book_path))
      program.type_text(closing_keys)
    }

    press(program, "q", "still saving")
    program.signal(:int)
    expect program.wait_for_exit(1s) == 1 and has_printed(program, closed_site())
    expect is_home_untouched()
  })
}

test "a slow copy is announced and waited for, and only Ctrl-C gives it up" with scenarios {
  with_book(site(), () => {
    program = start()
    pull_card()
    before = all_files()
    set_disk_fault(:stalled("/home/ann"))
    press(program, closing_keys + "q", "still saving")
    signal: SignalKind = each(:int, :term, :hup, :quit)
    program.signal(signal)
    if signal is :int {
      expect program.wait_for_exit(1s) == 1
      expect program.terminal_output().contains("no copy could be made")
      set_disk_fault(:ok)
      expect all_files() == before
    } else {
      expect program.wait_for_exit(1h) is none
      set_disk_fault(:ok)
      expect program.wait_for_exit(1s) == 1 and saved_book(copy_path(1)) == closed_site()
    }

    expect has_printed(program, closed_site())
  })
}

test "programs that all fail at once each get a copy of their own" with scenarios {
  with_book(site(), () => {
    programs = List.filled_by(3, _ => start())
    pull_card()
    for index, program in programs { press(program, "t{index}\r", "NOT SAVED") }
    set_disk_fault(:slow(100ms))
    for program in programs { program.signal(:hup) }
    for program in programs { expect program.wait_for_exit(1m) == 1 }

    for index, program in programs {
      own = List
        .filled_by(3, at => copy_path(at + 1))
        .first_where(path => program.terminal_output().contains(path))
      expect own is some(path) and saved_book(path) == Book { ..site(), tolerance: index }
    }
  })
}

test "whatever fails during a copy, it's whole or absent, and it's there if it's named"
    with scenarios {
  with_book(site(), () => {
    write_file(copy_path(1), "Earlier.")
    program = start()
    pull_card()
    press(program, closing_keys, "NOT SAVED")
    simulate(() => {
      program.type_text("q")
      _ = program.wait_for_exit(1m)
    })

    power_loss()
    path = copy_path(2)
    expect read_file(copy_path(1)) == "Earlier."
    if read_file(path) is not none or program.terminal_output().contains("there's a copy") {
      expect saved_book(path) == closed_site()
    }
  })
}

test "a name with no room for the number loses its start" with scenarios {
  with_book(site(), () => {
    program = start("card/{"ក".repeat(83)}.json")
    pull_card()
    program.type_text("t7\rq")
    expect program.wait_for_exit(5s) == 1
    expect saved_book("{rescue_folder}/1-{"ក".repeat(82)}.json") == Book { tolerance: 7 }
  })
}

test "with no home folder, nothing is written and the book is still printed" with scenarios {
  with_book(site(), () => {
    program = start("HOME={each("", "/home/bob")} card/site.json")
    pull_card()
    before = all_files()
    program.type_text(closing_keys + "q")
    expect program.wait_for_exit(5s) == 1 and has_printed(program, closed_site())
    expect program.terminal_output().contains("no copy could be made") and all_files() == before
  })
}
