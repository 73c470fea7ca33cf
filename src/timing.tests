// Types at the whole program with the keys bunched up or the disk slow, above all after Esc.
import tasks
import server/scenarios { set_disk_fault }
import ./keyboard { escape, up }
import ./machine {
  DiskDelay, book_path, saved_book, screen, slow_disk, start, type_slowly, with_book,
}
import ./samples { back, book_of, closed_site, closing_keys, fore, site }
import ./screens

test "Esc cancels a dialog during a slow save" with scenarios {
  with_book(book_of([]), () => {
    program = start()
    set_disk_fault(:slow(1s))
    type_slowly(program, ["bBM1\r1.5\r\r", "i", escape, "f", "BM1\r1.497\r\r", "q"])
    expect program.wait_for_exit(5m) == 0
    expect saved_book() == book_of([back("BM1", 1500), fore("BM1", 1497)])
  })
}

test "Esc cancels a dialog while the disk doesn't answer" with scenarios {
  with_book(book_of([]), () => {
    program = start()
    set_disk_fault(:stalled(book_path))
    type_slowly(program, ["bBM1\r1.5\r\r", "i", escape, "f", "BM1\r1.497\r\r", "q"])
    set_disk_fault(:ok)
    expect program.wait_for_exit(5m) == 0
    expect saved_book() == book_of([back("BM1", 1500), fore("BM1", 1497)])
  })
}

table Step  | groups: List<Str> {
  add       | ["b", "BM1\r1.5\r\r"]
  close     | ["f", "BM1\r1.497\r\r"]
  wrong_key | ["i", escape]
  look_at   | ["e", escape]
  help      | ["?", escape]
  turn      | ["f", "T1\r1.2\r\r"]
  mark      | ["p"]
  delete    | ["d"]
  undo      | ["u"]
}

type Steps = List<Step> where it.size <= 5

test "the same keys make the same book, however slow the disk" (steps: Steps, delay: DiskDelay)
    with scenarios {
  groups = ([Step.add] + steps).flat_map(step => step.groups)
  var with_no_disk = screens.open(book_of([]), (60, 12))
  for keys in groups { _ = with_no_disk.press(keys) }

  with_book(book_of([]), () => {
    program = start()
    slow_disk(delay)
    type_slowly(program, groups + ["q"])
    expect program.wait_for_exit(5m) == 0 and saved_book() == with_no_disk.app.survey.book
  })
}

test "the screen answers every key while the disk doesn't" (steps: Steps) with scenarios {
  var with_no_disk = screens.open(book_of([]))
  with_book(book_of([]), () => {
    program = start()
    set_disk_fault(:stalled(book_path))
    for keys in ([Step.add] + steps).flat_map(step => step.groups) {
      type_slowly(program, [keys])
      expect screen(program) == with_no_disk.press(keys)
    }

    set_disk_fault(:ok)
    program.type_text("q")
    expect program.wait_for_exit(5m) == 0 and saved_book() == with_no_disk.app.survey.book
  })
}

test "Esc and f that arrive together start a foresight, whatever was open" with scenarios {
  with_book(site(), () => {
    program = start()
    type_slowly(program, [each("i", "e", "?", ""), "{escape}f", "BM1\r1.497\r\r"])
    expect saved_book() == closed_site() and screen(program).contains("Closing error +3 mm")
  })
}

test "of Esc and a d, a p or a u that arrive together, only the Esc counts" with scenarios {
  with_book(site(), () => {
    program = start()
    type_slowly(program, [closing_keys, each("e", "?", ""), escape + each("d", "p", "u")])
    expect saved_book() == closed_site() and not screen(program).contains("Esc")

    type_slowly(program, ["d"])
    expect saved_book() == site()
  })
}

test "any key that arrives with Esc does what it would after a pause, except d, p and u"
    with scenarios {
  set_time_limit(120s)
  key = each(List.filled_by(96, at => "{Char(u8(0x20 + at))}") + ["\r", up, "ក"])
  with_book(site(), () => {
    program = start()
    var one_by_one = screens.open(site())
    for opening in [closing_keys, "e", "?"] {
      type_slowly(program, [opening, escape + key])
      for keys in [opening, escape, if key is "d" | "p" | "u" { "" } else { key }] {
        _ = one_by_one.press(keys)
      }

      if one_by_one.session.has_quit() {
        expect program.wait_for_exit(1s) == 0
        return
      }

      // Nothing saves the book on that screen.
      one_by_one.app.mark_saved()
      expect screen(program) == one_by_one.press("")
      type_slowly(program, [escape])
      _ = one_by_one.press(escape)
    }
  })
}

// How long after one group of keys the next one arrives.
table Gap  | time: Duration {
  together | 0s
  hurried  | 10ms
  paused   | 300ms
}

// A step has two groups at most, and this has the gap before each.
type TimedSteps = List<(Step, Gap, Gap)> where it.size <= 6

test "the same keys make the same book, however they're bunched in time" (steps: TimedSteps)
    with scenarios {
  with_book(site(), () => {
    program = start()
    var one_by_one = screens.open(site(), (60, 12)), bunch = "", follows_escape = false
    for (step, first_gap, second_gap) in steps {
      for index, keys in step.groups {
        gap = if index == 0 { first_gap } else { second_gap }
        if gap is not :together { program.type_text(replace(edit bunch, "")) }
        _ = tasks.sleep(gap.time)
        bunch.add(keys)

        is_dropped = follows_escape and gap is not :paused and step is :delete | :mark | :undo
        if not is_dropped { _ = one_by_one.press(keys) }
        follows_escape = keys == escape
      }
    }

    program.type_text(bunch + "q")
    expect program.wait_for_exit(5s) == 0 and saved_book() == one_by_one.app.survey.book
  })
}
