// These tests run whole copies of the program on a simulated machine.
import tasks
import extra/tui
import server/scenarios { HostProcess, becomes_true, main_host, read_file, start_command }
import ./main

fn screen(program: HostProcess) -> Text {
  var pane = tui.Pane.new(80, 24, 0)
  _ = pane.push(program.terminal_output().bytes)
  pane.frame(0).text()
}

// Types the keys, and waits for the screen to show the text.
fn press(program: HostProcess, keys: Str, expected: Str) {
  program.type_text(keys)
  expect becomes_true(5s, () => screen(program).contains(expected))
}

fn start() -> HostProcess {
  program = start_command("book.json", has_terminal: true)
  press(program, "", "Level book")
  program
}

fn is_saved(text: Str) -> Bool {
  becomes_true(5s, () => read_file("book.json") is some(saved) and saved.contains(text))
}

test "readings outlive a program that's killed" with scenarios {
  scenarios.run(main.main, autostart: false, () => {
    first = start()
    press(first, "kBM1\r20\rb\r1.5\r\r", "21.500")
    _ = tasks.sleep(1s)
    first.signal(:kill)
    press(start(), "fBM1\r1.497\r\r", "Closing error +3 mm")
  })
}

test "an undo is saved like any other change" with scenarios {
  scenarios.run(main.main, autostart: false, () => {
    first = start()
    press(first, "kBM1\r20\rb\r1.5\r\r", "21.500")
    expect is_saved("backsight")
    press(first, "d", "Row 1 deleted")
    expect is_saved(`"readings": []`)

    press(first, "u", "Undone")
    if each(true, false) {
      first.type_text("q")
      expect first.wait_for_exit(5s) == 0
    } else {
      _ = tasks.sleep(1s)
      first.signal(:kill)
    }

    press(start(), "", "21.500")
  })
}

test "of two copies that change one book at once, one saves and the other says that it hasn't"
    with scenarios {
  scenarios.run(main.main, autostart: false, () => {
    programs = [start(), start()]
    for index, program in programs { program.type_text("kBM{index}\r20\r") }
    expect becomes_true(5s, () => programs.any(program => screen(program).contains("NOT SAVED")))

    for index, program in programs {
      is_refused = screen(program).contains("another program has changed the file")
      program.type_text("q")
      expect program.wait_for_exit(5s) == if is_refused { 1 } else { 0 }
      expect is_saved("BM{index}") == not is_refused
    }

    expect is_saved("BM")
  })
}

test "a save that failed is tried again" with scenarios {
  scenarios.run(main.main, autostart: false, () => {
    program = start()
    main_host().edit_disk(disk => disk.free_bytes = 0)
    press(program, "kBM1\r20\r", "NOT SAVED")
    main_host().edit_disk(disk => disk.free_bytes = 1 << 30)
    expect is_saved("BM1") and becomes_true(1s, () => not screen(program).contains("NOT SAVED"))
  })
}
