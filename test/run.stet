// Types into the built program, PROGRAM, on a terminal of its own, and checks what it draws.
import exec
import file_details
import io
import net
import settings
import tasks
import extra/tui

// Plays the program's output on `screen`, which is a terminal emulator, until that shows `text`.
fn wait_for(terminal: net.Conn, edit screen: tui.Pane, text: Str) {
  while not screen.frame(0).text().contains(text) {
    output = tasks.limit_waits(30s, () => terminal.next()) catch _ { none }
    _ = screen.push(output else panic("it didn't show {text}, but {screen.frame(0).text()}"))
  }
}

// Types each group of keys, and waits for its text.
fn play(terminal: net.Conn, edit screen: tui.Pane, steps: [(Str, Str)]) {
  for (keys, expected) in steps {
    terminal.add(keys.bytes)
    wait_for(terminal, edit screen, expected)
  }
}

// The program's home folder is the one that this script runs in.
fn start(book: Str) -> exec.Child {
  program = settings.program("PROGRAM") else panic("PROGRAM isn't set")
  options = exec.Start {
    input: :terminal,
    output: :terminal,
    rows: 24,
    columns: 80,
    input_permit: exec.any_input(),
    settings: [exec.EnvVar { name: "HOME", value: "." }],
  }

  :started(child) =
    exec.start("{program} {exec.any_argument(book)}", options) else panic("it didn't start")
  child
}

// Opens the book, plays the steps, and then quits.
fn session(book: Str, steps: [(Str, Str)]) {
  child = start(book)
  terminal = Exec.stream(child, :input) else panic("it has no terminal")
  var screen = tui.Pane.new(80, 24, 0)
  wait_for(terminal, edit screen, "Level book")
  play(terminal, edit screen, steps)
  quit(child, terminal)
}

fn quit(child: exec.Child, terminal: net.Conn, exit_code: Int = 0) {
  terminal.add("q".bytes)

  // Read to the end, since it can't end while the terminal's buffer is full.
  while tasks.limit_waits(30s, () => terminal.next()) is not none {}
  if not (exec.wait_for_end(child) is :exited(code) and code == exit_code) {
    panic("it didn't exit with {exit_code}")
  }
}

// Sets the tolerance in large.json and lets that be saved. Then it meddles with the file, and
// quits.
fn meddle_after_save(tolerance: Int, exit_code: Int, meddle: fn() fails io.Error) {
  child = start("large.json")
  terminal = Exec.stream(child, :input) else panic("it has no terminal")
  var screen = tui.Pane.new(80, 24, 0)
  wait_for(terminal, edit screen, "Level book")
  play(terminal, edit screen, [("t{tolerance}\r", "The tolerance is {tolerance} mm.")])
  while screen.frame(0).text().contains("Saving…") {
    _ = screen.push(tasks.limit_waits(30s, () => terminal.next()) else panic("it has ended"))
  }

  meddle()
  quit(child, terminal, exit_code)
}

// Opens card/site.json and takes its folder away. Then it plays the steps, and closes the terminal.
fn lose_card_and_terminal(steps: [(Str, Str)]) {
  child = start("card/site.json")
  terminal = Exec.stream(child, :input) else panic("it has no terminal")
  var screen = tui.Pane.new(80, 24, 0)
  wait_for(terminal, edit screen, "Level book")
  io.rename("card", "pulled")
  play(terminal, edit screen, steps)
  Net.close(terminal)
  if not exec.wait_for_end(child) is :exited(1) { panic("it didn't exit with 1") }
}

// One open circuit of 100,000 readings, far more than a season's, down a bed that falls 1 mm a
// meter.
fn large_book() -> Text {
  var readings = List<Text>(), point = "BM1"
  for meter in 1..=50_000 {
    readings.push(`{"sight":"backsight","staff_mm":1500,"point":"` + point + `"}`)
    point = "T{meter}"
    station = `{"channel":"Long","distance_mm":` + "{1000 * meter}" + `}`
    readings.push(
      `{"sight":"foresight","staff_mm":1501,"point":"` + point + `","station":` + station + `}`
    )
  }

  `{"known_heights_mm":{"BM1":80000},"readings":[` + readings.join(",") + `]}`
}

// 25,000 circuits, each of which goes out from the last one's peg to a new one, and back.
fn chain_of_pegs() -> Text {
  var readings = List<Text>(), start = "BM1"
  for number in 1..=25_000 {
    peg = "P{number}"
    readings.push(`{"sight":"backsight","staff_mm":1500,"point":"` + start + `"}`)
    readings.push(`{"sight":"foresight","staff_mm":1500,"point":"` + peg + `","peg":true}`)
    readings.push(`{"sight":"backsight","staff_mm":1500,"point":"` + peg + `"}`)
    readings.push(`{"sight":"foresight","staff_mm":1500,"point":"` + start + `"}`)
    start = peg
  }

  `{"known_heights_mm":{"BM1":20000},"readings":[` + readings.join(",") + `]}`
}

// A new height for BM1 has to get through every peg to the last row within a second.
fn raise_chain() {
  io.save("chain.json", chain_of_pegs())
  child = start("chain.json")
  terminal = Exec.stream(child, :input) else panic("it has no terminal")
  var screen = tui.Pane.new(80, 24, 0)
  wait_for(terminal, edit screen, "100000 P24999             1.500           20.000    20.000")
  play(terminal, edit screen, [("kBM1\r21", "Known points")])

  entered = Clock.monotonic()
  play(terminal, edit screen, [
    ("\r", "100000 P24999             1.500           21.000    21.000"),
  ])
  taken = Clock.monotonic() - entered
  if taken > 1s { panic("the last row took {taken} to follow") }

  play(terminal, edit screen, [
    ("p", "P24999 can't be a peg twice: it's marked in row 99994."),
    ("\x1b[H\x1b[Bp", "Row 2 is no longer a peg."),
    ("\x1b[F", "No height: the peg in row 99994 isn't corrected."),
    ("u\x1b[F", "From the peg in row 99994."),
  ])
  quit(child, terminal)
}

// 99,998 readings a meter apart, on a bed that's level except at its two ends.
fn long_bed() -> Text {
  var readings: List<Text> = [`{"sight":"backsight","staff_mm":1500,"point":"BM1"}`]
  for meter in 0..=99_997 {
    staff = match meter {
      0 => 1400
      99_997 => 1700
      else => 1500
    }

    station = `{"channel":"East","distance_mm":` + "{1000 * meter}" + `}`
    readings.push(
      `{"sight":"intermediate","point":"Bed","staff_mm":`
        + "{staff}"
        + `,"station":`
        + station
        + `}`
    )
  }

  readings.push(`{"sight":"foresight","staff_mm":1500,"point":"BM1"}`)
  `{"known_heights_mm":{"BM1":20000},"readings":[` + readings.join(",") + `]}`
}

// Both sides of a point have to be there within a second of selecting it.
fn select_on_long_bed() {
  io.save("bed.json", long_bed())
  child = start("bed.json")
  terminal = Exec.stream(child, :input) else panic("it has no terminal")
  var screen = tui.Pane.new(80, 24, 0)
  wait_for(terminal, edit screen, "from 0 m to 99997 m, falling 300 mm")

  pressed = Clock.monotonic()
  play(terminal, edit screen, [
    ("\x1b[A\x1b[A", "Up to 99996 m it drains →, falling 100 mm."),
    ("", "Beyond 99996 m it drains →, falling 200 mm."),
  ])
  taken = Clock.monotonic() - pressed
  if taken > 1s { panic("the two sides took {taken} to appear") }

  play(terminal, edit screen, [
    ("\x1b[He\x15bm1\r\r\r", "99,998 readings have no height, and are left out of the flow."),
    ("u\x1b[6~d", "Row 9 deleted."),
  ])
  quit(child, terminal)
}

fn main() {
  // This is the example in README.md.
  session("new.json", [
    ("kBM1\r20\r", "Known: BM1 20.000"),
    ("bBM1\r1.500\r\r", "21.500"),
    ("iA\r2.100\r0\rEast\r", "19.400"),
    ("iB\r2.200\r40\r\r", "2 heights not corrected"),
    ("fBM1\r1.497\r\r", "from 0 m to 40 m, falling 100 mm (1 in 400)"),
  ])
  session("new.json", [("", "Closing error +3 mm"), ("t2\r", "OUTSIDE TOLERANCE")])

  // Only a real clock moves on between two keys that have arrived together.
  session("new.json", [
    ("e", "Change row 4"),
    ("\x1bd\x1bf", "New foresight, row 5"),
    ("\x1b", "b back"),
    ("d", "Row 4 deleted"),
  ])

  // This is README.md's second day, with a p that comes together with Esc.
  session("days.json", [
    ("kBM1\r20\r" + "b\r1.500\r\r" + "fP1\r1.800\r\r", "19.700"),
    ("\x1bp\x1bt", "The team's tolerance"),
    ("10\rp", "Peg, with no height until it's corrected."),
    ("b\r1.400\r\r" + "fBM1\r1.096\r\r", "Peg at 19.698."),
  ])
  session("days.json", [
    ("bP1\r1.200\r\r" + "iC\r1.700\r80\rEast\r" + "fP1\r1.203\r\r", "19.198    19.201"),
  ])

  raise_chain()
  select_on_long_bed()

  io.save("large.json", large_book())
  session("large.json", [
    ("kT50000\r30.007\r", "Closing error -7 mm, spread over 50,000 positions"),
  ])
  session("large.json", [("", "from 1 m to 50000 m, falling 49992 mm")])

  meddle_after_save(9, exit_code: 0, () => io.remove("large.json"))
  session("large.json", [("", "Tolerance 9 mm")])

  // Nobody will ever write to this pipe.
  meddle_after_save(8, exit_code: 1, () => {
    io.remove("large.json")
    file_details.make_pipe("large.json", 0o600)
  })

  session("levelbook-rescue/1-large.json", [("", "Tolerance 8 mm")])

  io.make_folders("card")
  io.rename("levelbook-rescue/1-large.json", "card/site.json")
  lose_card_and_terminal([("t6\r", "NOT SAVED")])
  session("levelbook-rescue/1-site.json", [("", "OUTSIDE TOLERANCE: closing error -7 mm")])
}
