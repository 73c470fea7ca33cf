// Types into the built program, and checks what it draws.
import file_details
import io
import /src/keyboard { clear, down, end, escape, home, page_down, up }
import ./built
import ./large_books

// Opens the book, plays the steps, and then quits.
fn session(book: Str, steps: [(Str, Str)]) {
  var run = built.start(book)
  run.play(steps)
  run.quit()
}

// Sets the tolerance in large.json and lets that be saved. Then it meddles with the file, and
// quits.
fn meddle_after_save(tolerance: Int, exit_code: Int, meddle: fn() fails io.Error) {
  var run = built.start("large.json")
  run.play([("t{tolerance}\r", "The tolerance is {tolerance} mm.")])
  run.wait_for_save()
  meddle()
  run.quit(exit_code)
}

// Opens card/site.json and takes its folder away. Then it plays the steps, and closes the terminal.
fn lose_card_and_terminal(steps: [(Str, Str)]) {
  var run = built.start("card/site.json")
  io.rename("card", "pulled")
  run.play(steps)
  run.close_terminal(exit_code: 1)
}

// A new height for BM1 has to get through every peg to the last row within a second.
fn raise_chain() {
  io.save("chain.json", large_books.chain_of_pegs())
  var run = built.start("chain.json")
  run.play([
    ("", "100000 P24999             1.500           20.000    20.000"),
    ("kBM1\r21", "Known points"),
  ])
  run.play_within(1s, [("\r", "100000 P24999             1.500           21.000    21.000")])
  run.play([
    ("p", "P24999 can't be a peg twice: it's marked in row 99994."),
    ("{home}{down}p", "Row 2 is no longer a peg."),
    (end, "No height: the peg in row 99994 isn't corrected."),
    ("u{end}", "From the peg in row 99994."),
  ])
  run.quit()
}

// Both sides of a point have to be there within a second of selecting it.
fn select_on_long_bed() {
  io.save("bed.json", large_books.long_bed())
  var run = built.start("bed.json")
  run.play([("", "from 0 m to 99997 m, falling 300 mm")])
  run.play_within(1s, [
    ("{up}{up}", "Up to 99996 m it drains →, falling 100 mm."),
    ("", "Beyond 99996 m it drains →, falling 200 mm."),
  ])
  run.play([
    ("{home}e{clear}bm1\r\r\r", "99,998 readings have no height, and are left out of the flow."),
    ("u{page_down}d", "Row 9 deleted."),
  ])
  run.quit()
}

fn main() {
  // This is the example in README.md.
  session("new.json", [
    ("kBM1\r20\r", "Known: BM1 20.000"),
    ("bBM1\r1.500\r\r", "21.500"),
    ("iA\r2.100\r0\rEast\r", "19.400"),
    ("iB\r2.200\r40\r\r", "2 heights not corrected"),
    ("fBM1\r1.497\r\r", "from 0 m to 40 m, falling 100 mm (1 in 400)"),
  ])
  session("new.json", [("", "Closing error +3 mm"), ("t2\r", "OUTSIDE TOLERANCE")])

  // Only a real clock moves on between two keys that have arrived together.
  session("new.json", [
    ("e", "Change row 4"),
    ("{escape}d{escape}f", "New foresight, row 5"),
    (escape, "b back"),
    ("d", "Row 4 deleted"),
  ])

  // This is README.md's second day, with a p that comes together with Esc.
  session("days.json", [
    ("kBM1\r20\r" + "b\r1.500\r\r" + "fP1\r1.800\r\r", "19.700"),
    ("{escape}p{escape}t", "The team's tolerance"),
    ("10\rp", "Peg, with no height until it's corrected."),
    ("b\r1.400\r\r" + "fBM1\r1.096\r\r", "Peg at 19.698."),
  ])
  session("days.json", [
    ("bP1\r1.200\r\r" + "iC\r1.700\r80\rEast\r" + "fP1\r1.203\r\r", "19.198    19.201"),
  ])

  raise_chain()
  select_on_long_bed()

  io.save("large.json", large_books.long_circuit())
  session("large.json", [
    ("kT50000\r30.007\r", "Closing error -7 mm, spread over 50,000 positions"),
  ])
  session("large.json", [("", "from 1 m to 50000 m, falling 49992 mm")])

  meddle_after_save(9, exit_code: 0, () => io.remove("large.json"))
  session("large.json", [("", "Tolerance 9 mm")])

  // Nobody will ever write to this pipe.
  meddle_after_save(8, exit_code: 1, () => {
    io.remove("large.json")
    file_details.make_pipe("large.json", 0o600)
  })

  session("levelbook-rescue/1-large.json", [("", "Tolerance 8 mm")])

  io.make_folders("card")
  io.rename("levelbook-rescue/1-large.json", "card/site.json")
  lose_card_and_terminal([("t6\r", "NOT SAVED")])
  session("levelbook-rescue/1-site.json", [("", "OUTSIDE TOLERANCE: closing error -7 mm")])
}
