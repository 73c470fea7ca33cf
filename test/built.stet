// Runs the built program, PROGRAM, on a terminal of its own.
import exec
import net
import settings
import tasks
import extra/tui

const columns = 80
const rows = 24

// `screen` is a terminal emulator, on which the program's output is played.
pub type Run { child: exec.Child, terminal: net.ConnId, screen: tui.Pane }

// Returns once the program has drawn its screen. Its home folder is the one that the script runs
// in.
pub fn start(book: Str) -> Run {
  program = settings.program("PROGRAM") else panic("PROGRAM isn't set")
  options = exec.Start {
    input: :terminal,
    output: :terminal,
    rows,
    columns,
    input_permit: exec.any_input(),
    settings: [exec.EnvVar { name: "HOME", value: "." }],
  }

  :started(child) =
    exec.start("{program} {exec.any_argument(book)}", options) else panic("it didn't start")
  terminal = Exec.stream(child, :input) else panic("it has no terminal")
  var run = Run { child, terminal, screen: tui.Pane.new(columns, rows, 0) }
  run.play([("", "Level book")])
  run
}

// Types each group of keys, and waits for its text.
pub fn Run.play(edit self, steps: [(Str, Str)]) {
  for (keys, expected) in steps {
    @terminal.add(keys.bytes)
    while not @page().contains(expected) { @read_on("show {expected}") }
  }
}

pub fn Run.play_within(edit self, limit: Duration, steps: [(Str, Str)]) {
  started = Clock.monotonic()
  @play(steps)
  taken = Clock.monotonic() - started
  if taken > limit { panic("it took {taken} to show {@page()}") }
}

pub fn Run.wait_for_save(edit self) {
  while @page().contains("Saving…") { @read_on("finish saving") }
}

pub fn Run.quit(self, exit_code: Int = 0) {
  @terminal.add("q".bytes)

  // Read to the end, since it can't end while the terminal's buffer is full.
  while tasks.limit_waits(30s, () => @terminal.next()) is not none {}
  @expect_exit(exit_code)
}

pub fn Run.close_terminal(self, exit_code: Int) {
  Net.close(@terminal)
  @expect_exit(exit_code)
}

fn Run.page(self) -> Text { @screen.frame(0).text() }

fn Run.read_on(edit self, goal: Str) {
  output = tasks.limit_waits(30s, () => @terminal.next()) catch _ { none }
  _ = @screen.push(output else panic("it didn't {goal}, but showed {@page()}"))
}

fn Run.expect_exit(self, exit_code: Int) {
  if not (exec.wait_for_end(@child) is :exited(code) and code == exit_code) {
    panic("it didn't exit with {exit_code}")
  }
}
