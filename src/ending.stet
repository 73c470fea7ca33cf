// What follows the last save: one more look at the file, and then, if the book isn't there, a copy
// in the home folder and the book in print.
import json
import sockets { SignalQueue }
import system
import tasks
import ./app { App }
import ./autosave
import ./book { Book }
import ./book_file { BookFile }
import ./full_screen { Exit }
import ./rescue
import ./session { State }
import ./waiting { Outcome }

// Nothing watches the file between saves, so a changed book only stays saved if it's there now.
pub fn look_once_more(path: Path, edit state: State, signals: SignalQueue) -> Outcome {
  claim identical(state.app.survey.book, old state.app.survey.book)
  claim (result is :given_up) == waiting.wait returned :given_up
  claim if not old state.app.is_changed { BookFile.confirm never called }

  autosave.keep_up(edit state.app)
  if not state.app.is_changed or state.app.save_state is not :saved { return :finished }

  tasks.cancel_when_with(
    edit state,
    () => waiting.wait(signals),
    (edit last) => last.file.confirm(path, last.app.survey.book) catch e {
      last.app.mark_save_failed("{e}")
    },
  )
}

// However it ended, the readings are either in the file or in front of the user. `waits` is the
// outcome of the last save and the last look.
pub fn finish(path: Path, app: App, exit: Exit, waits: Outcome, signals: SignalQueue) -> u8 {
  claim if app.save_state is :saved {
    result == exit.code
  } else {
    result == 1
      and Signals.exit_with_signal never called
      and any Console.print(line) returned _ { line == json.encode(app.survey.book) }
  }

  // A last save that has failed leads to a copy, and nothing else does.
  claim if app.save_state is :saved or waits is :given_up {
    rescue.save_copy never called
  } else {
    rescue.save_copy(book: app.survey.book) called
  }

  // The copy comes first, since printing may fail or hang on a terminal that's gone.
  claim before rescue.save_copy(_, _) { Console.print never called }

  reason: Text = match app.save_state {
    :saved => {
      // If a signal stopped the program, it exits by that signal once main has returned.
      if exit.signal is some(signal) { Signals.exit_with_signal(signal) }
      return exit.code
    }
    :failed(why) => why
    :pending => "the save was called off"
  }

  copy_report = if waits is :given_up { none } else { try_to_copy(path, app.survey.book, signals) }
  Console.print(json.encode(app.survey.book))
  Log.line("levelbook: the book isn't saved, so it's printed above: {system.unquoted_line(reason)}")
  if copy_report is some(line) { Log.line(line) }
  1
}

// Returns what to tell the user.
fn try_to_copy(path: Path, book: Book, signals: SignalQueue) -> LogLine {
  rescued = tasks.cancel_when(
    () => rescue.save_copy(path, book),
    () => _ = waiting.wait(signals),
  ) catch e {
    return "levelbook: no copy could be made: {e}"
  }

  "levelbook: there's a copy in {rescued}"
}
