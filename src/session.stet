// Opens a book, and works on it with the screen and the saving side by side.
import io
import sockets { SignalQueue }
import tasks
import ./app { App }
import ./autosave
import ./book_file { BookFile }
import ./full_screen { Exit }
import ./pegs
import ./waiting { Outcome }

pub data State { app: App, file: BookFile }

pub fn load(path: Path) -> State {
  claim if succeeds { pegs.are_sound(result.app.survey.book) }

  (file, book) = book_file.open(path)
  State { app: App.new(book), file }
}

// How the screen closed, and whether the user then waited for the last save.
pub data Closing { exit: Exit, last_save: Outcome }

// Runs the screen, and saves beside it. The saving goes on after the screen has closed.
pub fn work_on(path: Path, edit state: State, signals: SignalQueue) -> Closing {
  // However the screen ends, its last book is handed in, and the saving is given time to finish.
  claim autosave.keep_saving called
  claim any autosave.hand_in(handed) returned _ {
    identical(handed.survey.book, state.app.survey.book)
  }

  claim before full_screen.run(_) { autosave.hand_in never called }
  claim after autosave.hand_in(_) returned _ { waiting.wait called }
  claim every waiting.wait(_) returned outcome { result.last_save == outcome }

  tasks.cancel_when_with(
    edit state.file,
    () => {
      exit = full_screen.run(edit state.app) catch e {
        Exit { code: io.report(1, "levelbook: can't use the terminal: {e}") }
      }

      autosave.hand_in(edit state.app)
      Closing { exit, last_save: waiting.wait(signals) }
    },
    (edit file) => autosave.keep_saving(path, edit file),
  )
}
