// levelbook FILE
//
// Opens the level book in FILE on the terminal, until the user quits, and saves it as it changes.
import cli
import io
import sockets
import ./app { App }
import ./autosave { Tray, TrayState }
import ./book_file { BookFile }
import ./ending { finish, look_once_more }
import ./full_screen
import ./rescue
import ./session { load, work_on }

// Turns staff readings into heights, checks that each circuit closes and shows a channel's slope.
// The book is kept in FILE, which is created if it's missing.
data Options { file: cli.File }

Options is cli.Cli { file as "FILE" }

// Nothing else says that the book is saved, or touches a file.
claim never uses App.new except [load]
claim never uses App.mark_saved except [autosave.keep_up]
claim never uses Tray.report_saved except [autosave.keep_saving]
claim never uses BookFile.save except [autosave.keep_saving, BookFile.confirm]
claim never uses BookFile.confirm except [look_once_more]
claim never uses files except [book_file.open, BookFile.save, BookFile.confirm, rescue.save_copy]
claim never uses rescue.save_copy except [finish]

// Nothing else gives the saving task a book, takes one from it or tells it to stop.
claim never uses Tray.offer except [autosave.keep_up]
claim never uses Tray.take_next except [autosave.keep_saving]
claim never uses Tray.close except [autosave.hand_in]

fn main() -> u8 {
  claim after full_screen.run(_) returned _ { finish called }
  claim after full_screen.run(_) failed _ { finish called }
  claim every finish(_, _, _, _, _) returned code { result == code }
  claim before finish(_, _, _, waits, _) {
    last work_on returned closing
      and (waits is :given_up)
        == (closing.last_save is :given_up or look_once_more returned :given_up)
  }

  // A changed book only ends as saved if it's been found in the file, or put back there, after all
  // the other saves.
  claim before BookFile.confirm(_, _, _) { work_on returned _ }
  claim before finish(_, app, _, _, _) {
    if app.is_changed and app.save_state is :saved {
      last BookFile.confirm(_, _, found) returned _ and identical(found, app.survey.book)
    }
  }

  options = cli.read<Options>("levelbook") catch e { return cli.report(e) }
  path = options.file.path()
  var state = load(path) catch e { return io.report(1, "levelbook: can't open the book: {e}") }

  // From here on, these signals can't end the program before the book is saved or printed.
  sockets.receive_signals([:term, :int, :hup, :quit], signals => with Tray = TrayState.new() {
    closing = work_on(path, edit state, signals)
    last_look = look_once_more(path, edit state, signals)
    finish(path, state.app, closing.exit, closing.last_save.and_then(last_look), signals)
  })
}
