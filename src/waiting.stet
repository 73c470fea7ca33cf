// Once the screen has closed, the user waits for the disk: for the last save, the last look at the
// file, and any copy. Each of those runs beside `wait`, and cancels it by ending.
import io
import sockets { SignalQueue }
import tasks

// A last save, a last look or a copy that takes longer than this is announced, and can be given up.
const patience = 1s

pub type Outcome = finished | given_up

// Two waits in a row are given up if either is.
pub fn Outcome.and_then(self, next: Outcome) -> Outcome {
  if self is :given_up { :given_up } else { next }
}

pub fn wait(signals: SignalQueue) -> Outcome {
  claim match result {
    :given_up => last SignalQueue.next returned some(:int)
    :finished => last tasks.Tasks.canceled returned true
  }

  announce_if_slow()

  // Only Ctrl-C gives up. After any other signal, there may be nobody left to read a printed book.
  while not tasks.is_canceled() {
    if signals.next() is some(:int) { return :given_up }
  }

  :finished
}

fn announce_if_slow() {
  if tasks.sleep(patience) is :woke {
    io.print_error("levelbook: still saving. Ctrl-C gives up, and prints the book instead.")
  }
}
