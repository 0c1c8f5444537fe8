// Output that a frozen terminal can't hold up. An ordinary write blocks the whole program until the
// terminal takes it, so no signal would be acted on and no draft written. Here a write joins a
// queue, which is sent by waits that a signal cancels.
import screen_io { ScreenIo }
import system
import tasks

// What the terminal hasn't taken yet.
pub data Queue { bytes: List<u8> = [] }

pub shared port Unsent = Queue { add, is_empty, take_all, put_back }

fn Queue.add(edit self, data: [u8]) { @bytes.extend(data) }

fn Queue.is_empty(self) -> Bool { @bytes.is_empty() }

fn Queue.take_all(edit self) -> List<u8> { replace(edit @bytes, []) }

fn Queue.put_back(edit self, data: [u8]) { @bytes = data + @bytes }

// This goes around `terminal.full_screen`.
pub data QueuedStdout {}

pub QueuedStdout is Stdout {
  fn write(self, data: [u8]) { Unsent.add(data) }

  fn flush(self) -> Stdout.flush { :done }

  // Each frame is drawn by this, so the queue doesn't grow while the terminal is frozen.
  fn write_unbuffered(self, data: [u8], _more_ms: Int) -> Stdout.write_unbuffered {
    Unsent.add(data)
    if send() is :failed(reason) { :failed(reason) } else { :done }
  }
}

const reset_modes = "\x1b[0m\x1b[?7h\x1b[?25h"
const leave_screen = "\x1b[?1049l"

// This goes inside the screen's own `ScreenIo`, to make Ctrl-Z work with the queue.
pub data QueuedScreen {}

pub QueuedScreen is ScreenIo {
  forward size, palette, is_full_screen, hold, release, draw, write, read, wait_for_resize

  // The library leaves the screen and stops the program with no wait between, in which the queue
  // could be sent. So the screen is left here first, and the library's way out is dropped.
  fn suspend(self) -> ScreenIo.suspend {
    match ScreenIo.draw("{reset_modes}{leave_screen}") {
      :done if Unsent.is_empty() => {}
      :done | :timed_out | :canceled => return :canceled
      :malformed => return :malformed
    }

    outcome = ScreenIo.suspend()
    queued = Unsent.take_all()
    Unsent.put_back(queued.cut_bytes(leave_screen).1 else queued)
    outcome
  }
}

// Waits until the terminal has taken the queue, or the task is canceled.
fn send() -> Stdout.write_unbuffered {
  bytes = Unsent.take_all()
  outcome = Stdout.write_unbuffered(bytes, 0)
  match outcome {
    :done | :failed(_) => {}
    :torn(sent) => Unsent.put_back(bytes[sent..])
    :timed_out | :canceled | :malformed => Unsent.put_back(bytes)
  }

  outcome
}

pub fn send_for(time: Duration) { _ = tasks.limit_waits(time, send) }

// Blocks for as long as the terminal is frozen.
pub fn send_rest() {
  Stdout.write(Unsent.take_all())
  _ = Stdout.flush()  // A terminal that has closed has no use for it.
}
