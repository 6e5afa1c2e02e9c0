// Reads the lines of LISTINGS and of standard input. Each has a task of its own, so that an input
// that's silent can't hold up the other.
import io
import queue
import tasks
import ./upload { Upload }

// What a reading task passes on. Its last item is always `ended` or `failed`.
pub type Input = line(number: Int, bytes: List<u8>) | ended | failed(Text)

pub type Inbox = concurrent fn(take queue.Request<Input>) -> queue.Response<Input>

pub const queued_messages = 256

// Keeps an inbox of listings and one of messages filled, until `serve` returns.
pub fn with_inboxes<R: Owned>(arriving: Upload, serve: fn(Inbox, Inbox) -> R) -> R {
  queue.Queue<Input>.new(1).with_handle(listings => {
    queue.Queue<Input>.new(queued_messages).with_handle(messages => {
      tasks.cancel_when(
        () => serve(listings, messages),
        () => {
          _ = tasks.all(
            () => feed(listings, () => feed_listings(arriving, listings)),
            () => feed(messages, () => feed_stream(none, messages)),
          )
          _ = tasks.sleep(forever)  // Returning would cancel `serve`, which may have work left.
        },
      )
    })
  })
}

// `pass_lines` returns the item that follows the last line.
fn feed(inbox: Inbox, pass_lines: fn() -> Input fails io.Error) {
  last = pass_lines() catch e {
    match e.reason {
      :changed => Input.failed("{e.path}: the file changed during the run")
      else => Input.failed("{e}")
    }
  }

  _ = queue.put(inbox, last)
}

fn feed_listings(arriving: Upload, inbox: Inbox) -> Input {
  match arriving {
    :file(snapshot) => {
      var cursor = upload.Cursor.new()
      feed_lines(inbox, () => snapshot.read_line(edit cursor))
    }
    :stream(path) => feed_stream(path, inbox)
    :unreadable(error) => fail error
  }
}

// Reads standard input if there's no path.
fn feed_stream(path: Path?, inbox: Inbox) -> Input {
  var reader = io.reader_or_stdin(path)
  feed_lines(inbox, () => reader.read_line())
}

fn feed_lines(inbox: Inbox, read_line: fn() -> List<u8>? fails io.Error) -> Input {
  var number = 0
  while read_line() is some(line) {
    number += 1
    if line.trim().is_empty() { continue }
    if not queue.put(inbox, :line(number, line)) { return :failed("reading was canceled") }
  }

  :ended
}
