// The event loop, which owns the desk. It takes lines from the feed, and leaves saving and printing
// to the outbox. Its parts decide when a listing gets in, and when a deadline is acted on.
part worker_deadlines, worker_listings

import json
import queue
import tasks
import ./desk { Desk }
import ./feed { Inbox, Input }
import ./journal { Journal }
import ./outbox { Outbox }
import ./protocol { Message, Refusal, Refused, Skipped, Source }
import ./review { Listing }
import ./upload { Upload }

pub type Outcome =
  | finished
  | refused_listings(Int)
  | messages_ended
  | canceled
  | unreadable(Text)
  | failed(outbox.Failure)

// What a run begins with. `opening` is printed ahead of the desk's events.
pub data Start { desk: Desk, journal: Journal? = none, opening: Text = "" }

type Worker {
  desk: Desk,
  outbox: Outbox,
  started: MonotonicTime,
  earliest_sweep: Duration = 0s,
  intake: Intake = :paced,
  next_listing: Input? = none,  // what has been read from LISTINGS, and has yet to be admitted
  refused_listings: Int = 0,
  interruption: Outcome? = none,
}

pub fn run(take start: Start, arriving: Upload) -> Outcome {
  var worker = Worker {
    desk: take start.desk,
    outbox: Outbox.new(take start.journal, take start.opening),
    started: Clock.monotonic(),
    intake: if arriving is :stream(_) { :paced } else { :head_start },
  }

  feed.with_inboxes(arriving, (listings, messages) => {
    worker.serve(listings, messages) catch failure { Outcome.failed(failure) }
  })
}

fn Worker.serve(edit self, listings: Inbox, messages: Inbox) -> Outcome {
  @outbox.flush(edit @desk)
  loop {
    if @intake is :head_start {
      if queue.pop(listings) is :ok(input) { @hold_listing(input) }
    } else {
      tasks.limit_waits(@time_to_wait(), () => @wait_for_input(listings, messages))
      @receive_queued(messages)
      if @next_sweep() <= @now() { @sweep(messages) }
    }

    // The head start is one long upload, even where its lines are skipped and not admitted.
    is_uploading = @admit_listing() or @intake is :head_start
    if tasks.is_canceled() { @interruption = :canceled }
    outcome = @outcome()
    if outcome is none and is_uploading and @may_extend_batch(listings) { continue }
    if outcome is not none { @desk.stop() }
    @outbox.flush(edit @desk)
    if outcome is some(final) { return final }
  }
}

fn Worker.now(self) -> Duration { Clock.monotonic() - @started }

fn Worker.time_to_wait(self) -> Duration {
  admission = if @next_listing is none { none } else { @desk.next_intake() }
  until = min(admission else forever, @next_sweep())
  max(until - @now(), 0s)
}

// While one listing is held back the rest are left unread, which in turn makes their writer wait.
fn Worker.wait_for_input(edit self, listings: Inbox, messages: Inbox) {
  if @next_listing is not none or @intake is :ended {
    _ = queue.wait_for_item(messages)
  } else if queue.pop_either(listings, messages) is :ok((listing, message)) {
    if listing is some(input) { @hold_listing(input) }
    if message is some(input) { @receive(:messages, input) }
  }
}

fn Worker.receive_queued(edit self, messages: Inbox) {
  for input in queue.drain(messages) {
    @receive(:messages, input)

    // The next flush can be a second away, as it is during a sweep.
    @outbox.save_if_due(edit @desk)
  }
}

// Returns none while the run should go on.
fn Worker.outcome(self) -> Outcome? {
  if @intake is not :ended or @desk.backlog() > 0 { return @interruption }
  if @refused_listings > 0 { :refused_listings(@refused_listings) } else { :finished }
}

fn Worker.receive(edit self, source: Source, input: Input) {
  proved require if source is :listings and input is :line(_, _) { @desk.has_room() }

  match (input, source) {
    (:line(number, bytes), _) => @apply(source, bytes) catch e {
      @refuse(source, number, match e {
        Refusal(refusal) => refusal.reason
        json.Error(error) => "{error}"
      })
    }
    (:ended, :listings) => @intake = :ended
    (:ended, :messages) => @interruption = :messages_ended
    (:failed(reason), _) => @interruption = :unreadable(reason)
  }
}

fn Worker.apply(edit self, source: Source, line: [u8]) {
  proved require if source is :listings { @desk.has_room() }

  match source {
    :listings => @desk.accept(json.decode<Listing>(line), @now())
    :messages => @desk.handle(json.decode<Message>(line), @now())
  }
}

fn Worker.refuse(edit self, input: Source, line: Int, reason: Str) {
  if input is :listings { @refused_listings += 1 }
  @outbox.add(edit @desk, :refused(Refused { input, line, reason }))
}
