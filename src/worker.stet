// The event loop, which owns the desk.
import json
import queue
import tasks
import ./desk { Desk }
import ./feed { Inbox, Input }
import ./journal { Journal }
import ./outbox { Outbox }
import ./protocol { Message, Refusal, Refused, Skipped, Source }
import ./review { Listing }
import ./upload { Upload }

pub type Outcome =
  | finished
  | refused_listings(Int)
  | messages_ended
  | canceled
  | unreadable(Text)
  | failed(outbox.Failure)

// What a run begins with. `opening` is printed ahead of the desk's events.
pub data Start { desk: Desk, journal: Journal? = none, opening: Text = "" }

// While the worker catches up on messages, a silence of `lull` means that it has had them all.
const lull = 10ms
const longest_catch_up = 1s

// Listings that are at most `batch_gap` apart share a save, and so do messages that have queued.
const batch_gap = 50us

type Worker {
  desk: Desk,
  outbox: Outbox,
  started: MonotonicTime,
  has_head_start: Bool = false,  // while it's true, only the listings are read
  earliest_sweep: Duration = 0s,
  next_listing: Input? = none,
  has_all_listings: Bool = false,
  refused_listings: Int = 0,
  interruption: Outcome? = none,
}

pub fn run(take start: Start, arriving: Upload) -> Outcome {
  var worker = Worker {
    desk: take start.desk,
    outbox: Outbox.new(take start.journal, take start.opening),
    started: Clock.monotonic(),
    has_head_start: arriving is not :stream(_),
  }

  feed.with_inboxes(arriving, (listings, messages) => {
    worker.serve(listings, messages) catch failure { Outcome.failed(failure) }
  })
}

fn Worker.serve(edit self, listings: Inbox, messages: Inbox) -> Outcome {
  @outbox.flush(edit @desk)
  loop {
    var took_listing = true
    if @has_head_start {
      @read_ahead(listings)
    } else {
      tasks.limit_waits(@time_to_wait(), () => @wait_for_input(listings, messages))
      @receive_queued(messages)
      if @next_sweep() <= @now() { @sweep(messages) }
      took_listing = @admit_listing()
    }

    if tasks.is_canceled() { @interruption = :canceled }
    outcome = @outcome()
    if outcome is none and took_listing and @may_extend_batch(listings) { continue }
    if outcome is not none { @desk.stop() }
    @outbox.flush(edit @desk)
    if outcome is some(final) { return final }
  }
}

// Each round takes one listing, and a save for each would slow an upload to the disk's pace. This
// is only true if the next round has no wait.
fn Worker.may_extend_batch(self, listings: Inbox) -> Bool {
  if @next_listing is not none or @has_all_listings { return false }
  if not @outbox.is_batch_open() { return false }

  tasks.limit_waits(batch_gap, () => queue.wait_for_item(listings))
}

// The head start lasts until the file ends or a line would have to wait. That goes by the backlog
// and not the clock, so that it's the same in every run.
fn Worker.read_ahead(edit self, listings: Inbox) {
  :ok(input) = queue.pop(listings) else return
  if @skip_if_sent_before(input) { return }

  is_line = input is :line(_, _)
  @has_head_start = is_line and @desk.needs_no_pause()
  if is_line and not @has_head_start { @next_listing = input } else { @receive(:listings, input) }
}

fn Worker.now(self) -> Duration { Clock.monotonic() - @started }

fn Worker.time_to_wait(self) -> Duration {
  intake = if @next_listing is none { none } else { @desk.next_intake() }
  until = min(intake else forever, @next_sweep())
  max(until - @now(), 0s)
}

// While one listing is held back the rest are left unread, which in turn makes their writer wait.
fn Worker.wait_for_input(edit self, listings: Inbox, messages: Inbox) {
  if @next_listing is not none or @has_all_listings {
    _ = queue.wait_for_item(messages)
  } else if queue.pop_either(listings, messages) is :ok((listing, message)) {
    if listing is some(input) and not @skip_if_sent_before(input) { @next_listing = input }
    if message is some(input) { @receive(:messages, input) }
  }
}

// A listing that's sent again needs no room, so it's dealt with as soon as it's read.
fn Worker.skip_if_sent_before(edit self, input: Input) -> Bool {
  if not @desk.has_earlier_listings() { return false }
  :line(_, bytes) = input else return false
  listing = json.decode<Listing>(bytes) catch _ { return false }  // It's refused in its turn.
  if not @desk.has_had(listing) { return false }

  @outbox.add(edit @desk, :skipped(Skipped { listing: listing.id }))
  true
}

fn Worker.next_sweep(self) -> Duration { max(@desk.next_deadline() else forever, @earliest_sweep) }

// Acts on the deadlines that have passed, after the votes that were sent in time to meet them.
fn Worker.sweep(edit self, messages: Inbox) {
  cutoff = @now()
  @catch_up(messages, cutoff)
  now = @now()
  @desk.advance(cutoff, now)

  // Intake and output wait during a sweep, so they get as long again before the next one.
  @earliest_sweep = now + min(now - cutoff, longest_catch_up)
}

// An empty queue doesn't show that no votes are waiting, since whatever held this task up may have
// held up the reading task too. Only a silence does. But a flood mustn't put every deadline off.
fn Worker.catch_up(edit self, messages: Inbox, cutoff: Duration) {
  while (@desk.next_deadline() else forever) <= cutoff and @now() < cutoff + longest_catch_up {
    if not tasks.limit_waits(lull, () => queue.wait_for_item(messages)) { return }
    @receive_queued(messages)
  }
}

fn Worker.receive_queued(edit self, messages: Inbox) {
  for input in queue.drain(messages) {
    @receive(:messages, input)

    // The next flush can be a second away, as it is during a sweep.
    @outbox.save_if_due(edit @desk)
  }
}

// Only a line needs room in the backlog. The end of the listings is noticed at once. Returns
// whether anything was taken.
fn Worker.admit_listing(edit self) -> Bool {
  is_due = @desk.next_intake() is some(time) and time <= @now()
  if @next_listing is some(:line(_, _)) and not is_due { return false }
  input = @next_listing.take() else return false
  @receive(:listings, input)
  true
}

// Returns none while the run should go on.
fn Worker.outcome(self) -> Outcome? {
  if not @has_all_listings or @desk.backlog() > 0 { return @interruption }
  if @refused_listings > 0 { :refused_listings(@refused_listings) } else { :finished }
}

fn Worker.receive(edit self, source: Source, input: Input) {
  proved require if source is :listings and input is :line(_, _) { @desk.has_room() }

  match (input, source) {
    (:line(number, bytes), _) => @apply(source, bytes) catch e {
      @refuse(source, number, match e {
        Refusal(refusal) => refusal.reason
        json.Error(error) => "{error}"
      })
    }
    (:ended, :listings) => @has_all_listings = true
    (:ended, :messages) => @interruption = :messages_ended
    (:failed(reason), _) => @interruption = :unreadable(reason)
  }
}

fn Worker.apply(edit self, source: Source, line: [u8]) {
  proved require if source is :listings { @desk.has_room() }

  match source {
    :listings => @desk.accept(json.decode<Listing>(line), @now())
    :messages => @desk.handle(json.decode<Message>(line), @now())
  }
}

fn Worker.refuse(edit self, input: Source, line: Int, reason: Str) {
  if input is :listings { @refused_listings += 1 }
  @outbox.add(edit @desk, :refused(Refused { input, line, reason }))
}
