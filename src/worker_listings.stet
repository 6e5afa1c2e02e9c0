// How a line of LISTINGS gets in. `hold_listing` takes each one as it's read, and `admit_listing`
// passes it on when its turn comes.
part of worker

// A file has a head start over the messages, until it ends or one of its lines has to wait.
type Intake =
  | head_start  // only the listings are read
  | paced       // each listing waits for room and for its pause, while the messages go on
  | ended

// Listings that are at most this far apart share a save.
const batch_gap = 50us

// A listing that's sent again needs no room, so it's skipped as soon as it's read.
fn Worker.hold_listing(edit self, take input: Input) {
  if @id_if_sent_before(input) is some(listing) {
    @outbox.add(edit @desk, :skipped(Skipped { listing }))
  } else {
    @next_listing = input
  }
}

fn Worker.id_if_sent_before(self, input: Input) -> Text? {
  if not @desk.has_earlier_listings() { return none }  // This saves decoding each line twice.
  :line(_, bytes) = input else return none
  listing = json.decode<Listing>(bytes) catch _ { return none }  // It's refused in its turn.
  if @desk.has_had(listing) { listing.id } else { none }
}

// Only a line has to wait. The end of the listings is noticed at once. Returns whether anything was
// taken.
fn Worker.admit_listing(edit self) -> Bool {
  if @next_listing is some(:line(_, _)) and not @may_admit_line() {
    @intake = :paced
    return false
  }

  input = @next_listing.take() else return false
  @receive(:listings, input)
  true
}

// The head start goes by the backlog and not the clock, so that it's the same in every run.
fn Worker.may_admit_line(self) -> Bool {
  if @intake is :head_start { return @desk.needs_no_pause() }

  @desk.next_intake() is some(time) and time <= @now()
}

// Each round takes one listing, and a save for each would slow an upload to the disk's pace. This
// is only true if the next round has no wait.
fn Worker.may_extend_batch(self, listings: Inbox) -> Bool {
  if @next_listing is not none or @intake is :ended or not @outbox.is_batch_open() { return false }

  tasks.limit_waits(batch_gap, () => queue.wait_for_item(listings))
}
