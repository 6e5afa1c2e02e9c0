// Saves the desk's changes, and then prints its events. Only this part of a run knows whether it
// has a journal.
import io
import json
import tasks
import ./desk { Desk }
import ./journal { Journal }
import ./protocol { Event }

// Saving or printing failed, so the run can't go on.
pub data Failure { reason: Text }

// How long inputs may go on sharing one save.
const longest_batch = 100ms

pub type Outbox {
  journal: Journal?,
  output: Text,
  saved_at: MonotonicTime,
  batch_ends_at: MonotonicTime? = none,  // none if there are no saves to share
}

// `opening` is printed ahead of the desk's events.
pub fn Outbox.new(take file: Journal? = none, take opening: Text = "") -> Outbox {
  Outbox { journal: file, output: opening, saved_at: Clock.monotonic() }
}

// Adds one of the worker's own events, after those that the desk has made so far.
pub fn Outbox.add(edit self, edit office: Desk, event: Event) {
  @collect_events(edit office)
  @append(event)
}

fn Outbox.collect_events(edit self, edit office: Desk) {
  for event in office.take_events() { @append(event) }
}

fn Outbox.append(edit self, event: Event) { @output.add("{json.encode(event)}\n") }

// Whether the next flush may be put off, so that more inputs can share its save.
pub fn Outbox.is_batch_open(self) -> Bool {
  @batch_ends_at is some(end) and Clock.monotonic() < end
}

pub fn Outbox.save_if_due(edit self, edit office: Desk) {
  if office.needs_saving() and Clock.monotonic() >= @saved_at + longest_batch { @save(edit office) }
}

fn Outbox.save(edit self, edit office: Desk) {
  claim if succeeds and @journal is not none and (old office).has_changes() {
    Journal.add returned _
  }

  changes = office.take_changes()
  if edit @journal is some(file) and not changes.is_empty() {
    tasks.uncanceled(forever, () => file.add(changes)) catch e {
      fail Failure { reason: "can't save in {file.folder_name()}: {e}" }
    }

    @saved_at = Clock.monotonic()
  }
}

// No event is printed until all that came before it is saved.
pub fn Outbox.flush(edit self, edit office: Desk) {
  claim before io.write_stdout(_) { Outbox.save returned _ }

  @save(edit office)
  if @journal is not none { @batch_ends_at = Clock.monotonic() + longest_batch }
  @collect_events(edit office)
  if @output.is_empty() { return }

  // A signal mustn't cost a decision that has already been made.
  tasks.uncanceled(forever, () => io.write_stdout(@output)) catch e {
    fail Failure { reason: "output was lost: {e}" }
  }

  @output.clear()
}
