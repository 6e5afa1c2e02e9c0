// When the worker acts on a deadline, which is only after the votes that were sent in time.
part of worker

// While the worker catches up on messages, a silence of `lull` means that it has had them all.
const lull = 10ms
const longest_catch_up = 1s

fn Worker.next_sweep(self) -> Duration { max(@desk.next_deadline() else forever, @earliest_sweep) }

// Acts on the deadlines that have passed.
fn Worker.sweep(edit self, messages: Inbox) {
  cutoff = @now()
  @catch_up(messages, cutoff)
  now = @now()
  @desk.advance(cutoff, now)

  // Intake and output wait during a sweep, so they get as long again before the next one.
  @earliest_sweep = now + min(now - cutoff, longest_catch_up)
}

// An empty queue doesn't show that no votes are waiting, since whatever held this task up may have
// held up the reading task too. Only a silence does. But a flood mustn't put every deadline off.
fn Worker.catch_up(edit self, messages: Inbox, cutoff: Duration) {
  while (@desk.next_deadline() else forever) <= cutoff and @now() < cutoff + longest_catch_up {
    if not tasks.limit_waits(lull, () => queue.wait_for_item(messages)) { return }
    @receive_queued(messages)
  }
}
