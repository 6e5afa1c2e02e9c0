import system { FakeStdout }
import ./desk { Rules }
import ./protocol { Ballot, Presence }

const rules = Rules {
  categories: Set.of(["books"]),
  supervisors: Set.of(["sue"]),
  margin: 3,
  max_votes: 8,
  max_backlog: 1,
  timeout: 5m,
  escalate_after: 5m,
  questions: [],
  question_interval: 1,
}

const reviewers: List<Text> = ["ann", "bob", "cy"]

fn send(messages: Inbox, message: Message) {
  _ = queue.put(messages, :line(1, json.encode(message).into_bytes()))
}

// The reviewers each hold a listing, and `front_end` starts to send messages. But the worker is
// held up, as it is while nobody reads its output, until every deadline has passed. Returns what it
// then prints.
fn lines_after_a_stall(front_end: fn(Inbox)) -> List<Text> {
  var worker = Worker { desk: Desk.new(rules, 0), outbox: Outbox.new(), started: Clock.monotonic() }
  for reviewer in reviewers { worker.desk.handle(:ready(Presence { reviewer }), 0s) }
  worker.desk.accept(Listing { id: "L1", seller: "sam", text: "Atlas" }, 0s)
  _ = worker.desk.take_events()

  queue.Queue<Input>.new(1).with_handle(listings => {
    queue.Queue<Input>.new(feed.queued_messages).with_handle(messages => {
      _ = tasks.all(
        () => {
          _ = tasks.sleep(10m)
          _ = worker.serve(listings, messages)
        },
        () => {
          front_end(messages)
          _ = queue.put(messages, :ended)
        },
      )
    })
  })

  printed = Stdout.out.utf8_lossy()
  printed.lines().map(line => copy line)
}

// Sends messages that change nothing.
fn chatter(messages: Inbox, count: Int) {
  for _ in 0..count { send(messages, :leave(Presence { reviewer: "di" })) }
}

// The first few reviewers vote in time, behind however many other messages.
fn vote_in_time(messages: Inbox, voters: Int) {
  chatter(messages, each(0, feed.queued_messages - 2, 4 * feed.queued_messages))
  for i, reviewer in reviewers[..voters] {
    send(messages, :vote(Ballot { reviewer, offer: i + 1, category: "books" }))
  }
}

with Stdout = FakeStdout.new()

test "votes that queued before their deadline settle the listing" {
  lines = lines_after_a_stall(messages => vote_in_time(messages, 3))
  expect lines.size == 1 and lines[0].starts_with(`{"type":"settled","listing":"L1",`)
}

test "after a stall, only the offer that wasn't answered times out" {
  votes = `"votes":[{"reviewer":"ann","category":"books","weight":1},`
    + `{"reviewer":"bob","category":"books","weight":1}]}`
  expect lines_after_a_stall(messages => vote_in_time(messages, 2)) == [
    `{"type":"taken_back","offer":3,"reviewer":"cy","reason":"timed_out"}`,
    `{"type":"escalated","listing":"L1","seller":"sam","text":"Atlas","reason":"overdue",` + votes,
    `{"type":"unsettled","id":"L1","seller":"sam","text":"Atlas",` + votes,
  ]
}

test "messages that never let up only put a deadline off for a second" {
  _ = lines_after_a_stall(messages => {
    chatter(messages, 2 * feed.queued_messages)
    for _ in 0..1100 {
      chatter(messages, 1)
      _ = tasks.sleep(1ms)
    }

    expect Stdout.out.utf8_lossy().count("timed_out") == 3
  })
}

test "once a line has to pause, waiting messages come before it, even if its pause is over" {
  office = Desk.new(Rules { ..rules, max_backlog: 3 }, 0)
  var worker = Worker {
    desk: office,
    outbox: Outbox.new(),
    started: Clock.monotonic(),
    intake: :head_start,
  }

  queue.Queue<Input>.new(1).with_handle(listings => {
    queue.Queue<Input>.new(feed.queued_messages).with_handle(messages => {
      send(messages, :ready(Presence { reviewer: "ann" }))
      _ = tasks.all(
        () => { _ = worker.serve(listings, messages) },
        () => {
          for id in ["L1", "L2", "L3"] {
            line = json.encode(Listing { id, seller: "sam", text: "Atlas" })
            _ = queue.put(listings, :line(1, line.into_bytes()))
            _ = tasks.sleep(2s)
          }

          _ = queue.put(messages, :ended)
        },
      )
    })
  })

  printed = Stdout.out.utf8_lossy()
  kinds: List<Text> = printed.lines().map(line => json.parse(line).at("type").text())
  expect kinds[..4] == ["accepted", "accepted", "offer", "accepted"]
}
