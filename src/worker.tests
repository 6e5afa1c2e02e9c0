import system { FakeStdout }
import ./protocol { Ballot, Presence }

const rules = Rules {
  categories: Set.of(["books"]),
  supervisors: Set.of(["sue"]),
  margin: 3,
  max_votes: 8,
  max_backlog: 1,
  timeout: 5m,
  escalate_after: 5m,
  questions: [],
  question_interval: 1,
}

const reviewers: List<Text> = ["ann", "bob", "cy"]

// The reviewers each hold a listing, and the first few vote in time. But the worker is held up, as
// it is while nobody reads its output, until every deadline has passed. Returns what it then
// prints.
fn lines_after_a_stall(voters: Int) -> List<Text> {
  var worker = Worker { desk: Desk.new(rules, 0), started: Clock.monotonic() }
  for reviewer in reviewers { worker.desk.handle(:ready(Presence { reviewer }), 0s) }
  worker.desk.accept(Listing { id: "L1", seller: "sam", text: "Atlas" }, 0s)
  _ = worker.desk.take_events()

  queue.Queue<Input>.new(1).with_handle(listings => {
    queue.Queue<Input>.new(queued_messages).with_handle(messages => {
      for i, reviewer in reviewers[..voters] {
        vote = Message.vote(Ballot { reviewer, offer: i + 1, category: "books" })
        _ = queue.put(messages, :line(i + 1, json.encode(vote).into_bytes()))
      }

      _ = queue.put(messages, :ended)
      _ = tasks.sleep(10m)
      _ = worker.serve(listings, messages)
    })
  })

  printed = Stdout.out.utf8_lossy()
  printed.lines().map(line => copy line)
}

with Stdout = FakeStdout.new()

test "votes that queued before their deadline settle the listing" {
  [line] = lines_after_a_stall(3) else panic("only the decision should be printed")
  expect line.starts_with(`{"type":"settled","listing":"L1",`)
}

test "after a stall, only the offer that wasn't answered times out" {
  votes = `"votes":[{"reviewer":"ann","category":"books","weight":1},`
    + `{"reviewer":"bob","category":"books","weight":1}]}`
  expect lines_after_a_stall(2) == [
    `{"type":"taken_back","offer":3,"reviewer":"cy","reason":"timed_out"}`,
    `{"type":"escalated","listing":"L1","seller":"sam","text":"Atlas","reason":"overdue",` + votes,
    `{"type":"unsettled","id":"L1","seller":"sam","text":"Atlas",` + votes,
  ]
}
