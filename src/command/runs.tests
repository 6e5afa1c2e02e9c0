// Helpers that run the command. Call them inside `with_files`, which sets up its machine.
import json
import tasks
import server/scenarios { HostProcess, run_command, start_command }
import ./lines { ready, text_of, vote }

// A running worker, and how many of its lines the test has seen.
pub data Session { process: HostProcess, seen: Size = 0 }

pub fn start(options: Str) -> Session {
  Session { process: start_command("setup listings {options}") }
}

// Lets some time pass, and returns the lines that are new.
pub fn Session.wait(edit self, time: Duration = 1s) -> List<Text> {
  _ = tasks.sleep(time)
  output = @process.stdout()
  lines = output.lines()
  fresh: List<Text> = lines[@seen..].map(line => copy line)
  @seen = lines.size
  fresh
}

pub fn Session.send(edit self, line: Str) -> List<Text> {
  @process.type_text("{line}\n")
  @wait()
}

// Votes books on each offer that the reviewer gets, twice over, until the worker exits.
pub fn review_eagerly(process: HostProcess, reviewer: Str) {
  var run = Session { process }
  process.type_text("{ready(reviewer)}\n")
  for _ in 0..100 {
    lines = run.wait(200ms)
    if process.exit_code() is not none { return }
    for line in lines {
      event = json.parse(line)
      if event.at("type").text() == "offer" and event.at("reviewer").text() == reviewer {
        process.type_text("{vote(reviewer, event.at("offer").int(), "books")}\n".repeat(2))
      }
    }
  }
}

// Runs the command with all of its messages waiting from the start, and the end of input too.
pub fn expect_replay(options: Str, messages: [Text], exit_code: Int, events: [Text]) {
  ended = run_command("setup listings {options}", input: text_of(messages))
  expect ended.stdout == text_of(events) and ended.exit_code == exit_code
}

// The events of a run with no messages, each as its type and then its listing or line.
pub fn outline_of_run(options: Str) -> (Text, Int) {
  ended = run_command("setup listings --state saved {options}")
  events: List<Text> = ended.stdout.lines().map(line => {
    event = json.parse(line)
    match event.at("type").text() {
      "resumed" => "resumed"
      "refused" => "refused {event.at("line").int()}"
      "unsettled" => "unsettled {event.at("id").text()}"
      else => "{event.at("type").text()} {event.at("listing").text()}"
    }
  })

  (events.join(", "), ended.exit_code)
}
