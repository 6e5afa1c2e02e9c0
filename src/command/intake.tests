// How LISTINGS is read: its pace, its head start over the messages, and a file that changes.
import sim
import tasks
import server/scenarios { run_command, write_file }
import ../main { with_files }
import ./lines {
  Digit, bookcase, fields_in, kite, listing_lines, ready, refusal, ruling, shelf, text_of, vote,
}
import ./runs { Session, expect_replay, outline_of_run, start }

test "intake slows as the backlog grows, stops at its limit, and goes on after a vote"
    with scenarios {
  with_files(listing_lines(20), () => {
    var run = start("--margin 1 --max-backlog 10")

    // The last four come after pauses of 0.2, 0.4, 0.6 and 0.8 seconds.
    expect run.wait(150ms).size == 6
    expect run.wait(750ms).size == 2
    expect run.wait(1m).size == 2

    _ = run.send(ready("ann"))
    lines = run.send(vote("ann", 1, "books"))
    expect lines[0].starts_with(`{"type":"settled","listing":"L1",`)
    expect lines[2..] == [`{"type":"accepted","listing":"L11","backlog":10}`]
  })
}

test "by default, intake stops at a backlog of 1,000" with scenarios {
  with_files(listing_lines(1001), () => {
    var run = start("")
    lines = run.wait(10m)
    expect lines.last() == `{"type":"accepted","listing":"L1000","backlog":1000}`
  })
}

test "a file's listings are all reported, though there are no messages" with scenarios {
  with_files(text_of([bookcase, kite, shelf]), () => {
    expect_replay("--margin 2", messages: [], exit_code: 1, events: [
      `{"type":"accepted","listing":"L1","backlog":1}`,
      `{"type":"accepted","listing":"L2","backlog":2}`,
      `{"type":"accepted","listing":"L3","backlog":3}`,
      `{"type":"unsettled","id":"L1","seller":"sam","text":"Oak bookcase","votes":[]}`,
      `{"type":"unsettled","id":"L2","seller":"sam","text":"Red kite","votes":[]}`,
      `{"type":"unsettled","id":"L3","seller":"sam","text":"Pine shelf","votes":[]}`,
    ])
  })
}

test "a file's lines come before the first message, until the backlog is full" with scenarios {
  with_files(text_of([bookcase, bookcase, kite, shelf]), () => {
    expect_replay("--margin 2 --max-backlog 2", messages: [ready("ann")], exit_code: 1, events: [
      `{"type":"accepted","listing":"L1","backlog":1}`,
      refusal(2, "a listing with this id has already been accepted", input: "listings"),
      `{"type":"accepted","listing":"L2","backlog":2}`,
      `{"type":"offer","offer":1,"reviewer":"ann","text":"Oak bookcase"}`,
      `{"type":"taken_back","offer":1,"reviewer":"ann","reason":"stopped"}`,
      `{"type":"unsettled","id":"L1","seller":"sam","text":"Oak bookcase","votes":[]}`,
      `{"type":"unsettled","id":"L2","seller":"sam","text":"Red kite","votes":[]}`,
    ])
  })
}

type DrawnLine = listing(Digit) | damaged | blank
type DrawnLines = List<DrawnLine> where it.size <= 10
type SmallBacklog = Int where 1 <= it <= 12

fn DrawnLine.text(self) -> Text {
  match self {
    :listing(number) => bookcase.replace("L1", "L{number}")
    :damaged => "hello"
    :blank => ""
  }
}

// What README.md says that a file leads to before the first message.
type Opening { events: List<Text> = [], accepted: List<Text> = [], has_ended: Bool = false }

fn opening_of(lines: [DrawnLine], max_backlog: Int) -> Opening {
  var opening = Opening {}
  for line in lines {
    if line is :blank { continue }
    if 2 * opening.accepted.size > max_backlog { return opening }
    if line is :listing(number) and not opening.accepted.has("L{number}") {
      opening.accepted.push("L{number}")
      opening.events.push(`{"type":"accepted","listing":"L` + "{number}")
    } else {
      opening.events.push(`{"type":"refused","input":"listings"`)
    }
  }

  Opening { ..opening, has_ended: true }
}

test "whichever input is read first, messages wait for just the lines that need no pause" (
  lines: DrawnLines,
  max_backlog: SmallBacklog,
) with scenarios {
  set_time_limit(120s)
  opening = opening_of(lines, max_backlog)
  messages = opening.accepted.map(id => ruling("sue", id, "toys") + "\n").join("")
  with_files(lines.map(line => line.text() + "\n").join(""), () => {
    sim.set_max_delay(1ms)  // A delay that outlasted a pause would let another listing in.
    ended = simulate(only: [], () => {
      run_command("setup listings --max-backlog {max_backlog}", input: messages)
    })

    printed = ended.stdout.lines()
    settled = opening.accepted.map(id => `{"type":"settled","listing":"` + id)
    expected = opening.events + if opening.has_ended { settled } else { [copy settled[0]] }
    expect printed.size >= expected.size
    for i, beginning in expected { expect printed[i].starts_with(beginning) }
    if opening.has_ended {
      refused = opening.events.size - opening.accepted.size
      expect printed.size == expected.size and ended.exit_code == min(refused, 1)
      expect not ended.stderr.contains("standard input ended")
    }
  })
}

test "no message overtakes the news that LISTINGS is empty or can't be read" with scenarios {
  (listings, exit_code) = each(("listings", 0), (".", 2), ("missing", 2))
  with_files("", () => {
    ended = simulate(only: [], () => run_command("setup {listings}", input: ready("sue")))
    expect ended.stdout == "" and ended.exit_code == exit_code
  })
}

test "a file may have a byte-order mark, CR LF, a very long line and no last newline"
    with scenarios {
  long = kite.replace("Red", "x".repeat(200_000))
  with_files("\u{feff}\r\n{bookcase}\r\n{long}\r\nhello\n{shelf}", () => {
    expect outline_of_run("").0
      == "resumed, accepted L1, accepted L2, refused 4, accepted L3, "
        + "unsettled L1, unsettled L2, unsettled L3"
  })
}

// Has Sue rule on each listing that's accepted, until the run ends. Returns their ids.
fn Session.rule_on_all(edit self) -> List<Text> {
  var ids = List<Text>()
  loop {
    fresh = fields_in(@wait(), "accepted", "listing")
    ids.extend(fresh)
    if @process.exit_code() is not none { return ids }
    @process.type_text(text_of(fresh.map(id => ruling("sue", id, "toys"))))
  }
}

const file_changed = "agreement: listings: the file changed during the run\n"

test "a run stops with 2 if its file is overwritten before it has taken every line" with scenarios {
  set_time_limit(120s)
  with_files(listing_lines(5000, first: 10001, text: "Oak bookcase"), () => {
    var run = start("")
    _ = tasks.sleep(1s)
    count = each(5100, 5000, 1000)
    write_file("listings", listing_lines(count, first: 10101, text: "Oak bookcase"))
    accepted = run.rule_on_all()
    expect run.process.exit_code() == 2 and run.process.stderr() == file_changed
    for i, id in accepted { expect id == "L{10001 + i}" }
  })
}

// What happens to a file of 40 long lines.
data Position { line: Int where 0 <= it <= 39, byte: Int where 0 <= it <= 5000 }
type Rewrite = one_byte(Position) | rest(Position) | cut(Position) | inserted(Position) | appended

fn Rewrite.applied_to(self, file: Str) -> Text {
  line_size = file.size / 40
  Position { line, byte } = match self {
    :one_byte(position) | :rest(position) | :cut(position) | :inserted(position) => position
    :appended => return file + text_of([kite])
  }

  at = line * line_size + byte
  file[..at] + match self {
    :one_byte(_) => "y" + file[at + 1..]
    :rest(_) => file[at..].replace("xx", "yy")
    :inserted(_) => text_of([kite]) + file[at..]
    :cut(_) | :appended => ""
  }
}

// The backlog's limit sets how many lines are taken before the change.
type TakenFirst = Int where 1 <= it <= 45

test "however and whenever its file changes, a run takes only the lines that it began with" (
  rewrite: Rewrite,
  max_backlog: TakenFirst,
) with scenarios {
  set_time_limit(120s)
  text = "x".repeat(5000)
  original = listing_lines(40, first: 10, text: text)
  with_files(original, () => {
    var run = start("--max-backlog {max_backlog}")
    run.process.type_text(text_of([ready("ann")]))  // Her offers show each listing's text.
    _ = tasks.sleep(1m)
    rewritten = rewrite.applied_to(original)
    write_file("listings", rewritten)

    accepted = run.rule_on_all()
    for i, id in accepted { expect id == "L{10 + i}" }
    if accepted.size == 40 {
      expect run.process.exit_code() == 0 and run.process.stderr() == ""
    } else {
      expect run.process.exit_code() == 2 and run.process.stderr() == file_changed
      expect not rewritten.starts_with(original)
    }

    run.seen = 0
    lines = run.wait()
    expect fields_in(lines, "settled", "listing") + fields_in(lines, "unsettled", "id") == accepted
    expect (fields_in(lines, "offer", "text") + fields_in(lines, "unsettled", "text")).all(
      shown => shown == text
    )
    expect fields_in(lines, "refused", "reason") == []
  })
}
