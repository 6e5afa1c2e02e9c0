// What --state saves whatever fails, and how the next run carries on from it.
import json
import tasks
import server/scenarios { read_file, run_command, write_file }
import ../main { with_files }
import ./lines {
  bookcase, disqualify, kite, leave, listing_lines, marketplace, ready, refusal, ruling, shelf,
  text_of, vote,
}
import ./runs { expect_replay, outline_of_run, start }

fn with_saved_run(scene: fn()) {
  with_files(listing_lines(2), () => {
    messages = text_of([ready("ann"), vote("ann", 1, "books")])
    expect run_command("setup listings --state saved", input: messages).exit_code == 1
    write_file("listings", "")
    scene()
  })
}

fn saved_files() -> List<Text?> {
  ["saved/journal.jsonl", "saved/journal.end"].map(name => read_file(name))
}

fn expect_refused_start(arguments: Str, error_has: Str) {
  before = saved_files()
  ended = run_command(arguments)
  expect ended.exit_code == 2 and ended.stdout == "" and ended.stderr.contains(error_has)
  expect saved_files() == before
}

test "the next run finishes what a stop, a kill or a power cut left open" with scenarios {
  with_files(listing_lines(1), () => {
    var first = start("--margin 2 --state new/saved")
    expect first.wait() == [
      `{"type":"resumed","backlog":0,"settled":0}`,
      `{"type":"accepted","listing":"L1","backlog":1}`,
    ]
    _ = first.send("{ready("ann")}\n{ready("bob")}")
    expect first.send(vote("ann", 1, "books")) == []
    match each("stop", "kill", "power cut") {
      "stop" => first.process.signal(:term)
      "kill" => first.process.signal(:kill)
      else => scenarios.power_loss()
    }

    _ = first.wait()
    write_file("listings", "")
    var run = start("--margin 2 --state new/saved")
    expect run.wait() == [`{"type":"resumed","backlog":1,"settled":0}`]
    expect run.send(vote("bob", 2, "toys"))[0].contains("doesn't hold this offer")
    expect run.send(ready("ann")) == []
    expect run.send(ready("bob")) == [`{"type":"offer","offer":3,"reviewer":"bob","text":"Atlas"}`]
    expect run.send(vote("bob", 3, "books"))[0].starts_with(`{"type":"settled","listing":"L1",`)
    expect run.process.exit_code() == 0
  })
}

test "--escalate-after counts afresh from a restart" with scenarios {
  with_saved_run(() => {
    _ = tasks.sleep(1m)
    var run = start("--state saved --escalate-after 10s")
    expect run.wait(9s).size == 1
    expect run.wait(2s).count(line => line.contains(`"reason":"overdue"`)) == 2
  })
}

test "a start is refused if the setup or the options don't fit what's open" with scenarios {
  with_saved_run(() => {
    expect_refused_start("setup listings --state saved --max-backlog 1", "--max-backlog")
    write_file("setup", marketplace.replace("books", "maps"))
    expect_refused_start("setup listings --state saved", "a vote for books")
    write_file("setup", marketplace.replace("sue", "ann"))
    expect_refused_start("setup listings --state saved", "a vote from ann")
  })
}

test "a start is refused if the folder is in use, unusable or damaged" with scenarios {
  with_saved_run(() => {
    var run = start("--state saved")
    _ = run.wait()
    expect_refused_start("setup listings --state saved", "saved: another worker is using it")
    expect run.send(ready("bob")).size == 1
    run.process.close_input()
    _ = run.wait()

    expect_refused_start("setup listings --state setup/below", "setup/below")
    expect_refused_start("setup listings --state listings", "listings")
    lines = read_file("saved/journal.jsonl") else panic("it was saved")
    write_file("saved/journal.jsonl", lines.replace("books", "bookz"))
    expect_refused_start("setup listings --state saved", "saved: what's saved is damaged")
  })
}

test "--decisions-after prints the later decisions just as they were made" with scenarios {
  with_files(listing_lines(3).replace("sam", `\"sám\"\n\u0000`), () => {
    messages: List<Text> = [
      ruling("sue", "L3", "toys"),
      ready("ann"),
      vote("ann", 1, "books"),
      vote("ann", 2, "toys"),
    ]
    first = run_command("setup listings --margin 1 --state saved", input: text_of(messages))
    made: List<Text> =
      first.stdout.lines().filter(line => line.contains(`"margin"`)).map(line => copy line)
    expect made.size == 3

    // Neither a new weight nor a new margin shows in them.
    write_file("listings", bookcase.replace("L1", "L4"))
    _ = run_command("setup listings --state saved", input: disqualify("sue", "ann"))
    for seen in 0..=3 {
      ended = run_command("setup listings --state saved --decisions-after {seen}")
      resumed = `{"type":"resumed","backlog":1,"settled":3}` + "\n"
      expect ended.stdout.starts_with(resumed + text_of(made[seen..]))
      expect ended.stdout.count(`"margin"`) == 3 - seen
    }
  })
}

test "--decisions-after needs --state, and a number of decisions that were saved" with scenarios {
  with_saved_run(() => {
    // The margin would settle L1, but that isn't a saved decision.
    for bad in ["0", "-1 --state saved", "1 --state saved --margin 1", "1 --state new"] {
      expect_refused_start("setup listings --decisions-after {bad}", "--decisions-after")
    }
  })
}

test "only a listing that an earlier run accepted, with its seller and text, is skipped"
    with scenarios {
  with_files(text_of([bookcase]), () => {
    _ = outline_of_run("")
    changed: List<Text> = [bookcase.replace("sam", "tim"), bookcase.replace("Oak", "Elm")]
    reordered = `{"text":"Oak bookcase", "seller":"s\u0061m", "id":"L1", "note":1}`
    write_file("listings", text_of([bookcase, reordered] + changed + [kite, kite]))
    expect outline_of_run("").0
      == "resumed, skipped L1, skipped L1, refused 3, refused 4, "
        + "accepted L2, refused 6, unsettled L1, unsettled L2"
  })
}

test "a skipped line is no refusal, and an earlier run's refusals are forgotten" with scenarios {
  with_files(text_of([bookcase, "hello"]), () => {
    first = run_command("setup listings --state saved", input: ruling("sue", "L1", "toys"))
    expect first.exit_code == 1
    write_file("listings", text_of([bookcase]))
    expect outline_of_run("") == ("resumed, skipped L1", 0)
  })
}

test "a skipped line waits for no pause and no room, even after the head start" with scenarios {
  with_files(listing_lines(2), () => {
    _ = outline_of_run("")
    write_file("listings", text_of([shelf]) + listing_lines(2) + bookcase.replace("L1", "L4"))
    var run = start("--state saved --max-backlog 3")
    expect run.wait(400ms) == [`{"type":"resumed","backlog":2,"settled":0}`]
    expect run.wait(200ms) == [
      `{"type":"accepted","listing":"L3","backlog":3}`,
      `{"type":"skipped","listing":"L1"}`,
      `{"type":"skipped","listing":"L2"}`,
    ]
  })
}

test "three days on one folder, with a file that grows and is then edited" with scenarios {
  with_files(text_of([bookcase, kite]), () => {
    var messages: List<Text> = [
      ready("ann"),
      vote("ann", 1, "home"),
      ready("bob"),
      vote("bob", 3, "home"),
      vote("ann", 2, "toys"),
      disqualify("tom", "bob"),
      ready("cy"),
    ]
    expect_replay("--margin 2 --state saved", messages, exit_code: 1, events: [
      `{"type":"resumed","backlog":0,"settled":0}`,
      `{"type":"accepted","listing":"L1","backlog":1}`,
      `{"type":"accepted","listing":"L2","backlog":2}`,
      `{"type":"offer","offer":1,"reviewer":"ann","text":"Oak bookcase"}`,
      `{"type":"offer","offer":2,"reviewer":"ann","text":"Red kite"}`,
      `{"type":"offer","offer":3,"reviewer":"bob","text":"Oak bookcase"}`,
      `{"type":"settled","listing":"L1","seller":"sam","category":"home","margin":2,"votes":[`
        + `{"reviewer":"ann","category":"home","weight":1},`
        + `{"reviewer":"bob","category":"home","weight":1}]}`,
      `{"type":"offer","offer":4,"reviewer":"bob","text":"Red kite"}`,
      `{"type":"record","reviewer":"bob","right":0,"wrong":0,"weight":0,"disqualified":true}`,
      `{"type":"taken_back","offer":4,"reviewer":"bob","reason":"disqualified"}`,
      `{"type":"offer","offer":5,"reviewer":"cy","text":"Red kite"}`,
      `{"type":"taken_back","offer":5,"reviewer":"cy","reason":"stopped"}`,
      `{"type":"unsettled","id":"L2","seller":"sam","text":"Red kite","votes":[`
        + `{"reviewer":"ann","category":"toys","weight":1}]}`,
    ])

    write_file("listings", text_of([bookcase, kite, shelf]))
    messages = [
      vote("cy", 5, "toys"),
      ready("bob"),
      ready("ann"),
      ready("cy"),
      vote("cy", 7, "toys"),
      vote("ann", 6, "home"),
      vote("cy", 8, "home"),
    ]
    expect_replay("--margin 2 --state saved --decisions-after 0", messages, exit_code: 0, events: [
      `{"type":"resumed","backlog":1,"settled":1}`,
      `{"type":"settled","listing":"L1","seller":"sam","category":"home","margin":2,"votes":[`
        + `{"reviewer":"ann","category":"home","weight":1},`
        + `{"reviewer":"bob","category":"home","weight":1}]}`,
      `{"type":"skipped","listing":"L1"}`,
      `{"type":"skipped","listing":"L2"}`,
      `{"type":"accepted","listing":"L3","backlog":2}`,
      refusal(1, "the reviewer doesn't hold this offer"),
      refusal(2, "the reviewer is disqualified"),
      `{"type":"offer","offer":6,"reviewer":"ann","text":"Pine shelf"}`,
      `{"type":"offer","offer":7,"reviewer":"cy","text":"Red kite"}`,
      `{"type":"settled","listing":"L2","seller":"sam","category":"toys","margin":2,"votes":[`
        + `{"reviewer":"ann","category":"toys","weight":1},`
        + `{"reviewer":"cy","category":"toys","weight":1}]}`,
      `{"type":"offer","offer":8,"reviewer":"cy","text":"Pine shelf"}`,
      `{"type":"settled","listing":"L3","seller":"sam","category":"home","margin":2,"votes":[`
        + `{"reviewer":"ann","category":"home","weight":1},`
        + `{"reviewer":"cy","category":"home","weight":1}]}`,
    ])

    write_file("listings", text_of([bookcase.replace("bookcase", "rocking horse"), kite]))
    messages = []
    expect_replay("--state saved --decisions-after 2", messages, exit_code: 1, events: [
      `{"type":"resumed","backlog":0,"settled":3}`,
      `{"type":"settled","listing":"L3","seller":"sam","category":"home","margin":2,"votes":[`
        + `{"reviewer":"ann","category":"home","weight":1},`
        + `{"reviewer":"cy","category":"home","weight":1}]}`,
      refusal(1, "a listing with this id has already been accepted", input: "listings"),
      `{"type":"skipped","listing":"L2"}`,
    ])

    write_file("listings", text_of([bookcase, kite]))
    expect_refused_start("setup listings --state saved --decisions-after 4", "--decisions-after")
  })
}

test "a lower margin settles a saved listing, after two starts that are refused" with scenarios {
  with_files(text_of([bookcase, kite, shelf]), () => {
    var messages: List<Text> = [
      ready("ann"),
      ready("bob"),
      vote("ann", 1, "home"),
      vote("bob", 2, "toys"),
      vote("ann", 3, "toys"),
      vote("bob", 4, "toys"),
    ]
    expect_replay("--margin 3 --max-votes 2 --state saved", messages, exit_code: 1, events: [
      `{"type":"resumed","backlog":0,"settled":0}`,
      `{"type":"accepted","listing":"L1","backlog":1}`,
      `{"type":"accepted","listing":"L2","backlog":2}`,
      `{"type":"accepted","listing":"L3","backlog":3}`,
      `{"type":"offer","offer":1,"reviewer":"ann","text":"Oak bookcase"}`,
      `{"type":"offer","offer":2,"reviewer":"bob","text":"Oak bookcase"}`,
      `{"type":"offer","offer":3,"reviewer":"ann","text":"Red kite"}`,
      `{"type":"escalated","listing":"L1","seller":"sam","text":"Oak bookcase",`
        + `"reason":"no_agreement","votes":[`
        + `{"reviewer":"ann","category":"home","weight":1},`
        + `{"reviewer":"bob","category":"toys","weight":1}]}`,
      `{"type":"offer","offer":4,"reviewer":"bob","text":"Red kite"}`,
      `{"type":"offer","offer":5,"reviewer":"ann","text":"Pine shelf"}`,
      `{"type":"escalated","listing":"L2","seller":"sam","text":"Red kite",`
        + `"reason":"no_agreement","votes":[`
        + `{"reviewer":"ann","category":"toys","weight":1},`
        + `{"reviewer":"bob","category":"toys","weight":1}]}`,
      `{"type":"offer","offer":6,"reviewer":"bob","text":"Pine shelf"}`,
      `{"type":"taken_back","offer":5,"reviewer":"ann","reason":"stopped"}`,
      `{"type":"taken_back","offer":6,"reviewer":"bob","reason":"stopped"}`,
      `{"type":"unsettled","id":"L1","seller":"sam","text":"Oak bookcase","votes":[`
        + `{"reviewer":"ann","category":"home","weight":1},`
        + `{"reviewer":"bob","category":"toys","weight":1}]}`,
      `{"type":"unsettled","id":"L2","seller":"sam","text":"Red kite","votes":[`
        + `{"reviewer":"ann","category":"toys","weight":1},`
        + `{"reviewer":"bob","category":"toys","weight":1}]}`,
      `{"type":"unsettled","id":"L3","seller":"sam","text":"Pine shelf","votes":[]}`,
    ])

    expect_refused_start("setup listings --margin 2 --max-backlog 2 --state saved", "--max-backlog")

    write_file("setup", marketplace.replace(`"tom"`, `"tom","bob"`))
    expect_refused_start("setup listings --margin 2 --state saved", "bob")

    write_file("setup", marketplace)
    messages = [ready("ann"), ruling("sue", "L1", "home")]
    expect_replay(
      "--margin 2 --max-votes 2 --max-backlog 3 --state saved",
      messages,
      exit_code: 1,
      events: [
        `{"type":"resumed","backlog":3,"settled":0}`,
        `{"type":"escalated","listing":"L1","seller":"sam","text":"Oak bookcase",`
          + `"reason":"no_agreement","votes":[`
          + `{"reviewer":"ann","category":"home","weight":1},`
          + `{"reviewer":"bob","category":"toys","weight":1}]}`,
        `{"type":"settled","listing":"L2","seller":"sam","category":"toys","margin":2,"votes":[`
          + `{"reviewer":"ann","category":"toys","weight":1},`
          + `{"reviewer":"bob","category":"toys","weight":1}]}`,
        `{"type":"skipped","listing":"L1"}`,
        `{"type":"skipped","listing":"L2"}`,
        `{"type":"skipped","listing":"L3"}`,
        `{"type":"offer","offer":7,"reviewer":"ann","text":"Pine shelf"}`,
        `{"type":"settled","listing":"L1","seller":"sam","category":"home","margin":2,`
          + `"supervisor":"sue","votes":[`
          + `{"reviewer":"ann","category":"home","weight":1},`
          + `{"reviewer":"bob","category":"toys","weight":1}]}`,
        `{"type":"taken_back","offer":7,"reviewer":"ann","reason":"stopped"}`,
        `{"type":"unsettled","id":"L3","seller":"sam","text":"Pine shelf","votes":[]}`,
      ],
    )
  })
}

test "a run that can't save prints no more, and exits with 3" with scenarios {
  with_saved_run(() => {
    var run = start("--state saved --margin 2")
    _ = run.send(ready("bob"))
    scenarios.set_disk_fault(each(:full, :error, :error_after(1)))
    expect run.send(vote("bob", 3, "books")) == []
    expect run.process.exit_code() == 3 and run.process.stderr().contains("can't save in saved")

    scenarios.set_disk_fault(:ok)
    ended = run_command("setup listings --state saved")
    expect ended.stdout.starts_with(`{"type":"resumed","backlog":2,"settled":0}`)
  })
}

test "a file's listings share their saves, so a slow disk doesn't hold up an upload"
    with scenarios {
  with_files(listing_lines(300), () => {
    scenarios.set_disk_fault(:slow(20ms))
    var run = start("--state saved")
    expect run.wait(1s).size == 301
  })
}

test "a vote is saved within a second, though a flood of messages follows it" with scenarios {
  with_saved_run(() => {
    var run = start("--state saved --timeout 2s")
    _ = run.send("{ready("bob")}\n{ready("cy")}")

    // The vote comes just after the offers' deadline, when the worker has begun to catch up.
    _ = run.wait(950ms)
    for i in 0..150 {
      run.process.type_text(leave("di") + "\n")
      if i == 50 { run.process.type_text(vote("bob", 3, "toys") + "\n") }
      _ = tasks.sleep(4ms)
    }

    expect run.wait(0s) == []
    scenarios.power_loss()
    ended = run_command("setup listings --state saved")
    expect ended.stdout.contains(`{"reviewer":"bob","category":"toys","weight":1}`)
  })
}

// All that a front end has been shown, over several runs.
type Shown {
  decisions: List<Text> = [],
  accepted: Set<Text> = Set(),
  last_offer: Int = 0,
  disqualified: Set<Text> = Set(),
  votes: Map<Text, List<Text>> = Map(),  // by listing, who has been shown to have voted on it
}

// Nothing in a run's output may repeat or undo what was shown before.
fn Shown.check(edit self, output: Str) {
  for line in output.lines() {
    event = json.parse(line)
    match event.at("type").text() {
      "resumed" => { expect event.at("settled").int() >= @decisions.size }
      "accepted" => { expect @accepted.add(event.at("listing").text()) }
      "offer" => {
        expect event.at("offer").int() > @last_offer
        expect not @disqualified.has(event.at("reviewer").text())
        @last_offer = event.at("offer").int()
      }
      "record" => _ = @disqualified.add(event.at("reviewer").text())
      "escalated" => @check_votes(event.at("listing").text(), line)
      "unsettled" => @check_votes(event.at("id").text(), line)
      "settled" => {
        @check_votes(event.at("listing").text(), line)
        @decisions.push(line)
      }
      else => {}
    }
  }
}

fn Shown.check_votes(edit self, listing: Str, line: Str) {
  voters: List<Text> = json.parse(line).at("votes").items().map(cast => cast.at("reviewer").text())
  before = @votes.get(listing) else []
  expect voters.first_items(before.size) == before and Set.of(voters).size == voters.size
  @votes[listing] = voters
}

// A run that's sent each group of messages once it has had time to answer the one before.
fn Shown.follow_run(edit self, groups: [List<Text>]) {
  var run = start("--margin 2 --max-votes 2 --state saved --decisions-after {@decisions.size}")
  for messages in groups {
    _ = run.wait(200ms)
    if run.process.exit_code() is none { run.process.type_text(text_of(messages)) }
  }

  if run.process.exit_code() is none { run.process.close_input() }
  expect run.process.wait_for_exit(1h) is not none
  @check(run.process.stdout())
  expect not run.process.stderr().contains("damaged")
  expect not run.process.stderr().contains("--decisions-after")
}

test "whatever fails, a front end sees each decision once, and nothing that it saw is undone"
    with scenarios {
  set_time_limit(120s)
  with_files(listing_lines(3), () => {
    var shown = Shown {}
    simulate(() => {
      shown.follow_run([
        [ready("ann"), ready("bob")],
        [vote("ann", 1, "books"), vote("bob", 2, "books")],
        [vote("ann", 3, "books"), vote("bob", 4, "toys"), disqualify("sue", "cy")],
      ])
      shown.follow_run([[ready("cy"), ready("ann"), ruling("sue", "L2", "toys")]])
    })

    scenarios.power_loss()
    ids: List<Text> = ["L1", "L2", "L3"]
    shown.follow_run([[ready("cy"), ready("ann")], ids.map(id => ruling("sue", id, "toys"))])
    expect shown.decisions.map(line => json.parse(line).at("listing").text()).sorted() == ids

    scenarios.power_loss()
    write_file("listings", "")
    expect run_command("setup listings --state saved --decisions-after 0").stdout
      == `{"type":"resumed","backlog":0,"settled":3}` + "\n" + text_of(shown.decisions)
  })
}
