// Who is offered which listing, and how their votes settle it.
import json
import tasks
import server/scenarios
import ../main { with_files }
import ./lines {
  bookcase, kite, leave, listing_line, listing_lines, marketplace, marketplace_asking, oak, ready,
  text_edit, text_of, vote,
}
import ./runs { expect_replay, review_eagerly, start }

test "a run ends by itself once its last listing is settled" with scenarios {
  with_files(listing_lines(1), () => {
    var run = start("--margin 2")
    expect run.wait() == [`{"type":"accepted","listing":"L1","backlog":1}`]
    expect run.send(ready("ann")) == [`{"type":"offer","offer":1,"reviewer":"ann","text":"Atlas"}`]
    expect run.send(ready("bob")) == [`{"type":"offer","offer":2,"reviewer":"bob","text":"Atlas"}`]
    expect run.send(vote("bob", 2, "books")) == []
    expect run.send(vote("ann", 1, "books")) == [
      `{"type":"settled","listing":"L1","seller":"sam","category":"books","margin":2,"votes":[`
        + `{"reviewer":"bob","category":"books","weight":1},`
        + `{"reviewer":"ann","category":"books","weight":1}]}`,
    ]
    expect run.process.exit_code() == 0
  })
}

test "a replay that settles every listing is finished" with scenarios {
  messages: List<Text> = [
    ready("ann"),
    ready("bob"),
    vote("ann", 1, "home"),
    vote("bob", 2, "home"),
    vote("ann", 3, "toys"),
    vote("bob", 4, "toys"),
  ]
  with_files(text_of([bookcase, kite]), each(copy marketplace, marketplace_asking([])), () => {
    expect_replay("--margin 2", messages, exit_code: 0, events: [
      `{"type":"accepted","listing":"L1","backlog":1}`,
      `{"type":"accepted","listing":"L2","backlog":2}`,
      `{"type":"offer","offer":1,"reviewer":"ann","text":"Oak bookcase"}`,
      `{"type":"offer","offer":2,"reviewer":"bob","text":"Oak bookcase"}`,
      `{"type":"offer","offer":3,"reviewer":"ann","text":"Red kite"}`,
      `{"type":"settled","listing":"L1","seller":"sam","category":"home","margin":2,"votes":[`
        + `{"reviewer":"ann","category":"home","weight":1},`
        + `{"reviewer":"bob","category":"home","weight":1}]}`,
      `{"type":"offer","offer":4,"reviewer":"bob","text":"Red kite"}`,
      `{"type":"settled","listing":"L2","seller":"sam","category":"toys","margin":2,"votes":[`
        + `{"reviewer":"ann","category":"toys","weight":1},`
        + `{"reviewer":"bob","category":"toys","weight":1}]}`,
    ])
  })
}

test "--max-votes sets when a split goes to a supervisor, and is 8 by default" with scenarios {
  (option, max_votes) = each(("--max-votes 2", 2), ("", 8), ("--max-votes 11", 11))
  with_files(listing_lines(1), () => {
    var run = start(option)
    for voter in 1..=max_votes {
      _ = run.send(ready("r{voter}"))
      lines = run.send(vote("r{voter}", voter, if voter % 2 == 0 { "books" } else { "toys" }))
      expect lines.size == if voter == max_votes { 1 } else { 0 }
      expect lines.all(line => line.contains(`"reason":"no_agreement"`))
    }

    expect run.send(ready("ann")) == []
  })
}

test "a seller is offered the older listings that others give up, apart from their own"
    with scenarios {
  listings: List<Text> = [
    oak,
    listing_line("L2", "max", "Kite"),
    listing_line("L3", "max", "Atlas"),
    listing_line("L4", "max", "Lamp"),
  ]
  with_files(text_of(listings), () => {
    messages: List<Text> = [
      ready("ann"),
      ready("bob"),
      ready("sam"),
      leave("ann"),
      leave("bob"),
      vote("sam", 3, "books"),
      vote("sam", 4, "toys"),
      vote("sam", 5, "home"),
      ready("bob"),
      vote("bob", 6, "home"),
    ]
    expect_replay("--margin 1", messages, exit_code: 0, events: [
      `{"type":"accepted","listing":"L1","backlog":1}`,
      `{"type":"accepted","listing":"L2","backlog":2}`,
      `{"type":"accepted","listing":"L3","backlog":3}`,
      `{"type":"accepted","listing":"L4","backlog":4}`,
      `{"type":"offer","offer":1,"reviewer":"ann","text":"Oak"}`,
      `{"type":"offer","offer":2,"reviewer":"bob","text":"Kite"}`,
      `{"type":"offer","offer":3,"reviewer":"sam","text":"Atlas"}`,
      `{"type":"taken_back","offer":1,"reviewer":"ann","reason":"left"}`,
      `{"type":"taken_back","offer":2,"reviewer":"bob","reason":"left"}`,
      `{"type":"settled","listing":"L3","seller":"max","category":"books","margin":1,"votes":[`
        + `{"reviewer":"sam","category":"books","weight":1}]}`,
      `{"type":"offer","offer":4,"reviewer":"sam","text":"Kite"}`,
      `{"type":"settled","listing":"L2","seller":"max","category":"toys","margin":1,"votes":[`
        + `{"reviewer":"sam","category":"toys","weight":1}]}`,
      `{"type":"offer","offer":5,"reviewer":"sam","text":"Lamp"}`,
      `{"type":"settled","listing":"L4","seller":"max","category":"home","margin":1,"votes":[`
        + `{"reviewer":"sam","category":"home","weight":1}]}`,
      `{"type":"offer","offer":6,"reviewer":"bob","text":"Oak"}`,
      `{"type":"settled","listing":"L1","seller":"sam","category":"home","margin":1,"votes":[`
        + `{"reviewer":"bob","category":"home","weight":1}]}`,
    ])
  })
}

test "a reviewer passes over what they sell or have voted on, through leaves and edits"
    with scenarios {
  listings: List<Text> = [
    oak,
    listing_line("L2", "max", "Kite"),
    listing_line("L3", "max", "Atlas"),
  ]
  with_files(text_of(listings), () => {
    messages: List<Text> = [
      ready("ann"),
      vote("ann", 1, "home"),
      leave("ann"),
      ready("ann"),
      text_edit("sam", "L1", "Elm"),
      vote("ann", 3, "toys"),
      ready("sam"),
      ready("bob"),
    ]
    expect_replay("--margin 2", messages, exit_code: 1, events: [
      `{"type":"accepted","listing":"L1","backlog":1}`,
      `{"type":"accepted","listing":"L2","backlog":2}`,
      `{"type":"accepted","listing":"L3","backlog":3}`,
      `{"type":"offer","offer":1,"reviewer":"ann","text":"Oak"}`,
      `{"type":"offer","offer":2,"reviewer":"ann","text":"Kite"}`,
      `{"type":"taken_back","offer":2,"reviewer":"ann","reason":"left"}`,
      `{"type":"offer","offer":3,"reviewer":"ann","text":"Kite"}`,
      `{"type":"edited","listing":"L1","text":"Elm"}`,
      `{"type":"offer","offer":4,"reviewer":"ann","text":"Atlas"}`,
      `{"type":"offer","offer":5,"reviewer":"sam","text":"Kite"}`,
      `{"type":"offer","offer":6,"reviewer":"bob","text":"Elm"}`,
      `{"type":"taken_back","offer":4,"reviewer":"ann","reason":"stopped"}`,
      `{"type":"taken_back","offer":5,"reviewer":"sam","reason":"stopped"}`,
      `{"type":"taken_back","offer":6,"reviewer":"bob","reason":"stopped"}`,
      `{"type":"unsettled","id":"L1","seller":"sam","text":"Elm","votes":[]}`,
      `{"type":"unsettled","id":"L2","seller":"max","text":"Kite","votes":[`
        + `{"reviewer":"ann","category":"toys","weight":1}]}`,
      `{"type":"unsettled","id":"L3","seller":"max","text":"Atlas","votes":[]}`,
    ])
  })
}

test "reviewers who act at once, and repeat themselves, settle each listing once" with scenarios {
  with_files(listing_lines(5), () => {
    process = simulate(only: [], () => {
      started = start("--margin 2 --max-backlog 2").process
      _ = tasks.map(["ann", "bob", "cy", "sam"], reviewer => review_eagerly(started, reviewer))
      started
    })

    expect process.exit_code() == 0
    output = process.stdout()
    var settled = List<Text>()
    for line in output.lines() {
      event = json.parse(line)
      if event.at("type").text() != "settled" { continue }
      settled.push(event.at("listing").text())
      voters: List<Text> = event.at("votes").items().map(cast => cast.at("reviewer").text())
      expect voters.size == 2 and voters[0] != voters[1] and not voters.has("sam")
    }

    expect settled.sorted() == ["L1", "L2", "L3", "L4", "L5"]
  })
}
