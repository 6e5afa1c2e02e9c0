// A seller's edit of an open listing, in one run and across restarts.
import json
import tasks
import server/scenarios { run_command, write_file }
import ../main { with_files }
import ./lines {
  bookcase, leave, listing_line, listing_lines, oak, ready, refusal, ruling, text_edit, text_of,
  vote,
}
import ./runs { expect_replay, outline_of_run, review_eagerly, start }

const pats_kite = `{"id":"L2","seller":"pat","text":"Red kite"}`
const for_dolls = "Oak bookcase for a doll's house"

test "an edit drops a vote and an offer, and fresh votes settle the listing" with scenarios {
  with_files(text_of([bookcase]), () => {
    messages: List<Text> = [
      ready("ann"),
      ready("bob"),
      vote("ann", 1, "home"),
      leave("ann"),
      text_edit("sam", "L1", for_dolls),
      vote("bob", 2, "home"),
      ready("cy"),
      vote("bob", 3, "toys"),
      vote("cy", 4, "toys"),
    ]
    expect_replay("--margin 2", messages, exit_code: 0, events: [
      `{"type":"accepted","listing":"L1","backlog":1}`,
      `{"type":"offer","offer":1,"reviewer":"ann","text":"Oak bookcase"}`,
      `{"type":"offer","offer":2,"reviewer":"bob","text":"Oak bookcase"}`,
      `{"type":"edited","listing":"L1","text":"Oak bookcase for a doll's house"}`,
      `{"type":"taken_back","offer":2,"reviewer":"bob","reason":"edited"}`,
      `{"type":"offer","offer":3,"reviewer":"bob","text":"Oak bookcase for a doll's house"}`,
      refusal(6, "the reviewer doesn't hold this offer"),
      `{"type":"offer","offer":4,"reviewer":"cy","text":"Oak bookcase for a doll's house"}`,
      `{"type":"settled","listing":"L1","seller":"sam","category":"toys","margin":2,"votes":[`
        + `{"reviewer":"bob","category":"toys","weight":1},`
        + `{"reviewer":"cy","category":"toys","weight":1}]}`,
    ])
  })
}

test "an edit is refused unless the listing is open and the sender sells it" with scenarios {
  with_files(text_of([bookcase, pats_kite]), () => {
    messages: List<Text> = [
      ready("ann"),
      ruling("sue", "L2", "toys"),
      text_edit("pat", "L2", "Blue kite"),
      text_edit("sam", "L9", for_dolls),
      text_edit("pat", "L1", for_dolls),
      text_edit("sue", "L1", for_dolls),
      vote("ann", 1, "home"),
    ]
    expect_replay("--margin 1", messages, exit_code: 0, events: [
      `{"type":"accepted","listing":"L1","backlog":1}`,
      `{"type":"accepted","listing":"L2","backlog":2}`,
      `{"type":"offer","offer":1,"reviewer":"ann","text":"Oak bookcase"}`,
      `{"type":"settled","listing":"L2","seller":"pat","category":"toys","margin":1,`
        + `"supervisor":"sue","votes":[]}`,
      refusal(3, "no open listing has this id"),
      refusal(4, "no open listing has this id"),
      refusal(5, "only the seller may edit a listing"),
      refusal(6, "only the seller may edit a listing"),
      `{"type":"settled","listing":"L1","seller":"sam","category":"home","margin":1,"votes":[`
        + `{"reviewer":"ann","category":"home","weight":1}]}`,
    ])
  })
}

test "an edit is refused while its listing waits for intake" with scenarios {
  with_files(text_of([oak, listing_line("L2", "sam", "Elm")]), () => {
    messages: List<Text> = [text_edit("sam", "L2", "Elm stool")]
    expect_replay("--max-backlog 1", messages, exit_code: 1, events: [
      `{"type":"accepted","listing":"L1","backlog":1}`,
      refusal(1, "no open listing has this id"),
      `{"type":"unsettled","id":"L1","seller":"sam","text":"Oak","votes":[]}`,
    ])
  })
}

test "an edit to the same text changes nothing" with scenarios {
  with_files(text_of([bookcase]), () => {
    messages: List<Text> = [
      ready("ann"),
      ready("bob"),
      vote("ann", 1, "home"),
      text_edit("sam", "L1", "Oak bookcase"),
      vote("bob", 2, "home"),
    ]
    expect_replay("--margin 2", messages, exit_code: 0, events: [
      `{"type":"accepted","listing":"L1","backlog":1}`,
      `{"type":"offer","offer":1,"reviewer":"ann","text":"Oak bookcase"}`,
      `{"type":"offer","offer":2,"reviewer":"bob","text":"Oak bookcase"}`,
      `{"type":"edited","listing":"L1","text":"Oak bookcase"}`,
      `{"type":"settled","listing":"L1","seller":"sam","category":"home","margin":2,"votes":[`
        + `{"reviewer":"ann","category":"home","weight":1},`
        + `{"reviewer":"bob","category":"home","weight":1}]}`,
    ])
  })
}

test "those who held an edited listing wait behind the others" with scenarios {
  with_files(text_of([bookcase]), () => {
    messages: List<Text> = [
      ready("ann"),
      ready("bob"),
      ready("cy"),
      text_edit("sam", "L1", for_dolls),
      vote("ann", 4, "toys"),
      vote("cy", 3, "toys"),
    ]
    expect_replay("--margin 2", messages, exit_code: 0, events: [
      `{"type":"accepted","listing":"L1","backlog":1}`,
      `{"type":"offer","offer":1,"reviewer":"ann","text":"Oak bookcase"}`,
      `{"type":"offer","offer":2,"reviewer":"bob","text":"Oak bookcase"}`,
      `{"type":"edited","listing":"L1","text":"Oak bookcase for a doll's house"}`,
      `{"type":"taken_back","offer":1,"reviewer":"ann","reason":"edited"}`,
      `{"type":"taken_back","offer":2,"reviewer":"bob","reason":"edited"}`,
      `{"type":"offer","offer":3,"reviewer":"cy","text":"Oak bookcase for a doll's house"}`,
      `{"type":"offer","offer":4,"reviewer":"ann","text":"Oak bookcase for a doll's house"}`,
      `{"type":"settled","listing":"L1","seller":"sam","category":"toys","margin":2,"votes":[`
        + `{"reviewer":"ann","category":"toys","weight":1},`
        + `{"reviewer":"cy","category":"toys","weight":1}]}`,
    ])
  })
}

test "an edited listing stays first, and a stop reports its new text and votes" with scenarios {
  with_files(text_of([bookcase, pats_kite]), () => {
    messages: List<Text> = [
      ready("ann"),
      vote("ann", 1, "home"),
      leave("ann"),
      text_edit("sam", "L1", for_dolls),
      ready("bob"),
      ready("cy"),
      leave("cy"),
      vote("bob", 3, "toys"),
    ]
    expect_replay("--margin 2 --max-votes 2", messages, exit_code: 1, events: [
      `{"type":"accepted","listing":"L1","backlog":1}`,
      `{"type":"accepted","listing":"L2","backlog":2}`,
      `{"type":"offer","offer":1,"reviewer":"ann","text":"Oak bookcase"}`,
      `{"type":"offer","offer":2,"reviewer":"ann","text":"Red kite"}`,
      `{"type":"taken_back","offer":2,"reviewer":"ann","reason":"left"}`,
      `{"type":"edited","listing":"L1","text":"Oak bookcase for a doll's house"}`,
      `{"type":"offer","offer":3,"reviewer":"bob","text":"Oak bookcase for a doll's house"}`,
      `{"type":"offer","offer":4,"reviewer":"cy","text":"Oak bookcase for a doll's house"}`,
      `{"type":"taken_back","offer":4,"reviewer":"cy","reason":"left"}`,
      `{"type":"offer","offer":5,"reviewer":"bob","text":"Red kite"}`,
      `{"type":"taken_back","offer":5,"reviewer":"bob","reason":"stopped"}`,
      `{"type":"unsettled","id":"L1","seller":"sam","text":"Oak bookcase for a doll's house",`
        + `"votes":[`
        + `{"reviewer":"bob","category":"toys","weight":1}]}`,
      `{"type":"unsettled","id":"L2","seller":"pat","text":"Red kite","votes":[]}`,
    ])
  })
}

test "an escalated listing stays so after an edit, with no new event" with scenarios {
  with_files(text_of([bookcase]), () => {
    messages: List<Text> = [
      ready("ann"),
      ready("bob"),
      vote("ann", 1, "home"),
      vote("bob", 2, "books"),
      leave("ann"),
      leave("bob"),
      text_edit("sam", "L1", for_dolls),
      ready("cy"),
      ready("dee"),
      vote("cy", 3, "toys"),
      vote("dee", 4, "home"),
      ruling("sue", "L1", "toys"),
    ]
    expect_replay("--margin 2 --max-votes 2", messages, exit_code: 0, events: [
      `{"type":"accepted","listing":"L1","backlog":1}`,
      `{"type":"offer","offer":1,"reviewer":"ann","text":"Oak bookcase"}`,
      `{"type":"offer","offer":2,"reviewer":"bob","text":"Oak bookcase"}`,
      `{"type":"escalated","listing":"L1","seller":"sam","text":"Oak bookcase",`
        + `"reason":"no_agreement","votes":[`
        + `{"reviewer":"ann","category":"home","weight":1},`
        + `{"reviewer":"bob","category":"books","weight":1}]}`,
      `{"type":"edited","listing":"L1","text":"Oak bookcase for a doll's house"}`,
      `{"type":"offer","offer":3,"reviewer":"cy","text":"Oak bookcase for a doll's house"}`,
      `{"type":"offer","offer":4,"reviewer":"dee","text":"Oak bookcase for a doll's house"}`,
      `{"type":"settled","listing":"L1","seller":"sam","category":"toys","margin":2,`
        + `"supervisor":"sue","votes":[`
        + `{"reviewer":"cy","category":"toys","weight":1},`
        + `{"reviewer":"dee","category":"home","weight":1}]}`,
    ])
  })
}

test "while a seller edits and reviewers vote at once, only votes on the last text settle a listing"
    with scenarios {
  with_files(listing_lines(1), () => {
    process = simulate(only: [], () => {
      started = start("--margin 2").process
      _ = tasks.map(["ann", "bob", "cy", "di", "sam"], name => {
        if name != "sam" { return review_eagerly(started, name) }
        _ = tasks.sleep(200ms)
        if started.exit_code() is none { started.type_text(text_edit("sam", "L1", "Kite") + "\n") }
      })

      started
    })

    expect process.exit_code() == 0
    output = process.stdout()
    var text = "Atlas", last_seen = Map<Text, Text>()
    for line in output.lines() {
      event = json.parse(line)
      match event.at("type").text() {
        "edited" => text = event.at("text").text()
        "offer" => last_seen[event.at("reviewer").text()] = event.at("text").text()
        "settled" => for cast in event.at("votes").items() {
          expect last_seen[cast.at("reviewer").text()] == text
        }
        else => {}
      }
    }
  })
}

test "an edit is saved, and it's safe to send it and the first line again" with scenarios {
  with_files(text_of([bookcase]), () => {
    var messages: List<Text> = [
      ready("ann"),
      vote("ann", 1, "home"),
      leave("ann"),
      text_edit("sam", "L1", for_dolls),
      ready("bob"),
      vote("bob", 2, "toys"),
    ]
    expect_replay("--margin 2 --state saved", messages, exit_code: 1, events: [
      `{"type":"resumed","backlog":0,"settled":0}`,
      `{"type":"accepted","listing":"L1","backlog":1}`,
      `{"type":"offer","offer":1,"reviewer":"ann","text":"Oak bookcase"}`,
      `{"type":"edited","listing":"L1","text":"Oak bookcase for a doll's house"}`,
      `{"type":"offer","offer":2,"reviewer":"bob","text":"Oak bookcase for a doll's house"}`,
      `{"type":"unsettled","id":"L1","seller":"sam","text":"Oak bookcase for a doll's house",`
        + `"votes":[`
        + `{"reviewer":"bob","category":"toys","weight":1}]}`,
    ])

    messages = [text_edit("sam", "L1", for_dolls), ready("cy"), vote("cy", 3, "toys")]
    expect_replay("--margin 2 --state saved", messages, exit_code: 0, events: [
      `{"type":"resumed","backlog":1,"settled":0}`,
      `{"type":"skipped","listing":"L1"}`,
      `{"type":"edited","listing":"L1","text":"Oak bookcase for a doll's house"}`,
      `{"type":"offer","offer":3,"reviewer":"cy","text":"Oak bookcase for a doll's house"}`,
      `{"type":"settled","listing":"L1","seller":"sam","category":"toys","margin":2,"votes":[`
        + `{"reviewer":"bob","category":"toys","weight":1},`
        + `{"reviewer":"cy","category":"toys","weight":1}]}`,
    ])
  })
}

test "only the line that was first accepted is skipped, and not one with the edited text"
    with scenarios {
  with_files(text_of([bookcase]), () => {
    var messages: List<Text> = [text_edit("sam", "L1", for_dolls)]
    is_settled = each(false, true)
    if is_settled { messages.push(ruling("sue", "L1", "toys")) }
    _ = run_command("setup listings --state saved", input: text_of(messages))
    write_file("listings", text_of([bookcase.replace("Oak bookcase", for_dolls), bookcase]))
    rest = if is_settled { "" } else { ", unsettled L1" }
    expect outline_of_run("") == ("resumed, refused 1, skipped L1{rest}", 1)
  })
}

// What a run prints when Ann is ready, if L1 was changed to Kite after she had voted on it.
const after_saved_edit: List<Text> = [
  `{"type":"resumed","backlog":1,"settled":0}`,
  `{"type":"skipped","listing":"L1"}`,
  `{"type":"unsettled","id":"L1","seller":"sam","text":"Kite","votes":[]}`,
]

test "an edit that was shown survives a stop, a kill or a power cut" with scenarios {
  with_files(listing_lines(1), () => {
    var first = start("--margin 2 --state saved")
    _ = first.send("{ready("ann")}\n{vote("ann", 1, "books")}")
    expect first.send(text_edit("sam", "L1", "Kite"))
      == [`{"type":"edited","listing":"L1","text":"Kite"}`]
    match each("stop", "kill", "power cut") {
      "stop" => first.process.signal(:term)
      "kill" => first.process.signal(:kill)
      else => scenarios.power_loss()
    }

    _ = first.wait()

    // With this margin, Ann's old vote would be enough.
    expect_replay(
      "--margin 1 --state saved",
      [ready("ann")],
      exit_code: 1,
      events: after_saved_edit,
    )
  })
}

test "whatever fails, an edit is kept whole or not at all, and is kept if it was shown"
    with scenarios {
  set_time_limit(120s)
  with_files(listing_lines(1), () => {
    messages: List<Text> = [ready("ann"), vote("ann", 1, "books"), text_edit("sam", "L1", "Kite")]
    output = simulate(() => {
      var first = start("--margin 2 --state saved --timeout 10h --escalate-after 10h")
      for message in messages {
        _ = first.wait(200ms)
        if first.process.exit_code() is none { first.process.type_text("{message}\n") }
      }

      _ = first.wait()
      first.process.stdout()
    })

    scenarios.power_loss()
    ended = run_command("setup listings --margin 2 --state saved", input: ready("ann"))
    if output.contains("Kite") or ended.stdout.contains("Kite") {
      expect ended.stdout == text_of(after_saved_edit)
    } else {
      expect ended.stdout.contains(`{"type":"unsettled","id":"L1","seller":"sam","text":"Atlas",`)
    }
  })
}
