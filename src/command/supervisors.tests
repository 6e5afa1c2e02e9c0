// Supervisors' rulings and disqualifications.
import server/scenarios
import ../main { with_files }
import ./lines {
  disqualify, kite, listing_line, listing_lines, oak, ready, refusal, ruling, text_edit, text_of,
  vote,
}
import ./runs { expect_replay, start }

test "an overdue listing goes to a supervisor, whose ruling settles it" with scenarios {
  with_files(listing_lines(1), () => {
    var run = start("--escalate-after 10s")
    _ = run.wait()
    expect run.wait(10s) == [
      `{"type":"escalated","listing":"L1","seller":"sam","text":"Atlas","reason":"overdue",`
        + `"votes":[]}`,
    ]
    expect run.send(ruling("sue", "L1", "toys")) == [
      `{"type":"settled","listing":"L1","seller":"sam","category":"toys","margin":4,`
        + `"supervisor":"sue","votes":[]}`,
    ]
    expect run.process.exit_code() == 0
  })
}

test "a ruling on a text that has since been edited is refused" with scenarios {
  with_files(text_of([oak]), () => {
    messages: List<Text> = [
      text_edit("sam", "L1", "Toy gun"),
      ready("ann"),
      ready("bob"),
      ruling("sue", "L1", "home", text: "Oak"),
      vote("ann", 1, "toys"),
      ruling("sue", "L1", "toys", text: "Toy gun"),
    ]
    expect_replay("--margin 2", messages, exit_code: 0, events: [
      `{"type":"accepted","listing":"L1","backlog":1}`,
      `{"type":"edited","listing":"L1","text":"Toy gun"}`,
      `{"type":"offer","offer":1,"reviewer":"ann","text":"Toy gun"}`,
      `{"type":"offer","offer":2,"reviewer":"bob","text":"Toy gun"}`,
      refusal(4, "the listing has a different text"),
      `{"type":"taken_back","offer":2,"reviewer":"bob","reason":"settled"}`,
      `{"type":"settled","listing":"L1","seller":"sam","category":"toys","margin":2,`
        + `"supervisor":"sue","votes":[{"reviewer":"ann","category":"toys","weight":1}]}`,
    ])
  })
}

test "a ruling's text has to be exact, and is looked at last" with scenarios {
  listings: List<Text> = [oak, listing_line("L2", "sue", "Kite")]
  with_files(text_of(listings), () => {
    messages: List<Text> = [
      ruling("ann", "L1", "home", text: "x"),
      ruling("sue", "L9", "home", text: "x"),
      ruling("sue", "L2", "home", text: "x"),
      ruling("sue", "L1", "cars", text: "x"),
      ruling("sue", "L1", "home", text: "oak"),
      ruling("sue", "L1", "home", text: "Oak "),
      ruling("sue", "L1", "home", text: ""),
      ruling("sue", "L1", "home", text: "Kite"),
    ]
    expect_replay("", messages, exit_code: 1, events: [
      `{"type":"accepted","listing":"L1","backlog":1}`,
      `{"type":"accepted","listing":"L2","backlog":2}`,
      refusal(1, "only a supervisor may do this"),
      refusal(2, "no open listing has this id"),
      refusal(3, "nobody may rule on their own listing"),
      refusal(4, "there's no such category"),
      refusal(5, "the listing has a different text"),
      refusal(6, "the listing has a different text"),
      refusal(7, "the listing has a different text"),
      refusal(8, "the listing has a different text"),
      `{"type":"unsettled","id":"L1","seller":"sam","text":"Oak","votes":[]}`,
      `{"type":"unsettled","id":"L2","seller":"sue","text":"Kite","votes":[]}`,
    ])
  })
}

test "a ruling may name a text that's back, an empty one or none" with scenarios {
  listings: List<Text> = [
    oak,
    listing_line("L2", "sam", "Kite"),
    listing_line("L3", "sam", "Atlas"),
  ]
  with_files(text_of(listings), () => {
    messages: List<Text> = [
      text_edit("sam", "L1", "Toy gun"),
      text_edit("sam", "L1", "Oak"),
      ruling("sue", "L1", "toys", text: "Toy gun"),
      ruling("sue", "L1", "home", text: "Oak"),
      text_edit("sam", "L2", ""),
      ruling("sue", "L2", "toys", text: ""),
      text_edit("sam", "L3", "Road atlas"),
      ruling("sue", "L3", "books"),
    ]
    expect_replay("", messages, exit_code: 0, events: [
      `{"type":"accepted","listing":"L1","backlog":1}`,
      `{"type":"accepted","listing":"L2","backlog":2}`,
      `{"type":"accepted","listing":"L3","backlog":3}`,
      `{"type":"edited","listing":"L1","text":"Toy gun"}`,
      `{"type":"edited","listing":"L1","text":"Oak"}`,
      refusal(3, "the listing has a different text"),
      `{"type":"settled","listing":"L1","seller":"sam","category":"home","margin":4,`
        + `"supervisor":"sue","votes":[]}`,
      `{"type":"edited","listing":"L2","text":""}`,
      `{"type":"settled","listing":"L2","seller":"sam","category":"toys","margin":4,`
        + `"supervisor":"sue","votes":[]}`,
      `{"type":"edited","listing":"L3","text":"Road atlas"}`,
      `{"type":"settled","listing":"L3","seller":"sam","category":"books","margin":4,`
        + `"supervisor":"sue","votes":[]}`,
    ])
  })
}

test "a ruling on an old text is still refused after a restart" with scenarios {
  with_files(text_of([oak]), () => {
    var messages: List<Text> = [
      text_edit("sam", "L1", "Toy gun"),
      ruling("sue", "L1", "home", text: "Oak"),
    ]
    expect_replay("--state saved", messages, exit_code: 1, events: [
      `{"type":"resumed","backlog":0,"settled":0}`,
      `{"type":"accepted","listing":"L1","backlog":1}`,
      `{"type":"edited","listing":"L1","text":"Toy gun"}`,
      refusal(2, "the listing has a different text"),
      `{"type":"unsettled","id":"L1","seller":"sam","text":"Toy gun","votes":[]}`,
    ])

    messages = [
      ruling("sue", "L1", "home", text: "Oak"),
      ruling("sue", "L1", "toys", text: "Toy gun"),
    ]
    expect_replay("--state saved", messages, exit_code: 0, events: [
      `{"type":"resumed","backlog":1,"settled":0}`,
      `{"type":"skipped","listing":"L1"}`,
      refusal(1, "the listing has a different text"),
      `{"type":"settled","listing":"L1","seller":"sam","category":"toys","margin":4,`
        + `"supervisor":"sue","votes":[]}`,
    ])
  })
}

test "a record shows that a supervisor has disqualified a reviewer" with scenarios {
  with_files(listing_lines(1), () => {
    var run = start("")
    _ = run.wait()
    _ = run.send(ready("ann"))
    expect run.send(disqualify("sue", "ann")) == [
      `{"type":"record","reviewer":"ann","right":0,"wrong":0,"weight":0,"disqualified":true}`,
      `{"type":"taken_back","offer":1,"reviewer":"ann","reason":"disqualified"}`,
    ]
  })
}

const sues_bookcase = `{"id":"L1","seller":"sue","text":"Oak bookcase"}`

test "a supervisor can't settle their own listing by disqualifying a voter, but another can"
    with scenarios {
  messages: List<Text> = [
    ready("ann"),
    vote("ann", 1, "toys"),
    ready("bob"),
    vote("bob", 2, "home"),
    ready("cy"),
    vote("cy", 3, "toys"),
    disqualify("sue", "bob"),
    disqualify("tom", "bob"),
  ]
  with_files(text_of([sues_bookcase]), () => {
    expect_replay("--margin 2", messages, exit_code: 0, events: [
      `{"type":"accepted","listing":"L1","backlog":1}`,
      `{"type":"offer","offer":1,"reviewer":"ann","text":"Oak bookcase"}`,
      `{"type":"offer","offer":2,"reviewer":"bob","text":"Oak bookcase"}`,
      `{"type":"offer","offer":3,"reviewer":"cy","text":"Oak bookcase"}`,
      refusal(7, "nobody may disqualify a voter on their own listing"),
      `{"type":"record","reviewer":"bob","right":0,"wrong":0,"weight":0,"disqualified":true}`,
      `{"type":"settled","listing":"L1","seller":"sue","category":"toys","margin":2,"votes":[`
        + `{"reviewer":"ann","category":"toys","weight":1},`
        + `{"reviewer":"bob","category":"home","weight":0},`
        + `{"reviewer":"cy","category":"toys","weight":1}]}`,
    ])
  })
}

test "neither an offer nor a vote that no longer counts protects a reviewer" with scenarios {
  messages: List<Text> = [
    ready("ann"),
    ready("bob"),
    vote("ann", 1, "toys"),
    disqualify("sue", "ann"),
    disqualify("sue", "bob"),
    disqualify("tom", "ann"),
    disqualify("sue", "ann"),
  ]
  with_files(text_of([sues_bookcase]), () => {
    expect_replay("--margin 2", messages, exit_code: 1, events: [
      `{"type":"accepted","listing":"L1","backlog":1}`,
      `{"type":"offer","offer":1,"reviewer":"ann","text":"Oak bookcase"}`,
      `{"type":"offer","offer":2,"reviewer":"bob","text":"Oak bookcase"}`,
      refusal(4, "nobody may disqualify a voter on their own listing"),
      `{"type":"record","reviewer":"bob","right":0,"wrong":0,"weight":0,"disqualified":true}`,
      `{"type":"taken_back","offer":2,"reviewer":"bob","reason":"disqualified"}`,
      `{"type":"record","reviewer":"ann","right":0,"wrong":0,"weight":0,"disqualified":true}`,
      `{"type":"record","reviewer":"ann","right":0,"wrong":0,"weight":0,"disqualified":true}`,
      `{"type":"unsettled","id":"L1","seller":"sue","text":"Oak bookcase","votes":[`
        + `{"reviewer":"ann","category":"toys","weight":0}]}`,
    ])
  })
}

test "a supervisor may disqualify a voter once their own listing is settled" with scenarios {
  messages: List<Text> = [
    ready("bob"),
    vote("bob", 1, "home"),
    vote("bob", 2, "toys"),
    disqualify("sue", "bob"),
    ruling("tom", "L1", "home"),
    disqualify("sue", "bob"),
  ]
  with_files(text_of([sues_bookcase, kite]), () => {
    expect_replay("--margin 2", messages, exit_code: 1, events: [
      `{"type":"accepted","listing":"L1","backlog":1}`,
      `{"type":"accepted","listing":"L2","backlog":2}`,
      `{"type":"offer","offer":1,"reviewer":"bob","text":"Oak bookcase"}`,
      `{"type":"offer","offer":2,"reviewer":"bob","text":"Red kite"}`,
      refusal(4, "nobody may disqualify a voter on their own listing"),
      `{"type":"settled","listing":"L1","seller":"sue","category":"home","margin":2,`
        + `"supervisor":"tom","votes":[{"reviewer":"bob","category":"home","weight":1}]}`,
      `{"type":"record","reviewer":"bob","right":0,"wrong":0,"weight":0,"disqualified":true}`,
      `{"type":"unsettled","id":"L2","seller":"sam","text":"Red kite","votes":[`
        + `{"reviewer":"bob","category":"toys","weight":0}]}`,
    ])
  })
}
