// A line that can't be taken is refused, and the run goes on.
import server/scenarios
import ../main { with_files }
import ./lines {
  disqualify, listing_lines, oak, ready, refusal, refusal_start, ruling, text_of, vote,
}
import ./runs { expect_replay, start }

test "a bad line is refused by its number, and the run goes on" with scenarios {
  with_files(`{"id":"","seller":"sam","text":""}` + "\n\n" + listing_lines(1).repeat(2), () => {
    var run = start("--margin 1")
    expect run.wait() == [
      refusal(1, "\"id\": can't be empty", input: "listings"),
      `{"type":"accepted","listing":"L1","backlog":1}`,
      refusal(4, "a listing with this id has already been accepted", input: "listings"),
    ]
    expect run.send(vote("ann", 1, "books")) == [refusal(1, "the reviewer doesn't hold this offer")]
    expect run.send("hello")[0].starts_with(refusal_start(2))
    _ = run.send(ready("ann"))
    _ = run.send(vote("ann", 1, "books"))
    expect run.process.exit_code() == 1
    expect run.process.stderr() == "agreement: refused 2 listings\n"
  })
}

test "a refusal is printed after what the lines before it did" with scenarios {
  with_files(listing_lines(1), () => {
    var run = start("")
    _ = run.wait()
    lines = run.send("{ready("ann")}\n{ready("sue")}")
    expect lines == [
      `{"type":"offer","offer":1,"reviewer":"ann","text":"Atlas"}`,
      refusal(2, "a supervisor can't also be a reviewer"),
    ]
  })
}

test "names are compared exactly, and blank lines and unknown fields are skipped" with scenarios {
  with_files(text_of([oak]), () => {
    messages: List<Text> = [
      ready("sue"),
      "",
      disqualify("sue", "tom"),
      ready("sam"),
      `{"type":"ready","reviewer":"Sam","desk":4}`,
      vote("Sam", 1, "Home"),
      vote("Sam", 1, "home"),
    ]
    expect_replay("--margin 1", messages, exit_code: 0, events: [
      `{"type":"accepted","listing":"L1","backlog":1}`,
      refusal(1, "a supervisor can't also be a reviewer"),
      refusal(3, "a supervisor can't also be a reviewer"),
      `{"type":"offer","offer":1,"reviewer":"Sam","text":"Oak"}`,
      refusal(6, "there's no such category"),
      `{"type":"settled","listing":"L1","seller":"sam","category":"home","margin":1,"votes":[`
        + `{"reviewer":"Sam","category":"home","weight":1}]}`,
    ])
  })
}

test "a ruling among the listings is refused, since only messages are vouched for" with scenarios {
  with_files(listing_lines(1) + ruling("sue", "L1", "toys"), () => {
    var run = start("")
    lines = run.wait()
    expect lines.size == 2
    expect lines[1].starts_with(refusal_start(2, input: "listings"))
  })
}

test "a damaged line never ends a run" (position: u16, new_byte: u8?) with scenarios {
  var line = copy vote("ann", 1, "books").bytes
  index = Int(position) % line.size
  if new_byte is some(byte) { line[index] = byte } else { line.truncate(index) }
  with_files(listing_lines(1), () => {
    var run = start("--margin 2")
    _ = run.send(ready("ann"))
    run.process.type_bytes(concat([line, "\n"]))
    _ = run.wait()
    expect run.send(ready("bob")) == [`{"type":"offer","offer":2,"reviewer":"bob","text":"Atlas"}`]
  })
}
