// How a run ends, and what it says of the listings that are still open.
import server/scenarios
import ../main { with_files }
import ./lines { listing_lines, ready, text_of, vote }
import ./runs { expect_replay, start }

test "a run is finished even if the last vote and the end of input come together" with scenarios {
  with_files(listing_lines(1), () => {
    var run = start("--margin 1 --max-backlog 1")
    _ = run.send(ready("ann"))
    run.process.type_text(vote("ann", 1, "books") + "\n")
    run.process.close_input()
    expect run.process.wait_for_exit(1s) == 0
  })
}

test "a run that's cut short takes its offers back and reports its open listings" with scenarios {
  with_files(listing_lines(2), () => {
    var run = start("")
    _ = run.send(ready("ann"))
    _ = run.send(vote("ann", 1, "books"))
    exit_code = each(1, 129, 130, 143)
    match exit_code {
      129 => run.process.signal(:hup)
      130 => run.process.signal(:int)
      143 => run.process.signal(:term)
      else => run.process.close_input()
    }

    expect run.wait() == [
      `{"type":"taken_back","offer":2,"reviewer":"ann","reason":"stopped"}`,
      `{"type":"unsettled","id":"L1","seller":"sam","text":"Atlas","votes":[`
        + `{"reviewer":"ann","category":"books","weight":1}]}`,
      `{"type":"unsettled","id":"L2","seller":"sam","text":"Atlas","votes":[]}`,
    ]
    expect run.process.exit_code() == exit_code
  })
}

test "an unsettled line can be fed to the next run as a listing" with scenarios {
  with_files(`{"type":"unsettled","id":"L2","seller":"sam","text":"Atlas","votes":[]}`, () => {
    var run = start("")
    expect run.wait() == [`{"type":"accepted","listing":"L2","backlog":1}`]
  })
}

test "an unsettled line brings no votes along, and a ruling with a null text settles it"
    with scenarios {
  left = `{"type":"unsettled","id":"L1","seller":"sam","text":"Oak","votes":[`
    + `{"reviewer":"ann","category":"home","weight":1}]}`
  with_files(text_of([left]), () => {
    messages: List<Text> = [
      `{"type":"rule","supervisor":"sue","listing":"L1","category":"toys","text":null}`,
    ]
    expect_replay("--margin 1", messages, exit_code: 0, events: [
      `{"type":"accepted","listing":"L1","backlog":1}`,
      `{"type":"settled","listing":"L1","seller":"sam","category":"toys","margin":1,`
        + `"supervisor":"sue","votes":[]}`,
    ])
  })
}

test "a run whose output is closed exits with 3" with scenarios {
  with_files(listing_lines(1), () => {
    var run = start("")
    _ = run.wait()
    run.process.close_output()
    _ = run.send(ready("ann"))
    expect run.process.exit_code() == 3
  })
}
