// Offers time out and listings become overdue, but never ahead of a vote that was sent in time.
import sim
import tasks
import server/scenarios
import ../main { with_files }
import ./lines { leave, listing_lines, ready, vote }
import ./runs { Session, start }

test "an offer is taken back on time, while both inputs are silent" with scenarios {
  with_files(listing_lines(1), () => {
    var run = start("--margin 1 --timeout 30s")
    _ = run.send(ready("ann"))
    _ = run.send(ready("bob"))
    expect run.wait(27s) == []
    expect run.wait(2s) == [
      `{"type":"taken_back","offer":1,"reviewer":"ann","reason":"timed_out"}`,
      `{"type":"offer","offer":2,"reviewer":"bob","text":"Atlas"}`,
    ]
  })
}

test "by default an offer lasts five minutes, and a listing is overdue in an hour" with scenarios {
  with_files(listing_lines(1), () => {
    var run = start("")
    _ = run.send(ready("ann"))
    expect run.wait(5m - 2s) == []
    expect run.wait(2s) == [`{"type":"taken_back","offer":1,"reviewer":"ann","reason":"timed_out"}`]
    expect run.wait(55m - 2s) == []
    expect run.wait(2s).count(line => line.contains(`"reason":"overdue"`)) == 1
  })
}

// Freezes the worker, as SIGSTOP does, and sends it some lines meanwhile. Its tasks then wake in
// any order. Returns what it prints in the next two minutes.
fn Session.send_while_frozen(edit self, time: Duration, lines: Str) -> List<Text> {
  // If the reading task alone were held for 10 ms, that would look just like a silent front end.
  sim.set_max_delay(1ms)
  simulate(only: [], () => {
    scenarios.main_host().pause(time)
    @process.type_text(lines)
    @wait(2m)
  })
}

test "a vote that's sent in time counts, though the worker is frozen past its deadline"
    with scenarios {
  with_files(listing_lines(1), () => {
    var run = start("--margin 1 --timeout 30s")
    _ = run.send(ready("ann"))
    lines = run.send_while_frozen(1m, vote("ann", 1, "books") + "\n")
    expect lines.size == 1 and lines[0].starts_with(`{"type":"settled","listing":"L1",`)
  })
}

// When a freeze ends, and what piles up during it.
data Freeze {
  ms_past_deadline: i8,                      // which is negative if it ends just in time
  other_messages: Int where 0 <= it <= 600,  // these come before the votes
  padding: Int where 0 <= it <= 5000,        // extra bytes in each vote
}

test "after any freeze, each vote counts and each unanswered offer times out" (
  has_voted: [Bool; 4],
  freeze: Freeze,
) with scenarios {
  set_time_limit(120s)
  offers: List<Int> = [1, 2, 3, 4]
  var waiting = (leave("di") + "\n").repeat(freeze.other_messages)
  for offer in offers.filter(offer => has_voted[offer - 1]) {
    waiting.add("{vote("r{offer}", offer, "books")}{" ".repeat(freeze.padding)}\n")
  }

  with_files(listing_lines(4), () => {
    var run = start("--margin 1 --timeout 30s")
    _ = run.wait()
    _ = run.send(offers.map(offer => ready("r{offer}")).join("\n"))
    lines = run.send_while_frozen(29s + Duration.from_ms(freeze.ms_past_deadline), waiting)
    for offer in offers {
      timeout = `"reviewer":"r` + "{offer}" + `","reason":"timed_out"`
      settlement = `{"type":"settled","listing":"L` + "{offer}"
      expect lines.any(line => line.contains(settlement)) == has_voted[offer - 1]
      if not has_voted[offer - 1] { expect lines.any(line => line.contains(timeout)) }
    }
  })
}

test "intake and timeouts both go on while messages never let up" with scenarios {
  with_files(listing_lines(200), () => {
    var run = start("--timeout 1s --max-backlog 200")
    for i in 0..1200 {
      run.process.type_text(ready("r{i}") + "\n")
      _ = tasks.sleep(5ms)
    }

    // The pauses allow 114 listings in the first second, when nothing times out, and 134 in all.
    lines = run.wait(0s)
    expect lines.count(line => line.contains("accepted")) >= 125
    expect lines.count(line => line.contains("timed_out")) >= 400
  })
}
