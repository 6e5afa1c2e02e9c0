// How a run with --state begins.
import io
import json
import ./desk { Conflict, Desk, Rules }
import ./journal
import ./protocol { Event, Resumed }
import ./saved_work { SavedWork }
import ./worker { Start }

// Why a run can't carry on from the folder.
pub data Obstacle { reason: Text }

type TooFewDecisions { saved: Int }

pub fn prepare(folder: Path, rules: Rules, seed: Int, decisions_after: Int?) -> Start {
  read_and_open(folder, rules, seed, decisions_after) catch e {
    reason: Text = match e {
      Conflict(conflict) => describe(conflict, rules)
      TooFewDecisions(few) => "--decisions-after is more than the {few.saved} that are saved"
      journal.Problem(problem) => problem.message
      saved_work.Impossible(_) => journal.Problem.damaged.message
      io.Error(error) => "{error}"
    }

    fail Obstacle { reason: "can't carry on from {folder.display()}: {reason}" }
  }
}

// Nothing is written until every check has passed.
fn read_and_open(folder: Path, rules: Rules, seed: Int, decisions_after: Int?) -> Start {
  var before = SavedWork.new(), missed = ""
  locked = journal.read(folder, made => {
    before.apply(made)
    if made is :settled(decision) and decisions_after is some(seen) and before.settled() > seen {
      missed.add("{decision.event.text()}\n")
    }
  })

  if decisions_after is some(seen) and seen > before.settled() {
    fail TooFewDecisions { saved: before.settled() }
  }

  resumed = Event.resumed(Resumed { backlog: before.open.size, settled: before.settled() })
  office = Desk.resume(rules, seed, before)
  Start { desk: office, journal: locked.open(), opening: "{json.encode(resumed)}\n{missed}" }
}

fn describe(conflict: Conflict, rules: Rules) -> Text {
  match conflict {
    :too_many_open(count) => "{count} listings are open, but --max-backlog is {rules.max_backlog}"
    :category_is_gone(listing, category) =>
      "open listing {listing} has a vote for {category}, which is no longer a category"
    :voter_is_supervisor(listing, voter) =>
      "open listing {listing} has a vote from {voter}, who is now a supervisor"
  }
}
