// How a run with --state begins.
import io
import json
import ./desk { Conflict, Desk, Rules }
import ./journal
import ./past { Past }
import ./protocol { Event, Resumed }
import ./worker { Start }

// Why a run can't carry on from the folder.
pub data Obstacle { reason: Text }

pub fn prepare(folder: Path, rules: Rules, seed: Int) -> Start {
  read_and_open(folder, rules, seed) catch e {
    reason: Text = match e {
      Conflict(conflict) => describe(conflict, rules)
      journal.Problem(problem) => problem.message
      past.Impossible(_) => journal.Problem.damaged.message
      io.Error(error) => "{error}"
    }

    fail Obstacle { reason: "can't carry on from {folder.display()}: {reason}" }
  }
}

// Nothing is written until every check has passed.
fn read_and_open(folder: Path, rules: Rules, seed: Int) -> Start {
  var before = Past.new()
  locked = journal.read(folder, made => before.apply(made))
  resumed = Event.resumed(Resumed { backlog: before.open.size, settled: before.settled() })
  office = Desk.resume(rules, seed, before)
  Start { desk: office, journal: locked.open(), opening: "{json.encode(resumed)}\n" }
}

fn describe(conflict: Conflict, rules: Rules) -> Text {
  match conflict {
    :too_many_open(count) => "{count} listings are open, but --max-backlog is {rules.max_backlog}"
    :category_is_gone(listing, category) =>
      "open listing {listing} has a vote for {category}, which is no longer a category"
    :voter_is_supervisor(listing, voter) =>
      "open listing {listing} has a vote from {voter}, who is now a supervisor"
  }
}
