// agreement SETUP LISTINGS [OPTIONS]
//
// Reads the command line and the setup file, runs the worker, and chooses the exit code.
import cli
import io
import json
import sockets
import system
import ./desk { Count, Desk, Rules }
import ./outbox
import ./quiz { Interval }
import ./restart
import ./roster
import ./setup { Setup }
import ./tally { Margin }
import ./trust
import ./upload
import ./worker

// Every offer goes through the one function whose callers have to prove that it's needed.
claim never uses roster.Roster.offer except [desk.Desk.offer]

// Every event goes through the one function that saves first.
claim never uses io.write_stdout except [outbox.Outbox.flush]

// How long the last lines have to get out after a signal.
const grace = 10s

type Wait = Duration where it > 0s, "must be more than 0s"
type Seen = Int where it >= 0, "can't be negative"

// Has reviewers agree on each listing's category. Their messages arrive on standard input, and
// offers and decisions go to standard output, all as lines of JSON.
data Options {
  setup: cli.File,  // a JSON file that describes the marketplace
  listings: cli.File,  // a file or a named pipe, with one listing on each line
  margin: Margin = 4,  // the lead that settles a listing
  max_votes: Count = 8,  // the most opinions to buy for one listing
  max_backlog: Count = 1000,  // the most listings to have open at once
  timeout: Wait = 5m,  // how long a reviewer has to answer
  escalate_after: Wait = 1h,  // how long a listing may stay open before it goes to a supervisor
  question_interval: Interval = 10,  // the average number of votes between a reviewer's questions
  seed: Int?,  // makes the choice of questions repeatable
  state: cli.File?,  // a folder in which to save the work, so that the next run carries on
  decisions_after: Seen?,  // begin by printing the saved decisions again, apart from the first N
}
  where margin.ceil_div(trust.max_weight) <= max_votes, "--max-votes is too few to reach --margin",
    decisions_after is none or state is not none, "--decisions-after needs --state"

Options is cli.Cli {
  setup as "SETUP"
  listings as "LISTINGS"
  timeout as "--timeout DURATION"
  escalate_after as "--escalate-after DURATION"
  state as "--state DIR"
}

fn rules_of(options: Options, marketplace: Setup) -> Rules {
  Rules {
    categories: marketplace.categories,
    supervisors: marketplace.supervisors,
    margin: options.margin,
    max_votes: options.max_votes,
    max_backlog: options.max_backlog,
    timeout: options.timeout,
    escalate_after: options.escalate_after,
    questions: marketplace.questions,
    question_interval: options.question_interval,
  }
}

// Two readers of one pipe would each get only some of its lines, whatever names they opened it by.
fn is_standard_input(file: cli.File) -> Bool {
  if file.text() is "/dev/stdin" | "/dev/fd/0" { return true }

  io.stat(file.path())?.kind == :pipe and io.is_same_file(file.path(), "/dev/stdin")
}

fn report(exit_code: u8, message: Str) -> u8 {
  io.report(exit_code, "agreement: {system.unquoted_line(message)}")
}

fn start_of(options: Options, rules: Rules) -> worker.Start {
  seed = options.seed else Random.below(Int.max_value())
  folder = options.state else return worker.Start { desk: Desk.new(rules, seed) }
  restart.prepare(folder.path(), rules, seed, options.decisions_after)
}

fn report_outcome(outcome: worker.Outcome) -> u8 {
  match outcome {
    :finished => 0
    :refused_listings(count) => report(1, "refused {count.with_noun("listing", "listings")}")
    :messages_ended => report(1, "standard input ended before every listing was settled")
    :canceled => report(1, "stopped before every listing was settled")
    :unreadable(reason) => report(2, reason)
    :failed(failure) => report(3, failure.reason)
  }
}

fn main() -> u8 {
  options = cli.read<Options>("agreement") catch e { return cli.report(e) }
  shares_input = is_standard_input(options.listings) catch e { return report(2, "{e}") }
  if shares_input {
    return report(2, "LISTINGS can't be standard input, since the messages come from there")
  }

  contents = io.read(options.setup.path()) catch e { return report(2, "{e}") }
  marketplace = json.decode_strict<Setup>(contents) catch e {
    return report(2, "{options.setup}: {e}")
  }

  // This comes before the saved work is read, which can take a while.
  listings = upload.open(options.listings.path()) catch e { return report(2, "{e}") }
  rules = rules_of(options, marketplace)
  var start = some(start_of(options, rules) catch e { return report(2, e.reason) })
  (outcome, received) = sockets.until_signal([:int, :term, :hup], grace, () => {
    worker.run(start.take() else panic("this runs once"), listings)
  })

  exit_code = report_outcome(outcome)
  if received is some(signal) { Signals.exit_with_signal(signal) }
  exit_code
}
