# Reviewer agreement queue
`agreement` is a worker that has human reviewers decide each marketplace listing's category. It buys
only as many opinions as it needs, learns whom to trust from questions with known answers, and
prints each decision with the votes behind it.

    agreement SETUP LISTINGS [OPTIONS]

SETUP names the categories, the supervisors and the known questions, as [demo/setup.json](demo/setup.json)
does. LISTINGS is a file or a named pipe with a line for each listing, as in
[demo/listings.jsonl](demo/listings.jsonl). Your front end writes people's messages to standard
input, and reads events from standard output. Each line is JSON.

## Try it
`stet build` writes the program to tmp/main. In this run, Bob's first offer is a known question.

    { sleep 1; cat demo/messages.jsonl; } | tmp/main demo/setup.json demo/listings.jsonl --margin 2 --seed 6

It prints:

    {"type":"accepted","listing":"L1","backlog":1}
    {"type":"offer","offer":1,"reviewer":"ann","text":"Oak bookcase"}
    {"type":"offer","offer":2,"reviewer":"bob","text":"Wooden train set"}
    {"type":"record","reviewer":"bob","right":1,"wrong":0,"weight":1,"disqualified":false}
    {"type":"offer","offer":3,"reviewer":"bob","text":"Oak bookcase"}
    {"type":"settled","listing":"L1","seller":"sam","category":"home","margin":2,"votes":[{"reviewer":"ann","category":"home","weight":1},{"reviewer":"bob","category":"home","weight":1}]}

## How it decides
- **Weights.** A reviewer's score is right answers less wrong ones, over their last 10 questions. A
  vote weighs 1 at first, 2 from a score of 3, and 3 from a score of 7. A score of -3 disqualifies
  the reviewer for good, and their votes on open listings then weigh 0.
- **Agreement.** A listing is settled as soon as one category leads the next by `--margin` (4). It's
  offered to another reviewer only if those who already hold it couldn't reach the margin.
- **Supervisors.** A listing goes to one when it has `--max-votes` (8) votes that count, or has been
  open for `--escalate-after` (1h).
- **Timeouts.** An offer is taken back after `--timeout` (5m), and its reviewer is away until they
  send `ready` again.
- **Questions.** A reviewer gets one at random, after `--question-interval` (10) votes on average.
  A newcomer's first three come within nine offers. `--seed` makes the choices repeatable.
- **Intake.** Once the backlog is over half of `--max-backlog` (1000), there's a pause between
  listings, which grows toward a second. At the limit, no more are taken until one is settled.

## Messages and events
| Message's `type` | Other fields | Meaning |
|-|-|-|
| `ready` | reviewer | They take offers, one at a time, from now on |
| `leave` | reviewer | They're away, and give up any offer |
| `vote` | reviewer, offer, category | Their answer to the offer that they hold |
| `rule` | supervisor, listing, category | Settles an open listing |
| `disqualify` | supervisor, reviewer | Disqualifies a reviewer, whatever their score |

| Event's `type` | Other fields |
|-|-|
| `accepted` | listing, backlog |
| `offer` | offer, reviewer, text |
| `taken_back` | offer, reviewer, reason (`timed_out`, `left`, `settled`, `disqualified` or `stopped`) |
| `record` | reviewer, right, wrong, weight, disqualified |
| `escalated` | listing, seller, text, reason (`no_agreement` or `overdue`), votes |
| `settled` | listing, seller, category, margin, supervisor (if one ruled), votes |
| `unsettled` | id, seller, text, votes |
| `refused` | input (`listings` or `messages`), line, reason |

The front end has to vouch for the names in messages, and keep reading the events. Show reviewers
only their own `offer` and `taken_back` events, since the others give away questions and votes.

## Stopping
The run ends when LISTINGS has ended and every listing is settled. If standard input ends first, or
on SIGINT, SIGTERM or SIGHUP, it takes back its offers and prints each open listing as `unsettled`.
Those lines can be the next run's listings, along with any that were never `accepted`. Nothing is
saved, so that run starts with no votes and no records.

It exits with 0 if every listing was settled, 1 if any was refused or left over, 2 for a bad option
or an unreadable file, and 3 if output was lost. After a signal, it ends by that signal.

## What's proved
- No decision has two votes from one reviewer, or a vote or a ruling from the listing's seller.
  Nobody holds a listing that they're selling or have voted on.
- In each decision, either the votes shown give the category a lead of `--margin` over every other,
  or it names one of the supervisors. That this supervisor really sent the ruling is only tested.
- A decision shows every vote that its listing holds. A vote there weighs 0 exactly when its
  reviewer is disqualified, and a disqualification is never undone.

**Checked at run time,** on every call: a vote is only recorded for someone who holds the listing,
and a listing is only accepted while the backlog has room.

**Only tested:** that listings do get offered, escalated and settled, each once; that no needless
opinion is bought; the scores and weights; the questions; all timing; and reading and printing.
src/audit.tests checks long random runs against a plain model, src/main.tests runs the command on a
simulated machine, and test/crowd.py puts 20,000 listings through the built program with 100
reviewers at once.
