# Reviewer agreement queue
`agreement` is a worker that has people decide which category each new marketplace listing belongs
in. It offers a listing to reviewers until enough of them agree, and hands it to a supervisor if
they can't. Now and then it slips in a question whose answer is known, to learn whose votes should
weigh more. Each decision comes out with the votes behind it.

    agreement SETUP LISTINGS [OPTIONS]

The worker has no screen of its own. Your front end writes people's *messages* to its standard
input, and reads *events*, such as offers and decisions, from its standard output. Each message and
each event is one line of JSON.

## A first run
SETUP is a file that names the categories, the supervisors and any known questions. This is
demo/setup.json:

    {
      "categories": ["books", "home", "toys"],
      "supervisors": ["sue"],
      "questions": [{"text": "Wooden train set", "category": "toys"}]
    }

LISTINGS has a line for each listing. demo/listings.jsonl has just one:

    {"id":"L1","seller":"sam","text":"Oak bookcase"}

demo/messages.jsonl stands in for a front end. Ann and Bob say that they're ready, and then answer
the offers that they get:

    {"type":"ready","reviewer":"ann"}
    {"type":"ready","reviewer":"bob"}
    {"type":"vote","reviewer":"ann","offer":1,"category":"home"}
    {"type":"vote","reviewer":"bob","offer":2,"category":"toys"}
    {"type":"vote","reviewer":"bob","offer":3,"category":"home"}

Run `stet build`, which writes the program to tmp/main, and then run this:

    tmp/main demo/setup.json demo/listings.jsonl --margin 2 --seed 6 < demo/messages.jsonl

It prints:

    {"type":"accepted","listing":"L1","backlog":1}
    {"type":"offer","offer":1,"reviewer":"ann","text":"Oak bookcase"}
    {"type":"offer","offer":2,"reviewer":"bob","text":"Wooden train set"}
    {"type":"record","reviewer":"bob","right":1,"wrong":0,"weight":1,"disqualified":false}
    {"type":"offer","offer":3,"reviewer":"bob","text":"Oak bookcase"}
    {"type":"settled","listing":"L1","seller":"sam","category":"home","margin":2,"votes":[{"reviewer":"ann","category":"home","weight":1},{"reviewer":"bob","category":"home","weight":1}]}

Bob's first offer was the known question, and he got it right. He and Ann both put the bookcase in
home, which gave that category the lead of 2 that `--margin` asked for.

## How a listing is decided
A listing is *open* from when it's accepted until it's settled, and the open listings are the
*backlog*. A reviewer *holds* an offer until they answer it or it's taken back.

- **Agreement.** A listing is settled as soon as the weight of the votes for one category leads the
  next by `--margin`. It's offered to another reviewer only if those who already hold it couldn't
  reach the margin. Nobody votes twice on a listing, or on one that they sell.
- **Timeouts.** An offer is taken back after `--timeout`, and its reviewer is away until they send
  `ready` again.
- **Supervisors.** A listing is *escalated* to the supervisors when it has `--max-votes` votes that
  count, or has been open for `--escalate-after`. A supervisor may not rule on a listing that they
  sell. While it's open, it also takes another supervisor to disqualify anyone who has a vote that
  counts on it.
- **Questions.** A reviewer gets a known question at random, after `--question-interval` votes on
  average, and it looks like any other offer. A newcomer's first three come within nine offers,
  unless they're repeats. Questions come in a mixed order, however the setup lists them. A question
  may name a `seller`, who is never asked it. Once a reviewer has had all the others, they come
  round again in the same order.
- **Weights.** A reviewer's score is their right answers less their wrong ones. An answer is
  forgotten once they've given 10 later ones, counting repeats, and only the latest answer to each
  question counts. A vote weighs 2 from a score of 3, 3 from a score of 7, and otherwise 1.
- **Disqualification.** A wrong answer that leaves a score of -3 or less disqualifies the reviewer,
  but a right answer never does. A supervisor can also disqualify them. They get no more offers, and
  their votes on open listings then weigh 0.

## Messages and events
| Message's `type` | Other fields | Meaning |
|-|-|-|
| `ready` | reviewer | The reviewer takes offers, one at a time, from now on. |
| `leave` | reviewer | The reviewer is away, and gives up any offer. |
| `vote` | reviewer, offer, category | The reviewer answers the offer that they hold. |
| `rule` | supervisor, listing, category, text (optional) | The supervisor settles an open listing, if it has that text. |
| `disqualify` | supervisor, reviewer | The supervisor disqualifies a reviewer, whatever their score. |
| `edit` | seller, listing, text | The seller replaces the text of their open listing. |

| Event's `type` | Other fields | Meaning |
|-|-|-|
| `accepted` | listing, backlog | The listing is now open. |
| `offer` | offer, reviewer, text | The reviewer is asked for this text's category. |
| `taken_back` | offer, reviewer, reason | The offer is over. The reason is `timed_out`, `left`, `settled`, `edited`, `disqualified` or `stopped`. |
| `record` | reviewer, right, wrong, weight, disqualified | The reviewer answered a question, or was disqualified. |
| `edited` | listing, text | The seller's edit was taken. |
| `escalated` | listing, seller, text, reason, votes | A supervisor should rule. The reason is `no_agreement` or `overdue`. |
| `settled` | listing, seller, category, margin, supervisor (if one ruled), votes | This is the decision. |
| `unsettled` | id, seller, text, votes | The run stopped while the listing was open. |
| `refused` | input, line, reason | A line of `listings` or `messages` wasn't taken. |
| `resumed` | backlog, settled | The saved work has this many open listings, and this many decisions. |
| `skipped` | listing | An earlier run already accepted the listing. |

The front end has to vouch for the names in messages, and keep reading the events. Show reviewers
only their own `offer` and `taken_back` events, since the others give away questions and votes.

## Options
| Option | Default | What it does |
|-|-|-|
| `--margin N` | 4 | A lead of N settles a listing. |
| `--max-votes N` | 8 | A listing with N votes that count is escalated, and gets no more offers. |
| `--max-backlog N` | 1000 | At most N listings are open at once. |
| `--timeout DURATION` | 5m | A reviewer has this long to answer an offer. |
| `--escalate-after DURATION` | 1h | A listing that has been open this long is escalated. |
| `--question-interval N` | 10 | A reviewer casts N votes between two questions, on average. |
| `--seed N` | random | The same seed makes the same choice of questions. |
| `--state DIR` | none | The work is saved in this folder, so that the next run carries on. |
| `--decisions-after N` | none | The saved decisions after the first N are printed again. It needs `--state`. |

## How listings come in
LISTINGS is a file or a named pipe. It can't be standard input, as /dev/stdin and /dev/fd/0 are,
since the messages come from there. Once the backlog is over half of `--max-backlog`, there's a
pause between listings, which grows toward a second. At the limit, no more are taken until one is
settled.

A file's lines are taken before the first message, until it ends or intake has to pause or stop. So
a short session can be replayed, with the same `--seed`. A pipe is read until its last writer closes
it, and messages never wait for it.

A run takes only the lines that its file had at the start, in order. If the file is overwritten or
cut short so that the run can't take them all, it stops with 2 when it gets near the change, reports
its open listings, and says that the file changed. Appending to the file, touching it, removing it
and replacing it by `mv` don't disturb the run. To tell these apart, a start reads the whole file
once, which takes under a second for each GB.

## Editing a listing
A seller can change the text of their open listing with a message:

    {"type":"edit","seller":"sam","listing":"L1","text":"Oak bookcase for a doll's house"}

- The worker prints `edited`, and then takes back each offer of the listing, oldest first. Those
  reviewers stay ready, behind any who are already waiting. A question that was asked in the
  listing's place isn't taken back.
- The votes so far are dropped. No later event shows them, and they don't count toward the margin or
  `--max-votes`. Nobody votes twice on a listing, so fresh opinions come from reviewers who haven't
  voted on any of its texts. If too few are left, it waits for a supervisor.
- The listing keeps its place and its `--escalate-after` deadline. If it was escalated, it stays so,
  with no new event. So pass the new text on to the supervisors.
- An edit to the text that the listing already has prints `edited`, and changes nothing.
- An edit is refused if the listing isn't open, or else if the sender isn't its seller.

An edit can cross with a ruling. So your front end should send, with each `rule`, the text that the
supervisor saw:

    {"type":"rule","supervisor":"sue","listing":"L1","category":"home","text":"Oak bookcase"}

If that isn't exactly the listing's present text, the ruling is refused with "the listing has a
different text", unless another refusal comes first. A ruling without `text` settles whatever the
listing now says.

## Stopping
The run ends when LISTINGS has ended and every listing is settled. If standard input ends first, or
on SIGINT, SIGTERM or SIGHUP, it takes back its offers and prints each open listing as `unsettled`.
With `--state`, they stay open for the next run. Without it nothing is saved, so the next run has no
votes or records, and numbers its offers from 1 again. The `unsettled` lines can be its listings,
along with any that were never `accepted`. After a signal, the front end has 10 seconds to read the
last events. Any that are left then are lost.

| Exit code | Meaning |
|-|-|
| 0 | Every listing was settled. |
| 1 | A listing was left over, or this run refused one. |
| 2 | An option was bad, a file was unreadable or changed, or the start was refused. |
| 3 | Output was lost, or saving failed. |

After a signal, the worker ends by that signal.

## Carrying on after a restart
With `--state DIR`, the worker saves its work in that folder, which it creates if it's missing. Here
the demo is stopped after Ann's vote, while Bob holds his question, and is then run again:

    rm -rf tmp/saved
    head -n 3 demo/messages.jsonl |
      tmp/main demo/setup.json demo/listings.jsonl --margin 2 --seed 6 --state tmp/saved
    tmp/main demo/setup.json demo/listings.jsonl --margin 2 --state tmp/saved --decisions-after 0 \
      < demo/after_restart.jsonl

The second run prints:

    {"type":"resumed","backlog":1,"settled":0}
    {"type":"skipped","listing":"L1"}
    {"type":"offer","offer":3,"reviewer":"bob","text":"Wooden train set"}
    {"type":"record","reviewer":"bob","right":1,"wrong":0,"weight":1,"disqualified":false}
    {"type":"offer","offer":4,"reviewer":"bob","text":"Oak bookcase"}
    {"type":"settled","listing":"L1","seller":"sam","category":"home","margin":2,"votes":[{"reviewer":"ann","category":"home","weight":1},{"reviewer":"bob","category":"home","weight":1}]}

- **The worker saves** listings, edits, votes, escalations, decisions, records, disqualifications,
  the last offer's number and each reviewer's place in the questions. No event is printed until
  everything before it is saved. A kill or power cut can only lose inputs that were taken after the
  last event, and within the last second, provided that the disk answers well within that time.
- **A start** prints `resumed`. With `--decisions-after N`, every saved decision after the first N
  comes next, exactly as it was made. Then each open listing, oldest first, is `settled` if it meets
  this run's margin, or `escalated` if it was before or has `--max-votes`. Everyone starts away. The
  run isn't finished until the saved listings are settled too.
- **Listings that are sent again** are `skipped`, if an earlier run accepted the same id, seller and
  text. That needs no room or pause, so you can rerun a file that has grown. Any other repeated id
  is refused, even with the text that an edit gave it.
- **The setup and options may change.** Questions are known by their text, and past answers stand.
  A reviewer whose next question is gone, or is now their own, goes on from a random one.
- **A start is refused** if more listings are open than `--max-backlog`, or if one has a vote for a
  category that's gone or from someone who is now a supervisor, even a vote that weighs 0. Settle
  those under the old setup first. Votes that an edit dropped don't matter. It's also refused if
  `--decisions-after` is more than the saved decisions, or if the folder is in use, can't be used or
  is damaged.
- **The folder** has two files, journal.jsonl and journal.end. They show questions and votes, so
  keep reviewers out. The journal only grows, and each start reads it all. With 200,000 decisions of
  four votes, that's 170 MB and a second.
- **A folder from an older version,** in which a repeated question pushed no answer out, starts with
  the records that it had. From a reviewer's next answer on, only their last 10 count. Once a folder
  has such an answer, the older version calls it damaged.

### What the front end must do after a crash
Do the same after any stop, including an exit with 3.
1. Drop any last line of output that has no newline. Start the worker on the same folder, with
   `--decisions-after` and the number of `settled` events that you've kept from all of its runs.
2. Withdraw every offer that's showing, since no `taken_back` will come and its vote would be
   refused. Send `ready` for each reviewer who's there. If their last vote was lost, they may be
   offered that listing again.
3. Send again every listing that you haven't seen `accepted`, `skipped` or `refused`, since any that
   were still in a pipe are gone. Sending all of them is safe too. Send again any `rule` or
   `disqualify` whose event you haven't seen, and likewise each listing's latest `edit`. Repeating
   an earlier one would change the text back.
4. Expect `escalated` again for listings that your supervisors already have.

## Limits, and what you can do about them
- **Nothing limits a seller's edits,** though each new text drops the votes and shuts their voters
  out. So a seller can edit until the reviewers suit them. Have the front end limit the edits to a
  listing, or ask a supervisor to rule on one that keeps changing.
- **A supervisor can steer their own listing,** by editing it or by disqualifying those who hold it.
  After an edit, they can disqualify its earlier voters too. Choose supervisors who don't sell, or
  have the front end hold back their `edit` and `disqualify` while they have a listing open.
- **A lone supervisor's own listing stays open** if the reviewers can't agree, and enough of those
  stop intake. Name at least two supervisors.
- **Nobody can be reinstated, and a middling reviewer can be disqualified by bad luck,** since only
  their last 10 answers count. Use questions whose answers are clear, and watch the `record` events
  for a falling score. You can give someone a new id, but the worker takes them for a stranger. The
  front end must then keep them from listings that they sell or have voted on.
- **Questions can be learned or spotted.** A short list can be learned by heart, and with fewer than
  three, answers can't raise a weight or disqualify anyone. So list many. A question that's given up
  comes back, so watch for a reviewer who often leaves and returns.
- **An edit that comes before `accepted` is refused,** with the same reason as if the listing had
  been settled. Send it again once you see the listing `accepted`.
- **Lines that are appended to a file during a run are neither read nor mentioned,** and the run can
  still exit with 0. For listings that keep arriving, use a named pipe and keep it open. Or use
  `--state`, and run the longer file again.
- **A start with nothing to settle takes no message, even `disqualify`.** Send the message again in
  a run that has work, until you see its event. Or use a named pipe as LISTINGS, and keep it open.
- **A start with a lower margin settles listings for good, even if it then fails.** The options
  aren't saved, so leaving `--margin` out means 4. Start the worker from a script that always passes
  the same options.
- **Frequent restarts put off `overdue`,** since `--escalate-after` counts afresh from each start.
  Set it to less than the time between restarts, or have the front end show old listings to a
  supervisor, who needn't wait for an escalation.
- **Restoring an old journal.end silently drops all later work.** Copy and restore the two files
  together, while no worker is running. Always pass `--decisions-after`, which refuses the start if
  it finds fewer decisions than you've seen.
- **A worker on a hard-linked backup can ruin the live folder,** since they share one journal.jsonl.
  Make real copies, as `cp -a` does and `cp -al` doesn't.

## What's proved
`stet prove` checks these rules for any listings and messages, in any order. They're about the code
that decides, from the moment that a line has been decoded until its events are ready to print.
Reading the lines and printing the events are only tested.

- **Everyone has one say at most.** No decision has two votes from one reviewer, or a vote or a
  ruling from the listing's seller. Nobody holds or votes on a listing that they sell or have voted
  on, even if it has been edited since.
- **Every decision is justified.** Either the votes shown give the category a lead of the margin
  over every other, or the decision answers a `rule` message from a supervisor, for that very
  listing and category. A ruling that names a text never settles a listing that has a different one.
- **A disqualified reviewer's votes count for nothing.** A vote in a decision weighs 0 exactly when
  its reviewer is disqualified. That takes a supervisor's `disqualify` or the reviewer's own wrong
  answer to a question, and it's never undone. A supervisor's `disqualify` never changes a vote, or
  its weight, on an open listing that they sell.
- **No listing is lost in a run.** An accepted listing stays open until it's settled, or a stop
  reports it as `unsettled`. Only one of those happens, and only once, and a stop leaves none out.
  Either event shows the listing's own seller, and exactly the votes that were taken for its latest
  text, in order.
- **A vote goes to the listing that was shown.** Each offer that's sent is one that its reviewer
  then holds, and each that's held was sent. Unless it's a question, it has the text of an open
  listing, and their vote goes to that one.
- **An opinion is only bought when it's needed.** A listing is only offered if those who hold it
  couldn't settle it, however they voted. Its holders plus its votes that count must also be fewer
  than `--max-votes`, and an edit starts that count again. A question is only asked in place of such
  an offer.
- **A new text starts afresh.** An edit is taken exactly when the listing is open and the sender is
  its seller, and the listing then has that text. A new text drops its votes and offers, and the
  same text keeps its votes. A late vote on the old text is refused as long as its offer's number
  isn't used again, which is only tested.
- **No question counts twice, or is chosen for its seller.** Grading a new answer also leaves none
  on the record that has had 10 later ones. Once a reviewer's turn for a question has come, one is
  always chosen, unless they sell them all.
- **The backlog never passes its limit.** However full it is, a vote is taken exactly when it names
  the reviewer's offer and a real category. A full backlog gets no other message refused either. A
  refused message or listing changes nothing.
- **A restart carries on from exactly the records and open listings that were read back.** Each
  listing keeps its text, its votes and who voted before an edit, and the rules above hold for it.
  No id that was read back is accepted again. The new setup and options are refused exactly when too
  many listings are open, or one has a vote for a category that's gone or from a supervisor. Reading
  all of that back from the folder is only tested.
- **Saving comes before printing.** With `--state`, if any changes are waiting, journal.jsonl is
  synced and journal.end is then saved before any event is printed. That the right things are
  written in them is only tested.

The proofs take Stet's libraries as given. They don't rule out a crash or an endless loop, and
without `--state` a crash would lose the open listings. A few things are checked as the program
runs, and would crash it if they were false. Among them are that a listing which is offered or
closed still exists, that a question which is answered was due, and that no count overflows.

## What's only tested
- Listings do get offered, escalated and settled by agreement as soon as they can be. The oldest
  listing goes first, and so does the reviewer who has waited longest.
- `ready`, `leave` and timeouts take effect, and an old offer's number is never used again.
- An edited listing keeps its place, deadline and escalation, and its holders go back in line. An
  edit to the same text leaves its offers alone.
- The scores, the weights and the order of questions are as described, and a reviewer's turn for a
  question keeps coming. The chosen question is the one that's offered, graded by the setup's answer
  and recorded.
- All timing is as described. A file's first lines come before messages, and votes that have arrived
  come before deadlines.
- Each listing gets its `accepted` event. The `edited`, `taken_back`, `record`, `escalated`,
  `resumed` and `skipped` events are right, and so are the weights in an `unsettled` one and the
  reasons for refusals.
- Every change is saved, and the folder gives it back whatever fails. So across runs, nothing shown
  is lost, no dropped vote comes back, no listing is decided twice, no question is dodged, and
  `--decisions-after` repeats decisions exactly. Damage is noticed, and so is a second worker.
- Open listings keep their order and their escalations across a restart. An older version's folder
  gives the records that it had, with the right age for each answer.
- A run takes just the lines that its file began with, or else says that the file changed.
- Options, signals and exit codes work as described. Lines are read, and events are printed, once
  and in order.

## Working on the code
[NOTES.md](NOTES.md) has the rules that a change must keep. Check one with `stet prove --thorough`,
and then `stet test --thorough --scripts`.

src/main.stet reads the options and starts the loop in src/worker.stet. The loop takes lines from
src/feed.stet and passes them to src/desk.stet, which holds the listings and reviewers and makes
every decision. src/outbox.stet then saves the changes and prints the events. With `--state`,
src/restart.stet first rebuilds the saved work from the journal.

Most modules have their tests beside them. src/audit.tests checks long random runs against a plain
model. src/command/ has a file of tests for each subject, which run the whole command on a simulated
machine, with kills, power cuts and a failing disk. The scripts in test/ run the built program, with
real pipes and files and with up to 200,000 listings.
