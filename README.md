# Reviewer agreement queue
`agreement` is a worker that has human reviewers decide each marketplace listing's category. It buys
only as many opinions as it needs, learns whom to trust from questions with known answers, and
prints each decision with the votes behind it.

    agreement SETUP LISTINGS [OPTIONS]

SETUP names the categories, the supervisors and the known questions, as [demo/setup.json](demo/setup.json)
does. LISTINGS is a file or a named pipe with a line for each listing, as in
[demo/listings.jsonl](demo/listings.jsonl). Your front end writes people's messages to standard
input, and reads events from standard output. Each line is JSON.

A file's lines are taken before the first message, until it ends or intake has to pause or stop. So
a short session can be replayed, with the same `--seed`. Lines that are added to a file during a run
aren't read. For listings that keep arriving, use a named pipe and keep it open. Messages never wait
for a pipe. LISTINGS can't be /dev/stdin or /dev/fd/0, since the messages come from there.

A run takes only the lines that its file had at the start, in order. If the file is overwritten or
cut short so that it can't take them all, it stops with 2 when it gets near the change, reports its
open listings, and says that the file changed. Appending to the file, touching it, removing it and
replacing it by `mv` are harmless. To tell these apart, a start reads the whole file once, which
takes under a second for each GB.

## Try it
`stet build` writes the program to tmp/main. In this run, Bob's first offer is a known question.

    tmp/main demo/setup.json demo/listings.jsonl --margin 2 --seed 6 < demo/messages.jsonl

It prints:

    {"type":"accepted","listing":"L1","backlog":1}
    {"type":"offer","offer":1,"reviewer":"ann","text":"Oak bookcase"}
    {"type":"offer","offer":2,"reviewer":"bob","text":"Wooden train set"}
    {"type":"record","reviewer":"bob","right":1,"wrong":0,"weight":1,"disqualified":false}
    {"type":"offer","offer":3,"reviewer":"bob","text":"Oak bookcase"}
    {"type":"settled","listing":"L1","seller":"sam","category":"home","margin":2,"votes":[{"reviewer":"ann","category":"home","weight":1},{"reviewer":"bob","category":"home","weight":1}]}

## Correcting a listing
A seller can change the text of their open listing with a message:

    {"type":"edit","seller":"sam","listing":"L1","text":"Oak bookcase for a doll's house"}

- **It prints `edited`,** with the new text. Each offer of the listing is then `taken_back`, oldest
  first. Those reviewers stay ready, behind any who are already waiting.
- **The votes so far are dropped.** No later event shows them, and they don't count toward the
  margin or `--max-votes`. Nobody votes twice on a listing, so fresh opinions come from reviewers
  who haven't voted on any of its texts. If too few are left, it waits for a supervisor.
- **The listing keeps its place** and its `--escalate-after` deadline. If it was escalated, it stays
  so, with no new event. So pass the new text on to the supervisors.
- **An edit to the text that it already has** prints `edited`, and changes nothing.
- **It's refused** if the listing isn't open, or else if the sender isn't its seller.

An edit can cross with a ruling. So your front end should send, with each `rule`, the text that the
supervisor saw:

    {"type":"rule","supervisor":"sue","listing":"L1","category":"home","text":"Oak bookcase"}

If that isn't exactly the listing's present text, the ruling is refused with "the listing has a
different text", unless another refusal comes first. A ruling without `text` settles whatever the
listing now says.

## Carrying on after a restart
With `--state DIR`, the worker saves its work in that folder, which it creates if it's missing. Here
the demo is stopped after Ann's vote, while Bob holds his question, and is then run again:

    head -n 3 demo/messages.jsonl |
      tmp/main demo/setup.json demo/listings.jsonl --margin 2 --seed 6 --state tmp/saved
    tmp/main demo/setup.json demo/listings.jsonl --margin 2 --state tmp/saved --decisions-after 0 \
      < demo/after_restart.jsonl

The second run prints:

    {"type":"resumed","backlog":1,"settled":0}
    {"type":"skipped","listing":"L1"}
    {"type":"offer","offer":3,"reviewer":"bob","text":"Wooden train set"}
    {"type":"record","reviewer":"bob","right":1,"wrong":0,"weight":1,"disqualified":false}
    {"type":"offer","offer":4,"reviewer":"bob","text":"Oak bookcase"}
    {"type":"settled","listing":"L1","seller":"sam","category":"home","margin":2,"votes":[{"reviewer":"ann","category":"home","weight":1},{"reviewer":"bob","category":"home","weight":1}]}

- **What's kept.** Listings, edits, votes, escalations, decisions, records, disqualifications, the
  last offer's number and each reviewer's place in the questions. No event is printed until
  everything before it is saved. A kill or power cut can only lose inputs that were taken after the
  last event, and within the last second, provided that the disk answers well within that time.
- **A start** prints `resumed`. With `--decisions-after N`, every saved decision after the first N
  comes next, exactly as it was made. Then each open listing, oldest first, is `settled` if it meets
  this run's margin, or `escalated` if it was before or has `--max-votes`. Everyone starts away, and
  `--escalate-after` counts afresh. The run isn't finished until the saved listings are settled too.
- **Listings that are sent again** are `skipped`, if an earlier run accepted the same id, seller and
  text. That needs no room or pause, so you can rerun a file that has grown. Any other repeated id
  is refused, even with the text that an edit gave it.
- **The setup and options may change.** Questions are known by their text, and past answers stand.
  A reviewer whose next question is gone, or is now their own, goes on from a random one.
- **A folder from an older version,** in which a repeat pushed no answer out, starts with the
  records that it had. From a reviewer's next answer on, only their last 10 count. Once a folder has
  such an answer, the older version calls it damaged.
- **A start is refused** if more listings are open than `--max-backlog`, or if one has a vote for a
  category that's gone or from someone who is now a supervisor. Settle those under the old setup
  first. Votes that an edit dropped don't matter. It's also refused if `--decisions-after` is more
  than the saved decisions, or if the folder is in use, can't be used or is damaged.
- **The folder** has journal.jsonl and journal.end, which belong together, so copy them while no
  worker is running. They show questions and votes, so keep reviewers out. The journal only grows,
  and each start reads it all. With 200,000 decisions of four votes, that's 170 MB and a second.

### What the front end must do after a crash
Do the same after any stop, including an exit with 3.
1. Drop any last line of output that has no newline. Start the worker on the same folder, with
   `--decisions-after` and the number of `settled` events that you've kept from all of its runs.
2. Withdraw every offer that's showing, since no `taken_back` will come and its vote would be
   refused. Send `ready` for each reviewer who's there. If their last vote was lost, they may be
   offered that listing again.
3. Send again every listing that you haven't seen `accepted`, `skipped` or `refused`. Sending all of
   them is safe too. Send again any `rule` or `disqualify` whose event you haven't seen, and
   likewise each listing's latest `edit`. Repeating an earlier one would change the text back.
4. Expect `escalated` again for listings that your supervisors already have.

## How it decides
- **Weights.** An answer is forgotten once its reviewer has given 10 later ones, counting repeats.
  Of those that remain, only the latest to each question counts, and the score is the right ones
  less the wrong ones. A vote weighs 2 from a score of 3, 3 from a score of 7, and otherwise 1. A
  wrong answer that leaves a score of -3 or less disqualifies the reviewer for good, and their votes
  on open listings then weigh 0. A right answer never does.
- **Agreement.** A listing is settled as soon as one category leads the next by `--margin` (4). It's
  offered to another reviewer only if those who already hold it couldn't reach the margin.
- **Supervisors.** A listing goes to one when it has `--max-votes` (8) votes that count, or has been
  open for `--escalate-after` (1h). They may not rule on a listing that they sell. While it's open,
  it also takes another supervisor to disqualify anyone who has a vote that counts on it. So name at
  least two. A lone supervisor's listing stays open if reviewers can't agree, and enough of those
  stop intake.
- **Timeouts.** An offer is taken back after `--timeout` (5m), and its reviewer is away until they
  send `ready` again.
- **Questions.** A reviewer gets one at random, after `--question-interval` (10) votes on average.
  A newcomer's first three come within nine offers, unless they're repeats. They come in a mixed
  order, however the setup lists them. Once a reviewer has had every question that they don't sell,
  the questions come round again in the same order. `--seed` makes the choices repeatable.
- **What questions can miss.** List many, since a short list can be learned by heart. With fewer
  than three, answers can't raise a weight or disqualify anyone. And a question that's given up
  comes back, so a reviewer who often leaves and returns may spot it.
- **Intake.** Once the backlog is over half of `--max-backlog` (1000), there's a pause between
  listings, which grows toward a second. At the limit, no more are taken until one is settled.

## Messages and events
| Message's `type` | Other fields | Meaning |
|-|-|-|
| `ready` | reviewer | They take offers, one at a time, from now on |
| `leave` | reviewer | They're away, and give up any offer |
| `vote` | reviewer, offer, category | Their answer to the offer that they hold |
| `rule` | supervisor, listing, category, text (optional) | Settles an open listing, if it has that text |
| `disqualify` | supervisor, reviewer | Disqualifies a reviewer, whatever their score |
| `edit` | seller, listing, text | Replaces the text of their open listing |

| Event's `type` | Other fields |
|-|-|
| `resumed` | backlog (the saved listings that are open), settled (how many ever were) |
| `accepted` | listing, backlog |
| `skipped` | listing |
| `edited` | listing, text |
| `offer` | offer, reviewer, text |
| `taken_back` | offer, reviewer, reason (`timed_out`, `left`, `settled`, `edited`, `disqualified` or `stopped`) |
| `record` | reviewer, right, wrong, weight, disqualified |
| `escalated` | listing, seller, text, reason (`no_agreement` or `overdue`), votes |
| `settled` | listing, seller, category, margin, supervisor (if one ruled), votes |
| `unsettled` | id, seller, text, votes |
| `refused` | input (`listings` or `messages`), line, reason |

The front end has to vouch for the names in messages, and keep reading the events. Show reviewers
only their own `offer` and `taken_back` events, since the others give away questions and votes.

## Stopping
The run ends when LISTINGS has ended and every listing is settled. If standard input ends first, or
on SIGINT, SIGTERM or SIGHUP, it takes back its offers and prints each open listing as `unsettled`.
With `--state`, they stay open for the next run. Without it nothing is saved, so the next run has no
votes or records, and numbers its offers from 1 again. The `unsettled` lines can be its listings,
along with any that were never `accepted`. After a signal, the front end has 10 seconds to read the
last events. Any that are left then are lost.

It exits with 0 if every listing was settled, 1 if any was left over or this run refused one, 2 for
a bad option, a file that's unreadable or has changed, or a start that's refused, and 3 if output
was lost or saving failed. After a signal, it ends by that signal.

## What's proved
These hold at the desk (src/desk.stet), which takes each listing and message and makes the events.
- **One vote each.** No decision has two votes from one reviewer, or a vote or a ruling from the
  listing's seller. Nobody holds or votes on a listing that they're selling or have voted on, even
  if it has been edited since.
- **Offers.** Each offer that's sent is one that its reviewer then holds, and each that's held was
  sent. Unless it's a question, it has the text of an open listing, and their vote goes to that one.
- **Decisions.** Either the votes shown give the category a lead of the margin over every other, or
  the decision answers a `rule` message from a supervisor, for that very listing and category.
  A ruling that names a text never settles a listing that has a different one.
- **Nothing is lost in a run.** An accepted listing stays open until it's settled, or a stop reports
  it as `unsettled`. Only one of those happens, and only once, and a stop leaves none out. Either
  event shows the listing's own seller, and exactly the votes that were taken for its latest text,
  in order.
- **Edits.** An edit is taken exactly when the listing is open and the sender is its seller. The
  listing then has that text. A new text drops the listing's votes and offers, and the same text
  keeps its votes. A late vote on the old text is refused as long as its offer's number isn't used
  again, which is only tested.
- **Disqualification.** A vote in a decision weighs 0 exactly when its reviewer is disqualified.
  It takes a supervisor's `disqualify` message or the reviewer's own wrong answer to a question,
  and it's never undone. A supervisor's `disqualify` never changes a vote, or its weight, on an open
  listing that they sell.
- **Extra opinions.** A listing is only offered if those who hold it couldn't settle it, however
  they voted. Its holders plus its votes that count must also be fewer than `--max-votes`, and an
  edit starts that count again. A question is only asked in place of such an offer.
- **Questions.** No record holds two answers to one question. Grading a new answer leaves none on
  the record that has had 10 later ones. The question that's chosen for a reviewer is never one that
  they sell. Once their turn for one has come, one is always chosen, unless they sell them all.
- **The backlog** never passes its limit. However full it is, a vote is taken exactly when it names
  the reviewer's offer and a real category. A full backlog gets no other message refused either. A
  refused message or listing changes nothing.
- **A restart.** The desk takes over exactly the records and open listings that it's handed. Each
  listing keeps its text, its votes and who voted before an edit, and the rules above hold for it.
  No id that's handed over is accepted again. The desk refuses to resume exactly when too many
  listings are open, or one has a vote for a category that's gone or from a supervisor. Working out
  what to hand over, from the saved votes, edits and other changes, is only tested.

Beyond the desk, it's proved that the worker only gives it a listing when there's room, and that
each write of events follows a call to save. With `--state`, if any changes are waiting, that call
syncs the journal and then saves its end. That it writes the right changes, and the right end, is
only tested.

The proofs take Stet's libraries as given. They're about calls that return, so they don't rule out a
crash or an endless loop. Without `--state`, a crash would lose the open listings.

**Checked at run time:** that a listing which a stop reports, or a question that's answered, is
still on file, that the question was due and its index is in range, and that no count overflows.
Also that the search for a reviewer's next offer stays in range, and finds a listing that's on file.

**Only tested:**
- That listings do get offered, escalated and settled by agreement as soon as they can be, and that
  the oldest listing and the reviewer who has waited longest go first.
- That `ready`, `leave` and timeouts take effect, and that an old offer's number is never reused.
- That an edited listing keeps its place, deadline and escalation, that its holders go back in line,
  and that an edit to the same text leaves its offers alone.
- The scores and weights, the order of questions, and that a reviewer's turn for one keeps coming.
  Also that the chosen question is the one that's offered, graded by the setup's answer and
  recorded.
- All timing, including that a file's first lines come before messages, and that votes which have
  arrived come before deadlines.
- The `edited`, `taken_back`, `record` and `escalated` events, that each listing gets its `accepted`
  event, the weights in an `unsettled` one, and the reasons for refusals.
- That the desk notes every change, and that the folder gives back what was saved, whatever fails.
  So the promises that span runs are only tested: nothing shown is lost, edits included, no dropped
  vote comes back, no listing is decided twice, no question is dodged, and `--decisions-after`
  repeats decisions exactly. So are `resumed`, `skipped`, and noticing damage or a second worker.
- That open listings keep their order and their escalations across a restart, and that an older
  version's folder gives the records that it had, with the right age for each answer.
- That a run takes just the lines that its file began with, or else says that the file changed.
- Options, signals and exit codes, and that lines are read, and events printed, once and in order.

src/audit.tests checks long random runs against a plain model, with and without restarts.
src/main.tests runs the command on a simulated machine, with kills, power cuts and a failing disk,
and it and src/worker.tests hold it up with votes waiting. With the built program, test/crowd.py
settles 20,000 listings with 100 reviewers at once, test/backlog.py takes in 200,000, and
test/idle.py checks that a reviewer with nothing to take doesn't slow the others. test/barred.py
does so for one who may not take the oldest listings. test/stdin.py tries standard input as
LISTINGS, under many names, and test/overwrite.py changes the file during a run. test/restart.py
saves 200,000 decisions and starts from them, and test/edits.py does so with 100,000 edits.
