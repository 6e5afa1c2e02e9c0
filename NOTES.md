# Notes

## Open questions
None.

## Rules that must always hold
1. Nobody votes twice on a listing, even if it's edited in between.
2. Nobody reviews their own listing.
3. A listing is settled only when its lead reaches the margin, or a supervisor rules.
4. A disqualified reviewer's votes count for nothing on any open listing.
5. No accepted listing is lost or settled twice, and each decision shows the votes behind it.
6. Nobody is asked for an opinion while those already asked could settle the listing.
7. The backlog never passes its limit, and a full backlog never holds up a vote.
8. A supervisor's `disqualify` never changes the count of votes on an open listing that they sell.
9. No question counts twice in a reviewer's record.
10. Anyone who keeps voting keeps getting questions, if there's one that they don't sell, and never
    gets one that they do.
11. No vote cast on an earlier text helps to settle a listing.
12. A run that exits with 0 has dealt with every line that its file had at the start, and no other.
13. A ruling that names a text never settles a different one.
14. No answer counts after 10 later ones. But a record that an older version saved stands as it was
    until its reviewer's next answer.

With `--state`:

15. Any listing, edit, vote, record or decision that an event has shown survives any stop, kill or
    power cut. No offer number is used twice.
16. Across all runs on one folder, no accepted listing is lost or decided twice, and a decision
    that's printed again is identical.
17. A restart lets nobody vote twice on a listing, dodge a question or shed a disqualification.
18. A kill or power cut loses only inputs that were taken after the last printed event, and none
    that was taken over a second ago.
19. A start that's refused prints no event, and changes nothing that was saved.

## Other rules
- Ids and categories are compared exactly, so "Ann" isn't "ann". A reviewer owns a listing when
  their id is its `seller`.
- A listing's id is accepted once in a run, or with `--state` once in a folder, even after it's
  settled. So every id stays in memory.
- A pipe that is standard input is refused as LISTINGS under any name, just as /dev/stdin is.
- While a file's first lines are being taken, deadlines wait along with the messages. If that leaves
  nothing to settle, or LISTINGS can't be read, the run ends without taking any message.
- Messages that follow the last decision may or may not be taken before the run ends.
- A file is read only as far as it reached at the start, and a named pipe until its last writer
  closes it. Later lines aren't read or reported, and the run can still exit with 0.
- A file's lines "at the start" are those found by reading it through, before any event is printed.
  A later change is noticed when intake gets near it, so the lines just before it may not be taken.
  A change to lines that were already read is harmless.
- A stop reports only the listings that were accepted, and any that are still in a pipe are gone. So
  a feed has to keep each listing until it sees it `accepted`, `skipped` or `refused`.
- The oldest listing gets its opinions first, from the reviewers who have waited longest.
- A reviewer who timed out or left hasn't voted, and may be offered the same listing again.
- An offer's time runs from when it's made, even if its event has to wait to be read.
- A vote for an offer that was taken back is refused. One with an unknown category is refused too,
  and the reviewer keeps the offer.
- Votes that are waiting come before a deadline, even after the worker was frozen or nobody read its
  output. So it acts on a deadline once messages have paused for 10 ms, or after a second more of
  reading them. While they never pause, a deadline can be 3 s late, and any event 1 s.
- A supervisor may rule on any open listing, escalated or not, unless it's their own. A supervisor
  can't be a reviewer, and can't be disqualified. Any other id can be, even an unknown one.
- A ruling's `text` is compared with the listing's present one, so it's taken if edits have gone
  back to that. An empty `text` is a text like any other, but a null one is the same as none.
- A listing whose seller is the only supervisor stays open until reviewers agree or the run stops.
- A listing is escalated once at most in a run, and stays in the backlog. While it has fewer than
  `--max-votes` votes that count, it still draws reviewers, and they may settle it first.
- Opinions are bought up to `--max-votes`, even if the last can't reach the margin, as with an
  eighth vote after a split of 3, 3 and 1.
- The margin, weights, time limits and bar for disqualification are the ones in README.md.
- A vote has its reviewer's present weight, even if their record has changed since they cast it. A
  settled listing is never reopened.
- A disqualified reviewer's votes are still shown, with a weight of 0, and don't count toward
  `--max-votes`. Losing them can settle a listing that they were holding up.
- An edit's text is compared exactly, and may be empty. Going back to an earlier text is an edit
  like any other, and brings no votes back.
- A vote that an edit dropped still brought its reviewer's next question closer. It doesn't stop a
  supervisor who sells the listing from disqualifying them.
- An edit doesn't take back a question that was asked in the listing's place.
- Listings that one change of weight settles, or that a stop reports, come out oldest first.
- A question is only asked in place of real work. Its optional `seller` says who sells it. One
  that's given up stays due, so that nobody can dodge it.
- The mixed order depends only on the questions' texts, so it's the same for every reviewer and
  seed. Each reviewer goes through it from a random one, passing over any that they've answered in
  this round. So a round that an older version began in the setup's order is finished first.
- A `--margin` that `--max-votes` of the heaviest votes couldn't reach is refused at the start.
- Blank lines are skipped, and so are unknown fields in a line. In the setup file, an unknown
  field is an error, and so are two questions with the same text.

With `--state`:
- `resumed` and the check of `--max-backlog` count the listings that were saved as open, including
  any that this start then settles.
- A vote for a category that's gone, or from a new supervisor, stops a start even if it weighs 0.
  One that an edit dropped doesn't.
- The setup may name a disqualified reviewer as a supervisor, unless they have a vote on an open
  listing. They can then rule, and are still disqualified as a reviewer.
- A line that would be `skipped` keeps its place in LISTINGS, so it's behind any new one that waits.
- A reviewer keeps the number of votes until their next question, but it's cut to twice this run's
  `--question-interval`. If a question was due and is gone, the random one is due in its place.
- Answers that an older version saved count among the 10 later ones. So a reviewer's first answer
  under this version can push many out at once, and disqualify them if it's wrong.
- `--seed` starts its choices afresh in each run.
- A message is taken when the worker acts on it, so none is taken while nobody reads the events.
- A LISTINGS that can't be read is found after the start's events, and stops the run with 2.
- A start that's refused may still create the folder, empty.
