# Notes

## Open questions
None.

## Rules that must always hold
1. Nobody votes twice on a listing, even if it's edited in between.
2. Nobody reviews their own listing.
3. A listing is settled only when its lead reaches the margin, or a supervisor rules.
4. A disqualified reviewer's votes count for nothing on any open listing.
5. No accepted listing is lost or settled twice, and each decision shows the votes behind it.
6. Nobody is asked for an opinion while those already asked could settle the listing.
7. The backlog never passes its limit, and a full backlog never holds up a vote.
8. A supervisor's `disqualify` never changes the count of votes on an open listing that they sell.
9. No question counts twice in a reviewer's record.
10. Anyone who keeps voting keeps getting questions, if there's one that they don't sell, and never
    gets one that they do.
11. No vote cast on an earlier text helps to settle a listing.
12. A run that exits with 0 has dealt with every line that its file had at the start, and no other.
13. A ruling that names a text never settles a different one.
14. No answer counts after 10 later ones. But a record that an older version saved stands as it was
    until its reviewer's next answer.

With `--state`:

15. Any listing, edit, vote, record or decision that an event has shown survives any stop, kill or
    power cut. No offer number is used twice.
16. Across all runs on one folder, no accepted listing is lost or decided twice, and a decision
    that's printed again is identical.
17. A restart lets nobody vote twice on a listing, dodge a question or shed a disqualification.
18. A kill or power cut loses only inputs that were taken after the last printed event, and none
    that was taken over a second ago.
19. A start that's refused prints no event, and changes nothing that was saved.

## Other rules
Input:
- Ids, categories and texts are compared exactly, so "Ann" isn't "ann". A text may be empty, but a
  ruling's null `text` is the same as none.
- Blank lines are skipped, and so are unknown fields in a line.
- A start is refused if the setup has an unknown field or two questions with the same text, or if
  `--max-votes` of the heaviest votes couldn't reach `--margin`.
- A listing's id is accepted once in a run, or with `--state` once in a folder, even after it's
  settled. So every id stays in memory.
- A file's lines "at the start" are those found by reading it through, before any event is printed.
  A later change is harmless to lines that were already read, but may keep those just before it from
  being taken. If LISTINGS can't be read, that's reported after the start's events, and no message
  is taken. If it's the pipe that is standard input, it's refused under any name.

Timing:
- An offer's time runs from when it's made, even if its event has to wait to be read.
- Deadlines wait for a file's first lines, and for votes that are waiting, even after the worker was
  frozen or nobody read its output. So it acts on a deadline once messages have paused for 10 ms, or
  after a second more of reading them. While they never pause, a deadline can be 3 s late, and any
  event 1 s.
- A message is taken when the worker acts on it, so none is taken while nobody reads the events.
  Those that follow the last decision may or may not be taken before the run ends.

Offers and votes:
- The oldest listing gets its opinions first, from the reviewers who have waited longest. Listings
  that one change of weight settles, or that a stop reports, also come out oldest first.
- Opinions are bought up to `--max-votes`, even if the last can't reach the margin, as with an
  eighth vote after a split of 3, 3 and 1.
- A vote for an offer that was taken back is refused, and its reviewer may be offered the same
  listing again. One with an unknown category is refused too, and the reviewer keeps the offer.
- A vote has its reviewer's present weight, but a settled listing is never reopened. A disqualified
  reviewer's votes are still shown, and don't count toward `--max-votes`. Losing them can settle a
  listing that they were holding up.
- Going back to an earlier text is an edit like any other. It brings no votes back, though a ruling
  that names that text is taken again.

Supervisors:
- A supervisor can't be a reviewer, and can't be disqualified. Any other id can be, even an unknown
  one. A disqualified reviewer whom a later setup makes a supervisor can rule, and is still
  disqualified as a reviewer.
- A listing is escalated once at most in a run, and stays in the backlog. While it has fewer than
  `--max-votes` votes that count, it still draws reviewers, and they may settle it first.

Questions:
- Every vote brings its reviewer's next question closer, even one that an edit then drops. A restart
  keeps the number of votes to go, but cuts it to twice that run's `--question-interval`. If a
  question was due and is gone, a random one is due in its place.
- The mixed order depends only on the questions' texts, so it's the same for every reviewer and
  seed. Each reviewer goes through it from a random one, passing over any that they've answered in
  this round, even if an older version began the round in the setup's order.
- Answers that an older version saved count among the 10 later ones. So a reviewer's first answer
  under this version can push many out at once, and disqualify them if it's wrong.

With `--state`:
- `resumed` and the check of `--max-backlog` count any open listings that this start then settles.
- A line that would be `skipped` still waits behind any new one that comes before it.
- `--seed` starts its choices afresh in each run.
- A start that's refused may still create the folder, empty.
