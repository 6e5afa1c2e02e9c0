# Notes

## Open questions
- **Should anything outlast a run?** The spec names no storage, so nothing is saved. A new run knows
  no listing and no reviewer, not even a disqualified one. Its offers are numbered from 1 again, so
  a vote left over from the last run can count for the wrong listing, unless the front end drops it.
- **Whose numbers?** The spec gives no margin, weights, time limits or bar for disqualification.
  The ones in README.md are our choice.
- **Which weight does a vote have if its reviewer's record changes afterwards?** We use the
  reviewer's weight when the listing is settled, just as a disqualification reaches back to votes
  already cast. A settled listing is never reopened.
- **Who settles a listing whose seller is the only supervisor?** Nobody may rule on their own, so if
  reviewers can't agree, it stays in the backlog until the run stops. Enough of those stop intake.
- **Should a question that's given up come back?** It does, so that nobody can dodge it. But a real
  listing goes to others, so a reviewer who leaves and returns can often tell which they were given.
- **Is an opinion worth buying if it can't reach the margin?** We buy up to `--max-votes`, as with
  an eighth vote after a split of 3, 3 and 1. The supervisor sees it, and weights may yet change.
- **Should the worker wait for more listings?** It reads a file only as far as it reached at the
  start, and a named pipe until its last writer closes it. Later lines aren't read or reported, and
  the run can still exit with 0.
- **Should a stop report listings that weren't accepted yet?** It doesn't, and those in a pipe are
  gone. So a feed has to keep each listing until it sees it `accepted` or `refused`.

## Rules that must always hold
1. Nobody votes twice on a listing.
2. Nobody reviews their own listing.
3. A listing is settled only when its lead reaches the margin, or a supervisor rules.
4. A disqualified reviewer's votes count for nothing on any open listing.
5. No accepted listing is lost or settled twice, and each decision shows the votes behind it.
6. Nobody is asked for an opinion while those already asked could settle the listing.
7. The backlog never passes its limit, and a full backlog never holds up a vote.
8. A supervisor's `disqualify` never changes the count of votes on an open listing that they sell.
9. No question counts twice in a reviewer's record.
10. Anyone who keeps voting keeps getting questions, if there's one that they don't sell, and never
    gets one that they do.

## Other rules
- Ids and categories are compared exactly, so "Ann" isn't "ann". A reviewer owns a listing when
  their id is its `seller`.
- A listing's id is accepted once in a run, even after it's settled. So every id stays in memory.
- A pipe that is standard input is refused as LISTINGS under any name, just as /dev/stdin is.
- While a file's first lines are being taken, deadlines wait along with the messages. If that leaves
  nothing to settle, or LISTINGS can't be read, the run ends without taking any message.
- The oldest listing gets its opinions first, from the reviewers who have waited longest.
- A reviewer who timed out or left hasn't voted, and may be offered the same listing again.
- An offer's time runs from when it's made, even if its event has to wait to be read.
- A vote for an offer that was taken back is refused. One with an unknown category is refused too,
  and the reviewer keeps the offer.
- Votes that are waiting come before a deadline, even after the worker was frozen or nobody read its
  output. So it acts on a deadline once messages have paused for 10 ms, or after a second more of
  reading them. While they never pause, a deadline can be 3 s late, and any event 1 s.
- A supervisor may rule on any open listing, escalated or not, unless it's their own. A supervisor
  can't be a reviewer, and can't be disqualified. Any other id can be, even an unknown one.
- A listing is escalated once at most, and stays in the backlog. While it has fewer than
  `--max-votes` votes that count, it still draws reviewers, and they may settle it first.
- A disqualified reviewer's votes are still shown, with a weight of 0, and don't count toward
  `--max-votes`. Losing them can settle a listing that they were holding up.
- Listings that one change of weight settles, or that a stop reports, come out oldest first.
- A question is only asked in place of real work. Its optional `seller` says who sells it. Each
  reviewer goes through the setup's questions in order, from a random one.
- A `--margin` that `--max-votes` of the heaviest votes couldn't reach is refused at the start.
- Blank lines are skipped, and so are unknown fields in a line. In the setup file, an unknown
  field is an error, and so are two questions with the same text.
