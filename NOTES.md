# Notes

## Open questions
- **Should anything outlast a run?** The spec names no storage, so nothing is saved. A new run knows
  no listing and no reviewer, not even a disqualified one.
- **Whose numbers?** The spec gives no margin, weights, time limits or bar for disqualification.
  The ones in README.md are our choice.
- **Which weight does a vote have if its reviewer's record changes afterwards?** We use the
  reviewer's weight when the listing is settled, just as a disqualification reaches back to votes
  already cast. A settled listing is never reopened.

## Rules that must always hold
1. Nobody votes twice on a listing.
2. Nobody reviews their own listing.
3. A listing is settled only when its lead reaches the margin, or a supervisor rules.
4. A disqualified reviewer's votes count for nothing on any open listing.
5. No accepted listing is lost or settled twice, and each decision shows the votes behind it.
6. Nobody is asked for an opinion while those already asked could settle the listing.
7. The backlog never passes its limit, and a full backlog never holds up a vote.
