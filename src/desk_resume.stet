// How a desk carries on from earlier runs, whose rules may have been different.
part of desk

// Why the listings that were left open don't fit this run's rules.
pub type Conflict =
  | too_many_open(Size)
  | category_is_gone(listing: Text, category: Text)
  | voter_is_supervisor(listing: Text, voter: Text)

// Everyone starts away. The events say which listings this run's rules settle or escalate.
pub fn Desk.resume(rules: Rules, seed: Int, before: SavedWork) -> Desk {
  claim succeeds == rules.fit(before)
  claim if succeeds {
    identical(result.rules, rules) and result.has_taken_over(before.open.keys(), before)
  }

  if before.open.size > rules.max_backlog { fail Conflict.too_many_open(before.open.size) }
  for _, left in before.open { rules.check_votes(left.review) }

  var desk = Desk {
    rules,
    records: before.records,
    roster: Roster.new(rules.timeout, before.last_offer),
    quiz: Quiz.new(rules.questions, rules.question_interval, seed, before.progress),
    earlier: before.listings,
    changes: Changes.new(are_kept: true),
  }

  ids = before.open.keys().sorted_by(id => before.open[id].arrival)
  for done, id in ids {
    invariant desk.open.size <= done and desk.has_taken_over(ids[..done], before)

    desk.reopen(before.open[id])
  }

  desk
}

fn Rules.check_votes(self, open: Review) {
  for choice in open.choices {
    if not @categories.has(choice.category) {
      fail Conflict.category_is_gone(open.listing.id, choice.category)
    }

    if @supervisors.has(choice.reviewer) {
      fail Conflict.voter_is_supervisor(open.listing.id, choice.reviewer)
    }
  }
}

fn Desk.reopen(edit self, left: Leftover) {
  proved require @has_room()
  proved require not @accepted.has(left.review.listing.id) and left.review.holders.is_empty()
  claim @is_fair_since(old self, none) and identical(@records, old @records)
  claim @open.size <= old @open.size + 1
  claim identical(@ledger, (old @ledger).with_entry(left.review))

  id = left.review.listing.id
  overdue_at = if left.escalation is none { some(@rules.escalate_after) } else { none }
  @open_case(left.review, overdue_at)
  @recount(id)
  if left.escalation is some(reason) and @open.has(id) { @announce_escalation(id, reason) }
}

pub fn Desk.has_earlier_listings(self) -> Bool { not @earlier.is_empty() }

// Whether an earlier run accepted this very listing, whatever edits came after.
pub fn Desk.has_had(self, listing: Listing) -> Bool {
  @earlier.get(listing.id) is some(fingerprint) and fingerprint == listing.fingerprint()
}
