// The terms that the desk's claims use. None of this is built.
part of desk

spec fn Desk.was_closed_with(self, id: Str, seller: Str, votes: [Vote]) -> Bool {
  not @open.has(id) and @ledger.entries.get(id) is some(entry) and entry.is_shown_by(seller, votes)
}

// Nobody holds this open listing, and the event reports it with exactly its own votes.
spec fn Desk.may_close(self, id: Str, report: Event) -> Bool {
  entry = @ledger.entries.get(id) else return false
  @open.get(id) is some(case) and case.review.holders.is_empty() and match report {
    :settled(made) =>
      made.listing == id and entry.is_shown_by(made.seller, made.votes) and @rules.allow(made)
    :unsettled(left) => left.id == id
      and entry.is_shown_by(left.seller, left.votes)
      and entry.listing.text == left.text
    else => false
  }
}

// A vote is for the listing that its reviewer holds. The answer to a question is for none.
spec fn Desk.ledger_after(self, ballot: Ballot) -> Ledger {
  if @listing_held_by(ballot.reviewer) is some(id) {
    @ledger.with_vote(id, ballot)
  } else {
    @ledger
  }
}

// The listing that this reviewer holds has never had a vote from them, on any of its texts.
spec fn Desk.is_first_vote(self, reviewer: Str) -> Bool {
  id = @listing_held_by(reviewer) else return true
  @ledger.entries.get(id) is some(entry) and not entry.has_heard_from(reviewer)
}

spec fn Desk.listing_held_by(self, reviewer: Str) -> Text? {
  if @roster.offer_of(reviewer) is some(offer) and offer.subject is :listing(id) {
    id
  } else {
    none
  }
}

// The reviewer holds an offer with this number. If that's for a listing, this is the listing's
// text.
spec fn Desk.is_held(self, offered: Offered) -> Bool {
  @roster.offer_of(offered.reviewer) is some(offer)
    and offer.number == offered.offer
    and if offer.subject is :listing(id) { @ledger.entries.get(id)?.listing.text == offered.text }
}

spec fn Desk.sent_only_held_offers(self, before: Desk) -> Bool {
  every i in before.events.size..@events.size {
    if @events[i] is :offer(offered) { @is_held(offered) }
  }
}

spec fn Desk.sent_no_offers(self, before: Desk) -> Bool {
  every i in before.events.size..@events.size { @events[i] is not :offer(_) }
}

spec fn Desk.only_wound_down(self, before: Desk) -> Bool {
  before.events.is_prefix_of(@events)
    and every i in before.events.size..@events.size { @events[i] is :taken_back(_) | :unsettled(_) }
}

// The decision names no supervisor, or else it's just what this ruling says.
spec fn is_backed_by(made: Decision, ruling: Ruling?) -> Bool {
  if made.supervisor is none { return true }

  ruling is some(sent)
    and made.supervisor == sent.supervisor
    and made.listing == sent.listing
    and made.category == sent.category
}

// Each new decision weighs votes by the records as they are now. So it gives nothing to a reviewer
// who's disqualified, even by the very message that led to it. No listing is given up on.
spec fn Desk.is_fair_since(self, before: Desk, ruling: Ruling?) -> Bool {
  before.events.is_prefix_of(@events) and every i in before.events.size..@events.size {
    match @events[i] {
      :settled(made) => made.is_weighed_by(@records) and is_backed_by(made, ruling)
      :unsettled(_) => false
      else => true
    }
  }
}

// No listing, edit, vote or answer has been taken in since.
spec fn Desk.took_nothing(self, before: Desk) -> Bool {
  identical(@records, before.records) and identical(@ledger, before.ledger)
}

// The desk has only worked out what follows from earlier inputs, and has yet to make offers.
spec fn Desk.follows(self, before: Desk) -> Bool {
  @is_fair_since(before, none) and @took_nothing(before) and @sent_no_offers(before)
}

spec fn Desk.kept_open_except(self, id: Str, before: Desk) -> Bool {
  every other: Text { other == id or @open.has(other) == before.open.has(other) }
}

// Every vote on the listings that this seller had open weighs just what it did.
spec fn Desk.kept_weights_for(self, seller: Str, before: Desk) -> Bool {
  every _, case in before.open {
    case.review.listing.seller != seller or every choice in case.review.choices {
      @records.weight(choice.reviewer) == before.records.weight(choice.reviewer)
    }
  }
}

spec fn Desk.has_disqualified(self, reviewer: Str, before: Desk) -> Bool {
  @records.is_disqualified(reviewer) and not before.records.is_disqualified(reviewer)
}

// It takes a supervisor's order, or the reviewer's own wrong answer to a question that they hold.
spec fn Desk.could_disqualify(self, message: Message, reviewer: Str) -> Bool {
  match message {
    :disqualify(order) => order.reviewer == reviewer and @rules.supervisors.has(order.supervisor)
    :vote(ballot) => ballot.reviewer == reviewer and @is_wrong_answer(ballot)
    else => false
  }
}

spec fn Desk.is_wrong_answer(self, ballot: Ballot) -> Bool {
  @roster.offer_of(ballot.reviewer) is some(offer)
    and offer.subject is :question(_, answer)
    and ballot.category != answer
}

// The backlog has no part in this, so a full one can't get a vote refused.
spec fn Desk.should_take(self, message: Message) -> Bool {
  match message {
    :ready(presence) => not @rules.supervisors.has(presence.reviewer)
      and not @records.is_disqualified(presence.reviewer)
    :leave(_) => true
    :vote(ballot) => @roster.offer_of(ballot.reviewer)?.number == ballot.offer
      and @rules.categories.has(ballot.category)
    :rule(ruling) => @rules.supervisors.has(ruling.supervisor)
      and @open.get(ruling.listing) is some(case)
      and case.review.listing.seller != ruling.supervisor
      and @rules.categories.has(ruling.category)
      and (ruling.text is none or ruling.text == case.review.listing.text)
    :disqualify(order) => @may_disqualify(order.supervisor, order.reviewer)
    :edit_text(text_edit) => @open.get(text_edit.listing)?.review.listing.seller == text_edit.seller
  }
}

spec fn Desk.may_disqualify(self, supervisor: Str, reviewer: Str) -> Bool {
  @rules.supervisors.has(supervisor)
    and not @rules.supervisors.has(reviewer)
    and every _, case in @open {
      case.review.listing.seller != supervisor or every choice in case.review.choices {
        choice.reviewer != reviewer or @records.weight(reviewer) == 0
      }
    }
}

pub spec fn Desk.has_changes(self) -> Bool { not @changes.is_empty() }

pub spec fn Desk.has_room(self) -> Bool { @open.size < @rules.max_backlog }

// There's room for the listings that were left open, and each of their votes could be cast now.
spec fn Rules.fit(self, before: SavedWork) -> Bool {
  before.open.size <= @max_backlog and every _, left in before.open {
    every choice in left.review.choices {
      @categories.has(choice.category) and not @supervisors.has(choice.reviewer)
    }
  }
}

// Of the listings that were left open, the desk has had just these, each with exactly its votes and
// past voters. It has no others, and knows every earlier id and record.
spec fn Desk.has_taken_over(self, ids: [Text], before: SavedWork) -> Bool {
  identical(@records, before.records)
    and identical(@earlier, before.listings)
    and (every id: Text { @accepted.has(id) == ids.has(id) })
    and every id in ids {
      before.open.get(id) is some(left)
        and @ledger.entries.get(id) is some(entry)
        and entry.matches(left.review)
    }
}
