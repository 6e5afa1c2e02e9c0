// The record of a whole run, which only the desk's proofs keep. None of this is built.
import ./protocol { Ballot, Event, TextEdit }
import ./review { Choice, Listing, Review }
import ./tally { Vote }

// A listing with its latest text, each vote that has been taken for that text, and who voted on an
// earlier one.
pub spec data Entry { listing: Listing, choices: List<Choice>, past_voters: List<Text> }

pub spec fn Entry.matches(self, open: Review) -> Bool {
  @listing == open.listing
    and @choices == open.choices
    and every name: Text { @past_voters.has(name) == open.past_voters.has(name) }
}

pub spec fn Entry.has_heard_from(self, reviewer: Str) -> Bool {
  @past_voters.has(reviewer) or any choice in @choices { choice.reviewer == reviewer }
}

pub spec fn Entry.is_shown_by(self, seller: Str, votes: [Vote]) -> Bool {
  seller == @listing.seller and votes.size == @choices.size and every i, vote in votes {
    vote.reviewer == @choices[i].reviewer and vote.category == @choices[i].category
  }
}

// Every listing of the run, by id.
pub spec data Ledger { entries: SpecMap<Text, Entry> }

pub spec fn Ledger.with_listing(self, listing: Listing) -> Ledger {
  Ledger {
    entries: @entries.with_entry(listing.id, Entry { listing, choices: [], past_voters: [] }),
  }
}

// A listing that an earlier run left open brings its votes along.
pub spec fn Ledger.with_entry(self, left: Review) -> Ledger {
  entry = Entry {
    listing: left.listing,
    choices: left.choices,
    past_voters: left.past_voters.keys(),
  }

  Ledger { entries: @entries.with_entry(left.listing.id, entry) }
}

pub spec fn Ledger.with_vote(self, id: Str, ballot: Ballot) -> Ledger {
  entry = @entries.get(id) else return self
  choices = entry.choices + [Choice { reviewer: ballot.reviewer, category: ballot.category }]
  Ledger { entries: @entries.with_entry(id, Entry { ..entry, choices }) }
}

// A new text starts with no votes. The same text changes nothing.
pub spec fn Ledger.with_edit(self, text_edit: TextEdit) -> Ledger {
  entry = @entries.get(text_edit.listing) else return self
  if entry.listing.text == text_edit.text { return self }

  edited = Entry {
    listing: Listing { ..entry.listing, text: text_edit.text },
    choices: [],
    past_voters: entry.past_voters + entry.choices.map(choice => choice.reviewer),
  }

  Ledger { entries: @entries.with_entry(text_edit.listing, edited) }
}

// How many of the events report this listing as settled or unsettled.
pub spec fn closings(events: [Event], id: Str) -> Int {
  events.count(event => match event {
    :settled(made) => made.listing == id
    :unsettled(left) => left.id == id
    else => false
  })
}
