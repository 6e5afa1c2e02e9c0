// The record of a whole run, which only the desk's proofs keep. None of this is built.
import ./protocol { Ballot, Event }
import ./review { Choice, Listing }
import ./tally { Vote }

// A listing as it was accepted, and each vote that has been taken for it.
pub spec data Entry { listing: Listing, choices: List<Choice> }

pub spec fn Entry.is_shown_by(self, seller: Str, votes: [Vote]) -> Bool {
  seller == @listing.seller and votes.size == @choices.size and every i, vote in votes {
    vote.reviewer == @choices[i].reviewer and vote.category == @choices[i].category
  }
}

// Every listing of the run, by id.
pub spec data Ledger { entries: SpecMap<Text, Entry> }

pub spec fn Ledger.with_listing(self, listing: Listing) -> Ledger {
  Ledger { entries: @entries.with_entry(listing.id, Entry { listing, choices: [] }) }
}

// A listing that an earlier run left open brings its votes along.
pub spec fn Ledger.with_entry(self, listing: Listing, choices: List<Choice>) -> Ledger {
  Ledger { entries: @entries.with_entry(listing.id, Entry { listing, choices }) }
}

pub spec fn Ledger.with_vote(self, id: Str, ballot: Ballot) -> Ledger {
  entry = @entries.get(id) else return self
  choices = entry.choices + [Choice { reviewer: ballot.reviewer, category: ballot.category }]
  Ledger { entries: @entries.with_entry(id, Entry { ..entry, choices }) }
}

// How many of the events report this listing as settled or unsettled.
pub spec fn closings(events: [Event], id: Str) -> Int {
  events.count(event => match event {
    :settled(made) => made.listing == id
    :unsettled(left) => left.id == id
    else => false
  })
}
