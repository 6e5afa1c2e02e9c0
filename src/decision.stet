// How a listing was settled. Only this module can make a Decision, so its claims hold for every one
// that the program prints.
import json { Json }
import ./review { Review }
import ./tally { Margin, Vote }
import ./trust { Trust }

pub type Decision {
  pub readonly listing: Text,
  pub readonly seller: Text,
  pub readonly category: Text,
  pub readonly margin: Margin,
  pub readonly supervisor: Text?,  // none if the reviewers agreed
  pub readonly votes: List<Vote>,
}
  // Unless a supervisor ruled, the votes that are shown give the category a lead of the margin.
  // allow(slow-guard): a Decision is only ever written, so no reader runs its claims.
  claim @supervisor is not none or tally.leads_by(@votes, @category, @margin)

  // Nobody had two votes, and the seller had no say.
  // allow(slow-guard): as above.
  claim every j in 0..@votes.size {
    every i in 0..j { @votes[i].reviewer != @votes[j].reviewer }
  }
  claim every vote in @votes { vote.reviewer != @seller }
  claim @supervisor != @seller

pub Decision is Json

pub fn by_agreement(open: Review, records: Trust, margin: Margin) -> Decision? {
  claim if result is some(made) {
    made.is_about(open, records, margin) and open.is_agreed(records, made.category, margin)
  }

  claim if result is none {
    every choice in open.choices { not open.is_agreed(records, choice.category, margin) }
  }

  Decision {
    listing: open.listing.id,
    seller: open.listing.seller,
    category: try open.agreed_category(records, margin),
    margin,
    supervisor: none,
    votes: open.votes(records),
  }
}

pub fn by_ruling(
  open: Review,
  records: Trust,
  margin: Margin,
  supervisor: Str,
  category: Str,
) -> Decision {
  proved require supervisor != open.listing.seller
  claim result.is_about(open, records, margin)
  claim result.supervisor == supervisor and result.category == category

  Decision {
    listing: open.listing.id,
    seller: open.listing.seller,
    category,
    margin,
    supervisor,
    votes: open.votes(records),
  }
}

// The decision is on this listing, and shows all of its votes.
pub spec fn Decision.is_about(self, open: Review, records: Trust, margin: Int) -> Bool {
  @listing == open.listing.id
    and @seller == open.listing.seller
    and @margin == margin
    and open.is_shown_by(@votes, records)
    and @is_weighed_by(records)
}

// A vote counts for nothing if its reviewer is disqualified, and only then.
pub spec fn Decision.is_weighed_by(self, records: Trust) -> Bool {
  every vote in @votes {
    vote.weight == records.weight(vote.reviewer)
      and (vote.weight == 0) == records.is_disqualified(vote.reviewer)
  }
}
