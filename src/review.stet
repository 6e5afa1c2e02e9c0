// One open listing: who is looking at it, who has voted, and what their votes come to.
import json { Json }
import sha256
import ./tally { Margin, Vote }
import ./trust { Trust }

// Ids are compared byte for byte. Sellers, reviewers and supervisors share one set of them.
pub type Id = Text where not it.is_empty(), "can't be empty"

pub data Listing { id: Id, seller: Id, text: Text }
pub Listing is Json

// This tells whether a listing was sent before, without keeping every old text in memory.
pub type Fingerprint = [u8; 32]

pub fn Listing.fingerprint(self) -> Fingerprint { sha256.sha256(json.encode(self)) }

// A vote is kept without a weight, and weighed each time that it's counted. So no listing can be
// left with the old weight of a reviewer who has since been disqualified.
pub data Choice { reviewer: Text, category: Text }

pub type Review {
  pub readonly listing: Listing,
  pub readonly choices: List<Choice> = [],
  pub readonly holders: List<Text> = [],  // who has been offered the listing, and has yet to vote
  pub readonly past_voters: Set<Text> = Set(),  // who voted on an earlier text
}
  // Nobody votes twice, even on a new text.
  claim every j in 0..@choices.size {
    every i in 0..j { @choices[i].reviewer != @choices[j].reviewer }
  }
  claim every choice in @choices { not @holders.has(choice.reviewer) }
  claim every choice in @choices { not @past_voters.has(choice.reviewer) }
  claim every holder in @holders { not @past_voters.has(holder) }

  // The seller is never offered the listing, and never votes on it.
  claim not @holders.has(@listing.seller)
  claim every choice in @choices { choice.reviewer != @listing.seller }

  // A vote is never changed or lost while the text stands, and no vote or offer outlasts its text.
  claim every method {
    @listing.id == old @listing.id
      and @listing.seller == old @listing.seller
      and if @listing.text == old @listing.text {
        (old @choices).is_prefix_of(@choices)
      } else {
        @choices.is_empty() and @holders.is_empty()
      }
  }

pub fn Review.new(take listing: Listing) -> Review { Review { listing } }

pub fn Review.has_vote_from(self, reviewer: Str) -> Bool {
  @choices.any(choice => choice.reviewer == reviewer)
}

pub fn Review.may_offer_to(self, reviewer: Str) -> Bool {
  reviewer != @listing.seller
    and not @holders.has(reviewer)
    and not @has_vote_from(reviewer)
    and not @past_voters.has(reviewer)
}

pub fn Review.offer_to(edit self, reviewer: Str) {
  proved require @may_offer_to(reviewer)

  @holders.push(reviewer)
}

pub fn Review.take_back(edit self, reviewer: Str) { @holders.retain(holder => holder != reviewer) }

pub fn Review.vote(edit self, reviewer: Str, category: Str) {
  proved require @holders.has(reviewer)
  claim @choices == old @choices + [Choice { reviewer, category }]

  @take_back(reviewer)
  @choices.push(Choice { reviewer, category })
}

// The votes were about the old text, so they're dropped. Their reviewers have still had their say.
pub fn Review.edit_text(edit self, text: Str) {
  proved require text != @listing.text and @holders.is_empty()
  claim @listing.text == text
  claim every name: Text {
    @past_voters.has(name) == ((old @past_voters).has(name) or (old self).has_vote_from(name))
  }

  for choice in @choices { @past_voters.add(choice.reviewer) }
  @choices.clear()
  @listing.text = text
}

// Every vote that was cast on this text, in order, with its reviewer's present weight.
pub fn Review.votes(self, records: Trust) -> List<Vote> {
  claim @is_shown_by(result, records)
  claim every category: Text {
    tally.support(result, category) == @support(records, category)
  }

  @choices.map(choice => Vote {
    reviewer: choice.reviewer,
    category: choice.category,
    weight: records.weight(choice.reviewer),
  })
}

pub spec fn Review.is_shown_by(self, votes: [Vote], records: Trust) -> Bool {
  votes.size == @choices.size and every i, vote in votes {
    vote.reviewer == @choices[i].reviewer
      and vote.category == @choices[i].category
      and vote.weight == records.weight(vote.reviewer)
  }
}

// The weight behind a category, leaving out everyone who's disqualified.
pub spec fn Review.support(self, records: Trust, category: Str) -> Int {
  @choices.sum(choice => {
    counts = choice.category == category and not records.is_disqualified(choice.reviewer)
    if counts { records.weight(choice.reviewer) } else { 0 }
  })
}

// The category is at least the margin ahead of every other, whether or not that has any votes.
pub spec fn Review.is_agreed(self, records: Trust, category: Str, margin: Int) -> Bool {
  ours = @support(records, category)
  ours >= margin and every choice in @choices {
    choice.category == category or ours - @support(records, choice.category) >= margin
  }
}

pub fn Review.agreed_category(self, records: Trust, margin: Margin) -> Text? {
  claim if result is some(category) { @is_agreed(records, category, margin) }
  claim if result is none {
    every choice in @choices { not @is_agreed(records, choice.category, margin) }
  }

  best = try tally.lead(@votes(records))
  if best.points >= margin { best.category } else { none }
}

pub fn Review.counted_votes(self, records: Trust) -> Int {
  @choices.count(choice => not records.is_disqualified(choice.reviewer))
}

// If the holders all voted for this category, it would be agreed.
pub spec fn Review.is_in_reach(self, records: Trust, category: Str, margin: Int) -> Bool {
  @is_agreed(records, category, margin - @holders.sum(holder => records.weight(holder)))
}

// No answers from the holders could settle the listing, and they don't use up its opinions.
pub spec fn Review.lacks_opinions(self, records: Trust, margin: Int, max_votes: Int) -> Bool {
  @choices.count(choice => not records.is_disqualified(choice.reviewer)) + @holders.size < max_votes
    and every category: Text { not @is_in_reach(records, category, margin) }
}

// Another opinion is only worth buying if the lead would fall short of the margin even with every
// holder on its side.
pub fn Review.needs_opinion(self, records: Trust, margin: Margin, max_votes: Int) -> Bool {
  claim result == @lacks_opinions(records, margin, max_votes)

  lead = tally.lead(@votes(records))?.points else 0
  best_case = lead + @holders.sum(holder => Int(records.weight(holder)))
  best_case < margin and @counted_votes(records) + @holders.size < max_votes
}
