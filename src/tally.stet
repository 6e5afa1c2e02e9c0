// Adds up weighed votes, and says which category is ahead.
import ./trust { Weight }

pub type Margin = Int where it >= 1

pub data Vote { reviewer: Text, category: Text, weight: Weight }

// `points` is how far the category is ahead of the next best, so it's 0 in a tie.
pub data Lead { category: Text, points: Int }

pub spec fn support(votes: [Vote], category: Str) -> Int {
  votes.sum(vote => if vote.category == category { vote.weight } else { 0 })
}

// The category is this far ahead of each one that has a vote, and of those that have none.
pub spec fn leads_by(votes: [Vote], category: Str, points: Int) -> Bool {
  support(votes, category) >= points and every vote in votes {
    vote.category == category or support(votes, category) - support(votes, vote.category) >= points
  }
}

fn total(votes: [Vote], category: Str) -> Int {
  claim result == support(votes, category)

  votes.sum(vote => if vote.category == category { Int(vote.weight) } else { 0 })
}

pub fn lead(votes: [Vote]) -> Lead? {
  claim (result is none) == votes.is_empty()
  claim if result is some(best) {
    best.points >= 0 and leads_by(votes, best.category, best.points)
  }

  // No lead is overlooked or understated.
  claim if result is some(best) {
    every vote in votes { not leads_by(votes, vote.category, best.points + 1) }
  }

  first = try votes.max_by(vote => total(votes, vote.category))
  var second = 0
  for vote in votes {
    if vote.category != first.category { second = max(second, total(votes, vote.category)) }
  }

  Lead { category: first.category, points: total(votes, first.category) - second }
}
