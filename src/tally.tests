type Category = books | toys | tools

fn votes_of(choices: [(Category, Weight)]) -> List<Vote> {
  choices.map(((category, weight)) => Vote { reviewer: "", category: category.name, weight })
}

test "nothing leads before the first vote" { expect lead([]) is none }

test "an unopposed category leads by all of its weight" {
  expect lead(votes_of([(:books, 1), (:books, 3)])) == Lead { category: "books", points: 4 }
}

test "a lead is over the next best category, and not over all the others together" {
  expect lead(votes_of([(:toys, 1), (:books, 3), (:tools, 1)]))
    == Lead { category: "books", points: 2 }
}

test "one heavy vote beats two light ones" {
  expect lead(votes_of([(:toys, 1), (:toys, 1), (:books, 3)]))
    == Lead { category: "books", points: 1 }
}

test "a tie is a lead of 0" {
  expect lead(votes_of([(:toys, 2), (:books, 1), (:books, 1)]))?.points == 0
  expect lead(votes_of([(:toys, 0)]))?.points == 0
}

test "a lead is the gap between the two highest totals" (choices: List<(Category, Weight)>) {
  var totals = [0; 3]
  for (category, weight) in choices { totals[Int(category)] += weight }
  totals.sort()
  expect (lead(votes_of(choices))?.points else 0) == totals[2] - totals[1]
}
