fn review_with(choices: [(Str, Str)]) -> Review {
  var review = Review.new(Listing { id: "L1", seller: "sam", text: "Oak bookcase" })
  for (reviewer, category) in choices {
    if not review.may_offer_to(reviewer) { panic("a test gave a vote to a voter or the seller") }
    review.offer_to(reviewer)
    review.vote(reviewer, category)
  }

  review
}

test "a listing isn't offered to its seller, a voter or a holder" {
  var review = review_with([("ann", "books")])
  review.offer_to("bob")
  expect ["sam", "ann", "bob", "cy"].filter(name => review.may_offer_to(name)) == ["cy"]
}

test "a reviewer who didn't vote may be asked again" {
  var review = review_with([])
  review.offer_to("ann")
  review.take_back("ann")
  expect review.may_offer_to("ann")
}

test "a category is agreed at the margin, and not below it" {
  review = review_with([("ann", "books"), ("bob", "toys"), ("cy", "books"), ("di", "books")])
  expect review.agreed_category(Trust.new(), 2) == "books"
  expect review.agreed_category(Trust.new(), 3) is none
}

test "a vote has its reviewer's present weight" {
  review = review_with([("ann", "books"), ("bob", "toys")])
  var records = Trust.new()
  for i in 0..3 { records.grade("ann", "Q{i}", true) }
  expect review.agreed_category(records, 1) == "books"

  records.disqualify("ann")
  expect review.agreed_category(records, 1) == "toys"
  expect review.votes(records).map(vote => Int(vote.weight)) == [0, 1]
}

test "no opinion is needed while the holders could settle the listing" {
  var review = review_with([("ann", "books")])
  expect review.needs_opinion(Trust.new(), 2, 8)

  review.offer_to("bob")
  expect not review.needs_opinion(Trust.new(), 2, 8)

  review.vote("bob", "toys")
  expect review.needs_opinion(Trust.new(), 2, 8)
}

test "a disqualified reviewer's vote doesn't use up one of the listing's opinions" {
  review = review_with([("ann", "books"), ("bob", "toys")])
  var records = Trust.new()
  expect not review.needs_opinion(records, 2, 2)

  records.disqualify("bob")
  expect review.needs_opinion(records, 2, 2)
}

test "a new text drops the votes, and needs opinions again" {
  var review = review_with([("ann", "books"), ("bob", "books")])
  review.edit_text("Doll's bookcase")
  expect review.listing == Listing { id: "L1", seller: "sam", text: "Doll's bookcase" }
  expect review.votes(Trust.new()).is_empty() and review.agreed_category(Trust.new(), 1) is none
  expect review.needs_opinion(Trust.new(), 2, 2)
}

test "nobody who voted on an earlier text is asked again, even if that text comes back" {
  var review = review_with([("ann", "books")])
  review.edit_text("Doll's bookcase")
  review.offer_to("bob")
  review.vote("bob", "toys")
  review.edit_text("Oak bookcase")
  expect review.choices.is_empty()
  expect ["sam", "ann", "bob", "cy"].filter(name => review.may_offer_to(name)) == ["cy"]
}
